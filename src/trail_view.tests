import ./app { App }
import ./daylight { Tick }
import ./games { moves_of, over_pass_75 }
import ./grid { Spot }
import ./helpers { new_game, play, screen_after }
import ./instinct { Call }
import ./journey { altered }
import ./pass { Seed }

// The map is under the header and the profile, and four lines follow it.
fn expect_map_rows(screen: Str, rows: Size) {
  lines = screen.lines()
  expect lines[2..2 + rows].any(line => line.contains("@@"))
  expect lines[2 + rows].starts_with("Underfoot")
  expect lines[5 + rows].starts_with("arrows walk")
}

test "the map keeps its rows from the trailhead to the grass" {
  (size, rows) = each(((80, 24), 18), ((120, 40), 18), ((80, 20), 14))
  var app = new_game(75)
  expect_map_rows(play(edit app, "", size), rows)
  for keys in moves_of(over_pass_75) { expect_map_rows(play(edit app, keys, size), rows) }
  expect app.journey.ground() == :pasture
}

type Columns = Int where 40 <= it <= 130
type Rows = Int where 7 <= it <= 45

test "the map's height depends on the terminal alone, wherever and whenever the herder is" (
  seed: Seed,
  herder: Spot,
  tick: Tick,
  call: Call,
  columns: Columns,
  rows: Rows,
) {
  var app = App { journey: altered(Journey.new(seed), herder: herder, tick: tick, call: call) }
  expect_map_rows(play(edit app, "", (columns, rows)), min(rows - 6, 18))
}

test "the first screen says what's underfoot, and how far it is to the next three camps" {
  lines = screen_after(new_game(1), "").lines()
  expect lines[20] == "Underfoot: 17 cm of loose snow, easy for grown yaks."
  for i, camp in ["19→ = Juniper Fold", `38↗ " Hare Meadow`, "57↗ ^ Hermit's Cave"] {
    expect lines[16 + i].ends_with(" {camp}")
  }
}

test "the screen points to the camps ahead" {
  expect screen_after(new_game(1), "").contains("= Juniper Fold")
    and screen_after(new_game(1), "").contains("142→ * Summer")
  expect screen_after(new_game(1), "c{"d".repeat(19)}").contains("You could camp at Juniper Fold")
}

test "the herd is on the map and in the list" {
  expect screen_after(new_game(1), "").contains("TaMePeLhNoDo@@")
  expect screen_after(new_game(1), "").contains("mo Momo  ━━━━━╸")
}
