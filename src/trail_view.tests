import ./games { moves_of, over_pass_75 }
import ./helpers { expect_map_rows, new_game, play, screen_after }

test "the map keeps its rows from the trailhead to the grass" {
  (size, rows) = each(((80, 24), 18), ((120, 40), 18), ((80, 20), 14))
  var app = new_game(75)
  expect_map_rows(play(edit app, "", size), rows)
  for keys in moves_of(over_pass_75) { expect_map_rows(play(edit app, keys, size), rows) }
  expect app.journey.ground() == :pasture
}

test "the first screen says what's underfoot, and how far it is to the next three camps" {
  lines = screen_after(new_game(1), "").lines()
  expect lines[20] == "Underfoot: 17 cm of loose snow, easy for grown yaks."
  for i, camp in ["19→ = Juniper Fold", `38↗ " Hare Meadow`, "57↗ ^ Hermit's Cave"] {
    expect lines[16 + i].ends_with(" {camp}")
  }
}
