import ./app { App }
import ./helpers { moves_of, play }

// The map is under the header and the profile, and four lines follow it.
fn expect_map_rows(screen: Str, rows: Size) {
  lines = screen.lines()
  expect lines[2..2 + rows].any(line => line.contains("@@"))
  expect lines[2 + rows].starts_with("Underfoot")
  expect lines[5 + rows].starts_with("arrows walk")
}

const over_pass_75 = [
  "dddddddddddddddwwwwdddddddddssddddsd_dssssssdddtdtddd",
  "dddddddwddtdtdtddddddddddwdtdtwtdtdtdtdddddd",
  "dddwdtdtwtwtwtdtdtdtddddddd_dwdwdddsddddddddddddsssssss",
  "ddddddwdwdwwdwdwddddddtdtddddssdddddsddtdtddddddddddddddddw",
].join("|")

test "the map keeps its rows from the trailhead to the grass" {
  (size, rows) = each(((80, 24), 18), ((120, 40), 18), ((80, 20), 14))
  var app = App { journey: Journey.new(75) }
  expect_map_rows(play(edit app, "", size), rows)
  for keys in moves_of(over_pass_75) { expect_map_rows(play(edit app, keys, size), rows) }
  expect app.journey.ground() == :pasture
}
