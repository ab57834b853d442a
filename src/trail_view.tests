import ./games { moves_of, over_pass_75 }
import ./helpers { expect_map_rows, new_game, play }

test "the map keeps its rows from the trailhead to the grass" {
  (size, rows) = each(((80, 24), 18), ((120, 40), 18), ((80, 20), 14))
  var app = new_game(75)
  expect_map_rows(play(edit app, "", size), rows)
  for keys in moves_of(over_pass_75) { expect_map_rows(play(edit app, keys, size), rows) }
  expect app.journey.ground() == :pasture
}
