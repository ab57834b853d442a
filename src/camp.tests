test "a line of the count says how to get from the tent to the yak" {
  expect Tally { name: :ama, east: 0, south: 0 }.whereabouts() == "in camp, at the tent"
  expect Tally { name: :ama, east: 5, south: -1 }.whereabouts() == "in camp, 5 east, 1 north"
  expect Tally { name: :ama, east: -4, south: 3 }.whereabouts() == "LEFT OUT, 4 west, 3 south"
  expect Tally { name: :ama, east: 0, south: 7 }.whereabouts() == "LEFT OUT, 7 south"
}

test "a site counts out to its edge" {
  (land, _) = pass.generate(1)
  Spot { x, y } = land.sites[0].spot
  expect ground_at(land, Spot { x: x + 2, y }) == :corral
  expect ground_at(land, Spot { x: x + 3, y }) == :open_snow
  expect ground_at(land, Spot { x: pass.pasture_column, y }) == :pasture
}

test "a meadow is best on a fine night, and an overhang in a blizzard" {
  sites = [Ground.open_snow, :corral, :meadow, :overhang]
  expect sites.max_by(ground => night_gain(ground, :thaw, true)) == :meadow
  expect sites.max_by(ground => night_gain(ground, :blizzard, true)) == :overhang
}
