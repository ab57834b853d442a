test "a line of the count says how to get from the tent to the yak" {
  expect Tally { name: :ama, east: 0, south: 0 }.whereabouts() == "in camp, at the tent"
  expect Tally { name: :ama, east: 3, south: -1 }.whereabouts() == "in camp, 3 east, 1 north"
  expect Tally { name: :ama, east: -3, south: 2 }.whereabouts() == "LEFT OUT, 3 west, 2 south"
  expect Tally { name: :ama, east: 0, south: 5 }.whereabouts() == "LEFT OUT, 5 south"
}

test "a site counts out to its edge" {
  (land, _) = pass.generate(1)
  Spot { x, y } = land.sites[0].spot
  expect ground_at(land, Spot { x: x + 2, y }) == :corral
  expect ground_at(land, Spot { x: x + 3, y }) == :open_snow
  expect ground_at(land, Spot { x: pass.pasture_column, y }) == :pasture
}

test "a meadow is best on a fine night, and an overhang in a blizzard" {
  sites = [Ground.open_snow, :corral, :meadow, :overhang]
  expect sites.max_by(ground => night_gain(ground, :thaw, true)) == :meadow
  expect sites.max_by(ground => night_gain(ground, :blizzard, true)) == :overhang
}
