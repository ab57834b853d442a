test "the herder tramples the snow that they walk into" {
  var journey = Journey.new()
  journey.walk(:east)
  expect journey.herder == Spot { x: 7, y: 9 }
  expect journey.snow.at(journey.herder).loose == 325
}

test "the herder stays on the map" {
  var journey = Journey.new()
  for _ in 0..20 { journey.walk(:north) }
  expect journey.herder.y == 0
}
