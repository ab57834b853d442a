test "the herder tramples the snow that they walk into" {
  var journey = Journey.new(1)
  ahead = Spot { x: 9, y: 9 }
  before = journey.snow.at(ahead).loose
  journey.walk(:east)
  expect journey.herder == ahead
  expect before > 0 and journey.snow.at(ahead).loose == before * 65 / 100
}

test "the herder stays on the map, and off the rocks" {
  var journey = Journey.new(1)
  for _ in 0..20 { journey.walk(:north) }
  expect journey.herder.y == 0

  for _ in 0..grid.width { journey.walk(:east) }
  expect not journey.pass.is_rock(journey.herder)
  expect journey.herder.toward(:east) is some(next) and journey.pass.is_rock(next)
}
