test "the herder tramples the snow that they walk into" {
  var journey = Journey.new(1)
  ahead = Spot { x: 9, y: 9 }
  before = journey.snow.at(ahead).loose
  journey.act(:walk(:east))
  expect journey.herder == ahead
  expect before > 0 and journey.snow.at(ahead).loose == before * 65 / 100
}

test "the herder stays on the map, and off the rocks" {
  var journey = Journey.new(1)
  for _ in 0..20 { journey.act(:walk(:north)) }
  expect journey.herder.y == 0

  for _ in 0..grid.width { journey.act(:walk(:east)) }
  expect not journey.pass.is_rock(journey.herder)
  expect journey.herder.toward(:east) is some(next) and journey.pass.is_rock(next)
}

test "deep snow takes longer to wade into" {
  var journey = Journey { ..Journey.new(1), snow: Snowfield.new(spot => spot.x * 70) }
  journey.act(:walk(:east))
  expect journey.tick == 3

  journey.act(:stamp)
  expect journey.tick == 4 and journey.snow.at(journey.herder).loose == 204
}

test "probing finds the depth nearby, and leaves the snow as it was" {
  var journey = Journey.new(1)
  journey.act(:probe)
  expect journey.is_probed(Spot { x: 12, y: 9 }) and not journey.is_probed(Spot { x: 12, y: 10 })
  expect journey.snow == Journey.new(1).snow and journey.tick == probe_ticks
}

test "nothing can be done after dark" (action: Action) {
  var journey = Journey.new(1)
  for _ in 0..daylight.dusk { journey.act(:wait) }
  at_dusk = journey
  journey.act(action)
  expect journey.is_dark() and journey == at_dusk
}

test "the herd stays when it's told to, and comes when it's called" {
  var journey = Journey.new(1)
  journey.act(:call)
  for _ in 0..10 { journey.act(:walk(:east)) }
  expect journey.herd.spot(:dorje) == Spot { x: 7, y: 9 }

  journey.act(:call)
  for _ in 0..15 { journey.act(:wait) }
  expect journey.herd.spot(:dorje).paces_to(journey.herder) <= 2
}

test "a track that's left alone drifts in" {
  var journey = Journey { ..Journey.new(1), snow: Snowfield.new(_ => 600), call: :stay }
  for action in [Action.walk(:east), :stamp, :stamp, :stamp] { journey.act(action) }
  fresh = journey.snow.at(journey.herder).loose
  for _ in 0..2 * daylight.ticks_per_hour { journey.act(:wait) }
  expect journey.snow.at(journey.herder).loose > fresh + 50
}
