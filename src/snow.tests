const here = Spot { x: 5, y: 5 }

test "each trampling cuts the track deeper, and leaves less to sink through" {
  var snow = Snowfield.new(_ => 800)
  snow.trample(here, 50)
  expect snow.at(here) == Cover { loose: 400, packed: 100 }
  snow.trample(here, 50)
  expect snow.at(here) == Cover { loose: 200, packed: 150 }
  expect snow.at(Spot { x: 6, y: 5 }) == Cover { loose: 800 }
}

// An even snowfield, with a track along row 9 that's 500 mm deep and packed hard.
fn with_track() -> Snowfield {
  var snow = Snowfield.new(_ => 668)
  for x in 0..grid.width { snow.trample(Spot { x, y: 9 }, 100) }
  snow
}

test "the wind refills a track from its upwind side" {
  var snow = with_track()
  snow.drift(:south, 20)
  expect snow.at(Spot { x: 50, y: 9 }) == Cover { loose: 50, packed: 167 }
  expect snow.at(Spot { x: 50, y: 10 }).loose == 618 and snow.at(Spot { x: 50, y: 8 }).loose == 668
}

test "every wind fills a track alike, until it's hard going again" {
  var snow = with_track()
  wind = each(Wind.all)
  for _ in 0..12 { snow.drift(wind, 25) }
  expect snow.at(Spot { x: 50, y: 9 }).loose == 283
}

test "the wind leaves a smooth surface alone, however deep the gullies under it" {
  var snow = Snowfield.new(spot => spot.index() * 37 % 1500)
  before = snow
  snow.drift(each(Wind.all), 100)
  expect snow == before
}

test "loose snow melts before packed snow" {
  var snow = with_track()
  snow.add_snowfall(30)
  snow.melt(40)
  expect snow.at(Spot { x: 0, y: 9 }) == Cover { loose: 0, packed: 157 }
  expect snow.at(here) == Cover { loose: 658 }
}

test "no wind carries snow further than the next spot" {
  // Three spots in the wind's path step down: loose snow, then a hard track, then a deeper one.
  wind = each(Wind.all)
  track = Spot { x: here.x + wind.dx, y: here.y + wind.dy }
  beyond = Spot { x: track.x + wind.dx, y: track.y + wind.dy }
  var snow = Snowfield.new(spot => if spot == beyond { 800 } else { 400 })
  for spot in [track, beyond] { snow.trample(spot, 100) }
  snow.drift(wind, 20)
  expect snow.at(track).loose == 30 and snow.at(beyond).loose == 0
}
