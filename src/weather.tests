import ./grid { Spot }

test "an hour of each sky changes the depth by its fall and its melt" {
  sky = each(Sky.all)
  var snow = Snowfield.new(_ => 500)
  for _ in 0..spells_per_hour { Weather { sky, wind: :north }.work_on(edit snow) }
  expect snow.at(Spot { x: 50, y: 9 }).depth() == 500 + sky.fall - sky.melt
}

test "more melts than falls, so the pass can't be buried for good" {
  expect skies.sum(sky => sky.melt) > skies.sum(sky => sky.fall)
}

test "a long spring has every kind of weather" {
  expect Set.of(List.filled_by(200, day => on_day(1, day + 1).sky)).size == Sky.all.size
}

test "a spell drifts the snow by the day's own wind and force" {
  weather = Weather { sky: each(Sky.all), wind: each(Wind.all) }
  hole = Spot { x: 50, y: 9 }
  var snow = Snowfield.new(_ => 800)
  snow.trample(hole, 100)
  weather.work_on(edit snow)

  // The hole is 600 mm below the surface, so 300 mm would level it.
  (change, blown) = ((weather.sky.fall - weather.sky.melt) / 2, 3 * weather.sky.force)
  upwind = Spot { x: 50 - weather.wind.dx, y: 9 - weather.wind.dy }
  expect snow.at(hole).depth() == 200 + change + blown
  expect snow.at(upwind).depth() == 800 + change - blown
}
