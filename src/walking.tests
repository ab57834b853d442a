import ./helpers { Valley, ahead }

test "a step costs strength and time, and packs the snow" {
  var valley = Valley.new(_ => 500)
  valley.run(1, ahead)
  expect valley.yaks.spot(:dorje) == Spot { x: 8, y: 9 }
  expect valley.yaks.condition(:dorje)
    == herd.Condition { strength: 821, activity: :wading, busy_ticks: 1 }
  expect valley.snow.at(Spot { x: 8, y: 9 }).loose == 225
}

test "the strong pack a way that the calves can follow" {
  var valley = Valley.new(spot => if spot.x >= 8 { 500 } else { 0 })
  valley.run(60, Spot { x: 26, y: 9 })
  for calf in [Name.lulu, :puchu, :momo] {
    expect valley.yaks.spot(calf).x > 12
    expect valley.strength_spent(calf) < valley.strength_spent(:dorje)
  }
}

test "a yak that has no strength for a step lies down until it has rested" {
  var valley = Valley.new(_ => 0)
  valley.set_strength(:dorje, 1)
  valley.run(30, Spot { x: 40, y: 9 })
  expect valley.yaks.spot(:dorje) == Spot { x: 7, y: 9 }
  expect valley.yaks.condition(:dorje).activity == :spent

  valley.run(1, Spot { x: 40, y: 9 })
  expect valley.yaks.spot(:dorje) == Spot { x: 8, y: 9 }
}

test "a herd that has caught up comes to rest, each on a spot of its own" {
  var valley = Valley.new(_ => 100)
  valley.run(40, ahead)
  expect Name.all.all(name => valley.yaks.condition(name).activity is :standing)
  expect Name.all.all(name => valley.yaks.names_at(valley.yaks.spot(name)) == [name])
}

test "a yak walks the whole of a long, easy way round a drift" {
  lane = [(7, 10), (7, 11), (8, 11), (9, 11), (10, 11), (11, 11), (11, 10)].map(((x, y)) => Spot {
    x,
    y,
  })

  var valley = Valley.new(spot => if lane.has(spot) { 0 } else { 2000 })
  for spot in lane {
    valley.run(1, Spot { x: 11, y: 9 })
    expect valley.yaks.spot(:dorje) == spot
  }
}

test "a yak queues behind one that's on the move for 36 minutes, and then squeezes past" {
  var valley = Valley.new(spot => if spot.y == 9 { 0 } else { 2000 })
  valley.yaks.edit_condition(:dorje, (edit it) => it = Condition {
    activity: :wading,
    busy_ticks: 20,
  })

  valley.run(6, ahead)
  expect valley.yaks.names_at(Spot { x: 7, y: 9 }) == [:dorje]

  // Karma has been queueing beside him for just as long as Norbu has behind.
  valley.run(1, ahead)
  expect valley.yaks.names_at(Spot { x: 7, y: 9 }) == [:dorje, :karma, :norbu]
}
