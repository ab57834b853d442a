import ./grid { Spot }
import ./helpers { Valley, ahead }
import ./instinct

test "a step costs strength and time, and packs the snow" {
  var valley = Valley.new(_ => 500)
  valley.run(1, ahead)
  expect valley.yaks.spot(:dorje) == Spot { x: 8, y: 9 }
  expect valley.yaks.condition(:dorje)
    == herd.Condition { strength: 821, activity: :wading, busy_ticks: 1 }
  expect valley.snow.at(Spot { x: 8, y: 9 }).loose == 225
}

test "the strong pack a way that the calves can follow" {
  var valley = Valley.new(spot => if spot.x >= 8 { 500 } else { 0 })
  valley.run(60, Spot { x: 26, y: 9 })
  for calf in [Name.lulu, :puchu, :momo] {
    expect valley.yaks.spot(calf).x > 12
    expect valley.strength_spent(calf) < valley.strength_spent(:dorje)
  }
}

test "a yak that has no strength for a step lies down until it has rested" {
  var valley = Valley.new(_ => 0)
  valley.set_strength(:dorje, 1)
  valley.run(30, Spot { x: 40, y: 9 })
  expect valley.yaks.spot(:dorje) == Spot { x: 7, y: 9 }
  expect valley.yaks.condition(:dorje).activity == :spent

  valley.run(1, Spot { x: 40, y: 9 })
  expect valley.yaks.spot(:dorje) == Spot { x: 8, y: 9 }
}

test "a herd that has caught up comes to rest, each on a spot of its own" {
  var valley = Valley.new(_ => 100)
  valley.run(40, ahead)
  expect Name.all.all(name => valley.yaks.condition(name).activity is :standing)
  expect Name.all.all(name => valley.yaks.names_at(valley.yaks.spot(name)) == [name])
}

test "a yak walks the whole of a long, easy way round a drift" {
  lane = [(7, 10), (7, 11), (8, 11), (9, 11), (10, 11), (11, 11), (11, 10)].map(((x, y)) => Spot {
    x,
    y,
  })

  var valley = Valley.new(spot => if lane.has(spot) { 0 } else { 2000 })
  for spot in lane {
    valley.run(1, Spot { x: 11, y: 9 })
    expect valley.yaks.spot(:dorje) == spot
  }
}

test "a yak queues behind one that's on the move for 36 minutes, and then squeezes past" {
  var valley = Valley.new(spot => if spot.y == 9 { 0 } else { 2000 })
  valley.yaks.edit_condition(:dorje, (edit it) => it = Condition {
    activity: :wading,
    busy_ticks: 20,
  })

  valley.run(6, ahead)
  expect valley.yaks.names_at(Spot { x: 7, y: 9 }) == [:dorje]

  // Karma has been queueing beside him for just as long as Norbu has behind.
  valley.run(1, ahead)
  expect valley.yaks.names_at(Spot { x: 7, y: 9 }) == [:dorje, :karma, :norbu]
}

// Dorje is at (7, 9), and all the snow is this deep.
fn steps_toward_tent(depth: snow.Millimeters, paces: Int, call: instinct.Call) -> Bool {
  var valley = Valley.new(_ => depth)
  valley.run(1, Spot { x: 7 + paces, y: 9 }, call)
  valley.yaks.spot(:dorje).x == 8
}

// A bull's step costs 1.5% in 35 cm, and 1.6% in 36.
test steps_toward_tent {
  350, 6, :gather => true
  360, 6, :gather => false
  360, 7, :gather => true
  360, 6, :follow => true
}

test "a mother who's in camp doesn't wade back to her calf, until the step costs less" {
  // Lhamo goes on to (8, 9), four paces from Lulu.
  var valley = Valley.new(_ => 300)
  for _ in 0..3 { _ = valley.yaks.step(:lhamo, :east) }
  for name in Name.all {
    if name is not :lhamo {
      valley.yaks.edit_condition(name, (edit it) => it = Condition {
        activity: :spent,
        busy_ticks: 99,
      })
    }
  }

  tent = Spot { x: 11, y: 9 }
  valley.run(5, tent, :gather)
  expect valley.yaks.spot(:lhamo) == Spot { x: 8, y: 9 } and valley.strength_spent(:lhamo) == 0

  for spot in valley.yaks.spot(:lhamo).surroundings(1) { valley.snow.trample(spot, 50) }
  valley.run(1, tent, :gather)
  expect valley.yaks.condition(:lhamo).activity == :turning_back
    and valley.strength_spent(:lhamo) == 6
}
