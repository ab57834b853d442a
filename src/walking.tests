import ./grid { Spot }
import ./helpers { Valley, ahead }
import ./instinct

fn spent(valley: Valley, name: Name) -> Int { 850 - valley.yaks.condition(name).strength }

test "a step costs strength and time, and packs the snow" {
  var valley = Valley.new(_ => 500)
  valley.run(1, ahead)
  expect valley.yaks.spot(:dorje) == Spot { x: 8, y: 9 }
  expect valley.yaks.condition(:dorje)
    == herd.Condition { strength: 821, activity: :wading, busy_ticks: 1 }
  expect valley.snow.at(Spot { x: 8, y: 9 }).loose == 225
}

test "the strong pack a way that the calves can follow" {
  var valley = Valley.new(spot => if spot.x >= 8 { 500 } else { 0 })
  valley.run(60, Spot { x: 26, y: 9 })
  for calf in [Name.lulu, :puchu, :momo] {
    expect valley.yaks.spot(calf).x > 12
    expect spent(valley, calf) < spent(valley, :dorje)
  }
}

test "a yak that has no strength for a step lies down until it has rested" {
  var valley = Valley.new(_ => 0)
  valley.set_strength(:dorje, 1)
  valley.run(30, Spot { x: 40, y: 9 })
  expect valley.yaks.spot(:dorje) == Spot { x: 7, y: 9 }
  expect valley.yaks.condition(:dorje).activity == :spent

  valley.run(1, Spot { x: 40, y: 9 })
  expect valley.yaks.spot(:dorje) == Spot { x: 8, y: 9 }
}

test "a herd that has caught up comes to rest, each on a spot of its own" {
  var valley = Valley.new(_ => 100)
  valley.run(40, ahead)
  expect Name.all.all(name => valley.yaks.condition(name).activity is :standing)
  expect Name.all.all(name => valley.yaks.names_at(valley.yaks.spot(name)) == [name])
}

test "a yak walks the whole of a long, easy way round a drift" {
  lane = [(7, 10), (7, 11), (8, 11), (9, 11), (10, 11), (11, 11), (11, 10)].map(((x, y)) => Spot {
    x,
    y,
  })

  var valley = Valley.new(spot => if lane.has(spot) { 0 } else { 2000 })
  for spot in lane {
    valley.run(1, Spot { x: 11, y: 9 })
    expect valley.yaks.spot(:dorje) == spot
  }
}

test "a yak queues behind one that's on the move for 36 minutes, and then squeezes past" {
  var valley = Valley.new(spot => if spot.y == 9 { 0 } else { 2000 })
  valley.yaks.edit_condition(:dorje, (edit it) => it = Condition {
    activity: :wading,
    busy_ticks: 20,
  })

  valley.run(6, ahead)
  expect valley.yaks.names_at(Spot { x: 7, y: 9 }) == [:dorje]

  // Karma has been queueing beside him for just as long as Norbu has behind.
  valley.run(1, ahead)
  expect valley.yaks.names_at(Spot { x: 7, y: 9 }) == [:dorje, :karma, :norbu]
}

fn paces_back(valley: Valley, name: Name) -> Int { valley.yaks.spot(name).paces_to(ahead) }

test "a leader comes up from the back, and the others keep their order behind it" {
  var valley = Valley { ..Valley.new(_ => 0), leader: :ama }
  valley.run(60, ahead)
  expect paces_back(valley, :ama) == 1 and paces_back(valley, :dorje) == 2
  expect Name.all.all(name => valley.yaks.condition(name).activity is :standing)
}

test "a yak waits until it can draw level with the leader, and that uses up no try" {
  // Dorje is 13 paces from the herder, and Ama 19.
  var valley = Valley { ..Valley.new(_ => 0), leader: :ama }
  while paces_back(valley, :ama) > 12 {
    expect valley.yaks.spot(:dorje) == Spot { x: 7, y: 9 }
    expect valley.yaks.times_tried(:dorje, :east) == 0 and spent(valley, :dorje) == 0
    valley.run(1, ahead)
    expect valley.yaks.condition(:dorje).activity == :waiting
  }

  valley.run(1, ahead)
  expect paces_back(valley, :dorje) == 12
}

// Ama leads, but she's at the very back and too busy to come up.
fn with_slow_leader(depth_at: fn(Spot) -> snow.Millimeters) -> Valley {
  var valley = Valley { ..Valley.new(depth_at), leader: :ama }
  valley.yaks.edit_condition(:ama, (edit it) => it.busy_ticks = 99)
  valley
}

test "a yak that's in front of the leader may still step away from the herder" {
  var valley = with_slow_leader(spot => if spot.y == 10 and spot.x >= 7 { 0 } else { 2000 })
  valley.run(5, ahead)
  expect valley.yaks.spot(:dorje) == Spot { x: 7, y: 10 }
  expect valley.yaks.condition(:dorje).activity == :waiting
}

test "the leader holds back neither a calf nor a mother who turns back for one" {
  (first, follower) = each((Name.lhamo, Name.lulu), (:lulu, :lhamo))
  var valley = with_slow_leader(_ => 0)
  for _ in 0..4 { _ = valley.yaks.step(first, :east) }
  if first is :lulu {
    valley.yaks.edit_condition(:lulu, (edit it) => it = Condition { strength: 0, activity: :spent })
  }

  before = paces_back(valley, follower)
  valley.run(3, ahead)
  expect paces_back(valley, follower) < before
}

test "a leader is no bolder, and while it balks another opens the way" {
  var valley = Valley { ..Valley.new(spot => if spot.x >= 8 { 600 } else { 0 }), leader: :ama }
  while valley.yaks.condition(:ama).activity is not :balking {
    expect Name.all.all(name => valley.yaks.spot(name).x < 8)
    valley.run(1, ahead)
  }

  valley.run(1, ahead)
  expect valley.yaks.spot(:dorje).x == 8

  valley.run(10, ahead)
  expect valley.yaks.spot(:ama).x >= 8
}

test "a mother who leads won't go on without her calf, and the herd waits with her" {
  var valley = Valley { ..Valley.new(_ => 0), leader: :lhamo }
  valley.yaks.edit_condition(:lulu, (edit it) => it = Condition { strength: 0, activity: :spent })
  valley.run(28, ahead)
  expect valley.yaks.spot(:lhamo).paces_to(valley.yaks.spot(:lulu)) == 1
  expect paces_back(valley, :lhamo) == 17 and valley.yaks.spot(:dorje) == Spot { x: 7, y: 9 }

  valley.run(60, ahead)
  expect paces_back(valley, :lhamo) == 1
}

// Dorje is at (7, 9), and all the snow is this deep.
fn steps_toward_tent(depth: snow.Millimeters, paces: Int, call: instinct.Call) -> Bool {
  var valley = Valley.new(_ => depth)
  valley.run(1, Spot { x: 7 + paces, y: 9 }, call)
  valley.yaks.spot(:dorje).x == 8
}

// A bull's step costs 1.5% in 35 cm, and 1.6% in 36.
test steps_toward_tent {
  350, 6, :gather => true
  360, 6, :gather => false
  360, 7, :gather => true
  360, 6, :follow => true
}

test "a mother who's in camp doesn't wade back to her calf, until the step costs less" {
  // Lhamo goes on to (8, 9), four paces from Lulu.
  var valley = Valley.new(_ => 300)
  for _ in 0..3 { _ = valley.yaks.step(:lhamo, :east) }
  for name in Name.all {
    if name is not :lhamo {
      valley.yaks.edit_condition(name, (edit it) => it = Condition {
        activity: :spent,
        busy_ticks: 99,
      })
    }
  }

  tent = Spot { x: 11, y: 9 }
  valley.run(5, tent, :gather)
  expect valley.yaks.spot(:lhamo) == Spot { x: 8, y: 9 } and spent(valley, :lhamo) == 0

  for spot in valley.yaks.spot(:lhamo).surroundings(1) { valley.snow.trample(spot, 50) }
  valley.run(1, tent, :gather)
  expect valley.yaks.condition(:lhamo).activity == :turning_back and spent(valley, :lhamo) == 6
}
