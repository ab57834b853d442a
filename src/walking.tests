import ./helpers { Valley }

const ahead = Spot { x: 20, y: 9 }

fn spent(valley: Valley, name: Name) -> Int { 850 - valley.yaks.condition(name).strength }

test "a step costs strength and time, and packs the snow" {
  var valley = Valley.new(_ => 500)
  valley.run(1, ahead)
  expect valley.yaks.spot(:dorje) == Spot { x: 8, y: 9 }
  expect valley.yaks.condition(:dorje)
    == herd.Condition { strength: 821, activity: :wading, busy_ticks: 1 }
  expect valley.snow.at(Spot { x: 8, y: 9 }).loose == 225
}

test "the strong pack a way that the calves can follow" {
  var valley = Valley.new(spot => if spot.x >= 8 { 500 } else { 0 })
  valley.run(60, Spot { x: 26, y: 9 })
  for calf in [Name.lulu, :puchu, :momo] {
    expect valley.yaks.spot(calf).x > 12
    expect spent(valley, calf) < spent(valley, :dorje)
  }
}

test "a yak that has no strength for a step lies down until it has rested" {
  var valley = Valley.new(_ => 0)
  valley.set_strength(:dorje, 1)
  valley.run(39, Spot { x: 40, y: 9 })
  expect valley.yaks.spot(:dorje) == Spot { x: 7, y: 9 }
  expect valley.yaks.condition(:dorje).activity == :spent

  valley.run(1, Spot { x: 40, y: 9 })
  expect valley.yaks.spot(:dorje) == Spot { x: 8, y: 9 }
}

test "a herd that has caught up comes to rest, each on a spot of its own" {
  var valley = Valley.new(_ => 100)
  valley.run(40, ahead)
  expect Name.all.all(name => valley.yaks.condition(name).activity is :standing)
  expect Name.all.all(name => valley.yaks.names_at(valley.yaks.spot(name)) == [name])
}
