import ./helpers { Valley }

fn choice(
  valley: Valley,
  name: Name,
  herder: Spot,
  sight: Size = 5,
  call: Call = :follow,
) -> Choice {
  choose(name, valley.yaks, Scene {
    pass: valley.pass,
    snow: valley.snow,
    guide: Guide { herder, footprints: [], call, sight },
  })
}

const ahead = Spot { x: 12, y: 9 }

// A clear lane leaves Dorje's spot southward, runs east along row 13, and comes back up column 12.
fn is_lane(spot: Spot) -> Bool {
  spot.x is 7 | 12 and 9 <= spot.y <= 13 or spot.y == 13 and 7 <= spot.x <= 12
}

test "a yak takes a long, easy way if it can see it, and wades if it can't" {
  valley = Valley.new(spot => if is_lane(spot) { 0 } else { 400 })
  expect choice(valley, :dorje, ahead) == :step(:south)
  expect choice(valley, :dorje, ahead, sight: 3) == :step(:east)
}

test "a tired yak balks at snow that it would take on when it's fresh" {
  var valley = Valley.new(_ => 600)
  expect choice(valley, :dorje, ahead) == :step(:east)
  valley.set_strength(:dorje, 200)
  expect choice(valley, :dorje, ahead) == :balk
}

test "a yak stands when it has caught up, or has been told to stay" {
  valley = Valley.new(_ => 0)
  expect choice(valley, :dorje, pass.trailhead) == :stand
  expect choice(valley, :dorje, ahead, call: :stay) == :stand
}

test "a yak's outlook has the snow, the herd and the edge of the map where they are" {
  valley = Valley.new(spot => spot.x * 50 + spot.y * 20)
  name = each(Name.dorje, :ama)
  scene = Scene {
    pass: valley.pass,
    snow: valley.snow,
    guide: Guide { herder: ahead, footprints: [], call: :follow, sight: 4 },
  }

  squares = outlook(name, Aim { target: ahead, comfort: 0 }, valley.yaks, scene).squares
  here = valley.yaks.spot(name)
  for i, square in squares {
    (x, y) = (here.x + i % 11 - 5, here.y + i / 11 - 5)
    expect (square is not none) == (x >= 0 and (x - here.x).abs() <= 4 and (y - here.y).abs() <= 4)
    footing = square else continue
    is_crowded = valley.yaks.names_at(Spot { x, y }).any(other => other != name)
    expect footing.effort
      == 2 + (x * 5 + y * 2).pow(2) / name.build.legs + if is_crowded { 6 } else { 0 }
  }
}

test "a mother waits for a calf that lags, and turns back for one that has stopped" {
  var valley = Valley.new(_ => 0)
  for direction in [Direction.south, :south, :south] { _ = valley.yaks.step(:lhamo, direction) }
  far = Spot { x: 5, y: 17 }

  valley.yaks.edit_condition(:lulu, (edit it) => it.activity = :wading)
  expect choice(valley, :lhamo, far) == :wait_for_calf

  valley.yaks.edit_condition(:lulu, (edit it) => it.activity = each(:balking, :spent))
  expect choice(valley, :lhamo, far) == :turn_back(:north)
}

test "a yak that can't see the herder goes by the newest footprint that it can see" {
  valley = Valley.new(_ => 0)
  footprints = List.filled_by(8, i => Spot { x: 7, y: 10 + i })
  guide = Guide { herder: Spot { x: 30, y: 9 }, footprints, call: :follow, sight: 5 }
  expect herder_aim(:dorje, valley.yaks, guide, 1).target == Spot { x: 7, y: 14 }
  expect herder_aim(:dorje, valley.yaks, Guide { ..guide, herder: ahead }, 1).target == ahead
  expect herder_aim(:dorje, valley.yaks, Guide { ..guide, footprints: [] }, 1).target
    == guide.herder
}
