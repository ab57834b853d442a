import ./helpers { Valley }

fn choice(
  valley: Valley,
  name: Name,
  herder: Spot,
  sight: Sight = 5,
  call: Call = :follow,
) -> Choice {
  choose(name, valley.yaks, scene_of(valley, herder, sight, call))
}

const ahead = Spot { x: 12, y: 9 }

// A clear lane leaves Dorje's spot southward, runs east along row 13, and comes back up column 12.
fn is_lane(spot: Spot) -> Bool {
  spot.x is 7 | 12 and 9 <= spot.y <= 13 or spot.y == 13 and 7 <= spot.x <= 12
}

test "a yak takes a long, easy way if it can see it, and wades if it can't" {
  valley = Valley.new(spot => if is_lane(spot) { 0 } else { 400 })
  expect choice(valley, :dorje, ahead) == :step(:south)
  expect choice(valley, :dorje, ahead, sight: 3) == :step(:east)
}

test "a tired yak balks at snow that it would take on when it's fresh" {
  var valley = Valley.new(_ => 600)
  expect choice(valley, :dorje, ahead) == :step(:east)
  valley.set_strength(:dorje, 200)
  expect choice(valley, :dorje, ahead) == :balk
}

test "a yak stands when it has caught up, or has been told to stay" {
  valley = Valley.new(_ => 0)
  expect choice(valley, :dorje, pass.trailhead) == :stand
  expect choice(valley, :dorje, ahead, call: :stay) == :stand
}

test "a yak's outlook has the snow, the herd and the edge of the map where they are" {
  valley = Valley.new(spot => spot.x * 50 + spot.y * 20)
  name = each(Name.dorje, :ama)
  scene = Scene {
    pass: valley.pass,
    snow: valley.snow,
    guide: Guide { herder: ahead, footprints: [], call: :follow, sight: 4 },
  }

  squares = outlook(name, Aim { target: ahead, comfort: 0 }, valley.yaks, scene).squares
  here = valley.yaks.spot(name)
  for i, square in squares {
    (x, y) = (here.x + i % 11 - 5, here.y + i / 11 - 5)
    expect (square is not none) == (x >= 0 and (x - here.x).abs() <= 4 and (y - here.y).abs() <= 4)
    footing = square else continue
    is_crowded = valley.yaks.names_at(Spot { x, y }).any(other => other != name)
    expect footing.effort
      == 2 + (x * 5 + y * 2).pow(2) / name.build.legs + if is_crowded { 6 } else { 0 }
  }
}

fn scene_of(valley: Valley, herder: Spot, sight: Sight = 5, call: Call = :follow) -> Scene {
  Scene {
    pass: valley.pass,
    snow: valley.snow,
    guide: Guide { herder, footprints: [], call, sight },
  }
}

test "an outlook ends at the rocks and at the yak's sight, and a calf's also ends at earshot" {
  var valley = Valley.new(_ => 0)
  valley.yaks = Herd.new(Spot { x: 24, y: 4 })
  (name, kin) = each((Name.pema, Name.puchu), (:puchu, :pema), (:metok, :momo), (:lulu, :lhamo))
  sight = each(2, 5)
  scene = scene_of(valley, ahead, sight)
  (here, there) = (valley.yaks.spot(name), valley.yaks.spot(kin))
  var rocks_in_earshot = 0
  for i, square in outlook(name, Aim { target: ahead, comfort: 0 }, valley.yaks, scene).squares {
    (east, south) = (i % 11 - 5, i / 11 - 5)
    (x, y) = (here.x + east, here.y + south)
    is_heard = (x - there.x).abs() + (y - there.y).abs() <= 5
    may_go = y >= 0 and (is_heard or name.build is :cow)
    is_rock = may_go and valley.pass.is_rock(Spot { x, y })
    is_seen = east.abs() <= sight and south.abs() <= sight
    expect (square is not none) == (may_go and is_seen and not is_rock)
    if is_rock and is_heard { rocks_in_earshot += 1 }
  }

  expect rocks_in_earshot > 0
}

test "a mother's next step stays in earshot, though her route goes on beyond it" {
  // Pema goes on to (8, 9), five paces from Puchu.
  var valley = Valley.new(_ => 0)
  for _ in 0..4 { _ = valley.yaks.step(:pema, :east) }
  squares =
    outlook(:pema, Aim { target: ahead, comfort: 0 }, valley.yaks, scene_of(valley, ahead)).squares
  expect squares[route.middle + 1] is none and squares[route.middle + 2] is not none
}

test "a calf isn't at heel with a rock between it and its mother" {
  // Metok steps off a rock, to the far side from Momo.
  var valley = Valley.new(_ => 0)
  rock = Spot { x: 40, y: 9 }.surroundings(30).first_where(spot => {
    valley.pass.is_rock(spot) and [Direction.north, :south, :east].all(side => {
      spot.toward(side) is some(next) and not valley.pass.is_rock(next)
    })
  }) else panic("pass 1 has such a rock")

  valley.yaks = Herd.new(Spot { x: rock.x + 5, y: rock.y })
  _ = valley.yaks.step(:metok, :south)
  expect choice(valley, :momo, ahead) is :step(_)
}

test "a calf is at heel two paces from its mother, unless 12 cm of snow lies between them" {
  depth = each(119, 120)
  var valley = Valley.new(_ => depth)
  _ = valley.yaks.step(:metok, :south)
  expect choice(valley, :momo, ahead) == if depth == 119 { :stand } else { :step(:south) }
}

test "what a yak expects to have left goes by the distance, its strength and the call" {
  (name, strength, call, pace_worth) = each(
    (Name.dorje, 1000, Call.follow, 84),
    (:dorje, 0, :follow, 14),
    (:pema, 500, :follow, 34),
    (:pema, 500, :gather, 68),
    (:lulu, 800, :stay, 34),
  )

  var valley = Valley.new(_ => 300)
  valley.set_strength(name, strength)
  aim = Aim { target: Spot { x: 7, y: 10 }, comfort: each(0, 3) }
  here = valley.yaks.spot(name)
  for i, square in outlook(
    name,
    aim,
    valley.yaks,
    scene_of(valley, pass.trailhead, 5, call),
  ).squares {
    footing = square else continue
    spot = Spot { x: here.x + i % 11 - 5, y: here.y + i / 11 - 5 }
    is_shared = spot == pass.trailhead or valley.yaks.names_at(spot).any(other => other != name)

    // In snow this deep, a calf counts two paces as three.
    gap = (spot.x - 7).abs() + (spot.y - 10).abs()
    paces = max((if name is :lulu and gap == 2 { 3 } else { gap }) - aim.comfort, 0)
    expect footing.remaining == (paces + if is_shared { 2 } else { 0 }) * pace_worth
  }
}

test "a mother waits for a calf that lags, and turns back for one that has stopped" {
  var valley = Valley.new(_ => 0)
  for direction in [Direction.south, :south, :south] { _ = valley.yaks.step(:lhamo, direction) }
  far = Spot { x: 5, y: 17 }

  valley.yaks.edit_condition(:lulu, (edit it) => it.activity = :wading)
  expect choice(valley, :lhamo, far) == :wait_for_calf

  valley.yaks.edit_condition(:lulu, (edit it) => it.activity = each(:balking, :spent))
  expect choice(valley, :lhamo, far) == :turn_back(:north)
}

test "a yak that can't see the herder goes by the newest footprint that it can see" {
  valley = Valley.new(_ => 0)
  footprints = List.filled_by(8, i => Spot { x: 7, y: 10 + i })
  guide = Guide { herder: Spot { x: 30, y: 9 }, footprints, call: :follow, sight: 5 }
  expect herder_aim(:dorje, valley.yaks, guide, 1).target == Spot { x: 7, y: 14 }
  expect herder_aim(:dorje, valley.yaks, Guide { ..guide, herder: ahead }, 1).target == ahead
  expect herder_aim(:dorje, valley.yaks, Guide { ..guide, footprints: [] }, 1).target
    == guide.herder
}

test "a calf comes in to camp once its mother is there, even if she's at its very edge" {
  // Lhamo is at (5, 9), with Lulu at heel on the side away from the tent.
  valley = Valley.new(_ => 0)
  expect choice(valley, :lulu, Spot { x: 5, y: 15 }, call: :gather) == :step(:south)
  expect choice(valley, :lulu, Spot { x: 5, y: 16 }, call: :gather) == :stand
  expect choice(valley, :lulu, Spot { x: 5, y: 15 }, call: :follow) == :stand
}
