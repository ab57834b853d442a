const start = Spot { x: 8, y: 9 }

test "the twelve start on spots of their own" {
  herd = Herd.new(start)
  expect Name.all.size == size
  expect Name.all.all(name => herd.names_at(herd.spot(name)) == [name])
}

test "a mother and her calf may be five paces apart, but not six" {
  var herd = Herd.new(start)
  for _ in 0..3 { _ = herd.step(:pema, :east) }
  expect herd.spot(:pema) == Spot { x: 7, y: 9 } and herd.spot(:puchu) == Spot { x: 4, y: 8 }
  expect herd.is_in_earshot(:pema, Spot { x: 8, y: 9 })
  expect not herd.is_in_earshot(:pema, Spot { x: 9, y: 9 })
  expect not herd.is_in_earshot(:puchu, Spot { x: 3, y: 7 })
  expect herd.is_in_earshot(:dorje, Spot { x: 100, y: 0 })
}

fn there_and_back(edit herd: Herd, name: Name) {
  for direction in [Direction.south, :north] { _ = herd.step(name, direction) }
}

test "a yak counts its tries at a step, until there are new tracks within five paces" {
  var herd = Herd.new(start)

  // The first time round makes new tracks itself.
  for _ in 0..3 { there_and_back(edit herd, :dorje) }
  expect herd.times_tried(:dorje, :south) == 2 and herd.times_tried(:dorje, :east) == 0

  herd.hearten_near(Spot { x: 13, y: 9 })
  expect herd.times_tried(:dorje, :south) == 2

  each(herd.hearten_near(Spot { x: 12, y: 9 }), there_and_back(edit herd, :ama))
  expect herd.times_tried(:dorje, :south) == 0
}

test "a yak forgets its visits only for a herder who walks toward it, within five paces" {
  // Dorje is at (7, 9).
  var herd = Herd.new(start)
  for _ in 0..3 { there_and_back(edit herd, :dorje) }
  there_and_back(edit herd, :ama)
  (from, to, visits) = each((13, 12, 0), (14, 13, 3), (11, 12, 3), (8, 7, 0), (7, 8, 3))
  herd.heed_herder(Spot { x: from, y: 9 }, Spot { x: to, y: 9 })
  expect herd.times_entered(:dorje, Spot { x: 7, y: 10 }) == visits
}
