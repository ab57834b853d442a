const start = Spot { x: 8, y: 9 }

test "the twelve start on spots of their own" {
  herd = Herd.new(start)
  expect Name.all.size == size
  expect Name.all.all(name => herd.names_at(herd.spot(name)) == [name])
}

test "a mother and her calf may be five paces apart, but not six" {
  var herd = Herd.new(start)
  for _ in 0..3 { _ = herd.step(:pema, :east) }
  expect herd.spot(:pema) == Spot { x: 7, y: 9 } and herd.spot(:puchu) == Spot { x: 4, y: 8 }
  expect herd.is_in_earshot(:pema, Spot { x: 8, y: 9 })
  expect not herd.is_in_earshot(:pema, Spot { x: 9, y: 9 })
  expect not herd.is_in_earshot(:puchu, Spot { x: 3, y: 7 })
  expect herd.is_in_earshot(:dorje, Spot { x: 100, y: 0 })
}
