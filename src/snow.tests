const here = Spot { x: 5, y: 5 }

test "each trampling cuts the track deeper, and leaves less to sink through" {
  var snow = Snowfield.new(_ => 800)
  snow.trample(here, 50)
  expect snow.at(here) == Cover { loose: 400, packed: 100 }
  snow.trample(here, 50)
  expect snow.at(here) == Cover { loose: 200, packed: 150 }
  expect snow.at(Spot { x: 6, y: 5 }) == Cover { loose: 800 }
}
