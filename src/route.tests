// Makes an outlook from a picture whose middle row starts with the yak. A digit is the effort of a
// step, and anything else is closed. The yak wants to be four paces east.
fn pictured(rows: [Str]) -> Outlook {
  Outlook.new((east, south) => {
    row = try rows.get(south + rows.size / 2)
    effort = try (try row.get(east)).to_digit(10)
    Footing { effort, remaining: 8 * ((4 - east).abs() + south.abs()) }
  })
}

test "it goes straight through even snow" {
  expect least_tiring(pictured(["33333", "33333", "33333"])) == [:east, :east, :east, :east]
}

test "it takes a longer way if that's packed" {
  expect least_tiring(pictured(["11111", "15551", "55555"]))
    == [:north, :east, :east, :east, :east, :south]
}

test "it cuts a corner if the trail goes too far round" {
  expect least_tiring(pictured(["11111", "1###1", "12221", "#####", "#####"]))
    == [:east, :east, :east, :east]
}

test "it stops short of snow that isn't worth the effort" {
  expect least_tiring(pictured(["11999"])) == [:east]
  expect least_tiring(pictured(["1#111"])).is_empty()
}

test "each square's neighbors are the ones beside it on the map" {
  outlook = Outlook.new((east, south) => Footing { effort: 1, remaining: 100 * south + east })
  square = each(0..square_count)
  direction = each(Direction.all)
  (east, south) = (square % 11 - 5 + direction.dx, square / 11 - 5 + direction.dy)
  if beside(square, direction) is some(next) {
    expect outlook.squares[next]?.remaining == 100 * south + east
  } else {
    expect east.abs() > 5 or south.abs() > 5
  }
}
