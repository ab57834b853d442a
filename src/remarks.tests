import ./helpers { new_game, play }

// The two rows of remarks, on a screen of 24 lines.
fn remarks_on(screen: Str) -> List<Text> { screen.lines()[21..23].map(line => copy line) }

test "of two changes of leader in one slow pace, only the later is told" {
  var app = new_game(82, "lr{"d".repeat(17)}s{"d".repeat(10)}sd")
  before = play(edit app, "")
  expect before.contains("11:48") and before.contains(">Gyalo")

  after = play(edit app, "s")
  expect after.contains("12:18") and after.contains(">Karma")
  expect remarks_on(after).has("Karma takes over from Norbu.")
  expect not after.contains("Norbu takes")
}

test "a change of leader is told after the warning of dusk" {
  var app = new_game(107, "l9{"d".repeat(46)}")
  screen = play(edit app, "")
  expect screen.contains("17:42")
  expect remarks_on(screen)
    == ["The light is going. Find a place to camp.", "Ama gives up the lead."]
}
