// What each key does. A Session runs the view with no terminal.
import ./helpers { new_game, play, screen_after }
import ./pass

// What the game does for a key on the trail.
pub fn action_for(key: Str) -> Action {
  var session = ui.Session.new((80, 24)), action: Action? = none
  session.send_keys(key, uses_alt: false)
  _ = session.render((edit provider) => with ui.View = edit provider {
    action = pressed_action() else action
  })

  action else panic("the herder does nothing for {key}")
}

test "time passes with each action" {
  expect screen_after(new_game(1), "").contains("06:00")
  expect screen_after(new_game(1), " tp").contains("06:24")
}

test "walking into a rock leaves the clock and the whole screen as they were" {
  var app = new_game(1, "w".repeat(9) + "ddd")
  expect app.journey.herder.toward(:east) is some(next) and app.journey.pass.is_rock(next)

  before = play(edit app, "")
  expect before.contains("Day 1  08:24") and play(edit app, "d") == before
}

test "Enter breaks camp for the next day" {
  expect screen_after(new_game(1), "e\r").contains("Tomorrow: ")
  expect screen_after(new_game(1), "e\r\r").contains("Day 2  06:00")
}

test "a herd that camps in the open night after night gives out, and n starts again" {
  var app = new_game(1)
  while app.journey.phase is :walking and app.journey.day < 30 { _ = play(edit app, "e\r\r") }
  expect play(edit app, "").contains("The crossing is over.")
  expect play(edit app, "n").contains("Day 1  06:00")
}

test "every screen can be drawn at any size" {
  var app = new_game(1)
  _ = play(edit app, each("", "?", "l", "e", "e\r"))
  size = each((1, 1), (20, 5), (60, 16), (400, 100))
  expect play(edit app, "", size).lines().size <= size.1
}

// Keys that leave no dialog open, and what they should do to a crossing that's on the trail.
const moves: List<(Text, List<Action>)> = [
  ("ddd", [:walk(:east), :walk(:east), :walk(:east)]),
  ("w\x1b[A", [:walk(:north), :walk(:north)]),
  ("s\x1b[B", [:walk(:south), :walk(:south)]),
  ("a\x1b[D", [:walk(:west), :walk(:west)]),
  ("t", [:stamp]),
  ("p", [:probe]),
  ("c", [:call]),
  (" ", [:wait]),
  ("n\r", []),
  ("?den\r", []),
  ("edn\x1b", []),
  ("ldcte?\r\x1b", []),
  ("lr", [:choose(:turns)]),
  ("l0", [:choose(:nobody)]),
  ("l4\x1b", [:choose(:yak(:gyalo))]),
  ("l9\x1b", [:choose(:yak(:ama))]),
  ("edt\rdne\r", [:make_camp, :break_camp]),
]

test "the interface changes a crossing only as the keys ask" (seed: pass.Seed, choices: [u8; 12]) {
  var app = new_game(seed), model = Journey.new(seed)
  for choice in choices {
    if model.phase is not :walking { break }
    (keys, actions) = moves[choice % moves.size]
    _ = play(edit app, keys)
    for action in actions { model.act(action) }
    expect app.journey == model and app.overlay is :nothing
  }
}
