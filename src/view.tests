// A Session runs the view with no terminal.
import ./grid { Spot }
import ./helpers { new_game, play, screen_after }
import ./pass

// What the game does for a key on the trail.
pub fn action_for(key: Str) -> Action {
  var session = ui.Session.new((80, 24)), action: Action? = none
  session.send_keys(key, uses_alt: false)
  _ = session.render((edit provider) => with ui.View = edit provider {
    action = pressed_action() else action
  })

  action else panic("the herder does nothing for {key}")
}

test "the herder leaves a track" {
  expect screen_after(new_game(1), "cdd\x1b[C").contains("····@@")
}

test "the map scrolls to keep the herder in view" {
  expect screen_after(new_game(1), "c" + "d".repeat(60)).contains("░░::::::::@@")
}

test "time passes with each action" {
  expect screen_after(new_game(1), "").contains("06:00")
  expect screen_after(new_game(1), " tp").contains("06:24")
}

test "walking into a rock leaves the clock and the whole screen as they were" {
  var app = new_game(1, "w".repeat(9) + "ddd")
  expect app.journey.herder.toward(:east) is some(next) and app.journey.pass.is_rock(next)

  before = play(edit app, "")
  expect before.contains("Day 1  08:24") and play(edit app, "d") == before
}

test "probing shows the depths around the herder" {
  walk = "d".repeat(52)
  (_, snow) = pass.generate(1)
  ahead = "@@ {snow.at(Spot { x: 61, y: 9 }).loose / 100}"
  expect not screen_after(new_game(1), walk).contains(ahead)
  expect screen_after(new_game(1), "{walk}p").contains(ahead)
}

test "the herd is on the map and in the list" {
  expect screen_after(new_game(1), "").contains("TaMePeLhNoDo@@")
  expect screen_after(new_game(1), "").contains("mo Momo  ━━━━━╸")
}

test "Enter breaks camp for the next day" {
  expect screen_after(new_game(1), "e\r").contains("Tomorrow: ")
  expect screen_after(new_game(1), "e\r\r").contains("Day 2  06:00")
}

test "a herd that camps in the open night after night gives out, and n starts again" {
  var app = new_game(1)
  while app.journey.phase is :walking and app.journey.day < 30 { _ = play(edit app, "e\r\r") }
  expect play(edit app, "").contains("The crossing is over.")
  expect play(edit app, "n").contains("Day 1  06:00")
}

test "the screen points to the camps ahead" {
  expect screen_after(new_game(1), "").contains("= Juniper Fold")
    and screen_after(new_game(1), "").contains("142→ * Summer")
  expect screen_after(new_game(1), "c{"d".repeat(19)}").contains("You could camp at Juniper Fold")
}

test "the herder is warned of dusk, and then told to camp" {
  var app = new_game(1)
  for _ in 0..99 { app.journey.act(:wait) }
  expect not play(edit app, "").contains("The light is going")
  expect play(edit app, " ").contains("The light is going")
  expect play(edit app, "p".repeat(10)).contains("Press e to make camp")
}

test "every screen can be drawn at any size" {
  var app = new_game(1)
  _ = play(edit app, each("", "?", "l", "e", "e\r"))
  size = each((1, 1), (20, 5), (60, 16), (400, 100))
  expect play(edit app, "", size).lines().size <= size.1
}

test "snow can be seen falling on a blizzard's day" {
  var app = new_game(3)
  fine = play(edit app, "")
  stormy = play(edit app, "e\r\r")
  expect stormy.contains("Blizzard") and stormy.count("*") > fine.count("*") + 20
}

test "probing shows how deep a track has drifted in" {
  var app = new_game(21)
  _ = play(edit app, "c{"d".repeat(70)}e\r\re\r\r")
  behind = app.journey.snow.at(app.journey.herder.toward(:west) else panic("it's on the map"))
  expect behind.packed > 0 and behind.loose / 100 == 8
  expect play(edit app, "cp").contains(" 8@@")
}

// Keys that leave no dialog open, and what they should do to a crossing that's on the trail.
const moves: List<(Text, List<Action>)> = [
  ("ddd", [:walk(:east), :walk(:east), :walk(:east)]),
  ("w\x1b[A", [:walk(:north), :walk(:north)]),
  ("s\x1b[B", [:walk(:south), :walk(:south)]),
  ("a\x1b[D", [:walk(:west), :walk(:west)]),
  ("t", [:stamp]),
  ("p", [:probe]),
  ("c", [:call]),
  (" ", [:wait]),
  ("n\r", []),
  ("?den\r", []),
  ("edn\x1b", []),
  ("ldcte?\r\x1b", []),
  ("lr", [:choose(:turns)]),
  ("l0", [:choose(:nobody)]),
  ("l4\x1b", [:choose(:yak(:gyalo))]),
  ("l9\x1b", [:choose(:yak(:ama))]),
  ("edt\rdne\r", [:make_camp, :break_camp]),
]

test "the interface changes a crossing only as the keys ask" (seed: pass.Seed, choices: [u8; 12]) {
  var app = new_game(seed), model = Journey.new(seed)
  for choice in choices {
    if model.phase is not :walking { break }
    (keys, actions) = moves[choice % moves.size]
    _ = play(edit app, keys)
    for action in actions { model.act(action) }
    expect app.journey == model and app.overlay is :nothing
  }
}
