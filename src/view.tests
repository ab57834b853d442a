// A Session runs the view with no terminal.
import ./grid { Spot }
import ./pass

// Returns the text on the screen after these keys are typed.
fn screen_after(keys: Str) -> Text {
  var journey = Journey.new(1), session = ui.Session.new((80, 24))
  session.send_keys(keys)
  frame = session.render((edit provider) => with ui.View = edit provider { show(edit journey) })
  frame.text()
}

test "the herder leaves a track" { expect screen_after("cdd\x1b[C").contains("····@@") }

test "the map scrolls to keep the herder in view" {
  expect screen_after("c" + "d".repeat(60)).contains("░░::::::::@@")
}

test "time passes with each action" {
  expect screen_after("").contains("06:00")
  expect screen_after(" tp").contains("06:16")
}

test "probing shows the depths around the herder" {
  walk = "d".repeat(52)
  (_, snow) = pass.generate(1)
  ahead = "@@ {snow.at(Spot { x: 61, y: 9 }).loose / 100}"
  expect not screen_after(walk).contains(ahead)
  expect screen_after("{walk}p").contains(ahead)
}

test "the herd is on the map and in the list" {
  expect screen_after("").contains("TaMePeLhNoDo@@")
  expect screen_after("").contains("mo Momo  ████▎")
}
