// A Session runs the view with no terminal.

// Returns the text on the screen after these keys are typed.
fn screen_after(keys: Str) -> Text {
  var journey = Journey.new(1), session = ui.Session.new((80, 24))
  session.send_keys(keys)
  frame = session.render((edit provider) => with ui.View = edit provider { show(edit journey) })
  frame.text()
}

test "the herder leaves a track" { expect screen_after("dd\x1b[C").contains("····@@") }

test "the map scrolls to keep the herder in view" {
  expect screen_after("d".repeat(60)).contains("····@@")
}
