// Types into the built program, PROGRAM, on a terminal of its own, and checks what it draws.
//
// It plays to a camp, quits, and comes back to it, and then does so with a stray fetched. Whole
// screens are tested with a ui.Session.
import exec
import net
import settings
import tasks
import extra/tui

// Plays the program's output on `screen`, which is a terminal emulator, until that shows `text`.
fn wait_for(terminal: net.Conn, edit screen: tui.Pane, text: Str) {
  while not screen.frame(0).text().contains(text) {
    output = tasks.limit_waits(10s, () => terminal.next()) catch _ { none }
    _ = screen.push(output else panic("it didn't show {text}, but {screen.frame(0).text()}"))
  }
}

// Plays one session. Each step is the keys to type, and the text that should then appear.
fn play(command: exec.Command, steps: [(Str, Str)]) {
  options = exec.Start {
    input: :terminal,
    output: :terminal,
    rows: 24,
    columns: 80,
    // This keeps the game away from the save of whoever runs the test.
    settings: [exec.EnvVar { name: "XDG_STATE_HOME", value: "state" }],
    input_permit: exec.any_input(),
  }

  :started(child) = exec.start(command, options) else panic("it didn't start")
  terminal = Exec.stream(child, :input) else panic("it has no terminal")
  var screen = tui.Pane.new(80, 24, 0)
  for (keys, text) in steps {
    terminal.add(keys.bytes)
    wait_for(terminal, edit screen, text)
  }

  terminal.add("q".bytes)

  // Read to the end, since it can't end while the terminal's buffer is full.
  while tasks.limit_waits(10s, () => terminal.next()) is not none {}
  if not exec.wait_for_end(child) is :exited(0) { panic("it didn't end cleanly") }
}

fn main() {
  program = settings.program("PROGRAM") else panic("PROGRAM isn't set")
  play(program, [
    ("", "Breaking Trail"),
    ("\rp", "06:12"),
    ("l", "Who breaks trail?"),
    ("4", ">Gyalo"),
    ("dde", "Make camp here?"),
    ("\r", "Saved."),
  ])
  play(program, [("", "Day 1: the count at a bivouac"), ("\r", "Day 2  06:00"), ("", ">Gyalo")])

  path = Env.get("PROGRAM") else panic("PROGRAM isn't set")
  play("{path} --new --seed 239", [
    ("", "Breaking Trail"),
    ("\r{"d".repeat(20)}e", "f make camp, and fetch Tashi"),
    ("f", "Saved."),
  ])
  play(program, [("", "Tashi in camp, at the tent")])
}
