// These tests run the real main on a simulated machine, with a terminal and a disk.
import extra/tui
import server/scenarios {
  HostProcess, becomes_true, main_host, read_file_bytes, run_command, start_command, write_file,
}
import ./games { keys_of, to_hare_meadow }

const save_path = "/state/yaks/crossing"

fn on_machine(scene: fn()) {
  scenarios.run(main, autostart: false, settings: ["XDG_STATE_HOME=/state"], scene)
}

fn screen(game: HostProcess) -> Text {
  var pane = tui.Pane.new(80, 24, 0)
  _ = pane.push(game.terminal_output().bytes)
  pane.frame(0).text()
}

// Types the keys, and waits for the screen to show the text.
fn press(game: HostProcess, keys: Str, expected: Str) {
  game.type_text(keys)
  expect becomes_true(5s, () => screen(game).contains(expected))
}

fn launch(arguments: Str, expected: Str) -> HostProcess {
  game = start_command(arguments, has_terminal: true)
  press(game, "", expected)
  game
}

// Whether the game has switched back from the terminal's alternate screen.
fn has_restored_terminal(game: HostProcess) -> Bool {
  game.terminal_output().contains("\x1b[?1049l")
}

fn quit(game: HostProcess) {
  game.type_text("q")
  expect game.wait_for_exit(5s) == 0
}

test "the first day in README.md goes as it's shown there" with scenarios {
  count = """
    Day 1: the count at Juniper Fold
    Distances are in paces from the tent.

    Do Dorje in camp, 1 west               ━━━━━   81%, and 94% by morning
    Ka Karma in camp, 2 west               ━━━━━   81%, and 94% by morning
    No Norbu in camp, 3 west               ━━━━━   82%, and 94% by morning
    Gy Gyalo in camp, 2 west, 1 north      ━━━━━   81%, and 94% by morning
    Lh Lhamo in camp, 2 north              ━━━━━   81%, and 93% by morning
    lu Lulu  in camp, 1 north              ━━━━━   80%, and 93% by morning
    Pe Pema  in camp, 1 west, 1 north      ━━━━━   81%, and 93% by morning
    pu Puchu in camp, 3 north              ━━━━━   78%, and 91% by morning
    Me Metok in camp, 1 west, 2 north      ━━━━━   80%, and 93% by morning
    mo Momo  in camp, 2 west, 1 south      ━━━━━   80%, and 92% by morning
    Ta Tashi in camp, 2 west, 2 north      ━━━━━   80%, and 92% by morning
    Am Ama   in camp, 3 west, 2 north      ━━━━━   80%, and 93% by morning

    Tomorrow: Breezy, wind from the northeast.
    """

  on_machine(() => {
    game = launch("--new --seed 1", "Breaking Trail")
    press(game, "\r{"d".repeat(19)}", "Day 1  07:54")
    expect screen(game).contains("You could camp at Juniper Fold: walls and old hay.")
    press(game, "e", "All twelve will come in.")
    press(game, "\r", count)
    press(game, "\r", "Day 2  06:00")
    quit(game)
  })
}

test "a camp is saved at once, so a kill loses nothing" with scenarios {
  on_machine(() => {
    first = launch("--new --seed 1", "this is pass 1")
    press(first, "\rddddde\r", "Saved.")
    count = screen(first).lines().first_items(16).join("\n")
    first.signal(:kill)
    _ = first.wait_for_exit(5s)

    second = launch("", count)
    press(second, "\r", "Day 2  06:00")
    quit(second)
  })
}

test "a camp with a fetched yak is saved at once, and has the same count later" with scenarios {
  on_machine(() => {
    first = launch("--new --seed 28", "this is pass 28")
    press(first, "\rc{"d".repeat(14)}ef", "Saved.")
    count = screen(first).lines().first_items(16).join("\n")
    expect count.contains("Ama   in camp, at the tent")
    if each(true, false) {
      quit(first)
    } else {
      first.signal(:kill)
      _ = first.wait_for_exit(5s)
    }

    second = launch("", count)
    press(second, "f\rl", "Ama    95%  0 paces away")
    quit(second)
  })
}

test "a mother and calf who were fetched have the same count after quitting" with scenarios {
  on_machine(() => {
    first = launch("--new --seed 1", "this is pass 1")
    press(first, "\rc{"d".repeat(16)}ef", "Saved.")
    count = screen(first).lines().first_items(16).join("\n")
    expect count.contains("Metok in camp, at the tent")
      and count.contains("Momo  in camp, at the tent")
    quit(first)
    quit(launch("", count))
  })
}

test "a leader still leads after quitting, but not on a new crossing" with scenarios {
  on_machine(() => {
    first = launch("--new --seed 21", "this is pass 21")
    press(first, keys_of("!l4{to_hare_meadow}e!"), "Saved.")
    quit(first)

    second = launch("", ">Gyalo")
    press(second, "\r", "Day 2  06:00")
    expect screen(second).contains(">Gyalo")
    quit(second)

    third = launch("--new --seed 21", "this is pass 21")
    press(third, "\rl", "Nobody is chosen.")
    quit(third)
  })
}

test "leaving in the middle of a day saves it, however that's done" with scenarios {
  on_machine(() => {
    first = launch("", "Breaking Trail")
    press(first, "\r   p", "06:30")
    before = screen(first)
    expect not has_restored_terminal(first)
    match each("q", "\x03", "SIGTERM") {
      "q" => quit(first)
      "SIGTERM" => {
        first.signal(:term)
        expect first.wait_for_exit(10s) is not none
      }
      else => {
        first.type_text("\x03")
        expect first.wait_for_exit(5s) == 130
      }
    }

    expect has_restored_terminal(first)
    quit(launch("", before))
  })
}

test "quitting with a dialog open comes back to the trail, with no camp made" with scenarios {
  on_machine(() => {
    (key, title) = each(("e", "Make camp here?"), ("l", "Who breaks trail?"))
    first = launch("--new --seed 1", "this is pass 1")
    press(first, "\rddd", "Day 1  06:18")
    before = screen(first)
    press(first, key, title)
    quit(first)
    quit(launch("", before))
  })
}

test "a second copy is turned away while the first is running" with scenarios {
  on_machine(() => {
    first = launch("", "Breaking Trail")
    second = start_command("--new", has_terminal: true)
    expect second.wait_for_exit(5s) == 1 and screen(second).contains("already running")
    quit(first)
    quit(launch("", "Day 1"))
  })
}

test "a damaged save is left alone, until --new replaces it" with scenarios {
  on_machine(() => {
    quit(launch("", "Breaking Trail"))
    write_file(save_path, "shopping list")
    refused = start_command("", has_terminal: true)
    expect refused.wait_for_exit(5s) == 1 and screen(refused).contains("is damaged")
    expect read_file_bytes(save_path) == copy "shopping list".bytes

    quit(launch("--new", "Breaking Trail"))
    quit(launch("", "Day 1"))
  })
}

test "a full disk is reported, and the last save is kept" with scenarios {
  on_machine(() => {
    quit(launch("", "Breaking Trail"))
    before = read_file_bytes(save_path)
    game = launch("", "Day 1")
    main_host().edit_disk(disk => disk.free_bytes = 0)
    press(game, "e\r", "Not saved")
    game.type_text("q")
    expect game.wait_for_exit(5s) == 1 and game.terminal_output().contains("can't save")
    expect before is not none and read_file_bytes(save_path) == before
  })
}

test "it says so if there's no terminal, or the options make no sense" with scenarios {
  on_machine(() => {
    result = run_command("--new")
    expect result.exit_code == 1 and result.stderr.contains("can't use the terminal")
    expect read_file_bytes(save_path) is none
    expect run_command(each("--seed 1", "--new --seed -1")).exit_code == 2
  })
}
