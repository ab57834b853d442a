import ./helpers { new_game, screen_after }

test "the help explains the keys, and takes no time" {
  expect screen_after(new_game(1), "?").contains("Probe the snow")
    and screen_after(new_game(1), "?").contains("overhang")
  expect screen_after(new_game(1), "?p \r") == screen_after(new_game(1), "")
}

test "the help and the line of keys tell of leading, and fit 80 by 24" {
  help = screen_after(new_game(21), "?")
  expect help.contains("Choose a leader (>)") and help.contains("is left out of camp.")
  expect help.lines()[22].ends_with("the middle of a camp site") and not help.contains("…")
  expect screen_after(new_game(21), "").lines()[23]
    == "arrows walk p probe t trample c halt l lead space wait e camp ? help q quit"
}

test "the help tells of fetching, and fits 80 by 24" {
  help = screen_after(new_game(21), "?")
  expect help.contains("f can fetch one stray, with its calf or mother if needed.")
  expect help.lines()[22].ends_with("the middle of a camp site")
}
