// These make camp by the game's keys, and read the screen.
import ./games { over_pass_75 }
import ./helpers { dialog_of, expect_line, line_of, new_game, paces_behind, play, screen_after }

test "nothing is offered when all twelve will come in, and f does nothing" {
  app = new_game(21, "e")
  expect dialog_of(app)
    == "This is a bivouac: open snow. Each yak in camp will lose 7% overnight. All twelve will come in. Enter make camp Esc not yet"
  expect screen_after(app, "f") == screen_after(app, "")
}

test "f does nothing on the trail, or once the offer is turned down" {
  app = new_game(239, "{"d".repeat(20)}e")
  keys = each("\x1b", "\r")
  var later = copy app
  screen = play(edit later, keys)
  expect play(edit later, "f") == screen
}

test "the dialog foretells a mother who walks out of camp, and offers to fetch her alone" {
  app = new_game(123, "{"d".repeat(21)}e")
  expect paces_behind(app.journey, :lhamo) == 5
  expect dialog_of(app).contains("Lhamo and Ama won't reach camp.")
  expect dialog_of(app).ends_with("and fetch Lhamo Ama would still be left out.")

  count = screen_after(app, "\r")
  expect_line(count, :lhamo, "LEFT OUT, 5 west, 2 south", 79, 57)
  expect line_of(:lulu, count).contains("in camp, 4 west  ")
}

test "the dialog says what the site offers, even to a herd that's fully rested" {
  app = new_game(28, "{"d".repeat(17)}|||e")
  expect dialog_of(app).contains("Each yak in camp will gain 11% overnight.")
  expect screen_after(app, "\r").count(" 100%, and 100% by morning") == 12
}

// The text between the twelve lines of the count and the line on saving, as one line.
fn closing_words(count: Str) -> Text { count.lines()[15..22].join(" ").words().list().join(" ") }

test "the count of a lost crossing names all who can't get up" {
  count = screen_after(new_game(1, "|".repeat(8)), "")
  expect count.starts_with("Day 8: the count")
  expect Name.all.all(name => line_of(name, count).ends_with(" 0%"))
  expect closing_words(count).starts_with(
    "Dorje, Karma, Norbu, Gyalo, Lhamo, Lulu, Pema, Puchu, Metok, Momo, Tashi and Ama can't get up this morning."
  )
  expect count.lines().last() == "n new crossing   q quit"
}

test "the count on the summer grass says how long the crossing took, and what it left the herd" {
  expect closing_words(screen_after(new_game(75, over_pass_75), "e\r"))
    == "Summer grass! All twelve are over the pass in 4 days, with 88% of their strength. The calves race each other through the flowers."
}

test "the help tells of fetching, and still fits 80 by 24" {
  help = screen_after(new_game(21), "?")
  expect help.contains("f can fetch one stray, with its calf or mother if needed.")
  expect help.lines()[22].ends_with("the middle of a camp site")
}
