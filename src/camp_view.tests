// These make camp by the game's keys, and read the screen.
import ./games { over_pass_75 }
import ./helpers { dialog_of, line_of, new_game, paces_behind, play, screen_after }

fn expect_line(count: Str, name: Name, whereabouts: Str, now: Int, by_morning: Int) {
  line = line_of(name, count)
  expect line.contains("{whereabouts}  ")
  expect line.ends_with(" {now}%, and {by_morning}% by morning")
}

test "f fetches Tashi from seven paces out, and Enter leaves her there" {
  app = new_game(239, "{"d".repeat(20)}e")
  expect dialog_of(app).ends_with(
    "Tashi won't reach camp. Enter make camp Esc not yet f make camp, and fetch Tashi All twelve would then be in."
  )

  (fetched, plain) = (screen_after(app, "f"), screen_after(app, "\r"))
  expect_line(fetched, :tashi, "in camp, at the tent", 81, 74)
  expect_line(plain, :tashi, "LEFT OUT, 7 west", 81, 59)
  expect Name.all.all(name => name is :tashi or line_of(name, fetched) == line_of(name, plain))
}

test "a fetched yak has the site's feed and shelter, and wakes at the tent" {
  var app = new_game(28, "c{"d".repeat(14)}e")
  count = play(edit app, "f")
  expect count.contains("the count at Juniper Fold")
  expect_line(count, :ama, "in camp, at the tent", 83, 95)
  expect play(edit app, "\rl").contains("Ama    95%  0 paces away")
}

test "a leader is fetched from twelve paces, with all the rest left out, and keeps the lead" {
  var app = new_game(21, "l1c{"d".repeat(31)}e")
  others = "Karma, Norbu, Gyalo, Lhamo, Lulu, Pema, Puchu, Metok, Momo, Tashi and Ama"
  expect dialog_of(app).contains("Dorje, {others} won't reach camp.")
  expect dialog_of(app).ends_with("and fetch Dorje {others} would still be left out.")

  count = play(edit app, "f")
  expect_line(count, :dorje, "in camp, at the tent", 76, 69)
  expect count.count("LEFT OUT") == 11
  expect play(edit app, "f") == count
  expect play(edit app, "\r").contains(">Dorje") and app.journey.day == 2
}

test "nothing is offered when the nearest is thirteen paces away, and f does nothing" {
  var app = new_game(21, "c{"d".repeat(32)}e")
  dialog = play(edit app, "")
  expect dialog_of(app).ends_with("Tashi and Ama won't reach camp. Enter make camp Esc not yet")
  expect play(edit app, "f") == dialog and app.journey.phase == :walking
}

test "a weaker yak that's too far away is passed over" {
  app = new_game(9, "c{"d".repeat(29)}e")
  expect dialog_of(app).contains("and fetch Karma")

  count = screen_after(app, "f")
  expect_line(count, :karma, "in camp, at the tent", 82, 75)
  expect line_of(:dorje, count).contains("LEFT OUT, 12 west, 2 north")
}

test "a mother and her calf are fetched together, and just once" {
  var app = new_game(33, "c{"d".repeat(22)}e")
  expect dialog_of(app).ends_with(
    "f make camp, and fetch Lhamo and Lulu Pema, Puchu, Metok, Momo, Tashi and Ama would still be left out."
  )

  count = play(edit app, "f")
  for name in [Name.lhamo, :lulu] { expect_line(count, name, "in camp, at the tent", 82, 75) }
  expect count.count("LEFT OUT") == 6 and play(edit app, "f") == count
}

test "a mother wins a tie by her place in the list, and brings her calf" {
  app = new_game(1, "c{"d".repeat(16)}e")
  expect dialog_of(app).ends_with("and fetch Metok and Momo Tashi and Ama would still be left out.")

  count = screen_after(app, "f")
  for name in [Name.metok, :momo] { expect line_of(name, count).contains("in camp, at the tent") }
}

test "a tie goes to the earlier in the list" {
  app = new_game(20, "c{"d".repeat(16)}e")
  expect dialog_of(app).contains("Momo, Tashi and Ama won't reach camp.")
  expect dialog_of(app).ends_with("and fetch Tashi Momo and Ama would still be left out.")

  count = screen_after(app, "f")
  expect_line(count, :tashi, "in camp, at the tent", 82, 75)
  expect line_of(:ama, count).contains("LEFT OUT, 8 west  ")
}

test "nothing is offered when all twelve will come in, and f does nothing" {
  app = new_game(21, "e")
  expect dialog_of(app)
    == "This is a bivouac: open snow. Each yak in camp will lose 7% overnight. All twelve will come in. Enter make camp Esc not yet"
  expect screen_after(app, "f") == screen_after(app, "")
}

test "f does nothing on the trail, or once the offer is turned down" {
  app = new_game(239, "{"d".repeat(20)}e")
  keys = each("\x1b", "\r")
  var later = copy app
  screen = play(edit later, keys)
  expect play(edit later, "f") == screen
}

test "the dialog foretells a mother who walks out of camp, and offers to fetch her alone" {
  app = new_game(123, "{"d".repeat(21)}e")
  expect paces_behind(app.journey, :lhamo) == 5
  expect dialog_of(app).contains("Lhamo and Ama won't reach camp.")
  expect dialog_of(app).ends_with("and fetch Lhamo Ama would still be left out.")

  count = screen_after(app, "\r")
  expect_line(count, :lhamo, "LEFT OUT, 5 west, 2 south", 79, 57)
  expect line_of(:lulu, count).contains("in camp, 4 west  ")
}

test "the dialog says what the site offers, even to a herd that's fully rested" {
  app = new_game(28, "{"d".repeat(17)}|||e")
  expect dialog_of(app).contains("Each yak in camp will gain 11% overnight.")
  expect screen_after(app, "\r").count(" 100%, and 100% by morning") == 12
}

// The text between the twelve lines of the count and the line on saving, as one line.
fn closing_words(count: Str) -> Text { count.lines()[15..22].join(" ").words().list().join(" ") }

test "the count of a lost crossing names all who can't get up" {
  count = screen_after(new_game(1, "|".repeat(8)), "")
  expect count.starts_with("Day 8: the count")
  expect Name.all.all(name => line_of(name, count).ends_with(" 0%"))
  expect closing_words(count).starts_with(
    "Dorje, Karma, Norbu, Gyalo, Lhamo, Lulu, Pema, Puchu, Metok, Momo, Tashi and Ama can't get up this morning."
  )
  expect count.lines().last() == "n new crossing   q quit"
}

test "the count on the summer grass says how long the crossing took, and what it left the herd" {
  expect closing_words(screen_after(new_game(75, over_pass_75), "e\r"))
    == "Summer grass! All twelve are over the pass in 4 days, with 88% of their strength. The calves race each other through the flowers."
}

test "the help tells of fetching, and still fits 80 by 24" {
  help = screen_after(new_game(21), "?")
  expect help.contains("f can fetch one stray, with its calf or mother if needed.")
  expect help.lines()[22].ends_with("the middle of a camp site")
}
