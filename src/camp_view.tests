// These make camp by the game's keys, and read the dialog and the count.
import random
import ./app { App }
import ./drawn_days { for_three_days, grown_yak_or, wander }
import ./games { over_pass_75 }
import ./grid { Spot }
import ./helpers {
  dialog_of, expect_line, line_of, new_game, paces_behind, play, screen_after, stalled_before,
}
import ./journey { Action, Entries, act_and_count, altered, edit_yak, most_entries, once_settled }
import ./pass { Seed }

test "nothing is offered when all twelve will come in, and f does nothing" {
  app = new_game(21, "e")
  expect dialog_of(app)
    == "This is a bivouac: open snow. Each yak in camp will lose 7% overnight. All twelve will come in. Enter make camp Esc not yet"
  expect screen_after(app, "f") == screen_after(app, "")
}

test "f does nothing on the trail, or once the offer is turned down" {
  app = new_game(239, "{"d".repeat(20)}e")
  keys = each("\x1b", "\r")
  var later = copy app
  screen = play(edit later, keys)
  expect play(edit later, "f") == screen
}

test "the dialog foretells a mother who walks out of camp, and offers to fetch her alone" {
  app = new_game(123, "{"d".repeat(21)}e")
  expect paces_behind(app.journey, :lhamo) == 5
  expect dialog_of(app).contains("Lhamo and Ama won't reach camp.")
  expect dialog_of(app).ends_with("and fetch Lhamo Ama would still be left out.")

  count = screen_after(app, "\r")
  expect_line(count, :lhamo, "LEFT OUT, 5 west, 2 south", 79, 57)
  expect line_of(:lulu, count).contains("in camp, 4 west  ")
}

test "the dialog says what the site offers, even to a herd that's fully rested" {
  app = new_game(28, "{"d".repeat(17)}|||e")
  expect dialog_of(app).contains("Each yak in camp will gain 11% overnight.")
  expect screen_after(app, "\r").count(" 100%, and 100% by morning") == 12
}

test "choosing a camp says who won't reach it, and can be thought better of" {
  expect screen_after(new_game(1), "e").contains("All twelve will come in.")
  expect screen_after(new_game(1), "c{"d".repeat(60)}e").contains("Dorje, Karma")
  expect screen_after(new_game(1), "c{"d".repeat(60)}e").contains("reach")
  expect screen_after(new_game(1), "ddde\x1b") == screen_after(new_game(1), "ddd")
  expect screen_after(new_game(1), "dddeddd\x1b") == screen_after(new_game(1), "ddd")
}

// A slow model of the offer, written apart from the code. The stray comes first.
fn expected_offer(evening: Journey) -> List<Name> {
  var best: (Int, Name)? = none
  paces = evening.count().map(tally => tally.east.abs() + tally.south.abs())
  for i, name in Name.all {
    if paces[i] <= 6 or paces[i] > 12 { continue }
    strength = evening.herd.condition(name).strength
    if best is some((least, _)) and least <= strength { continue }
    best = (strength, name)
  }

  (_, stray) = best else return []
  if roster.kin_of(stray) is some(kin) and paces[Int(kin)] > 5 { [stray, kin] } else { [stray] }
}

// The yaks that are named in those sentences of the text which have these words.
fn named_with(words: Str, text: Str) -> List<Name> {
  sentences = text.split('.').filter(sentence => sentence.contains(words))
  Name.all.filter(name => sentences.any(sentence => sentence.contains(name.title)))
}

// Presses the key and passes the night, and expects both to go as this part of the dialog said.
// Returns the evening and the morning.
fn camp_as_foretold(take app: App, key: Str, forecast: Str, left_out: Str) -> (Journey, Journey) {
  count = play(edit app, key)
  strays = Name.all.filter(name => count.contains("{name.title.pad_end(6)}LEFT OUT"))
  expect count.count("in camp") == 12 - strays.size
  expect named_with(left_out, forecast) == strays
  expect forecast.contains("All twelve") == strays.is_empty()
  expect forecast.contains("the end of the trail") == count.contains("Summer grass!")

  evening = app.journey
  _ = play(edit app, "\r")
  expect named_with("too weak", forecast)
    == if evening.phase is :arrived { [] } else { app.journey.too_weak() }
  (evening, app.journey)
}

// Opens the camp dialog, and tries both of its keys.
fn expect_true_dialog(journey: Journey) {
  var app = App { journey }
  screen = play(edit app, "e")
  dialog = dialog_of(app)
  (today, offer) = dialog.cut_text(" f make camp, and fetch ")
  (plain, plain_morning) = camp_as_foretold(app, "\r", today, "won't reach camp")
  names = expected_offer(plain)
  if names.is_empty() {
    expect offer is none and play(edit app, "f") == screen
    return
  }

  titles = names.map(name => name.title).join(" and ")
  forecast = offer?.strip_prefix("{titles} ") else panic("{dialog}")
  (fetched, morning) = camp_as_foretold(app, "f", forecast, "would still be left out")
  expect altered(fetched, herd: plain.herd, phase: plain.phase) == plain
  for yak in Name.all {
    expect fetched.herd.spot(yak)
      == if names.has(yak) { plain.herder } else { plain.herd.spot(yak) }
    expect fetched.herd.condition(yak) == plain.herd.condition(yak)
    expect morning.herd.spot(yak) == fetched.herd.spot(yak)
    expect fetched.phase is :arrived
      or morning.herd.condition(yak).strength >= plain_morning.herd.condition(yak).strength
  }
}

test "the dialog foretells the count and the night for both keys, however worn the herd is" (
  seed: Seed,
) {
  set_time_limit(120s)
  var rng = random.new(seed)
  tent = Spot { x: rng.between(20, 159), y: rng.between(2, 15) }
  start = Spot { x: tent.x - rng.below(14), y: tent.y }
  var journey = altered(stalled_before(tent, start), day: rng.between(1, 9))
  for name in Name.all {
    (strength, is_stalled) = (rng.below(8) * 50, rng.below(3) > 0)
    edit_yak(edit journey, name, (edit it) => {
      it.strength = strength
      if not is_stalled { it.busy_ticks = 0 }
    })
  }

  expect_true_dialog(journey)
}

test "the dialog says whether fetching ends the trail" {
  tent = Spot { x: each(149, 150), y: 9 }
  journey = stalled_before(tent, start: tent)
  expect_true_dialog(journey)

  var app = App { journey }
  expect play(edit app, "e").contains("then be in. It's the end of the trail!") == (tent.x == 150)
  expect play(edit app, "f").contains("Summer grass!") == (tent.x == 150)
}

test "the longest camp dialog fits 80 by 24, and says whom fetching would save" {
  // All twelve are left out, and a night out takes 22%, or 7% in camp.
  var app = App { journey: stalled_before(Spot { x: 15, y: 9 }) }
  strength = each(70, 71)
  for name in Name.all {
    edit_yak(edit app.journey, name, (edit it) => it.strength = strength)
  }

  _ = play(edit app, "e")
  expect named_with("will be too weak", dialog_of(app)) == Name.all
  expect named_with("would still be too weak", dialog_of(app)).has(:dorje) == (strength == 70)
  expect dialog_of(app).ends_with("Tashi and Ama would still be too weak to go on.")
}

test "over three nights of fetching, the dialog is true and the herd comes to rest" (
  seed: Seed,
  choice: u8,
) {
  set_time_limit(120s)
  for_three_days(seed, (edit journey, edit rng) => {
    journey.act(:choose(grown_yak_or([:turns, :nobody], choice)))

    // Going on alone leaves strays.
    journey.act(:call)
    wander(edit journey, edit rng)
    expect_true_dialog(journey)
    for action in [Action.make_camp_and_fetch, :break_camp] { journey.act(action) }

    // Whoever woke at the tent steps off the herder's spot or stays, but doesn't pace.
    var waiting = copy journey, entries = Entries()
    for _ in 0..40 { act_and_count(edit waiting, :wait, edit entries) }
    expect most_entries(entries) <= 12 and once_settled(waiting) is not none
  })
}

test "the evening count on the screen names every yak once, and says where it is" {
  var app = new_game(1)
  screen = play(edit app, "c{"d".repeat(each(0, 14, 50))}e\r")
  tent = app.journey.herder
  for name in Name.all {
    [line] = screen.lines().filter(line => line.contains(" {name.title} ")) else panic("{screen}")
    spot = app.journey.herd.spot(name)
    (east, south) = (spot.x - tent.x, spot.y - tent.y)
    expect line.contains("{east} east") == (east > 0)
      and line.contains("{-east} west") == (east < 0)
    expect line.contains("{south} south") == (south > 0)
    expect line.contains("{-south} north") == (south < 0)
    expect line.contains("in camp") == (east.abs() + south.abs() <= 6)
  }
}

// The text between the twelve lines of the count and the line on saving, as one line.
fn closing_words(count: Str) -> Text { count.lines()[15..22].join(" ").words().list().join(" ") }

test "the count of a lost crossing names all who can't get up" {
  count = screen_after(new_game(1, "|".repeat(8)), "")
  expect count.starts_with("Day 8: the count")
  expect Name.all.all(name => line_of(name, count).ends_with(" 0%"))
  expect closing_words(count).starts_with(
    "Dorje, Karma, Norbu, Gyalo, Lhamo, Lulu, Pema, Puchu, Metok, Momo, Tashi and Ama can't get up this morning."
  )
  expect count.lines().last() == "n new crossing   q quit"
}

test "the count on the summer grass says how long the crossing took, and what it left the herd" {
  expect closing_words(screen_after(new_game(75, over_pass_75), "e\r"))
    == "Summer grass! All twelve are over the pass in 4 days, with 88% of their strength. The calves race each other through the flowers."
}
