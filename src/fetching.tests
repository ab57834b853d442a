// Whom the herder fetches with the rope, and what comes of it. That the dialog foretells it is
// tested in camp_view.tests.
import ./app { App }
import ./grid { Spot }
import ./helpers { dialog_of, expect_line, line_of, new_game, play, screen_after, stalled_before }
import ./journey { Action, Phase, altered, edit_yak }
import ./roster { Name }
import ./saves { opened }

test "a stray is fetched from 7 to 12 paces away, and nothing else about the camp changes" {
  // Ama is at (2, 8), and she's the weakest.
  paces = each(6, 7, 12, 13)
  var plain = stalled_before(Spot { x: 2 + paces, y: 8 })
  edit_yak(edit plain, :ama, (edit it) => it.strength = 849)
  var fetched = copy plain
  plain.act(:make_camp)
  fetched.act(:make_camp_and_fetch)

  name = plain.stray_to_fetch() else panic("somebody is left out")
  expect name == match paces {
    6 => Name.tashi
    13 => :dorje
    else => :ama
  }

  expect altered(fetched, herd: plain.herd) == plain
  for yak in Name.all {
    expect fetched.herd.spot(yak) == if yak == name { plain.herder } else { plain.herd.spot(yak) }
    expect fetched.herd.condition(yak) == plain.herd.condition(yak)
  }
}

test "the herder goes out only once a night" {
  var journey = stalled_before(Spot { x: 12, y: 8 })
  journey.act(each(Action.make_camp, :make_camp_and_fetch))
  evening = journey
  journey.act(:make_camp_and_fetch)
  expect evening.stray_to_fetch() is not none and journey == evening
}

test "a leader who's fetched while lying down is fed, wakes at the tent and keeps the lead" {
  var journey = stalled_before(Spot { x: 12, y: 8 })
  journey.act(:choose(:yak(:ama)))
  edit_yak(edit journey, :ama, (edit it) => (it.strength, it.activity) = (400, :spent))
  for action in [Action.make_camp_and_fetch, :break_camp] { journey.act(action) }
  expect journey.herd.spot(:ama) == journey.herder and journey.lead.leader == :ama
  expect journey.herd.condition(:ama).strength == 400 - 70
}

test "a calf's mother comes too if she's more than five paces from the tent, even from the camp" {
  // Momo is at (3, 8). Metok goes on from (3, 9), to be five or six paces from the tent.
  paces = each(5, 6)
  var journey = stalled_before(Spot { x: 11, y: 8 })
  var yaks = copy journey.herd
  for _ in 0..9 - paces { _ = yaks.step(:metok, :east) }
  journey = altered(journey, herd: yaks)
  edit_yak(edit journey, :momo, (edit it) => it.strength = 100)

  var app = App { journey }
  expect play(edit app, "e").contains("and fetch Momo and Metok") == (paces == 6)
  _ = play(edit app, "f")
  expect app.journey.herd.names_at(journey.herder)
    == if paces == 5 { [Name.momo] } else { [:metok, :momo] }
}

test "a mother brings her calf from beyond twelve paces, and it's spared the night out too" {
  // Metok is at (3, 9), and Momo a pace further from the tent.
  var journey = stalled_before(Spot { x: 15, y: 9 })
  edit_yak(edit journey, :metok, (edit it) => it.strength = 100)
  edit_yak(edit journey, :ama, (edit it) => it.strength = 400)
  for action in [Action.make_camp_and_fetch, :break_camp] { journey.act(action) }
  expect journey.herd.names_at(journey.herder) == [:metok, :momo]
  expect [Name.metok, :momo].map(name => journey.herd.condition(name).strength) == [30, 780]
}

test "fetching the last yak ends the crossing, if the tent is on the grass" {
  // Only Ama is left out, seven paces away.
  (column, phase) = each((150, Phase.arrived), (149, Phase.camped))
  tent = Spot { x: column, y: 9 }
  var journey = stalled_before(tent, start: tent)
  journey.act(:make_camp_and_fetch)
  expect journey.phase == phase and journey.count().all(tally => tally.is_in_camp)
}

test "f fetches Tashi from seven paces out, and Enter leaves her there" {
  app = new_game(239, "{"d".repeat(20)}e")
  expect dialog_of(app).ends_with(
    "Tashi won't reach camp. Enter make camp Esc not yet f make camp, and fetch Tashi All twelve would then be in."
  )

  (fetched, plain) = (screen_after(app, "f"), screen_after(app, "\r"))
  expect_line(fetched, :tashi, "in camp, at the tent", 81, 74)
  expect_line(plain, :tashi, "LEFT OUT, 7 west", 81, 59)
  expect Name.all.all(name => name is :tashi or line_of(name, fetched) == line_of(name, plain))
}

test "a fetched yak has the site's feed and shelter, and wakes at the tent" {
  var app = new_game(28, "c{"d".repeat(14)}e")
  count = play(edit app, "f")
  expect count.contains("the count at Juniper Fold")
  expect_line(count, :ama, "in camp, at the tent", 83, 95)
  expect play(edit app, "\rl").contains("Ama    95%  0 paces away")
}

test "a leader is fetched from twelve paces, with all the rest left out, and keeps the lead" {
  var app = new_game(21, "l1c{"d".repeat(31)}e")
  others = "Karma, Norbu, Gyalo, Lhamo, Lulu, Pema, Puchu, Metok, Momo, Tashi and Ama"
  expect dialog_of(app).contains("Dorje, {others} won't reach camp.")
  expect dialog_of(app).ends_with("and fetch Dorje {others} would still be left out.")

  count = play(edit app, "f")
  expect_line(count, :dorje, "in camp, at the tent", 76, 69)
  expect count.count("LEFT OUT") == 11
  expect play(edit app, "f") == count
  expect play(edit app, "\r").contains(">Dorje") and app.journey.day == 2
}

test "nothing is offered when the nearest is thirteen paces away, and f does nothing" {
  var app = new_game(21, "c{"d".repeat(32)}e")
  dialog = play(edit app, "")
  expect dialog_of(app).ends_with("Tashi and Ama won't reach camp. Enter make camp Esc not yet")
  expect play(edit app, "f") == dialog and app.journey.phase == :walking
}

test "a weaker yak that's too far away is passed over" {
  app = new_game(9, "c{"d".repeat(29)}e")
  expect dialog_of(app).contains("and fetch Karma")

  count = screen_after(app, "f")
  expect_line(count, :karma, "in camp, at the tent", 82, 75)
  expect line_of(:dorje, count).contains("LEFT OUT, 12 west, 2 north")
}

test "a mother and her calf are fetched together, and just once" {
  var app = new_game(33, "c{"d".repeat(22)}e")
  expect dialog_of(app).ends_with(
    "f make camp, and fetch Lhamo and Lulu Pema, Puchu, Metok, Momo, Tashi and Ama would still be left out."
  )

  count = play(edit app, "f")
  for name in [Name.lhamo, :lulu] { expect_line(count, name, "in camp, at the tent", 82, 75) }
  expect count.count("LEFT OUT") == 6 and play(edit app, "f") == count
}

test "a mother wins a tie by her place in the list, and brings her calf" {
  app = new_game(1, "c{"d".repeat(16)}e")
  expect dialog_of(app).ends_with("and fetch Metok and Momo Tashi and Ama would still be left out.")

  count = screen_after(app, "f")
  for name in [Name.metok, :momo] { expect line_of(name, count).contains("in camp, at the tent") }
}

test "a tie goes to the earlier in the list" {
  app = new_game(20, "c{"d".repeat(16)}e")
  expect dialog_of(app).contains("Momo, Tashi and Ama won't reach camp.")
  expect dialog_of(app).ends_with("and fetch Tashi Momo and Ama would still be left out.")

  count = screen_after(app, "f")
  expect_line(count, :tashi, "in camp, at the tent", 82, 75)
  expect line_of(:ama, count).contains("LEFT OUT, 8 west  ")
}

// The game saved this on pass 45, in the layout of saved/0004, with Metok worn out and far behind.
const weak_mother: [u8] = embed "samples/weak-mother.crossing"

test "a mother who won't last the night is offered before a yak that would" {
  var app = App { journey: opened(weak_mother) }
  _ = play(edit app, "e")
  expect dialog_of(app).contains("Metok will be too weak to go on.")
  expect dialog_of(app).contains("and fetch Metok and Momo")
  expect play(edit app, "f\r").contains("Day 3  06:00")
}
