// What's said in the two rows of remarks, of dusk, stuck yaks and changes of leader.
import ./app { App }
import ./daylight { Tick }
import ./grid { Spot }
import ./helpers { marked, new_game, paces_behind, play }
import ./journey { altered, edit_yak }
import ./lead { Lead }
import ./snow { Snowfield }

// The two rows of remarks, on a screen of 24 lines.
fn remarks_on(screen: Str) -> List<Text> { screen.lines()[21..23].map(line => copy line) }

test "the herder is warned of dusk, and then told to camp" {
  var app = new_game(1)
  for _ in 0..99 { app.journey.act(:wait) }
  expect not play(edit app, "").contains("The light is going")
  expect play(edit app, " ").contains("The light is going")
  expect play(edit app, "p".repeat(10)).contains("Press e to make camp")
}

// The herd is at the trailhead, far behind the herder, and these yaks balk.
fn screen_with_stuck(names: [Name], tick: Tick) -> Text {
  var app = App { journey: altered(Journey.new(1), herder: Spot { x: 35, y: 9 }, tick: tick) }
  for name in names {
    edit_yak(edit app.journey, name, (edit it) => it.activity = :balking)
  }

  play(edit app, "")
}

test "a stuck yak is still named once the light is going, though another is stuck too" {
  expect screen_with_stuck([:lhamo, :metok], 99).contains("Metok is stuck 32 paces away. Go back")
  expect screen_with_stuck([:lhamo, :metok], 100)
    .contains("Lhamo is stuck 30 paces away. Metok is stuck too.")
}

test "the screen names just the yaks that are stuck, whatever else there is to say" (
  activities: [herd.Activity; 12],
  column: grid.Column,
  tick: Tick,
) {
  var app = App { journey: altered(Journey.new(1), herder: Spot { x: column, y: 9 }, tick: tick) }
  for i, name in Name.all {
    edit_yak(edit app.journey, name, (edit it) => it.activity = activities[i])
  }

  remarks = remarks_on(play(edit app, "", (160, 24))).join(" ")
  warnings = remarks.split('.').filter(sentence => sentence.contains(" stuck "))
  for i, name in Name.all {
    is_far = paces_behind(app.journey, name) > 15
    expect warnings.any(warning => warning.contains(name.title))
      == (is_far and activities[i] is :balking)
  }
}

// Ama has just given up the lead, after the day's first six minutes.
fn after_ama_flags() -> App {
  var app = new_game(1)
  expect not play(edit app, "l9").contains("the lead")
  edit_yak(edit app.journey, :ama, (edit it) => it.strength = 249)
  app.journey.act(:wait)
  app
}

test "a change of leader is remarked on for half an hour" {
  var app = after_ama_flags()
  waits = each(0..=6)
  expect play(edit app, " ".repeat(waits)).contains("Ama gives up the lead.") == (waits < 5)
}

test "a change of leader is told for half an hour from the next screen, however slow the action" (
  depth: u16,
  start: Tick,
) {
  // Ama gives up the lead in the action's first six minutes.
  var app = new_game(1, "l9")
  app.journey = altered(app.journey, snow: Snowfield.new(_ => depth), tick: start)
  edit_yak(edit app.journey, :ama, (edit it) => it.strength = 249)
  _ = play(edit app, each("d", "p", "t", " "))

  told = app.journey.tick
  for _ in 0..6 {
    is_due = start < daylight.dusk and app.journey.tick - told < 5
    expect play(edit app, "").contains("Ama gives up the lead.") == is_due
    app.journey.act(:wait)
  }
}

test "a change of leader early in a slow pace is remarked on for half an hour after it" {
  var app = new_game(66)
  before = play(edit app, "lr{"d".repeat(18)}w{"d".repeat(17)}")
  expect before.contains("11:42") and marked(before) == [:dorje]
  expect play(edit app, "d").contains("12:18")

  waits = each(0, 4, 5)
  expect play(edit app, " ".repeat(waits)).contains("Norbu takes over from Dorje.") == (waits < 5)
}

test "of two changes of leader in one slow pace, only the later is told" {
  var app = new_game(82, "lr{"d".repeat(17)}s{"d".repeat(10)}sd")
  before = play(edit app, "")
  expect before.contains("11:48") and before.contains(">Gyalo")

  after = play(edit app, "s")
  expect after.contains("12:18") and after.contains(">Karma")
  expect remarks_on(after).has("Karma takes over from Norbu.")
  expect not after.contains("Norbu takes")
}

test "a change of leader is told after the warning of dusk" {
  var app = new_game(107, "l9{"d".repeat(46)}")
  screen = play(edit app, "")
  expect screen.contains("17:42")
  expect remarks_on(screen)
    == ["The light is going. Find a place to camp.", "Ama gives up the lead."]
}

test "a choice or a night ends the remark on a change of leader" {
  var app = after_ama_flags()
  expect not play(edit app, each("l1", "l0", "e\r\r", "e\r\r ")).contains("the lead")
}

test "a leader who was left out of camp is said to give up the lead at dawn" {
  var app = new_game(1)
  expect play(edit app, "l9c{"d".repeat(50)}e\r").contains(">Ama   LEFT OUT")

  dawn = play(edit app, "\r")
  expect dawn.contains("Ama gives up the lead.") and not dawn.contains(">Ama")
}

test "a change of leader is always told, and costs no stuck yak its warning, at 80 by 24" (
  activities: [herd.Activity; 12],
  column: grid.Column,
  tick: Tick,
) {
  var journey = Journey.new(1), turns = Lead.new()
  turns.choose(:turns, journey.herd, journey.herder)
  edit_yak(edit journey, :norbu, (edit it) => it.strength = 1000)
  turns.review(journey.herd, journey.herder, tick)
  journey = altered(journey, herder: Spot { x: column, y: 9 }, tick: tick, lead: turns)
  for i, name in Name.all {
    edit_yak(edit journey, name, (edit it) => it.activity = activities[i])
  }

  var told = App { journey }, plain = App { journey: altered(journey, lead: Lead.new()) }
  rows = remarks_on(play(edit told, "")).join(" ")
  expect rows.contains("Norbu takes over from Dorje.")
  for sentence in remarks_on(play(edit plain, "")).join(" ").split('.') {
    if sentence.contains(" stuck ") { expect rows.contains(sentence.trim()) }
  }
}
