import random
import ./app { App }
import ./drawn_days { for_three_days, grown_yak_or, wander }
import ./helpers { dialog_of, new_game, paces_behind, play, stalled_before }
import ./herd { Condition }

// The same journey, with these fields replaced.
pub fn altered(
  take journey: Journey,
  herder: Spot? = none,
  take herd: Herd? = none,
  take snow: Snowfield? = none,
  day: Day? = none,
  tick: Tick? = none,
  call: Call? = none,
  phase: Phase? = none,
  take footprints: List<Spot>? = none,
  lead: Lead? = none,
) -> Journey {
  Journey {
    ..journey,
    herder: herder else journey.herder,
    herd: herd else journey.herd,
    snow: snow else journey.snow,
    day: day else journey.day,
    tick: tick else journey.tick,
    call: call else journey.call,
    phase: phase else journey.phase,
    footprints: footprints else journey.footprints,
    lead: lead else journey.lead,
  }
}

pub fn edit_yak(edit journey: Journey, name: Name, change: fn(edit Condition)) {
  journey.herd.edit_condition(name, change)
}

// Keeps a yak busy wading for all the time that the herd has to come in to camp.
pub fn stall(edit journey: Journey, name: Name) {
  edit_yak(edit journey, name, (edit it) => it.busy_ticks = gathering_ticks)
}

pub fn footprints_of(journey: Journey) -> [Spot] { journey.footprints }

pub fn pass_one_tick(edit journey: Journey) { journey.pass_tick() }

// At dusk no time can pass, which leaves just the herder's part of the pace.
pub fn walk_in_no_time(edit journey: Journey, direction: Direction) {
  tick = replace(edit journey.tick, daylight.dusk)
  journey.walk(direction)
  journey.tick = tick
}

// Leaves the herd to itself with the clock stopped, until a tick changes nothing about it.
pub fn once_settled(take journey: Journey) -> Journey? {
  for _ in 0..5 * daylight.dusk {
    before = journey.herd
    journey.advance_herd()
    if journey.herd == before { return journey }
  }

  none
}

// Acts, and reports each step that a yak takes, with the herd before and after that tick. An action
// can take many ticks, so it's replayed one at a time.
pub fn act_and_watch(edit journey: Journey, action: Action, on_step: fn(Name, Herd, Herd)) {
  if not journey.allows(action) { return }

  // At dusk no time can pass, which leaves just the herder's part of the action.
  var replay = Journey { ..journey, tick: daylight.dusk }
  if action is :walk(direction) { replay.walk(direction) }
  if action is :stamp { replay.tread(stamp_share, stamp_ticks) }
  replay.tick = journey.tick

  journey.act(action)
  while replay.tick < journey.tick {
    before = replay.herd
    replay.pass_tick()
    for name in Name.all {
      if replay.herd.spot(name) != before.spot(name) { on_step(name, before, replay.herd) }
    }
  }

  expect replay.herd == journey.herd
}

// Makes camp, and replays that a tick at a time, to report the herd before and after each.
pub fn camp_and_watch(journey: Journey, on_tick: fn(Herd, Herd)) {
  var evening = copy journey, replay = copy journey
  evening.act(:make_camp)
  replay.call_out(:gather)
  for _ in 0..gathering_ticks {
    before = replay.herd
    replay.advance_herd()
    on_tick(before, replay.herd)
  }

  expect replay.herd == evening.herd
}

// How often each yak has entered each spot.
pub type Entries = Map<(Name, Spot), Int>

pub fn act_and_count(edit journey: Journey, action: Action, edit entries: Entries) {
  act_and_watch(edit journey, action, (name, _, yaks) => entries.increment((name, yaks.spot(name))))
}

pub fn most_entries(entries: Entries) -> Int { entries.values().max() else 0 }

test "the herder tramples the snow that they walk into" {
  var journey = Journey.new(1)
  ahead = Spot { x: 9, y: 9 }
  before = journey.snow.at(ahead).loose
  journey.act(:walk(:east))
  expect journey.herder == ahead
  expect before > 0 and journey.snow.at(ahead).loose == before * 65 / 100
}

test "the herder stays on the map, and off the rocks" {
  var journey = Journey.new(1)
  for _ in 0..20 { journey.act(:walk(:north)) }
  expect journey.herder.y == 0

  for _ in 0..grid.width { journey.act(:walk(:east)) }
  expect not journey.pass.is_rock(journey.herder)
  expect journey.herder.toward(:east) is some(next) and journey.pass.is_rock(next)
}

test "deep snow takes longer to wade into" {
  var journey = Journey { ..Journey.new(1), snow: Snowfield.new(spot => spot.x * 50) }
  journey.act(:walk(:east))
  expect journey.tick == 3

  journey.act(:stamp)
  expect journey.tick == 4 and journey.snow.at(journey.herder).loose == 146
}

test "probing finds the depth nearby, and leaves the snow as it was" {
  var journey = Journey.new(1)
  journey.act(:probe)
  expect journey.is_probed(Spot { x: 12, y: 9 }) and not journey.is_probed(Spot { x: 12, y: 10 })
  expect journey.snow == Journey.new(1).snow and journey.tick == probe_ticks
}

test "after dark, all that can be done is to make camp" (action: Action) {
  var journey = Journey.new(1)
  for _ in 0..daylight.dusk { journey.act(:wait) }
  at_dusk = journey
  journey.act(action)
  expect journey.is_dark()
    and (journey == at_dusk) == (action is not :make_camp | :make_camp_and_fetch)
}

test "the herd stays when it's told to, and comes when it's called" {
  var journey = Journey.new(1)
  journey.act(:call)
  for _ in 0..10 { journey.act(:walk(:east)) }
  expect journey.herd.spot(:dorje) == Spot { x: 7, y: 9 }

  journey.act(:call)
  for _ in 0..15 { journey.act(:wait) }
  expect paces_behind(journey, :dorje) <= 2
}

// A slow model of the offer, from the ticket's words. The stray comes first.
fn expected_offer(evening: Journey) -> List<Name> {
  var best: (Int, Name)? = none
  paces = evening.count().map(tally => tally.east.abs() + tally.south.abs())
  for i, name in Name.all {
    if paces[i] <= 6 or paces[i] > 12 { continue }
    strength = evening.herd.condition(name).strength
    if best is some((least, _)) and least <= strength { continue }
    best = (strength, name)
  }

  (_, stray) = best else return []
  if roster.kin_of(stray) is some(kin) and paces[Int(kin)] > 5 { [stray, kin] } else { [stray] }
}

// The yaks that are named in those sentences of the text which have these words.
fn named_with(words: Str, text: Str) -> List<Name> {
  sentences = text.split('.').filter(sentence => sentence.contains(words))
  Name.all.filter(name => sentences.any(sentence => sentence.contains(name.title)))
}

// Presses the key and passes the night, and expects both to go as this part of the dialog said.
// Returns the evening and the morning.
fn camp_as_foretold(take app: App, key: Str, forecast: Str, left_out: Str) -> (Journey, Journey) {
  count = play(edit app, key)
  strays = Name.all.filter(name => count.contains("{name.title.pad_end(6)}LEFT OUT"))
  expect count.count("in camp") == 12 - strays.size
  expect named_with(left_out, forecast) == strays
  expect forecast.contains("All twelve") == strays.is_empty()
  expect forecast.contains("the end of the trail") == count.contains("Summer grass!")

  evening = app.journey
  _ = play(edit app, "\r")
  expect named_with("too weak", forecast)
    == if evening.phase is :arrived { [] } else { app.journey.too_weak() }
  (evening, app.journey)
}

// Opens the camp dialog, and tries both of its keys.
fn expect_true_dialog(journey: Journey) {
  var app = App { journey }
  screen = play(edit app, "e")
  dialog = dialog_of(app)
  (today, offer) = dialog.cut_text(" f make camp, and fetch ")
  (plain, plain_morning) = camp_as_foretold(app, "\r", today, "won't reach camp")
  names = expected_offer(plain)
  if names.is_empty() {
    expect offer is none and play(edit app, "f") == screen
    return
  }

  titles = names.map(name => name.title).join(" and ")
  forecast = offer?.strip_prefix("{titles} ") else panic("{dialog}")
  (fetched, morning) = camp_as_foretold(app, "f", forecast, "would still be left out")
  expect Journey { ..fetched, herd: plain.herd, phase: plain.phase } == plain
  for yak in Name.all {
    expect fetched.herd.spot(yak)
      == if names.has(yak) { plain.herder } else { plain.herd.spot(yak) }
    expect fetched.herd.condition(yak) == plain.herd.condition(yak)
    expect morning.herd.spot(yak) == fetched.herd.spot(yak)
    expect fetched.phase is :arrived
      or morning.herd.condition(yak).strength >= plain_morning.herd.condition(yak).strength
  }
}

test "the dialog foretells the count and the night for both keys, however worn the herd is" (
  seed: Seed,
) {
  set_time_limit(120s)
  var rng = random.new(seed)
  tent = Spot { x: rng.between(20, 159), y: rng.between(2, 15) }
  start = Spot { x: tent.x - rng.below(14), y: tent.y }
  var journey = Journey { ..stalled_before(tent, start), day: rng.between(1, 9) }
  for name in Name.all {
    (strength, is_stalled) = (rng.below(8) * 50, rng.below(3) > 0)
    journey.herd.edit_condition(name, (edit it) => {
      it.strength = strength
      if not is_stalled { it.busy_ticks = 0 }
    })
  }

  expect_true_dialog(journey)
}

test "the dialog says whether fetching ends the trail" {
  tent = Spot { x: each(149, 150), y: 9 }
  journey = stalled_before(tent, start: tent)
  expect_true_dialog(journey)

  var app = App { journey }
  expect play(edit app, "e").contains("then be in. It's the end of the trail!") == (tent.x == 150)
  expect play(edit app, "f").contains("Summer grass!") == (tent.x == 150)
}

test "the longest camp dialog fits 80 by 24, and says whom fetching would save" {
  // All twelve are left out, and a night out takes 22%, or 7% in camp.
  var app = App { journey: stalled_before(Spot { x: 15, y: 9 }) }
  strength = each(70, 71)
  for name in Name.all {
    app.journey.herd.edit_condition(name, (edit it) => it.strength = strength)
  }

  _ = play(edit app, "e")
  expect named_with("will be too weak", dialog_of(app)) == Name.all
  expect named_with("would still be too weak", dialog_of(app)).has(:dorje) == (strength == 70)
  expect dialog_of(app).ends_with("Tashi and Ama would still be too weak to go on.")
}

test "over three nights of fetching, the dialog is true and the herd comes to rest" (
  seed: Seed,
  choice: u8,
) {
  set_time_limit(120s)
  for_three_days(seed, (edit journey, edit rng) => {
    journey.act(:choose(grown_yak_or([:turns, :nobody], choice)))

    // Going on alone leaves strays.
    journey.act(:call)
    wander(edit journey, edit rng)
    expect_true_dialog(journey)
    for action in [Action.make_camp_and_fetch, :break_camp] { journey.act(action) }

    // Whoever woke at the tent steps off the herder's spot or stays, but doesn't pace.
    var waiting = copy journey, entries = Entries()
    for _ in 0..40 { act_and_count(edit waiting, :wait, edit entries) }
    expect most_entries(entries) <= 12 and once_settled(waiting) is not none
  })
}
