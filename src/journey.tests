// What the herder's actions do. The helpers at the top are for the other test files, which can't
// write a journey's fields or pass its time a tick at a time.
import ./helpers { paces_behind }
import ./herd { Condition }

// The same journey, with these fields replaced.
pub fn altered(
  take journey: Journey,
  herder: Spot? = none,
  take herd: Herd? = none,
  take snow: Snowfield? = none,
  day: Day? = none,
  tick: Tick? = none,
  call: Call? = none,
  phase: Phase? = none,
  take footprints: List<Spot>? = none,
  lead: Lead? = none,
) -> Journey {
  Journey {
    ..journey,
    herder: herder else journey.herder,
    herd: herd else journey.herd,
    snow: snow else journey.snow,
    day: day else journey.day,
    tick: tick else journey.tick,
    call: call else journey.call,
    phase: phase else journey.phase,
    footprints: footprints else journey.footprints,
    lead: lead else journey.lead,
  }
}

pub fn edit_yak(edit journey: Journey, name: Name, change: fn(edit Condition)) {
  journey.herd.edit_condition(name, change)
}

// Keeps a yak busy wading for all the time that the herd has to come in to camp.
pub fn stall(edit journey: Journey, name: Name) {
  edit_yak(edit journey, name, (edit it) => it.busy_ticks = gathering_ticks)
}

pub fn footprints_of(journey: Journey) -> [Spot] { journey.footprints }

pub fn pass_one_tick(edit journey: Journey) { journey.pass_tick() }

// At dusk no time can pass, which leaves just the herder's part of the pace.
pub fn walk_in_no_time(edit journey: Journey, direction: Direction) {
  tick = replace(edit journey.tick, daylight.dusk)
  journey.walk(direction)
  journey.tick = tick
}

// Leaves the herd to itself with the clock stopped, until a tick changes nothing about it.
pub fn once_settled(take journey: Journey) -> Journey? {
  for _ in 0..5 * daylight.dusk {
    before = journey.herd
    journey.advance_herd()
    if journey.herd == before { return journey }
  }

  none
}

// Acts, and reports each step that a yak takes, with the herd before and after that tick. An action
// can take many ticks, so it's replayed one at a time.
pub fn act_and_watch(edit journey: Journey, action: Action, on_step: fn(Name, Herd, Herd)) {
  if not journey.allows(action) { return }

  // At dusk no time can pass, which leaves just the herder's part of the action.
  var replay = Journey { ..journey, tick: daylight.dusk }
  if action is :walk(direction) { replay.walk(direction) }
  if action is :stamp { replay.tread(stamp_share, stamp_ticks) }
  replay.tick = journey.tick

  journey.act(action)
  while replay.tick < journey.tick {
    before = replay.herd
    replay.pass_tick()
    for name in Name.all {
      if replay.herd.spot(name) != before.spot(name) { on_step(name, before, replay.herd) }
    }
  }

  expect replay.herd == journey.herd
}

// Makes camp, and replays that a tick at a time, to report the herd before and after each.
pub fn camp_and_watch(journey: Journey, on_tick: fn(Herd, Herd)) {
  var evening = copy journey, replay = copy journey
  evening.act(:make_camp)
  replay.call_out(:gather)
  for _ in 0..gathering_ticks {
    before = replay.herd
    replay.advance_herd()
    on_tick(before, replay.herd)
  }

  expect replay.herd == evening.herd
}

// How often each yak has entered each spot.
pub type Entries = Map<(Name, Spot), Int>

pub fn act_and_count(edit journey: Journey, action: Action, edit entries: Entries) {
  act_and_watch(edit journey, action, (name, _, yaks) => entries.increment((name, yaks.spot(name))))
}

pub fn most_entries(entries: Entries) -> Int { entries.values().max() else 0 }

test "the herder tramples the snow that they walk into" {
  var journey = Journey.new(1)
  ahead = Spot { x: 9, y: 9 }
  before = journey.snow.at(ahead).loose
  journey.act(:walk(:east))
  expect journey.herder == ahead
  expect before > 0 and journey.snow.at(ahead).loose == before * 65 / 100
}

test "the herder stays on the map, and off the rocks" {
  var journey = Journey.new(1)
  for _ in 0..20 { journey.act(:walk(:north)) }
  expect journey.herder.y == 0

  for _ in 0..grid.width { journey.act(:walk(:east)) }
  expect not journey.pass.is_rock(journey.herder)
  expect journey.herder.toward(:east) is some(next) and journey.pass.is_rock(next)
}

test "deep snow takes longer to wade into" {
  var journey = Journey { ..Journey.new(1), snow: Snowfield.new(spot => spot.x * 50) }
  journey.act(:walk(:east))
  expect journey.tick == 3

  journey.act(:stamp)
  expect journey.tick == 4 and journey.snow.at(journey.herder).loose == 146
}

test "probing finds the depth nearby, and leaves the snow as it was" {
  var journey = Journey.new(1)
  journey.act(:probe)
  expect journey.is_probed(Spot { x: 12, y: 9 }) and not journey.is_probed(Spot { x: 12, y: 10 })
  expect journey.snow == Journey.new(1).snow and journey.tick == probe_ticks
}

test "after dark, all that can be done is to make camp" (action: Action) {
  var journey = Journey.new(1)
  for _ in 0..daylight.dusk { journey.act(:wait) }
  at_dusk = journey
  journey.act(action)
  expect journey.is_dark()
    and (journey == at_dusk) == (action is not :make_camp | :make_camp_and_fetch)
}

test "the herd stays when it's told to, and comes when it's called" {
  var journey = Journey.new(1)
  journey.act(:call)
  for _ in 0..10 { journey.act(:walk(:east)) }
  expect journey.herd.spot(:dorje) == Spot { x: 7, y: 9 }

  journey.act(:call)
  for _ in 0..15 { journey.act(:wait) }
  expect paces_behind(journey, :dorje) <= 2
}
