// That over a whole journey the snow changes only through trampling, snowfall, melting or drift.
import ./helpers { spend_night }

test "a track that's left alone drifts in" {
  var journey = Journey { ..Journey.new(1), snow: Snowfield.new(_ => 600), call: :stay }
  for action in [Action.walk(:east), :stamp, :stamp, :stamp] { journey.act(action) }
  fresh = journey.snow.at(journey.herder).loose
  for _ in 0..2 * daylight.ticks_per_hour { journey.act(:wait) }
  expect journey.snow.at(journey.herder).loose > fresh + 50
}

type Actions = List<Action> where it.size <= 30

test "whatever the herder has done, a wait changes the snow only by weather and by hooves" (
  seed: Seed,
  day: u8,
  actions: Actions,
) {
  var journey = Journey { ..Journey.new(seed), day: Int(day) + 1 }
  for action in actions {
    for step in [action, :walk(:east)] { journey.act(step) }
    if not journey.allows(:wait) { continue }

    before = journey
    journey.act(:wait)
    var weathered = copy before.snow
    if journey.tick % weather.spell_ticks == 0 { journey.weather().work_on(edit weathered) }
    movers = Name.all.filter(name => journey.herd.spot(name) != before.herd.spot(name))
    trodden = movers.map(name => journey.herd.spot(name).index())
    for i, cover in journey.snow.covers {
      if cover != weathered.covers[i] {
        expect trodden.has(i) and cover.depth() <= weathered.covers[i].depth()
      }
    }
  }
}

// Gives the herd a tick, and expects it to have trampled just where each yak stepped, by its
// weight.
fn replay_herd(edit journey: Journey) {
  before = journey.herd
  var trodden = copy journey.snow
  journey.advance_herd()
  for name in instinct.file_order(before, journey.herder) {
    spot = journey.herd.spot(name)
    if spot != before.spot(name) { trodden.trample(spot, name.build.weight) }
  }

  expect journey.snow == trodden
}

fn replay_daylight(edit journey: Journey, ticks: Int) {
  for _ in 0..min(ticks, 120 - journey.tick) {
    journey.tick += 1
    if journey.tick % 5 == 0 { journey.weather().work_on(edit journey.snow) }
    replay_herd(edit journey)
    journey.lead.review(journey.herd, journey.herder, journey.tick)
  }
}

// A slow model of the snow after an action, which accounts for each boot, hoof and half hour.
fn snow_after(action: Action, take journey: Journey) -> Snowfield {
  if not journey.allows(action) { return journey.snow }
  match action {
    :walk(direction) => if journey.herder.toward(direction) is some(next)
        and not journey.pass.is_rock(next) {
      ticks = 1 + journey.snow.at(next).loose / 200
      journey.herder = next
      journey.footprints.push(next)
      journey.snow.trample(next, 35)
      replay_daylight(edit journey, ticks)
    }
    :stamp => {
      journey.snow.trample(journey.herder, 50)
      replay_daylight(edit journey, 1)
    }
    :probe => replay_daylight(edit journey, 2)
    :wait => replay_daylight(edit journey, 1)
    :call | :choose(_) => {}
    :make_camp | :make_camp_and_fetch => {
      journey.call = :gather
      for _ in 0..20 { replay_herd(edit journey) }
    }
    // The clock runs on to dusk, and then for the four hours that a night is worth.
    :break_camp => for tick in journey.tick + 1..=160 {
      if tick % 5 == 0 { journey.weather().work_on(edit journey.snow) }
    }
  }

  journey.snow
}

type FewActions = List<Action> where it.size <= 12

test "every action, camp and night changes the snow only by boots, hooves and weather" (
  seed: Seed,
  day: u8,
  actions: FewActions,
) {
  var journey = Journey { ..Journey.new(seed), day: Int(day) + 1 }
  for action in actions + [:make_camp, :break_camp] {
    for step in [Action.walk(:east), action] {
      before = journey
      journey.act(step)

      // Time stops when the crossing is over.
      expect journey.snow
        == if journey.phase is :halted { before.snow } else { snow_after(step, before) }
    }
  }
}

test "a day and its night bring the same weather, at whatever minute the herder camps" {
  // The second day on this pass is a blizzard, which drops 12 mm an hour.
  var journey = Journey { ..Journey.new(3), snow: Snowfield.new(_ => 0), day: 2 }
  for _ in 0..each(0, 1, 4, 5, 63, 119, 120) { journey.act(:wait) }
  spend_night(edit journey)
  expect journey.snow.at(Spot { x: 80, y: 9 }).depth() == (12 + 4) * 12
}
