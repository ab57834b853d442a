// That no yak wears itself out by pacing, and that the herd comes to rest when the herder does.
import random
import ./daylight
import ./drawn_days { for_three_days, grown_yak_or, wander }
import ./games { leaving_metok, moves_of, on_without_metok }
import ./helpers { Valley, after_pacing, ahead, new_game, paces_behind, play, spend_night }
import ./instinct { Call }
import ./journey {
  Action, Entries, Journey, act_and_count, act_and_watch, altered, edit_yak, footprints_of,
  most_entries, once_settled,
}
import ./lead { Pick }
import ./pass { Seed }
import ./playthrough { act_and_check, march }
import ./snow
import ./view { action_for }

fn there_and_back(edit herd: Herd, name: Name) {
  for direction in [Direction.south, :north] { _ = herd.step(name, direction) }
}

test "a yak counts its tries at a step, until there are new tracks within five paces" {
  var herd = Herd.new(pass.trailhead)

  // The first time round makes new tracks itself.
  for _ in 0..3 { there_and_back(edit herd, :dorje) }
  expect herd.times_tried(:dorje, :south) == 2 and herd.times_tried(:dorje, :east) == 0

  herd.hearten_near(Spot { x: 13, y: 9 })
  expect herd.times_tried(:dorje, :south) == 2

  each(herd.hearten_near(Spot { x: 12, y: 9 }), there_and_back(edit herd, :ama))
  expect herd.times_tried(:dorje, :south) == 0
}

test "a yak forgets its visits only for a herder who walks toward it, within five paces" {
  // Dorje is at (7, 9).
  var herd = Herd.new(pass.trailhead)
  for _ in 0..3 { there_and_back(edit herd, :dorje) }
  there_and_back(edit herd, :ama)
  (from, to, visits) = each((13, 12, 0), (14, 13, 3), (11, 12, 3), (8, 7, 0), (7, 8, 3))
  herd.heed_herder(Spot { x: from, y: 9 }, Spot { x: to, y: 9 })
  expect herd.times_entered(:dorje, Spot { x: 7, y: 10 }) == visits
}

// The yak walks four paces south and back, and then so many paces south again. That's four steps
// back, and one more for each of those.
fn after_steps_back(name: Name, paces: Size) -> Valley {
  var valley = Valley.new(_ => 0)
  for direction in List.filled(4, Direction.south)
      + List.filled(4, Direction.north)
      + List.filled(paces, Direction.south) {
    _ = valley.yaks.step(name, direction)
  }

  valley
}

test "a yak balks rather than step back for the seventh time, but still steps onto a new spot" {
  paces = each(1, 2)
  var valley = after_steps_back(:dorje, paces)
  valley.run(1, Spot { x: 7, y: 17 })
  expect valley.yaks.spot(:dorje).y == 11
  expect valley.yaks.condition(:dorje).activity == if paces == 1 { :walking } else { :balking }

  valley.run(1, ahead)
  expect valley.yaks.spot(:dorje) == Spot { x: 8, y: 11 }
}

test "a mother who's turning back for her calf steps back eight times, but not nine" {
  paces = each(3, 4)
  var valley = after_steps_back(:lhamo, paces)
  valley.yaks.edit_condition(:lulu, (edit it) => it = Condition { strength: 0, activity: :spent })
  valley.snow = snow.Snowfield.new(spot => if spot.x == 5 { 0 } else { 2000 })
  valley.run(3, ahead)
  expect valley.yaks.spot(:lhamo).y == if paces == 3 { 11 } else { 13 }
  expect valley.yaks.condition(:lhamo).activity == :balking
}

test "a yak that has given up tries again when the herder comes back, calls, camps or breaks camp" {
  var journey = after_pacing(each(3, 8))
  action = each(Action.walk(:west), :call, :make_camp, :break_camp)
  if action is :call { journey = altered(journey, call: :stay) }
  if action is :break_camp { journey = altered(journey, phase: :camped) }
  for step in [action, :wait] { journey.act(step) }
  expect journey.herd.spot(:dorje).x > 7
}

test "a yak that has given up isn't moved by work on the spot" {
  var journey = after_pacing(3)
  for action in [Action.stamp, :probe, :wait] { journey.act(action) }
  expect journey.herd.spot(:dorje).x == 7 and journey.herd.condition(:dorje).activity == :balking
}

test "a yak tries again as the herder leads on nearby, unless it has entered that spot 8 times" {
  rounds = each(3, 7, 8)
  var journey = after_pacing(rounds)
  journey.act(:walk(:east))
  expect (journey.herd.spot(:dorje).x > 7) == (rounds < 8)
}

test "the herder's step is no news on a spot that has four of today's footprints" {
  prints = each(3, 4)
  var journey = altered(after_pacing(3), footprints: List.filled(prints, Spot { x: 10, y: 9 }))
  journey.act(:walk(:west))
  expect (journey.herd.spot(:dorje).x > 7) == (prints < 4)
}

test "steps back are counted afresh at a call, a choice, camp, dawn or any pace that's news" {
  (action, prints, is_afresh) = each(
    (Action.wait, 0, false),
    (Action.probe, 0, false),
    (Action.stamp, 0, false),
    (Action.walk(:east), 4, false),
    (Action.walk(:east), 3, true),
    (Action.call, 0, true),
    (Action.choose(:nobody), 0, true),
    (Action.make_camp, 0, true),
    (Action.break_camp, 0, true),
  )

  // The herder is too far off to hearten Dorje, who's too busy to move.
  var journey = altered(after_pacing(3), herder: Spot { x: 150, y: 9 })
  journey = altered(journey, footprints: List.filled(prints, Spot { x: 151, y: 9 }))
  edit_yak(edit journey, :dorje, (edit it) => it.busy_ticks = 99)
  if action is :break_camp { journey = altered(journey, phase: :camped) }
  journey.act(action)
  expect journey.herd.times_stepped_back(:dorje) == if is_afresh { 0 } else { 5 }
  expect journey.herd.has_vacated(:dorje, Spot { x: 8, y: 9 }) == not is_afresh
}

fn expect_rest(seed: Seed, call: Call, pick: Pick) {
  for_three_days(seed, (edit journey, edit rng) => {
    journey.act(:choose(pick))
    wander(edit journey, edit rng)
    settled = once_settled(altered(journey, call: call)) else panic("the herd never came to rest")
    for name in Name.all {
      family = [name, roster.kin_of(name) else name]
      is_behind = family.all(yak => paces_behind(settled, yak) > size)
      is_balking = family.any(yak => settled.herd.condition(yak).activity is :balking)
      expect not is_behind or call is :stay or is_balking
    }

    spend_night(edit journey)
  })
}

test "wherever the herder stops, the herd comes to rest, and whoever is left behind is balking" (
  seed: Seed,
  call: Call,
) {
  set_time_limit(120s)
  expect_rest(seed, call, :nobody)
}

test "the herd comes to rest whoever leads, and no leader strands the others" (
  seed: Seed,
  call: Call,
  choice: u8,
) {
  set_time_limit(120s)
  expect_rest(seed, call, grown_yak_or([:turns], choice))
}

// A few paces on, with a step aside now and then, and then a spell of work on the spot.
fn stint(journey: Journey, edit rng: random.Rng) -> List<Action> {
  aside = Action.walk(if rng.below(grid.height) < journey.herder.y { :north } else { :south })
  work = [Action.stamp, :probe, :wait][rng.below(3)]
  List.filled(rng.below(15), Action.walk(:east)) + [aside] + List.filled(rng.below(30), work)
}

fn expect_no_pacing(seed: Seed, pick: Pick) {
  for_three_days(seed, (edit journey, edit rng) => {
    journey.act(:choose(pick))
    var entries = Entries()
    while not journey.is_dark() {
      for action in stint(journey, edit rng) {
        // A yak that the herder goes back for is meant to try again.
        if action is :walk(direction) and journey.herder.toward(direction) is some(next) {
          entries.retain(((name, _), _) => {
            spot = journey.herd.spot(name)
            spot.paces_to(next) > min(spot.paces_to(journey.herder), 5)
          })
        }

        act_and_count(edit journey, action, edit entries)
        expect most_entries(entries) <= 12
      }
    }

    spend_night(edit journey)
  })
}

test "however the herder works and leads on, no yak keeps coming back to one spot" (seed: Seed) {
  set_time_limit(120s)
  expect_no_pacing(seed, :nobody)
}

test "whoever leads, no yak keeps coming back to one spot" (seed: Seed, choice: u8) {
  set_time_limit(120s)
  expect_no_pacing(seed, grown_yak_or([:turns], choice))
}

// Waits, probes, tramples, or steps to a spot that has four of today's footprints, if there's one.
fn way_to_stay_put(journey: Journey, edit rng: random.Rng) -> Action {
  stale = Direction.all.filter(direction => {
    footprints_of(journey).count(print => journey.herder.toward(direction) == print) >= 4
  })

  actions = stale.map(direction => Action.walk(direction)) + [:wait, :probe, :stamp]
  actions[rng.below(actions.size)]
}

test "while the herder stays put, no yak steps back more than six times, or eight for her calf" (
  seed: Seed,
  choice: u8,
) {
  set_time_limit(120s)
  for_three_days(seed, (edit journey, edit rng) => {
    journey.act(:choose(grown_yak_or([:turns, :nobody], choice)))
    for _ in 0..rng.below(25) { journey.act(:walk(:east)) }

    // Treading to and fro leaves stale spots to step on.
    for _ in 0..rng.below(6) {
      for direction in [Direction.west, :east] { journey.act(:walk(direction)) }
    }

    var stood = Set<(Name, Spot)>(), steps_back = Map<Name, Int>()
    while not journey.is_dark() {
      act_and_watch(edit journey, way_to_stay_put(journey, edit rng), (name, before, yaks) => {
        stood.add((name, before.spot(name)))
        if not stood.has((name, yaks.spot(name))) { return }
        steps_back.increment(name)
        is_turning_back = yaks.condition(name).activity is :turning_back
        expect steps_back.get(name) is some(count) and count <= if is_turning_back { 8 } else { 6 }
      })
    }

    spend_night(edit journey)
  })
}

// Plays a written game, and returns it with the count of steps on its last day.
fn played(seed: Seed, game: Str) -> (Journey, Entries) {
  var journey = Journey.new(seed), entries = Entries()
  for nights, day in game.split('|').list() {
    if nights > 0 { spend_night(edit journey) }
    entries.clear()
    for key in moves_of(day) { act_and_count(edit journey, action_for(key), edit entries) }
  }

  (journey, entries)
}

test "the herd settles while the herder tramples, as it does while they wait" {
  work = each(Action.stamp, :wait)
  var (journey, entries) = played(10, "d".repeat(15))
  while not journey.is_dark() {
    steps = entries.values().sum()
    act_and_count(edit journey, work, edit entries)
    expect journey.tick <= 9 * daylight.ticks_per_hour or entries.values().sum() == steps
  }

  expect most_entries(entries) <= 12
  expect journey.herd.condition(:pema).strength > 800
}

test "a mother who gave up while the herder trampled comes along when they lead on" {
  (journey, _) = played(10, "d".repeat(15) + "t".repeat(40) + "d".repeat(12) + "_".repeat(10))
  expect Name.all.all(name => paces_behind(journey, name) <= 15)
}

test "a yak that gets nowhere stops while the herder leads on" {
  (journey, entries) = played(1346, leaving_metok + on_without_metok)
  expect daylight.clock_text(journey.tick) == "17:30"
  expect most_entries(entries) <= 12
}

test "a mother doesn't lead on and turn back all day while the herder leads on" {
  (seed, days) = each(
    (
      u32(5),
      [
        "dddddddddddddddddsddddddtdtdddddddtdtdtstdtdds",
        "dddddddddtdtddddddddddddddd___ddddddddddddtdttdtttdtttdtttdttdttdtddddwwwww",
        "dtdtdttdttwtwtwwwdddtdtt___dtt___dtt___dtt___dtt___dtt___dtt___d___d___d___d___d___d___d___d___d___d___d___w___",
      ],
    ),
    (
      65,
      [
        "ddddddddddddddddddssssddddddddddtdttdttdtdttdttdtdtdtdww",
        "ddddddtdtdtdtdtdtdtdddssddddddddtdttdttdttdttdttdttdttdttddwwwwwwwwww",
        "dttdttdttdttdttdttdtdtddd___d___dt___dtt___dtt___dtt___wt___w___w___w___w___",
      ],
    ),
  )

  (journey, entries) = played(seed, days.join("|"))
  expect journey.day == 3 and most_entries(entries) <= 12
}

test "the herd doesn't pace with a herder who treads to and fro, and then follows them on" {
  (journey, entries) = played(each(1, 10, 45), "d".repeat(12) + "ad".repeat(30) + "d".repeat(8))
  expect most_entries(entries) <= 12
  expect Name.all.all(name => paces_behind(journey, name) <= 15)
}

test "a mother who leads loses no more than 5% while the herder waits for six hours" {
  var app = new_game(306, "l5" + "d".repeat(16))
  before = app.journey.herd.condition(:lhamo).strength
  _ = play(edit app, " ".repeat(60))
  expect before - app.journey.herd.condition(:lhamo).strength <= 50
}

test "a mother who leads keeps 78% while the herder walks in a small square" {
  expect new_game(1269, "l6" + "wdsa".repeat(26)).journey.herd.condition(:pema).strength >= 780
}

test "grown yaks don't change places until dark" {
  var app = new_game(139, "dddddwdddddddssdds")
  while not app.journey.is_dark() {
    before = app.journey.herd
    app.journey.act(:wait)
    if app.journey.tick > 10 * daylight.ticks_per_hour {
      expect Name.all.all(name => app.journey.herd.spot(name) == before.spot(name))
    }
  }

  expect not play(edit app, "").contains("walks")
}

test "no yak paces back and forth all day while the herder waits" {
  // The yaks at risk are Pema and her calf on the first pass, and Ama by herself on the second.
  var journey = each(march(6, [20]), march(25, [40]))
  while journey.tick < 100 { act_and_check(edit journey, :wait) }
  settled = journey.herd
  while not journey.is_dark() { act_and_check(edit journey, :wait) }
  for name in Name.all {
    expect journey.herd.condition(name).strength == settled.condition(name).strength
  }

  expect journey.herd.spot(:pema).paces_to(journey.herd.spot(:puchu)) <= 2
}
