// The count, the night, the two endings, and how a yak that's in camp spares itself. The rope is
// tested in fetching.tests, and the screens in camp_view.tests.
import ./app { App }
import ./daylight
import ./drawn_days { for_three_days, wander }
import ./helpers { Valley, new_game, play, spend_night }
import ./herd { Condition }
import ./instinct
import ./journey { Journey, Phase, altered, camp_and_watch, edit_yak, stall }
import ./pass { Seed }
import ./saves { opened }
import ./snow

// What a line of the count says of a yak that's so many paces east and south of the tent.
fn whereabouts_at(east: Int, south: Int) -> Text {
  Tally.new(:ama, Spot { x: 20 + east, y: 9 + south }, tent: Spot { x: 20, y: 9 }).whereabouts()
}

test "a line of the count says how to get from the tent to the yak" {
  expect whereabouts_at(0, 0) == "in camp, at the tent"
  expect whereabouts_at(5, -1) == "in camp, 5 east, 1 north"
  expect whereabouts_at(-4, 3) == "LEFT OUT, 4 west, 3 south"
  expect whereabouts_at(0, 7) == "LEFT OUT, 7 south"
}

test "a site counts out to its edge" {
  (land, _) = pass.generate(1)
  Spot { x, y } = land.sites[0].spot
  expect ground_at(land, Spot { x: x + 2, y }) == :corral
  expect ground_at(land, Spot { x: x + 3, y }) == :open_snow
  expect ground_at(land, Spot { x: pass.pasture_column, y }) == :pasture
}

test "a meadow is best on a fine night, and an overhang in a blizzard" {
  sites = [Ground.open_snow, :corral, :meadow, :overhang]
  expect sites.max_by(ground => night_gain(ground, :thaw, true)) == :meadow
  expect sites.max_by(ground => night_gain(ground, :blizzard, true)) == :overhang
}

test "the herd comes in to camp, and wakes where it was counted" {
  var journey = Journey.new(1)
  for _ in 0..12 { journey.act(:walk(:east)) }
  expect journey.count().any(tally => not tally.is_in_camp)

  journey.act(:make_camp)
  evening = journey.count()
  expect journey.phase == :camped and evening.all(tally => tally.is_in_camp)

  journey.act(:break_camp)
  expect (journey.phase, journey.day, journey.tick) == (:walking, 2, 0)
  expect journey.count() == evening
}

fn strengths(journey: Journey) -> List<Int> {
  Name.all.map(name => Int(journey.herd.condition(name).strength))
}

test "a night in the open costs strength, and more for those who are left out" {
  var journey = altered(Journey.new(1), tick: daylight.dusk, phase: :camped)
  journey.act(:break_camp)
  expect strengths(journey) == [780, 780, 780, 780, 780, 780, 780, 780, 780, 780, 780, 630]
}

test "the crossing is over if a night leaves a yak with no strength" {
  var journey = altered(Journey.new(1), tick: daylight.dusk, phase: :camped)
  strength = each(70, 71)
  edit_yak(edit journey, :lulu, (edit it) => it.strength = strength)
  journey.act(:break_camp)
  expect journey.phase == if strength == 70 { :halted } else { :walking }
  expect journey.too_weak().has(:lulu) == (strength == 70)
}

test "the crossing is done only when the whole herd is in camp on the grass" {
  grass = Spot { x: 155, y: 9 }
  var alone = altered(Journey.new(1), herder: grass)
  alone.act(:make_camp)
  expect alone.phase == :camped

  var together = altered(Journey.new(1), herder: grass, herd: Herd.new(grass))
  together.act(:make_camp)
  expect together.phase == :arrived
}

test "the ending turns on one pace: of the last yak, or of the tent" {
  // Ama is last, at (144, 8), and she's too busy wading to come any nearer.
  (tent, phase) = each(
    (Spot { x: 150, y: 8 }, Phase.arrived),
    (Spot { x: 150, y: 9 }, Phase.camped),
    (Spot { x: 149, y: 8 }, Phase.camped),
  )

  var journey = altered(Journey.new(1), herder: tent, herd: Herd.new(Spot { x: 150, y: 9 }))
  stall(edit journey, :ama)
  journey.act(:make_camp)
  expect journey.phase == phase
  expect journey.count().all(tally => tally.is_in_camp == (tally.name != :ama or tent.y == 8))
}

// Dorje is at (7, 9), and all the snow is this deep.
fn steps_toward_tent(depth: snow.Millimeters, paces: Int, call: instinct.Call) -> Bool {
  var valley = Valley.new(_ => depth)
  valley.run(1, Spot { x: 7 + paces, y: 9 }, call)
  valley.yaks.spot(:dorje).x == 8
}

// A bull's step costs 1.5% in 35 cm, and 1.6% in 36.
test steps_toward_tent {
  350, 6, :gather => true
  360, 6, :gather => false
  360, 7, :gather => true
  360, 6, :follow => true
}

test "a mother who's in camp doesn't wade back to her calf, until the step costs less" {
  // Lhamo goes on to (8, 9), four paces from Lulu.
  var valley = Valley.new(_ => 300)
  for _ in 0..3 { _ = valley.yaks.step(:lhamo, :east) }
  for name in Name.all {
    if name is not :lhamo {
      valley.yaks.edit_condition(name, (edit it) => it = Condition {
        activity: :spent,
        busy_ticks: 99,
      })
    }
  }

  tent = Spot { x: 11, y: 9 }
  valley.run(5, tent, :gather)
  expect valley.yaks.spot(:lhamo) == Spot { x: 8, y: 9 } and valley.strength_spent(:lhamo) == 0

  for spot in valley.yaks.spot(:lhamo).surroundings(1) { valley.snow.trample(spot, 50) }
  valley.run(1, tent, :gather)
  expect valley.yaks.condition(:lhamo).activity == :turning_back
    and valley.strength_spent(:lhamo) == 6
}

fn expect_no_wading_in_camp(journey: Journey) {
  camp_and_watch(journey, (before, after) => {
    for name in Name.all {
      cost = before.condition(name).strength - after.condition(name).strength
      expect before.spot(name).paces_to(journey.herder) > 6 or cost < 16
    }
  })
}

test "wherever the tent goes up, no step costs a yak that's in camp 1.6% or more" (seed: Seed) {
  set_time_limit(120s)
  for_three_days(seed, (edit journey, edit rng) => {
    wander(edit journey, edit rng)
    expect_no_wading_in_camp(journey)
    spend_night(edit journey)
  })
}

test "no yak wades in a camp among deep drifts, and a worn Dorje lasts the night" {
  days = [
    "ddddddddddddddddwwwdddddddddddddddddsss|",
    "ddddddwdwdddddddddddddddddddddddddddssssef!",
    "ddddddddddddddddddwww|",
    "ddddddddd",
  ]

  var app = new_game(5567, days.join(""))
  expect_no_wading_in_camp(app.journey)
  _ = play(edit app, "e\r\r")
  expect app.journey.herd.condition(:dorje).strength > 0
}

// The game saved this on pass 5567, in the layout of saved/0004, with Dorje four paces from the
// herder and a drift between the two.
const weak_bull: [u8] = embed "samples/weak-bull.crossing"

test "a yak that's in camp with enough strength for the night doesn't wade it away" {
  var app = App { journey: opened(weak_bull) }
  dorje = app.journey.herd.spot(:dorje)
  count = play(edit app, "e\r")
  expect app.journey.herd.spot(:dorje) == dorje and dorje.paces_to(app.journey.herder) == 4
  expect count.lines()
    .any(line => line.contains("Dorje") and line.ends_with("32%, and 18% by morning"))
}
