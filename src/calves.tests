// That a mother minds her calf, and that the two follow a track. What each of them chooses at one
// moment is tested in instinct.tests.
import random
import ./grid { Direction, Spot }
import ./helpers { Valley, ahead, dialog_of, new_game, paces_behind }
import ./herd { Activity, Herd }
import ./journey { Journey, altered }
import ./pass { Seed }
import ./roster { Name }
import ./snow { Snowfield }

test "a mother won't go on without a calf that's spent" {
  var valley = Valley.new(_ => 0)
  valley.set_strength(:lulu, 0)
  valley.run(28, ahead)
  expect valley.yaks.condition(:lhamo).activity == :waiting
  expect valley.yaks.spot(:lhamo).paces_to(valley.yaks.spot(:lulu)) == 1
  expect valley.yaks.spot(:dorje).x == 19

  // Once it's up, the two join the back of the file.
  expect valley.yaks.spot(:lulu).x == 5
  valley.run(40, ahead)
  expect valley.yaks.spot(:lhamo).x == 10 and valley.yaks.spot(:lulu).x == 8
}

test "a mother turns back for a calf that balks, and her tracks let it through" {
  var valley = Valley.new(spot => if spot.x >= 8 { 420 } else { 0 })
  for name in Name.all {
    if name is not :lhamo | :lulu { valley.set_strength(name, 0) }
  }

  var seen = List<(Activity, Activity)>()
  for _ in 0..40 {
    // The herder keeps moving, or she'd run out of steps back.
    valley.yaks.heed_herder(Spot { x: 20, y: 8 }, ahead)
    valley.run(1, ahead)
    seen.push((valley.yaks.condition(:lhamo).activity, valley.yaks.condition(:lulu).activity))
  }

  turned = seen.find_where(((mother, _)) => mother is :turning_back) else panic("she never turned")
  expect seen[turned - 1].1 == :balking
  expect valley.yaks.spot(:lulu).x >= 10
}

test "a mother and her calf follow a herder who goes back, and leads on round a rock" {
  (seed, there, back_and_on) = each(
    (
      u32(23069),
      "ddddddddddddddddssdddddwwwwddwdwdwddd___d",
      "aaaasasaaaassssasaaadddddwwdwdwwdwdwdddd",
    ),
    (
      23471,
      "ddddddddwdwdddddddddwddddddddddddddddw|ddddwwdddddstdtdtdtdtdddddd|ddddddddddddddddssssdddtwdwddddddddd|sss___s___s",
      "wwaaaaawwatatataastaaawwwsssdddwddddddddddssss___",
    ),
  )

  expect dialog_of(new_game(seed, "{there}{back_and_on}e")).contains("All twelve will come in.")
}

// A way from row 2 to row 7 that never crosses itself. It keeps to six columns, so that a yak on it
// can see from one side to the other.
fn winding_way(edit rng: random.Rng) -> List<Spot> {
  var at = Spot { x: rng.between(148, 153), y: 2 }, way: List<Spot> = [at]
  while at.y < 7 {
    next = at.toward(Direction.all[rng.below(4)]) else continue
    if next.x is not 148..=153 or next.y < 2 { continue }
    if way.find(next) is some(earlier) { way.truncate(earlier) }
    way.push(next)
    at = next
  }

  way
}

test "every mother and calf follows a firm track, however it winds among the drifts" (seed: Seed) {
  set_time_limit(120s)
  var rng = random.new(seed)
  way = winding_way(edit rng)

  // The drifts in rows 3 to 6 have gaps that lead nowhere. The herd starts in rows 0 and 1.
  is_drift = List.filled_by(grid.area, i => {
    spot = grid.spot_of(i)
    spot.x is not 148..=153 or spot.y is 3..=6 and not way.has(spot) and rng.below(3) > 0
  })

  var journey = altered(
    Journey.new(1),
    herder: way[0],
    herd: Herd.new(Spot { x: 154, y: 1 }),
    snow: Snowfield.new(spot => if is_drift[spot.index()] { 2000 } else { 0 }),
  )

  // They follow close behind, or else are called once the herder is out of sight.
  is_halted = rng.below(2) == 0
  if is_halted { journey.act(:call) }
  for next in way[1..] {
    direction = Direction.all.first_where(it => journey.herder.toward(it) == next)
    journey.act(:walk(direction else panic("the way has no gaps")))
  }

  while journey.herder.y < 17 { journey.act(:walk(:south)) }
  if is_halted { journey.act(:call) }
  while not journey.is_dark() { journey.act(:wait) }

  // The file is twelve paces long, and a calf may be two behind its mother.
  pairs = Name.all.filter(name => roster.kin_of(name) is not none)
  expect pairs.filter(name => paces_behind(journey, name) > 14) == []
  expect pairs.filter(name => journey.herd.condition(name).activity is not :standing) == []
}
