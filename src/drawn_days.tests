// What the tests that play drawn days have in common.
import random { Rng }
import ./grid { Direction }
import ./journey { Journey }
import ./lead { Pick }
import ./pass { Seed }
import ./roster { Name }

// Plays the first three days of a crossing, or fewer if it ends. Each call of `day_and_night`
// starts at dawn, and has to reach the next.
pub fn for_three_days(seed: Seed, day_and_night: fn(edit Journey, edit Rng)) {
  var journey = Journey.new(seed), rng = random.new(seed)
  for day in 1..=3 {
    day_and_night(edit journey, edit rng)
    if journey.phase is :arrived | :halted { return }
    expect journey.day == day + 1
  }
}

// Walks mostly eastward, with a few paces aside and back.
pub fn wander(edit journey: Journey, edit rng: Rng) {
  for _ in 0..rng.below(50) {
    journey.act(:walk(if rng.below(3) > 0 { :east } else { Direction.all[rng.below(4)] }))
  }
}

const grown_yaks: List<Pick> =
  Name.all.filter(name => name.build is not :calf).map(name => Pick.yak(name))

// One of the nine grown yaks or of these other picks, by a drawn number.
pub fn grown_yak_or(others: List<Pick>, choice: u8) -> Pick {
  picks = grown_yaks + others
  picks[choice % picks.size]
}
