// What being in camp, the night and the rope come to, in terms of where the yaks are and not of the
// count. Only claims use this, and it's written apart from the code that it judges, so that one
// slip can't change both.
part of camp

import ./journey { Journey }

// What "in camp" means. It doesn't use `radius`, since it's there to check that too.
pub spec fn is_by_the_tent(yak: Spot, tent: Spot) -> Bool {
  (yak.x - tent.x).abs() + (yak.y - tent.y).abs() <= 6
}

pub spec fn has_in_camp(journey: Journey, name: Name) -> Bool {
  is_by_the_tent(journey.herd.spot(name), journey.herder)
}

pub spec fn has_all_on_the_grass(journey: Journey) -> Bool {
  journey.herder.x >= pass.pasture_column and every name in Name.all { has_in_camp(journey, name) }
}

pub spec fn has_yak_with_no_strength(journey: Journey) -> Bool {
  any name in Name.all { journey.herd.condition(name).strength == 0 }
}

// A yak in camp gets its food and shelter. One that's left out gets neither, and loses 15% more.
pub spec fn strength_after_night(journey: Journey, name: Name) -> Int {
  chill = journey.weather().sky.chill
  gain = if has_in_camp(journey, name) {
    journey.ground().feed - chill * journey.ground().exposure / 100
  } else {
    -chill - herd.full_strength * 15 / 100
  }

  min(max(journey.herd.condition(name).strength + gain, 0), herd.full_strength)
}

// Whether each yak woke where it was, with what the night left it, and the crossing goes on unless
// that was nothing.
pub spec fn is_morning_after(morning: Journey, evening: Journey) -> Bool {
  morning.herder == evening.herder
    and morning.phase == (if has_yak_with_no_strength(morning) { :halted } else { :walking })
    and every name: Name {
      morning.herd.spot(name) == evening.herd.spot(name)
        and morning.herd.condition(name).strength == strength_after_night(evening, name)
    }
}

// Whether it's left out within twelve paces.
spec fn can_be_fetched(name: Name, yaks: Herd, tent: Spot) -> Bool {
  6 < paces_between(yaks.spot(name), tent) <= 12
}

// Whether it's the stray, or is the stray's calf or mother and more than five paces from the tent.
spec fn comes_to_the_tent(name: Name, stray: Name?, yaks: Herd, tent: Spot) -> Bool {
  pairs = [(Name.lhamo, Name.lulu), (:pema, :puchu), (:metok, :momo)]
  stray == name
    or paces_between(yaks.spot(name), tent) > 5 and any (mother, calf) in pairs {
      name == mother and stray == calf or name == calf and stray == mother
    }
}

spec fn paces_between(a: Spot, b: Spot) -> Int { (a.x - b.x).abs() + (a.y - b.y).abs() }

// Whether this is the first of the weakest that can be fetched, or none because nobody can be.
spec fn is_one_to_fetch(stray: Name?, yaks: Herd, tent: Spot) -> Bool {
  name = stray else return every other in Name.all { not can_be_fetched(other, yaks, tent) }
  strength = yaks.condition(name).strength
  can_be_fetched(name, yaks, tent) and every other in Name.all {
    if can_be_fetched(other, yaks, tent) {
      yaks.condition(other).strength > strength
        or yaks.condition(other).strength == strength and Int(name) <= Int(other)
    }
  }
}

// Whether `fetched` is the plain camp with the right stray at the tent, if there was one, and any
// calf or mother that has to come with it. Nothing else is different, except perhaps that the
// crossing is done.
pub spec fn is_fetch_after(fetched: Journey, plain: Journey) -> Bool {
  stray = plain.stray_to_fetch()
  is_one_to_fetch(stray, plain.herd, plain.herder)
    and fetched.differs_only_in_herd_and_phase(plain)
    and every name: Name {
      is_fetched = comes_to_the_tent(name, stray, plain.herd, plain.herder)
      fetched.herd.spot(name) == (if is_fetched { plain.herder } else { plain.herd.spot(name) })
        and fetched.herd.condition(name) == plain.herd.condition(name)
    }
}

// Whether a night in the first camp leaves every yak at least as strong as a night in the other
// would.
pub spec fn costs_no_yak_strength(journey: Journey, other: Journey) -> Bool {
  every name: Name {
    strength_after_night(journey, name) >= strength_after_night(other, name)
  }
}

// Compares the two ways to make camp, from any moment on the trail. Nothing calls this: it's here
// for its claim.
pub fn fetching_only_helps(journey: Journey) -> ProofOnly<Bool> {
  require journey.phase is :walking
  claim result

  var plain = copy journey, fetched = copy journey
  plain.act(:make_camp)
  fetched.act(:make_camp_and_fetch)
  proof_only(is_fetch_after(fetched, plain) and costs_no_yak_strength(fetched, plain))
}
