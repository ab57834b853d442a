// What a camp decides, in terms of where the yaks are and not of the count. Only claims use this.
part of journey

spec fn Journey.has_in_camp(self, name: Name) -> Bool {
  camp.is_by_the_tent(@herd.spot(name), @herder)
}

spec fn Journey.has_all_on_the_grass(self) -> Bool {
  @herder.x >= pass.pasture_column and every name in Name.all { @has_in_camp(name) }
}

spec fn Journey.has_yak_with_no_strength(self) -> Bool {
  any name in Name.all { @herd.condition(name).strength == 0 }
}

// A yak in camp gets its food and shelter. One that's left out gets neither, and loses 15% more.
spec fn Journey.strength_after_night(self, name: Name) -> Int {
  chill = @weather().sky.chill
  gain = if @has_in_camp(name) {
    @ground().feed - chill * @ground().exposure / 100
  } else {
    -chill - herd.full_strength * 15 / 100
  }

  min(max(@herd.condition(name).strength + gain, 0), herd.full_strength)
}

// Whether each yak woke where it was, with what the night left it, and the crossing goes on unless
// that was nothing.
spec fn Journey.is_morning_after(self, evening: Journey) -> Bool {
  @herder == evening.herder
    and @phase == (if @has_yak_with_no_strength() { :halted } else { :walking })
    and every name: Name {
      @herd.spot(name) == evening.herd.spot(name)
        and @herd.condition(name).strength == evening.strength_after_night(name)
    }
}

// Whether this is that camp with the right stray at the tent, if there was one, and any calf or
// mother that has to come with it. Nothing else is different, except perhaps that the crossing is
// done.
spec fn Journey.is_fetch_after(self, plain: Journey) -> Bool {
  stray = plain.stray_to_fetch()
  camp.is_one_to_fetch(stray, plain.herd, plain.herder)
    and identical(self, Journey { ..plain, herd: @herd, phase: @phase })
    and every name: Name {
      is_fetched = camp.comes_to_the_tent(name, stray, plain.herd, plain.herder)
      @herd.spot(name) == (if is_fetched { plain.herder } else { plain.herd.spot(name) })
        and @herd.condition(name) == plain.herd.condition(name)
    }
}

// Whether a night in this camp leaves every yak at least as strong as a night in the other would.
spec fn Journey.costs_no_yak_strength(self, other: Journey) -> Bool {
  every name: Name {
    @strength_after_night(name) >= other.strength_after_night(name)
  }
}

// Compares the two ways to make camp, from any moment on the trail. Nothing calls this: it's here
// for its claim.
pub fn fetching_only_helps(journey: Journey) -> ProofOnly<Bool> {
  require journey.phase is :walking
  claim result

  var plain = copy journey, fetched = copy journey
  plain.act(:make_camp)
  fetched.act(:make_camp_and_fetch)
  proof_only(fetched.is_fetch_after(plain) and fetched.costs_no_yak_strength(plain))
}
