// When a yak takes the step that it has chosen. Only claims use this, and it's written apart from
// the code that it judges, so that one slip can't change both.
part of walking

// The spot that a yak chooses to step to, if it chooses to step at all.
spec fn chosen_spot(name: Name, yaks: Herd, choice: Choice) -> Spot? {
  if choice is :step(direction) | :turn_back(direction) {
    yaks.spot(name).toward(direction)
  } else {
    none
  }
}

// Whether it has finished its last step, and isn't lying down to recover.
spec fn is_ready(condition: Condition) -> Bool {
  condition.busy_ticks == 0
    and (condition.activity is not :spent or condition.strength >= strength_to_rise)
}

// Whether it has tried that step twice to no avail, or entered that spot eight times, or would be
// stepping back for the seventh time. She has a little longer if she's going back toward her calf.
spec fn has_given_up(name: Name, yaks: Herd, choice: Choice, next: Spot) -> Bool {
  visits = yaks.times_entered(name, next)
  back = if yaks.has_vacated(name, next) { yaks.times_stepped_back(name) } else { 0 }
  match choice {
    :step(direction) => yaks.times_tried(name, direction) >= 2 or visits >= 8 or back >= 6
    :turn_back(direction) => yaks.times_tried(name, direction) >= 3 or visits >= 9 or back >= 8
    else => false
  }
}

// Whether it's a grown yak whose step would take it toward the herder and in front of a leader that
// isn't balking. A mother who's turning back doesn't count.
spec fn is_held_back(name: Name, yaks: Herd, choice: Choice, next: Spot, guide: Guide) -> Bool {
  leader = guide.leader else return false
  choice is :step(_)
    and name != leader
    and name is not :lulu | :puchu | :momo
    and yaks.condition(leader).activity is not :balking
    and next.paces_to(guide.herder)
      < min(yaks.spot(name).paces_to(guide.herder), yaks.spot(leader).paces_to(guide.herder))
}

// Whether the tent is up, it's in camp, and stepping there would cost it 1.6% or more.
spec fn is_settled_in(name: Name, yaks: Herd, next: Spot, snow: Snowfield, guide: Guide) -> Bool {
  guide.call is :gather
    and camp.is_by_the_tent(yaks.spot(name), guide.herder)
    and cost_of(next, name, snow) >= 16
}

spec fn cost_of(spot: Spot, name: Name, snow: Snowfield) -> Int {
  centimeters = snow.at(spot).loose / 10
  roster.firm_effort + centimeters * centimeters / name.build.legs
}

// Whether it has the strength to step there, and doesn't have to queue for it.
spec fn can_enter(spot: Spot, name: Name, yaks: Herd, snow: Snowfield) -> Bool {
  condition = yaks.condition(name)
  is_clear = every other in Name.all {
    yaks.spot(other) != spot or not yaks.condition(other).activity.is_moving
  }

  cost_of(spot, name, snow) <= condition.strength
    and (is_clear or condition.queued_ticks >= patience)
}
