// Who may lead, in plain names and numbers. Only claims use this, and it's written apart
// from the code that it judges, so that one slip can't change both.
part of lead

// Whether it's on its feet, with a quarter of its strength.
spec fn is_able(name: Name, yaks: Herd) -> Bool {
  yaks.condition(name).activity is not :spent and yaks.condition(name).strength >= 250
}

pub spec fn can_be_chosen(name: Name, yaks: Herd, herder: Spot) -> Bool {
  name is not :lulu | :puchu | :momo
    and is_able(name, yaks)
    and yaks.spot(name).paces_to(herder) <= 15
}

// Whether a leader has no reason to give up: it's able, not stuck, and wasn't left out last night.
pub spec fn can_go_on(name: Name, yaks: Herd, herder: Spot, is_dawn: Bool) -> Bool {
  is_stuck = yaks.condition(name).activity is :balking and yaks.spot(name).paces_to(herder) > 15
  is_able(name, yaks)
    and not is_stuck
    and (not is_dawn or camp.is_by_the_tent(yaks.spot(name), herder))
}

spec fn can_take_turn(name: Name, yaks: Herd, herder: Spot) -> Bool {
  name is :dorje | :karma | :norbu | :gyalo and can_be_chosen(name, yaks, herder)
}

// Whether this is the first of the strongest who can take a turn, or none because nobody can.
spec fn is_next_in_turn(next: Name?, yaks: Herd, herder: Spot) -> Bool {
  name = next else return every other in Name.all { not can_take_turn(other, yaks, herder) }
  strength = yaks.condition(name).strength
  can_take_turn(name, yaks, herder) and every other in Name.all {
    if can_take_turn(other, yaks, herder) {
      yaks.condition(other).strength < strength
        or yaks.condition(other).strength == strength and Int(name) <= Int(other)
    }
  }
}

// Whether somebody who can take a turn is stronger than this one by a tenth of full strength.
spec fn is_due_relief(name: Name, yaks: Herd, herder: Spot) -> Bool {
  any other in Name.all {
    can_take_turn(other, yaks, herder)
      and yaks.condition(other).strength >= yaks.condition(name).strength + 100
  }
}

// Whether the change to the present leader is on record, and dated at this moment.
pub spec fn Lead.has_news_at(self, tick: Int) -> Bool {
  @handover is some(change) and change.to == @leader and change.tick == tick
}
