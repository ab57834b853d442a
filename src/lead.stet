// Who breaks trail, and when that changes. How the others follow is in instinct and walking.
part lead_rule

import bytes { Bytes }
import ./camp
import ./daylight { Tick }
import ./grid { Spot }
import ./herd { Herd }
import ./roster { Name }

// While they take turns, another takes over once he's this much stronger than the leader.
const relieving_margin = herd.full_strength / 10

// What the herder can ask for. It's the bulls and oxen that take turns.
pub type Pick = nobody | yak(Name) | turns

// Why a yak can't be chosen.
pub table Hindrance | text: Str {
  lying_down        | "lying down"
  flagging          | "flagging"
  too_far           | "too far"
}

pub fn hindrance(name: Name, yaks: Herd, herder: Spot) -> Hindrance? {
  condition = yaks.condition(name)
  if condition.activity is :spent { return :lying_down }
  if condition.strength < herd.flagging_strength { return :flagging }
  if yaks.spot(name).paces_to(herder) > herd.straggling_distance { :too_far } else { none }
}

pub fn Pick.is_open(self, yaks: Herd, herder: Spot) -> Bool {
  claim result == if self is :yak(name) { can_be_chosen(name, yaks, herder) } else { true }

  :yak(name) = self else return true
  name.build is not :calf and hindrance(name, yaks, herder) is none
}

// A change of leader that the herder didn't make. `tick` is when the herder could first see it.
pub data Handover { from: Name?, to: Name?, tick: Tick }

pub type Lead {
  pub readonly leader: Name? = none,
  pub readonly has_turns: Bool = false,
  // Today's latest, unless the herder has chosen since.
  pub readonly handover: Handover? = none,
}

pub Lead is Bytes

pub fn Lead.new() -> Lead { Lead {} }

// The strongest of the bulls and oxen that can be chosen. A tie goes to the earlier in the list.
fn next_in_turn(yaks: Herd, herder: Spot) -> Name? {
  claim is_next_in_turn(result, yaks, herder)

  var best: Name? = none
  for name in Name.all {
    if name.build is not :bull | :ox or hindrance(name, yaks, herder) is not none { continue }
    if best is some(rival) and advantage(name, rival, yaks) <= 0 { continue }
    best = name
  }

  best
}

fn advantage(name: Name, rival: Name, yaks: Herd) -> Int {
  yaks.condition(name).strength - yaks.condition(rival).strength
}

pub fn Lead.choose(edit self, pick: Pick, yaks: Herd, herder: Spot) {
  claim @has_turns == (pick is :turns)
  claim match pick {
    :nobody => @leader is none
    :yak(name) => @leader == name
    :turns => is_next_in_turn(@leader, yaks, herder)
  }

  @has_turns = pick is :turns
  @handover = none
  @leader = match pick {
    :nobody => none
    :yak(name) => name
    :turns => next_in_turn(yaks, herder)
  }
}

// A leader that's far behind keeps the lead for as long as it's still coming.
fn must_give_up(name: Name, yaks: Herd, herder: Spot, is_dawn: Bool) -> Bool {
  hindrance(name, yaks, herder) is some(:lying_down | :flagging)
    or yaks.is_stuck(name, herder)
    or is_dawn and not camp.is_in_camp(yaks.spot(name), herder)
}

// Who leads after a look at the lead.
fn Lead.successor(self, yaks: Herd, herder: Spot, is_dawn: Bool) -> Name? {
  var kept = @leader
  if kept is some(name) and must_give_up(name, yaks, herder, is_dawn) { kept = none }
  if not @has_turns { return kept }

  fresh = next_in_turn(yaks, herder) else return kept
  if kept is some(name) and advantage(fresh, name, yaks) < relieving_margin { name } else { fresh }
}

// Looks at the lead. At dawn, the herder and the herd are still where they were counted.
pub fn Lead.review(edit self, yaks: Herd, herder: Spot, tick: Tick) {
  // A leader stays just when it can go on and isn't due relief. Else the next in turn leads, if
  // they're taking turns, and nobody if they aren't.
  claim @has_turns == old @has_turns
  claim if old @leader is some(name)
      and can_go_on(name, yaks, herder, tick == 0)
      and not (@has_turns and is_due_relief(name, yaks, herder)) {
    @leader == name
  } else if @has_turns {
    is_next_in_turn(@leader, yaks, herder)
  } else {
    @leader is none
  }

  // The herd is never left waiting behind a yak that's down, worn out or stuck.
  claim if @leader is some(name) { can_go_on(name, yaks, herder, false) }

  is_dawn = tick == 0
  if is_dawn { @handover = none }

  next = @successor(yaks, herder, is_dawn)
  if next != @leader { @handover = Handover { from: @leader, to: next, tick } }
  @leader = next
}

// The herder sees nothing until an action is over, so a change during one is dated to its end.
pub fn Lead.end_action(edit self, start: Tick, end: Tick) {
  if edit @handover is some(change) and change.tick > start { change.tick = end }
}
