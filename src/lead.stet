// Who breaks trail, and when that changes. How the others follow is in instinct and walking.
import bytes { Bytes }
import ./camp
import ./grid { Spot }
import ./herd { Herd }
import ./roster { Name }

// What the herder can ask for.
pub type Pick = nobody | yak(Name)

// Why a yak can't be chosen.
pub table Hindrance | text: Str {
  lying_down        | "lying down"
  flagging          | "flagging"
  too_far           | "too far"
}

pub fn hindrance(name: Name, yaks: Herd, herder: Spot) -> Hindrance? {
  condition = yaks.condition(name)
  if condition.activity is :spent { return :lying_down }
  if condition.strength < herd.flagging_strength { return :flagging }
  if yaks.spot(name).paces_to(herder) > herd.straggling_distance { :too_far } else { none }
}

pub fn Pick.is_open(self, yaks: Herd, herder: Spot) -> Bool {
  :yak(name) = self else return true
  name.build is not :calf and hindrance(name, yaks, herder) is none
}

pub type Lead { pub readonly leader: Name? = none }

pub Lead is Bytes

pub fn Lead.new() -> Lead { Lead {} }

pub fn Lead.choose(edit self, pick: Pick) {
  @leader = match pick {
    :nobody => none
    :yak(name) => name
  }
}

// A leader that's far behind keeps the lead for as long as it's still coming.
fn must_give_up(name: Name, yaks: Herd, herder: Spot, is_dawn: Bool) -> Bool {
  hindrance(name, yaks, herder) is some(:lying_down | :flagging)
    or yaks.is_stuck(name, herder)
    or is_dawn and yaks.spot(name).paces_to(herder) > camp.radius
}

// Looks at the lead. At dawn, the herder and the herd are still where they were counted.
pub fn Lead.review(edit self, yaks: Herd, herder: Spot, is_dawn: Bool) {
  if @leader is some(name) and must_give_up(name, yaks, herder, is_dawn) { @leader = none }
}
