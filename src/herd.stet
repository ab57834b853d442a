// Where each yak is, and how it's doing. Only this module can move one.
part pacing

import bytes { Bytes }
import ./grid { Direction, Spot }
import ./roster { Name, kin_of }

pub const size = 12

// A mother and her calf can hear each other this many paces apart.
pub const calling_distance = 5

// Past this, a yak is further back than the end of a closed file.
pub const straggling_distance = 15

pub const full_strength = 1000
pub type Strength = Int where 0 <= it <= full_strength

// Below this, one bad night could finish a yak.
pub const flagging_strength = 250

// The winter has left them lean.
const spring_strength = 850

pub table Activity | text: Str    | is_moving: Bool {
  standing         | ""           | false
  walking          | "walks"      | true
  wading           | "wades"      | true
  balking          | "balks"      | false
  waiting          | "waits"      | false
  turning_back     | "turns back" | true
  spent            | "lies spent" | false
}

pub data Condition {
  strength: Strength = spring_strength,
  activity: Activity = :standing,
  // How long its last step will still take, and how long it has been waiting to take the next.
  busy_ticks: Size = 0,
  queued_ticks: Size = 0,
}

// A yak can't be more than fully rested, or less than spent.
pub fn Condition.gain(edit self, amount: Int) {
  @strength = (@strength + amount).clamp(0, full_strength)
}

pub type Herd {
  // Both arrays are in the order of `Name.all`.
  spots: [Spot; size],
  conditions: [Condition; size],
  // These four are the counts that limit pacing, which pacing.stet explains and keeps.
  tries: Map<Stride, Int> = Map(),
  visits: Map<Hoofprint, Int> = Map(),
  vacated: Set<Hoofprint> = Set(),
  steps_back: Map<Name, Int> = Map(),
}
  // No mother is ever out of earshot of her calf.
  claim every name in Name.all {
    if kin_of(name) is some(kin) {
      @spots[Int(name)].paces_to(@spots[Int(kin)]) <= calling_distance
    }
  }

// The same, in terms that share nothing with the code, so that a slip in the roster or in a
// distance can't loosen it.
claim every herd: Herd {
  is_within_five_paces(herd.spot(:lhamo), herd.spot(:lulu))
    and is_within_five_paces(herd.spot(:pema), herd.spot(:puchu))
    and is_within_five_paces(herd.spot(:metok), herd.spot(:momo))
}

spec fn is_within_five_paces(a: Spot, b: Spot) -> Bool {
  (a.x - b.x).abs() + (a.y - b.y).abs() <= 5
}

pub Herd is Bytes

// The herd starts in two rows behind the herder, with each calf beside its mother.
pub fn Herd.new(herder: Spot) -> Herd {
  require herder.x >= size / 2 and herder.y >= 1

  var spots = [herder; size]
  for i in 0..size {
    spots[i] = Spot { x: herder.x - 1 - i / 2, y: herder.y - i % 2 }
  }

  Herd { spots, conditions: [Condition {}; size] }
}

pub fn Herd.spot(self, name: Name) -> Spot { @spots[Int(name)] }

pub fn Herd.condition(self, name: Name) -> Condition { @conditions[Int(name)] }

pub fn Herd.edit_condition(edit self, name: Name, change: fn(edit Condition)) {
  change(edit @conditions[Int(name)])
}

pub fn Herd.names_at(self, spot: Spot) -> List<Name> {
  Name.all.filter(name => @spot(name) == spot)
}

pub fn Herd.is_stuck(self, name: Name, herder: Spot) -> Bool {
  @condition(name).activity is :balking and @spot(name).paces_to(herder) > straggling_distance
}

// Whether this yak could still hear its calf or its mother from there.
pub fn Herd.is_in_earshot(self, name: Name, spot: Spot) -> Bool {
  kin = kin_of(name) else return true
  spot.paces_to(@spot(kin)) <= calling_distance
}

pub fn Herd.may_step(self, name: Name, direction: Direction) -> Bool {
  @spot(name).toward(direction) is some(next) and @is_in_earshot(name, next)
}

// Moves a yak by one pace, and returns where it is then.
pub fn Herd.step(edit self, name: Name, direction: Direction) -> Spot {
  proved require @may_step(name, direction)
  claim (old self).spot(name).toward(direction) == result and @spot(name) == result
  claim every other: Name { other == name or @spot(other) == (old self).spot(other) }

  // The step is counted, and no earlier visit is forgotten.
  claim @times_entered(name, result) == (old self).times_entered(name, result) + 1
  claim @has_vacated(name, (old self).spot(name))
  claim @times_stepped_back(name)
    == (old self).times_stepped_back(name)
      + if (old self).has_vacated(name, result) { 1 } else { 0 }
  claim @keeps_visits_and_steps_back_of(old self)

  next = @spot(name).toward(direction) else panic("that's off the map")
  @count_step(Stride { name, from: @spot(name), direction }, next)
  @spots[Int(name)] = next
  next
}

// The calf or mother that has to come too, if the herder leads this yak to that spot.
pub fn Herd.companion(self, name: Name, spot: Spot) -> Name? {
  if @is_in_earshot(name, spot) { none } else { kin_of(name) }
}

// Puts a yak and any companion where the herder has led it on a rope. That's no step of their own,
// and isn't counted.
pub fn Herd.lead_by_rope(edit self, name: Name, spot: Spot) {
  claim every yak: Name {
    is_led = yak == name or (old self).companion(name, spot) == yak
    @spot(yak) == if is_led { spot } else { (old self).spot(yak) }
  }

  if @companion(name, spot) is some(kin) { @spots[Int(kin)] = spot }
  @spots[Int(name)] = spot
}
