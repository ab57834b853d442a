// Carries out what the yaks choose, a tick at a time.
part walking_rule

import ./camp
import ./grid { Direction, Spot }
import ./herd { Activity, Condition, Herd }
import ./instinct { Choice, Guide, Scene }
import ./pass { Pass }
import ./roster { Name }
import ./snow { Snowfield }

// A step takes one tick, and one more for each of these in its effort.
const effort_per_tick = 16

// A yak queues for this many ticks, and then squeezes past whoever is in front.
const patience = 6

// Once the tent is up, a yak that's in camp takes no step of this much effort.
const needless_effort = 16

// Only food gives strength back, except that a yak which has lain down gets a second wind. It
// recovers this much in a tick, until it has enough to rise.
const second_wind = 2
const strength_to_rise = 60

// A step that a yak has chosen. Its `gait` is walking or turning back.
data Step { name: Name, direction: Direction, next: Spot, gait: Activity, effort: Int }

// Why a yak doesn't take the step that it has chosen.
type Holdup = given_up | too_weak | settled_in | held_back | queueing

// Gives each yak its turn, from the front of the file to the back. A leader doesn't go out of
// turn: if it did, those who are level with a mother would fill each gap before her calf could.
pub fn advance(edit yaks: Herd, edit snow: Snowfield, pass: Pass, guide: Guide) {
  claim snow.is_trodden_from(old snow)
  claim yaks.keeps_visits_and_steps_back_of(old yaks)
  claim before take_turn(_, _, _, land, given) { land == pass and given == guide }

  // Every yak gets one turn, and no more.
  claim every yak in Name.all { take_turn(name: yak) called }
  claim take_turn.calls.size == 12

  for name in instinct.file_order(yaks, guide.herder) {
    take_turn(name, edit yaks, edit snow, pass, guide)
  }
}

fn take_turn(name: Name, edit yaks: Herd, edit snow: Snowfield, pass: Pass, guide: Guide) {
  // It takes the step that it chooses from the snow and the herd as they are now, if it can.
  // Otherwise it stays where it is, and so does everyone else.
  claim if instinct.choose(name, old yaks, Scene { pass, snow: old snow, guide }) returns choice {
    if chosen_spot(name, old yaks, choice) is some(next)
        and is_ready((old yaks).condition(name))
        and not has_given_up(name, old yaks, choice, next)
        and not is_held_back(name, old yaks, choice, next, guide)
        and not is_settled_in(name, old yaks, next, old snow, guide)
        and can_enter(next, name, old yaks, old snow) {
      yaks.spot(name) == next
    } else {
      yaks.spot(name) == (old yaks).spot(name)
    }
  }

  claim every other: Name { other == name or yaks.spot(other) == (old yaks).spot(other) }

  // A grown yak that comes nearer to the herder ends up no nearer than the leader, unless she has
  // turned back or the leader balks.
  claim if guide.leader is some(leader)
      and name.build is not :calf
      and yaks.spot(name).paces_to(guide.herder) < (old yaks).spot(name).paces_to(guide.herder)
      and yaks.spot(name).paces_to(guide.herder) < yaks.spot(leader).paces_to(guide.herder) {
    yaks.condition(name).activity is :turning_back or yaks.condition(leader).activity is :balking
  }

  // Once the tent is up, no turn costs a yak that's in camp as much as 1.6% of its full strength.
  claim if guide.call is :gather and camp.is_by_the_tent((old yaks).spot(name), guide.herder) {
    (old yaks).condition(name).strength - yaks.condition(name).strength < 16
  }

  // Staying where it is uses up no try.
  claim if yaks.spot(name) == (old yaks).spot(name) {
    every direction: Direction {
      yaks.times_tried(name, direction) == (old yaks).times_tried(name, direction)
    }
  }

  // It can't pace for long: every step counts as a visit, and none is its tenth to that spot.
  claim yaks.keeps_visits_and_steps_back_of(old yaks)
  claim if yaks.spot(name) != (old yaks).spot(name) {
    (old yaks).times_entered(name, yaks.spot(name)) < yaks.times_entered(name, yaks.spot(name)) <= 9
  }

  // Nor can it pace among many spots: it remembers each that it leaves, every step back onto one is
  // counted, and none is its seventh, or her ninth if she's turning back.
  claim if yaks.spot(name) != (old yaks).spot(name) {
    yaks.has_vacated(name, (old yaks).spot(name))
  }

  claim if yaks.spot(name) != (old yaks).spot(name)
      and (old yaks).has_vacated(name, yaks.spot(name)) {
    most = if yaks.condition(name).activity is :turning_back { 8 } else { 6 }
    (old yaks).times_stepped_back(name) < yaks.times_stepped_back(name) <= most
  }

  // It packs the spot that it steps to, by its weight, and leaves all other snow alone.
  claim snow.is_trodden_from(old snow)
  claim every spot: Spot {
    if spot == yaks.spot(name) and spot != (old yaks).spot(name) {
      snow.at(spot).loose == (old snow).at(spot).loose * (100 - name.build.weight) / 100
    } else {
      snow.at(spot) == (old snow).at(spot)
    }
  }

  condition = yaks.condition(name)
  if condition.busy_ticks > 0 {
    return yaks.edit_condition(name, (edit it) => it.busy_ticks -= 1)
  }

  if condition.activity is :spent and condition.strength < strength_to_rise {
    return rest(edit yaks, name, :spent)
  }

  scene = Scene { pass, snow, guide }
  match instinct.choose(name, yaks, scene) {
    :stand => rest(edit yaks, name, :standing)
    :balk => rest(edit yaks, name, :balking)
    :wait_for_calf => rest(edit yaks, name, :waiting)
    :step(direction) => try_step(edit yaks, edit snow, name, direction, :walking, guide)
    :turn_back(direction) => try_step(edit yaks, edit snow, name, direction, :turning_back, guide)
  }
}

fn rest(edit yaks: Herd, name: Name, activity: Activity) {
  yaks.edit_condition(name, (edit it) => {
    it.activity = activity
    it.queued_ticks = 0
    if activity is :spent { it.gain(second_wind) }
  })
}

fn try_step(
  edit yaks: Herd,
  edit snow: Snowfield,
  name: Name,
  direction: Direction,
  gait: Activity,
  guide: Guide,
) {
  proved require yaks.may_step(name, direction)

  next = yaks.spot(name).toward(direction) else panic("a route stays on the map")
  step = Step { name, direction, next, gait, effort: name.build.effort(snow.at(next).loose) }
  reason = holdup(step, yaks, guide) else return take_step(edit yaks, edit snow, step)
  match reason {
    :given_up => rest(edit yaks, name, :balking)
    :too_weak => rest(edit yaks, name, :spent)
    // It waits and doesn't balk, since a calf that balked would draw its mother away from the tent.
    :settled_in => rest(edit yaks, name, :waiting)
    :held_back => rest(edit yaks, name, :waiting)
    :queueing => yaks.edit_condition(name, (edit it) => {
      it.activity = gait
      it.queued_ticks += 1
    })
  }
}

// The first reason that applies. The order matters: a yak that has given up or is too weak shows
// it, even if it would have had to wait anyway.
fn holdup(step: Step, yaks: Herd, guide: Guide) -> Holdup? {
  Step { name, direction, next, gait, effort } = step
  condition = yaks.condition(name)
  if yaks.is_futile(name, direction, next, gait) { return :given_up }
  if effort > condition.strength { return :too_weak }
  if guide.has_camp_around(yaks.spot(name)) and effort >= needless_effort { return :settled_in }
  if gait is :walking and would_overtake(name, next, yaks, guide) { return :held_back }

  is_blocked = yaks.names_at(next).any(other => yaks.condition(other).activity.is_moving)
  if is_blocked and condition.queued_ticks < patience { :queueing } else { none }
}

// Whether stepping there would take a grown yak toward the herder, and in front of the leader. A
// leader that balks holds nobody back, so that another may open the way.
fn would_overtake(name: Name, next: Spot, yaks: Herd, guide: Guide) -> Bool {
  leader = guide.leader else return false
  if name == leader or name.build is :calf or yaks.condition(leader).activity is :balking {
    return false
  }

  paces = next.paces_to(guide.herder)
  paces < yaks.spot(name).paces_to(guide.herder)
    and paces < yaks.spot(leader).paces_to(guide.herder)
}

fn take_step(edit yaks: Herd, edit snow: Snowfield, step: Step) {
  proved require yaks.may_step(step.name, step.direction)

  Step { name, direction, gait, effort, .. } = step
  snow.trample(yaks.step(name, direction), name.build.weight)
  yaks.edit_condition(name, (edit it) => {
    it.activity = if gait is :walking and effort >= effort_per_tick { :wading } else { gait }
    it.strength -= effort
    it.busy_ticks = effort / effort_per_tick
    it.queued_ticks = 0
  })
}
