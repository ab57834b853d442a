// Who can lead, how the others follow, and when the lead changes. The dialog is tested in
// lead_view.tests, and what's said of a change in remarks.tests.
import ./drawn_days { for_three_days, grown_yak_or }
import ./grid { Direction }
import ./helpers { Valley, after_pacing, ahead, new_game, paces_behind }
import ./herd { Activity, Condition }
import ./instinct { Call }
import ./journey { Journey, altered, edit_yak, pass_one_tick, walk_in_no_time }
import ./pass { Seed }
import ./snow

// Dorje is at (7, 9), and the herder is so many paces east of him.
fn dorje_at(paces: Int, condition: Condition) -> (Herd, Spot) {
  var yaks = Herd.new(Spot { x: 8, y: 9 })
  yaks.edit_condition(:dorje, (edit it) => it = condition)
  (yaks, Spot { x: 7 + paces, y: 9 })
}

fn hindrance_of(activity: Activity, strength: herd.Strength, paces: Int) -> Hindrance? {
  (yaks, herder) = dorje_at(paces, Condition { activity, strength })
  hindrance(:dorje, yaks, herder)
}

test hindrance_of {
  :balking, 250, 15  => none
  :walking, 250, 16  => :too_far
  :standing, 249, 16 => :flagging
  :spent, 249, 16    => :lying_down
  :spent, 900, 1     => :lying_down
}

test "a calf can't be chosen" {
  (yaks, herder) = dorje_at(1, Condition {})
  name = each(Name.all)
  expect Pick.yak(name).is_open(yaks, herder) == (name is not :lulu | :puchu | :momo)
}

fn keeps_lead(activity: Activity, strength: herd.Strength, paces: Int, is_dawn: Bool) -> Bool {
  (yaks, herder) = dorje_at(paces, Condition { activity, strength })
  var lead = Lead { leader: :dorje }
  lead.review(yaks, herder, tick: if is_dawn { 0 } else { 1 })
  lead.leader is not none
}

test keeps_lead {
  :wading, 250, 40, false  => true
  :wading, 249, 1, false   => false
  :spent, 900, 1, false    => false
  :balking, 900, 15, false => true
  :balking, 900, 16, false => false
  :standing, 900, 6, true  => true
  :standing, 900, 7, true  => false
  :standing, 249, 1, true  => false
}

// The herd at the trailhead, with these strengths for Dorje, Karma, Norbu and Gyalo.
fn herd_with(strengths: [herd.Strength]) -> Herd {
  var yaks = Herd.new(Spot { x: 8, y: 9 })
  for i, strength in strengths {
    yaks.edit_condition(Name.all[i], (edit it) => it.strength = strength)
  }

  yaks
}

// Dorje is the nearest of the four to the herder, at so many paces, and Gyalo is two further.
fn in_turn(leader: Name?, strengths: List<herd.Strength>, paces: Int) -> Name? {
  var lead = Lead { leader, has_turns: true }
  lead.review(herd_with(strengths), Spot { x: 7 + paces, y: 9 }, tick: 1)
  expect lead.has_turns
  lead.leader
}

test in_turn {
  none, [500, 600, 600, 500], 1    => :karma
  none, [500, 500, 500, 900], 13   => :gyalo
  none, [500, 500, 501, 900], 14   => :norbu
  none, [249, 249, 249, 249], 1    => none
  none, [900, 900, 900, 900], 16   => none
  :norbu, [599, 599, 500, 599], 1  => :norbu
  :norbu, [599, 600, 500, 600], 1  => :karma
  :dorje, [249, 249, 249, 250], 1  => :gyalo
  :dorje, [249, 249, 249, 249], 1  => none
  :gyalo, [599, 900, 900, 500], 15 => :gyalo
  :gyalo, [600, 900, 900, 500], 15 => :dorje
}

test "turns begin with the strongest, whoever led before, and end at the next choice" {
  (yaks, herder) = (herd_with([500, 500, 501, 500]), Spot { x: 8, y: 9 })
  var lead = Lead { leader: each(:dorje, :ama) }
  lead.choose(:turns, yaks, herder)
  expect lead.leader == :norbu

  (pick, leader) = each<(Pick, Name?)>((:nobody, none), (:yak(:dorje), :dorje))
  lead.choose(pick, yaks, herder)
  lead.review(herd_with([500, 900]), herder, tick: 1)
  expect lead.leader == leader
}

test "a leader who was left out gives way at dawn, unless he's still the strongest" {
  // Dorje is in camp, and Karma a pace outside it.
  (strength, leader) = each((500, Name.dorje), (501, :karma))
  var lead = Lead { leader: :karma, has_turns: true }
  lead.review(herd_with([500, strength, 300, 300]), Spot { x: 13, y: 9 }, tick: 0)
  expect lead.leader == leader and (lead.handover is none) == (leader is :karma)
}

fn paces_back(valley: Valley, name: Name) -> Int { valley.yaks.spot(name).paces_to(ahead) }

test "a leader comes up from the back, and the others keep their order behind it" {
  var valley = Valley { ..Valley.new(_ => 0), leader: :ama }
  valley.run(60, ahead)
  expect paces_back(valley, :ama) == 1 and paces_back(valley, :dorje) == 2
  expect Name.all.all(name => valley.yaks.condition(name).activity is :standing)
}

test "a yak waits until it can draw level with the leader, and that uses up no try" {
  // Dorje is 13 paces from the herder, and Ama 19.
  var valley = Valley { ..Valley.new(_ => 0), leader: :ama }
  while paces_back(valley, :ama) > 12 {
    expect valley.yaks.spot(:dorje) == Spot { x: 7, y: 9 }
    expect valley.yaks.times_tried(:dorje, :east) == 0 and valley.strength_spent(:dorje) == 0
    valley.run(1, ahead)
    expect valley.yaks.condition(:dorje).activity == :waiting
  }

  valley.run(1, ahead)
  expect paces_back(valley, :dorje) == 12
}

// Ama leads, but she's at the very back and too busy to come up.
fn with_slow_leader(depth_at: fn(Spot) -> snow.Millimeters) -> Valley {
  var valley = Valley { ..Valley.new(depth_at), leader: :ama }
  valley.yaks.edit_condition(:ama, (edit it) => it.busy_ticks = 99)
  valley
}

test "a yak that's in front of the leader may still step away from the herder" {
  var valley = with_slow_leader(spot => if spot.y == 10 and spot.x >= 7 { 0 } else { 2000 })
  valley.run(5, ahead)
  expect valley.yaks.spot(:dorje) == Spot { x: 7, y: 10 }
  expect valley.yaks.condition(:dorje).activity == :waiting
}

test "the leader holds back neither a calf nor a mother who turns back for one" {
  (first, follower) = each((Name.lhamo, Name.lulu), (:lulu, :lhamo))
  var valley = with_slow_leader(_ => 0)
  for _ in 0..4 { _ = valley.yaks.step(first, :east) }
  if first is :lulu {
    valley.yaks.edit_condition(:lulu, (edit it) => it = Condition { strength: 0, activity: :spent })
  }

  before = paces_back(valley, follower)
  valley.run(3, ahead)
  expect paces_back(valley, follower) < before
}

test "a leader is no bolder, and while it balks another opens the way" {
  var valley = Valley { ..Valley.new(spot => if spot.x >= 8 { 600 } else { 0 }), leader: :ama }
  while valley.yaks.condition(:ama).activity is not :balking {
    expect Name.all.all(name => valley.yaks.spot(name).x < 8)
    valley.run(1, ahead)
  }

  valley.run(1, ahead)
  expect valley.yaks.spot(:dorje).x == 8

  valley.run(10, ahead)
  expect valley.yaks.spot(:ama).x >= 8
}

test "a mother who leads won't go on without her calf, and the herd waits with her" {
  var valley = Valley { ..Valley.new(_ => 0), leader: :lhamo }
  valley.yaks.edit_condition(:lulu, (edit it) => it = Condition { strength: 0, activity: :spent })
  valley.run(28, ahead)
  expect valley.yaks.spot(:lhamo).paces_to(valley.yaks.spot(:lulu)) == 1
  expect paces_back(valley, :lhamo) == 17 and valley.yaks.spot(:dorje) == Spot { x: 7, y: 9 }

  valley.run(60, ahead)
  expect paces_back(valley, :lhamo) == 1
}

test "choosing who leads takes no time, leaves a halt as it is, and has every yak try afresh" {
  call = each(Call.follow, :stay)
  var journey = altered(after_pacing(8), call: call)
  journey.act(:choose(each(Pick.nobody, :turns, :yak(:dorje), :yak(:ama))))
  expect journey.tick == 1 and journey.call == call
  expect journey.herd.times_tried(:dorje, :east) == 0
  expect journey.herd.times_entered(:dorje, Spot { x: 8, y: 9 }) == 0
}

test "choosing a yak that can't be chosen changes nothing" {
  var journey = after_pacing(8)
  edit_yak(edit journey, :ama, (edit it) => it.strength = 249)
  before = journey
  journey.act(:choose(:yak(each(:ama, :lulu))))
  expect journey == before
}

test "losing the lead isn't a call" {
  var journey = after_pacing(8)
  journey = altered(journey, lead: Lead { leader: :ama })
  edit_yak(edit journey, :ama, (edit it) => it.strength = 249)
  for _ in 0..2 { journey.act(:wait) }
  expect journey.lead.leader is none
  expect journey.herd.spot(:dorje).x == 7 and journey.herd.condition(:dorje).activity == :balking
}

test "once the tent is up, all come in as they would with no leader" {
  var plain = new_game(21, "d".repeat(15)).journey, led = copy plain
  led.act(:choose(:yak(:ama)))
  plain.act(:make_camp)
  led.act(:make_camp)
  expect led.lead.leader == :ama and altered(led, lead: plain.lead) == plain
}

test "a leader keeps the lead overnight, unless it was left out of camp or wakes up flagging" {
  // Ama is at (2, 8), and a night in the open takes 7%.
  (tent, strength, leads) = each((8, 320, true), (8, 319, false), (9, 900, false))
  var journey = altered(Journey.new(1), herder: Spot { x: tent, y: 8 })
  journey.act(:choose(:yak(:ama)))
  edit_yak(edit journey, :ama, (edit it) => it = Condition { strength, busy_ticks: 99 })
  journey.act(:make_camp)
  expect journey.lead.leader == :ama

  journey.act(:break_camp)
  expect (journey.lead.leader == :ama) == leads
}

// A slow model of a look at the lead, written apart from the code.
fn leader_after_look(leader: Name?, has_turns: Bool, journey: Journey, left_out: [Name]) -> Name? {
  var fit = List<(Int, Name)>(), held: (Int, Name)? = none
  for name in Name.all {
    condition = journey.herd.condition(name)
    is_far = paces_behind(journey, name) > 15
    if condition.activity is :spent or condition.strength < 250 { continue }
    if name is :dorje | :karma | :norbu | :gyalo and not is_far {
      fit.push((condition.strength, name))
    }

    if leader == name
        and not left_out.has(name)
        and not (is_far and condition.activity is :balking) {
      held = (condition.strength, name)
    }
  }

  if has_turns and fit.sorted_by(yak => -yak.0).first() is some((strength, name)) {
    if held is none or held is some(yak) and strength >= yak.0 + 100 { return name }
  }

  held.map(yak => yak.1)
}

// Passes a tick, and expects whoever has got in front of the leader to have had leave to.
fn tick_behind_leader(edit journey: Journey) {
  (before, leader) = (journey.herd, journey.lead.leader)
  pass_one_tick(edit journey)
  front = leader else return

  // The leader may have had its turn before or after the other yak.
  moments = [before, journey.herd]
  if moments.any(yaks => yaks.condition(front).activity is :balking) { return }
  for name in Name.all {
    paces = paces_behind(journey, name)
    if name == front or paces >= before.spot(name).paces_to(journey.herder) { continue }
    expect name.build is :calf
      or journey.herd.condition(name).activity is :turning_back
      or moments.any(yaks => yaks.spot(front).paces_to(journey.herder) <= paces)
  }
}

test "over three days, the lead changes as the model says, and nobody steps in front" (
  seed: Seed,
  has_turns: Bool,
  choice: u8,
) {
  set_time_limit(120s)
  pick = if has_turns { Pick.turns } else { grown_yak_or([], choice) }
  for_three_days(seed, (edit journey, edit rng) => {
    if journey.lead.leader is none { journey.act(:choose(pick)) }
    while not journey.is_dark() {
      // The pace takes no time, so that every tick is one of those below.
      if rng.below(2) == 0 {
        walk_in_no_time(edit journey, [Direction.east, :east, :east, :north, :south][rng.below(5)])
      }

      leader = journey.lead.leader
      tick_behind_leader(edit journey)
      expect journey.lead.leader == leader_after_look(leader, has_turns, journey, [])
    }

    leader = journey.lead.leader
    journey.act(:make_camp)
    left_out = journey.count().filter(tally => not tally.is_in_camp).map(tally => tally.name)
    journey.act(:break_camp)
    if journey.phase is :walking {
      expect journey.lead.leader == leader_after_look(leader, has_turns, journey, left_out)
    }
  })
}
