import ./herd { Activity, Condition }

// Dorje is at (7, 9), and the herder is so many paces east of him.
fn dorje_at(paces: Int, condition: Condition) -> (Herd, Spot) {
  var yaks = Herd.new(Spot { x: 8, y: 9 })
  yaks.edit_condition(:dorje, (edit it) => it = condition)
  (yaks, Spot { x: 7 + paces, y: 9 })
}

fn hindrance_of(activity: Activity, strength: herd.Strength, paces: Int) -> Hindrance? {
  (yaks, herder) = dorje_at(paces, Condition { activity, strength })
  hindrance(:dorje, yaks, herder)
}

test hindrance_of {
  :balking, 250, 15  => none
  :walking, 250, 16  => :too_far
  :standing, 249, 16 => :flagging
  :spent, 249, 16    => :lying_down
  :spent, 900, 1     => :lying_down
}

test "a calf can't be chosen" {
  (yaks, herder) = dorje_at(1, Condition {})
  name = each(Name.all)
  expect Pick.yak(name).is_open(yaks, herder) == (name is not :lulu | :puchu | :momo)
}

fn keeps_lead(activity: Activity, strength: herd.Strength, paces: Int, is_dawn: Bool) -> Bool {
  (yaks, herder) = dorje_at(paces, Condition { activity, strength })
  var lead = Lead { leader: :dorje }
  lead.review(yaks, herder, tick: if is_dawn { 0 } else { 1 })
  lead.leader is not none
}

test keeps_lead {
  :wading, 250, 40, false  => true
  :wading, 249, 1, false   => false
  :spent, 900, 1, false    => false
  :balking, 900, 15, false => true
  :balking, 900, 16, false => false
  :standing, 900, 6, true  => true
  :standing, 900, 7, true  => false
  :standing, 249, 1, true  => false
}

// The herd at the trailhead, with these strengths for Dorje, Karma, Norbu and Gyalo.
fn herd_with(strengths: [herd.Strength]) -> Herd {
  var yaks = Herd.new(Spot { x: 8, y: 9 })
  for i, strength in strengths {
    yaks.edit_condition(Name.all[i], (edit it) => it.strength = strength)
  }

  yaks
}

// Dorje is the nearest of the four to the herder, at so many paces, and Gyalo is two further.
fn in_turn(leader: Name?, strengths: List<herd.Strength>, paces: Int) -> Name? {
  var lead = Lead { leader, has_turns: true }
  lead.review(herd_with(strengths), Spot { x: 7 + paces, y: 9 }, tick: 1)
  expect lead.has_turns
  lead.leader
}

test in_turn {
  none, [500, 600, 600, 500], 1    => :karma
  none, [500, 500, 500, 900], 13   => :gyalo
  none, [500, 500, 501, 900], 14   => :norbu
  none, [249, 249, 249, 249], 1    => none
  none, [900, 900, 900, 900], 16   => none
  :norbu, [599, 599, 500, 599], 1  => :norbu
  :norbu, [599, 600, 500, 600], 1  => :karma
  :dorje, [249, 249, 249, 250], 1  => :gyalo
  :dorje, [249, 249, 249, 249], 1  => none
  :gyalo, [599, 900, 900, 500], 15 => :gyalo
  :gyalo, [600, 900, 900, 500], 15 => :dorje
}

test "turns begin with the strongest, whoever led before, and end at the next choice" {
  (yaks, herder) = (herd_with([500, 500, 501, 500]), Spot { x: 8, y: 9 })
  var lead = Lead { leader: each(:dorje, :ama) }
  lead.choose(:turns, yaks, herder)
  expect lead.leader == :norbu

  (pick, leader) = each<(Pick, Name?)>((:nobody, none), (:yak(:dorje), :dorje))
  lead.choose(pick, yaks, herder)
  lead.review(herd_with([500, 900]), herder, tick: 1)
  expect lead.leader == leader
}

test "a leader who was left out gives way at dawn, unless he's still the strongest" {
  // Dorje is in camp, and Karma a pace outside it.
  (strength, leader) = each((500, Name.dorje), (501, :karma))
  var lead = Lead { leader: :karma, has_turns: true }
  lead.review(herd_with([500, strength, 300, 300]), Spot { x: 13, y: 9 }, tick: 0)
  expect lead.leader == leader and (lead.handover is none) == (leader is :karma)
}
