import ./herd { Activity, Condition }

// Dorje is at (7, 9), and the herder is so many paces east of him.
fn dorje_at(paces: Int, condition: Condition) -> (Herd, Spot) {
  var yaks = Herd.new(Spot { x: 8, y: 9 })
  yaks.edit_condition(:dorje, (edit it) => it = condition)
  (yaks, Spot { x: 7 + paces, y: 9 })
}

fn hindrance_of(activity: Activity, strength: herd.Strength, paces: Int) -> Hindrance? {
  (yaks, herder) = dorje_at(paces, Condition { activity, strength })
  hindrance(:dorje, yaks, herder)
}

test hindrance_of {
  :balking, 250, 15  => none
  :walking, 250, 16  => :too_far
  :standing, 249, 16 => :flagging
  :spent, 249, 16    => :lying_down
  :spent, 900, 1     => :lying_down
}

test "a calf can't be chosen" {
  (yaks, herder) = dorje_at(1, Condition {})
  name = each(Name.all)
  expect Pick.yak(name).is_open(yaks, herder) == (name is not :lulu | :puchu | :momo)
}

fn keeps_lead(activity: Activity, strength: herd.Strength, paces: Int, is_dawn: Bool) -> Bool {
  (yaks, herder) = dorje_at(paces, Condition { activity, strength })
  var lead = Lead { leader: :dorje }
  lead.review(yaks, herder, is_dawn)
  lead.leader is not none
}

test keeps_lead {
  :wading, 250, 40, false  => true
  :wading, 249, 1, false   => false
  :spent, 900, 1, false    => false
  :balking, 900, 15, false => true
  :balking, 900, 16, false => false
  :standing, 900, 6, true  => true
  :standing, 900, 7, true  => false
  :standing, 249, 1, true  => false
}
