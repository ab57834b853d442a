// What stops a yak from pacing to and fro.
//
// A yak chooses each step anew, from a view that shifts as it moves, so it can be led round a loop
// until it's spent. The herd keeps three counts, and a yak balks at a step that's over the limit of
// any of them. Each catches a loop that gets past those before it.
//
// 1. Tries: how often it has taken one step from one spot. This stops a loop soonest. New tracks
//    may open a way, so the count is cleared when the herder takes a pace, or any yak takes a step
//    for the first time, within five paces. That's called taking heart.
// 2. Visits: how often it has entered one spot. A herd that's going by would keep clearing its
//    tries, so this is cleared only when the herder walks toward it, within five paces.
// 3. Steps back: how often it has stepped onto any spot that it has left. A loop that wanders over
//    many spots can stay under the other two limits for hours, so this is one total for them all.
//    It's for a herder who stays put, so any pace of theirs clears it, however far off.
//
// A call, a choice of who leads, making camp and dawn each clear all three, for every yak. The
// herder's pace clears nothing if it's onto a spot that already has four of today's footprints.
part of herd

data Limits { tries: Int, visits: Int, steps_back: Int }

const usual_limits = Limits { tries: 2, visits: 8, steps_back: 6 }

// A mother can still turn back once she has given up leading on, so that she ends up by her calf.
// One more try and visit cover her whole way back, since each step and spot has its own count.
// Steps back are one total, which every pace of that way adds to, so she has two more of those.
const limits_when_turning_back = Limits { tries: 3, visits: 9, steps_back: 8 }

// A yak heeds what happens within this many paces of it.
const heeding_distance = 5

data Stride { name: Name, from: Spot, direction: Direction }

// A yak, and a spot where it has stood.
data Hoofprint { name: Name, spot: Spot }

// Whether this step, which leads to `next`, would take the yak over any of the three limits.
pub fn Herd.is_futile(self, name: Name, direction: Direction, next: Spot, gait: Activity) -> Bool {
  limits = if gait is :turning_back { limits_when_turning_back } else { usual_limits }
  @times_tried(name, direction) >= limits.tries
    or @times_entered(name, next) >= limits.visits
    or @has_vacated(name, next) and @times_stepped_back(name) >= limits.steps_back
}

// How often a yak has stepped this way from where it is, since it last took heart or started
// afresh.
pub fn Herd.times_tried(self, name: Name, direction: Direction) -> Int {
  @tries.get(Stride { name, from: @spot(name), direction }) else 0
}

// How often a yak has entered a spot, since the herder last walked up to it, or since the last
// call, choice of leader, camp or dawn.
pub fn Herd.times_entered(self, name: Name, spot: Spot) -> Int {
  @visits.get(Hoofprint { name, spot }) else 0
}

// Whether a yak has left a spot, since the herder's last pace that the herd heeded, or since the
// last call, choice of leader, camp or dawn.
pub fn Herd.has_vacated(self, name: Name, spot: Spot) -> Bool {
  @vacated.has(Hoofprint { name, spot })
}

// How often, in that same time, it has stepped onto a spot that it had vacated.
pub fn Herd.times_stepped_back(self, name: Name) -> Int { @steps_back.get(name) else 0 }

// Adds a step to all three counts, before the yak has moved.
fn Herd.count_step(edit self, stride: Stride, next: Spot) {
  if not @tries.has(stride) { @hearten_near(stride.from) }
  @tries.increment(stride)

  name = stride.name
  @visits.get_or_insert(Hoofprint { name, spot: next }, 0) += 1
  if @has_vacated(name, next) { @steps_back.get_or_insert(name, 0) += 1 }
  @vacated.add(Hoofprint { name, spot: stride.from })
}

// Clears what a pace of the herder's clears.
pub fn Herd.heed_herder(edit self, from: Spot, to: Spot) {
  // Leading on, or walking further off, clears no yak's visits. Coming back for one always does.
  claim every name: Name, spot: Spot {
    paces = @spot(name).paces_to(to)
    is_approached = paces <= 5 and paces < @spot(name).paces_to(from)
    @times_entered(name, spot)
      == if is_approached { 0 } else { (old self).times_entered(name, spot) }
  }

  @hearten_near(to)
  @forget_steps_back()
  @visits.retain((visit, _) => {
    yak = @spots[Int(visit.name)]
    yak.paces_to(to) > heeding_distance or yak.paces_to(to) >= yak.paces_to(from)
  })
}

// Clears all three counts, for every yak.
pub fn Herd.start_afresh(edit self) {
  @tries.clear()
  @visits.clear()
  @forget_steps_back()
}

// Clears the tries of the yaks around new tracks. Each step stays on record at zero, so that taking
// it again doesn't count as new tracks.
fn Herd.hearten_near(edit self, tracks: Spot) {
  for stride, edit times in @tries {
    if @spots[Int(stride.name)].paces_to(tracks) <= heeding_distance { times = 0 }
  }
}

fn Herd.forget_steps_back(edit self) {
  @vacated.clear()
  @steps_back.clear()
}

// For claims: whether neither of those two counts has been cleared since the earlier moment.
pub spec fn Herd.keeps_visits_and_steps_back_of(self, earlier: Herd) -> Bool {
  every name: Name, spot: Spot {
    @times_entered(name, spot) >= earlier.times_entered(name, spot)
      and (@has_vacated(name, spot) or not earlier.has_vacated(name, spot))
      and @times_stepped_back(name) >= earlier.times_stepped_back(name)
  }
}
