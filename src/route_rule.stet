// What "the least tiring route that it can see" means on the real pass. Only claims use this, and
// it's written apart from the code that it judges, so that one slip can't change both.
part of instinct

// A route keeps to spots that the yak can see, and that aren't rock. All of a calf's are in earshot
// of its mother, and those next to a mother are in earshot of her calf. It can always stay where it
// is.
spec fn is_open(spot: Spot, name: Name, yaks: Herd, scene: Scene) -> Bool {
  here = yaks.spot(name)
  if spot == here { return true }
  if kin_of(name) is some(kin) and spot.paces_to(yaks.spot(kin)) > herd.calling_distance {
    if name is :lulu | :puchu | :momo or spot.paces_to(here) == 1 { return false }
  }

  max((spot.x - here.x).abs(), (spot.y - here.y).abs()) <= scene.guide.sight
    and not scene.pass.is_rock(spot)
}

// Whether the herder is there, or another yak that isn't on the move.
spec fn is_crowded(spot: Spot, name: Name, yaks: Herd, scene: Scene) -> Bool {
  spot == scene.guide.herder or any other in Name.all {
    other != name and yaks.spot(other) == spot and not yaks.condition(other).activity.is_moving
  }
}

spec fn effort_to_enter(spot: Spot, name: Name, yaks: Herd, scene: Scene) -> Int {
  centimeters = scene.snow.at(spot).loose / 10
  jostling = if is_crowded(spot, name, yaks, scene) { jostling_effort } else { 0 }
  roster.firm_effort + centimeters * centimeters / name.build.legs + jostling
}

// Whether a calf that's at `here` can see a spot next to both of these, which is easy for it: not
// rock, and with under 12 cm of loose snow.
spec fn has_easy_link(spot: Spot, target: Spot, here: Spot, scene: Scene) -> Bool {
  any direction in Direction.all {
    spot.toward(direction) is some(link)
      and link.paces_to(target) == 1
      and max((link.x - here.x).abs(), (link.y - here.y).abs()) <= scene.guide.sight
      and not scene.pass.is_rock(link)
      and scene.snow.at(link).loose < 120
  }
}

// For a calf, two paces with no easy link count as three.
spec fn true_paces_left(spot: Spot, name: Name, aim: Aim, yaks: Herd, scene: Scene) -> Int {
  paces = spot.paces_to(aim.target)
  is_cut_off = name is :lulu | :puchu | :momo
    and paces == 2
    and not has_easy_link(spot, aim.target, yaks.spot(name), scene)
  max((if is_cut_off { 3 } else { paces }) - aim.comfort, 0)
}

spec fn Aim.is_met_at(self, spot: Spot) -> Bool { spot.paces_to(@target) <= @comfort }

// What the yak expects the rest of the way to cost, if it stops there.
spec fn effort_left(spot: Spot, name: Name, aim: Aim, yaks: Herd, scene: Scene) -> Int {
  paces = true_paces_left(spot, name, aim, yaks, scene)
  detour = if is_crowded(spot, name, yaks, scene) { 2 } else { 0 }
  (paces + detour) * resolve(name, yaks, scene.guide.call)
}

// How tiring a route over the pass is, or none if the yak can't take it.
spec fn true_toil(
  from: Spot,
  steps: [Direction],
  name: Name,
  aim: Aim,
  yaks: Herd,
  scene: Scene,
) -> Int? {
  direction = steps.first() else return effort_left(from, name, aim, yaks, scene)
  next = try from.toward(direction)
  if not is_open(next, name, yaks, scene) { return none }
  effort_to_enter(next, name, yaks, scene) + try true_toil(next, steps[1..], name, aim, yaks, scene)
}

// Whether the yak can take this route, and none of any length is less tiring.
spec fn is_best_route(steps: [Direction], name: Name, aim: Aim, yaks: Herd, scene: Scene) -> Bool {
  here = yaks.spot(name)
  toil = true_toil(here, steps, name, aim, yaks, scene) else return false
  every other: List<Direction> {
    if true_toil(here, other, name, aim, yaks, scene) is some(rival) { toil <= rival }
  }
}

spec fn begins_best_route(
  direction: Direction,
  name: Name,
  aim: Aim,
  yaks: Herd,
  scene: Scene,
) -> Bool {
  any steps: List<Direction> {
    steps.first() == direction and is_best_route(steps, name, aim, yaks, scene)
  }
}

// Whether this is a mother whose calf has lain down, or is struggling along well behind her.
spec fn has_calf_in_trouble(name: Name, yaks: Herd) -> Bool {
  calf = kin_of(name) else return false
  activity = yaks.condition(calf).activity
  is_far = yaks.spot(name).paces_to(yaks.spot(calf)) >= 4
  calf.build is :calf and (activity is :spent or activity.is_moving and is_far)
}

// Where a mother is going when she turns back.
spec fn side_of(calf: Name, yaks: Herd) -> Aim { Aim { target: yaks.spot(calf), comfort: 1 } }

// Whether this is what the yak should make of a place, which is none if it's off the map.
spec fn is_fair(
  footing: Footing?,
  place: Spot?,
  name: Name,
  aim: Aim,
  yaks: Herd,
  scene: Scene,
) -> Bool {
  spot = place else return footing is none
  seen = footing else return not is_open(spot, name, yaks, scene)
  is_open(spot, name, yaks, scene)
    and seen.effort == effort_to_enter(spot, name, yaks, scene)
    and seen.remaining == effort_left(spot, name, aim, yaks, scene)
}

// Whether each square of an outlook is fair to the place that it stands for.
spec fn is_true_to_life(view: Outlook, name: Name, aim: Aim, yaks: Herd, scene: Scene) -> Bool {
  every square in 0..route.square_count {
    is_fair(view.squares[square], route.place_of(square, yaks.spot(name)), name, aim, yaks, scene)
  }
}

// Every route is just as tiring through a true outlook as it is over the pass.
proof fn outlook_tells_toil(view: Outlook, name: Name, aim: Aim, yaks: Herd, scene: Scene) {
  require is_true_to_life(view, name, aim, yaks, scene)
  claim every steps: List<Direction> {
    route.toil(view, route.middle, steps)
      == true_toil(yaks.spot(name), steps, name, aim, yaks, scene)
  } by {
    toils_agree(view, route.middle, yaks.spot(name), steps, name, aim, yaks, scene)
  }
}

proof fn toils_agree(
  view: Outlook,
  square: route.Square,
  spot: Spot,
  steps: [Direction],
  name: Name,
  aim: Aim,
  yaks: Herd,
  scene: Scene,
) {
  require is_true_to_life(view, name, aim, yaks, scene)
  require route.place_of(square, yaks.spot(name)) == spot and is_open(spot, name, yaks, scene)
  claim route.toil(view, square, steps) == true_toil(spot, steps, name, aim, yaks, scene)

  if steps.first() is some(direction) {
    if route.beside(square, direction) is some(next_square)
        and spot.toward(direction) is some(next)
        and is_open(next, name, yaks, scene) {
      toils_agree(view, next_square, next, steps[1..], name, aim, yaks, scene)
    }
  }
}
