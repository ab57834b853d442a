// What "the least tiring route that it can see" means on the real pass. Only claims use this, and
// it's written apart from the code that it judges, so that one slip can't change both.
part of instinct

// A route keeps to spots that the yak can see, that aren't rock, and that are in earshot of its
// calf or its mother. It can always stay where it is.
spec fn is_open(spot: Spot, name: Name, yaks: Herd, scene: Scene) -> Bool {
  here = yaks.spot(name)
  if spot == here { return true }
  if kin_of(name) is some(kin) and spot.paces_to(yaks.spot(kin)) > herd.calling_distance {
    return false
  }

  max((spot.x - here.x).abs(), (spot.y - here.y).abs()) <= scene.guide.sight
    and not scene.pass.is_rock(spot)
}

// Whether the herder is there, or another yak that isn't on the move.
spec fn is_crowded(spot: Spot, name: Name, yaks: Herd, scene: Scene) -> Bool {
  spot == scene.guide.herder or any other in Name.all {
    other != name and yaks.spot(other) == spot and not yaks.condition(other).activity.is_moving
  }
}

spec fn effort_to_enter(spot: Spot, name: Name, yaks: Herd, scene: Scene) -> Int {
  centimeters = scene.snow.at(spot).loose / 10
  jostling = if is_crowded(spot, name, yaks, scene) { jostling_effort } else { 0 }
  roster.firm_effort + centimeters * centimeters / name.build.legs + jostling
}

// What the yak expects the rest of the way to cost, if it stops there.
spec fn effort_left(spot: Spot, name: Name, aim: Aim, yaks: Herd, scene: Scene) -> Int {
  paces = max(spot.paces_to(aim.target) - aim.comfort, 0)
  detour = if is_crowded(spot, name, yaks, scene) { 2 } else { 0 }
  (paces + detour) * resolve(name, yaks, scene.guide.call)
}

// Whether this is what the yak should make of a place, which is none if it's off the map.
spec fn is_fair(
  footing: Footing?,
  place: Spot?,
  name: Name,
  aim: Aim,
  yaks: Herd,
  scene: Scene,
) -> Bool {
  spot = place else return footing is none
  seen = footing else return not is_open(spot, name, yaks, scene)
  is_open(spot, name, yaks, scene)
    and seen.effort == effort_to_enter(spot, name, yaks, scene)
    and seen.remaining == effort_left(spot, name, aim, yaks, scene)
}

// Whether each square of an outlook is fair to the place that it stands for.
spec fn is_true_to_life(view: Outlook, name: Name, aim: Aim, yaks: Herd, scene: Scene) -> Bool {
  every square in 0..route.square_count {
    is_fair(view.squares[square], route.place_of(square, yaks.spot(name)), name, aim, yaks, scene)
  }
}
