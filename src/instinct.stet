// What a yak makes of its surroundings: where it wants to be, and how it would get there.
part route_rule

import ./camp
import ./grid { Direction, Spot }
import ./herd { Herd }
import ./pass { Pass }
import ./roster { Name, kin_of }
import ./route { Footing, Outlook, Sight }
import ./snow { Millimeters, Snowfield }

// Even a yak with little strength will spend this much effort to get a pace nearer.
const least_resolve = 14

// The extra effort of shouldering past someone who's standing in the way.
const jostling_effort = 6

// A calf is content this near to its mother, if it has an easy way to her.
const at_heel = 2

// A way is easy for a calf if it has less loose snow than this.
const heavy_for_a_calf: Millimeters = 120

// A yak that's called into camp comes this near.
const gathered = 3

// A mother waits for a calf that's this far behind.
const lagging_distance = 4

// What the herder is asking of the herd.
pub type Call = follow | stay | gather

// Who the herd is following, and how far it can see. `footprints` are today's, oldest first.
pub data Guide { herder: Spot, footprints: [Spot], call: Call, sight: Sight, leader: Name? = none }

// Whether the tent is up, and a yak at that spot is in camp.
pub fn Guide.has_camp_around(self, yak: Spot) -> Bool {
  @call is :gather and camp.is_in_camp(yak, @herder)
}

// All that a yak goes by, apart from the rest of the herd.
pub data Scene { pass: read Pass, snow: read Snowfield, guide: Guide }

// A yak wants to be within `comfort` paces of `target`.
data Aim { target: Spot, comfort: Size }

pub type Choice =
  | stand
  | step(Direction)
  // It isn't where it wants to be, but no route is worth the effort.
  | balk
  // These two are a mother's.
  | wait_for_calf
  | turn_back(Direction)

pub fn choose(name: Name, yaks: Herd, scene: Scene) -> Choice {
  // No yak ever sets out to leave the map, or its calf or mother's hearing.
  claim if result is :step(direction) | :turn_back(direction) { yaks.may_step(name, direction) }

  // Every step begins a least tiring route: to where it wants to be, or else back to her calf.
  claim if result is :step(direction) {
    begins_best_route(direction, name, aim_of(name, yaks, scene), yaks, scene)
  }

  claim if result is :turn_back(direction) {
    kin_of(name) is some(calf)
      and begins_best_route(direction, name, side_of(calf, yaks), yaks, scene)
  }

  // It holds back only if it has arrived, if every route is worse than staying, or for her calf.
  claim if result is :stand { aim_of(name, yaks, scene).is_met_at(yaks.spot(name)) }
  claim if result is :balk {
    is_best_route([], name, aim_of(name, yaks, scene), yaks, scene)
  }

  claim if result is :wait_for_calf { has_calf_in_trouble(name, yaks) }

  // A mother never presses on while her calf is in trouble.
  claim if has_calf_in_trouble(name, yaks) { result is :wait_for_calf | :turn_back(_) }

  // She goes back for a calf that has stopped, unless she's beside it or no route to it beats
  // staying put.
  claim if kin_of(name) is some(calf)
      and calf.build is :calf
      and yaks.condition(calf).activity is :balking | :spent
      and result is not :turn_back(_) {
    yaks.spot(name).paces_to(yaks.spot(calf)) <= 1
      or is_best_route([], name, side_of(calf, yaks), yaks, scene)
  }

  // A calf never settles for the night outside a camp that its mother is in.
  claim if name.build is :calf
      and kin_of(name) is some(mother)
      and scene.guide.call is :gather
      and result is :stand {
    camp.is_by_the_tent(yaks.spot(name), scene.guide.herder)
      or not camp.is_by_the_tent(yaks.spot(mother), scene.guide.herder)
  }

  // Nor, until the tent is up, is it content with a rock or heavy snow between the two.
  claim if name.build is :calf
      and kin_of(name) is some(mother)
      and scene.guide.call is not :gather
      and result is :stand {
    yaks.spot(name).paces_to(yaks.spot(mother)) <= 1
      or has_easy_link(yaks.spot(name), yaks.spot(mother), yaks.spot(name), scene)
  }

  // However tiring the snow is, it never walks onto a rock.
  claim if result is :step(direction) | :turn_back(direction) {
    yaks.spot(name).toward(direction) is some(next) and not scene.pass.is_rock(next)
  }

  if name.build is not :calf and kin_of(name) is some(calf) {
    if mind_calf(name, calf, yaks, scene) is some(choice) { return choice }
  }

  pursue(name, aim_of(name, yaks, scene), yaks, scene)
}

// Where a yak wants to be, unless she's turning back for her calf.
fn aim_of(name: Name, yaks: Herd, scene: Scene) -> Aim {
  if name.build is :calf and kin_of(name) is some(mother) {
    return calf_aim(yaks.spot(mother), scene)
  }

  match scene.guide.call {
    :follow => herder_aim(name, yaks, scene.guide, place_in_file(name, yaks, scene.guide))
    :gather => herder_aim(name, yaks, scene.guide, gathered)
    :stay => Aim { target: yaks.spot(name), comfort: 0 }
  }
}

fn beside(calf: Name, yaks: Herd) -> Aim { Aim { target: yaks.spot(calf), comfort: 1 } }

// A yak that has fallen behind, and can't see the herder, makes for the newest footprint that it
// can see. If there's none, it goes by the herder's voice.
fn herder_aim(name: Name, yaks: Herd, guide: Guide, comfort: Size) -> Aim {
  here = yaks.spot(name)
  if here.paces_to(guide.herder) > comfort and not can_see(here, guide.herder, guide.sight) {
    newest = guide.footprints.last_where(print => can_see(here, print, guide.sight))
    if newest is some(target) { return Aim { target, comfort: 0 } }
  }

  Aim { target: guide.herder, comfort }
}

fn can_see(from: Spot, spot: Spot, sight: Sight) -> Bool {
  (spot.x - from.x).abs() <= sight and (spot.y - from.y).abs() <= sight
}

// A calf follows its mother and not the herder, until she has reached camp.
fn calf_aim(mother: Spot, scene: Scene) -> Aim {
  if scene.guide.has_camp_around(mother) {
    Aim { target: scene.guide.herder, comfort: gathered }
  } else {
    Aim { target: mother, comfort: at_heel }
  }
}

fn pursue(name: Name, aim: Aim, yaks: Herd, scene: Scene) -> Choice {
  claim result is not :turn_back(_)
  claim if result is :step(direction) { yaks.may_step(name, direction) }
  claim if result is :step(direction) { begins_best_route(direction, name, aim, yaks, scene) }
  claim if result is :stand {
    true_paces_left(yaks.spot(name), name, aim, yaks, scene) == 0
  }

  claim if result is :balk { is_best_route([], name, aim, yaks, scene) }

  here = yaks.spot(name)
  is_content = paces_left(here, name, aim, yaks, scene) == 0
  if is_content and not is_taken(here, name, yaks, scene) { return :stand }

  view = outlook(name, aim, yaks, scene)
  steps = route.least_tiring(view)

  // The best route through the outlook is the best over the pass, since their toils are the same.
  proof outlook_tells_toil(view, name, aim, yaks, scene)
  if steps.first() is some(direction) { return :step(direction) }

  if is_content { :stand } else { :balk }
}

// A mother waits for a calf that's slow, and goes all the way back to one that has stopped.
// Returns none if she's free to follow the herder.
fn mind_calf(mother: Name, calf: Name, yaks: Herd, scene: Scene) -> Choice? {
  gap = yaks.spot(mother).paces_to(yaks.spot(calf))
  calf_activity = yaks.condition(calf).activity
  is_on_her_way = yaks.condition(mother).activity is :turning_back and gap > 1
  if calf_activity is :balking | :spent or is_on_her_way {
    beside_calf = beside(calf, yaks)
    if pursue(mother, beside_calf, yaks, scene) is :step(direction) { return :turn_back(direction) }
  }

  // If she can't get any nearer to a calf that balks, she may yet lead it round another way.
  is_lagging = calf_activity.is_moving and gap >= lagging_distance
  if calf_activity is :spent or is_lagging { :wait_for_calf } else { none }
}

// The herd from its front to its back, as it stands.
pub fn file_order(yaks: Herd, herder: Spot) -> List<Name> {
  Name.all.sorted_by(name => yaks.spot(name).paces_to(herder))
}

// Each yak leaves a pace for every one that's ahead of it. Otherwise those at the back would break
// fresh snow just to crowd around the herder. A leader has the first place, wherever it stands.
fn place_in_file(name: Name, yaks: Herd, guide: Guide) -> Size {
  if guide.leader == name { return 1 }
  followers = file_order(yaks, guide.herder).filter(other => guide.leader != other)
  first_place = if guide.leader is none { 1 } else { 2 }
  first_place + (followers.find(name) else panic("every yak is in the file"))
}

// How much effort a yak thinks that each pace nearer to its aim is worth. It falls as the yak
// tires, which leaves the hard going to whoever is fresher. It doubles once the tent is up.
fn resolve(name: Name, yaks: Herd, call: Call) -> Int {
  usual = least_resolve + name.build.boldness * yaks.condition(name).strength / herd.full_strength
  if call is :gather { 2 * usual } else { usual }
}

// Whether someone else is there, and isn't about to move on.
fn is_taken(spot: Spot, name: Name, yaks: Herd, scene: Scene) -> Bool {
  spot == scene.guide.herder or Name.all.any(other => {
    other != name and yaks.spot(other) == spot and not yaks.condition(other).activity.is_moving
  })
}

// How far a yak would still have to go from a spot. A calf that's cut off from its mother isn't at
// heel, or it would keep level with her on the wrong side of a rock, and into a dead end.
fn paces_left(spot: Spot, name: Name, aim: Aim, yaks: Herd, scene: Scene) -> Int {
  claim result == true_paces_left(spot, name, aim, yaks, scene)

  paces = spot.paces_to(aim.target)
  is_cut_off = name.build is :calf and paces == at_heel and not Direction.all.any(direction => {
    spot.toward(direction) is some(between)
      and between.paces_to(aim.target) < paces
      and can_see(yaks.spot(name), between, scene.guide.sight)
      and not scene.pass.is_rock(between)
      and scene.snow.at(between).loose < heavy_for_a_calf
  })

  max(paces + (if is_cut_off { 1 } else { 0 }) - aim.comfort, 0)
}

// A calf's whole route keeps in earshot of its mother. She counts on it to follow her, so only her
// next step has to, or she'd never see the way round anything that's wider than earshot.
fn is_too_far_from_kin(spot: Spot, name: Name, yaks: Herd) -> Bool {
  is_bound = name.build is :calf or spot.paces_to(yaks.spot(name)) == 1
  is_bound and not yaks.is_in_earshot(name, spot)
}

fn outlook(name: Name, aim: Aim, yaks: Herd, scene: Scene) -> Outlook {
  claim every direction: Direction {
    result.next_to_yak(direction) is none or yaks.may_step(name, direction)
  }

  claim is_true_to_life(result, name, aim, yaks, scene)

  here = yaks.spot(name)
  pace_worth = resolve(name, yaks, scene.guide.call)
  Outlook.new((east, south) => {
    spot = try grid.spot_at(here.x + east, here.y + south)
    if not can_see(here, spot, scene.guide.sight) { return none }
    if spot != here and (scene.pass.is_rock(spot) or is_too_far_from_kin(spot, name, yaks)) {
      return none
    }

    effort = name.build.effort(scene.snow.at(spot).loose)
    paces = paces_left(spot, name, aim, yaks, scene)
    if is_taken(spot, name, yaks, scene) {
      // Sharing a spot is as bad as being two paces further off.
      Footing { effort: effort + jostling_effort, remaining: (paces + 2) * pace_worth }
    } else {
      Footing { effort, remaining: paces * pace_worth }
    }
  })
}
