// Whole crossings, played by two simple herders who use only the actions that a player has.
import ./app { App }
import ./grid { Direction, Spot }
import ./helpers { paces_behind, screen_after }
import ./journey { Action, Journey }
import ./lead { Pick }
import ./pass { Seed }
import ./remarks
import ./roster { Name }
import ./snow { Millimeters }

// A careful herder goes round drifts, tramples, goes back for stragglers, and camps at sites, where
// they sit out blizzards and rest a worn herd. A heedless one takes the shortest way until dark.
type Manner = careful | heedless

// What it costs to get from each spot to the goal, as this herder sees it.
fn costs_to(goal: Spot, journey: Journey, manner: Manner) -> List<Int?> {
  var costs = List.filled<Int?>(grid.area, none), frontier = Heap<(Int, grid.Index)>()
  frontier.push((0, goal.index()), (a, b) => a < b)
  while frontier.pop((a, b) => a < b) is some((cost, index)) {
    if costs[index] is not none { continue }
    costs[index] = cost
    spot = grid.spot_of(index)
    if spot == journey.herder { break }
    step = if manner is :careful { 4 + (journey.snow.at(spot).loose / 150).pow(2) } else { 1 }
    for direction in Direction.all {
      next = spot.toward(direction) else continue
      if not journey.pass.is_rock(next) {
        frontier.push((cost + step, next.index()), (a, b) => a < b)
      }
    }
  }

  costs
}

fn way_to(goal: Spot, journey: Journey, manner: Manner) -> List<Direction> {
  costs = costs_to(goal, journey, manner)
  var way = List<Direction>(), at = journey.herder
  while at != goal {
    options = Direction.all.filter_map(direction => {
      next = try at.toward(direction)
      (try costs[next.index()], direction, next)
    })

    (_, direction, next) = options.min_by(option => option.0) else panic("there's no way on")
    way.push(direction)
    at = next
  }

  way
}

// Acts, and then checks what has to hold at every moment of every crossing.
pub fn act_and_check(edit journey: Journey, action: Action) {
  journey.act(action)
  for (mother, calf) in [(Name.lhamo, Name.lulu), (:pema, :puchu), (:metok, :momo)] {
    (a, b) = (journey.herd.spot(mother), journey.herd.spot(calf))
    expect (a.x - b.x).abs() + (a.y - b.y).abs() <= 5
  }

  expect Name.all.all(name => not journey.pass.is_rock(journey.herd.spot(name)))
}

fn is_strung_out(journey: Journey) -> Bool {
  Name.all.any(name => paces_behind(journey, name) > 16)
}

// A yak that has stopped behind the end of the file.
fn straggler(journey: Journey) -> Name? {
  Name.all.first_where(name => {
    paces_behind(journey, name) > 15 and journey.herd.condition(name).activity is :balking
  })
}

fn tread(edit journey: Journey, direction: Direction, depth: Millimeters) {
  act_and_check(edit journey, :walk(direction))
  while journey.snow.at(journey.herder).loose > depth and not journey.is_dark() {
    act_and_check(edit journey, :stamp)
  }
}

fn go_back_for(name: Name, edit journey: Journey, depth: Millimeters) {
  for back in way_to(journey.herd.spot(name), journey, :careful) {
    tread(edit journey, back, depth)
  }
}

fn lead_to(goal: Spot, edit journey: Journey, depth: Millimeters) {
  while journey.herder != goal and not journey.is_dark() {
    for direction in way_to(goal, journey, :careful) {
      tread(edit journey, direction, depth)
      for _ in 0..3 {
        if is_strung_out(journey) { act_and_check(edit journey, :wait) }
      }

      name = straggler(journey) else continue
      go_back_for(name, edit journey, depth)
      break
    }
  }
}

const grass = Spot { x: 154, y: 9 }

fn walk_a_day(edit journey: Journey, manner: Manner) {
  if manner is :heedless {
    for direction in way_to(grass, journey, manner) {
      act_and_check(edit journey, :walk(direction))
    }

    return
  }

  follow_plan(careful_plan(journey), edit journey)
}

// A herder's plan for a day: to rest, or to press on and stamp the track down to this depth.
type Plan = rest | press_on(depth: Millimeters)

// Those who won't reach a camp here, as the game says before the herder decides.
fn strays(journey: Journey) -> List<Name> {
  var evening = copy journey
  evening.act(:make_camp)
  evening.count().filter(tally => not tally.is_in_camp).map(tally => tally.name)
}

fn careful_plan(journey: Journey) -> Plan {
  is_worn = Name.all.any(name => journey.herd.condition(name).strength < 650)
  wants_rest = is_worn or journey.weather().sky is :blizzard
  can_rest = journey.ground() is not :open_snow and strays(journey).is_empty()
  if wants_rest and can_rest { :rest } else { :press_on(250) }
}

fn follow_plan(plan: Plan, edit journey: Journey) {
  :press_on(depth) = plan else return

  // A second site is within reach if the first one took well under half of a fair day.
  latest_start = if journey.weather().sky is :gale | :snowing | :blizzard { 30 } else { 50 }
  while journey.tick < latest_start and journey.herder != grass {
    site = journey.pass.sites.first_where(site => site.spot.x > journey.herder.x + 2)
    lead_to(site?.spot else grass, edit journey, depth)
  }

  tent = journey.herder
  while journey.tick < 80 and strays(journey).first() is some(name) {
    go_back_for(name, edit journey, depth)
    lead_to(tent, edit journey, depth)
    act_and_check(edit journey, :wait)
  }
}

const longest_crossing = 30

fn cross(seed: Seed, manner: Manner, pick: Pick? = none) -> Journey {
  var journey = Journey.new(seed)
  if pick is some(chosen) { act_and_check(edit journey, :choose(chosen)) }
  while journey.phase is :walking and journey.day <= longest_crossing {
    walk_a_day(edit journey, manner)
    act_and_check(edit journey, :make_camp)
    act_and_check(edit journey, :break_camp)
  }

  journey
}

// Looks for a way across that departs from the careful herder's plan on at most so many days.
fn can_cross(journey: Journey, departures: Size) -> Bool {
  if journey.phase is not :walking or journey.day > longest_crossing {
    return journey.phase is :arrived
  }

  usual = careful_plan(journey)
  if can_cross(next_morning(journey, usual), departures) { return true }
  departures > 0 and [Plan.rest, :press_on(250), :press_on(350), :press_on(180)].any(plan => {
    plan != usual and can_cross(next_morning(journey, plan), departures - 1)
  })
}

fn next_morning(take journey: Journey, plan: Plan) -> Journey {
  follow_plan(plan, edit journey)
  act_and_check(edit journey, :make_camp)
  act_and_check(edit journey, :break_camp)
  journey
}

test "a careful herder gets the whole herd across" {
  set_time_limit(120s)
  journey = cross(each(1, 2, 3, 38), :careful)
  expect journey.phase == :arrived and 4 <= journey.day <= 9

  count = screen_after(App { journey }, "")
  expect count.contains("All twelve are over the pass in {journey.day} days")
  expect count.count("in camp") == 12
}

test "a careful herder gets them across with a leader too" {
  set_time_limit(120s)
  expect cross(each(1, 2, 3), :careful, each(Pick.turns, :yak(:gyalo), :yak(:lhamo))).phase
    == :arrived
}

test "five hard passes can be crossed with another plan on one day at most" {
  set_time_limit(120s)
  expect can_cross(Journey.new(each(89, 129, 166, 187, 296)), departures: 1)
}

test "three very hard passes can be crossed with another plan on two days at most" {
  set_time_limit(120s)

  // Of the first 20,000 passes, only 13686 needs both days.
  expect can_cross(Journey.new(each(13686, 8519, 9077)), departures: 2)
}

test "a pass that's picked at random can be crossed" (seed: Seed) {
  set_time_limit(120s)
  start = Journey.new(seed)
  expect can_cross(start, departures: 1) or can_cross(start, departures: 2)
}

test "the search finds no way across for a herd that has none" {
  set_time_limit(120s)
  var journey = Journey.new(1)
  while journey.count().all(tally => journey.strength_by_morning(tally) > 0) {
    journey = next_morning(journey, :rest)
  }

  while not journey.is_dark() { act_and_check(edit journey, :wait) }
  expect journey.phase == :walking and not can_cross(journey, departures: 1)
}

test "a heedless herder doesn't get across" {
  set_time_limit(120s)
  expect cross(each(1, 2, 3), :heedless).phase == :halted
}

test "a heedless herder is told what's going wrong behind them" {
  set_time_limit(120s)
  var journey = Journey.new(2), heard = ""
  while journey.phase is :walking {
    for direction in way_to(grass, journey, :heedless) {
      if journey.is_dark() { break }
      act_and_check(edit journey, :walk(direction))
      for remark in remarks.on(journey) { heard.add(remark.text()) }
    }

    act_and_check(edit journey, :make_camp)
    act_and_check(edit journey, :break_camp)
  }

  for words in [
    "deepens the trail", "can't face", "turns back for", "is flagging", "lain down", "is stuck",
  ] {
    expect heard.contains(words)
  }
}

// Takes so many paces of the shortest way on each day, and stops short of the last day's camp.
pub fn march(seed: Seed, paces_by_day: [Size]) -> Journey {
  var journey = Journey.new(seed)
  for done, paces in paces_by_day {
    if done > 0 { journey = next_morning(journey, :rest) }
    way = way_to(grass, journey, :heedless)
    for direction in way.first_items(paces) { act_and_check(edit journey, :walk(direction)) }
  }

  journey
}
