// Whole crossings, played by two simple herders who use only the actions that a player has.
import extra/term_ui as ui
import ./app { App }
import ./grid { Direction, Spot }
import ./journey { Action, Journey }
import ./pass { Seed }
import ./remarks
import ./roster { Name }
import ./view

// A careful herder goes round drifts, tramples, fetches stragglers, camps at sites and sits out
// blizzards. A heedless
// one takes the shortest way until dark.
type Manner = careful | heedless

// What it costs to get from each spot to the goal, as this herder sees it.
fn costs_to(goal: Spot, journey: Journey, manner: Manner) -> List<Int?> {
  var costs = List.filled<Int?>(grid.area, none), frontier = Heap<(Int, grid.Index)>()
  frontier.push((0, goal.index()), (a, b) => a < b)
  while frontier.pop((a, b) => a < b) is some((cost, index)) {
    if costs[index] is not none { continue }
    costs[index] = cost
    spot = grid.spot_of(index)
    if spot == journey.herder { break }
    step = if manner is :careful { 4 + (journey.snow.at(spot).loose / 150).pow(2) } else { 1 }
    for direction in Direction.all {
      next = spot.toward(direction) else continue
      if not journey.pass.is_rock(next) {
        frontier.push((cost + step, next.index()), (a, b) => a < b)
      }
    }
  }

  costs
}

fn way_to(goal: Spot, journey: Journey, manner: Manner) -> List<Direction> {
  costs = costs_to(goal, journey, manner)
  var way = List<Direction>(), at = journey.herder
  while at != goal {
    options = Direction.all.filter_map(direction => {
      next = try at.toward(direction)
      (try costs[next.index()], direction, next)
    })

    (_, direction, next) = options.min_by(option => option.0) else panic("there's no way on")
    way.push(direction)
    at = next
  }

  way
}

// Acts, and then checks what has to hold at every moment of every crossing.
fn act(edit journey: Journey, action: Action) {
  journey.act(action)
  for (mother, calf) in [(Name.lhamo, Name.lulu), (:pema, :puchu), (:metok, :momo)] {
    (a, b) = (journey.herd.spot(mother), journey.herd.spot(calf))
    expect (a.x - b.x).abs() + (a.y - b.y).abs() <= 5
  }

  expect Name.all.all(name => not journey.pass.is_rock(journey.herd.spot(name)))
}

fn paces_behind(journey: Journey, name: Name) -> Int {
  journey.herd.spot(name).paces_to(journey.herder)
}

fn is_strung_out(journey: Journey) -> Bool {
  Name.all.any(name => paces_behind(journey, name) > 16)
}

// A yak that has stopped behind the end of the file.
fn straggler(journey: Journey) -> Name? {
  Name.all.first_where(name => {
    paces_behind(journey, name) > 15 and journey.herd.condition(name).activity is :balking
  })
}

fn tread(edit journey: Journey, direction: Direction) {
  act(edit journey, :walk(direction))
  while journey.snow.at(journey.herder).loose > 250 and not journey.is_dark() {
    act(edit journey, :stamp)
  }
}

fn lead_to(goal: Spot, edit journey: Journey) {
  while journey.herder != goal and not journey.is_dark() {
    for direction in way_to(goal, journey, :careful) {
      tread(edit journey, direction)
      for _ in 0..3 {
        if is_strung_out(journey) { act(edit journey, :wait) }
      }

      name = straggler(journey) else continue
      for back in way_to(journey.herd.spot(name), journey, :careful) { tread(edit journey, back) }
      break
    }
  }
}

const grass = Spot { x: 154, y: 9 }

fn walk_a_day(edit journey: Journey, manner: Manner) {
  if manner is :heedless {
    for direction in way_to(grass, journey, manner) { act(edit journey, :walk(direction)) }
    return
  }

  if journey.weather().sky is :blizzard and journey.ground() is not :open_snow { return }

  // A second site is within reach if the first one took well under half of the day.
  while journey.tick < 50 and journey.herder != grass {
    site = journey.pass.sites.first_where(site => site.spot.x > journey.herder.x + 2)
    lead_to(site?.spot else grass, edit journey)
  }
}

fn cross(seed: Seed, manner: Manner) -> Journey {
  var journey = Journey.new(seed)
  while journey.phase is :walking and journey.day <= 15 {
    walk_a_day(edit journey, manner)
    act(edit journey, :make_camp)
    act(edit journey, :break_camp)
  }

  journey
}

fn screen_of(journey: Journey) -> Text {
  var app = App { journey }, session = ui.Session.new((80, 24))
  session.render((edit provider) => with ui.View = edit provider { view.show(edit app) }).text()
}

test "a careful herder gets the whole herd across" {
  set_time_limit(120s)
  journey = cross(each(1, 2, 3, 38), :careful)
  expect journey.phase == :arrived and 4 <= journey.day <= 9
  expect screen_of(journey).contains("All twelve are over the pass in {journey.day} days")
  expect screen_of(journey).count("in camp") == 12
}

test "a heedless herder doesn't" {
  set_time_limit(120s)
  expect cross(each(1, 2, 3), :heedless).phase == :halted
}

test "a heedless herder is told what's going wrong behind them" {
  set_time_limit(120s)
  var journey = Journey.new(2), heard = ""
  while journey.phase is :walking {
    for direction in way_to(grass, journey, :heedless) {
      if journey.is_dark() { break }
      act(edit journey, :walk(direction))
      for remark in remarks.on(journey) { heard.add(remark.text) }
    }

    act(edit journey, :make_camp)
    act(edit journey, :break_camp)
  }

  for words in [
    "deepens the trail", "can't face", "turns back for", "is flagging", "lain down", "is stuck",
  ] {
    expect heard.contains(words)
  }
}
