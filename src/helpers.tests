// Small scenes for the tests of how the herd behaves, and a way to play with no terminal.
import extra/term_ui as ui
import ./app { App }
import ./games { keys_of }
import ./grid { Direction, Spot }
import ./herd { Herd }
import ./instinct { Call, Guide }
import ./journey { Journey, altered, stall }
import ./pass { Pass }
import ./roster { Name }
import ./route { Sight }
import ./snow { Millimeters, Snowfield }
import ./view
import ./walking

// The herd in its usual rows, with Dorje at (7, 9) and the last two at (2, 9) and (2, 8).
pub data Valley { pass: Pass, snow: Snowfield, yaks: Herd, leader: Name? = none }

// A place for the herder, 13 paces east of Dorje.
pub const ahead = Spot { x: 20, y: 9 }

// There are no rocks in the first twelve columns.
pub fn Valley.new(depth_at: fn(Spot) -> Millimeters) -> Valley {
  Valley { pass: pass.generate(1).0, snow: Snowfield.new(depth_at), yaks: Herd.new(pass.trailhead) }
}

pub fn Valley.run(edit self, ticks: Int, herder: Spot, call: Call = :follow, sight: Sight = 5) {
  guide = Guide { herder, footprints: [], call, sight, leader: @leader }
  for _ in 0..ticks { walking.advance(edit @yaks, edit @snow, @pass, guide) }
}

pub fn Valley.set_strength(edit self, name: Name, strength: herd.Strength) {
  @yaks.edit_condition(name, (edit it) => it.strength = strength)
}

pub fn Valley.strength_spent(self, name: Name) -> Int { 850 - @yaks.condition(name).strength }

// Dorje is at (7, 9), on a clear lane, and has been a pace east and back so many times. The herder
// is four paces ahead of him.
pub fn after_pacing(rounds: Size) -> Journey {
  var yaks = Herd.new(pass.trailhead)
  for _ in 0..rounds {
    for direction in [Direction.east, :west] { _ = yaks.step(:dorje, direction) }
  }

  // The others are kept busy, since their tracks would hearten him too.
  for name in Name.all[1..] { yaks.edit_condition(name, (edit it) => it.busy_ticks = 99) }

  lane = Snowfield.new(spot => if spot.y == 9 { 0 } else { 2000 })
  var journey = altered(Journey.new(1), herder: Spot { x: 11, y: 9 }, herd: yaks, snow: lane)
  journey.act(:wait)
  expect journey.herd.spot(:dorje).x == 7 and journey.herd.condition(:dorje).activity == :balking
  journey
}

// Nobody can come in to a tent here, since they're all busy wading. They stand in two rows behind
// `start`.
pub fn stalled_before(tent: Spot, start: Spot = pass.trailhead) -> Journey {
  var journey = altered(Journey.new(1), herder: tent, herd: Herd.new(start))
  for name in Name.all { stall(edit journey, name) }
  journey
}

// Types the keys into the app, and returns the text on the screen.
pub fn play(edit app: App, keys: Str, size: (Int, Int) = (80, 24)) -> Text {
  var session = ui.Session.new(size)
  session.send_keys(keys, uses_alt: false)
  session.render((edit provider) => with ui.View = edit provider { view.show(edit app) }).text()
}

// The same, for a copy of the app.
pub fn screen_after(take app: App, keys: Str) -> Text { play(edit app, keys) }

// A new crossing of this pass, after any written game.
pub fn new_game(seed: pass.Seed, game: Str = "") -> App {
  var app = App { journey: Journey.new(seed) }
  _ = play(edit app, keys_of(game))
  app
}

// Makes camp with no fetch, and passes the night.
pub fn spend_night(edit journey: Journey) {
  journey.act(:make_camp)
  journey.act(:break_camp)
}

// How far a yak is from the herder.
pub fn paces_behind(journey: Journey, name: Name) -> Int {
  journey.herd.spot(name).paces_to(journey.herder)
}

// A yak's line of the evening count.
pub fn line_of(name: Name, count: Str) -> Text {
  count.lines().first_where(line => line.contains(name.title)) else panic("{count}")
}

// The dialog's text on one line. It expects the whole box to be on the screen, with nothing cut.
pub fn dialog_of(app: App) -> Text {
  screen = screen_after(app, "")
  expect screen.contains("╭") and screen.contains("╯")
  rows = screen.lines().filter_map(line => line.split_text("│").get(1))
  text = rows.join(" ").words().list().join(" ")
  expect not text.contains("…")
  text
}

// The yaks that the screen marks as leading.
pub fn marked(screen: Str) -> List<Name> {
  Name.all.filter(name => screen.contains(">{name.title}"))
}

pub fn expect_line(count: Str, name: Name, whereabouts: Str, now: Int, by_morning: Int) {
  line = line_of(name, count)
  expect line.contains("{whereabouts}  ")
  expect line.ends_with(" {now}%, and {by_morning}% by morning")
}
