// Draws the part of the pass that's around the herder.
import splitmix
import extra/tui { Run }
import ./grid { Spot }
import ./herd_view
import ./journey { Journey }
import ./pass { Shelter }
import ./roster { Name }

// A spot is two columns wide, which makes it about square.
const spot_columns = 2

// Grass shows through snow that's thinner than this.
const thin_snow = 150

// How a spot is drawn. Colors are from the terminal's 256, and the marks alone are enough to play.
data Tile { marks: Text, ink: u8, paper: u8 }

fn Tile.style(self) -> tui.Style {
  tui.Style { color: :numbered(@ink), background: :numbered(@paper) }
}

const herder_tile = Tile { marks: "@@", ink: 231, paper: 160 }
const rock_tile = Tile { marks: `/\`, ink: 248, paper: 240 }
const ripple_tile = Tile { marks: "~ ", ink: 110, paper: 231 }
const snowflake_tile = Tile { marks: " *", ink: 153, paper: 231 }

fn yak_tile(name: Name) -> Tile {
  (ink, paper) = herd_view.coat(name.build)
  Tile { marks: herd_view.badge(name), ink, paper }
}

// A number below `count` that looks random, but is always the same for one spot.
fn scatter(spot: Spot, count: Size) -> Int { Int(splitmix.mix(u64(spot.index())) % u64(count)) }

fn pick(marks: [Str], spot: Spot) -> Text { marks[scatter(spot, marks.size)] }

const flag_tile = Tile { marks: "|>", ink: 160, paper: 223 }

table shelter_tile(shelter: Shelter) -> Tile {
  :corral   => Tile { marks: "==", ink: 137, paper: 223 }
  :meadow   => Tile { marks: `""`, ink: 64, paper: 193 }
  :overhang => Tile { marks: "^^", ink: 60, paper: 146 }
}

fn pasture_tile(spot: Spot) -> Tile {
  marks = pick([`" `, ` "`, `""`, `, `, `* `], spot)
  Tile { marks, ink: if marks == "* " { 227 } else { 28 }, paper: 113 }
}

fn thin_snow_tile(spot: Spot) -> Tile {
  Tile { marks: pick([", ", " '", " ,", "  "], spot), ink: 101, paper: 255 }
}

// A track fades into the snow around it as it fills.
table track_tile(loose: Int) -> Tile {
  0..=119   => Tile { marks: "··", ink: 94, paper: 180 }
  120..=249 => Tile { marks: "::", ink: 95, paper: 187 }
  250..=449 => Tile { marks: "░░", ink: 144, paper: 230 }
  else      => Tile { marks: "▒▒", ink: 144, paper: 230 }
}

// Probed snow shows its depth, in tens of centimeters.
fn probed_tile(loose: Int) -> Tile {
  marks = "{loose / 100}".pad_start(spot_columns)
  match loose {
    0..=399 => Tile { marks, ink: 67, paper: 195 }
    400..=699 => Tile { marks, ink: 25, paper: 153 }
    700..=999 => Tile { marks, ink: 17, paper: 111 }
    else => Tile { marks, ink: 231, paper: 26 }
  }
}

// Ripples hint at a drift, but they can mislead either way.
fn untested_tile(spot: Spot, loose: Int) -> Tile {
  is_rippled = loose > 400 + scatter(spot, 900)
  if is_rippled { ripple_tile } else { Tile { ..ripple_tile, marks: "  " } }
}

// Falling snow blows along with the wind, and hides the ripples.
fn has_snowflake(journey: Journey, spot: Spot) -> Bool {
  today = journey.weather()
  source = Spot {
    x: (spot.x - today.wind.dx * journey.tick).floor_mod(grid.width),
    y: (spot.y - today.wind.dy * journey.tick).floor_mod(grid.height),
  }

  scatter(source, 40) < today.sky.fall
}

// A camp site, the summer grass or a track.
fn landmark_tile(journey: Journey, spot: Spot) -> Tile? {
  if journey.pass.site_at(spot) is some(site) {
    return if spot == site.spot { flag_tile } else { shelter_tile(site.shelter) }
  }

  if pass.is_pasture(spot) { return pasture_tile(spot) }

  cover = journey.snow.at(spot)
  if cover.packed > 0 { track_tile(cover.loose) } else { none }
}

fn tile_at(journey: Journey, spot: Spot) -> Tile {
  if spot == journey.herder { return herder_tile }

  // Where two are squeezing past each other, the one later in the list shows.
  if journey.herd.names_at(spot).last() is some(name) { return yak_tile(name) }
  if journey.pass.is_rock(spot) { return rock_tile }

  loose = journey.snow.at(spot).loose
  landmark = landmark_tile(journey, spot)
  if journey.is_probed(spot) and loose >= thin_snow {
    // A landmark keeps its color, behind the depth in black.
    depth = probed_tile(loose)
    return if landmark is some(tile) { Tile { ..tile, marks: depth.marks, ink: 16 } } else { depth }
  }

  if landmark is some(tile) { return tile }
  if loose < thin_snow { return thin_snow_tile(spot) }
  if has_snowflake(journey, spot) { return snowflake_tile }
  untested_tile(spot, loose)
}

// The first of `shown` columns or rows, such that `focus` is as near the middle as the map allows.
fn first_shown(focus: Int, shown: Int, total: Int) -> Int {
  (focus - shown / 2).clamp(0, max(total - shown, 0))
}

pub fn draw(journey: Journey, edit frame: tui.Frame) {
  columns = frame.columns / spot_columns
  left = first_shown(journey.herder.x, columns, grid.width)
  top = first_shown(journey.herder.y, frame.rows, grid.height)
  for row in 0..frame.rows {
    for column in 0..columns {
      tile = tile_at(journey, grid.spot_at(left + column, top + row) else continue)
      frame.put(column * spot_columns, row, tile.marks, tile.style())
    }
  }
}

fn legend_entry(tiles: [Tile], meaning: Str) -> List<Run> {
  var runs = tiles.map(tile => Run { text: tile.marks, style: tile.style() })
  runs.push(Run { text: " {meaning}".pad_end(38 - spot_columns * tiles.size) })
  runs
}

// The map's marks and what they mean, in two columns.
pub fn legend() -> List<List<Run>> {
  [
    legend_entry([herder_tile], "you") + legend_entry([rock_tile], "rock"),
    legend_entry([Name.dorje, :lhamo, :lulu].map(yak_tile), "a bull, a cow and her calf")
      + legend_entry([shelter_tile(:corral)], "corral: hay, and half the cold"),
    legend_entry([0, 200, 400, 600].map(track_tile), "track, from firm to soft")
      + legend_entry([shelter_tile(:meadow)], "meadow: best feed, no shelter"),
    legend_entry([200, 500, 800, 1200].map(probed_tile), "probed depth, in tens of cm")
      + legend_entry([shelter_tile(:overhang)], "overhang: no cold, little feed"),
    legend_entry([ripple_tile], "ripples, often over a drift")
      + legend_entry([flag_tile], "the middle of a camp site"),
  ]
}

test "blank snow is painted too, and doesn't show the terminal's own background" {
  var frame = tui.Frame.new((80, grid.height))
  draw(Journey.new(1), edit frame)
  expect frame.runs()
    .all(row => tui.row_width(row) == 80 and row.all(run => run.style.background is :numbered(_)))
}
