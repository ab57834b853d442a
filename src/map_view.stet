// Draws the part of the pass that's around the herder.
import extra/tui
import ./grid { Spot }
import ./journey { Journey }

// A spot is two columns wide, which makes it about square.
const spot_columns = 2

// How a spot is drawn. Colors are from the terminal's 256, and the marks alone are enough to play.
data Tile { marks: Text, ink: u8, paper: u8 }

fn tile_at(journey: Journey, spot: Spot) -> Tile {
  if spot == journey.herder { return Tile { marks: "@@", ink: 231, paper: 160 } }
  if journey.snow.at(spot).packed > 0 { return Tile { marks: "··", ink: 95, paper: 187 } }
  Tile { marks: "  ", ink: 250, paper: 231 }
}

// The first of `shown` columns or rows, such that `focus` is as near the middle as the map allows.
fn first_shown(focus: Int, shown: Int, total: Int) -> Int {
  (focus - shown / 2).clamp(0, max(total - shown, 0))
}

pub fn draw(journey: Journey, edit frame: tui.Frame) {
  columns = frame.columns / spot_columns
  left = first_shown(journey.herder.x, columns, grid.width)
  top = first_shown(journey.herder.y, frame.rows, grid.height)
  for row in 0..frame.rows {
    for column in 0..columns {
      tile = tile_at(journey, grid.spot_at(left + column, top + row) else continue)
      style = tui.Style { color: :numbered(tile.ink), background: :numbered(tile.paper) }
      frame.put(column * spot_columns, row, tile.marks, style)
    }
  }
}
