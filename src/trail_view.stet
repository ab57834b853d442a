// Draws the day's walk: the map, with the time, the herd and the way ahead around it.
import extra/term_ui as ui
import extra/tui { Run, Style }
import ./daylight
import ./grid
import ./herd_view
import ./journey { Journey }
import ./map_view
import ./pass { Shelter }
import ./remarks
import ./roster { Name }

const faint = Style { dim: true }
const urgent = Style { color: :numbered(167), bold: true }

const remark_rows = 2

pub fn show(journey: Journey) {
  show_header(journey)
  ui.canvas(height: :fixed(1), draw: (edit frame) => draw_profile(journey, edit frame))
  ui.row(height: :at_most(grid.height), gap: 1, () => {
    // The map asks for all of its rows, or it would be only as tall as the lists beside it.
    ui.canvas(
      height: :at_most(grid.height),
      draw: (edit frame) => map_view.draw(journey, edit frame),
    )
    ui.column(width: :fixed(herd_view.width), () => {
      herd_view.show(journey.herd, journey.lead.leader)
      show_camps_ahead(journey)
    })
  })

  ui.label(underfoot(journey))
  ui.column(height: :fixed(remark_rows), () => {
    for remark in remarks.in_rows(journey, remark_rows) {
      ui.label(remark.text(), style: if remark.is_urgent { urgent } else { Style { italic: true } })
    }
  })

  show_keys(journey)
}

// At 80 columns there's room for only one space between these, so the keys are brighter.
fn show_keys(journey: Journey) {
  keys = [
    ("arrows", "walk"),
    ("p", "probe"),
    ("t", "trample"),
    ("c", if journey.call is :stay { "call" } else { "halt" }),
    ("l", "lead"),
    ("space", "wait"),
    ("e", "camp"),
    ("?", "help"),
    ("q", "quit"),
  ]

  var runs = List<Run>()
  for (key, meaning) in keys {
    runs.push(Run { text: key, style: Style { bold: true } })
    runs.push(Run { text: " {meaning} ", style: faint })
  }

  ui.styled_text(runs, wraps: false)
}

fn show_header(journey: Journey) {
  ui.styled_text(
    [
      Run {
        text: "Day {journey.day}  {daylight.clock_text(journey.tick)}",
        style: if daylight.is_late(journey.tick) { urgent } else { Style { bold: true } },
      },
      Run { text: "  {journey.weather().text()}" },
      Run { text: "  (dark at {daylight.clock_text(daylight.dusk)})", style: faint },
    ],
    wraps: false,
  )
}

table shelter_mark(shelter: Shelter) -> Str {
  :corral   => "="
  :meadow   => `"`
  :overhang => "^"
}

// The whole pass on one line, with its sites, the herd and the herder.
fn draw_profile(journey: Journey, edit frame: tui.Frame) {
  columns = frame.columns
  grass = scaled(pass.pasture_column, columns)
  frame.put(0, 0, "─".repeat(grass), faint)
  frame.put(grass, 0, "*".repeat(columns - grass), Style { color: :green })
  for site in journey.pass.sites {
    frame.put(scaled(site.spot.x, columns), 0, shelter_mark(site.shelter), Style { bold: true })
  }

  for name in Name.all {
    frame.put(scaled(journey.herd.spot(name).x, columns), 0, "o", Style { color: :yellow })
  }

  frame.put(scaled(journey.herder.x, columns), 0, "@", urgent)
}

fn scaled(x: grid.Column, columns: Size) -> Size { x * columns / grid.width }

fn show_camps_ahead(journey: Journey) {
  ui.label("")
  ui.label("Paces to camps ahead", style: faint)
  herder = journey.herder
  for site in journey.pass.sites.filter(site => site.spot.x >= herder.x).first_items(3) {
    paces = "{site.spot.paces_to(herder)}".pad_start(3)
    side = if site.spot.y < herder.y - 1 {
      "↗"
    } else if site.spot.y > herder.y + 1 {
      "↘"
    } else {
      "→"
    }

    ui.label("{paces}{side} {shelter_mark(site.shelter)} {site.name}")
  }

  ui.label("{"{max(pass.pasture_column - herder.x, 0)}".pad_start(3)}→ * Summer grass")
}

fn underfoot(journey: Journey) -> Text {
  loose = journey.snow.at(journey.herder).loose
  going = remarks.going(loose)
  "Underfoot: {loose / 10} cm of loose snow, {going}."
}
