// Draws the choice of who breaks trail.
import extra/term_ui as ui
import extra/tui { Run, Style }
import ./herd_view
import ./journey { Journey }
import ./lead { Lead, Pick }
import ./roster { Name }

fn grown_yaks() -> List<Name> { Name.all.filter(name => name.build is not :calf) }

fn digit(index: Size) -> Char { Char(u8('1' + index)) }

// Each key of the dialog, and what it asks for.
pub fn picks() -> List<(Char, Pick)> {
  var picks: List<(Char, Pick)> = [('0', :nobody), ('r', :turns)]
  for i, name in grown_yaks() { picks.push((digit(i), :yak(name))) }
  picks
}

fn present_choice(chosen: Lead) -> Text {
  if chosen.has_turns {
    return "They take turns, and {chosen.leader?.title else "nobody"} leads for now."
  }

  if chosen.leader is some(name) { "{name.title} leads." } else { "Nobody is chosen." }
}

fn yak_line(key: Char, name: Name, journey: Journey) -> List<Run> {
  percent = herd_view.percent_of(journey.herd.condition(name).strength)
  paces = journey.herd.spot(name).paces_to(journey.herder)
  hindrance = lead.hindrance(name, journey.herd, journey.herder)
  style = Style { dim: hindrance is not none }
  var runs: List<Run> = [
    Run { text: "{key}  ", style },
    herd_view.badge_run(name),
    Run { text: herd_view.marked_title(name, journey.lead.leader), style },
    Run { text: "{"{percent}".pad_start(3)}%  {paces.with_noun("pace", "paces")} away", style },
  ]

  if hindrance is some(reason) { runs.push(Run { text: ", {reason.text}" }) }
  runs
}

pub fn show(journey: Journey) {
  ui.label(present_choice(journey.lead))
  ui.label("")
  for i, name in grown_yaks() {
    ui.styled_text(yak_line(digit(i), name, journey), wraps: false)
  }

  ui.label("0  Nobody")
  ui.label("r  The bulls and oxen take turns")
}
