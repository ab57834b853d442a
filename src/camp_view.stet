// Draws the choice of a camp, the evening count, and the end of the crossing.
import extra/term_ui as ui
import extra/tui { Run, Style }
import ./camp { Tally }
import ./herd
import ./herd_view { percent_of }
import ./journey { Journey }
import ./roster { Name }
import ./weather

const heading = Style { bold: true }
const warning = Style { color: :numbered(167), bold: true }

fn warn(text: Str) { ui.styled_text([Run { text, style: warning }]) }

// Says what camping here would mean. `evening` is the journey as it would be with the tent up.
pub fn show_prospect(evening: Journey) {
  ui.text("This is {evening.place_name()}: {evening.ground().title}.")
  if evening.phase is :arrived {
    return ui.text("All twelve will come in. It's the end of the trail!")
  }

  gain = evening.gain_by_morning(true)
  ui.text(
    "Each yak in camp will {if gain < 0 { "lose" } else { "gain" }} {percent_of(gain.abs())}% overnight."
  )
  strays = left_out(evening)
  if strays.is_empty() {
    ui.text("All twelve will come in.")
  } else {
    warn("{roster.list_of(strays)} won't reach camp.")
  }

  warn_of_weakness(evening)
}

// Says what fetching would come to. `evening` is the journey as it would be with the stray in.
pub fn show_prospect_of_fetch(evening: Journey) {
  if evening.phase is :arrived {
    return ui.text("All twelve would then be in. It's the end of the trail!")
  }

  strays = left_out(evening)
  if strays.is_empty() {
    ui.text("All twelve would then be in.")
  } else {
    warn("{roster.list_of(strays)} would still be left out.")
  }

  warn_of_weakness(evening, "would still be")
}

fn left_out(evening: Journey) -> List<Name> {
  evening.count().filter(tally => not tally.is_in_camp).map(tally => tally.name)
}

fn warn_of_weakness(evening: Journey, verb: Str = "will be") {
  failing = evening.count().filter(tally => evening.strength_by_morning(tally) == 0)
  if failing.is_empty() { return }
  warn("{roster.list_of(failing.map(tally => tally.name))} {verb} too weak to go on.")
}

fn count_line(journey: Journey, tally: Tally) -> List<Run> {
  strength = journey.herd.condition(tally.name).strength
  var runs: List<Run> = [
    herd_view.badge_run(tally.name),
    Run { text: herd_view.marked_title(tally.name, journey.lead.leader) },
    Run {
      text: tally.whereabouts().pad_end(30),
      style: if tally.is_in_camp { Style {} } else { warning },
    },
    herd_view.strength_bar(strength),
    Run { text: " {"{percent_of(strength)}".pad_start(3)}%" },
  ]

  if journey.phase is :camped {
    runs.push(Run { text: ", and {percent_of(journey.strength_by_morning(tally))}% by morning" })
  }

  runs
}

pub fn show_count(journey: Journey) {
  ui.label("Day {journey.day}: the count at {journey.place_name()}", style: heading)
  ui.label("Distances are in paces from the tent.", style: Style { dim: true })
  ui.label("")
  for tally in journey.count() { ui.styled_text(count_line(journey, tally)) }
  ui.label("")
  match journey.phase {
    :walking | :camped => {
      ui.text("Tomorrow: {weather.on_day(journey.seed, journey.day + 1).text()}.")
      warn_of_weakness(journey)
    }
    :arrived => ui.text(arrival(journey))
    :halted => warn(
      "{roster.list_of(journey.too_weak())} can't get up this morning. You dig in and wait for help from the valley. The crossing is over."
    )
  }
}

fn arrival(journey: Journey) -> Text {
  mean = Name.all.sum(name => journey.herd.condition(name).strength) / herd.size
  "Summer grass! All twelve are over the pass in {journey.day.with_noun("day", "days")}, with {percent_of(mean)}% of their strength. {verdict(mean)}"
}

table verdict(mean_strength: Int) -> Str {
  0..=449   => "They fold their legs and graze where they lie."
  450..=749 => "Heads go down, and for a long time there's only the sound of chewing."
  else      => "The calves race each other through the flowers."
}
