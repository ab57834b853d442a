// What the screen shows, and what each key does.
import extra/term_ui as ui
import extra/tui { Style }
import ./app { App, random_seed }
import ./camp_view
import ./help_view
import ./journey { Action, Journey }
import ./lead_view
import ./roster
import ./trail_view

fn is_typed(letter: Char) -> Bool { ui.is_pressed(:char(letter)) }

// The arrows walk, and so do W, A, S and D.
fn pressed_action() -> Action? {
  if ui.is_pressed(:right) or is_typed('d') { return :walk(:east) }
  if ui.is_pressed(:up) or is_typed('w') { return :walk(:north) }
  if ui.is_pressed(:down) or is_typed('s') { return :walk(:south) }
  if ui.is_pressed(:left) or is_typed('a') { return :walk(:west) }
  if is_typed('t') { return :stamp }
  if is_typed('p') { return :probe }
  if is_typed('c') { return :call }
  if is_typed(' ') { return :wait }
  none
}

// This runs again after every key, so it changes the app only when a key was pressed.
pub fn show(edit app: App) {
  if app.overlay is :help {
    show_help(edit app)
  } else if app.journey.phase is :walking {
    show_trail(edit app)
  } else {
    show_camp(edit app)
  }

  if is_typed('q') { ui.quit() }
}

fn show_keys(keys: Str) { ui.label(keys, style: Style { dim: true }) }

fn show_help(edit app: App) {
  ui.scroll("help", help_view.show)
  show_keys("Enter take the trail   q quit   (this is pass {app.journey.seed})")
  if ui.is_pressed(:enter) or ui.is_pressed(:escape) or is_typed('?') { app.overlay = :nothing }
}

fn show_trail(edit app: App) {
  trail_view.show(app.journey)
  if app.overlay is :camp_choice(_, _) { return show_camp_choice(edit app) }
  if app.overlay is :lead_choice { return show_lead_choice(edit app) }

  if pressed_action() is some(action) { app.journey.act(action) }
  if app.journey.allows(:call) and is_typed('l') { app.overlay = :lead_choice }
  if is_typed('e') { app.consider_camp() }
  if is_typed('?') { app.overlay = :help }
}

fn show_lead_choice(edit app: App) {
  ui.dialog("lead", "Who breaks trail?", children: () => {
    lead_view.show(app.journey)
    ui.label("")
    show_keys("Esc no change")
    for (key, pick) in lead_view.picks() {
      if is_typed(key) { app.choose_lead(pick) }
    }

    if ui.is_pressed(:escape) { app.overlay = :nothing }
    if is_typed('q') { ui.quit() }
  })
}

fn show_camp_choice(edit app: App) {
  ui.dialog("camp", "Make camp here?", width: :at_most(60), children: () => {
    if app.overlay is :camp_choice(evening, _) { camp_view.show_prospect(evening) }
    ui.label("")
    show_keys("Enter make camp   Esc not yet")
    if app.overlay is :camp_choice(_, some(fetch)) {
      ui.label("")
      show_keys("f make camp, and fetch {roster.list_of(fetch.names)}")
      camp_view.show_prospect_of_fetch(fetch.evening)
    }

    if ui.is_pressed(:enter) { app.confirm_camp() }
    if is_typed('f') { app.confirm_fetch() }
    if ui.is_pressed(:escape) { app.overlay = :nothing }
    if is_typed('q') { ui.quit() }
  })
}

fn show_camp(edit app: App) {
  ui.scroll("count", () => camp_view.show_count(app.journey))
  match app.saving {
    :due => ui.label("Saving…")
    :saved => ui.label(if app.journey.phase is :camped { "Saved." } else { "" })
    :failed(reason) => ui.text("Not saved: {reason}")
  }

  if app.journey.phase is :camped {
    show_keys("Enter break camp   q quit")
    if ui.is_pressed(:enter) { app.journey.act(:break_camp) }
  } else {
    show_keys("n new crossing   q quit")
    if is_typed('n') { app.journey = Journey.new(random_seed()) }
  }
}
