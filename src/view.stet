// What the screen shows, and what each key does.
import extra/term_ui as ui
import ./app { App, random_seed }
import ./camp_view
import ./daylight
import ./herd_view
import ./journey { Action, Journey }
import ./map_view

fn is_typed(letter: Char) -> Bool { ui.is_pressed(:char(letter)) }

// The arrows walk, and so do W, A, S and D.
fn pressed_action() -> Action? {
  if ui.is_pressed(:right) or is_typed('d') { return :walk(:east) }
  if ui.is_pressed(:up) or is_typed('w') { return :walk(:north) }
  if ui.is_pressed(:down) or is_typed('s') { return :walk(:south) }
  if ui.is_pressed(:left) or is_typed('a') { return :walk(:west) }
  if is_typed('t') { return :stamp }
  if is_typed('p') { return :probe }
  if is_typed('c') { return :call }
  if is_typed(' ') { return :wait }
  none
}

// This runs again after every key, so it changes the app only when a key was pressed.
pub fn show(edit app: App) {
  if app.journey.phase is :walking { show_trail(edit app) } else { show_camp(edit app) }
  if is_typed('q') { ui.quit() }
}

fn show_trail(edit app: App) {
  draw_trail(app.journey)
  match app.overlay {
    :nothing => {
      if pressed_action() is some(action) { app.journey.act(action) }
      if is_typed('e') { app.consider_camp() }
    }
    :camp_choice(_) => ui.dialog("camp", "Make camp here?", () => {
      if app.overlay is :camp_choice(evening) { camp_view.show_prospect(evening) }
      ui.label("")
      ui.label("Enter make camp   Esc not yet")
      if ui.is_pressed(:enter) { app.confirm_camp() }
      if ui.is_pressed(:escape) { app.overlay = :nothing }
      if is_typed('q') { ui.quit() }
    })
  }
}

fn draw_trail(journey: Journey) {
  underfoot = journey.snow.at(journey.herder).loose / 10
  clock = daylight.clock_text(journey.tick)
  ui.label("Day {journey.day}  {clock}  {journey.weather().text()}  {underfoot} cm underfoot")
  ui.row(height: :fill, gap: 1, () => {
    ui.canvas((edit frame) => map_view.draw(journey, edit frame))
    ui.column(width: :fixed(herd_view.width), () => herd_view.show(journey.herd))
  })

  ui.label("arrows walk  p probe  t trample  c call  space wait  e camp  q quit")
}

fn show_camp(edit app: App) {
  ui.scroll("count", () => camp_view.show_count(app.journey))
  if app.journey.phase is :camped {
    ui.label("Enter break camp   q quit")
    if ui.is_pressed(:enter) { app.journey.act(:break_camp) }
  } else {
    ui.label("n new crossing   q quit")
    if is_typed('n') { app.journey = Journey.new(random_seed()) }
  }
}
