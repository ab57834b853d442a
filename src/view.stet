// What the screen shows, and what each key does.
import extra/term_ui as ui
import ./daylight
import ./herd_view
import ./journey { Action, Journey }
import ./map_view

fn is_typed(letter: Char) -> Bool { ui.is_pressed(:char(letter)) }

// The arrows walk, and so do W, A, S and D.
fn pressed_action() -> Action? {
  if ui.is_pressed(:right) or is_typed('d') { return :walk(:east) }
  if ui.is_pressed(:up) or is_typed('w') { return :walk(:north) }
  if ui.is_pressed(:down) or is_typed('s') { return :walk(:south) }
  if ui.is_pressed(:left) or is_typed('a') { return :walk(:west) }
  if is_typed('t') { return :stamp }
  if is_typed('p') { return :probe }
  if is_typed('c') { return :call }
  if is_typed(' ') { return :wait }
  none
}

// This runs again after every key, so it changes the journey only when a key was pressed.
pub fn show(edit journey: Journey) {
  underfoot = journey.snow.at(journey.herder).loose / 10
  ui.label(
    "{daylight.clock_text(journey.tick)}  {journey.weather().text()}  {underfoot} cm underfoot"
  )
  ui.row(height: :fill, gap: 1, () => {
    ui.canvas((edit frame) => map_view.draw(journey, edit frame))
    ui.column(width: :fixed(herd_view.width), () => herd_view.show(journey.herd))
  })

  ui.label("arrows walk  p probe  t trample  c call  space wait  q quit")
  if pressed_action() is some(action) { journey.act(action) }
  if is_typed('q') { ui.quit() }
}
