// What the screen shows, and what each key does.
import extra/term_ui as ui
import ./grid { Direction }
import ./journey { Journey }
import ./map_view

// The arrows walk, and so do W, A, S and D.
fn pressed_direction() -> Direction? {
  if ui.is_pressed(:right) or ui.is_pressed(:char('d')) { return :east }
  if ui.is_pressed(:up) or ui.is_pressed(:char('w')) { return :north }
  if ui.is_pressed(:down) or ui.is_pressed(:char('s')) { return :south }
  if ui.is_pressed(:left) or ui.is_pressed(:char('a')) { return :west }
  none
}

// This runs again after every key, so it changes the journey only when a key was pressed.
pub fn show(edit journey: Journey) {
  ui.canvas((edit frame) => map_view.draw(journey, edit frame))
  ui.label("arrows walk  q quit")
  if pressed_direction() is some(direction) { journey.walk(direction) }
  if ui.is_pressed(:char('q')) { ui.quit() }
}
