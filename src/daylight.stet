// A day's walking runs from dawn to dusk, in ticks of a few minutes each.

const dawn_hour = 6
const minutes_per_tick = 6

pub const ticks_per_hour = 60 / minutes_per_tick
pub const dusk = 12 * ticks_per_hour

// The time since dawn.
pub type Tick = Int where 0 <= it <= dusk

// Whether dusk is within two hours.
pub fn is_late(tick: Tick) -> Bool { tick >= dusk - 2 * ticks_per_hour }

pub fn clock_text(tick: Tick) -> Text {
  minutes = tick * minutes_per_tick
  "{(dawn_hour + minutes / 60).zero_pad(2)}:{(minutes % 60).zero_pad(2)}"
}

test clock_text {
  0    => "06:00"
  16   => "07:36"
  dusk => "18:00"
}
