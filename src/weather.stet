// Each day's weather, and what it does to the snow.
import random
import ./daylight
import ./grid
import ./pass { Seed }
import ./route { Sight }
import ./snow { Percent, Snowfield, Wind }

// `fall` and `melt` are in millimeters an hour. `force` is the share of any step in the surface
// that the wind levels in a spell. `chill` is the strength that a night in the open costs.
pub table Sky | title: Str       | fall: Size | melt: Size | force: Percent | sight: Sight    | chill: Size {
  still       | "Still and gray" | 0          | 0          | 0              | route.max_sight | 60
  thaw        | "Warm sun"       | 0          | 10         | 3              | route.max_sight | 40
  breezy      | "Breezy"         | 0          | 2          | 10             | route.max_sight | 70
  gale        | "Gale"           | 0          | 0          | 25             | 4               | 140
  snowing     | "Snowing"        | 6          | 0          | 6              | 3               | 110
  blizzard    | "Blizzard"       | 12         | 0          | 25             | 2               | 240
}

// The weather acts on the snow once in each spell.
const spells_per_hour = 2
pub const spell_ticks = daylight.ticks_per_hour / spells_per_hour

// A night changes the snow as much as this much daytime does.
const night_ticks = 4 * daylight.ticks_per_hour
pub const spells_per_day = (daylight.dusk + night_ticks) / spell_ticks

pub data Weather { sky: Sky, wind: Wind }

// Spring is winning: on average, more melts than falls.
const skies: List<Sky> = [
  :still,
  :thaw,
  :thaw,
  :thaw,
  :breezy,
  :breezy,
  :gale,
  :gale,
  :snowing,
  :snowing,
  :blizzard,
]

// The first day is always gentle.
pub fn on_day(seed: Seed, day: Int) -> Weather {
  var rng = random.stream(seed, day)
  sky = if day == 1 { Sky.breezy } else { skies[rng.below(skies.size)] }
  Weather { sky, wind: Wind.all[rng.below(Wind.all.size)] }
}

pub fn Weather.text(self) -> Text {
  if @sky.force == 0 { @sky.title } else { "{@sky.title}, wind from the {@wind.title}" }
}

pub fn Weather.work_on(self, edit snow: Snowfield) {
  // The journey's claims take this function as what a spell is, so these say what it may do: half
  // an hour of the sky's fall and melt, and one blow of the day's wind.
  claim before Snowfield.add_snowfall(_, amount) { 2 * amount == @sky.fall }
  claim before Snowfield.melt(_, amount) { 2 * amount == @sky.melt }
  claim before Snowfield.drift(_, wind, force) { wind == @wind and force == @sky.force }
  claim Snowfield.add_snowfall.calls.size == min(@sky.fall, 1)
  claim Snowfield.melt.calls.size == min(@sky.melt, 1)
  claim Snowfield.drift.calls.size == min(@sky.force, 1)

  // Unless there's a thaw, no track loses its packed floor, and only what falls is added.
  claim if @sky.melt == 0 {
    snow.covers.sum(cover => cover.loose)
        == (old snow).covers.sum(cover => cover.loose) + grid.area * @sky.fall / 2
      and every i in 0..grid.area { snow.covers[i].packed == (old snow).covers[i].packed }
  }

  if @sky.fall > 0 { snow.add_snowfall(@sky.fall / spells_per_hour) }
  if @sky.melt > 0 { snow.melt(@sky.melt / spells_per_hour) }
  if @sky.force > 0 { snow.drift(@wind, @sky.force) }
}
