// What "the snow changes only through trampling, snowfall, melting or drift" means for a whole
// journey. Only claims use this.
part of journey

// Whether the snow has had just the spells of that day's weather that the clock has passed since
// the earlier moment, and has otherwise only been trodden.
spec fn Journey.has_natural_snow(self, earlier: Journey) -> Bool {
  is_weathered(earlier.snow, @snow, earlier.weather(), @spells_passed() - earlier.spells_passed())
}

// The clock, in spells since the first dawn.
spec fn Journey.spells_passed(self) -> Int {
  (@day - 1) * weather.spells_per_day + @tick / weather.spell_ticks
}

// Whether `now` comes from `start` by exactly so many spells, with any treading between them.
spec fn is_weathered(start: Snowfield, now: Snowfield, today: Weather, spells: Int) -> Bool {
  decreases max(spells, 0)

  if spells <= 0 { return spells == 0 and now.is_trodden_from(start) }
  any earlier: Snowfield {
    is_weathered(start, earlier, today, spells - 1)
      and after_spell(earlier, today) is some(worked)
      and now.is_trodden_from(worked)
  }
}

// It's optional so that a proof can take none for a spell that overflows.
fn after_spell(earlier: Snowfield, today: Weather) -> Snowfield? {
  var worked = earlier
  today.work_on(edit worked)
  worked
}

proof fn natural_changes_join(first: Journey, second: Journey, third: Journey) {
  require second.has_natural_snow(first) and third.has_natural_snow(second)
  require first.seed == second.seed and first.day == second.day
  claim third.has_natural_snow(first)

  weathering_joins(
    first.snow,
    second.snow,
    third.snow,
    first.weather(),
    second.spells_passed() - first.spells_passed(),
    third.spells_passed() - second.spells_passed(),
  )
}

proof fn weathering_joins(
  start: Snowfield,
  middle: Snowfield,
  now: Snowfield,
  today: Weather,
  spells: Int,
  more: Int,
) {
  require is_weathered(start, middle, today, spells) and is_weathered(middle, now, today, more)
  claim is_weathered(start, now, today, spells + more)
  decreases max(more, 0)

  if more > 0 {
    prove every earlier: Snowfield {
      if is_weathered(middle, earlier, today, more - 1) {
        is_weathered(start, earlier, today, spells + more - 1)
      }
    } by {
      weathering_joins(start, middle, earlier, today, spells, more - 1)
    }
  }
}
