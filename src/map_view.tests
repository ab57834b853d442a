import ./drawn_days { for_three_days }
import ./helpers { spend_night }

test "a probe shows the depth of all the snow that it finds, whatever is under it" (
  seed: pass.Seed,
) {
  for_three_days(seed, (edit journey, edit _rng) => {
    for _ in 0..4 {
      for _ in 0..8 { journey.act(:walk(:east)) }
      if journey.is_dark() { break }
      journey.act(:probe)
      for spot in journey.herder.surroundings(4) {
        loose = journey.snow.at(spot).loose
        is_occupied = spot == journey.herder or not journey.herd.names_at(spot).is_empty()
        if loose < 150 or is_occupied or journey.pass.is_rock(spot) { continue }
        expect tile_at(journey, spot).marks.trim() == "{loose / 100}"
      }
    }

    spend_night(edit journey)
  })
}
