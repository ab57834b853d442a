import ./drawn_days { for_three_days }
import ./helpers { new_game, play, screen_after, spend_night }

test "the herder leaves a track" {
  expect screen_after(new_game(1), "cdd\x1b[C").contains("····@@")
}

test "the map scrolls to keep the herder in view" {
  expect screen_after(new_game(1), "c" + "d".repeat(60)).contains("░░::::::::@@")
}

test "snow can be seen falling on a blizzard's day" {
  var app = new_game(3)
  fine = play(edit app, "")
  stormy = play(edit app, "e\r\r")
  expect stormy.contains("Blizzard") and stormy.count("*") > fine.count("*") + 20
}

test "probing shows the depths around the herder" {
  walk = "d".repeat(52)
  (_, snow) = pass.generate(1)
  ahead = "@@ {snow.at(Spot { x: 61, y: 9 }).loose / 100}"
  expect not screen_after(new_game(1), walk).contains(ahead)
  expect screen_after(new_game(1), "{walk}p").contains(ahead)
}

test "probing shows how deep a track has drifted in" {
  var app = new_game(21)
  _ = play(edit app, "c{"d".repeat(70)}e\r\re\r\r")
  behind = app.journey.snow.at(app.journey.herder.toward(:west) else panic("it's on the map"))
  expect behind.packed > 0 and behind.loose / 100 == 8
  expect play(edit app, "cp").contains(" 8@@")
}

test "a probe shows the depth of all the snow that it finds, whatever is under it" (
  seed: pass.Seed,
) {
  for_three_days(seed, (edit journey, edit _rng) => {
    for _ in 0..4 {
      for _ in 0..8 { journey.act(:walk(:east)) }
      if journey.is_dark() { break }
      journey.act(:probe)
      for spot in journey.herder.surroundings(4) {
        loose = journey.snow.at(spot).loose
        is_occupied = spot == journey.herder or not journey.herd.names_at(spot).is_empty()
        if loose < 150 or is_occupied or journey.pass.is_rock(spot) { continue }
        expect tile_at(journey, spot).marks.trim() == "{loose / 100}"
      }
    }

    spend_night(edit journey)
  })
}
