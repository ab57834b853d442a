// That the herder is told of a yak that has given up far behind, and can go back for it.
import ./games { back_for_metok, leaving_metok, moves_of, on_without_metok }
import ./helpers { new_game, play }
import ./playthrough { act_and_check, march }
import ./remarks
import ./roster { Name }

test "a yak that's getting nowhere far behind stops, and the herder keeps being told" {
  (start, name) = each((march(243, [40, 20]), Name.pema), (march(574, [40, 20]), Name.ama))
  var journey = start
  while not journey.is_dark() {
    before = journey.herd.spot(name)
    act_and_check(edit journey, :stamp)
    if journey.tick < 100 { continue }
    expect journey.herd.spot(name) == before
    expect remarks.on(journey).any(remark => remark.text().contains("{name.title} is stuck"))
  }
}

test "the herder keeps being told of a yak that's stuck, while leading on" {
  var app = new_game(1346, leaving_metok)
  for keys in moves_of(on_without_metok) {
    screen = play(edit app, keys)
    expect screen.lines().any(line => line.contains("Me Metok") and line.contains("balks"))
    expect screen.contains("Metok is stuck")
  }
}

test "a yak that has given up follows a herder who goes back for it" {
  var app = new_game(1346, leaving_metok)
  expect play(edit app, "e").contains("Metok and Momo won't reach camp.")
  expect play(edit app, "\x1b").contains("Metok is stuck")
  expect play(edit app, "{back_for_metok}e").contains("All twelve will come in.")
}

test "a yak that has given up follows a herder who goes back for it, while another leads" {
  var app = new_game(1346, leaving_metok)
  screen = play(edit app, "l{each("2", "4", "r")}{back_for_metok}e")
  expect app.journey.lead.leader is not none and screen.contains("All twelve will come in.")
}
