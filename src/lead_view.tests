// These play the game by its keys, and read the screen.
import ./app { App }
import ./games { keys_of, leaving_metok, moves_of, on_without_metok, to_hare_meadow }
import ./grid { Spot }
import ./helpers { dialog_of, line_of, marked, new_game, paces_behind, play, screen_after }
import ./journey { altered, edit_yak }
import ./herd

// The percentage on a yak's line of the evening count.
fn percent_in(count: Str, name: Name) -> Int {
  line = line_of(name, count)
  line.cut('%').0.last_bytes(3).trim().to_int() else panic("{line}")
}

fn weakest_in(count: Str) -> List<Name> {
  least = Name.all.map(name => percent_in(count, name)).min()
  Name.all.filter(name => percent_in(count, name) == least)
}

test "with nobody chosen, Dorje does the hard work" {
  count = screen_after(new_game(21), "{keys_of(to_hare_meadow)}e\r")
  expect count.count("in camp") == 12 and marked(count) == []
  expect [Name.dorje, :karma, :gyalo].map(name => percent_in(count, name)) == [49, 72, 76]
  expect screen_after(new_game(21), "{each("l4l0", "l\x1b")}{keys_of(to_hare_meadow)}e\r") == count
}

test "a chosen leader spares Dorje, and is marked in the list and the count" {
  var app = new_game(21)
  expect marked(play(edit app, "l4")) == [:gyalo]

  count = play(edit app, "{keys_of(to_hare_meadow)}e\r")
  expect count.count("in camp") == 12 and marked(count) == [:gyalo]
  expect weakest_in(count) == [:gyalo] and percent_in(count, :gyalo) <= 45
  expect percent_in(count, :dorje) >= 65
}

test "Dorje waits while a new leader comes up from the back" {
  var app = new_game(21)
  dialog = play(edit app, "{"d".repeat(10)}l")
  expect dialog.contains("07:30") and dialog.contains("9  Am Ama    84%  11 paces away")

  dorje = app.journey.herd.spot(:dorje)
  expect play(edit app, "9").contains("07:30") and app.overlay is :nothing
  for _ in 0..5 {
    screen = play(edit app, "d")
    expect app.journey.herd.spot(:dorje) == dorje
    if paces_behind(app.journey, :dorje) == 6 {
      expect screen.lines().any(line => line.contains("Do Dorje") and line.contains("waits"))
    }
  }

  expect paces_behind(app.journey, :dorje) == 6

  _ = play(edit app, " ".repeat(15))
  expect paces_behind(app.journey, :ama) == 1
}

test "a leader who's chosen during a halt stays put until the call" {
  var app = new_game(21)
  screen = play(edit app, "{"d".repeat(10)}cl9     ")
  expect marked(screen) == [:ama] and screen.contains("The herd is waiting for your call.")
  expect paces_behind(app.journey, :ama) == 11

  _ = play(edit app, "c{" ".repeat(15)}")
  expect paces_behind(app.journey, :ama) == 1
}

test "a yak that's too far away can't be chosen" {
  var app = new_game(1346, leaving_metok + on_without_metok)
  dialog = play(edit app, "l")
  expect dialog.lines().any(line => {
    line.contains("7  Me Metok") and line.contains("30 paces away, too far")
  })

  expect play(edit app, "7") == dialog and app.overlay is :lead_choice
  expect marked(play(edit app, "\x1b")) == [] and app.overlay is :nothing
}

test "a leader who flags gives up the lead, and can't be chosen again" {
  var app = new_game(31), has_flagged = false
  _ = play(edit app, "l9")
  for _ in 0..55 {
    screen = play(edit app, "d")
    if not has_flagged and app.journey.herd.condition(:ama).strength < 250 {
      has_flagged = true
      expect screen.contains("Ama gives up the lead.")
    }

    expect marked(screen) == if has_flagged { [] } else { [:ama] }
  }

  dialog = play(edit app, "l")
  expect dialog.lines().any(line => line.contains("9  Am Ama") and line.contains("flagging"))
  expect has_flagged and play(edit app, "9") == dialog
}

test "a yak with 24.6% is listed as 25%, and as flagging" {
  app = new_game(107, "l9{"d".repeat(46)}l")
  expect app.journey.herd.condition(:ama).strength == 246
  expect dialog_of(app).contains("9 Am Ama 25% 1 pace away, flagging")
}

test "a mother who leads keeps her calf with her" {
  var app = new_game(21)
  for keys in moves_of("l5{to_hare_meadow}") {
    _ = play(edit app, keys)
    expect app.journey.herd.spot(:lhamo).paces_to(app.journey.herd.spot(:lulu)) <= 5
  }

  count = play(edit app, "e\r")
  expect count.count("in camp") == 12 and marked(count) == [:lhamo]
  expect weakest_in(count) == [:lhamo]
}

test "each digit chooses the yak on its line, and the dialog shows the choice" {
  names = [Name.dorje, :karma, :norbu, :gyalo, :lhamo, :pema, :metok, :tashi, :ama]
  number = each(1..=9)
  name = names[number - 1]
  dialog = screen_after(new_game(21), "l{number}l")
  expect dialog.contains("Who breaks trail?") and dialog.contains("{name.title} leads.")
  expect dialog.contains("{number}  {herd_view.badge(name)}>{name.title}")
  expect screen_after(new_game(21), "l{number}l0l").contains("Nobody is chosen.")
}

test "l works just when c does" {
  keys = each("?", "e", "e\r", "p".repeat(60))
  expect screen_after(new_game(21), "{keys}l") == screen_after(new_game(21), keys)
  expect screen_after(new_game(21), "{"p".repeat(59)} l").contains("Who breaks trail?")
}

test "when the bulls and oxen take turns, none of them is worn down" {
  var app = new_game(21)
  var leaders = marked(play(edit app, "lr"))
  expect leaders == [:dorje]
  expect screen_after(new_game(21), "lrl").contains("They take turns, and Dorje leads for now.")

  screens = moves_of(to_hare_meadow).map(keys => play(edit app, keys))
  leaders.extend(screens.flat_map(marked))
  leaders.dedup()
  expect leaders.size >= 3 and leaders[1].build == :ox

  first = screens.first_where(screen => screen.contains(" takes ") or screen.contains(" gives up "))
  expect first is some(screen) and screen.contains("{leaders[1].title} takes over from Dorje.")

  count = play(edit app, "e\r")
  expect count.count("in camp") == 12 and Name.all.all(name => percent_in(count, name) >= 60)
}

test "turns that are chosen with the herd far behind begin when one of the four is near" {
  var app = new_game(21)
  expect play(edit app, "c{"d".repeat(15)}lrl").contains("and nobody leads for now.")
  expect marked(play(edit app, "\x1b ")) == []

  screen = play(edit app, "a")
  expect marked(screen) == [:dorje] and screen.contains("Dorje takes the lead.")
}

test "the longest lines of the choice of a leader fit 80 by 24" {
  var app = App { journey: altered(Journey.new(1), herder: Spot { x: 150, y: 9 }) }
  edit_yak(edit app.journey, :dorje, (edit it) => it = herd.Condition {
    strength: 1000,
    activity: :spent,
  })

  dialog = play(edit app, "lrl")
  expect dialog.contains("1  Do Dorje 100%  143 paces away, lying down")
  expect dialog.contains("They take turns, and nobody leads for now.")
    and dialog.contains("Esc no change")
}
