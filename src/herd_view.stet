// Draws the list of yaks that's beside the map.
import extra/term_ui as ui
import extra/tui { Run, Style }
import ./herd { Herd, Strength }
import ./roster { Build, Name }

pub const width = 26

const bar_width = 6

// The two letters that stand for a yak on the map. A calf's are both small.
pub fn badge(name: Name) -> Text {
  letters = name.title.first_bytes(2)
  if name.build is :calf { letters.lower_ascii() } else { letters }
}

// The colors of a yak's badge: its letters, and then its coat.
pub table coat(build: Build) -> (u8, u8) {
  :bull or :ox          => (231, 16)
  :cow                  => (231, 94)
  :old_cow or :yearling => (231, 58)
  :calf                 => (16, 214)
}

// Green, then yellow, and red for a yak that's flagging.
fn bar_color(strength: Strength) -> u8 {
  if strength >= 550 { 71 } else if strength >= herd.flagging_strength { 178 } else { 167 }
}

// Each cell of the bar has two steps, and any strength at all shows.
pub fn strength_bar(strength: Strength) -> Run {
  halves = (strength * bar_width * 2).ceil_div(herd.full_strength)
  Run {
    text: ("━".repeat(halves / 2) + "╸".repeat(halves % 2)).pad_end(bar_width),
    style: Style { color: :numbered(bar_color(strength)) },
  }
}

// Rounds up, so that 0% always means that there's nothing left.
pub fn percent_of(strength: Int) -> Int { (strength * 100).ceil_div(herd.full_strength) }

pub fn badge_run(name: Name) -> Run {
  (ink, paper) = coat(name.build)
  Run { text: badge(name), style: Style { color: :numbered(ink), background: :numbered(paper) } }
}

// What follows a yak's badge: its name, with a mark before it if it leads.
pub fn marked_title(name: Name, leader: Name?) -> Text {
  "{if leader == name { ">" } else { " " }}{name.title.pad_end(6)}"
}

pub fn show(yaks: Herd, leader: Name?) {
  for name in Name.all {
    condition = yaks.condition(name)
    ui.styled_text(
      [
        badge_run(name),
        Run { text: marked_title(name, leader) },
        strength_bar(condition.strength),
        Run { text: " {condition.activity.text}" },
      ],
      wraps: false,
    )
  }
}

test "a bar is empty only when there's no strength left" {
  expect strength_bar(0).text == "      " and strength_bar(1).text == "╸     "
  expect strength_bar(500).text == "━━━   " and strength_bar(1000).text == "━━━━━━"
}

expect Set.of(Name.all.map(badge)).size == herd.size
