// Draws the page that explains the game.
import extra/term_ui as ui
import extra/tui { Style }
import ./map_view

const keys = """
  arrows or w a s d  Walk. Deep snow is slow.
  p                  Probe the snow around you.
  t                  Trample where you stand, to spare the herd.
  c                  Halt the herd while you scout, or call it on.
  l                  Choose a leader (>), or have bulls and oxen take turns.
                     The leader breaks trail, and the rest wait behind it
                     unless it balks. It gives up the lead if it lies down,
                     flags, gets stuck or is left out of camp.
  space              Wait for the herd to close up.
  e                  Make camp, count the herd and save.
  """

pub fn show() {
  ui.label("Breaking Trail for Yaks", style: Style { bold: true })
  ui.text(
    "Lead twelve yaks east, over the pass to summer grass. Each one takes the easiest way that it can see, and packs it for the next. Wading drains their strength, and only a good camp gives it back. The wind refills your track, so keep them close. If a night leaves any of them with no strength, the crossing is over. As you camp, f can fetch one stray, with its calf or mother if needed."
  )

  ui.label("")
  for line in keys.lines() { ui.label(line) }
  ui.label("")
  for row in map_view.legend() { ui.styled_text(row, wraps: false) }
}
