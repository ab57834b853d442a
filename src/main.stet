// yaks [--new [--seed N]]
//
// A game in which you break a trail over a snowy pass for a herd of yaks.
import cli
import io
import screen_io { ScreenIo }
import terminal
import extra/term_ui as ui
import ./app { App, random_seed }
import ./herd { Herd }
import ./journey { Journey }
import ./pass { Seed }
import ./saves { Slot }
import ./snow { Snowfield }
import ./view
import ./walking

// Nothing in the game moves a yak but its own turn and the herder's rope, whose claims say where it
// goes.
claim never uses Herd.step except [walking.take_turn]
claim never uses Herd.lead_by_rope except [Journey.fetch_stray]
claim never uses Herd.new except [Journey.new]
claim never uses walking.advance except [Journey.advance_herd]

// Only a yak's step and the herder's boots trample the snow.
claim never uses Snowfield.trample except [walking.take_turn, Journey.press_underfoot]

// Breaks trail for twelve yaks, over a pass to summer grass. It carries on from where you left off.
data Options {
  is_new: Bool,  // give up the saved crossing, and start another
  seed: Seed?,   // with --new, cross this pass and not a random one
} where is_new or seed is none, "--seed needs --new"

Options is cli.Cli { is_new as "--new", seed as "--seed N" }

// How long the program has to finish after a signal such as SIGTERM.
const time_to_stop = 5s

type Failure { message: LogLine }

fn open_slot() -> Slot {
  Slot.open() catch e {
    if e is io.Error(problem) and problem.reason is :busy {
      fail Failure { message: "the game is already running" }
    }

    fail Failure { message: "can't open the folder for saves: {e}" }
  }
}

fn starting_app(slot: Slot, options: Options) -> App {
  if not options.is_new {
    saved = slot.load() catch e {
      fail Failure {
        message: match e {
          saves.Damaged(_) => "the saved crossing is damaged. Use --new to replace it"
          io.Error(problem) => "can't read the saved crossing: {problem}"
        },
      }
    }

    if saved is some(journey) { return App { journey } }
  }

  App { journey: Journey.new(options.seed else random_seed()), overlay: :help }
}

// A failure doesn't stop the game. The player is told, and it's tried again when they leave.
fn save_if_due(slot: Slot, edit app: App) {
  if app.saving is not :due { return }
  app.saving = :saved
  slot.save(app.journey) catch e { app.saving = :failed("{e}") }
}

// Takes over the terminal, runs the view until it ends, and then puts the terminal back.
fn run_on_screen(slot: Slot, edit app: App) -> ui.Ending {
  (ending, received) = terminal.full_screen(time_to_stop, screen => with ScreenIo = screen.io() {
    ui.run(
      edit app,
      ui.Options { uses_mouse: false },
      (edit draft, edit provider) => with ui.View = edit provider {
        view.show(edit draft)
        save_if_due(slot, edit draft)
      },
    )
  })

  // If a signal stopped the program, it exits by that signal once main has returned.
  if received is some(signal) { Signals.exit_with_signal(signal) }
  ending
}

fn play(options: Options) -> ui.Ending {
  slot = open_slot()
  var app = starting_app(slot, options)
  ending = run_on_screen(slot, edit app) catch e {
    fail Failure { message: "can't use the terminal: {e}" }
  }

  slot.save(app.journey) catch e { fail Failure { message: "can't save the crossing: {e}" } }
  ending
}

fn main() -> u8 {
  options = cli.read<Options>("yaks") catch e { return cli.report(e) }
  ending = play(options) catch failure { return io.report(1, "yaks: {failure.message}") }
  match ending {
    :quit => 0
    :interrupted => 130  // as a shell reports Ctrl-C
  }
}
