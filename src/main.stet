// Five Identical Blue Bags, a deduction game for the terminal.
import cli
import io
import screen_io { ScreenIo }
import terminal
import extra/term_ui as ui
import ./app { App, Setup }
import ./puzzle { Allowance, DayNumber, Level, last_day }
import ./view

// Work out who ended the day with whose bag.
data Options {
  day: DayNumber?,        // play this day, and not a random one
  level: Level?,          // start at this level, without asking
  pencil: Bool,           // cross bags out yourself
  questions: Allowance?,  // get N questions a day, in place of the level's usual number
}

Options is cli.Cli {
  day as "--day N", level as "--level", questions as "--questions N"
}

// How long the program has to finish after a signal such as SIGTERM.
const time_to_stop = 5s

// Takes over the terminal, runs the view until it ends, and then puts the terminal back.
fn run_on_screen(edit app: App) -> ui.Ending {
  (ending, received) = terminal.full_screen(time_to_stop, screen => with ScreenIo = screen.io() {
    options = ui.Options { uses_mouse: false, uses_alt: false }
    ui.run(edit app, options, (edit draft, edit provider) => with ui.View = edit provider {
      view.show(edit draft)
    })
  })

  // If a signal stopped the program, it exits by that signal once main has returned.
  if received is some(signal) { Signals.exit_with_signal(signal) }
  ending
}

fn main() -> u8 {
  options = cli.read<Options>("bluebags") catch e { return cli.report(e) }
  number = options.day else (1 + Random.below(last_day))
  var app = App.welcome(Setup { number, in_pencil: options.pencil, allowance: options.questions })
  if options.level is some(level) { app.start(level) }

  ending = run_on_screen(edit app) catch e {
    return io.report(1, "bluebags: can't use the terminal: {e}")
  }

  match ending {
    :quit => 0
    :interrupted => 130  // as a shell reports Ctrl-C
  }
}
