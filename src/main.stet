// Eleven Families, One Boot: takes over the terminal and runs the game until the player quits.
import cli
import io
import screen_io { ScreenIo }
import terminal
import extra/term_ui as ui
import ./app { App }
import ./view

// Find homes for eleven families in a giant's boot.
data Options {
  seed: u32?,  // play the game that has this number
}

Options is cli.Cli { seed as "GAME" }

// A random seed is short, so that it's easy to pass on to a friend.
const random_seeds = 1_000_000

// How long the program has to finish after a signal such as SIGTERM.
const time_to_stop = 5s

// Takes over the terminal, runs the view until it ends, and then puts the terminal back.
fn run_on_screen(edit app: App) -> ui.Ending {
  options = ui.Options { uses_mouse: false, uses_alt: false }
  (ending, received) = terminal.full_screen(time_to_stop, screen => with ScreenIo = screen.io() {
    ui.run(edit app, options, (edit draft, edit provider) => with ui.View = edit provider {
      view.show(edit draft)
    })
  })

  // If a signal stopped the program, it exits by that signal once main has returned.
  if received is some(signal) { Signals.exit_with_signal(signal) }
  ending
}

fn main() -> u8 {
  options = cli.read<Options>("boot") catch e { return cli.report(e) }
  var app = App.new(options.seed else u32(Random.below(random_seeds)))
  app.toggle_help()
  ending = run_on_screen(edit app) catch e {
    return io.report(1, "boot: can't use the terminal: {e}")
  }

  match ending {
    :quit => 0
    :interrupted => 130  // as a shell reports Ctrl-C
  }
}
