// back-seat-border
//
// Runs the game on the terminal until the player quits.
import cli
import io
import screen_io { ScreenIo }
import terminal
import extra/term_ui as ui
import ./app { App }
import ./keys
import ./view

// Nothing but a key quits, so the first claim on `press` says all that there is to say about when.
claim never uses ui.quit except [keys.press]

// Win the middle of the back seat by leaning with the road's bends.
data Options {
  seed: Int?,  // drive the same roads as another game with this seed
}

Options is cli.Cli { seed as "--seed N" }

// How long the program has to finish after a signal such as SIGTERM.
const time_to_stop = 5s

// With two people at one keyboard, Esc and a letter together are two keys, and not Alt.
const screen_options = ui.Options { uses_mouse: false, uses_alt: false }

// Takes over the terminal, runs the view until it ends, and then puts the terminal back.
fn run_on_screen(edit app: App) -> ui.Ending {
  (ending, received) = terminal.full_screen(time_to_stop, screen => with ScreenIo = screen.io() {
    palette = ScreenIo.palette()
    ui.run(edit app, screen_options, (edit draft, edit provider) => with ui.View = edit provider {
      view.show(edit draft, palette)
    })
  })

  // If a signal stopped the program, it exits by that signal once main has returned.
  if received is some(signal) { Signals.exit_with_signal(signal) }
  ending
}

fn main() -> u8 {
  options = cli.read<Options>("back-seat-border") catch e { return cli.report(e) }
  var app = App(options.seed else Random.below(1_000_000))
  ending = run_on_screen(edit app) catch e {
    return io.report(1, "back-seat-border: can't use the terminal: {e}")
  }

  match ending {
    :quit => 0
    :interrupted => 130  // as a shell reports Ctrl-C
  }
}
