// rush
//
// Shows a screen on the terminal until the user quits.
import cli
import io
import screen_io { ScreenIo }
import terminal
import zone { Zone }
import extra/term_ui as ui
import ./advice { Policy }
import ./app { App }
import ./store { LaneCount }
import ./units { Seconds }
import ./view

// Predicts checkout lines from the people coming through the door.
data Options {
  lanes: LaneCount = 8,   // how many lanes the store has
  target: Seconds = 180,  // the longest acceptable wait
  walk: Seconds = 180,    // how long a called cashier takes to reach a lane
  sale: Seconds = 90,     // how long a sale takes, until a lane has timed its own
}

Options is cli.Cli {
  target as "--target SECONDS", walk as "--walk SECONDS", sale as "--sale SECONDS"
}

// How long the program has to finish after a signal such as SIGTERM.
const time_to_stop = 5s

// Takes over the terminal, runs the view until it ends, and then puts the terminal back.
fn run_on_screen(edit app: App, local: Zone) -> ui.Ending {
  (ending, received) = terminal.full_screen(time_to_stop, screen => with ScreenIo = screen.io() {
    ui.run(edit app, (edit draft, edit provider) => with ui.View = edit provider {
      view.show(edit draft, local)
    })
  })

  // If a signal stopped the program, it exits by that signal once main has returned.
  if received is some(signal) { Signals.exit_with_signal(signal) }
  ending
}

fn main() -> u8 {
  options = cli.read<Options>("rush") catch e { return cli.report(e) }
  policy = Policy { target: options.target, walk: options.walk }
  var app = App.of_demo(options.lanes, options.sale, policy, seed: Random.below(1_000_000))
  ending = run_on_screen(edit app, Zone.new_utc()) catch e {
    return io.report(1, "rush: can't use the terminal: {e}")
  }

  match ending {
    :quit => 0
    :interrupted => 130  // as a shell reports Ctrl-C
  }
}
