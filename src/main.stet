// rush LOG
// rush --demo
//
// Shows a supervisor when to call a cashier, and when a lane can close.
import cli
import io
import screen_io { ScreenIo }
import system
import terminal
import zone { Zone }
import extra/term_ui as ui
import ./advice { Policy }
import ./app { App }
import ./demo
import ./log_file { LogFile }
import ./named_lane { LaneTracker, NamedLane, TrackedTerminal }
import ./store { LaneCount }
import ./units { Seconds }
import ./view

// Nothing is ever written but an order or a head count, and that's only added to the end of the
// log.
claim never uses files except [files.read, io.append_lines]
claim never uses io.append_lines except [LogFile.add]
claim never uses LogFile.add except [App.give, App.give_head_count]

// Predicts checkout lines from the people coming through the door.
data Options {
  log: cli.File?,         // the file that door counts, sales and orders are added to
  demo: Bool,             // watch a made-up store instead
  lanes: LaneCount = 8,   // how many lanes the store has
  target: Seconds = 180,  // the longest acceptable wait
  walk: Seconds = 180,    // how long a called cashier takes to reach a lane
  sale: Seconds = 90,     // from one shopper to the next, until a lane has timed its own
} where demo != (log is not none), "give either a LOG or --demo"

Options is cli.Cli {
  log as "LOG", target as "--target SECONDS", walk as "--walk SECONDS", sale as "--sale SECONDS"
}

// How long the program has to finish after a signal such as SIGTERM.
const time_to_stop = 5s

// Returns the app, and the time zone to show its times in.
fn start(options: Options) -> (App, Zone) {
  claim if succeeds {
    result.0.policy == Policy { target: options.target, walk: options.walk }
  }

  policy = Policy { target: options.target, walk: options.walk }
  file = options.log else {
    (running, store) = demo.start(options.lanes, options.sale, policy, seed: Random.below(1 << 32))
    return (App.new(:demo(running), store, policy), Zone.new_utc())
  }

  (log, store) = log_file.open(file.path(), options.lanes, options.sale, Clock.now())
  (App.new(:log(log), store, policy), zone.local(system.time_zone()))
}

// Takes over the terminal, runs the view until it ends, and then puts the terminal back.
fn run_on_screen(edit app: App, local: Zone) -> ui.Ending {
  (ending, received) = terminal.full_screen(time_to_stop, screen => {
    with NamedLane = LaneTracker.new(), ScreenIo = screen.io(), ScreenIo = TrackedTerminal {} {
      ui.run(edit app, (edit draft, edit provider) => with ui.View = edit provider {
        view.show(edit draft, local, named: NamedLane.at_key())
        NamedLane.name_next(draft.board.lane_to_call())
      })
    }
  })

  // If a signal stopped the program, it exits by that signal once main has returned.
  if received is some(signal) { Signals.exit_with_signal(signal) }
  ending
}

fn main() -> u8 {
  options = cli.read<Options>("rush") catch e { return cli.report(e) }
  var (app, local) = start(options) catch e { return io.report(1, "rush: {e}") }
  ending = run_on_screen(edit app, local) catch e {
    return io.report(1, "rush: can't use the terminal: {e}")
  }

  match ending {
    :quit => 0
    :interrupted => 130  // as a shell reports Ctrl-C
  }
}
