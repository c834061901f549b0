// Runs whole copies of the program on one simulated machine, where they share a log. Times are
// given from noon.
//
// There are two ways to start a screen, which differ in who writes the log:
// - `Screen.on_replay` writes it, each line at its own time. Most tests want this, or
//   `first_frame`, which is just what such a screen shows at the start.
// - `Screen.on_current_log` takes it as it is. That's for a second screen, a restart, or lines that
//   are out of order.
import time
import extra/tui
import server/scenarios { HostProcess, becomes_true, read_file, start_command, wait, write_file }
import ./logs { Log }
import ./stores { noon }

// A screen has four lanes, unless it's given other options.
const four_lanes = "--lanes 4"
pub const default_options = ""

// A running program, and the lines that are still to reach its log.
pub type Screen { process: HostProcess, to_come: Log = [] }

pub fn Screen.on_current_log(options: Str = four_lanes) -> Screen {
  screen = Screen { process: start_command("store.log {options}", has_terminal: true) }
  expect screen.shows("lanes open")
  screen
}

// Starts at this time, on the lines that are dated by then. `Screen.at` adds the rest.
pub fn Screen.on_replay(start: Duration, log: Log, options: Str = four_lanes) -> Screen {
  lines = log.sorted_by(line => line.0)
  write_log(lines.filter(line => line.0 <= start))
  wait_until(start)
  Screen { ..Screen.on_current_log(options), to_come: lines.filter(line => line.0 > start) }
}

pub fn first_frame(start: Duration, log: Log) -> Text {
  screen = Screen.on_replay(start, log)
  frame = screen.text()
  screen.quit()
  frame
}

pub fn Screen.text(self) -> Text {
  var pane = tui.Pane.new(80, 24, 0)
  _ = pane.push(@process.terminal_output().bytes)
  pane.frame(0).text()
}

// Waits up to two seconds for this text.
pub fn Screen.shows(self, text: Str) -> Bool { becomes_true(2s, () => @text().contains(text)) }

// Lets time pass, and returns the first frame whose clock shows this second.
pub fn Screen.at(edit self, after_noon: Duration) -> Text {
  while @to_come.first() is some((at, action)) and at <= after_noon {
    wait_until(at)
    add_line(at, action)
    _ = @to_come.remove(0)
  }

  wait_until(after_noon)
  clock = "{time.format(noon + after_noon)}"[11..19]
  wait(500ms)
  expect @text().contains(clock)
  @text()
}

// The keys arrive in one burst.
pub fn Screen.press(self, keys: Str) { @process.type_text(keys) }

pub fn Screen.quit(self) {
  @press("q")
  expect @process.wait_for_exit(2s) == 0
}

// A wait is rounded down to whole milliseconds.
pub fn wait_until(after_noon: Duration) { wait(noon + after_noon - Clock.now() + 1ms) }

// Replaces the log with these lines, in the order given.
pub fn write_log(log: Log) {
  write_file("store.log", log.map(((at, action)) => line_at(at, action)).join(""))
}

pub fn add_line(after_noon: Duration, action: Str) {
  write_file("store.log", read_log() + line_at(after_noon, action))
}

fn line_at(after_noon: Duration, action: Str) -> Text {
  "{time.format(noon + after_noon)} {action}\n"
}

pub fn read_log() -> Text { read_file("store.log") else panic("there's a log") }

// The lines that the log has gained since it held just these, without their times.
pub fn added_actions(before: Log) -> List<Text> {
  read_log().lines()[before.size..].map(line => Text(line.cut(' ').1 else ""))
}

// What each open lane shows below its status.
pub fn lane_details(frame: Str) -> Text { frame.lines()[22].words().list().join(" ") }

// The last row of the banner, beside the badge.
pub fn doubt_on(frame: Str) -> Text { frame.lines()[3].trim() }

// Returns the number that comes just before this text.
pub fn number_before(frame: Str, text: Str) -> Int {
  word = frame.cut_text(text).0.words().last() else ""
  word.to_int() else panic("no number comes before {text} in {frame}")
}

// The trip in minutes, and the percentage who pay.
pub fn habits_on(frame: Str) -> (Int, Int) {
  (number_before(frame, " min a trip"), number_before(frame, "% pay"))
}
