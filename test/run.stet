// Types into the built program, PROGRAM, on a terminal of its own, and checks what it draws.
//
// Keep this to starting, a key or two and quitting. Test whole screens with a ui.Session.
import exec
import io
import net
import settings
import tasks
import time
import extra/tui

// Plays the program's output on `screen`, which is a terminal emulator, until that shows `text`.
fn wait_for(terminal: net.Conn, edit screen: tui.Pane, text: Str) {
  while not screen.frame(0).text().contains(text) {
    output = tasks.limit_waits(10s, () => terminal.next()) catch _ { none }
    _ = screen.push(output else panic("it didn't show {text}, but {screen.frame(0).text()}"))
  }
}

// The screen is frozen from the first key until the lock is released.
fn accept_twice_while_locked(terminal: net.Conn) {
  _lock = io.lock("store.log")
  for pause in [1s, 500ms] {
    terminal.add("a".bytes)
    _ = tasks.sleep(pause)
  }
}

fn main() {
  program = settings.program("PROGRAM") else panic("PROGRAM isn't set")
  io.save("store.log", "{time.format(Clock.now())} lane 1 open\n")
  options = exec.Start {
    input: :terminal,
    output: :terminal,
    rows: 24,
    columns: 80,
    input_permit: exec.any_input(),
  }

  :started(child) = exec.start("{program} store.log", options) else panic("it didn't start")
  terminal = Exec.stream(child, :input) else panic("it has no terminal")
  var screen = tui.Pane.new(80, 24, 0)
  wait_for(terminal, edit screen, "1 of 8 lanes open")
  io.append_lines("store.log", "{time.format(Clock.now() - 10m)} enter 200\n")
  wait_for(terminal, edit screen, "Call a cashier to lane 2")
  accept_twice_while_locked(terminal)
  wait_for(terminal, edit screen, "walking")
  terminal.add("n120\r".bytes)
  wait_for(terminal, edit screen, "Counted 120 at")
  if io.read_text("store.log").count(" call ") != 1 { panic("the second a called a lane") }

  // An `a` works as soon as its lane is named.
  for lane in 3..=8 {
    wait_for(terminal, edit screen, "Call a cashier to lane {lane}")
    terminal.add("a".bytes)
  }

  wait_for(terminal, edit screen, "Lane 8 is called")
  terminal.add("q".bytes)

  // Read to the end, since it can't end while the terminal's buffer is full.
  while tasks.limit_waits(10s, () => terminal.next()) is not none {}
  if not exec.wait_for_end(child) is :exited(0) { panic("it didn't end cleanly") }
}
