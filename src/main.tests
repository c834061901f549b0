// These tests run the real main on a fake terminal. Time is simulated, so waiting takes no time.
import sockets { FakeSignals }
import system { FakeDisk, FakeEnv, FakeLog, FakeStdin, FakeStdout }
import unix { FakeTerminal }

with Env = FakeEnv { vars: Map(), arguments: ["store.log"] },
  Fs, Disk, FileInfo, FileControl = disk_with_log(),
  Log = FakeLog.new(),
  Signals = FakeSignals.new(),
  Stdin = FakeStdin { input: [], stays_open: true },
  Stdout, Console = FakeStdout.new(),
  Terminal = FakeTerminal.new()

fn disk_with_log() -> FakeDisk {
  var disk = FakeDisk.new()
  disk.write_file("store.log", "2027-03-01T08:55:00Z lane 1 open\n2027-03-01T08:56:00Z enter 3\n")
  disk
}

test "q quits, and the terminal is put back" {
  // If the q were lost, the program would rightly keep running.
  run_as_written()
  Stdin.after(1s, "8c")
  Stdin.after(2s, "q")
  expect main() == 0 and Terminal.mode is :normal
  expect Stdout.out.contains("walking") and Fs.files["store.log"].ends_with(" lane 8 call 180s\n")
}

test "an order that can't be saved isn't shown as done" {
  run_as_written()
  Fs.free_bytes = 0
  Stdin.after(1s, "8c")
  Stdin.after(2s, "q")
  expect main() == 0
  expect Stdout.out.contains("Not done") and not Stdout.out.contains("walking")
}

test "nor is a head count that can't be saved" {
  run_as_written()
  Fs.free_bytes = 0
  Stdin.after(1s, "n15\r")
  Stdin.after(2s, "q")
  expect main() == 0
  expect Stdout.out.contains("Not done") and not Stdout.out.contains("Counted")
}

test "Ctrl-C isn't a success" {
  run_as_written()
  Stdin.after(1s, each("\x03", "n4\x03"))
  expect main() == 130
}

test "the terminal is put back after SIGTERM" {
  run_as_written()  // If the signal were lost, the program would rightly keep running.
  Signals.after(1s, :term)
  _ = main()
  expect Terminal.mode is :normal and Signals.exit_signal == :term
}

test "it says so if there's no terminal" {
  Terminal.attached = false
  expect main() == 1 and Log.lines.any(line => line.contains("can't use the terminal"))
}

test "a log that isn't there is an error, and isn't created" {
  _ = Fs.files.swap_remove("store.log")
  Stdin.after(1s, "q")
  expect main() == 1 and Log.lines.any(line => line.contains("no such file"))
  expect not Fs.files.has("store.log")
}
