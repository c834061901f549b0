// These tests run whole copies of the program on one simulated machine, where they share a log.
import time
import extra/tui
import server/scenarios {
  HostProcess, becomes_true, power_loss, read_file, remove_file, run_command, start_command, wait,
  write_file,
}
import ./main

fn start_screen(arguments: Str = "store.log") -> HostProcess {
  screen = start_command(arguments, has_terminal: true)
  expect shows(screen, "lanes open")
  screen
}

fn text_on(screen: HostProcess) -> Text {
  var pane = tui.Pane.new(80, 24, 0)
  _ = pane.push(screen.terminal_output().bytes)
  pane.frame(0).text()
}

fn shows(screen: HostProcess, text: Str) -> Bool {
  becomes_true(2s, () => text_on(screen).contains(text))
}

fn write_log(actions: [Str]) {
  now = time.format(Clock.now())
  write_file("store.log", actions.map(action => "{now} {action}\n").join(""))
}

test "an accepted call outlasts a power cut, and counts only after its walk" with scenarios {
  scenarios.run(main.main, autostart: false, () => {
    write_log(["lane 1 open", "enter 60"])
    before = start_screen("store.log --walk 30")
    expect shows(before, "60 shopping") and shows(before, "Call a cashier to lane 2")
    before.type_text("a")
    expect shows(before, "Lane 2 is called, and counts in 30s")
    power_loss()

    // The walk that was promised stands, whatever this run's option is.
    after = start_screen("store.log --walk 1")
    expect shows(after, "60 shopping") and shows(after, "walking")
    wait(25s)
    expect shows(after, "1 of 8 lanes open")
    wait(5s)
    expect shows(after, "2 of 8 lanes open")
  })
}

test "screens that give orders at the same time end up agreeing" with scenarios {
  scenarios.run(main.main, autostart: false, () => {
    write_log(["lane 1 open"])
    screens = [start_screen(), start_screen(), start_screen()]
    screens[0].type_text("2c3o")
    screens[1].type_text("2c4o")
    screens[2].type_text("1x2c")
    wait(2s)
    for screen in screens {
      statuses = text_on(screen).lines()[21].words().map(word => Text(word))
      expect statuses
        == ["closing", "walking", "open", "open", "closed", "closed", "closed", "closed"]
    }
  })
}

test "trouble with the log is shown, and no order is taken while it's missing" with scenarios {
  scenarios.run(main.main, autostart: false, () => {
    write_log(["enter", "lane 9 open"])
    screen = start_screen()
    expect shows(screen, "1 bad line skipped. Line 2: the store has no such lane")

    remove_file("store.log")
    expect shows(screen, "Can't read") and shows(screen, "The log can't be read: no closing advice")
    screen.type_text("o")
    expect shows(screen, "Not done") and read_file("store.log") is none

    write_log(["lane 5 open"])
    expect shows(screen, "1 of 8 lanes open")
    wait(5s)  // The answer to the key stays up this long.
    expect not text_on(screen).contains("read")
  })
}

test "a wrong command line is refused" with scenarios {
  scenarios.run(main.main, autostart: false, () => {
    wrong =
      each("", "store.log --demo", "--demo --lanes 0", "--demo --walk 0", "--demo --target 3601")
    expect run_command(wrong).exit_code == 2
  })
}
