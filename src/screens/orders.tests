// Calling, opening and closing lanes, and how that's saved.
import server/scenarios { power_loss, read_file, remove_file, wait }
import ../main
import ../helpers/logs { quiet_log }
import ../helpers/screens {
  Screen, added_actions, default_options, first_frame, wait_until, write_log,
}

test "an accepted call outlasts a power cut, and counts only after its walk" with scenarios {
  scenarios.run(main.main, autostart: false, () => {
    before = Screen.on_replay(0s, [(0s, "lane 1 open"), (0s, "enter 60")], "--walk 30")
    expect before.shows("60 shopping") and before.shows("Call a cashier to lane 2")
    before.press("a")
    expect before.shows("Lane 2 is called, and counts in 30s")
    power_loss()

    // The walk that was promised stands, whatever this run's option is.
    after = Screen.on_current_log("--walk 1")
    expect after.shows("60 shopping") and after.shows("walking")
    wait(25s)
    expect after.shows("1 of 8 lanes open")
    wait(5s)
    expect after.shows("2 of 8 lanes open")
  })
}

test "a wait that's over the target until a cashier arrives is shown, and isn't steady"
    with scenarios {
  scenarios.run(main.main, autostart: false, () => {
    // A few shoppers are waiting, and no lane is open for another 30 seconds.
    frame = first_frame(60m, [(0s, "enter 2"), (59m, "lane 1 call 90s")])
    expect frame.contains("2 in line") and frame.contains("HOLD ON")
    expect frame.contains("no lane is open")
  })
}

test "screens that give orders at the same time end up agreeing" with scenarios {
  scenarios.run(main.main, autostart: false, () => {
    write_log([(0s, "lane 1 open")])
    wait_until(0s)
    screens = List.filled_by(3, _ => Screen.on_current_log(default_options))
    screens[0].press("2c3o")
    screens[1].press("2c4o")
    screens[2].press("1x2c")
    wait(2s)
    for screen in screens {
      statuses = screen.text().lines()[21].words().map(word => Text(word))
      expect statuses
        == ["closing", "walking", "open", "open", "closed", "closed", "closed", "closed"]
    }
  })
}

test "trouble with the log is shown, and no order is taken while it's missing" with scenarios {
  scenarios.run(main.main, autostart: false, () => {
    screen = Screen.on_replay(0s, [(0s, "enter"), (0s, "lane 9 open")], default_options)
    expect screen.shows("1 bad line skipped. Line 2: the store has no such lane")

    remove_file("store.log")
    expect screen.shows("Can't read") and screen.shows("The log can't be read: no closing advice")
    screen.press("o")
    expect screen.shows("Not done") and read_file("store.log") is none

    write_log([(0s, "lane 5 open")])
    expect screen.shows("1 of 8 lanes open")
    wait(5s)  // The answer to the key stays up this long.
    expect not screen.text().contains("read")
  })
}

test "the arrows bring a lane above 9 into view, and c calls it" with scenarios {
  scenarios.run(main.main, autostart: false, () => {
    screen = Screen.on_replay(0s, quiet_log(), "--lanes 12")
    expect not screen.text().contains("Lane 12")
    screen.press("\x1b[C".repeat(11) + "c")
    expect screen.shows("Lane 12 is called, and counts in 3m.")
    expect screen.text().lines()[20].contains("Lane 12")
    expect added_actions(quiet_log()) == ["lane 12 call 180s"]
  })
}

test "an order that would change nothing is refused, and isn't saved" with scenarios {
  scenarios.run(main.main, autostart: false, () => {
    screen = Screen.on_replay(0s, quiet_log(), default_options)
    answers = [
      ("o", "Lane 1 is already open."),
      ("c", "Lane 1 is already open."),
      ("x", "Lane 1 is closing."),
      ("x", "Lane 1 is already closing."),
    ]

    for (key, answer) in answers {
      expect not screen.text().contains("Lane 1 is")
      screen.press(key)
      expect screen.shows(answer)
      wait(6s)  // The answer goes, so that it can't be taken for the next.
    }

    expect added_actions(quiet_log()) == ["lane 1 close"]
  })
}
