// These tests run whole copies of the program on one simulated machine, where they share a log.
import server/scenarios { power_loss, read_file, remove_file, run_command, wait }
import ./main
import ./helpers/logs { Log, calm_lanes, door }
import ./helpers/screens {
  Screen, default_options, doubt_on, first_frame, habits_on, wait_until, write_log,
}

test "a wait that's over the target until a cashier arrives is shown, and isn't steady"
    with scenarios {
  scenarios.run(main.main, autostart: false, () => {
    // A few shoppers are waiting, and no lane is open for another 30 seconds.
    frame = first_frame(60m, [(0s, "enter 2"), (59m, "lane 1 call 90s")])
    expect frame.contains("2 in line") and frame.contains("HOLD ON")
    expect frame.contains("no lane is open")
  })
}

const stuck_doubt = "The door counter may be stuck: no closing advice."

// The calm store's door counts nobody from 12:01 until this minute, when it's back.
fn door_stuck_until(minute: Int) -> Log {
  door(-12 * 60, 0, entering: 3) + door(1, minute - 1, entering: 0) + door(minute, 90, entering: 3)
}

test "a door that counts nobody while sales go on is a doubt, and teaches nothing" with scenarios {
  scenarios.run(main.main, autostart: false, () => {
    log = calm_lanes(90m) + door_stuck_until(46)
    expect doubt_on(first_frame(19m, log)) == ""

    frames = [first_frame(21m, log), first_frame(45m, log)]
    for frame in frames {
      expect frame.contains("UNSURE") and doubt_on(frame) == stuck_doubt
    }

    expect habits_on(frames[0]) == habits_on(frames[1]) and habits_on(frames[0]).0 <= 25

    expect doubt_on(first_frame(75m, log))
      == "Counting began under half an hour ago: no closing advice."
    expect doubt_on(first_frame(77m, log)) == ""
  })
}

test "a door that counts someone after the sales have stopped isn't coming back" with scenarios {
  scenarios.run(main.main, autostart: false, () => {
    log = calm_lanes(30m) + door_stuck_until(60)
    expect doubt_on(first_frame(30m, log)) == stuck_doubt
    for time in [45m, 61m] {
      frame = first_frame(time, log)
      expect not frame.contains("stuck") and not frame.contains("Counting began")
    }
  })
}

test "sales that are up to five minutes late are learned from" with scenarios {
  scenarios.run(main.main, autostart: false, () => {
    delay = each(2m, 4m, 5m, 8m)
    log = (calm_lanes(-delay) + door(-12 * 60, 0, entering: 3)).sorted_by(
      ((at, action)) => if action.contains("sale") { at + delay } else { at }
    )

    write_log(log)
    wait_until(0s)
    frame = Screen.on_current_log().text()
    (trip, share) = habits_on(frame)
    expect (frame.contains("(learned)") and 18 <= trip <= 22 and 45 <= share <= 55)
      or (delay > 5m and frame.contains("(assumed)"))
  })
}

test "an accepted call outlasts a power cut, and counts only after its walk" with scenarios {
  scenarios.run(main.main, autostart: false, () => {
    before = Screen.on_replay(0s, [(0s, "lane 1 open"), (0s, "enter 60")], "--walk 30")
    expect before.shows("60 shopping") and before.shows("Call a cashier to lane 2")
    before.press("a")
    expect before.shows("Lane 2 is called, and counts in 30s")
    power_loss()

    // The walk that was promised stands, whatever this run's option is.
    after = Screen.on_current_log("--walk 1")
    expect after.shows("60 shopping") and after.shows("walking")
    wait(25s)
    expect after.shows("1 of 8 lanes open")
    wait(5s)
    expect after.shows("2 of 8 lanes open")
  })
}

test "screens that give orders at the same time end up agreeing" with scenarios {
  scenarios.run(main.main, autostart: false, () => {
    write_log([(0s, "lane 1 open")])
    wait_until(0s)
    screens = List.filled_by(3, _ => Screen.on_current_log(default_options))
    screens[0].press("2c3o")
    screens[1].press("2c4o")
    screens[2].press("1x2c")
    wait(2s)
    for screen in screens {
      statuses = screen.text().lines()[21].words().map(word => Text(word))
      expect statuses
        == ["closing", "walking", "open", "open", "closed", "closed", "closed", "closed"]
    }
  })
}

test "trouble with the log is shown, and no order is taken while it's missing" with scenarios {
  scenarios.run(main.main, autostart: false, () => {
    screen = Screen.on_replay(0s, [(0s, "enter"), (0s, "lane 9 open")], default_options)
    expect screen.shows("1 bad line skipped. Line 2: the store has no such lane")

    remove_file("store.log")
    expect screen.shows("Can't read") and screen.shows("The log can't be read: no closing advice")
    screen.press("o")
    expect screen.shows("Not done") and read_file("store.log") is none

    write_log([(0s, "lane 5 open")])
    expect screen.shows("1 of 8 lanes open")
    wait(5s)  // The answer to the key stays up this long.
    expect not screen.text().contains("read")
  })
}

test "a wrong command line is refused" with scenarios {
  scenarios.run(main.main, autostart: false, () => {
    wrong =
      each("", "store.log --demo", "--demo --lanes 0", "--demo --walk 0", "--demo --target 3601")
    expect run_command(wrong).exit_code == 2
  })
}
