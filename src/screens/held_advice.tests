// How long advice stays on the screen, and what ends it early.
import server/scenarios { write_file }
import ../main
import ../helpers/logs { Log, open_until, sales }
import ../helpers/screens { Screen, doubt_on, read_log }

// Three lanes just keep up, until a short sale at 13:20:30 shows that the line was empty.
fn near_the_target() -> Log {
  var log = open_until(82, entering: 2)
    + sales([1, 2], took: 80, seconds_apart: 80, until: 82m)
    + sales([3], took: 80, seconds_apart: 80, until: 79m)

  log.push((80m + 30s, "lane 3 sale 20s"))
  log.push((81m + 50s, "lane 3 sale 80s"))
  log
}

fn calls_lane_4(frame: Str) -> Bool {
  frame.contains("CALL NOW") and frame.contains("Call a cashier to lane 4 now")
}

// Returns a screen at 13:20:40 that's holding a call, ten seconds after the forecast dropped it.
fn holding_a_call() -> Screen {
  var screen = Screen.on_replay(80m + 10s, near_the_target())
  expect calls_lane_4(screen.text())
  frame = screen.at(80m + 40s)
  expect calls_lane_4(frame) and frame.contains("within the 3m target")
  screen
}

test "a call stays up for 60 seconds, above the latest waits" with scenarios {
  scenarios.run(main.main, autostart: false, () => {
    var screen = holding_a_call()
    frame = screen.at(81m + 9s)
    expect calls_lane_4(frame) and frame.contains("within the 3m target")
    expect screen.at(81m + 10s).contains("STEADY")
  })
}

test "a call that's held can be accepted" with scenarios {
  scenarios.run(main.main, autostart: false, () => {
    screen = holding_a_call()
    screen.press("a")
    expect screen.shows("Lane 4 is called") and screen.text().contains("STEADY")
    expect read_log().ends_with(" lane 4 call 180s\n")
  })
}

test "a head count or an order from any screen ends the hold" with scenarios {
  scenarios.run(main.main, autostart: false, () => {
    screen = holding_a_call()
    screens = [screen, Screen.on_current_log()]
    screens[each(0, 1)].press(each("n0\r", "4c"))
    expect screen.shows("STEADY")
  })
}

test "a head count that's canceled or an order that's refused doesn't" with scenarios {
  scenarios.run(main.main, autostart: false, () => {
    var screen = holding_a_call()
    screen.press(each("n0\x1b", "1o"))
    expect calls_lane_4(screen.at(81m + 9s)) and screen.at(81m + 10s).contains("STEADY")
  })
}

test "a restart holds nothing from before it" with scenarios {
  scenarios.run(main.main, autostart: false, () => {
    screen = holding_a_call()
    screen.quit()
    expect Screen.on_current_log().text().contains("STEADY")
  })
}

test "a call that has had its 60 seconds goes at once" with scenarios {
  scenarios.run(main.main, autostart: false, () => {
    var screen = Screen.on_replay(79m + 10s, near_the_target())
    expect calls_lane_4(screen.text()) and calls_lane_4(screen.at(80m + 29s))
    expect screen.at(80m + 30s).contains("STEADY")
  })
}

test "STEADY and UNSURE are held as one, and follow the doubts" with scenarios {
  scenarios.run(main.main, autostart: false, () => {
    var screen = Screen.on_replay(29m + 30s, open_until(31, entering: 0))
    expect screen.text().contains("UNSURE")
    for time in [30m, 30m + 29s] {
      frame = screen.at(time)
      expect frame.contains("STEADY") and doubt_on(frame) == ""
    }

    expect screen.at(30m + 30s).contains("Lane 3 can close")
  })
}

test "a countdown that's dropped runs on to CALL NOW, and can be accepted" with scenarios {
  scenarios.run(main.main, autostart: false, () => {
    var log = open_until(0, entering: 0)
    log.push((0s, "enter 80"))
    var screen = Screen.on_replay(40s, log, "--lanes 4 --walk 900")
    expect screen.text().contains("Call a cashier to lane 4 by 12:01")

    // The door count is taken out of the log, which is then read again.
    write_file("store.log", read_log().replace("enter 80", "enter 0"))
    frame = screen.at(59s)
    expect frame.contains("lane 4 by 12:01") and frame.contains("within the 3m target")
    expect calls_lane_4(screen.at(1m))
    screen.press("a")
    expect screen.shows("Lane 4 is called")
  })
}

test "HOLD ON stays up for 60 seconds" with scenarios {
  scenarios.run(main.main, autostart: false, () => {
    var screen = Screen.on_replay(80m + 10s, near_the_target(), "--lanes 4 --target 300")
    expect screen.text().contains("HOLD ON")
    for second in 11..70 { expect screen.at(80m + 1s * second).contains("HOLD ON") }
    expect screen.at(81m + 10s).contains("STEADY")
  })
}

test "calm advice goes at once when a crowd comes in" with scenarios {
  scenarios.run(main.main, autostart: false, () => {
    (start, calm) = each((20m, "UNSURE"), (40m, "Lane 3 can close"))
    var log = open_until(41, entering: 0)
    log.push((start + 10s, "enter 200"))
    var screen = Screen.on_replay(start, log)
    expect screen.at(start + 9s).contains(calm)
    expect screen.at(start + 10s).contains("Call a cashier to lane 4")
  })
}
