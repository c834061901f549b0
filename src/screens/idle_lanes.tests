// Which lane closes while some are idle, and when an idle lane is a doubt.
import server/scenarios
import ../main
import ../helpers/logs { Log, lanes_open, open_until, sales }
import ../helpers/screens { Screen, doubt_on, first_frame, lane_details }

// It ends at 13:00, after a slow hour in which only some of the open lanes sold anything.
fn quiet_hour(open: Int, selling: [Int]) -> Log {
  var log = lanes_open(open) + sales(selling, took: 60, seconds_apart: 300, until: 59m, from: 19m)
  for minute in 0..=55 by 5 { log.push((1m * minute, "enter")) }
  log
}

test "with no idle lane, the highest closes" with scenarios {
  scenarios.run(main.main, autostart: false, () => {
    frame = first_frame(60m, quiet_hour(open: 2, selling: [1, 2]))
    expect lane_details(frame) == "78s 78s" and frame.contains("Lane 2 can close")
  })
}

test "the idle lane is the one to close, even if it's the lowest" with scenarios {
  scenarios.run(main.main, autostart: false, () => {
    frame = first_frame(60m, quiet_hour(open: 2, selling: [2]))
    expect lane_details(frame) == "idle 78s" and frame.contains("Lane 1 can close")
  })
}

test "of several idle lanes, the highest closes first" with scenarios {
  scenarios.run(main.main, autostart: false, () => {
    frame = first_frame(60m, quiet_hour(open: 3, selling: [3]))
    expect lane_details(frame) == "idle idle 78s" and frame.contains("Lane 2 can close")
    expect doubt_on(frame) == ""
  })
}

test "it's unsure of idle lanes that are needed, and calls for help once they close"
    with scenarios {
  scenarios.run(main.main, autostart: false, () => {
    log = open_until(40, entering: 1) + sales([1], took: 60, seconds_apart: 70, until: 40m)
    screen = Screen.on_replay(40m, log)
    expect screen.text().contains("UNSURE") and screen.text().contains("→ 2 in line")
    expect doubt_on(screen.text()) == "Lane 2 is idle, so check its cashier: no closing advice."

    screen.press("2x3x")
    expect screen.shows("CALL NOW") and screen.shows("Call a cashier to lane 4 now")
    expect doubt_on(screen.text()) == ""
  })
}

test "only a head count of 0 puts off the doubt about an idle lane" with scenarios {
  scenarios.run(main.main, autostart: false, () => {
    (waiting, now, is_doubted) =
      each((2, 40m + 10s, true), (0, 40m + 10s, false), (0, 50m, false), (0, 51m, true))

    var log = open_until(now.seconds() / 60, entering: 1)
      + sales([1], took: 60, seconds_apart: 70, until: now)
    log.push((40m + 10s, "{waiting} waiting"))
    frame = first_frame(now, log)
    expect frame.contains(if is_doubted { "UNSURE" } else { "Lane 3 can close" })
    expect frame.contains("Lane 2 is idle, so check its cashier") == is_doubted
  })
}
