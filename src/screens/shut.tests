// When the screen says SHUT, and what brings the usual one back.
import server/scenarios
import ../main
import ../helpers/logs { Log, door, sales }
import ../helpers/screens { Screen, doubt_on, first_frame, read_log }

// Returns the log up to this minute of a store whose 30 shoppers had all paid by 12:50.
fn closing_up(last_minute: Int) -> Log {
  orders: Log = [(0s, "lane 1 open"), (55m, "lane 1 close")]
  orders
    + door(0, 29, entering: 1)
    + door(30, last_minute, entering: 0)
    + sales([1], took: 60, seconds_apart: 60, until: 50m, from: 21m)
}

test "a shut store shows no line or wait, and calls nobody" with scenarios {
  scenarios.run(main.main, autostart: false, () => {
    minute = each(56, 120)
    screen = Screen.on_replay(1m * minute, closing_up(minute))
    frame = screen.text()
    expect frame.contains("SHUT") and frame.contains("No lane is open, and nobody is coming in")
    expect not frame.contains("in line") and not frame.lower_ascii().contains("wait")
    expect frame.lines()[19].contains("0 of 4 lanes open")

    log = read_log()
    screen.press("a")
    expect screen.shows("No call is advised") and read_log() == log
  })
}

test "a shut store still shows its doubts and bad lines" with scenarios {
  scenarios.run(main.main, autostart: false, () => {
    frame = first_frame(11m, [(0s, "enter 0"), (0s, "lane 9 open")])
    expect frame.contains("SHUT") and frame.contains("1 bad line skipped")
    expect doubt_on(frame) == "The door counter is silent: no closing advice."
  })
}

test "calling or opening a lane brings the usual screen back" with scenarios {
  scenarios.run(main.main, autostart: false, () => {
    screen = Screen.on_replay(2h, closing_up(120))
    expect screen.shows("SHUT")
    screen.press(each("c", "o"))
    expect screen.shows("→ 4 in line") and screen.shows("Projected wait")
    expect not screen.text().contains("SHUT")
  })
}

test "someone who comes in brings the warning back for 15 minutes" with scenarios {
  scenarios.run(main.main, autostart: false, () => {
    (minute, badge, headline) = each(
      (134, "CALL NOW", "Call a cashier to lane 1 now"),
      (135, "SHUT", "No lane is open, and nobody is coming in"),
    )

    var log = closing_up(minute)
    log.push((2h, "enter"))
    frame = first_frame(1m * minute, log)
    expect frame.contains(badge) and frame.contains(headline)
  })
}

test "people who are counted waiting bring the warning back for 15 minutes" with scenarios {
  scenarios.run(main.main, autostart: false, () => {
    (waiting, minute, is_shut) = each((3, 60, false), (3, 74, false), (3, 75, true), (0, 60, true))
    var log = closing_up(minute)
    log.push((60m, "{waiting} waiting"))
    frame = first_frame(1m * minute, log)
    expect frame.contains(if is_shut { "SHUT" } else { "CALL NOW" })
    expect frame.contains("Call a cashier to lane 1 now") != is_shut
    expect frame.contains("Counted") != is_shut
  })
}
