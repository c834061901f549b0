// How a head count is given and saved, and what it does to the line.
import time
import server/scenarios { power_loss, read_file, remove_file, wait }
import ../main
import ../helpers/logs { Log, calm_store, door, lanes_open, open_until, sales }
import ../helpers/screens {
  Screen, add_line, default_options, first_frame, number_before, read_log, wait_until, write_log,
}

// Lane 1 is open and sells nothing, and 20 people come in at noon.
fn twenty_shoppers(last_minute: Int) -> Log {
  lanes_open(1) + door(0, 0, entering: 20) + door(1, last_minute, entering: 0)
}

// Returns the log until `now` of a store whose three lanes never pause, and just keep up.
fn keeping_up(now: Duration) -> Log {
  open_until(now.seconds() / 60, entering: 2)
    + sales([1, 2, 3], took: 80, seconds_apart: 80, until: now)
}

// Returns the log until `now` of a store whose second and third cashiers were away from 12:59, and
// sold again at 13:21:20 and 13:22:20.
fn cashiers_back(now: Duration) -> Log {
  open_until(now.seconds() / 60, entering: 2)
    + sales([1], took: 80, seconds_apart: 90, until: now)
    + sales([2, 3], took: 80, seconds_apart: 90, until: 59m)
    + sales([2], took: 80, seconds_apart: 90, until: now, from: 81m + 20s)
    + sales([3], took: 80, seconds_apart: 90, until: now, from: 82m + 20s)
}

fn is_calling_for_28(frame: Str) -> Bool {
  frame.contains("Counted 28")
    and frame.contains("CALL NOW")
    and 27 <= number_before(frame, " in line") <= 29
}

test "a head count that's typed is saved, and outlasts a power cut" with scenarios {
  scenarios.run(main.main, autostart: false, () => {
    screen = Screen.on_replay(10m + 10s, twenty_shoppers(10))
    log = read_log()
    expect screen.shows("→ 16 shopping → 4 in line")

    (keys, waiting, shopping) = each(("n1x7\x7f5\r", 15, 5), ("n25\r", 25, 0))
    screen.press(keys)
    wanted = "→ {shopping} shopping → {waiting} in line"
    expect screen.shows(wanted) and screen.shows("1 of 4 lanes open")

    added = read_log().trim_prefix(log).words().map(word => Text(word))
    expect added[0].starts_with("2027-03-01T12:10:10") and added[1..] == ["{waiting}", "waiting"]

    power_loss()
    after = Screen.on_current_log()
    expect after.shows(wanted) and after.shows("Counted {waiting} at 12:10")
  })
}

test "a head count that's canceled or empty saves nothing" with scenarios {
  scenarios.run(main.main, autostart: false, () => {
    screen = Screen.on_replay(10m + 10s, twenty_shoppers(10))
    log = read_log()
    (keys, is_still_asking) = each(("n4\x1b", false), ("n\r", true))
    screen.press(keys)
    wait(1s)
    expect screen.text().contains("How many are waiting?") == is_still_asking
    expect read_log() == log
  })
}

test "a head count is dated at Enter, and is shown for 30 minutes" with scenarios {
  scenarios.run(main.main, autostart: false, () => {
    screen = Screen.on_replay(10m + 10s, twenty_shoppers(10))
    screen.press("n7")
    wait(2m)
    screen.press("\r")
    expect screen.shows("Counted 7 at 12:12")
    wait(30m - 2s)
    expect screen.text().contains("Counted 7 at 12:12")
    wait(3s)
    expect not screen.text().contains("Counted")
  })
}

test "screens that give head counts at the same time agree on the last one" with scenarios {
  scenarios.run(main.main, autostart: false, () => {
    write_log([(0s, "lane 1 open"), (0s, "enter 20")])
    wait_until(0s)
    screens = List.filled_by(3, _ => Screen.on_current_log(default_options))
    for at, screen in screens { screen.press("n{at + 5}\r") }
    wait(2s)

    lines = read_log().lines().map(line => line.words().map(word => Text(word)))
    expect lines.size == 5
    last = lines[2..].sorted_by(words => time.parse(words[0]) else panic("it's a time"))[2][1]
    for screen in screens {
      expect screen.shows("→ {last} in line") and screen.shows("Counted {last} at")
    }
  })
}

test "no head count is taken while the log is missing" with scenarios {
  scenarios.run(main.main, autostart: false, () => {
    screen = Screen.on_replay(0s, [(0s, "lane 1 open")], default_options)
    remove_file("store.log")
    screen.press("n4\r")
    expect screen.shows("Not done") and read_file("store.log") is none
  })
}

test "a head count takes people from those still shopping, unless it was a slip" with scenarios {
  scenarios.run(main.main, autostart: false, () => {
    (second, shopping) = each((10, 5), (11, 0))
    now = 11m + 1s * second
    counts: Log = [(10m + 10s, "51 waiting"), (now, "15 waiting")]
    expect first_frame(now, twenty_shoppers(11) + counts)
      .contains("→ {shopping} shopping → 15 in line")
  })
}

test "a head count replaces one from a fast clock, on every screen and after a restart"
    with scenarios {
  scenarios.run(main.main, autostart: false, () => {
    var screen = Screen.on_replay(0s, calm_store(2))
    other = Screen.on_current_log()
    expect screen.at(3s).contains("Lane 3 can close")
    add_line(33s, "2 waiting")
    expect screen.at(12s).contains("Counted 2 at")

    wait_until(13s)
    screen.press("n28\r")
    expect is_calling_for_28(screen.at(14s)) and is_calling_for_28(other.text())
    for restart in [15s, 75s] {
      _ = screen.at(restart)
      expect is_calling_for_28(Screen.on_current_log().text())
    }
  })
}

test "a head count goes by its time, wherever it is in the log" with scenarios {
  scenarios.run(main.main, autostart: false, () => {
    var log = keeping_up(80m).sorted_by(line => line.0)
    log.push((70m + 10s, "12 waiting"))
    write_log(if each(false, true) { log.sorted_by(line => line.0) } else { log })
    wait_until(80m)
    frame = Screen.on_current_log().text()

    // Worked out in fractions, these are 35.56 and 5.46.
    expect frame.contains("→ 36 shopping → 5 in line")
  })
}

test "a head count of 0 ends a call that only the margin asked for" with scenarios {
  scenarios.run(main.main, autostart: false, () => {
    now = 80m + 10s
    var log = keeping_up(now)
    if each(false, true) {
      log.push((now, "0 waiting"))
      frame = first_frame(now, log)
      expect frame.contains("STEADY") and frame.contains("→ 42 shopping → 0 in line")
    } else {
      expect first_frame(now, log).contains("CALL NOW")
    }
  })
}

test "a cashier who returns after a head count doesn't make the line vanish" with scenarios {
  scenarios.run(main.main, autostart: false, () => {
    var log = cashiers_back(85m)
    log.push((80m + 10s, "28 waiting"))
    frame = first_frame(85m, log)
    expect frame.contains("CALL NOW") and frame.contains("Call a cashier to lane 4 now")
    expect frame.contains("→ 30 in line") and frame.contains("Counted 28 at 13:20")
  })
}

test "a head count brings back those who were dropped when cashiers returned" with scenarios {
  scenarios.run(main.main, autostart: false, () => {
    now = 85m + 10s
    var log = cashiers_back(now)
    if each(false, true) {
      log.push((now, "26 waiting"))
      frame = first_frame(now, log)
      expect frame.contains("CALL NOW") and frame.contains("→ 42 shopping → 26 in line")
    } else {
      frame = first_frame(85m, cashiers_back(85m))
      expect frame.contains("STEADY") and frame.contains("→ 2 in line")
    }
  })
}
