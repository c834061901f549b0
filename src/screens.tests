// These tests run whole copies of the program on one simulated machine, where they share a log.
import server/scenarios {
  power_loss, read_file, remove_file, run_command, set_disk_fault, wait, write_file,
}
import ./main
import ./helpers/logs { Log, calm_lanes, door, open_until, sales }
import ./helpers/screens {
  Screen, add_line, default_options, doubt_on, first_frame, habits_on, read_log, wait_until,
  write_log,
}

test "a wait that's over the target until a cashier arrives is shown, and isn't steady"
    with scenarios {
  scenarios.run(main.main, autostart: false, () => {
    // A few shoppers are waiting, and no lane is open for another 30 seconds.
    frame = first_frame(60m, [(0s, "enter 2"), (59m, "lane 1 call 90s")])
    expect frame.contains("2 in line") and frame.contains("HOLD ON")
    expect frame.contains("no lane is open")
  })
}

// Three lanes just keep up, until a short sale at 13:20:30 shows that the line was empty.
fn near_the_target() -> Log {
  var log = open_until(82, entering: 2)
    + sales([1, 2], took: 80, seconds_apart: 80, until: 82m)
    + sales([3], took: 80, seconds_apart: 80, until: 79m)

  log.push((80m + 30s, "lane 3 sale 20s"))
  log.push((81m + 50s, "lane 3 sale 80s"))
  log
}

fn calls_lane_4(frame: Str) -> Bool {
  frame.contains("CALL NOW") and frame.contains("Call a cashier to lane 4 now")
}

// Returns a screen at 13:20:40 that's holding a call, ten seconds after the forecast dropped it.
fn holding_a_call() -> Screen {
  var screen = Screen.on_replay(80m + 10s, near_the_target())
  expect calls_lane_4(screen.text())
  frame = screen.at(80m + 40s)
  expect calls_lane_4(frame) and frame.contains("within the 3m target")
  screen
}

test "a call stays up for 60 seconds, above the latest waits" with scenarios {
  scenarios.run(main.main, autostart: false, () => {
    var screen = holding_a_call()
    frame = screen.at(81m + 9s)
    expect calls_lane_4(frame) and frame.contains("within the 3m target")
    expect screen.at(81m + 10s).contains("STEADY")
  })
}

test "a call that's held can be accepted" with scenarios {
  scenarios.run(main.main, autostart: false, () => {
    screen = holding_a_call()
    screen.press("a")
    expect screen.shows("Lane 4 is called") and screen.text().contains("STEADY")
    expect read_log().ends_with(" lane 4 call 180s\n")
  })
}

test "a head count or an order from any screen ends the hold" with scenarios {
  scenarios.run(main.main, autostart: false, () => {
    screen = holding_a_call()
    screens = [screen, Screen.on_current_log()]
    screens[each(0, 1)].press(each("n0\r", "4c"))
    expect screen.shows("STEADY")
  })
}

test "a head count that's canceled or an order that's refused doesn't" with scenarios {
  scenarios.run(main.main, autostart: false, () => {
    var screen = holding_a_call()
    screen.press(each("n0\x1b", "1o"))
    expect calls_lane_4(screen.at(81m + 9s)) and screen.at(81m + 10s).contains("STEADY")
  })
}

test "a restart holds nothing from before it" with scenarios {
  scenarios.run(main.main, autostart: false, () => {
    screen = holding_a_call()
    screen.quit()
    expect Screen.on_current_log().text().contains("STEADY")
  })
}

test "a call that has had its 60 seconds goes at once" with scenarios {
  scenarios.run(main.main, autostart: false, () => {
    var screen = Screen.on_replay(79m + 10s, near_the_target())
    expect calls_lane_4(screen.text()) and calls_lane_4(screen.at(80m + 29s))
    expect screen.at(80m + 30s).contains("STEADY")
  })
}

test "STEADY and UNSURE are held as one, and follow the doubts" with scenarios {
  scenarios.run(main.main, autostart: false, () => {
    var screen = Screen.on_replay(29m + 30s, open_until(31, entering: 0))
    expect screen.text().contains("UNSURE")
    for time in [30m, 30m + 29s] {
      frame = screen.at(time)
      expect frame.contains("STEADY") and doubt_on(frame) == ""
    }

    expect screen.at(30m + 30s).contains("Lane 3 can close")
  })
}

test "a countdown that's dropped runs on to CALL NOW, and can be accepted" with scenarios {
  scenarios.run(main.main, autostart: false, () => {
    var log = open_until(0, entering: 0)
    log.push((0s, "enter 80"))
    var screen = Screen.on_replay(40s, log, "--lanes 4 --walk 900")
    expect screen.text().contains("Call a cashier to lane 4 by 12:01")

    // The door count is taken out of the log, which is then read again.
    write_file("store.log", read_log().replace("enter 80", "enter 0"))
    frame = screen.at(59s)
    expect frame.contains("lane 4 by 12:01") and frame.contains("within the 3m target")
    expect calls_lane_4(screen.at(1m))
    screen.press("a")
    expect screen.shows("Lane 4 is called")
  })
}

test "HOLD ON stays up for 60 seconds" with scenarios {
  scenarios.run(main.main, autostart: false, () => {
    var screen = Screen.on_replay(80m + 10s, near_the_target(), "--lanes 4 --target 300")
    expect screen.text().contains("HOLD ON")
    for second in 11..70 { expect screen.at(80m + 1s * second).contains("HOLD ON") }
    expect screen.at(81m + 10s).contains("STEADY")
  })
}

test "calm advice goes at once when a crowd comes in" with scenarios {
  scenarios.run(main.main, autostart: false, () => {
    (start, calm) = each((20m, "UNSURE"), (40m, "Lane 3 can close"))
    var log = open_until(41, entering: 0)
    log.push((start + 10s, "enter 200"))
    var screen = Screen.on_replay(start, log)
    expect screen.at(start + 9s).contains(calm)
    expect screen.at(start + 10s).contains("Call a cashier to lane 4")
  })
}

test "a calls the lane that's named, though the forecast has moved to another" with scenarios {
  scenarios.run(main.main, autostart: false, () => {
    // Lane 3 is the lowest closed lane from 12:45.
    var log = open_until(46, entering: 5)
    log.push((40m, "lane 3 close"))
    var screen = Screen.on_replay(44m + 50s, log)
    (time, lane) = each((45m + 49s, 4), (45m + 50s, 3))
    expect screen.at(time).contains("Call a cashier to lane {lane} now")
    screen.press("a")
    expect screen.shows("Lane {lane} is called")
    expect read_log().ends_with(" lane {lane} call 180s\n")
  })
}

const stuck_doubt = "The door counter may be stuck: no closing advice."

// The calm store's door counts nobody from 12:01 until this minute, when it's back.
fn door_stuck_until(minute: Int) -> Log {
  door(-12 * 60, 0, entering: 3) + door(1, minute - 1, entering: 0) + door(minute, 90, entering: 3)
}

test "a door that counts nobody while sales go on is a doubt, and teaches nothing" with scenarios {
  scenarios.run(main.main, autostart: false, () => {
    log = calm_lanes(90m) + door_stuck_until(46)
    expect doubt_on(first_frame(19m, log)) == ""

    frames = [first_frame(21m, log), first_frame(45m, log)]
    for frame in frames {
      expect frame.contains("UNSURE") and doubt_on(frame) == stuck_doubt
    }

    expect habits_on(frames[0]) == habits_on(frames[1]) and habits_on(frames[0]).0 <= 25

    expect doubt_on(first_frame(75m, log))
      == "Counting began under half an hour ago: no closing advice."
    expect doubt_on(first_frame(77m, log)) == ""
  })
}

test "a door that counts someone after the sales have stopped isn't coming back" with scenarios {
  scenarios.run(main.main, autostart: false, () => {
    log = calm_lanes(30m) + door_stuck_until(60)
    expect doubt_on(first_frame(30m, log)) == stuck_doubt
    for time in [45m, 61m] {
      frame = first_frame(time, log)
      expect not frame.contains("stuck") and not frame.contains("Counting began")
    }
  })
}

test "sales that are up to five minutes late are learned from" with scenarios {
  scenarios.run(main.main, autostart: false, () => {
    delay = each(2m, 4m, 5m, 8m)
    log = (calm_lanes(-delay) + door(-12 * 60, 0, entering: 3)).sorted_by(
      ((at, action)) => if action.contains("sale") { at + delay } else { at }
    )

    write_log(log)
    wait_until(0s)
    frame = Screen.on_current_log().text()
    (trip, share) = habits_on(frame)
    expect (frame.contains("(learned)") and 18 <= trip <= 22 and 45 <= share <= 55)
      or (delay > 5m and frame.contains("(assumed)"))
  })
}

// Starts a screen for eight lanes in a rush, which names lane 2.
fn naming_lane_2() -> Screen {
  screen = Screen.on_replay(10m, [(0s, "enter 200"), (0s, "lane 1 open")], default_options)
  expect screen.shows("Call a cashier to lane 2 ")
  screen
}

// What has been added to that screen's log, without the times.
fn added_actions() -> List<Text> {
  read_log().lines()[2..].map(line => Text(line.cut(' ').1 else ""))
}

test "a second a calls nobody until the screen names the next lane" with scenarios {
  scenarios.run(main.main, autostart: false, () => {
    screen = naming_lane_2()
    if each(false, true) {
      screen.press("aa")
    } else {
      set_disk_fault(:slow(1500ms))
      screen.press("a")
      wait(1s)
      expect screen.text().contains("Call a cashier to lane 2 ")
      screen.press("a")
      set_disk_fault(:ok)
    }

    expect screen.shows("Call a cashier to lane 3 ")
    wait(2s)
    expect added_actions() == ["lane 2 call 180s"]
    screen.press("a")
    expect screen.shows("Lane 3 is called")
    expect added_actions() == ["lane 2 call 180s", "lane 3 call 180s"]
  })
}

test "other keys that are pressed while the screen is frozen still act" with scenarios {
  scenarios.run(main.main, autostart: false, () => {
    screen = naming_lane_2()
    set_disk_fault(:slow(1500ms))
    screen.press("a")
    wait(1s)
    screen.press("a5cn40\r")
    wait(20s)
    expect added_actions() == ["lane 2 call 180s", "lane 5 call 180s", "40 waiting"]
  })
}

// Each of these can change which lane is named, and only `a` calls one.
table Keys   | text: Str {
  accept     | "a"
  open_next  | "2o"
  cancel     | "2x"
  count_none | "n0\r"
  count_many | "n99\r"
}

// Keys that arrive together, whether another screen has just opened lane 3, and the tenths of a
// second until the next.
data Burst { keys: List<Keys>, is_lane_opened: Bool, tenths: Tenths } where keys.size <= 4
type Tenths = Int where 1 <= it <= 20
type Bursts = List<Burst> where it.size <= 5

test "whatever is typed and however slow the disk, a calls only a lane that was named then" (
  bursts: Bursts,
  is_slow: Bool,
) with scenarios {
  set_time_limit(120s)
  scenarios.run(main.main, autostart: false, () => {
    screen = naming_lane_2()
    if is_slow { set_disk_fault(:slow(1500ms), optional: true) }
    var allowed = List<Text>()
    for burst in bursts {
      if screen.text().cut_text("Call a cashier to lane ").1 is some(rest) {
        for _ in 0..burst.keys.count(keys => keys is :accept) {
          allowed.push("lane {rest.cut(' ').0} call 180s")
        }
      }

      if burst.is_lane_opened and not is_slow { add_line(10m, "lane 3 open") }
      screen.press(burst.keys.map(keys => keys.text).join(""))
      wait(100ms * burst.tenths)
    }

    // Each call is for a later press than the one before it.
    wait(1m)
    for call in added_actions().filter(action => action.contains("call")) {
      expect allowed.has(call)
      allowed.remove_range(0, (allowed.find(call) else panic("it's there")) + 1)
    }
  })
}

test "an accepted call outlasts a power cut, and counts only after its walk" with scenarios {
  scenarios.run(main.main, autostart: false, () => {
    before = Screen.on_replay(0s, [(0s, "lane 1 open"), (0s, "enter 60")], "--walk 30")
    expect before.shows("60 shopping") and before.shows("Call a cashier to lane 2")
    before.press("a")
    expect before.shows("Lane 2 is called, and counts in 30s")
    power_loss()

    // The walk that was promised stands, whatever this run's option is.
    after = Screen.on_current_log("--walk 1")
    expect after.shows("60 shopping") and after.shows("walking")
    wait(25s)
    expect after.shows("1 of 8 lanes open")
    wait(5s)
    expect after.shows("2 of 8 lanes open")
  })
}

test "screens that give orders at the same time end up agreeing" with scenarios {
  scenarios.run(main.main, autostart: false, () => {
    write_log([(0s, "lane 1 open")])
    wait_until(0s)
    screens = List.filled_by(3, _ => Screen.on_current_log(default_options))
    screens[0].press("2c3o")
    screens[1].press("2c4o")
    screens[2].press("1x2c")
    wait(2s)
    for screen in screens {
      statuses = screen.text().lines()[21].words().map(word => Text(word))
      expect statuses
        == ["closing", "walking", "open", "open", "closed", "closed", "closed", "closed"]
    }
  })
}

test "trouble with the log is shown, and no order is taken while it's missing" with scenarios {
  scenarios.run(main.main, autostart: false, () => {
    screen = Screen.on_replay(0s, [(0s, "enter"), (0s, "lane 9 open")], default_options)
    expect screen.shows("1 bad line skipped. Line 2: the store has no such lane")

    remove_file("store.log")
    expect screen.shows("Can't read") and screen.shows("The log can't be read: no closing advice")
    screen.press("o")
    expect screen.shows("Not done") and read_file("store.log") is none

    write_log([(0s, "lane 5 open")])
    expect screen.shows("1 of 8 lanes open")
    wait(5s)  // The answer to the key stays up this long.
    expect not screen.text().contains("read")
  })
}

test "a wrong command line is refused" with scenarios {
  scenarios.run(main.main, autostart: false, () => {
    wrong =
      each("", "store.log --demo", "--demo --lanes 0", "--demo --walk 0", "--demo --target 3601")
    expect run_command(wrong).exit_code == 2
  })
}
