// Which lane `a` calls, and when it calls nobody.
import server/scenarios { set_disk_fault, wait }
import ../main
import ../helpers/logs { open_until, rush_log }
import ../helpers/screens { Screen, add_line, added_actions, default_options, read_log }

// Starts a screen for eight lanes in a rush, which names lane 2.
fn naming_lane_2() -> Screen {
  screen = Screen.on_replay(0s, rush_log(), default_options)
  expect screen.shows("Call a cashier to lane 2 ")
  screen
}

// Each of these can change which lane is named, and only `a` calls one.
table Keys   | text: Str {
  accept     | "a"
  open_next  | "2o"
  cancel     | "2x"
  count_none | "n0\r"
  count_many | "n99\r"
}

// Keys that arrive together, whether another screen has just opened lane 3, and the tenths of a
// second until the next.
data Burst { keys: List<Keys>, is_lane_opened: Bool, tenths: Tenths } where keys.size <= 4
type Tenths = Int where 1 <= it <= 20
type Bursts = List<Burst> where it.size <= 5

test "a calls the lane that's named, though the forecast has moved to another" with scenarios {
  scenarios.run(main.main, autostart: false, () => {
    // Lane 3 is the lowest closed lane from 12:45.
    var log = open_until(46, entering: 5)
    log.push((40m, "lane 3 close"))
    var screen = Screen.on_replay(44m + 50s, log)
    (time, lane) = each((45m + 49s, 4), (45m + 50s, 3))
    expect screen.at(time).contains("Call a cashier to lane {lane} now")
    screen.press("a")
    expect screen.shows("Lane {lane} is called")
    expect read_log().ends_with(" lane {lane} call 180s\n")
  })
}

test "a second a calls nobody until the screen names the next lane" with scenarios {
  scenarios.run(main.main, autostart: false, () => {
    screen = naming_lane_2()
    if each(false, true) {
      screen.press("aa")
    } else {
      set_disk_fault(:slow(1500ms))
      screen.press("a")
      wait(1s)
      expect screen.text().contains("Call a cashier to lane 2 ")
      screen.press("a")
      set_disk_fault(:ok)
    }

    expect screen.shows("Call a cashier to lane 3 ")
    wait(2s)
    expect added_actions(rush_log()) == ["lane 2 call 180s"]
    screen.press("a")
    expect screen.shows("Lane 3 is called")
    expect added_actions(rush_log()) == ["lane 2 call 180s", "lane 3 call 180s"]
  })
}

test "other keys that are pressed while the screen is frozen still act" with scenarios {
  scenarios.run(main.main, autostart: false, () => {
    screen = naming_lane_2()
    set_disk_fault(:slow(1500ms))
    screen.press("a")
    wait(1s)
    screen.press("a5cn40\r")
    wait(20s)
    expect added_actions(rush_log()) == ["lane 2 call 180s", "lane 5 call 180s", "40 waiting"]
  })
}

test "whatever is typed and however slow the disk, a calls only a lane that was named then" (
  bursts: Bursts,
  is_slow: Bool,
) with scenarios {
  set_time_limit(120s)
  scenarios.run(main.main, autostart: false, () => {
    screen = naming_lane_2()
    if is_slow { set_disk_fault(:slow(1500ms), optional: true) }
    var allowed = List<Text>()
    for burst in bursts {
      if screen.text().cut_text("Call a cashier to lane ").1 is some(rest) {
        for _ in 0..burst.keys.count(keys => keys is :accept) {
          allowed.push("lane {rest.cut(' ').0} call 180s")
        }
      }

      if burst.is_lane_opened and not is_slow { add_line(0s, "lane 3 open") }
      screen.press(burst.keys.map(keys => keys.text).join(""))
      wait(100ms * burst.tenths)
    }

    // Each call is for a later press than the one before it.
    wait(1m)
    for call in added_actions(rush_log()).filter(action => action.contains("call")) {
      expect allowed.has(call)
      allowed.remove_range(0, (allowed.find(call) else panic("it's there")) + 1)
    }
  })
}

test "an a that comes before its lane is named says so" with scenarios {
  scenarios.run(main.main, autostart: false, () => {
    screen = naming_lane_2()
    screen.press("aa")
    expect screen.shows("Lane 3 wasn't called, since it wasn't named yet when you pressed a.")
    expect added_actions(rush_log()) == ["lane 2 call 180s"]
  })
}
