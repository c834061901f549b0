// When the door counter seems stuck, and when it has come back.
import server/scenarios
import ../main
import ../helpers/logs { Log, calm_lanes, door }
import ../helpers/screens { doubt_on, first_frame, habits_on }

const stuck_doubt = "The door counter may be stuck: no closing advice."

// The calm store's door counts nobody from 12:01 until this minute, when it's back.
fn door_stuck_until(minute: Int) -> Log {
  door(-12 * 60, 0, entering: 3) + door(1, minute - 1, entering: 0) + door(minute, 90, entering: 3)
}

test "a door that counts nobody while sales go on is a doubt, and teaches nothing" with scenarios {
  scenarios.run(main.main, autostart: false, () => {
    log = calm_lanes(90m) + door_stuck_until(46)
    expect doubt_on(first_frame(19m, log)) == ""

    frames = [first_frame(21m, log), first_frame(45m, log)]
    for frame in frames {
      expect frame.contains("UNSURE") and doubt_on(frame) == stuck_doubt
    }

    expect habits_on(frames[0]) == habits_on(frames[1]) and habits_on(frames[0]).0 <= 25

    expect doubt_on(first_frame(75m, log))
      == "Counting began under half an hour ago: no closing advice."
    expect doubt_on(first_frame(77m, log)) == ""
  })
}

test "a door that counts someone after the sales have stopped isn't coming back" with scenarios {
  scenarios.run(main.main, autostart: false, () => {
    log = calm_lanes(30m) + door_stuck_until(60)
    expect doubt_on(first_frame(30m, log)) == stuck_doubt
    for time in [45m, 61m] {
      frame = first_frame(time, log)
      expect not frame.contains("stuck") and not frame.contains("Counting began")
    }
  })
}
