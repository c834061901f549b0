// Who stays in the estimated line, and for how long.
import server/scenarios
import ../main
import ../helpers/logs { Log, busy_hour, door, open_until, sales, sales_in_turn }
import ../helpers/screens { Screen, doubt_on, first_frame, wait_until, write_log }

// Two people come in each minute from noon, and three lanes take turns to serve as many from 12:31.
fn busy_store(last_minute: Int) -> Log {
  open_until(last_minute, entering: 2)
    + sales_in_turn(took: 90, seconds_apart: 30, from: 31m + 30s, until: 1m * last_minute)
}

fn twenty_waiting(last_minute: Int) -> Log {
  List.filled_by((last_minute - 55) / 15 + 1, count => (55m + 15m * count, Text("20 waiting")))
}

test "a cashier who is over a minute late doesn't make the line vanish" with scenarios {
  scenarios.run(main.main, autostart: false, () => {
    // The cashier is due at 13:17, and begins the first sale at 13:18:05.
    help: Log = [(74m, "lane 4 call 180s"), (79m + 25s, "lane 4 sale 80s")]
    frame = first_frame(80m, busy_hour(entering: 2, seconds_apart: 105) + help)
    expect [11, 12, 13, 14].any(line => frame.contains("→ {line} in line"))
    expect frame.contains("Waits are over the 3m target")
  })
}

test "one long sale doesn't make the line vanish" with scenarios {
  scenarios.run(main.main, autostart: false, () => {
    frame = first_frame(80m, [
      (0s, "enter 10"),
      (70m, "lane 1 open"),
      (71m + 20s, "lane 1 sale 80s"),
      (79m + 20s, "lane 1 sale 480s"),
    ])

    expect frame.contains("→ 8 in line") and frame.contains("CALL NOW")
  })
}

test "sales that are reported late don't make the line vanish" with scenarios {
  scenarios.run(main.main, autostart: false, () => {
    // Seven minutes of sales reach the log last, or else just one of each lane's does.
    (from, until) = each((73m, 80m), (75m, 77m))
    log = busy_hour(entering: 2, seconds_apart: 105)
      .sorted_by(((at, action)) => { (from < at < until and action.contains("sale"), at) })

    write_log(log)
    wait_until(80m)
    frame = Screen.on_current_log().text()
    expect [12, 13, 14, 15].any(line => frame.contains("→ {line} in line"))
    expect frame.contains("CALL NOW")
  })
}

test "the line grows when two of three cashiers have gone" with scenarios {
  scenarios.run(main.main, autostart: false, () => {
    (minute, line) = each((66, 9), (80, 28))
    log = open_until(minute, entering: 2)
      + sales([1], took: 80, seconds_apart: 90, until: 1m * minute)
      + sales([2, 3], took: 80, seconds_apart: 90, until: 59m)

    frame = first_frame(1m * minute, log)
    expect frame.contains("CALL NOW") and frame.contains("Call a cashier to lane 4 now")
    expect frame.contains("→ {line} in line")
    expect frame.contains("Lane 2 is idle, so check its cashier")
  })
}

test "the line grows when the registers stop reporting in a rush" with scenarios {
  scenarios.run(main.main, autostart: false, () => {
    (minute, line, doubt) =
      each((77, 27, ""), (81, 35, "The registers are silent: no closing advice."))
    log = open_until(minute, entering: 2)
      + sales([1, 2, 3], took: 80, seconds_apart: 105, until: 69m)
    frame = first_frame(1m * minute, log)
    expect frame.contains("CALL NOW") and frame.contains("Call a cashier to lane 4 now")
    expect frame.contains("→ {line} in line") and doubt_on(frame) == doubt
  })
}

test "the sales that were missing come off the line once they're reported" with scenarios {
  scenarios.run(main.main, autostart: false, () => {
    log = open_until(77, entering: 2) + sales([1, 2, 3], took: 80, seconds_apart: 105, until: 76m)
    as_reported = log.sorted_by(((at, action)) => {
      if at > 69m and action.contains("sale") { 77m - 1s } else { at }
    })

    write_log(as_reported)
    wait_until(77m)
    frame = Screen.on_current_log().text()
    expect frame.contains("CALL NOW") and frame.contains("→ 15 in line")
  })
}

test "a line is remembered for as long as sales go on" with scenarios {
  scenarios.run(main.main, autostart: false, () => {
    (counts, line) = each((twenty_waiting(660), 21), ([], 23))
    for time in [3h, 5h, 11h] {
      frame = first_frame(time, busy_store(660) + counts)
      expect frame.contains("→ 42 shopping → {line} in line") and frame.contains("CALL NOW")
    }
  })
}

test "last night's line isn't there in the morning" with scenarios {
  scenarios.run(main.main, autostart: false, () => {
    log = busy_store(300) + twenty_waiting(300) + door(301, 600, entering: 0)
    expect first_frame(10h, log).contains("→ 0 shopping → 0 in line")
  })
}
