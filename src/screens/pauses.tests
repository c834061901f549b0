// What a pause between sales does to a lane's speed, and whether it shows an empty line.
import server/scenarios
import ../main
import ../helpers/logs { busy_hour }
import ../helpers/screens { first_frame, lane_details }

test "lanes that pause between sales are slower, and their line is seen" with scenarios {
  scenarios.run(main.main, autostart: false, () => {
    frame = first_frame(80m, busy_hour(entering: 2, seconds_apart: 105))
    expect frame.contains("CALL NOW") and frame.contains("Call a cashier to lane 4 now")
    expect [12, 13, 14, 15].any(line => frame.contains("→ 40 shopping → {line} in line"))
    expect lane_details(frame) == "102s 102s 102s"
  })
}

test "lanes that never pause show the length of their sales" with scenarios {
  scenarios.run(main.main, autostart: false, () => {
    expect lane_details(first_frame(80m, busy_hour(entering: 2, seconds_apart: 80)))
      == "80s 80s 80s"
  })
}

test "a pause of exactly a minute is part of serving a shopper" with scenarios {
  scenarios.run(main.main, autostart: false, () => {
    frame = first_frame(80m, busy_hour(entering: 1, seconds_apart: 140))
    expect lane_details(frame) == "125s 125s 125s" and not frame.contains("can close")
  })
}

test "a pause of over a minute means that nobody was waiting" with scenarios {
  scenarios.run(main.main, autostart: false, () => {
    frame = first_frame(80m, busy_hour(entering: 1, seconds_apart: 141))
    expect lane_details(frame) == "82s 82s 82s" and frame.contains("Lane 3 can close")
  })
}
