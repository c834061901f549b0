// These run whole days of a made-up crowd through the monitor, and see how long people wait.
import ./board { Board }
import ./helpers/stores { running_store }

const usual = Policy { target: 180, walk: 180 }

test "a supervisor who follows the advice keeps nine waits in ten within the target" {
  set_time_limit(120s)
  var (crowd, store) = running_store(usual_habits, hour: 6)
  var lane_minutes = 0
  for _ in 0..15 * 60 {
    run_supervised(edit crowd, edit store, usual, until: crowd.now + 1m)
    lane_minutes += store.open_lanes()
  }

  waits = crowd.take_waits()
  expect waits.count(wait => wait > usual.target) * 10 < waits.size

  // It doesn't get there by leaving every lane open: cashiers are serving 70% of the time.
  expect waits.size * 80 * 100 > lane_minutes * 60 * 70
}

test "so does one who follows the advice as it's held on the screen" {
  set_time_limit(120s)
  var (crowd, store) = running_store(usual_habits, hour: 6)
  var board = Board.new(Report.new(store, usual, is_log_readable: true), store), times_held = 0
  for _ in 0..15 * 3600 / glance_seconds {
    run(edit crowd, edit store, glance_seconds)
    report = Report.new(store, usual, is_log_readable: true)
    board.update(report, store, usual)
    if board.advice != report.advice { times_held += 1 }
    follow(board.advice, edit store, usual)
  }

  waits = crowd.take_waits()
  expect times_held > 0 and waits.count(wait => wait > usual.target) * 10 < waits.size
}

// Six lanes can't serve the evening rush with these pauses, so this has the demo's eight. Days
// differ widely, by whether a pause of over a minute falls in a rush, so several are added up.
test "the advice keeps nine waits in ten within the target even if cashiers pause between sales" {
  set_time_limit(120s)
  habits = Habits { ..usual_habits, pause_seconds: 15.0 }
  var waits = List<Int>()
  for seed in 1..=4 {
    var (crowd, store) = running_store(habits, hour: 6, lanes: 8, seed)
    run_supervised(edit crowd, edit store, usual, until: crowd.now + 15h)
    waits.append(crowd.take_waits())
  }

  expect waits.count(wait => wait > usual.target) * 10 < waits.size
}
