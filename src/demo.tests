// These run whole days of a made-up crowd through the monitor, and compare it with the truth.
import ./board { Board }
import ./learner
import ./helpers/stores { noon, open_store }

const midnight = noon - 12h
const usual = Policy { target: 180, walk: 180 }

// Every lane is open, and the monitor starts at this hour with no knowledge of those inside.
fn running_store(habits: Habits, hour: Int, lanes: LaneCount = 6, seed: Int = 1) -> (Crowd, Store) {
  var crowd = Crowd.new(habits, seed, midnight)
  var store = open_store(lanes, open: lanes, sale_time: 90, now: midnight)
  store.advance(midnight + 1h * hour)
  while crowd.now < store.now { _ = crowd.step(store.lanes) }
  (crowd, store)
}

fn is_near(learned: learner.Habits, truth: Habits) -> Bool {
  learned.is_learned
    and (F64(learned.minutes) / truth.shopping_minutes - 1.0).abs() <= 0.15
    and (F64(learned.buyers) / 1000.0 - truth.buyers).abs() <= 0.04
}

test "a day teaches it how long people shop and how many pay, even if it starts in a rush" {
  (minutes, buyers) = each((10.0, 1.0), (24.0, 0.85), (40.0, 0.7))
  truth = Habits { ..usual_habits, shopping_minutes: minutes, buyers }
  var (crowd, store) = running_store(truth, hour: each(6, 12))
  expect not store.learner.habits().is_learned
  run(edit crowd, edit store, 24 * 3600)
  expect is_near(store.learner.habits(), truth)
}

test "it follows a change of habits" {
  var (crowd, store) = running_store(usual_habits, hour: 6)
  run(edit crowd, edit store, 24 * 3600)
  crowd.habits = Habits { ..usual_habits, shopping_minutes: 12.0, buyers: 0.95 }
  run(edit crowd, edit store, 48 * 3600)
  expect is_near(store.learner.habits(), crowd.habits)
}

test "sales that reach the log every five minutes teach it the same" {
  var (crowd, store) = running_store(usual_habits, hour: 6)
  var held = List<Event>()
  for second in 1..=24 * 3600 {
    for event in crowd.step(store.lanes) {
      if event.action is :sale(_, _) { held.push(event) } else { store.record(event) }
    }

    if second % 300 == 0 {
      for event in replace(edit held, []) { store.record(event) }
    }
  }

  expect is_near(store.learner.habits(), usual_habits)
}

test "time in a long line isn't taken for shopping" {
  var (crowd, store) = running_store(usual_habits, hour: 6)
  for at in 4..6 {
    store.record(Event { time: store.now, action: :order(at, :close) })
  }

  run(edit crowd, edit store, 24 * 3600)
  expect crowd.take_waits().any(wait => wait > 20 * 60)
  expect is_near(store.learner.habits(), usual_habits)
}

test "a supervisor who follows the advice keeps nine waits in ten within the target" {
  set_time_limit(120s)
  var (crowd, store) = running_store(usual_habits, hour: 6)
  var lane_minutes = 0
  for _ in 0..15 * 60 {
    run_supervised(edit crowd, edit store, usual, until: crowd.now + 1m)
    lane_minutes += store.open_lanes()
  }

  waits = crowd.take_waits()
  expect waits.count(wait => wait > usual.target) * 10 < waits.size

  // It doesn't get there by leaving every lane open: cashiers are serving 70% of the time.
  expect waits.size * 80 * 100 > lane_minutes * 60 * 70
}

test "so does one who follows the advice as it's held on the screen" {
  set_time_limit(120s)
  var (crowd, store) = running_store(usual_habits, hour: 6)
  var board = Board.new(Report.new(store, usual, is_log_readable: true), store), times_held = 0
  for _ in 0..15 * 3600 / glance_seconds {
    run(edit crowd, edit store, glance_seconds)
    report = Report.new(store, usual, is_log_readable: true)
    board.update(report, store, usual)
    if board.advice != report.advice { times_held += 1 }
    follow(board.advice, edit store, usual)
  }

  waits = crowd.take_waits()
  expect times_held > 0 and waits.count(wait => wait > usual.target) * 10 < waits.size
}

// Six lanes can't serve the evening rush with these pauses, so this has the demo's eight. Days
// differ widely, by whether a pause of over a minute falls in a rush, so several are added up.
test "the advice keeps nine waits in ten within the target even if cashiers pause between sales" {
  set_time_limit(120s)
  habits = Habits { ..usual_habits, pause_seconds: 15.0 }
  var waits = List<Int>()
  for seed in 1..=4 {
    var (crowd, store) = running_store(habits, hour: 6, lanes: 8, seed)
    run_supervised(edit crowd, edit store, usual, until: crowd.now + 15h)
    waits.append(crowd.take_waits())
  }

  expect waits.count(wait => wait > usual.target) * 10 < waits.size
}
