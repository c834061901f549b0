// Learning the trip and the share who pay, from made-up crowds whose true habits are known. The
// tests of prompt sales come first, and then those of late ones.
import random
import server/scenarios
import ./main
import ./crowd { Crowd }
import ./demo { run, usual_habits }
import ./learner { Habits }
import ./store { Event, Store }
import ./helpers/stores { noon, open_store, running_store }
import ./helpers/logs { calm_lanes, door }
import ./helpers/screens { Screen, habits_on, wait_until, write_log }

const opening = noon - 6h
const lanes = 8

fn is_near(found: Habits, truth: crowd.Habits) -> Bool {
  found.is_learned
    and (F64(found.minutes) / truth.shopping_minutes - 1.0).abs() <= 0.15
    and (F64(found.buyers) / 1000.0 - truth.buyers).abs() <= 0.04
}

fn all_open() -> Store { open_store(lanes, open: lanes, sale_time: 90, now: opening) }

// Returns what the sensors report in twelve hours of a crowd that's drawn at random.
fn drawn_day(seed: Int) -> List<Event> {
  var rng = random.new(seed)
  habits = crowd.Habits {
    shopping_minutes: F64(8 + rng.below(33)),
    buyers: F64(5 + rng.below(6)) / 10.0,
    sale_seconds: F64(30 + rng.below(91)),
  }

  var shoppers = Crowd.new(habits, seed, opening), events = List<Event>()
  open_lanes = all_open().lanes
  for _ in 0..12 * 3600 { events.append(shoppers.step(open_lanes)) }
  events
}

// Takes how many seconds late each register is. A screen that's running sees the time at which a
// line arrives, and one that's restarted sees only the order of the lines.
fn learned(day: [Event], delays: [Int], is_running: Bool) -> Habits {
  reports = day.map(event => {
    delay = if event.action is :sale(at, _) { delays[at] } else { 0 }
    (event.time + 1s * delay, event)
  })

  var store = all_open()
  for (arrival, event) in reports.sorted_by(report => report.0) {
    if arrival > opening + 12h { break }
    if is_running { store.advance(arrival) }
    store.record(event)
  }

  store.advance(opening + 12h)
  store.learner.habits()
}

fn is_about(found: Habits, wanted: Habits) -> Bool {
  found.is_learned == wanted.is_learned
    and (found.minutes - wanted.minutes).abs() * 10 <= wanted.minutes + 10
    and (found.buyers - wanted.buyers).abs() <= 50
}

type Delay = Int where 0 <= it <= 300
type LongDelay = Int where 300 < it <= 900
type Lag = Int where 1 <= it <= 60

// How a register's sales reach the log. A lag is in minutes.
type Feed = prompt | behind(Lag) | in_batches(Lag)

fn Feed.reports_at(self, time: Moment) -> Moment {
  match self {
    :prompt => time
    :behind(lag) => time + 1m * lag
    :in_batches(lag) => noon + 1s * (time - noon).seconds().round_up(60 * lag)
  }
}

// Two people a minute come in, and four lanes make three sales in two minutes.
fn share_learned(feeds: [Feed; 4]) -> Int {
  var store = open_store(lanes: 4, open: 4), reports = List<(Moment, Event)>()
  for minute in 0..23 * 60 {
    time = noon + 1m * minute
    reports.push((time, Event { time, action: :enter(2) }))
  }

  for at, feed in feeds {
    for second in 40 * at..23 * 3600 by 160 {
      time = noon + 1s * second
      reports.push((feed.reports_at(time), Event { time, action: :sale(at, 30) }))
    }
  }

  for (reported, event) in reports.sorted_by(report => report.0) {
    if reported > noon + 23h { break }
    store.advance(reported)
    store.record(event)
  }

  store.learner.habits().buyers
}

test "a day teaches it how long people shop and how many pay, even if it starts in a rush" {
  (minutes, buyers) = each((10.0, 1.0), (24.0, 0.85), (40.0, 0.7))
  truth = crowd.Habits { ..usual_habits, shopping_minutes: minutes, buyers }
  var (shoppers, store) = running_store(truth, hour: each(6, 12))
  expect not store.learner.habits().is_learned
  run(edit shoppers, edit store, 24 * 3600)
  expect is_near(store.learner.habits(), truth)
}

test "it follows a change of habits" {
  var (shoppers, store) = running_store(usual_habits, hour: 6)
  run(edit shoppers, edit store, 24 * 3600)
  shoppers.habits = crowd.Habits { ..usual_habits, shopping_minutes: 12.0, buyers: 0.95 }
  run(edit shoppers, edit store, 48 * 3600)
  expect is_near(store.learner.habits(), shoppers.habits)
}

test "time in a long line isn't taken for shopping" {
  var (shoppers, store) = running_store(usual_habits, hour: 6)
  for at in 4..6 {
    store.record(Event { time: store.now, action: :order(at, :close) })
  }

  run(edit shoppers, edit store, 24 * 3600)
  expect shoppers.take_waits().any(wait => wait > 20 * 60)
  expect is_near(store.learner.habits(), usual_habits)
}

test "what was learned stays as it was while no minute is without a line" {
  day = drawn_day(2)
  var store = all_open()
  for event in day { store.record(event) }
  var habits = List<Habits>()
  for minute in 0..5 * 24 * 60 {
    time = opening + 12h + 1m * minute
    store.record(Event { time, action: :enter(1) })
    store.record(Event { time, action: :sale(0, 50) })
    if minute >= 60 and minute % 60 == 0 { habits.push_unique(store.learner.habits()) }
  }

  expect habits.size == 1 and habits[0].is_learned and habits[0].minutes < 15
}

test "nothing is said to be learned without both a door count and a minute that had no line" {
  // The door counts nobody, and sales are too slow for it to seem stuck. Or the lane never rests.
  (people, seconds_apart) = each((0, 180), (2, 60))
  var store = all_open()
  for second in 0..12 * 3600 by seconds_apart {
    time = opening + 1s * second
    store.record(Event { time, action: :enter(people) })
    store.record(Event { time, action: :sale(0, 50) })
  }

  expect not store.learner.habits().is_learned
}

test "sales that are up to five minutes late teach about what prompt ones do" (
  seed: Int,
  delays: [Delay; lanes],
  is_running: Bool,
) {
  set_time_limit(120s)
  day = drawn_day(seed)
  prompt = learned(day, [0; lanes], is_running)
  expect prompt.is_learned
  expect is_about(learned(day, delays.map(delay => Int(delay)), is_running), prompt)
  expect is_about(learned(day, [300; lanes], is_running), prompt)
}

test "later ones teach the same, or else it says that its figures are assumed" (
  seed: Int,
  delay: LongDelay,
  is_running: Bool,
) {
  set_time_limit(120s)
  day = drawn_day(seed)
  late = learned(day, [delay; lanes], is_running)
  reported =
    day.filter(event => event.action is :enter(_) or event.time + 1s * delay <= opening + 12h)
  expect not late.is_learned or is_about(late, learned(reported, [0; lanes], is_running))
}

test "a running screen learns that half pay in a calm store, unless its sales are an hour late" {
  var day = List.filled_by(721, minute => Event { time: opening + 1m * minute, action: :enter(3) })
  for sale in 0..=700 * 60 / 40 {
    day.push(Event { time: opening + 20m + 40s * sale, action: :sale(sale % 3, 50) })
  }

  minutes = each(2, 4, 5, 8, 60)
  found = learned(day, [60 * minutes; lanes], is_running: true)
  expect found.is_learned == (minutes < 60)
  if found.is_learned {
    expect 18 <= found.minutes <= 22 and 450 <= found.buyers <= 550
  }
}

test "sales that are up to five minutes late are learned from" with scenarios {
  scenarios.run(main.main, autostart: false, () => {
    delay = each(2m, 4m, 5m, 8m)
    log = (calm_lanes(-delay) + door(-12 * 60, 0, entering: 3)).sorted_by(
      ((at, action)) => if action.contains("sale") { at + delay } else { at }
    )

    write_log(log)
    wait_until(0s)
    frame = Screen.on_current_log().text()
    (trip, share) = habits_on(frame)
    expect (frame.contains("(learned)") and 18 <= trip <= 22 and 45 <= share <= 55)
      or (delay > 5m and frame.contains("(assumed)"))
  })
}

test "sales that reach the log every five minutes teach it the same" {
  var (shoppers, store) = running_store(usual_habits, hour: 6)
  var held = List<Event>()
  for second in 1..=24 * 3600 {
    for event in shoppers.step(store.lanes) {
      if event.action is :sale(_, _) { held.push(event) } else { store.record(event) }
    }

    if second % 300 == 0 {
      for event in replace(edit held, []) { store.record(event) }
    }
  }

  expect is_near(store.learner.habits(), usual_habits)
}

test "the share who pay is learned however late some registers report" (others: [Feed; 3]) {
  set_time_limit(120s)
  expect 720 <= share_learned([:prompt, others[0], others[1], others[2]]) <= 780
}

test "late sales from a time when nothing was being learned don't raise the share who pay" {
  expect 720 <= share_learned([Feed.in_batches(each(20, 60)); 4]) <= 780
}
