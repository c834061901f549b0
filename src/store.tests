import ./helpers/stores { noon, open_store }

test "a minute had no line if a long pause ended in it, but not if its lanes were only silent" {
  var store = open_store(lanes: 2, open: 2)
  for seconds in [60, 181, 241, 301] {
    store.record(Event { time: noon + 1s * seconds, action: :sale(0, 60) })
  }

  store.advance(noon + 10m)
  expect store.past.up_to(history.current - 1, 10).map(minute => minute.has_lull())
    == [false, false, true, false, false, false, false, false, false, false]
}

test "counting starts over when the door counter comes back from a silence" {
  var store = Store.new(1, 60, noon)
  for minute in [0, 10, 20] {
    store.record(Event { time: noon + 1m * minute, action: :enter(0) })
  }

  expect store.door.has_reported_for(20m, store.now)
  store.record(Event { time: noon + 31m, action: :enter(1) })
  expect store.door.has_reported_for(0m, store.now)
    and not store.door.has_reported_for(1m, store.now)
}

test "a sale sets its own lane's pace, and doesn't end a cashier's walk" {
  var store = Store.new(2, 60, noon)
  store.record(Event { time: noon, action: :order(1, :call(90)) })
  store.record(Event { time: noon + 10s, action: :sale(1, 120) })
  store.record(Event { time: noon + 20s, action: :sale(0, none) })
  expect store.lanes.map(lane => lane.pace) == [60_000, 63_000] and store.open_lanes() == 0
  expect store.past.minutes[history.current].sales == 2
}

test "a late count doesn't turn the clock back" {
  var store = Store.new(1, 60, noon)
  store.record(Event { time: noon + 5m, action: :enter(1) })
  store.record(Event { time: noon + 3m, action: :enter(2) })
  expect store.now == noon + 5m and store.door.last_report == noon + 5m
  expect store.past.up_to(history.current, 3).map(minute => minute.entered) == [2, 0, 1]
}

test "the store is shut 15 minutes after the latest person came, whenever that's reported" {
  var store = Store.new(1, 60, noon)
  expect store.is_shut()
  store.record(Event { time: noon + 5m, action: :enter(1) })
  store.record(Event { time: noon + 19m, action: each(Action.enter(0), :sale(0, 60)) })
  store.record(Event { time: noon + 3m, action: :enter(2) })
  store.advance(noon + 20m - 1us)
  expect not store.is_shut()
  store.advance(noon + 20m)
  expect store.is_shut()
}

test "a head count of one or more holds off SHUT for 15 minutes, unless it was a slip" {
  var store = Store.new(1, 60, noon)
  store.record(Event { time: noon, action: :head_count(3) })
  (later, is_slip) = each((60s, true), (61s, false))
  store.record(Event { time: noon + later, action: :head_count(0) })
  store.advance(noon + 15m - 1us)
  expect store.is_shut() == is_slip
  store.advance(noon + 15m)
  expect store.is_shut()
}

test "after a gap of years, the store is empty and its lanes are as they were" {
  var store = Store.new(1, 60, Moment.epoch())
  store.record(Event { time: Moment.epoch(), action: :enter(5) })
  store.record(Event { time: Moment.epoch(), action: :order(0, :open) })
  store.advance(noon + 30s)
  expect store.past.start == noon and store.past.minutes.all(minute => minute.entered == 0)
  expect store.open_lanes() == 1
}

type ShortPause = Int where 0 <= it <= 60

// The pause before a shopper's sale, and that sale's length.
data Shopper { pause: ShortPause, took: Seconds } where pause + took <= 3600
type Shoppers = List<Shopper> where it.size <= 30

// Returns a store whose only lane has served these shoppers, one straight after another.
fn after_serving(shoppers: [Shopper], sale_time: Seconds, order: Order) -> Store {
  var store = open_store(lanes: 1, open: 1, sale_time)
  store.record(Event { time: noon + 1s, action: :sale(0, none) })
  store.record(Event { time: noon + 1s, action: :order(0, order) })
  for shopper in shoppers {
    time = store.now + 1s * (shopper.pause + shopper.took)
    store.record(Event { time, action: :sale(0, shopper.took) })
  }

  store
}

test "it makes no difference how much of a busy lane's time falls between its sales" (
  shoppers: Shoppers,
  sale_time: Seconds,
  order: Order,
) {
  timed_whole = shoppers.map(shopper => Shopper { pause: 0, took: shopper.pause + shopper.took })
  found = after_serving(shoppers, sale_time, order)
  wanted = after_serving(timed_whole, sale_time, order)
  expect found.lanes == wanted.lanes and found.past == wanted.past
  expect found.study_plan == wanted.study_plan
}

test "no pause of up to a minute is taken for an empty line, however quick the sales are" (
  pauses: List<ShortPause>,
) {
  took = each(1, 5, 20, 80)
  store = after_serving(pauses.map(pause => Shopper { pause, took }), took, :open)
  expect store.past.minutes.count(minute => minute.has_lull()) == 0
}

test "a very quick lane that stops selling had no line only once it sells again" {
  var store = after_serving([], 5, :open)
  store.advance(noon + 2m)
  store.record(Event { time: noon + 2m + 5s, action: :sale(0, 5) })
  expect store.past.up_to(history.current, 3).map(minute => minute.has_lull())
    == [false, false, true]
}

type Minutes = Int where 0 <= it <= 10

// A sale of up to eleven minutes, which is reported so many minutes after it ends.
data Reported { pause: ShortPause, minutes: Minutes, delay: Minutes }
type Shift = List<Reported> where 1 <= it.size <= 12
type Shifts = List<Shift> where 1 <= it.size <= 3

test "lanes that never rested had a line throughout, however long or late their sales" (
  shifts: Shifts,
) {
  var store = open_store(shifts.size, open: shifts.size), reports = List<(Moment, Event)>()
  var first_rest = noon + 3h
  for at, shift in shifts {
    var time = noon
    for sale in shift {
      took = 45 + 60 * sale.minutes
      time += 1s * (sale.pause + took)
      reports.push((time + 1m * sale.delay, Event { time, action: :sale(at, took) }))
    }

    first_rest = min(first_rest, time)
  }

  for (reported, event) in reports.sorted_by(report => report.0) {
    store.advance(reported)
    store.record(event)
  }

  for at, minute in store.past.minutes {
    end = store.past.start + 1m * (at + 1 - history.current)
    expect end > first_rest or not minute.has_lull()
  }
}

// The minutes of the first quarter of an hour that had no line.
fn minutes_without_line(store: Store) -> List<Int> {
  first = history.current - (store.past.start - noon).seconds() / 60
  List.filled_by(15, at => at).filter(at => store.past.minutes[first + at].has_lull())
}

test "a late sale takes back only its own lane's lulls, and only those that it falls in" {
  var store = open_store(lanes: 2, open: 2)
  for at in 0..2 {
    store.record(Event { time: noon + 1m, action: :sale(at, 60) })
    store.record(Event { time: noon + 7m, action: :sale(at, 60) })
  }

  store.record(Event { time: noon + 11m, action: :sale(0, 60) })
  store.advance(noon + 15m)
  expect minutes_without_line(store) == [6, 10]

  // The second lane still paused for over a minute before 12:06.
  store.record(Event { time: noon + 5m, action: :sale(0, 60) })
  store.record(Event { time: noon + 4m, action: :sale(1, 60) })
  expect minutes_without_line(store) == [6, 10]
  store.record(Event { time: noon + 5m, action: :sale(1, each(none, 60)) })
  expect minutes_without_line(store) == [10]
}

// Its only lane ends one sale at 12:01 and the next at 12:07.
fn after_long_pause(took: Seconds?) -> Store {
  var store = open_store(lanes: 1, open: 1)
  store.record(Event { time: noon + 1m, action: :sale(0, 60) })
  store.record(Event { time: noon + 7m, action: :sale(0, took) })
  store
}

fn shows_empty_line(store: Store) -> Bool {
  shows = store.past.splits().any(split => split.before.had_no_line or split.rest.had_no_line)
  has_zero = store.past.head_counts().any(count => count.waiting == 0)
  expect store.past.had_no_line_since(noon) == (shows or has_zero)
  shows
}

test "a pause or gap shows no empty line if a head count of one or more falls in it" {
  (took, end) = each<(Seconds?, Duration)>((60, 6m), (none, 7m))
  (at, is_inside) = each((1m - 1us, false), (1m, true), (end - 1us, true), (end, false))
  waiting = each(0, 1)
  var store = after_long_pause(took)
  store.record(Event { time: noon + at, action: :head_count(waiting) })
  expect shows_empty_line(store) == (waiting == 0 or not is_inside)
}

test "a slip doesn't take back what a pause showed" {
  var store = after_long_pause(60)
  store.record(Event { time: noon + 5m + 30s, action: :head_count(9) })
  expect not shows_empty_line(store)
  store.record(Event { time: noon + 6m + 30s, action: :head_count(8) })
  expect shows_empty_line(store)
}

test "a late sale can show that a head count came before a pause" {
  var store = after_long_pause(60)
  (at, is_before) = each((2m, true), (4m, false))
  store.record(Event { time: noon + at, action: :head_count(9) })
  store.record(Event { time: noon + 3m, action: :sale(0, 120) })
  expect shows_empty_line(store) == is_before
}

test "a head count that's no longer kept still explains the pause that it fell in" {
  var store = open_store(lanes: 2, open: 1)
  store.record(Event { time: noon + 1m, action: :sale(0, 60) })
  store.record(Event { time: noon + 2m, action: :head_count(9) })
  store.record(Event { time: noon + 7m, action: :sale(0, 60) })
  store.advance(noon + 4h + 3m)
  expect store.past.head_counts().is_empty() and not shows_empty_line(store)
}

test "a line is carried over until four hours have passed without a sale" {
  var store = Store.new(1, 60, noon)
  store.record(Event { time: noon, action: :head_count(9) })
  store.record(Event { time: noon + 3h, action: :sale(0, 60) })
  store.advance(noon + 7h - 1us)
  expect store.past.backlog.line == 9000
  store.advance(noon + each(7h, 30h))
  expect store.past.backlog == Backlog {}
}
