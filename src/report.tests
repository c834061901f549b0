import ./lane { Order }
import ./store { Event }
import ./helpers/stores { noon, open_store }

const usual = Policy { target: 180, walk: 120 }

// Three of its eight lanes are open, and each can serve one shopper a minute.
fn three_lanes() -> Store { open_store(lanes: 8, open: 3) }

// If `entering` is none, the door counter says nothing.
fn trade(edit store: Store, minutes: Int, entering: store.People?, is_selling: Bool) {
  for _ in 0..minutes {
    time = store.now
    if entering is some(people) { store.record(Event { time, action: :enter(people) }) }
    if is_selling { store.record(Event { time, action: :sale(0, none) }) }
    store.advance(time + 1m)
  }
}

fn verdict(store: Store) -> (Advice, Doubt?) {
  report = Report.new(store, usual, is_log_readable: true)
  (report.advice, report.doubt)
}

test "a quiet store may close a lane, but not until its shoppers have been counted" {
  var store = three_lanes()
  trade(edit store, 22, entering: 1, is_selling: true)
  trade(edit store, 2, entering: 1, is_selling: false)  // This gap shows that it's quiet.
  trade(edit store, 5, entering: 1, is_selling: true)
  expect verdict(store) == (:steady, :warming_up)
  trade(edit store, 1, entering: 1, is_selling: true)
  expect verdict(store) == (:close(2), none)
  expect Report.new(store, usual, is_log_readable: false).advice is :steady
}

test "a dead door counter isn't taken for an empty store" {
  var store = three_lanes()
  trade(edit store, 60, entering: 1, is_selling: true)
  trade(edit store, 10, entering: none, is_selling: true)
  expect verdict(store) == (:steady, :door_silent)
}

test "a stuck door is shown after the log and before an idle lane, until it falls silent" {
  var store = three_lanes()
  trade(edit store, 60, entering: 1, is_selling: true)
  trade(edit store, 18, entering: 0, is_selling: true)
  store.record(Event { time: store.now, action: :head_count(6) })
  store.advance(store.now + 1m - 1us)
  expect verdict(store).1 == :idle_lane(1)
  store.advance(store.now + 1us)
  expect verdict(store).1 == :door_stuck
  expect Report.new(store, usual, is_log_readable: false).doubt == :log_unreadable
  trade(edit store, 10, entering: none, is_selling: true)
  expect verdict(store).1 == :door_silent
}

test "silent registers are only suspect if shoppers should have reached them" {
  var store = three_lanes()
  trade(edit store, 60, entering: 1, is_selling: true)
  trade(edit store, 10, entering: 1, is_selling: false)
  expect verdict(store) == (:call(3, store.now, 2), :registers_silent)

  // Nobody has been due lately, but nothing has shown that the line is gone.
  trade(edit store, 60, entering: 0, is_selling: false)
  expect verdict(store) == (:call(3, store.now, 5), none)
}

test "a head count neither ends the doubt about silent registers nor raises it" {
  (people, doubt) = each<(store.People, Doubt?)>((40, :registers_silent), (0, none))
  var store = three_lanes()
  trade(edit store, 30, entering: 0, is_selling: false)
  trade(edit store, 1, entering: people, is_selling: false)

  // This takes everyone who was still shopping into the line, so the forecast has nobody due.
  store.record(Event { time: store.now, action: :head_count(50) })
  trade(edit store, 20, entering: 0, is_selling: false)
  expect verdict(store).1 == doubt
}

test "once everyone has paid, the margin keeps the lanes open until a sale shows an empty line" {
  var store = three_lanes()
  trade(edit store, 60, entering: 1, is_selling: true)
  trade(edit store, 60, entering: 0, is_selling: true)
  trade(edit store, 30, entering: 0, is_selling: false)
  expect verdict(store) == (:steady, none)
  trade(edit store, 1, entering: 0, is_selling: true)
  trade(edit store, 30, entering: 0, is_selling: false)
  expect verdict(store) == (:close(2), none)
}

test "a crowd at the door starts a countdown while the lanes are still quiet" {
  var store = three_lanes()
  trade(edit store, each(5, 60), entering: 1, is_selling: true)
  store.record(Event { time: store.now, action: :enter(150) })
  report = Report.new(store, usual, is_log_readable: true)
  expect report.forecast.line < one_shopper
  expect report.advice is :call(3, deadline, _) and deadline > store.now
}

// Lane 1 just keeps up from 12:20, and lanes 2 and 3 sell nothing.
fn with_idle_lanes(until_minute: Int) -> Store {
  var store = three_lanes()
  trade(edit store, 20, entering: 1, is_selling: false)
  trade(edit store, until_minute - 20, entering: 1, is_selling: true)
  store
}

test "idle lanes aren't doubted until ten minutes after a sale that showed an empty line began" {
  var store = with_idle_lanes(40)
  began = store.now + 30s
  store.record(Event { time: began + 30s, action: :sale(0, 30) })
  store.advance(store.now + 1m)
  trade(edit store, 8, entering: 2, is_selling: true)
  store.advance(began + 10m)
  expect verdict(store) == (:close(2), none)
  store.advance(began + 10m + 1us)
  expect verdict(store) == (:steady, :idle_lane(1))
}

test "nor are they doubted until ten minutes after a head count of 0" {
  var store = with_idle_lanes(40)
  counted = store.now
  store.record(Event { time: counted, action: :head_count(0) })
  trade(edit store, 10, entering: 2, is_selling: true)
  expect store.now == counted + 10m and verdict(store).1 is none
  store.advance(counted + 10m + 1us)
  expect verdict(store).1 == :idle_lane(1)
}

test "a cashier on the way counts against the doubt, but only from the end of the walk" {
  var store = three_lanes()
  trade(edit store, 40, entering: 1, is_selling: true)
  store.record(Event { time: store.now, action: :enter(15) })
  patient = Policy { target: 480, walk: 120 }
  expect Report.new(store, patient, is_log_readable: true).doubt == :idle_lane(1)

  walk = each(120, 1800)
  store.record(Event { time: store.now, action: :order(3, :call(walk)) })
  expect (Report.new(store, patient, is_log_readable: true).doubt is none) == (walk == 120)
}

test "no lane is singled out while every open one is idle" {
  var store = with_idle_lanes(40)
  trade(edit store, 5, entering: 1, is_selling: false)
  store.record(Event { time: store.now, action: :order(3, :call(60)) })
  expect verdict(store).1 is none
  store.advance(store.now + 60s)
  expect verdict(store).1 == :idle_lane(0)
}

test "an idle lane is shown after the log, the door and the registers, and before warming up" {
  expect verdict(with_idle_lanes(25)).1 == :idle_lane(1)

  store = with_idle_lanes(40)
  expect Report.new(store, usual, is_log_readable: false).doubt == :log_unreadable

  var no_counts = copy store
  trade(edit no_counts, 11, entering: none, is_selling: true)
  expect verdict(no_counts).1 == :door_silent

  var no_sales = copy store
  trade(edit no_sales, 11, entering: 1, is_selling: false)
  no_sales.record(Event { time: no_sales.now, action: :order(3, :open) })
  expect verdict(no_sales).1 == :registers_silent
}

type Few = Int where 0 <= it <= 9
type AnyLane = Int where 0 <= it < 4
type Length = Int where 1 <= it <= 300
type Gap = Int where 0 <= it <= 400

// What may happen while no lane reports a sale.
type Unsold = enter(Few) | order(AnyLane, Order)
type Sold = List<(Gap, AnyLane, Length?)> where it.size <= 12
type Silence = List<(Gap, Unsold)> where it.size <= 12

test "while no sale is reported, all who are due join the line, and its margin stays" (
  sold: Sold,
  silence: Silence,
) {
  var store = three_lanes()
  store.record(Event { time: noon, action: :enter(40) })
  for (gap, at, took) in sold {
    store.record(Event { time: store.now + 1s * gap, action: :sale(at, took.map(t => Seconds(t))) })
  }

  // What the last sale showed is taken in at the end of its minute.
  store.advance(store.past.start + 1m)
  before = Report.new(store, usual, is_log_readable: true).forecast
  var inside = before.line + before.in_store.sum() + before.later
  for (gap, unsold) in silence {
    time = store.now + 1s * gap
    match unsold {
      :enter(people) => {
        store.record(Event { time, action: :enter(people) })
        inside += people * one_shopper
      }
      :order(at, order) => store.record(Event { time, action: :order(at, order) })
    }

    after = Report.new(store, usual, is_log_readable: true).forecast
    expect after.line >= before.line and after.line_margin == before.line_margin
    expect after.line + after.in_store.sum() + after.later == inside
  }
}
