import ./store { Action, Event }
import ./helpers/stores { noon, open_store }

const usual = Policy { target: 180, walk: 120 }

// At noon, three of its five lanes are open and have just sold, and nobody is shopping.
fn quiet_store() -> Store {
  var store = open_store(lanes: 5, open: 3, now: noon - 40m)
  for minute in reverse 0..40 {
    store.record(Event { time: noon - 1m * minute, action: :enter(0) })
  }

  for at in 0..3 { store.happen(:sale(at, none)) }
  store
}

fn Store.happen(edit self, action: Action) { @record(Event { time: @now, action }) }

fn forecast_of(store: Store) -> Report { Report.new(store, usual, is_log_readable: true) }

fn advising(advice: Advice, store: Store) -> Report { Report { ..forecast_of(store), advice } }

// Takes what the forecast advises so many seconds after noon, and returns what's then shown.
fn shown(forecasts: [(Int, Advice)]) -> List<Advice> {
  var store = quiet_store()
  var board = Board.new(advising(forecasts[0].1, store), store)
  forecasts.map(((second, advice)) => {
    store.advance(noon + 1s * second)
    board.update(advising(advice, store), store, usual)
    board.advice
  })
}

fn call(at: Size, second: Int, needed: Size = 1) -> Advice { :call(at, noon + 1s * second, needed) }

test "what came and went during a hold is never shown, and what follows is held in turn" {
  expect shown([
    (0, :clearing),
    (10, :close(2)),
    (20, :clearing),
    (59, :steady),
    (60, :steady),
    (119, :close(2)),
    (120, :close(2)),
  ]) == [:clearing, :clearing, :clearing, :clearing, :steady, :steady, :close(2)]
}

test "a call for one lane follows the forecast's countdown, and keeps the last once it's dropped" {
  expect shown([
    (0, call(3, 120)),
    (10, call(3, 10, needed: 2)),
    (20, call(3, 50)),
    (30, :steady),
    (59, :steady),
    (60, :steady),
  ]) == [call(3, 120), call(3, 10, needed: 2), call(3, 50), call(3, 50), call(3, 50), :steady]
}

// Whether the first is still shown ten seconds on, when the forecast advises the second.
fn outlasts(held: Advice, latest: Advice) -> Bool { shown([(0, held), (10, latest)])[1] == held }

test "all is never said to be well while the wait would pass the target" {
  calm = each(Advice.steady, Advice.close(2))
  expect not outlasts(calm, each(call(3, 10), call(3, 900), Advice.clearing, Advice.no_lane_left))
  expect outlasts(calm, each(Advice.steady, Advice.close(1)))
}

test "no hold makes a call late" {
  expect outlasts(call(3, 120), call(4, 120)) and not outlasts(call(3, 120), call(4, 119))
  expect outlasts(call(3, 10), :clearing) and not outlasts(call(3, 11), :clearing)
  expect outlasts(:clearing, call(3, 60)) and not outlasts(:clearing, call(3, 59))
  expect outlasts(call(3, 0), call(4, 10)) and outlasts(:clearing, :no_lane_left)
}

test "SHUT comes and goes at once" {
  other = each(Advice.steady, Advice.close(2), call(3, 0), Advice.clearing, Advice.no_lane_left)
  expect not outlasts(other, :shut) and not outlasts(:shut, other)
}

test "RUSH is held only while every lane has a cashier" {
  var store = quiet_store()
  is_full = each(false, true)
  if is_full {
    for at in 3..5 { store.happen(:order(at, :call(120))) }
  }

  var board = Board.new(advising(:no_lane_left, store), store)
  board.update(advising(:steady, store), store, usual)
  expect board.advice == if is_full { Advice.no_lane_left } else { Advice.steady }
}

test "a closing is held without its margin, but not if the wait would pass the target" {
  var outcomes = List<Advice>()
  for people in 0..100 {
    var store = quiet_store()
    store.happen(:head_count(0))
    var board = Board.new(forecast_of(store), store)
    expect board.advice == :close(2)

    store.happen(:enter(people))
    report = forecast_of(store)
    board.update(report, store, usual)
    store.happen(:order(2, :close))
    expect (board.advice == :close(2))
      == forecast_of(store).peaks.all(peak => not peak.is_over(180))
    if report.advice is :steady { outcomes.push_unique(board.advice) }
  }

  expect outcomes == [:close(2), :steady]
}

test "a selling lane isn't held as the one to close once another is idle" {
  var store = quiet_store()
  store.happen(:enter(1))  // Otherwise the fifth sale would make the door seem stuck.
  store.advance(noon + 170s)
  for at in 1..3 { store.happen(:sale(at, none)) }
  var board = Board.new(forecast_of(store), store)
  expect board.advice == :close(2)

  store.advance(noon + 181s)
  board.update(forecast_of(store), store, usual)
  expect board.advice == :close(0)

  // It's no harm to close a lane that has sold again.
  store.happen(:sale(0, none))
  board.update(forecast_of(store), store, usual)
  expect board.advice == :close(0) and forecast_of(store).advice == :close(2)
}

test "a doubt ends a closing at once" {
  store = quiet_store()
  var board = Board.new(forecast_of(store), store)
  expect board.advice == :close(2)
  board.update(Report.new(store, usual, is_log_readable: false), store, usual)
  expect board.advice is :steady
}

test "an order or a head count starts the 60 seconds again, even for the same advice" {
  var store = quiet_store()
  var board = Board.new(advising(:clearing, store), store)
  store.advance(noon + 1s * each(30, 90))
  store.happen(each(Action.head_count(0), Action.order(0, :open)))
  given = store.now
  board.update(advising(:clearing, store), store, usual)
  for (later, wanted) in [(59s, Advice.clearing), (60s, Advice.steady)] {
    store.advance(given + later)
    board.update(advising(:steady, store), store, usual)
    expect board.advice == wanted
  }
}

test "a clock that's set back neither stretches a hold nor brings one back" {
  var store = quiet_store()
  store.advance(noon + 5m)
  var board = Board.new(advising(:clearing, store), store)
  store = quiet_store()
  if each(false, true) {
    board.update(advising(:clearing, store), store, usual)
    store.advance(noon + 5m + 10s)
  }

  board.update(advising(:steady, store), store, usual)
  expect board.advice is :steady
}

test "advice goes at once if a log that replaces the old one has other lanes open" {
  before = quiet_store()
  var board = Board.new(advising(each(call(3, 0), Advice.close(2)), before), before)
  var store = Store.new(5, 60, noon)
  for at in [0, 1, 3] { store.happen(:order(at, :open)) }
  board.update(Report { ..advising(:steady, store), doubt: none }, store, usual)
  expect board.advice is :steady
}
