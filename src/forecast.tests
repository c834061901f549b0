import ./history { Backlog }
import ./helpers/stores { lull_until, noon }

// Adds so many minutes, which each have these counts.
fn pass_minutes(edit past: History, count: Int, entered: Size, sales: Int, is_idle: Bool) {
  for _ in 0..count {
    past.add_entries(past.start, entered)
    for _ in 0..sales { past.add_sale(past.start) }
    if is_idle { past.add_lull(lull_until(past.start)) }

    past.roll(Backlog {})
  }
}

fn forecast_of(past: History) -> Forecast { Forecast.new(past, Spread.new(20, 1000), past.start) }

test "a coachload is counted exactly once, however long ago it came" {
  var past = History.new(noon)
  past.add_entries(noon, 40)
  pass_minutes(edit past, each(0, 1, 5, 14, 20, 45, 100), entered: 0, sales: 0, is_idle: false)
  found = forecast_of(past)
  expect found.line + found.in_store.sum() + found.later == 40 * one_shopper
  expect found.allowance.sum() == 0
}

test "a shopper who has paid is no longer in the line" {
  var past = History.new(noon)
  past.add_entries(noon, 10)
  pass_minutes(edit past, 60, entered: 0, sales: 0, is_idle: false)
  pass_minutes(edit past, 2, entered: 0, sales: 3, is_idle: false)
  expect forecast_of(past).line == 4000
}

test "with a steady door, arrivals stay steady for the whole half hour" {
  var past = History.new(noon)
  pass_minutes(edit past, 90, entered: 3, sales: 3, is_idle: true)
  found = forecast_of(past)
  expect found.outlook().arrivals.all(arriving => arriving == 3000)
  expect found.allowance[0] == 0 and found.in_store[30] < found.allowance[30]
}

test "the allowance gives way to real counts as the minute passes" {
  var past = History.new(noon)
  pass_minutes(edit past, 90, entered: 2, sales: 2, is_idle: true)
  past.add_entries(past.start, 1)
  halfway = Forecast.new(past, Spread.new(20, 1000), past.start + 30s)
  expect halfway.outlook().arrivals.all(arriving => arriving == 2000)
}

test "people who never pay don't become a line while the lanes have time to spare" {
  var past = History.new(noon)
  pass_minutes(edit past, 200, entered: 3, sales: 2, is_idle: true)
  expect forecast_of(past).line == 333
}

test "the line grows while busy lanes sell less than arrives" {
  var past = History.new(noon)
  pass_minutes(edit past, 100, entered: 3, sales: 3, is_idle: true)
  pass_minutes(edit past, 7, entered: 3, sales: 2, is_idle: false)
  expect forecast_of(past).line == 7000
  expect forecast_of(past).outlook().line == 9992  // The margin is 0.8 of the root of 14 sales.
}
