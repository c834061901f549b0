const noon = Moment.from_seconds(1_800_014_400)

// Adds so many minutes, which each have these counts.
fn pass_minutes(edit past: History, count: Int, entered: Size, sales: Int, capacity: Size) {
  for _ in 0..count {
    past.add_entries(past.start, entered)
    for _ in 0..sales { past.add_sale(past.start) }
    past.roll(capacity)
  }
}

fn forecast_of(past: History) -> Forecast { Forecast.new(past, Spread.new(20, 1000), past.start) }

test "a coachload is counted exactly once, however long ago it came" {
  var past = History.new(noon)
  past.add_entries(noon, 40)
  pass_minutes(edit past, each(0, 1, 5, 14, 20, 45, 100), entered: 0, sales: 0, capacity: 0)
  found = forecast_of(past)
  expect found.at_registers + found.counted.sum() + found.later == 40 * one_shopper
  expect found.allowance.sum() == 0
}

test "a shopper who has paid is no longer in the line" {
  var past = History.new(noon)
  past.add_entries(noon, 10)
  pass_minutes(edit past, 60, entered: 0, sales: 0, capacity: 0)
  pass_minutes(edit past, 2, entered: 0, sales: 3, capacity: 3000)
  expect forecast_of(past).at_registers == 4000
  expect forecast_of(past).outlook(open_lanes: 3).line == 1000
}

test "with a steady door, arrivals stay steady for the whole half hour" {
  var past = History.new(noon)
  pass_minutes(edit past, 90, entered: 3, sales: 3, capacity: 4000)
  found = forecast_of(past)
  expect found.outlook(open_lanes: 4).arrivals.all(arriving => arriving == 3000)
  expect found.allowance[0] == 0 and found.counted[30] < found.allowance[30]
}

test "the allowance gives way to real counts as the minute passes" {
  var past = History.new(noon)
  pass_minutes(edit past, 90, entered: 2, sales: 2, capacity: 4000)
  past.add_entries(past.start, 1)
  halfway = Forecast.new(past, Spread.new(20, 1000), past.start + 30s)
  expect halfway.outlook(open_lanes: 4).arrivals.all(arriving => arriving == 2000)
}

test "people who never pay don't become a line while the lanes have time to spare" {
  var past = History.new(noon)
  pass_minutes(edit past, 200, entered: 3, sales: 2, capacity: 4000)
  expect forecast_of(past).at_registers == 0
}

test "the line grows while busy lanes sell less than arrives" {
  var past = History.new(noon)
  pass_minutes(edit past, 100, entered: 3, sales: 3, capacity: 3000)
  pass_minutes(edit past, 7, entered: 3, sales: 2, capacity: 2200)
  expect forecast_of(past).at_registers == 7000
}
