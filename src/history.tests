import ./helpers/stores { lull_until, noon }

fn after_door_counts(counts: [Size]) -> History {
  var history = History.new(noon)
  for people in counts {
    history.add_entries(history.start, people)
    history.roll(Backlog {})
  }

  history
}

test "a count goes in the minute when it happened" {
  var history = History.new(noon + 30s)
  history.add_entries(noon + 59s, 1)
  history.roll(Backlog {})
  history.add_entries(noon + 1m, 10)
  history.add_entries(noon, 2)
  history.add_sale(noon - 1ms)
  expect history.start == noon + 1m
  expect history.up_to(current, 3) == [
    Minute { sales: 1, readings: [Reading { time: noon - 1ms, sales: 1 }] },
    Minute {
      entered: 3,
      readings: [Reading { time: noon + 59s, entered: 1 }, Reading { time: noon, entered: 2 }],
    },
    Minute { entered: 10, readings: [Reading { time: noon + 1m, entered: 10 }] },
  ]
}

test "a count from before the oldest minute is left out" {
  var history = History.new(noon)
  history.add_entries(noon - 239m, 1)
  history.add_entries(noon - 239m - 1ms, 10)
  expect history.minutes[0].entered == 1 and history.minutes.sum(minute => minute.entered) == 1
}

test "the door's pace ignores one burst, but follows a lasting rise" {
  steady = List.filled(15, Size(2))
  expect after_door_counts(steady).door_pace() == 2000
  expect after_door_counts(steady + [Size(50)]).door_pace() == 2000
  expect after_door_counts(steady + List.filled(10, Size(5))).door_pace() == 5000
}

test "sales are counted back to the last minute that had no line" {
  var history = History.new(noon)
  for _ in 0..5 {
    history.add_sale(history.start)
    history.roll(Backlog {})
  }

  expect history.unbroken_sales() == 5
  history.add_lull(lull_until(noon + 1m))
  expect history.unbroken_sales() == 3
}

// Takes head counts in the log's order, each with its time after noon.
fn standing(counts: [(Duration, Waiting)]) -> List<Int> {
  var history = History.new(noon + 10m)
  for (after, waiting) in counts {
    history.add_head_count(HeadCount { time: noon + after, waiting })
  }

  history.head_counts().map(count => Int(count.waiting))
}

test "a head count that's followed by another within 60 seconds was a slip" {
  expect standing([(10s, 51), (70s, 15)]) == [15]
  expect standing([(10s, 51), (70s + 1us, 15)]) == [51, 15]
  expect standing([(10s, 1), (10s, 2)]) == [2]
  expect standing([(10s, 1), (65s, 2), (110s, 3)]) == [3]
}

test "a head count replaces any that's already there and dated up to a minute ahead of it" {
  expect standing([(70s, 15), (10s, 51)]) == [51]
  expect standing([(70s + 1us, 15), (10s, 51)]) == [51, 15]
  expect standing([(10s, 1), (10s, 2), (9s, 3)]) == [3]
  expect standing([(110s, 3), (10s, 1), (65s, 2)]) == [2]
  expect standing([(10m + 59s, 1), (10m, 2)]) == [2]
}

test "a head count is forgotten after four hours" {
  var history = History.new(noon)
  history.add_head_count(HeadCount { time: noon, waiting: 5 })
  for _ in 0..239 { history.roll(Backlog {}) }
  expect history.head_counts().size == 1
  history.roll(Backlog {})
  history.add_head_count(HeadCount { time: noon + 59s, waiting: 6 })
  expect history.head_counts().is_empty()
}

test "what has the same time as a head count came before it, wherever it is in the log" {
  var history = History.new(noon)
  count = HeadCount { time: noon + 10s, waiting: 5 }
  history.add_entries(count.time + 1us, 20)
  history.add_sale(count.time + 1us)
  history.add_head_count(count)
  history.add_entries(count.time, 3)
  for time in [noon, count.time] { history.add_sale(time) }
  history.add_lull(lull_until(count.time))
  expect history.splits()[current] == Split {
    before: Stretch { entered: 3, sales: 2, had_no_line: true },
    head_count: count,
    rest: Stretch { entered: 20, sales: 1 },
  }
}

test "sales are counted back no further than a head count" {
  var history = History.new(noon + 5m)
  for half in 0..10 { history.add_sale(noon + 30s * half) }
  history.add_lull(lull_until(noon + 1m))
  history.add_head_count(HeadCount { time: noon + 1m, waiting: 5 })
  expect history.unbroken_sales() == 7
  history.add_lull(lull_until(noon + 3m))
  expect history.unbroken_sales() == 2
  history.add_head_count(HeadCount { time: noon + 4m + 30s, waiting: 5 })
  expect history.unbroken_sales() == 0
}
