import ./history { Waiting }
import ./helpers/stores { lull_until, noon }

// It's 15:00. Forty people came in at noon, and had all reached the registers by 13:00.
fn forty_waiting() -> History {
  var past = History.new(noon + 3h)
  past.add_entries(noon, 40)
  past
}

fn History.count(edit self, after_noon: Duration, waiting: Waiting) {
  @add_head_count(HeadCount { time: noon + after_noon, waiting })
}

fn tally_of(past: History) -> Tally { Tally.new(past, Spread.new(20, 1000), 0) }

test "those who were dropped can come back for 30 minutes" {
  var past = forty_waiting()
  if each(false, true) { past.count(2h, 10) } else { past.add_lull(lull_until(noon + 119m)) }

  (later, missed) = each((30m, 0), (30m + 1us, 25_000))
  past.count(2h + later, 35)
  expect tally_of(past).line == 35_000 and tally_of(past).missed == missed
}

test "they come back oldest first, and only once" {
  var past = forty_waiting()
  past.count(120m, 30)
  past.count(140m, 20)
  past.count(145m, 30)

  // The first ten are back already, so none are lost by being over 30 minutes old.
  past.count(160m, 40)
  expect tally_of(past).missed == 0
  past.count(162m, 45)
  expect tally_of(past).missed == 5000
}

test "the same share is taken from each minute to come, and none from those who come in later" {
  var past = History.new(noon + 5m)
  past.add_entries(noon + 5m, 40)
  half = tally_of(past).arrivals.map(arriving => arriving / 2)
  past.count(5m, 20)
  expect tally_of(past).arrivals == half

  past.count(5m, 50)
  past.add_entries(noon + 5m + 1us, 20)
  expect tally_of(past).arrivals == half and tally_of(past).missed == 10_000
}

test "a head count is the line until its minute ends, and then later sales come off it" {
  var past = forty_waiting()
  past.count(3h + 10s, 12)
  for second in [5, 10, 11, 59] { past.add_sale(noon + 3h + 1s * second) }
  expect tally_of(past).line == 12_000
  past.roll(Backlog {})
  expect tally_of(past).line == 10_000
}

test "the largest counts don't overflow" {
  var past = History.new(noon + 20m)
  past.add_entries(noon, 10_000_000_000)
  past.count(10s, 999)
  past.count(20m + 30s, 999)
  expect tally_of(past).line == 999_000 and tally_of(past).missed == 0
}
