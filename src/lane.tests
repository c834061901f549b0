import ./helpers/stores { noon }

test "a called cashier counts only once the walk is over" {
  called = Lane.new(60).after(:call(150), noon)
  expect called.status(noon + 149s) is :walking and called.speed(noon + 149s) == 0
  expect called.status(noon + 150s) is :open and called.speed(noon + 150s) == 1000
  expect [1m, 2m, 3m, 4m].map(later => called.capacity(noon + later)) == [0, 0, 500, 1000]
}

test "calling again or opening doesn't shorten a walk" {
  called = Lane.new(60).after(:call(150), noon)
  expect called.after(each(Order.open, :call(1)), noon + 10s) == called
}

test "closing a lane whose cashier is on the way cancels the call" {
  expect Lane.new(60).after(:call(150), noon).after(:close, noon + 1m).duty is :closed
}

test "a closing lane takes nobody new, and can reopen at once" {
  closing = Lane.new(60).after(:open, noon).after(:close, noon + 1m)
  expect closing.status(noon + 2m) is :closing and closing.capacity(noon + 2m) == 0
  expect closing.status(noon + 6m) is :closed
  expect closing.after(:open, noon + 2m).speed(noon + 2m) == 1000
}

test "the speed follows the lane's own sales" {
  var lane = Lane.new(60).after(:open, noon)
  lane.finish_sale(noon, 120)
  expect lane.pace == 63_000
  for _ in 0..200 { lane.finish_sale(noon, 120) }
  expect lane.speed(noon) == 500
}

// It opened at noon, and a sale ended ten minutes later. Its pace is still 80 seconds.
const last_sale = noon + 10m

fn selling_lane() -> Lane {
  var lane = Lane.new(80).after(:open, noon)
  lane.finish_sale(last_sale, none)
  lane
}

// The milliseconds that the lane counts for an 80-second sale that ends so long after its last.
fn counted(take lane: Lane, later: Duration) -> Int {
  before = lane.pace
  lane.finish_sale(last_sale + later, 80)
  lane.pace * 20 - before * 19
}

test "a pause of up to a minute counts with the next sale, and a longer one doesn't" {
  expect [80s, 80.5s, 105s, 140s, 140.001s].map(later => counted(selling_lane(), later))
    == [80_000, 80_500, 105_000, 140_000, 80_000]
}

test "a sale that overlaps the last one, or comes out of order, counts by its length" {
  expect counted(selling_lane(), each(79s, 0s, 0s - 30s, 0s - 105s)) == 80_000
}

test "a sale that comes out of order doesn't move the start of the pause" {
  var lane = selling_lane()
  lane.finish_sale(last_sale - 20s, 80)
  expect counted(lane, 105s) == 105_000
}

test "the first sale after a lane opens counts by its length" {
  expect counted(Lane.new(80).after(:open, last_sale), 105s) == 80_000

  closing = selling_lane().after(:close, last_sale + 1s)
  reopened = closing.after(each(Order.open, :call(5)), last_sale + 2s)
  expect counted(reopened, 105s) == 80_000
  expect counted(reopened.after(:close, last_sale + 30s), 105s) == 80_000
}

test "pauses still count while a lane finishes its line" {
  closing = selling_lane().after(:close, last_sale + 1s)
  expect counted(each(closing, closing.after(:call(180), last_sale + 2s)), 105s) == 105_000
}

test "the pace has room for the longest sale and the longest pause" {
  var lane = Lane.new(3600).after(:open, noon)
  for sale in 1..=300 { lane.finish_sale(noon + 3660s * sale, 3600) }
  expect lane.pace / 1000 == 3659
}

test "a long pause before a sale shows that nobody was waiting" {
  var lane = Lane.new(60).after(:open, noon)
  lane.finish_sale(noon + 1m, 60)
  expect lane.idle_until(noon + 210s, 90) is none
  expect lane.idle_until(noon + 211s, 90) == noon + 121s
  expect lane.idle_until(noon + 200s, none) is none
  expect lane.idle_until(noon + 201s, none) == noon + 141s
}

test "a lane isn't idle while it's closed, or its cashier is on the way" {
  called = Lane.new(60).after(:call(600), noon)
  expect not Lane.new(60).seems_idle(noon) and not called.seems_idle(noon + 13m)
  expect called.seems_idle(noon + 14m) and called.idle_until(noon + 11m, 60) is none
}
