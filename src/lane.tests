const noon = Moment.from_seconds(1_800_014_400)

test "a called cashier counts only once the walk is over" {
  called = Lane.new(60).after(:call(150), noon)
  expect called.status(noon + 149s) is :walking and called.speed(noon + 149s) == 0
  expect called.status(noon + 150s) is :open and called.speed(noon + 150s) == 1000
  expect [1m, 2m, 3m, 4m].map(later => called.capacity(noon + later)) == [0, 0, 500, 1000]
}

test "calling again or opening doesn't shorten a walk" {
  called = Lane.new(60).after(:call(150), noon)
  expect called.after(each(Order.open, :call(1)), noon + 10s) == called
}

test "closing a lane whose cashier is on the way cancels the call" {
  expect Lane.new(60).after(:call(150), noon).after(:close, noon + 1m).duty is :closed
}

test "a closing lane takes nobody new, and can reopen at once" {
  closing = Lane.new(60).after(:open, noon).after(:close, noon + 1m)
  expect closing.status(noon + 2m) is :closing and closing.capacity(noon + 2m) == 0
  expect closing.status(noon + 6m) is :closed
  expect closing.after(:open, noon + 2m).speed(noon + 2m) == 1000
}

test "the speed follows the lane's own sales" {
  var lane = Lane.new(60).after(:open, noon)
  lane.finish_sale(noon, 120)
  expect lane.pace == 63_000
  for _ in 0..200 { lane.finish_sale(noon, 120) }
  expect lane.speed(noon) == 500
}

test "a pause before a sale shows that nobody was waiting" {
  var lane = Lane.new(60).after(:open, noon)
  lane.finish_sale(noon + 1m, 60)
  expect lane.idle_until(noon + 170s, 90) is none
  expect lane.idle_until(noon + 171s, 90) == noon + 81s
  expect lane.idle_until(noon + 200s, none) is none
  expect lane.idle_until(noon + 201s, none) == noon + 141s
}

test "a lane isn't idle while it's closed, or its cashier is on the way" {
  called = Lane.new(60).after(:call(600), noon)
  expect not Lane.new(60).seems_idle(noon) and not called.seems_idle(noon + 13m)
  expect called.seems_idle(noon + 14m) and called.idle_until(noon + 11m, 60) is none
}
