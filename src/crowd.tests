import ./helpers/stores { midnight }

const habits = Habits { shopping_minutes: 20.0, buyers: 0.75, sale_seconds: 60.0 }

// Returns the people who came in and the sales that were made.
fn trade(edit crowd: Crowd, lanes: [Lane], seconds: Int) -> (Int, Int) {
  var entered = 0, sales = 0
  for _ in 0..seconds {
    for event in crowd.step(lanes) {
      if event.action is :enter(people) { entered += people } else { sales += 1 }
    }
  }

  (entered, sales)
}

test "over a day, the buyers among those who come in all pay" {
  var crowd = Crowd.new(habits, 1, midnight)
  (entered, sales) = trade(edit crowd, List.filled(8, Lane.new(60).after(:open, midnight)), 86_400)
  expect 2100 < entered < 2500 and 72 < sales * 100 / entered < 78
  expect crowd.line.size == 0
}

test "shoppers wait until a called cashier has arrived" {
  var crowd = Crowd.new(habits, 1, midnight)
  _ = crowd.admit(40)
  lanes = [Lane.new(60).after(:call(3600), midnight)]
  expect trade(edit crowd, lanes, 3599).1 == 0 and crowd.line.size > 20
  expect trade(edit crowd, lanes, 600).1 > 5 and crowd.take_waits().all(wait => wait > 600)
}

test "a cashier's pauses take time, which isn't in the sales' lengths" {
  var crowd = Crowd.new(Habits { ..habits, pause_seconds: 15.0 }, 1, midnight)
  _ = crowd.admit(2000)
  lanes = [Lane.new(60).after(:open, midnight)]
  _ = trade(edit crowd, lanes, 3600)

  var sales = 0, untimed = 36_000
  for _ in 0..36_000 {
    for event in crowd.step(lanes) {
      :sale(_, some(took)) = event.action else continue
      sales += 1
      untimed -= took
    }
  }

  expect 14 * sales < untimed < 16 * sales
}
