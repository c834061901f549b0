test "a trip takes the average time, on average" {
  average = ShoppingMinutes(each(3..=60))
  parts = Spread.new(average, one_shopper).parts
  var weighted = 0
  for minute, part in parts { weighted += minute * part }
  expect (weighted - average * one_shopper).abs() <= 150
}

test "one person is one shopper, spread over the minutes after they came in" {
  arrivals = Spread.new(3, one_shopper).arrivals([0, 0, 1])
  expect arrivals == [0, 0, 0, 177, 237, 224, 173, 110, 56, 20, 3, 0]
}

test "people who come in at different times add up" (first: u8, second: u8, buyers: Share) {
  spread = Spread.new(10, buyers)
  both = spread.arrivals([first, 0, second])
  for minute, arriving in both {
    early = spread.parts.get(minute) else 0
    late = spread.parts.get(minute - 2) else 0
    expect arriving == first * early + second * late
  }
}
