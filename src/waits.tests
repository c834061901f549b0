import ./helpers/stores { noon }

// It serves one shopper a minute, from so many seconds after noon.
fn lane_from(seconds: Int) -> Lane { Lane.new(60).after(:open, noon + 1s * seconds) }

fn longest_waits(line: Size, arrivals: List<Size>, lanes: [Lane], now: Moment) -> List<Int?> {
  peaks(Outlook { start: noon, line, arrivals }, lanes, now).map(peak => peak.wait())
}

test "a line that's shrinking is longest right now" {
  expect longest_waits(3500, [0, 0], [lane_from(0)], noon) == [210, 150]
  expect longest_waits(3500, [0, 0], [lane_from(0)], noon + 15s) == [195, 150]
}

test "a line that's growing is longest just before help arrives" {
  expect longest_waits(0, [3000, 3000], [lane_from(0), lane_from(90)], noon) == [120, 180]
}

test "there's no end to a wait until the first cashier arrives" {
  expect longest_waits(1000, [0, 0], [lane_from(30)], noon + 29s) == [none, 30]
  expect longest_waits(1000, [0, 0], [lane_from(30)], noon + 30s) == [60, 30]
}

test "a line that's known partway through a minute is projected from that moment" {
  // Three more come in the last 20 seconds, in which the lane serves a third of one.
  outlook = Outlook { start: noon, line: 2000, arrivals: [3000, 0], first_length: 20s }
  expect project(outlook, [lane_from(0)]).map(point => point.line) == [4667, 3667]
  expect point_at(outlook, [lane_from(0)], 0, 2000, noon + 40s).line == 2000
  expect point_at(outlook, [lane_from(0)], 0, 2000, noon + 50s).line == 3334

  shrinking = Outlook { ..outlook, arrivals: [0, 0] }
  expect peaks(shrinking, [lane_from(0)], noon + 40s).map(peak => peak.wait()) == [120, 101]
}

test "a wait of exactly the target meets it" {
  outlook = Outlook { start: noon, line: 0, arrivals: [2000, 2000, 2000, 1001] }
  expect first_miss(outlook, [lane_from(0)], 180, noon) == 3
  expect first_miss(outlook, [lane_from(0)], 181, noon) is none
}

// These serve a whole number of thousandths a second, so that the model needn't round.
type Pace = Int where it is 20 | 50 | 100 | 200
type Second = Int where -60 <= it <= 240
type Elapsed = Int where 0 <= it < 60
type Staffing = List<(Pace, Second)> where it.size <= 4
type Rates = List<u8> where it.size <= 4

test "the longest waits are those of a line that's followed second by second" (
  waiting: u16,
  rates: Rates,
  staffing: Staffing,
  elapsed: Elapsed,
) {
  // One lane is always open, so that every wait has an end.
  cashiers: List<(Int, Int)> = [(100, 0)] + staffing.map(((pace, from)) => (Int(pace), Int(from)))
  var line = Int(waiting), wanted = List<Int?>()
  for minute, rate in rates {
    var longest = 0
    for second in minute * 60..minute * 60 + 60 {
      served = cashiers.sum(((pace, from)) => if from <= second { 1000 / pace } else { 0 })
      before = line
      line = max(line + rate - served, 0)
      if second >= elapsed { longest = max(longest, max(before, line).ceil_div(served)) }
    }

    wanted.push(longest)
  }

  lanes = cashiers.map(((pace, from)) => Lane.new(pace).after(:open, noon + 1s * from))
  arrivals = rates.map(rate => Size(Int(rate) * 60))
  expect longest_waits(waiting, arrivals, lanes, noon + 1s * elapsed) == wanted
}
