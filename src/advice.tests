import ./projection { project }
import ./helpers/stores { noon }

const usual = Policy { target: 180, walk: 120 }

// Takes a letter for each lane: o is open, w has a cashier two minutes away, x is closing and - is
// closed. Each serves one shopper a minute.
fn lanes_like(letters: Str) -> List<Lane> {
  letters.char_list().map(letter => match letter {
    'o' => Lane.new(60).after(:open, noon)
    'w' => Lane.new(60).after(:call(120), noon)
    'x' => Lane.new(60).after(:open, noon).after(:close, noon)
    else => Lane.new(60)
  })
}

// Arrivals change from one rate to another after so many minutes.
fn changing(before: Size, minutes: Int, after: Size) -> Outlook {
  arrivals = List.filled_by(30, minute => if minute < minutes { before } else { after })
  Outlook { start: noon, line: 0, arrivals }
}

fn advice_for(outlook: Outlook, letters: Str) -> Advice {
  advise(outlook, lanes_like(letters), usual, noon)
}

test "the countdown ends a walk before the line gets too long" {
  // From 12:10 the line grows by one a minute. Two lanes may have six, so 12:16 is the first miss.
  expect advice_for(changing(2000, 10, 3000), "oo--") == :call(2, noon + 14m, 1)
}

test "a large rush needs several cashiers, and they're called one by one" {
  rush = changing(1000, 10, 4000)
  expect advice_for(rush, "o----") == :call(1, noon + 9m, 3)
  expect advice_for(rush, "ow---") is :call(2, _, 2)
  expect advice_for(rush, "owww-") is :steady
}

test "the countdown ends sooner if help needs a head start" {
  // Three lanes can only meet the target at 12:30 if the third has worked off the earlier line.
  outlook = Outlook { ..changing(2000, 29, 11_000), line: 6000 }
  expect advice_for(outlook, "oo-") == :call(2, noon + 22m, 1)
}

test "it's time to call if the line is already too long, or no lane is open" {
  expect advice_for(Outlook { ..changing(1000, 0, 1000), line: 5000 }, "o--") == :call(1, noon, 1)
  expect advice_for(changing(100, 0, 100), "--") == :call(0, noon, 1)
}

test "a closing lane is called only if no other is spare" {
  expect advice_for(changing(0, 0, 2000), "ox-") is :call(2, _, 1)
  expect advice_for(changing(0, 0, 2000), "ox") is :call(1, _, 1)
}

test "nobody else is called when help on the way will do" {
  expect advice_for(Outlook { ..changing(1000, 0, 1000), line: 5000 }, "ow-") is :clearing
}

test "a walk that's longer than the outlook doesn't make a rush look harmless" {
  far = Policy { target: 180, walk: 3600 }
  expect advise(changing(0, 0, 2000), lanes_like("o-"), far, noon) == :call(1, noon, 1)
}

test "it says so if every lane isn't enough" {
  expect advice_for(changing(0, 0, 9000), each("oo", "ow", "")) is :no_lane_left
}

test "the highest lane closes when the rest can cope" {
  expect advice_for(changing(0, 0, 1000), "ooo-") == :close(2)
  expect advice_for(changing(0, 0, 0), "o-o-") == :close(2)
}

test "no lane closes before a rush, without a margin, while help is coming, or if it's the last" {
  expect advice_for(changing(100, 25, 3500), "ooo") is :steady
  expect advice_for(changing(0, 0, 2000), "ooo") is :steady
  expect advice_for(changing(0, 0, 100), "ooow") is :steady
  expect advice_for(changing(0, 0, 0), "ox-") is :steady
}

type Arrivals = List<u16> where it.size <= 31
type Paces = List<Seconds> where it.size <= 6

test "calling all who are needed at the deadline meets the target" (
  arrivals: Arrivals,
  open: Paces,
  closed: Paces,
  policy: Policy,
) {
  outlook = Outlook { start: noon, line: 0, arrivals: arrivals.map(arriving => Size(arriving)) }
  var lanes =
    open.map(pace => Lane.new(pace).after(:open, noon)) + closed.map(pace => Lane.new(pace))
  if advise(outlook, lanes, policy, noon) is :call(at, deadline, needed) and deadline > noon {
    for edit lane in lanes[at..at + needed] { lane.obey(:call(policy.walk), deadline) }
    expect project(outlook, lanes)
      .all(point => point.wait() is some(wait) and wait <= policy.target)
  }
}

type State = selling | idle | closed
type Pace = Int where 20 <= it <= 200
type Staffing = List<(State, Pace)> where it.size <= 5
type Rate = Int where 0 <= it <= 3000

fn lane_in(state: State, pace: Seconds) -> Lane {
  match state {
    :selling => Lane { ..Lane.new(pace).after(:open, noon - 1h), last_sale: noon }
    :idle => Lane.new(pace).after(:open, noon - 1h)
    :closed => Lane.new(pace)
  }
}

test "the lane to close is the highest that can go, of the idle ones if there are any" (
  staffing: Staffing,
  rate: Rate,
) {
  lanes = staffing.map(((state, pace)) => lane_in(state, pace))
  open = List.filled_by(lanes.size, at => Size(at)).filter(at => staffing[at].0 is not :closed)
  idle = open.filter(at => staffing[at].0 is :idle)
  choices = if idle.is_empty() { open.filter(at => at != open[0]) } else { idle }

  busier = changing(0, 0, rate + rate / 4)
  wanted = choices.last_where(at => {
    rest = open.filter(other => other != at).map(other => lanes[other])
    not rest.is_empty() and project(busier, rest).all(point => not point.is_over(usual.target))
  })

  advice = advise(changing(0, 0, rate), lanes, usual, noon)
  expect if wanted is some(at) { advice == :close(at) } else { advice is not :close(_) }
}

test "nothing closes if the idle lane is needed, or is the only one open" {
  (quick, slow) = (lane_in(:idle, 30), lane_in(:selling, 200))
  expect advise(changing(0, 0, 1000), [quick, slow], usual, noon) is :steady
  expect advise(changing(0, 0, 0), [quick], usual, noon) is :steady
}

test "a lower idle lane closes if the highest is needed" {
  lanes = [lane_in(:idle, 200), lane_in(:idle, 30), lane_in(:selling, 200)]
  expect advise(changing(0, 0, 1000), lanes, usual, noon) == :close(0)
}

test "no lane closes if the wait would then be over the target right now" {
  // One lane would need 3m30s for this line, though only 2m30s by the end of the minute.
  outlook = Outlook { ..changing(0, 0, 0), line: 3500 }
  expect advise(outlook, lanes_like("oo"), usual, noon + each(0s, 29s)) is :steady
  expect advise(outlook, lanes_like("oo"), usual, noon + 30s) == :close(1)
}

test "all isn't well while the wait is over the target, even if it's back by the minute's end" {
  outlook = Outlook { ..changing(0, 0, 0), line: 3500 }
  expect advise(outlook, lanes_like("o-"), usual, noon + each(0s, 29s)) is :clearing
  expect advise(outlook, lanes_like("o-"), usual, noon + 30s) is :steady
}

test "a cashier who comes late in a minute doesn't hide the wait before that" {
  // The line passes three at 12:01:30, and one lane has to serve it until the cashier comes.
  lanes = [Lane.new(60).after(:open, noon), Lane.new(60).after(:call(each(91, 119, 120)), noon)]
  expect advise(changing(3000, 2, 1000), lanes, usual, noon) is :clearing
  expect advise(
    changing(3000, 2, 1000),
    [lanes[0], Lane.new(60).after(:call(90), noon)],
    usual,
    noon,
  ) is :steady
}

test "it doesn't say to hold on if a call would end a long wait sooner" {
  // One lane has this line within the target at 12:02:54, and a cashier could come at 12:02:01.
  outlook = Outlook { ..changing(0, 0, 0), line: 5900 }
  expect advise(outlook, lanes_like("o-"), usual, noon + 1s) == :call(1, noon + 1s, 1)
}

test "a cashier who is far away doesn't hide the countdown for a nearer one" {
  // The line passes three at 12:08:20, and the cashier who has been called comes at 12:08:50.
  lanes = [Lane.new(60).after(:open, noon), Lane.new(60).after(:call(530), noon), Lane.new(60)]
  expect advise(changing(1000, 5, 1900), lanes, usual, noon) == :call(2, noon + 6m, 1)
}
