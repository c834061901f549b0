// This compares the doubts about the door with a slow model of the rules for them.
import random
import ./advice { Policy }
import ./report { Report }
import ./store { Action, Event }
import ./helpers/stores { noon, open_store }

const usual = Policy { target: 180, walk: 180 }

// Each line has its second after noon.
type Log = List<(Int, Action)>

// The door works until learning has begun, and then it and the registers change at random. The
// gaps make for times on either side of each limit, and the longest is a silence.
fn drawn_log(seed: Int) -> Log {
  var rng = random.new(seed), log = Log(), start = 0
  for spell in 0..6 {
    (minutes, people, door_gap) = if spell == 0 {
      (95, 1, 300)
    } else {
      (1 + rng.below(25), rng.below(4) / 3, [60, 60, 300, 600, 601][rng.below(5)])
    }

    end = start + 60 * minutes
    for second in start..end by door_gap { log.push((second, :enter(people))) }
    sale_gap = [90, 120, 150, 151, 3600][rng.below(5)]
    for second in start..end by sale_gap { log.push((second, :sale(0, 20))) }
    start = end
  }

  log.sorted_by(line => line.0)
}

fn is_silent(log: [(Int, Action)], now: Int) -> Bool {
  not log.any(((second, action)) => action is :enter(_) and now - second <= 600)
}

fn seems_stuck(log: [(Int, Action)], now: Int) -> Bool {
  // This goes back through the door's reports, as far as a silence or one that counted someone.
  var since = now
  for _, (second, action) in reverse log {
    :enter(people) = action else continue
    if since - second > 600 { break }
    since = second
    if people > 0 { break }
  }

  sales = log.count(((second, action)) => action is :sale(_, _) and now - second <= 600)
  not is_silent(log, now) and now - since >= 20 * 60 and sales >= 5
}

fn is_door_coming_back(log: [(Int, Action)], at: Size) -> Bool {
  (second, :enter(people)) = log[at] else return false
  is_silent(log[..at], second) or (people > 0 and seems_stuck(log[..at], second))
}

test "the door is doubted just while it seems stuck or is lately back, and nothing is learned" (
  seed: Int,
) {
  set_time_limit(120s)
  log = drawn_log(seed)
  var store = open_store(lanes: 3, open: 3, sale_time: 20), read = 0, back = 0
  for now in 0..=(log.last()?.0 else 0) by 60 {
    while log.get(read) is some((second, action)) and second < now {
      if is_door_coming_back(log, read) { back = second }
      store.record(Event { time: noon + 1s * second, action })
      read += 1
    }

    before = store.learner
    store.advance(noon + 1s * now)
    if now < 95 * 60 { continue }

    is_stuck = seems_stuck(log[..read], now)
    report = Report.new(store, usual, is_log_readable: true)
    expect (report.doubt?.message() == "The door counter may be stuck") == is_stuck
    if is_stuck {
      expect report.advice is not :close(_) and store.learner == before
    }

    if report.doubt is none { expect now - back >= 30 * 60 }
    if report.doubt == :warming_up { expect now - back < 30 * 60 }
  }
}
