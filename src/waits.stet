// Finds the longest wait in each minute. That needn't be at its end: it may be right now, or just
// before a cashier arrives.
import ./lane { Lane }
import ./projection { Outlook, Point, ends_over_target, line_after, project }
import ./units { Seconds }

const minute_micros = 60_000_000

// How long a lane that's open at `end` has been open since `start`.
fn open_for(lane: Lane, start: Moment, end: Moment) -> Duration {
  claim if lane.duty is :staffed(from) { result == min(end - from, end - start) }

  if lane.duty is :staffed(from) { end - max(from, start) } else { 0s }
}

// What a lane serves between two moments, times the microseconds in a minute.
spec fn work(lane: Lane, start: Moment, end: Moment) -> Int {
  lane.speed(end) * open_for(lane, start, end).micros()
}

// The arrivals that a whole minute would have, at the pace of this one.
fn arrival_rate(outlook: Outlook, minute: Int) -> i128 {
  arriving = i128(outlook.arrivals.get(minute) else 0)
  length = outlook.length_of(minute)
  if length == 1m { arriving } else { arriving * minute_micros / length.micros() }
}

// How much the line has grown by a time within this minute, times the microseconds in a minute. The
// minute's arrivals come evenly through it.
spec fn growth(outlook: Outlook, lanes: [Lane], minute: Int, time: Moment) -> Int {
  start = outlook.start_of(minute)
  arrival_rate(outlook, minute) * (time - start).micros()
    - lanes.sum(lane => work(lane, start, time))
}

// The line at a time within this minute, rounded up.
pub spec fn line_at(outlook: Outlook, lanes: [Lane], minute: Int, time: Moment) -> Int {
  grown = growth(outlook, lanes, minute, time).ceil_div(minute_micros)
  max(line_after(outlook, lanes, minute) + grown, 0)
}

pub spec fn is_over_at(
  outlook: Outlook,
  lanes: [Lane],
  target: Int,
  minute: Int,
  time: Moment,
) -> Bool {
  line_at(outlook, lanes, minute, time) * 60 > target * lanes.sum(lane => lane.speed(time))
}

// Whether the wait is over the target at this minute's end, or at any time in it from `now` on.
pub spec fn misses_target(
  outlook: Outlook,
  lanes: [Lane],
  target: Int,
  now: Moment,
  minute: Int,
) -> Bool {
  ends_over_target(outlook, lanes, target, minute) or any time: Moment {
    max(outlook.start_of(minute), now) <= time < outlook.end_of(minute)
      and is_over_at(outlook, lanes, target, minute, time)
  }
}

pub spec fn meets_target(outlook: Outlook, lanes: [Lane], target: Int, now: Moment) -> Bool {
  every minute in 0..outlook.arrivals.size {
    not misses_target(outlook, lanes, target, now, minute)
  }
}

// Returns the first minute in which the wait is over the target.
pub fn first_miss(outlook: Outlook, lanes: [Lane], target: Seconds, now: Moment) -> Size? {
  claim (result is none) == meets_target(outlook, lanes, target, now)
  claim if result is some(first) {
    first < outlook.arrivals.size
      and misses_target(outlook, lanes, target, now, first)
      and every minute in 0..first { not misses_target(outlook, lanes, target, now, minute) }
  }

  peaks(outlook, lanes, now).find_where(peak => peak.is_over(target))
}

// Returns the point in each minute at which the wait is longest, leaving out what's before `now`.
pub fn peaks(outlook: Outlook, lanes: [Lane], now: Moment) -> List<Point> {
  claim result.size == outlook.arrivals.size
  claim every minute, peak in result {
    every target: Seconds {
      peak.is_over(target) == misses_target(outlook, lanes, target, now, minute)
    }
  }

  ends = project(outlook, lanes)
  var found = List<Point>()
  for minute, end in ends {
    invariant found.size == minute
    invariant every done, peak in found {
      every target: Seconds {
        peak.is_over(target) == misses_target(outlook, lanes, target, now, done)
      }
    }

    line = if minute == 0 { outlook.line } else { ends[minute - 1].line }
    found.push(longer(end, peak_within(outlook, lanes, now, minute, line)))
  }

  found
}

// Until the next cashier arrives the line only grows or only shrinks, so it's enough to look at
// both ends of each such stretch. `line` is the one at the minute's start.
fn peak_within(outlook: Outlook, lanes: [Lane], now: Moment, minute: Size, line: Size) -> Point {
  proved require minute < outlook.arrivals.size and line == line_after(outlook, lanes, minute)
  claim every target: Seconds {
    result.is_over(target) == any time: Moment {
      max(outlook.start_of(minute), now) <= time < outlook.end_of(minute)
        and is_over_at(outlook, lanes, target, minute, time)
    }
  }

  end = outlook.end_of(minute)
  var peak = Point { line: 0, speed: 0 }, from = max(outlook.start_of(minute), now)
  while from < end {
    invariant max(outlook.start_of(minute), now) <= from
    invariant every target: Seconds {
      peak.is_over(target) == any time: Moment {
        max(outlook.start_of(minute), now) <= time < min(from, end)
          and is_over_at(outlook, lanes, target, minute, time)
      }
    }

    until = next_cashier(lanes, from, end)
    first = point_at(outlook, lanes, minute, line, from)
    last = point_at(outlook, lanes, minute, line, until - 1us)
    prove every time: Moment {
      if from <= time < until {
        line_at(outlook, lanes, minute, time) <= max(first.line, last.line)
          and lanes.sum(lane => lane.speed(time)) == first.speed
      }
    } by {
      if from <= time < until {
        a_stretch_peaks_at_an_end(outlook, lanes, minute, from, time, until - 1us)
      }
    }

    peak = longer(peak, longer(first, last))
    from = until
  }

  peak
}

// Returns when the next cashier arrives after `time`, or `limit` if that's sooner.
fn next_cashier(lanes: [Lane], time: Moment, limit: Moment) -> Moment {
  claim if time < limit { time < result <= limit }
  claim every lane in lanes { not (lane.duty is :staffed(from) and time < from < result) }

  var next = limit
  for lane in lanes {
    if lane.duty is :staffed(from) and time < from < next { next = from }
  }

  next
}

fn point_at(outlook: Outlook, lanes: [Lane], minute: Size, line: Size, time: Moment) -> Point {
  proved require minute < outlook.arrivals.size and line == line_after(outlook, lanes, minute)
  claim result.line == line_at(outlook, lanes, minute, time)
  claim result.speed == lanes.sum(lane => lane.speed(time))

  start = outlook.start_of(minute)
  joined = arrival_rate(outlook, minute) * (time - start).micros()
  served = lanes.sum(lane => lane.speed(time) * open_for(lane, start, time).micros())
  grown = Int((joined - served + minute_micros - 1).floor_div(minute_micros))
  Point { line: max(line + grown, 0), speed: lanes.sum(lane => lane.speed(time)) }
}

// Returns the point with the longer wait. One with no open lane has the longest.
fn longer(a: Point, b: Point) -> Point {
  claim every target: Seconds {
    result.is_over(target) == (a.is_over(target) or b.is_over(target))
  }

  first = a.wait() else return a
  second = b.wait() else return b
  if first >= second { a } else { b }
}

// Whichever lanes are open, nothing that came before the outlook's line is added to it or taken
// off.
pub proof fn waits_start_from_the_line(outlook: Outlook, lanes: [Lane]) {
  claim line_at(outlook, lanes, 0, outlook.start_of(0)) == outlook.line
}

// A call doesn't change the line at any time within a minute, until the walk is over.
pub proof fn a_call_shortens_no_wait_early(
  outlook: Outlook,
  lanes: [Lane],
  called: [Lane],
  ready: Moment,
  minute: Int,
  time: Moment,
) {
  require called.size == lanes.size
  require every at, lane in lanes {
    called[at] == lane or (lane.duty is not :staffed(_) and called[at].duty == :staffed(ready))
  }

  require 0 <= minute < outlook.arrivals.size and outlook.start_of(minute) <= time < ready
  claim line_at(outlook, called, minute, time) == line_at(outlook, lanes, minute, time)
  claim called.sum(lane => lane.speed(time)) == lanes.sum(lane => lane.speed(time))

  if minute > 0 {
    projection.a_call_adds_nothing_early(outlook, lanes, called, ready, minute - 1)
  }
}

// With fewer arrivals, no wait is longer.
pub proof fn fewer_arrivals_meet_the_target(
  quiet: Outlook,
  busy: Outlook,
  lanes: [Lane],
  target: Int,
  now: Moment,
  minute: Int,
) {
  require quiet.start == busy.start and quiet.first_length == busy.first_length
  require quiet.line <= busy.line
  require 0 <= minute < quiet.arrivals.size and quiet.arrivals.size == busy.arrivals.size
  require every at, arriving in quiet.arrivals { arriving <= busy.arrivals[at] }
  require not misses_target(busy, lanes, target, now, minute)
  claim not misses_target(quiet, lanes, target, now, minute)

  projection.fewer_arrivals_shorten_the_line(quiet, busy, lanes, minute)
  prove every time: Moment {
    if quiet.start_of(minute) <= time {
      growth(quiet, lanes, minute, time) <= growth(busy, lanes, minute, time)
    }
  }

  prove every time: Moment {
    if quiet.start_of(minute) <= time and is_over_at(quiet, lanes, target, minute, time) {
      is_over_at(busy, lanes, target, minute, time)
    }
  }
}

proof fn a_stretch_peaks_at_an_end(
  outlook: Outlook,
  lanes: [Lane],
  minute: Size,
  first: Moment,
  time: Moment,
  last: Moment,
) {
  require minute < outlook.arrivals.size and outlook.start_of(minute) <= first <= time <= last
  require every lane in lanes { not (lane.duty is :staffed(from) and first < from <= last) }
  claim lanes.sum(lane => lane.speed(time)) == lanes.sum(lane => lane.speed(first))
  claim line_at(outlook, lanes, minute, time)
    <= max(line_at(outlook, lanes, minute, first), line_at(outlook, lanes, minute, last))

  start = outlook.start_of(minute)
  steady_work(lanes, start, first, time)
  steady_work(lanes, start, first, last)
  rate = arrival_rate(outlook, minute) - lanes.sum(lane => lane.speed(first))
  at_first = growth(outlook, lanes, minute, first)
  prove growth(outlook, lanes, minute, time) == at_first + rate * (time - first).micros()
  prove growth(outlook, lanes, minute, last) == at_first + rate * (last - first).micros()
  prove rate * (time - first).micros() <= max(0, rate * (last - first).micros())
}

proof fn steady_work(lanes: [Lane], start: Moment, first: Moment, time: Moment) {
  require start <= first <= time
  require every lane in lanes { not (lane.duty is :staffed(from) and first < from <= time) }
  claim lanes.sum(lane => lane.speed(time)) == lanes.sum(lane => lane.speed(first))
  claim lanes.sum(lane => work(lane, start, time))
    == lanes.sum(lane => work(lane, start, first))
      + lanes.sum(lane => lane.speed(first)) * (time - first).micros()

  if lanes.size > 0 {
    rest = lanes[..lanes.size - 1]
    last = lanes[lanes.size - 1]
    steady_work(rest, start, first, time)
    prove last.speed(first) == 0
      or open_for(last, start, time).micros()
        == open_for(last, start, first).micros() + (time - first).micros()
  }
}
