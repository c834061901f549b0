// Projects the line, minute by minute. The store has one line, which every open lane serves.
import ./lane { Lane }
import ./units { PartOfMinute, Seconds }

// A line, and those who join it in each minute from `start`, in thousandths of a shopper.
pub data Outlook {
  start: Moment,
  line: Size,
  arrivals: List<Size>,
  // How much of the first minute was left when the line was that long. The rest is left out.
  first_length: PartOfMinute = 1m,
}

pub fn Outlook.length_of(self, minute: Int) -> PartOfMinute {
  if minute == 0 { @first_length } else { 1m }
}

pub fn Outlook.start_of(self, minute: Int) -> Moment {
  if minute == 0 { @start + (1m - @first_length) } else { @end_of(minute - 1) }
}

pub fn Outlook.end_of(self, minute: Int) -> Moment {
  // If minutes were dated late, a cashier would count before arriving.
  claim if 0 <= minute < 60 { result - @start <= Duration.from_seconds(60 * minute + 60) }

  @start + 1m * (minute + 1)
}

// The line at the end of a minute, and the speed of the lanes that are open then.
pub data Point { line: Size, speed: Size }

// The seconds that someone who joins this line will wait, or none if no lane is open to serve it.
pub fn Point.wait(self) -> Int? {
  claim every target: Seconds {
    @is_over(target) == (result is none or (result else 0) > target)
  }

  if @line == 0 { return 0 }
  if @speed == 0 { return none }
  (@line * 60).ceil_div(@speed)
}

pub fn Point.is_over(self, target: Seconds) -> Bool { @line * 60 > target * @speed }

// The line after so many minutes.
pub spec fn line_after(outlook: Outlook, lanes: [Lane], minutes: Int) -> Int {
  if not 0 < minutes <= outlook.arrivals.size { return outlook.line }
  served =
    lanes.sum(lane => lane.capacity(outlook.end_of(minutes - 1), outlook.length_of(minutes - 1)))
  max(line_after(outlook, lanes, minutes - 1) + outlook.arrivals[minutes - 1] - served, 0)
}

// Whether the line at the end of this minute takes longer than the target to serve.
pub spec fn ends_over_target(outlook: Outlook, lanes: [Lane], target: Int, minute: Int) -> Bool {
  speed = lanes.sum(lane => lane.speed(outlook.end_of(minute)))
  line_after(outlook, lanes, minute + 1) * 60 > target * speed
}

pub fn project(outlook: Outlook, lanes: [Lane]) -> List<Point> {
  claim result.size == outlook.arrivals.size
  claim every minute, point in result {
    point.line == line_after(outlook, lanes, minute + 1)
      and point.speed == lanes.sum(lane => lane.speed(outlook.end_of(minute)))
  }

  var points = List<Point>(), line = outlook.line
  for minute, arriving in outlook.arrivals {
    invariant line == line_after(outlook, lanes, minute)

    (end, length) = (outlook.end_of(minute), outlook.length_of(minute))
    line = max(line + arriving - lanes.sum(lane => lane.capacity(end, length)), 0)
    points.push(Point { line, speed: lanes.sum(lane => lane.speed(end)) })
  }

  points
}

// Until the walk is over, the projection is just what it would have been without the call.
pub proof fn a_call_adds_nothing_early(
  outlook: Outlook,
  lanes: [Lane],
  called: [Lane],
  ready: Moment,
  minute: Int,
) {
  require called.size == lanes.size
  require every at, lane in lanes {
    called[at] == lane or (lane.duty is not :staffed(_) and called[at].duty == :staffed(ready))
  }

  require 0 <= minute < outlook.arrivals.size and outlook.end_of(minute) < ready
  claim line_after(outlook, called, minute + 1) == line_after(outlook, lanes, minute + 1)
  claim called.sum(lane => lane.speed(outlook.end_of(minute)))
    == lanes.sum(lane => lane.speed(outlook.end_of(minute)))

  if minute > 0 {
    a_call_adds_nothing_early(outlook, lanes, called, ready, minute - 1)
  }
}

// With fewer arrivals, the line is never longer.
pub proof fn fewer_arrivals_shorten_the_line(
  quiet: Outlook,
  busy: Outlook,
  lanes: [Lane],
  minutes: Int,
) {
  require quiet.start == busy.start and quiet.first_length == busy.first_length
  require quiet.line <= busy.line
  require quiet.arrivals.size == busy.arrivals.size
  require every minute, arriving in quiet.arrivals { arriving <= busy.arrivals[minute] }
  claim line_after(quiet, lanes, minutes) <= line_after(busy, lanes, minutes)

  if minutes > 0 {
    fewer_arrivals_shorten_the_line(quiet, busy, lanes, minutes - 1)
  }
}
