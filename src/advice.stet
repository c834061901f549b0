// Decides what to tell the supervisor.
import ./lane { Lane, Order }
import ./projection { Outlook }
import ./units { Seconds }
import ./waits { first_miss, meets_target, misses_target }

// A lane may close only if the rest could take this much more than is expected. Without a margin, a
// cashier would be sent away and called back within minutes.
const closing_margin_percent = 25

// `target` is the longest acceptable wait, and `walk` is how long a called cashier takes to come.
pub data Policy { target: Seconds, walk: Seconds }

// Lanes are given by their positions in the list.
pub type Advice =
  // The target holds, and no lane can be spared.
  | steady
  // The target holds without this lane.
  | close(at: Size)
  // Call for this lane no later than `deadline`. `needed` counts it and those likely to follow.
  | call(at: Size, deadline: Moment, needed: Size)
  // The target will be missed, but it's met again by the time that another cashier could come.
  | clearing
  // The target will be missed, and every lane has a cashier or has one on the way.
  | no_lane_left
  // The store is shut, so there's nothing to advise. A Report says this in place of any other.
  | shut

// What has to be true whenever the screen says that this lane can close.
pub spec fn is_safe_to_close(
  outlook: Outlook,
  lanes: [Lane],
  at: Size,
  target: Seconds,
  now: Moment,
) -> Bool {
  if at >= lanes.size or lanes[at].status(now) is not :open { return false }

  // However quiet it is, the store is never left without an open lane.
  leaves_one_open = any other, lane in lanes { other != at and lane.status(now) is :open }

  // An idle lane may have lost its cashier, so one that's selling is never closed ahead of it.
  puts_idle_first = lanes[at].seems_idle(now) or every lane in lanes { not lane.seems_idle(now) }

  leaves_one_open
    and puts_idle_first
    and meets_target(outlook, after_order(lanes, at, :close, now), target, now)
}

pub fn advise(outlook: Outlook, lanes: [Lane], policy: Policy, now: Moment) -> Advice {
  claim if result is :close(at) { is_safe_to_close(outlook, lanes, at, policy.target, now) }
  claim result is not :shut
  claim (result is :steady | :close(_)) == meets_target(outlook, lanes, policy.target, now)
  claim if result is :call(at, _, _) {
    at < lanes.size and lanes[at].status(now) is :closed | :closing
  }

  claim if result is :no_lane_left {
    every lane in lanes { lane.status(now) is :walking | :open }
  }

  // It says to hold on only if no wait is over the target, once help could have come.
  claim if result is :clearing {
    every minute in 0..outlook.arrivals.size {
      arrival = now + Duration.from_seconds(policy.walk)
      if outlook.end_of(minute) >= arrival or minute == outlook.arrivals.size - 1 {
        not misses_target(outlook, lanes, policy.target, arrival, minute)
      }
    }
  }

  // A countdown leaves time to walk over before any minute that would miss the target begins.
  claim if result is :call(_, deadline, _) and deadline > now {
    every minute in 0..outlook.arrivals.size {
      if misses_target(outlook, lanes, policy.target, now, minute) {
        deadline <= outlook.end_of(minute - 1) - Duration.from_seconds(policy.walk)
      }
    }
  }

  first = first_miss(outlook, lanes, policy.target, now) else {
    return if lane_to_close(outlook, lanes, policy.target, now) is some(at) {
      :close(at)
    } else {
      :steady
    }
  }

  if recovers_in_time(outlook, lanes, policy, now) { return :clearing }
  at = next_to_call(lanes, now) else return :no_lane_left
  needed = calls_needed(outlook, lanes, policy, now)
  :call(at, last_time_to_call(outlook, lanes, policy, now, needed, first), needed)
}

// Returns the lanes as they would be after an order to one of them.
pub fn after_order(lanes: [Lane], at: Size, order: Order, now: Moment) -> List<Lane> {
  require at < lanes.size
  claim result.size == lanes.size
    and every other, lane in lanes { other == at or result[other] == lane }

  // The rule about closing relies on this: the lane that's closed serves nobody afterward.
  claim if order is :close { result[at].duty is not :staffed(_) }

  var changed = copy lanes
  changed[at].obey(order, now)
  changed
}

// Which lanes may close, as long as the others can cope.
type Closable = no_lane | idle_lanes | open_lanes

fn closable(lanes: [Lane], now: Moment) -> Closable {
  lowest = lanes.find_where(lane => lane.status(now) is :open)
  if lanes.find_last_where(lane => lane.status(now) is :open) == lowest { return :no_lane }
  if lanes.any(lane => lane.seems_idle(now)) { :idle_lanes } else { :open_lanes }
}

fn Closable.includes(self, lane: Lane, now: Moment) -> Bool {
  match self {
    :no_lane => false
    :idle_lanes => lane.seems_idle(now)
    :open_lanes => lane.status(now) is :open
  }
}

fn copes_without(outlook: Outlook, lanes: [Lane], at: Size, target: Seconds, now: Moment) -> Bool {
  first_miss(outlook, after_order(lanes, at, :close, now), target, now) is none
}

// Whether advice to close this lane is still safe, though it may no longer be the one to choose.
pub fn can_spare(outlook: Outlook, lanes: [Lane], at: Size, target: Seconds, now: Moment) -> Bool {
  closable(lanes, now).includes(lanes[at], now) and copes_without(outlook, lanes, at, target, now)
}

// Chooses the highest lane that can be spared, since lanes are called from the lowest up. New
// advice asks three things more than `can_spare`, so that it isn't soon taken back:
// - No cashier is on the way.
// - The lowest open lane stays open, unless it's idle.
// - The others could cope with more arrivals than are expected.
fn lane_to_close(outlook: Outlook, lanes: [Lane], target: Seconds, now: Moment) -> Size? {
  claim if result is some(at) { is_safe_to_close(outlook, lanes, at, target, now) }

  choice = closable(lanes, now)
  if choice is :no_lane or lanes.any(lane => lane.status(now) is :walking) { return none }
  lowest = try lanes.find_where(lane => lane.status(now) is :open)
  first = if choice is :idle_lanes { lowest } else { lowest + 1 }
  busier = Outlook {
    ..outlook,
    arrivals: outlook.arrivals.map(
      arriving => Size(arriving + arriving * closing_margin_percent / 100)
    ),
  }

  for at in reverse first..lanes.size {
    if choice.includes(lanes[at], now) and copes_without(busier, lanes, at, target, now) {
      spec remaining = after_order(lanes, at, :close, now)
      prove every minute in 0..outlook.arrivals.size {
        not misses_target(outlook, remaining, target, now, minute)
      } by {
        waits.fewer_arrivals_meet_the_target(outlook, busier, remaining, target, now, minute)
      }

      return at
    }
  }

  none
}

// A lane that's still closing is the last choice, since its cashier has just been let go.
fn next_to_call(lanes: [Lane], now: Moment) -> Size? {
  lanes.find_where(lane => lane.status(now) is :closed)
    else lanes.find_where(lane => lane.status(now) is :closing)
}

// Returns the lanes as they would be if so many of those that are spare now were called at `time`.
fn after_calls(lanes: [Lane], count: Size, walk: Seconds, now: Moment, time: Moment) -> List<Lane> {
  var changed = copy lanes
  for _ in 0..count {
    at = next_to_call(changed, now) else panic("there were enough spare lanes")
    changed[at].obey(:call(walk), time)
  }

  changed
}

// Whether the target is met from the moment that a cashier who is called now would arrive. If the
// walk is longer than the outlook, the end of its last minute has to stand for that.
fn recovers_in_time(outlook: Outlook, lanes: [Lane], policy: Policy, now: Moment) -> Bool {
  arrival = min(now + Duration.from_seconds(policy.walk), outlook.end_of(outlook.arrivals.size - 1))
  for minute, peak in waits.peaks(outlook, lanes, arrival) {
    if outlook.end_of(minute) >= arrival and peak.is_over(policy.target) { return false }
  }

  true
}

// The fewest cashiers who would restore the target if they were called now, or else all there are.
fn calls_needed(outlook: Outlook, lanes: [Lane], policy: Policy, now: Moment) -> Size {
  spare = lanes.count(lane => lane.status(now) is :closed | :closing)
  var helped = copy lanes
  for count in 1..spare {
    helped = after_calls(helped, 1, policy.walk, now, now)
    if recovers_in_time(outlook, helped, policy, now) { return count }
  }

  spare
}

// The last time at which calling them all would keep to the target. If that has passed, it's now.
fn last_time_to_call(
  outlook: Outlook,
  lanes: [Lane],
  policy: Policy,
  now: Moment,
  count: Size,
  first_missed: Size,
) -> Moment {
  claim result == now
    or result <= outlook.end_of(first_missed - 1) - Duration.from_seconds(policy.walk)

  for minute in reverse 0..first_missed + 1 {
    time = outlook.end_of(minute - 1) - Duration.from_seconds(policy.walk)
    if time <= now { break }
    helped = after_calls(lanes, count, policy.walk, now, time)
    if first_miss(outlook, helped, policy.target, now) is none { return time }
  }

  now
}
