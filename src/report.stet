// What the screen has to say at one moment: the forecast, the projected waits and the advice.
import ./advice { Advice, Policy, advise, is_safe_to_close }
import ./forecast { Forecast, forecast_minutes }
import ./history { History, current }
import ./projection { Outlook, Point, project }
import ./silence { silent_minutes }
import ./spread { Spread }
import ./store { Store, nobody_came_lately, nobody_waited_lately }
import ./units { Seconds, one_shopper }
import ./waits { first_miss, meets_target, misses_target }

// Until the door has been watched for this long, many of those inside may not have been counted.
const warm_up_time = 30m

// Silent registers are only suspected if at least this many shoppers should have reached them.
const missing_sales = 5

// For this long after the line was seen to be empty, an idle lane may just have nobody to serve.
const quiet_time = 10m

// A reason to think that the projected waits are too short.
pub type Doubt =
  | log_unreadable
  | door_silent
  | door_stuck
  | registers_silent
  | idle_lane(at: Size)
  | warming_up

pub fn Doubt.message(self) -> Text {
  match self {
    :log_unreadable => "The log can't be read"
    :door_silent => "The door counter is silent"
    :door_stuck => "The door counter may be stuck"
    :registers_silent => "The registers are silent"
    :idle_lane(at) => "Lane {at + 1} is idle, so check its cashier"
    :warming_up => "Counting began under half an hour ago"
  }
}

pub data Report {
  forecast: Forecast,
  // The speed of the open lanes at the end of each minute.
  speeds: List<Size>,
  // The longest wait in each minute.
  peaks: List<Point>,
  advice: Advice,
  doubt: Doubt?,
}

pub fn Report.new(store: Store, policy: Policy, is_log_readable: Bool) -> Report {
  // The forecast, and the numbers that are shown.
  claim result.has_each_shopper_once(store)
  claim result.starts_from_any_head_count(store)
  claim result.shows_the_waits_of(store)

  // The advice. All but SHUT agrees with the waits that are shown beside it.
  claim (result.advice is :shut) == has_nobody(store)
  claim if result.advice is not :shut {
    (result.advice is :steady | :close(_)) == result.is_within(policy.target)
  }

  claim if result.advice is :close(at) {
    result.doubt is none
      and is_log_readable
      and is_safe_to_close(result.forecast.outlook(), store.lanes, at, policy.target, store.now)
  }

  claim if result.advice is :call(at, deadline, _) {
    store.lanes[at].duty is not :staffed(_) and result.leaves_time_to_walk(deadline, store, policy)
  }

  claim if result.advice is :clearing { result.eases_before_help(store, policy) }
  claim if result.advice is :no_lane_left {
    every lane in store.lanes { lane.duty is :staffed(_) }
  }

  // The doubts. No rush could be seen through a door that's stuck. Nor are idle lanes relied on,
  // unless their cashiers may just have had nobody to serve.
  claim if store.is_door_stuck() { result.doubt is not none }
  claim if result.relies_on_idle_lanes(store, policy.target) and not was_empty_lately(store) {
    result.doubt is not none
  }

  forecast = Forecast.new(store.past, store.spread(), store.now)
  outlook = forecast.outlook()
  doubt = if is_log_readable {
    find_doubt(store, outlook, policy.target)
  } else {
    Doubt.log_unreadable
  }

  advice = if store.is_shut() {
    Advice.shut
  } else {
    advise(outlook, store.lanes, policy, store.now)
  }

  Report {
    forecast,
    speeds: project(outlook, store.lanes).map(point => point.speed),
    peaks: waits.peaks(outlook, store.lanes, store.now),
    advice: if advice is :close(_) and doubt is not none { :steady } else { advice },
    doubt,
  }
}

fn find_doubt(store: Store, outlook: Outlook, target: Seconds) -> Doubt? {
  if store.door.is_silent(store.now) { return :door_silent }
  if store.is_door_stuck() { return :door_stuck }
  if store.are_registers_silent()
      and due_by_door_alone(store.past, store.spread()) >= missing_sales * one_shopper {
    return :registers_silent
  }

  if lane_to_check(store, outlook, target) is some(at) { return :idle_lane(at) }
  if not store.door.has_reported_for(warm_up_time, store.now) { return :warming_up }
  none
}

// Returns the lowest idle lane, if the target can't be met without the idle ones. While every open
// lane is idle, it's the registers that are suspect.
fn lane_to_check(store: Store, outlook: Outlook, target: Seconds) -> Size? {
  now = store.now
  lowest = try store.lanes.find_where(lane => lane.seems_idle(now))
  others = store.lanes.filter(lane => not lane.seems_idle(now))
  if not others.any(lane => lane.status(now) is :open) { return none }
  if store.past.had_no_line_since(now - quiet_time) { return none }
  if first_miss(outlook, others, target, now) is none { none } else { lowest }
}

// The thousandths of a shopper who were due at the registers in the last ten minutes, by the door's
// reports alone. This mustn't come from the forecast's Tally, where a head count takes shoppers out
// of those minutes. Giving one could then end the doubt, while the registers stayed silent.
fn due_by_door_alone(past: History, spread: Spread) -> Int {
  claim result == range_list(current - 10, current).sum(minute => {
    spread.arriving_in(past.minutes.map(each => each.entered), minute)
  })

  entered = past.minutes.map(minute => minute.entered)
  spread.arrivals(entered)[current - silent_minutes..current].sum()
}

// What follows spells out the claims on `Report.new`, in their order.

// Nobody is counted twice, and nobody is lost.
spec fn Report.has_each_shopper_once(self, store: Store) -> Bool {
  @forecast.line + @forecast.in_store.sum() + @forecast.later
      <= store.past.backlog.people() + store.past.entered() * one_shopper + @forecast.missed
    and @forecast.accounts_for(store.past, store.spread())
}

// A head count is the line for the rest of its minute, and the waits start from it at its moment.
spec fn Report.starts_from_any_head_count(self, store: Store) -> Bool {
  count = store.past.minutes[current].head_count else return true
  @forecast.line == count.waiting * one_shopper and @forecast.outlook().start_of(0) == count.time
}

// The waits and speeds are those of the store's own lanes, from its own time on.
spec fn Report.shows_the_waits_of(self, store: Store) -> Bool {
  has_the_waits = every minute, peak in @peaks {
    every limit: Seconds {
      peak.is_over(limit)
        == misses_target(@forecast.outlook(), store.lanes, limit, store.now, minute)
    }
  }

  has_the_speeds = every minute, speed in @speeds {
    speed == store.lanes.sum(lane => lane.speed(store.past.start + 1m * (minute + 1)))
  }

  @peaks.size == forecast_minutes
    and @speeds.size == forecast_minutes
    and has_the_waits
    and has_the_speeds
}

// There's no cashier, and nobody has lately come in or been counted waiting.
spec fn has_nobody(store: Store) -> Bool {
  (every lane in store.lanes { lane.duty is not :staffed(_) })
    and nobody_came_lately(store.events, store.now)
    and nobody_waited_lately(store.past, store.now)
}

pub spec fn Report.is_within(self, target: Seconds) -> Bool {
  @peaks.all(peak => not peak.is_over(target))
}

// A countdown leaves time to walk over before any minute that's shown over the target begins.
pub spec fn Report.leaves_time_to_walk(
  self,
  deadline: Moment,
  store: Store,
  policy: Policy,
) -> Bool {
  every minute, peak in @peaks {
    if deadline > store.now and peak.is_over(policy.target) {
      deadline <= store.past.start + 1m * minute - Duration.from_seconds(policy.walk)
    }
  }
}

// No wait is over the target from when a cashier who is called now would arrive.
spec fn Report.eases_before_help(self, store: Store, policy: Policy) -> Bool {
  arrival = store.now + Duration.from_seconds(policy.walk)
  every minute in 0..forecast_minutes {
    if store.past.start + 1m * (minute + 1) >= arrival {
      not misses_target(@forecast.outlook(), store.lanes, policy.target, arrival, minute)
    }
  }
}

// Some open lanes are idle and others are selling, and the target can't be met without the idle
// ones.
spec fn Report.relies_on_idle_lanes(self, store: Store, target: Seconds) -> Bool {
  (lanes, now) = (store.lanes, store.now)
  is_any_idle = any lane in lanes { lane.seems_idle(now) }
  is_any_selling = any lane in lanes { lane.status(now) is :open and not lane.seems_idle(now) }
  others = lanes.filter(lane => not lane.seems_idle(now))
  is_any_idle and is_any_selling and not meets_target(@forecast.outlook(), others, target, now)
}

// A head count or a sale has shown an empty line in the last ten minutes.
spec fn was_empty_lately(store: Store) -> Bool {
  was_counted_empty = any count in store.past.head_counts() {
    count.waiting == 0 and store.now - count.time <= 10m
  }

  had_a_lull = any minute in store.past.minutes {
    any lull in minute.lulls {
      store.now - lull.until <= 10m and store.past.nobody_waited_in(lull.pause)
    }
  }

  was_counted_empty or had_a_lull
}
