// What the screen has to say at one moment: the forecast, the projected waits and the advice.
import ./advice { Advice, Policy, advise, is_safe_to_close }
import ./forecast { Forecast, forecast_minutes }
import ./history { current }
import ./projection { Outlook, Point, project }
import ./silence { silent_minutes }
import ./store { Store, nobody_came_lately, nobody_waited_lately }
import ./units { Seconds, one_shopper }
import ./waits { first_miss, meets_target, misses_target }

// Until the door has been watched for this long, many of those inside may not have been counted.
const warm_up_time = 30m

// Silent registers are only suspected if at least this many shoppers should have reached them.
const missing_sales = 5

// For this long after the line was seen to be empty, an idle lane may just have nobody to serve.
const quiet_time = 10m

// A reason to think that the projected waits are too short.
pub type Doubt =
  | log_unreadable
  | door_silent
  | door_stuck
  | registers_silent
  | idle_lane(at: Size)
  | warming_up

pub fn Doubt.message(self) -> Text {
  match self {
    :log_unreadable => "The log can't be read"
    :door_silent => "The door counter is silent"
    :door_stuck => "The door counter may be stuck"
    :registers_silent => "The registers are silent"
    :idle_lane(at) => "Lane {at + 1} is idle, so check its cashier"
    :warming_up => "Counting began under half an hour ago"
  }
}

pub data Report {
  forecast: Forecast,
  // The speed of the open lanes at the end of each minute.
  speeds: List<Size>,
  // The longest wait in each minute.
  peaks: List<Point>,
  advice: Advice,
  doubt: Doubt?,
}

pub fn Report.new(store: Store, policy: Policy, is_log_readable: Bool) -> Report {
  claim result.forecast.line + result.forecast.in_store.sum() + result.forecast.later
    <= store.past.backlog.people() + store.past.entered() * one_shopper + result.forecast.missed
  claim result.forecast.accounts_for(store.past, store.spread())

  // A head count is the line for the rest of its minute, and the waits start from it at its moment.
  claim if store.past.minutes[current].head_count is some(count) {
    result.forecast.line == count.waiting * one_shopper
      and result.forecast.outlook().start_of(0) == count.time
  }

  claim if result.advice is :close(at) {
    result.doubt is none
      and is_log_readable
      and is_safe_to_close(result.forecast.outlook(), store.lanes, at, policy.target, store.now)
  }

  // No rush could be seen through a door that's stuck.
  claim if store.is_door_stuck() { result.doubt is not none }

  // While some lanes sell, it doesn't rely on idle ones without a doubt, unless a recent sale or
  // head count shows that their cashiers may just have had nobody to serve.
  claim if result.doubt is none
      and (any lane in store.lanes { lane.seems_idle(store.now) })
      and (any lane in store.lanes {
        lane.status(store.now) is :open and not lane.seems_idle(store.now)
      }) {
    others = store.lanes.filter(lane => not lane.seems_idle(store.now))
    meets_target(result.forecast.outlook(), others, policy.target, store.now)
      or (any count in store.past.head_counts() {
        count.waiting == 0 and store.now - count.time <= 10m
      })
      or any minute in store.past.minutes {
        any lull in minute.lulls {
          store.now - lull.until <= 10m and every count in store.past.head_counts() {
            count.waiting == 0 or not lull.pause.start <= count.time < lull.pause.end
          }
        }
      }
  }

  // The waits and speeds that are shown are those of the store's own lanes, from its own time on.
  claim result.peaks.size == forecast_minutes and result.speeds.size == forecast_minutes
  claim every minute, peak in result.peaks {
    every limit: Seconds {
      peak.is_over(limit)
        == misses_target(result.forecast.outlook(), store.lanes, limit, store.now, minute)
    }
  }

  claim every minute, speed in result.speeds {
    speed == store.lanes.sum(lane => lane.speed(store.past.start + 1m * (minute + 1)))
  }

  // A countdown leaves time to walk over before any minute that's shown over the target begins.
  claim if result.advice is :call(_, deadline, _) and deadline > store.now {
    every minute, peak in result.peaks {
      if peak.is_over(policy.target) {
        deadline <= store.past.start + 1m * minute - Duration.from_seconds(policy.walk)
      }
    }
  }

  // A call is left out only if no lane is spare, or the waits ease before it could help.
  claim if result.advice is :call(at, _, _) { store.lanes[at].duty is not :staffed(_) }
  claim if result.advice is :no_lane_left {
    every lane in store.lanes { lane.duty is :staffed(_) }
  }

  claim if result.advice is :clearing {
    every minute in 0..forecast_minutes {
      arrival = store.now + Duration.from_seconds(policy.walk)
      if store.past.start + 1m * (minute + 1) >= arrival {
        not misses_target(result.forecast.outlook(), store.lanes, policy.target, arrival, minute)
      }
    }
  }

  // A store with no cashier and nobody coming in or waiting gets no warning. No other is said to be
  // shut.
  claim (result.advice is :shut)
    == ((every lane in store.lanes { lane.duty is not :staffed(_) })
      and nobody_came_lately(store.events, store.now)
      and nobody_waited_lately(store.past, store.now))

  // Any other advice agrees with the waits that are shown beside it.
  claim if result.advice is not :shut {
    (result.advice is :steady | :close(_))
      == result.peaks.all(peak => not peak.is_over(policy.target))
  }

  forecast = Forecast.new(store.past, store.spread(), store.now)
  outlook = forecast.outlook()
  doubt = if is_log_readable {
    find_doubt(store, outlook, policy.target)
  } else {
    Doubt.log_unreadable
  }

  advice = if store.is_shut() {
    Advice.shut
  } else {
    advise(outlook, store.lanes, policy, store.now)
  }

  Report {
    forecast,
    speeds: project(outlook, store.lanes).map(point => point.speed),
    peaks: waits.peaks(outlook, store.lanes, store.now),
    advice: if advice is :close(_) and doubt is not none { :steady } else { advice },
    doubt,
  }
}

fn find_doubt(store: Store, outlook: Outlook, target: Seconds) -> Doubt? {
  if store.door.is_silent(store.now) { return :door_silent }
  if store.is_door_stuck() { return :door_stuck }
  if store.are_registers_silent() and due_by_door_alone(store) >= missing_sales * one_shopper {
    return :registers_silent
  }

  if lane_to_check(store, outlook, target) is some(at) { return :idle_lane(at) }
  if not store.door.has_reported_for(warm_up_time, store.now) { return :warming_up }
  none
}

// Returns the lowest idle lane, if the target can't be met without the idle ones. While every open
// lane is idle, it's the registers that are suspect.
fn lane_to_check(store: Store, outlook: Outlook, target: Seconds) -> Size? {
  now = store.now
  lowest = try store.lanes.find_where(lane => lane.seems_idle(now))
  others = store.lanes.filter(lane => not lane.seems_idle(now))
  if not others.any(lane => lane.status(now) is :open) { return none }
  if store.past.had_no_line_since(now - quiet_time) { return none }
  if first_miss(outlook, others, target, now) is none { none } else { lowest }
}

// The thousandths of a shopper who were due at the registers in the last ten minutes, by the door's
// reports alone. This mustn't come from the forecast's Tally, in which a head count moves shoppers
// out of those minutes, since giving one would then end the doubt while the registers stayed
// silent.
fn due_by_door_alone(store: Store) -> Int {
  claim result == range_list(current - 10, current).sum(minute => {
    store.spread().arriving_in(store.past.minutes.map(each => each.entered), minute)
  })

  entered = store.past.minutes.map(minute => minute.entered)
  store.spread().arrivals(entered)[current - silent_minutes..current].sum()
}
