// What the screen has to say at one moment: the forecast, the projected waits and the advice.
import ./advice { Advice, Policy, advise, after_order }
import ./forecast { Forecast }
import ./history { current }
import ./projection { Point, project }
import ./store { Store, silent_minutes }
import ./units { one_shopper }
import ./waits { meets_target }

// Until the door has been watched for this long, many of those inside may not have been counted.
const warm_up_time = 30m

// Silent registers are only suspected if at least this many shoppers should have reached them.
const missing_sales = 5

// A reason to think that the forecast is too low.
pub table Doubt    | message: Str {
  log_unreadable   | "The log can't be read"
  door_silent      | "The door counter is silent"
  registers_silent | "The registers are silent"
  warming_up       | "Counting began under half an hour ago"
}

pub data Report {
  forecast: Forecast,
  // The speed of the open lanes at the end of each minute.
  speeds: List<Size>,
  // The longest wait in each minute.
  peaks: List<Point>,
  advice: Advice,
  doubt: Doubt?,
}

pub fn Report.new(store: Store, policy: Policy, is_log_readable: Bool) -> Report {
  claim result.forecast.line + result.forecast.counted.sum() + result.forecast.later
    <= store.past.entered() * one_shopper
  claim result.forecast.accounts_for(store.past, store.spread())
  claim if result.advice is :close(at) {
    result.doubt is none
      and is_log_readable
      and meets_target(
        result.forecast.outlook(),
        after_order(store.lanes, at, :close, store.now),
        policy.target,
        store.now,
      )
  }

  claim if result.advice is :close(at)
      and (any lane in store.lanes { lane.seems_idle(store.now) }) {
    store.lanes[at].seems_idle(store.now)
  }

  // The advice agrees with the waits that are shown beside it.
  claim (result.advice is :steady | :close(_))
    == result.peaks.all(peak => not peak.is_over(policy.target))

  forecast = Forecast.new(store.past, store.spread(), store.now)
  outlook = forecast.outlook()
  doubt = if is_log_readable { find_doubt(store) } else { Doubt.log_unreadable }
  advice = advise(outlook, store.lanes, policy, store.now)
  Report {
    forecast,
    speeds: project(outlook, store.lanes).map(point => point.speed),
    peaks: waits.peaks(outlook, store.lanes, store.now),
    advice: if advice is :close(_) and doubt is not none { :steady } else { advice },
    doubt,
  }
}

fn find_doubt(store: Store) -> Doubt? {
  if store.is_door_silent() { return :door_silent }
  if store.are_registers_silent() and recent_arrivals(store) >= missing_sales * one_shopper {
    return :registers_silent
  }

  if not store.has_counted_for(warm_up_time) { return :warming_up }
  none
}

fn recent_arrivals(store: Store) -> Int {
  forecast.counted_arrivals(store.past, store.spread())[current - silent_minutes..current].sum()
}
