// The advice that's on the screen. The forecast's can flicker, so each piece is held for a minute.
import ./advice { Advice, Policy, can_spare }
import ./report { Report }
import ./store { Store }

const hold_time = 60s

pub type Board {
  pub readonly advice: Advice,
  // When its hold began, or none once that's over.
  pub readonly held_since: Moment?,
  // How many orders and head counts the store had then.
  pub readonly interventions: Int,
}

// Shows the forecast's advice, as new.
pub fn Board.new(report: Report, store: Store) -> Board {
  Board { advice: report.advice, held_since: store.now, interventions: store.interventions }
}

// Takes each new report, and the store that it's about.
pub fn Board.update(edit self, report: Report, store: Store, policy: Policy) {
  // The clock may have been set back.
  if @held_since is some(since) and not 0s <= store.now - since < hold_time { @held_since = none }

  if store.interventions == @interventions {
    if is_same_piece(@advice, report.advice) {
      @advice = report.advice
      return
    }

    if @held_since is some(since) and can_stay(@advice, since + hold_time, report, store, policy) {
      return
    }
  }

  self = Board.new(report, store)
}

// A call for one lane is one piece of advice, whatever its countdown.
fn is_same_piece(shown: Advice, latest: Advice) -> Bool {
  match (shown, latest) {
    (:call(lane, _, _), :call(other, _, _)) => lane == other
    else => shown == latest
  }
}

// Whether advice that the forecast no longer gives can do no harm until then. The lanes are checked
// because a log that's replaced can change them without a new order.
fn can_stay(held: Advice, until: Moment, report: Report, store: Store, policy: Policy) -> Bool {
  latest = report.advice
  if latest is :shut { return false }
  is_all_well = latest is :steady | :close(_)
  match held {
    :steady => is_all_well
    :close(at) => is_all_well
      and report.doubt is none
      and can_spare(report.forecast.outlook(), store.lanes, at, policy.target, store.now)
    // A countdown has to end early enough for whatever wait is now projected.
    :call(at, deadline, _) => store.lanes[at].duty is not :staffed(_)
      and (is_all_well or deadline <= store.now or (latest is :call(_, due, _) and deadline <= due))
    // It mustn't hide a call until that's late.
    :clearing => not (latest is :call(_, due, _) and due < until)
    :no_lane_left => store.lanes.all(lane => lane.duty is :staffed(_))
    :shut => false
  }
}
