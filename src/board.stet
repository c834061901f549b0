// The advice that's on the screen. The forecast's can flicker, so each piece is held for a minute.
import ./advice { Advice, Policy, can_spare, is_safe_to_close }
import ./report { Report }
import ./store { Store }

const hold_time = 60s

pub type Board {
  pub readonly advice: Advice,
  // When its hold began, or none once that's over.
  pub readonly held_since: Moment?,
  // How many orders and head counts the store had then.
  pub readonly interventions: Int,
}

// What has to be true of any advice that's shown beside this report, however old the advice is.
pub spec fn is_safe(advice: Advice, report: Report, store: Store, policy: Policy) -> Bool {
  (lanes, now) = (store.lanes, store.now)
  is_within_target = report.is_within(policy.target)
  hides_a_call = says_call_now(report.advice, now) and not says_call_now(advice, now)
  (advice is :shut) == (report.advice is :shut) and not hides_a_call and match advice {
    :steady => is_within_target
    :close(at) => is_within_target
      and report.doubt is none
      and is_safe_to_close(report.forecast.outlook(), lanes, at, policy.target, now)
    :call(at, deadline, _) => at < lanes.size
      and lanes[at].duty is not :staffed(_)
      and report.leaves_time_to_walk(deadline, store, policy)
    :no_lane_left => every lane in lanes { lane.duty is :staffed(_) }
    :clearing | :shut => true
  }
}

spec fn says_call_now(advice: Advice, now: Moment) -> Bool {
  advice is :call(_, deadline, _) and deadline <= now
}

// Whether they're the same, but for a call's countdown and the number to follow.
spec fn is_alike(advice: Advice, other: Advice) -> Bool {
  advice == other or (advice is :call(at, _, _) and other is :call(same, _, _) and at == same)
}

// Shows the forecast's advice, as new.
pub fn Board.new(report: Report, store: Store) -> Board {
  claim result.advice == report.advice
    and result.held_since == store.now
    and result.interventions == store.interventions

  Board { advice: report.advice, held_since: store.now, interventions: store.interventions }
}

pub fn Board.lane_to_call(self) -> Size? {
  if @advice is :call(at, _, _) { at } else { none }
}

// Takes each new report, and the store that it's about.
pub fn Board.update(edit self, report: Report, store: Store, policy: Policy) {
  // Holding advice never makes it unsafe.
  claim if is_safe(report.advice, report, store, policy) { is_safe(@advice, report, store, policy) }

  // Advice that the forecast no longer gives was already there, and appeared under 60 seconds ago.
  claim if @advice != report.advice {
    @advice == old @advice
      and not is_alike(@advice, report.advice)
      and @held_since == old @held_since
      and @held_since is some(since)
      and 0s <= store.now - since < 60s
  }

  // The 60 seconds start for new advice and after an order or a head count, and at no other time.
  claim if store.interventions != old @interventions or not is_alike(@advice, old @advice) {
    self == Board.new(report, store)
  } else {
    @held_since == old @held_since or @held_since is none
  }

  claim @interventions == store.interventions

  // While the wait meets the target, the hold is kept in full for any advice that's still safe.
  claim if (old @held_since) is some(since)
      and 0s <= store.now - since < 60s
      and store.interventions == old @interventions
      and report.advice is :steady | :close(_)
      and is_safe(old @advice, report, store, policy) {
    @advice == old @advice and @held_since == since
  }

  // The clock may have been set back.
  if @held_since is some(since) and not 0s <= store.now - since < hold_time { @held_since = none }

  if store.interventions == @interventions {
    if is_same_piece(@advice, report.advice) {
      @advice = report.advice
      return
    }

    if @held_since is some(since) and can_stay(@advice, since, report, store, policy) { return }
  }

  self = Board.new(report, store)
}

// A call for one lane is one piece of advice, whatever its countdown.
fn is_same_piece(shown: Advice, latest: Advice) -> Bool {
  match (shown, latest) {
    (:call(lane, _, _), :call(other, _, _)) => lane == other
    else => shown == latest
  }
}

// Whether advice that the forecast no longer gives can do no harm. The lanes are checked because a
// log that's replaced can change them without a new order.
fn can_stay(held: Advice, since: Moment, report: Report, store: Store, policy: Policy) -> Bool {
  latest = report.advice
  if latest is :shut { return false }
  is_all_well = latest is :steady | :close(_)
  match held {
    :steady => is_all_well
    :close(at) => is_all_well
      and report.doubt is none
      and can_spare(report.forecast.outlook(), store.lanes, at, policy.target, store.now)
    // A countdown has to end early enough for whatever wait is now projected.
    :call(at, deadline, _) => store.lanes[at].duty is not :staffed(_)
      and (is_all_well or deadline <= store.now or (latest is :call(_, due, _) and deadline <= due))
    // It mustn't hide a call until that's late.
    :clearing => not (latest is :call(_, due, _) and due - since < hold_time)
    :no_lane_left => store.lanes.all(lane => lane.duty is :staffed(_))
    :shut => false
  }
}
