// The advice that's on the screen. The forecast's can flicker, so each piece is held for a minute.
import ./advice { Advice }
import ./report { Report }
import ./store { Store }

const hold_time = 60s

pub type Board {
  pub readonly advice: Advice,
  // When its hold began, or none once that's over.
  pub readonly held_since: Moment?,
  // How many orders and head counts the store had then.
  pub readonly interventions: Int,
}

// Shows the forecast's advice, as new.
pub fn Board.new(report: Report, store: Store) -> Board {
  Board { advice: report.advice, held_since: store.now, interventions: store.interventions }
}

// Takes each new report, and the store that it's about.
pub fn Board.update(edit self, report: Report, store: Store) {
  // The clock may have been set back.
  if @held_since is some(since) and not 0s <= store.now - since < hold_time { @held_since = none }

  if store.interventions != @interventions {
    self = Board.new(report, store)
  } else if is_same_piece(@advice, report.advice) {
    @advice = report.advice
  } else if @held_since is none or not can_stay(@advice, report, store) {
    self = Board.new(report, store)
  }
}

// A call for one lane is one piece of advice, whatever its countdown.
fn is_same_piece(shown: Advice, latest: Advice) -> Bool {
  match (shown, latest) {
    (:call(lane, _, _), :call(other, _, _)) => lane == other
    else => shown == latest
  }
}

// Whether advice that the forecast no longer gives can do no harm.
fn can_stay(held: Advice, report: Report, store: Store) -> Bool {
  if report.advice is :shut { return false }
  :call(at, deadline, _) = held else return false

  // A log that's replaced can change the lanes without a new order.
  store.lanes[at].duty is not :staffed(_) and is_in_time(deadline, report.advice, store.now)
}

// Whether a countdown still ends early enough for the cashier to walk over.
fn is_in_time(deadline: Moment, latest: Advice, now: Moment) -> Bool {
  deadline <= now or match latest {
    :steady | :close(_) => true
    :call(_, due, _) => deadline <= due
    :clearing | :no_lane_left | :shut => false
  }
}
