// Decides when the learner studies each minute, and keeps track of which sales it has had.
//
// Minutes are studied in order, each once its sales should all be in. Some are passed over, while
// the door or the registers can't be trusted. So each sale goes one of three ways:
// - It's reported before its minute is studied, and is studied with it.
// - It's reported after that, and is studied with the next minute.
// - Its minute is passed over, and it teaches nothing.
import ./door { Door }
import ./history { History, current, kept_minutes }
import ./lane { Lane }
import ./learner { Learner }
import ./silence { silent_minutes }

// Sales to people who were never counted would teach that shopping takes no time at all, so
// learning waits until those have gone.
const door_time_before_learning = 90m

// A minute is studied once a sale has been reported from this many minutes later. That allows for
// another register that's five minutes behind, and for the sales that began in the minute to end.
const study_delay = 8

// The position of the oldest minute whose shoppers all came in during those that are kept.
const oldest_to_study = kept_minutes - 60

// Minutes are given by their positions in the store's History.
pub type StudyPlan {
  // The first minute that may yet be studied.
  next: Size = current,
  is_studied: List<Bool> = List.filled(kept_minutes, false),
  // Sales that were reported after their minutes were studied, and are waiting for the next.
  late_sales: Size = 0,
}

pub fn StudyPlan.new() -> StudyPlan { StudyPlan {} }

// Takes each sale as it's reported. If a late one were left out, its shopper would seem not to have
// paid.
pub fn StudyPlan.note_sale(edit self, past: History, time: Moment) {
  if past.position(time) is some(at) and @is_studied[at] { @late_sales += 1 }
}

// Has the learner study the minutes that are ready. Call it each time that `past` has rolled.
pub fn StudyPlan.start_minute(
  edit self,
  edit learner: Learner,
  past: History,
  door: Door,
  lanes: [Lane],
) {
  @is_studied.remove(0)
  @is_studied.push(false)
  now = past.start
  if door.has_reported_for(door_time_before_learning, now) and not door.is_stuck(past, now) {
    @next = max(@next - 1, oldest_to_study)
    @study_reported_minutes(edit learner, past, lanes)
  } else {
    @next = current
  }
}

// This goes by the sales and not by the clock, so registers that report late teach just the same.
fn StudyPlan.study_reported_minutes(
  edit self,
  edit learner: Learner,
  past: History,
  lanes: [Lane],
) {
  latest = past.minutes.find_last_where(minute => minute.sales > 0) else return
  sale_minutes = minutes_at_register(lanes)
  while @next + study_delay <= latest {
    at = @next
    @next += 1

    // Silent registers teach nothing. The sale that ends a silence began a minute or two earlier.
    if past.up_to(at + 2, silent_minutes).all(minute => minute.sales == 0) { continue }
    sold = past.minutes[at].sales + replace(edit @late_sales, 0)
    learner.study(past, at, sold, sale_minutes)
    @is_studied[at] = true
  }
}

// A sale is dated by its end, and a trip ends when the shopper reaches the register. The time
// between them is taken to be the lanes' average pace, to the nearest minute.
fn minutes_at_register(lanes: [Lane]) -> Size {
  average_pace = lanes.sum(lane => lane.pace) / lanes.size
  (average_pace + 30s.ms()) / 1m.ms()
}
