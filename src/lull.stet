// A pause that was too long for a busy lane, which is the only sign that sales can give of an empty
// line.
//
// A lull counts only once a sale has ended it. A lane that's still silent may have lost its
// cashier, or its register may have stopped reporting.
import ./lane { Lane }
import ./units { Seconds }

// A stretch in which the lane at this position seems to have waited for a shopper, until a sale
// began. Another sale that's reported late may yet show that it was serving.
pub data Lull { lane: Size, from: Moment, until: Moment, pause: Pause }

// The whole pause that a lull is the end of. For a sale without a length, it's the gap between
// sales.
pub data Pause { start: Moment, end: Moment }

// Takes a sale that's about to be recorded for `lane`, which is at position `at`.
pub fn Lull.before_sale(lane: Lane, at: Size, time: Moment, took: Seconds?) -> Lull? {
  claim if result is some(lull) { lane.idle_until(time, took) == lull.until }

  until = try lane.idle_until(time, took)
  pause = Pause { start: try lane.last_sale, end: if took is none { time } else { until } }
  Lull { lane: at, from: time - lane.longest_gap(took), until, pause }
}

// Whether it's this lane's, and a sale between these times falls in it.
pub fn Lull.overlaps(self, lane: Size, began: Moment, ended: Moment) -> Bool {
  @lane == lane and began < @until and @from <= ended
}
