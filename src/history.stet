// The counts for each minute of the last few hours.
import ./units { one_shopper }

// This covers the longest shopping trip that a Spread allows, with an hour to spare.
pub const kept_minutes = 240

// A stretch in which the lane at this position seems to have waited for a shopper, until a sale
// began. Another sale that's reported late may yet show that it was serving.
pub data Lull { lane: Size, from: Moment, until: Moment }

// A head count that's followed by another within this time was a slip.
const slip_time = 60s

pub type Waiting = Int where 0 <= it <= 999

// How many the supervisor saw in the line.
pub data HeadCount { time: Moment, waiting: Waiting }

pub data Minute {
  entered: Size = 0,
  sales: Size = 0,
  // The lulls that ended in this minute, when a sale began.
  lulls: List<Lull> = [],
  // These are in the log's order, and include slips.
  head_counts: List<HeadCount> = [],
  // Whether the learner has had its sales.
  is_studied: Bool = false,
}

// A lull counts only once a sale has ended it. A lane that's still silent may have lost its
// cashier, or its register may have stopped reporting.
pub fn Minute.had_no_line(self) -> Bool { @lulls.size > 0 }

// Of two with the same time, this is the later in the log.
fn Minute.last_head_count(self) -> HeadCount? {
  var last: HeadCount? = none
  for count in @head_counts {
    if count.time >= (last?.time else count.time) { last = count }
  }

  last
}

// The last of `minutes` is the one that's under way, which began at `start`.
pub type History { pub readonly start: Moment, pub readonly minutes: List<Minute> }
  where minutes.size == kept_minutes
  claim @start.micros() % 1m.micros() == 0

pub const current = kept_minutes - 1

// Claims name a minute by its number, which is counted from 1970 and doesn't change as time passes.
pub spec fn minute_of(time: Moment) -> Int { time.micros().floor_div(1m.micros()) }

pub spec fn History.keeps(self, number: Int) -> Bool {
  0 <= minute_of(@start) - number < kept_minutes
}

// A minute that isn't kept is empty.
pub spec fn History.minute(self, number: Int) -> Minute {
  if @keeps(number) { @minutes[current + number - minute_of(@start)] } else { Minute {} }
}

pub fn History.new(now: Moment) -> History {
  claim result.entered() == 0 and minute_of(result.start) == minute_of(now)
  claim every number: Int { result.minute(number) == Minute {} }

  start = Moment.from_seconds(now.seconds().floor_div(60) * 60)
  History { start, minutes: List.filled(kept_minutes, Minute {}) }
}

pub spec fn History.entered(self) -> Int { @minutes.sum(minute => minute.entered) }

// Ends the current minute, and forgets the oldest.
pub fn History.roll(edit self) {
  proved require @start + 1m - @start == 1m  // Time hasn't run out.
  claim @entered() == (old self).entered() - (old @minutes)[0].entered
  claim minute_of(@start) == minute_of(old @start) + 1
  claim every number: Int {
    if @keeps(number) { @minute(number) == (old self).minute(number) }
  }

  @minutes.remove(0)
  @minutes.push(Minute {})
  @start += 1m
}

// A count that's reported late still goes in its own minute, unless that has been forgotten.
pub fn History.add_entries(edit self, time: Moment, people: Size) {
  claim @entered()
    == (old self).entered() + if (old self).position(time) is none { 0 } else { people }

  if @position(time) is some(at) { @minutes[at].entered += people }
}

pub fn History.add_sale(edit self, time: Moment) {
  claim @entered() == (old self).entered()

  if @position(time) is some(at) { @minutes[at].sales += 1 }
}

pub fn History.add_head_count(edit self, count: HeadCount) {
  claim @entered() == (old self).entered()

  if @position(count.time) is some(at) { @minutes[at].head_counts.push(count) }
}

// Returns the head count that stands in the minute at this position. Any before its last were
// slips.
pub fn History.head_count(self, at: Size) -> HeadCount? {
  last = try @minutes[at].last_head_count()
  is_slip =
    at < current and @minutes[at + 1].head_counts.any(next => next.time - last.time <= slip_time)

  if is_slip { none } else { last }
}

// The head counts that stand, from the oldest.
pub fn History.head_counts(self) -> List<HeadCount> {
  List.filled_by(kept_minutes, at => @head_count(at)).filter_map(count => count)
}

pub fn History.add_lull(edit self, lull: Lull) {
  claim @entered() == (old self).entered()

  if @position(lull.until) is some(at) { @minutes[at].lulls.push(lull) }
}

// Drops this lane's lulls that a sale between these times falls in.
pub fn History.drop_lulls(edit self, lane: Size, began: Moment, ended: Moment) {
  for at in (@position(began) else 0)..kept_minutes {
    @minutes[at].lulls.retain(lull => not lull.overlaps(lane, began, ended))
  }
}

fn Lull.overlaps(self, lane: Size, began: Moment, ended: Moment) -> Bool {
  @lane == lane and began < @until and @from <= ended
}

// Whether a sale that began at this time or later showed an empty line.
pub fn History.has_lull_since(self, time: Moment) -> Bool {
  @minutes.any(minute => minute.lulls.any(lull => lull.until >= time))
}

pub fn History.mark_studied(edit self, at: Size) {
  claim @entered() == (old self).entered()

  @minutes[at].is_studied = true
}

pub fn History.is_studied(self, time: Moment) -> Bool {
  @position(time) is some(at) and @minutes[at].is_studied
}

fn History.position(self, time: Moment) -> Size? {
  claim (result is not none) == @keeps(minute_of(time))
  claim if result is some(at) { at == current + minute_of(time) - minute_of(@start) }

  at = current + (time - @start).micros().floor_div(1m.micros())
  if 0 <= at <= current { at } else { none }
}

// Returns up to `count` minutes, of which the last is at position `last`.
pub fn History.up_to(self, last: Size, count: Size) -> [Minute] {
  @minutes[..last + 1].last_items(count)
}

// The sales that the lanes have made since they last had no line.
pub fn History.unbroken_sales(self) -> Size {
  last_break = @minutes.find_last_where(minute => minute.had_no_line()) else -1
  @minutes[last_break + 1..].sum(minute => minute.sales)
}

// Thousandths of a person a minute. It's the median of the last three spans of five minutes, so
// that one coachload isn't taken for a trend.
pub fn History.door_pace(self) -> Size {
  spans = @up_to(current - 1, 15).chunks(5).map(span => span.sum(minute => minute.entered))
  spans.sorted()[1] * one_shopper / 5
}
