// What happened in each minute of the last four hours: the people who came in, the sales, the lulls
// and the head count that stands. A backlog holds what's left of the shoppers from before then.
//
// For the forecast, each minute is split at its head count, and says whether it had no line.
import ./lull { Lull, Pause }
import ./units { PartOfMinute, one_shopper }

// This covers the longest shopping trip that a Spread allows, with an hour to spare.
pub const kept_minutes = 240

// Two head counts that are dated within this time are taken to be a slip and what put it right.
const slip_time = 60s

pub type Waiting = Int where 0 <= it <= 999

// How many the supervisor saw in the line.
pub data HeadCount { time: Moment, waiting: Waiting }

pub fn HeadCount.rest_of_minute(self) -> PartOfMinute {
  claim @time.micros() + result.micros() == (minute_of(@time) + 1) * 1m.micros()

  1m - 1us * @time.micros().floor_mod(1m.micros())
}

// One door report or sale.
pub data Reading { time: Moment, entered: Size = 0, sales: Size = 0 }

pub data Minute {
  entered: Size = 0,
  sales: Size = 0,
  // What those two add up, in case a head count falls among them.
  readings: List<Reading> = [],
  // The lulls that ended in this minute, when a sale began.
  lulls: List<Lull> = [],
  // The one that stands. There can't be two, since they'd be within 60 seconds of each other.
  head_count: HeadCount? = none,
}

// This goes by the sales alone, as learning does. A head count may show that there was a line all
// the same, which a Stretch's `had_no_line` allows for.
pub fn Minute.has_lull(self) -> Bool { @lulls.size > 0 }

// What the door and the registers showed in a minute, or in part of one.
pub data Stretch { entered: Size = 0, sales: Size = 0, had_no_line: Bool = false }

// A minute that's cut at its head count. If none stands in it, all of it is in `rest`.
pub data Split { before: Stretch = Stretch {}, head_count: HeadCount? = none, rest: Stretch }

// Thousandths of a shopper who were taken out of the line, by a head count or a sign of no line.
pub data Dropped { time: Moment, people: Size }

// What's left over from the minutes that are no longer kept. Amounts are in thousandths of a
// shopper, and as they were at the start of the oldest minute.
pub data Backlog {
  line: Size = 0,
  // Those still shopping who reach the registers in each minute from the oldest.
  arrivals: List<Size> = [],
  // From the oldest.
  dropped: List<Dropped> = [],
  // All whom head counts added before the oldest minute, since the door must have missed them. Only
  // claims read this. Those who were added in the kept minutes are a Forecast's `missed`.
  missed_earlier: Size = 0,
  // The last head count of one or more, which may have fallen in a pause that ended later.
  head_count: HeadCount? = none,
}

pub spec fn Backlog.people(self) -> Int {
  @line + @arrivals.sum() + @dropped.sum(group => group.people)
}

// The last of `minutes` is the one that's under way, which began at `start`.
pub type History {
  pub readonly start: Moment,
  pub readonly minutes: List<Minute>,
  pub readonly backlog: Backlog = Backlog {},
} where minutes.size == kept_minutes
  claim @start.micros() % 1m.micros() == 0
  claim every at, minute in @minutes {
    if minute.head_count is some(count) {
      minute_of(count.time) == minute_of(@start) + at - current
    }
  }
  // No head count that stands has another within 60 seconds.
  claim every at in 0..current {
    if @minutes[at].head_count is some(count) and @minutes[at + 1].head_count is some(next) {
      next.time - count.time > 60s
    }
  }

pub const current = kept_minutes - 1

// Claims name a minute by its number, which is counted from 1970 and doesn't change as time passes.
pub spec fn minute_of(time: Moment) -> Int { time.micros().floor_div(1m.micros()) }

pub spec fn History.keeps(self, number: Int) -> Bool {
  0 <= minute_of(@start) - number < kept_minutes
}

// A minute that isn't kept is empty.
pub spec fn History.minute(self, number: Int) -> Minute {
  if @keeps(number) { @minutes[current + number - minute_of(@start)] } else { Minute {} }
}

pub fn History.new(now: Moment) -> History {
  claim result.entered() == 0 and minute_of(result.start) == minute_of(now)
  claim every number: Int { result.minute(number) == Minute {} }
  claim result.backlog == Backlog {}

  start = Moment.from_seconds(now.seconds().floor_div(60) * 60)
  History { start, minutes: List.filled(kept_minutes, Minute {}) }
}

pub spec fn History.entered(self) -> Int { @minutes.sum(minute => minute.entered) }

// Ends the current minute, and forgets all of the oldest but this backlog.
pub fn History.roll(edit self, take backlog: Backlog) {
  proved require @start + 1m - @start == 1m  // Time hasn't run out.
  claim @entered() == (old self).entered() - (old @minutes)[0].entered
  claim minute_of(@start) == minute_of(old @start) + 1 and @backlog == backlog
  claim every number: Int {
    if @keeps(number) { @minute(number) == (old self).minute(number) }
  }

  @minutes.remove(0)
  @minutes.push(Minute {})
  @start += 1m
  @backlog = backlog
}

// A door report that comes late still goes in its own minute, unless that has been forgotten.
pub fn History.add_entries(edit self, time: Moment, people: Size) {
  claim @entered()
    == (old self).entered() + if (old self).position(time) is none { 0 } else { people }

  if @position(time) is some(at) {
    @minutes[at].entered += people
    @minutes[at].readings.push(Reading { time, entered: people })
  }
}

pub fn History.add_sale(edit self, time: Moment) {
  claim @entered() == (old self).entered()

  if @position(time) is some(at) {
    @minutes[at].sales += 1
    @minutes[at].readings.push(Reading { time, sales: 1 })
  }
}

// This is the whole rule for which head counts stand. They're added in the log's order, and each
// replaces any that's dated within 60 seconds of it. One that's dated before it was a slip, and one
// that's dated after it is from a screen whose clock is ahead.
pub fn History.add_head_count(edit self, count: HeadCount) {
  claim @entered() == (old self).entered()

  // No head count that came before it can take its place, however that one is dated.
  claim if @position(count.time) is some(at) { @minutes[at].head_count == count }
  claim @follows_head_count(old self, count)

  at = @position(count.time) else return
  for near in max(at - 1, 0)..min(at + 2, kept_minutes) {
    if @minutes[near].head_count is some(other)
        and -slip_time <= other.time - count.time <= slip_time {
      @minutes[near].head_count = none
    }
  }

  @minutes[at].head_count = count
}

// Whether each minute that's kept has the head count that it should, if this one was added to those
// of `before`. One that's too old to keep replaces nothing.
pub spec fn History.follows_head_count(self, before: History, count: HeadCount) -> Bool {
  every number: Int {
    (found, earlier) = (@minute(number).head_count, before.minute(number).head_count)
    is_replaced = @keeps(minute_of(count.time))
      and earlier is some(other)
      and -60s <= other.time - count.time <= 60s

    if @keeps(number) {
      if number == minute_of(count.time) {
        found == count
      } else if is_replaced {
        found is none
      } else {
        found == earlier
      }
    }
  }
}

// The head counts that stand, from the oldest.
pub fn History.head_counts(self) -> List<HeadCount> {
  claim every count in result {
    any at in 0..kept_minutes { @minutes[at].head_count == count }
  }

  claim every at in 0..kept_minutes {
    if @minutes[at].head_count is some(count) { result.has(count) }
  }

  @minutes.filter_map(minute => minute.head_count)
}

pub spec fn History.nobody_waited_in(self, pause: Pause) -> Bool {
  every count in @head_counts() {
    count.waiting == 0 or not pause.start <= count.time < pause.end
  }
}

// A lane that paused while people were counted waiting wasn't short of shoppers.
fn History.shows_no_line(self, lull: Lull) -> Bool {
  claim if result { @nobody_waited_in(lull.pause) }

  pause = lull.pause
  minutes = @minutes[(@position(pause.start) else 0)..(@position(pause.end) else current) + 1]
  not found_line_in(pause, @backlog.head_count)
    and not minutes.any(minute => found_line_in(pause, minute.head_count))
}

fn found_line_in(pause: Pause, head_count: HeadCount?) -> Bool {
  head_count is some(count) and count.waiting > 0 and pause.start <= count.time < pause.end
}

// Whatever has the very same time as the head count came before it.
fn History.split(self, at: Size) -> Split {
  minute = @minutes[at]
  lulls = minute.lulls.filter(lull => @shows_no_line(lull))
  count = minute.head_count else return Split {
    rest: Stretch { entered: minute.entered, sales: minute.sales, had_no_line: lulls.size > 0 },
  }

  later = minute.readings.filter(reading => reading.time > count.time)
  rest = Stretch {
    entered: later.sum(reading => reading.entered),
    sales: later.sum(reading => reading.sales),
    had_no_line: lulls.any(lull => lull.until > count.time),
  }

  before = Stretch {
    entered: minute.entered - rest.entered,
    sales: minute.sales - rest.sales,
    had_no_line: lulls.any(lull => lull.until <= count.time),
  }

  Split { before, head_count: count, rest }
}

pub fn History.oldest_split(self) -> Split {
  claim result.head_count == @minutes[0].head_count
    and result.before.entered + result.rest.entered == @minutes[0].entered
    and result.before.sales + result.rest.sales == @minutes[0].sales
    and (result.head_count is not none or result.before == Stretch {})

  claim if result.before.had_no_line or result.rest.had_no_line { @minutes[0].has_lull() }

  @split(0)
}

pub fn History.splits(self) -> List<Split> {
  claim result.size == kept_minutes

  // Each entry and sale is on just one side of a head count.
  claim every at, split in result {
    split.head_count == @minutes[at].head_count
      and split.before.entered + split.rest.entered == @minutes[at].entered
      and split.before.sales + split.rest.sales == @minutes[at].sales
      and (split.head_count is not none or split.before == Stretch {})
  }

  // Only a sale can show that there was no line, and not by a pause in which people were counted.
  claim every at, split in result {
    if split.before.had_no_line or split.rest.had_no_line {
      any lull in @minutes[at].lulls { @nobody_waited_in(lull.pause) }
    }
  }

  List.filled_by(kept_minutes, at => @split(at))
}

pub spec fn History.has_gained_lull(self, before: History, number: Int) -> Bool {
  @minute(number).has_lull() and not before.minute(number).has_lull()
}

pub fn History.add_lull(edit self, lull: Lull) {
  claim @entered() == (old self).entered()
  claim every number: Int {
    if @has_gained_lull(old self, number) { number == minute_of(lull.until) }
  }

  if @position(lull.until) is some(at) { @minutes[at].lulls.push(lull) }
}

// Drops this lane's lulls that a sale between these times falls in. If it's earlier in the pause,
// that pause starts from it.
pub fn History.drop_lulls(edit self, lane: Size, began: Moment, ended: Moment) {
  claim every number: Int { not @has_gained_lull(old self, number) }

  for at in (@position(began) else 0)..kept_minutes {
    @minutes[at].lulls.retain(lull => not lull.overlaps(lane, began, ended))
    for edit lull in @minutes[at].lulls {
      if lull.lane == lane and lull.pause.start < ended < lull.from { lull.pause.start = ended }
    }
  }
}

// Whether a head count, or a sale that began, at this time or later showed an empty line.
pub fn History.had_no_line_since(self, time: Moment) -> Bool {
  if @head_counts().any(count => count.waiting == 0 and count.time >= time) { return true }
  @minutes.any(minute => minute.lulls.any(lull => lull.until >= time and @shows_no_line(lull)))
}

// The sales that ended at this time or later.
pub fn History.sales_since(self, time: Moment) -> Size {
  @minutes[(@position(time) else 0)..].sum(minute => {
    minute.readings.sum(reading => if reading.time >= time { reading.sales } else { 0 })
  })
}

// Where the minute of this time is in `minutes`, if it's kept.
pub fn History.position(self, time: Moment) -> Size? {
  claim (result is not none) == @keeps(minute_of(time))
  claim if result is some(at) { at == current + minute_of(time) - minute_of(@start) }

  at = current + (time - @start).micros().floor_div(1m.micros())
  if 0 <= at <= current { at } else { none }
}

// Returns up to `length` minutes, of which the last is at position `last`.
pub fn History.up_to(self, last: Size, length: Size) -> [Minute] {
  @minutes[..last + 1].last_items(length)
}

// The sales that the lanes have made since they last had no line, or it was counted.
pub fn History.unbroken_sales(self) -> Size {
  splits = @splits()
  last_break = splits.find_last_where(split => split.rest.had_no_line) else -1
  last_head_count = splits.find_last_where(split => split.head_count is not none) else 0
  splits[max(last_break + 1, last_head_count)..].sum(split => split.rest.sales)
}

// Thousandths of a person a minute. It's the median of the last three spans of five minutes, so
// that one coachload isn't taken for a trend.
pub fn History.door_pace(self) -> Size {
  spans = @up_to(current - 1, 15).chunks(5).map(span => span.sum(minute => minute.entered))
  spans.sorted()[1] * one_shopper / 5
}
