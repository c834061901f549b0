// Follows the line through the minutes that are kept, and puts it right at each head count.
import ./history { Backlog, Dropped, HeadCount, History, Split, Stretch, current, kept_minutes }
import ./spread { Spread, apportion }
import ./units { one_shopper }

// For this long, a head count can bring back those who were dropped from the line.
const return_time = 30m

// Amounts are in thousandths of a shopper.
pub type Tally {
  // At the start of the current minute, or at the head count in it.
  pub readonly line: Size = 0,
  // Those who reach the registers in each minute from the oldest, after any head count in it.
  pub readonly arrivals: List<Size>,
  // The other shoppers, who had reached them by a head count or before the oldest minute.
  pub readonly early: Size = 0,
  // Those whom head counts in the kept minutes added, since the door must have missed them.
  pub readonly missed: Size = 0,
  // From the oldest.
  dropped: List<Dropped> = [],
}

// Over any run of minutes up to now in which no lane was seen to have no line, those who arrived
// and didn't pay are all still in this line. The run goes back no further than a head count, and
// starts with those whom that found. From the oldest minute, it starts with the backlog's line.
pub spec fn holds_the_unserved(
  line: Int,
  backlog: Backlog,
  minutes: [Split],
  arrivals: [Size],
) -> Bool {
  every first in 0..min(minutes.size, arrivals.size) {
    if every at in first..minutes.size {
      not minutes[at].rest.had_no_line and (at == first or minutes[at].head_count is none)
    } {
      line
        >= (if first == 0 and minutes[0].head_count is none {
          backlog.line
        } else {
          found_in(minutes[first])
        })
          + arrivals[first..].sum()
          - minutes[first..].sum(minute => minute.rest.sales) * one_shopper
    }
  }
}

pub spec fn found_in(minute: Split) -> Int {
  if minute.head_count is some(count) { count.waiting * one_shopper } else { 0 }
}

// Those in the line, and those dropped from it who haven't been given up.
spec fn Tally.unpaid(self) -> Int { @line + @dropped.sum(group => group.people) }

// The arrivals go on for at least `minutes_ahead` after the current minute.
pub fn Tally.new(past: History, spread: Spread, minutes_ahead: Size) -> Tally {
  claim result.arrivals.size >= kept_minutes + minutes_ahead

  // Everyone who will pay arrives once, and the line has nobody else but those the door missed.
  claim result.early + result.arrivals.sum()
    == past.backlog.people() + past.entered() * spread.buyers
  claim result.line <= result.early + result.arrivals[..current].sum() + result.missed
  claim result.missed <= past.splits().sum(minute => found_in(minute))

  claim if past.minutes[current].head_count is some(count) {
    result.line == count.waiting * one_shopper
  } else {
    holds_the_unserved(
      result.line,
      past.backlog,
      past.splits()[..current],
      result.arrivals[..current],
    )
  }

  // Without a head count, they arrive just as the spread says.
  claim if every minute in past.splits() { minute.head_count is none } {
    every at, arriving in result.arrivals {
      arriving
        == (past.backlog.arrivals.get(at) else 0)
          + spread.arriving_in(past.minutes.map(minute => minute.entered), at)
    }
  }

  minutes = past.splits()
  spec entered = past.minutes.map(minute => minute.entered)
  var tally = Tally.starting_with(past.backlog, kept_minutes + minutes_ahead + spread.parts.size)
  spec size = tally.arrivals.size
  for at, minute in minutes {
    invariant tally.arrivals.size == size
    invariant tally.early + tally.arrivals.sum()
      == past.backlog.people() + entered[..at].sum() * spread.buyers
    invariant tally.unpaid()
      <= tally.early + tally.arrivals[..min(at, current)].sum() + tally.missed
    invariant tally.missed <= minutes[..at].sum(each => found_in(each))
    invariant if at == 0 { tally.line == past.backlog.line }
    invariant if at > current and minutes[current].head_count is not none {
      tally.line == found_in(minutes[current])
    } else {
      holds_the_unserved(
        tally.line,
        past.backlog,
        minutes[..min(at, current)],
        tally.arrivals[..min(at, current)],
      )
    }

    invariant if every each in minutes[..at] { each.head_count is none } {
      every later, arriving in tally.arrivals {
        arriving
          == (past.backlog.arrivals.get(later) else 0) + spread.arriving_in(entered[..at], later)
      }
    }

    tally.take_in(minute, at, spread)
    if at < current {
      tally.pass(tally.arrivals[at], minute.rest, end: past.start + 1m * (at + 1 - current))
    }
  }

  tally
}

// Returns what the backlog will be once the oldest minute is no longer kept.
pub fn next_backlog(past: History, spread: Spread) -> Backlog {
  spec before = past.backlog
  spec oldest = past.oldest_split()
  spec buyers = past.minutes[0].entered * spread.buyers

  // Nobody joins it but those who came in during that minute, and any whom its head count added.
  claim result.people() - result.missed_earlier <= before.people() - before.missed_earlier + buyers
  claim before.missed_earlier <= result.missed_earlier <= before.missed_earlier + found_in(oldest)

  // Nobody leaves the line or the aisles but by a sale, a head count or a sign of an empty line.
  claim if oldest.head_count is none and not oldest.rest.had_no_line {
    result.line + result.arrivals.sum()
        >= before.line + before.arrivals.sum() + buyers - past.minutes[0].sales * one_shopper
      and result.line >= before.line - past.minutes[0].sales * one_shopper
  }

  minute = past.oldest_split()
  end = past.start + 1m * (1 - current)
  var tally = Tally.starting_with(past.backlog, 1 + spread.parts.size)
  tally.take_in(minute, 0, spread)
  tally.pass(tally.arrivals[0], minute.rest, end)
  dropped = still_returning(tally.dropped, end)
  Backlog {
    line: tally.line,
    arrivals: copy tally.arrivals[1..],
    dropped,
    missed_earlier: past.backlog.missed_earlier + tally.missed,
    head_count: if minute.head_count is some(count) and count.waiting > 0 {
      count
    } else {
      past.backlog.head_count
    },
  }
}

// Those whom a head count could still bring back at this time.
fn still_returning(dropped: [Dropped], time: Moment) -> List<Dropped> {
  claim result.sum(group => group.people) <= dropped.sum(group => group.people)

  dropped.filter(group => time - group.time <= return_time)
}

// Its arrivals go on for at least so many minutes.
fn Tally.starting_with(backlog: Backlog, minutes: Size) -> Tally {
  claim result.line == backlog.line and result.missed == 0 and result.unpaid() == result.early
  claim result.early + result.arrivals.sum() == backlog.people()
  claim result.arrivals.size >= minutes and result.arrivals.sum() == backlog.arrivals.sum()
  claim every at, arriving in result.arrivals { arriving == (backlog.arrivals.get(at) else 0) }

  var arrivals = backlog.arrivals
  arrivals.grow_to(minutes, 0)
  early = backlog.line + backlog.dropped.sum(group => group.people)
  Tally { line: backlog.line, arrivals, early, dropped: backlog.dropped }
}

// Takes the door reports and any head count of the minute at this position.
fn Tally.take_in(edit self, minute: Split, at: Size, spread: Spread) {
  require at < @arrivals.size
  spec entered = minute.rest.entered
    + if minute.head_count is none { 0 } else { minute.before.entered }
  claim @early + @arrivals.sum() == old @early + (old @arrivals).sum() + entered * spread.buyers
  claim @unpaid() - @early - @missed <= (old self).unpaid() - old @early - old @missed
  claim old @missed <= @missed <= old @missed + found_in(minute)
  claim @arrivals.size == (old @arrivals).size and @arrivals[..at] == (old @arrivals)[..at]
  claim @line == if minute.head_count is none { old @line } else { found_in(minute) }
  claim if minute.head_count is none {
    @early == old @early and every later, arriving in @arrivals {
      arriving == (old @arrivals)[later] + entered * (spread.parts.get(later - at) else 0)
    }
  }

  if minute.head_count is some(count) {
    spread.add_arrivals(edit @arrivals, at, minute.before.entered)
    @reach(count, at, minute.before)
    @correct(count, at)
  }

  spread.add_arrivals(edit @arrivals, at, minute.rest.entered)
}

// The line is found from those who should have arrived and those who have paid. An idle cashier is
// good evidence that it was empty, which keeps errors from piling up over the day. Some of it is
// kept even then, since that cashier may only have paused.
fn Tally.pass(edit self, arriving: Size, stretch: Stretch, end: Moment) {
  @line = max(@line + arriving - stretch.sales * one_shopper, 0)
  if stretch.had_no_line { @drop_to(@line / 4, end) }
}

fn Tally.drop_to(edit self, line: Size, time: Moment) {
  @dropped.push(Dropped { time, people: @line - line })
  @line = line
}

// Brings the line up to the moment of the head count in the minute at this position.
fn Tally.reach(edit self, count: HeadCount, at: Size, before: Stretch) {
  to_come = Size(i128(@arrivals[at]) * count.rest_of_minute().micros() / 1m.micros())
  arrived = @arrivals[at] - to_come
  @arrivals[at] = to_come
  @early += arrived
  @pass(arrived, before, end: count.time)
}

// Makes the head count the line. `at` is the position of its minute.
fn Tally.correct(edit self, count: HeadCount, at: Size) {
  require at < @arrivals.size
  claim @line == count.waiting * one_shopper

  // The extra people are first those dropped lately, then those still shopping, and only then new.
  spec lately =
    (old @dropped).sum(group => if count.time - group.time <= 30m { group.people } else { 0 })
  spec shopping = (old @arrivals)[at..].sum()
  spec unexplained = max(count.waiting * one_shopper - old @line - lately, 0)
  claim @arrivals[at..].sum() == max(shopping - unexplained, 0)
  claim @missed == old @missed + max(unexplained - shopping, 0)

  // Whoever joins the line leaves the place that they came from.
  claim @early + @arrivals.sum() == old @early + (old @arrivals).sum()
  claim @unpaid() - @early - @missed <= (old self).unpaid() - old @early - old @missed
  claim @arrivals.size == (old @arrivals).size and @arrivals[..at] == (old @arrivals)[..at]

  waiting = count.waiting * one_shopper
  if waiting <= @line { return @drop_to(waiting, count.time) }

  @dropped = still_returning(@dropped, count.time)
  extra = waiting - @line
  returned = take_oldest(edit @dropped, extra)
  hurried = take_evenly(edit @arrivals[at..], extra - returned)
  @early += hurried
  @missed += extra - returned - hurried
  @line = waiting
}

// Takes as many as are wanted, or else all there are, and returns how many that was.
fn take_oldest(edit dropped: [Dropped], wanted: Size) -> Size {
  claim result == min(wanted, (old dropped).sum(group => group.people))
  claim dropped.sum(group => group.people) == (old dropped).sum(group => group.people) - result

  var taken = 0
  for edit group in dropped {
    people = min(group.people, wanted - taken)
    group.people -= people
    taken += people
  }

  taken
}

// The same, with an equal share of each minute's arrivals.
fn take_evenly(edit arrivals: [Size], wanted: Size) -> Size {
  claim result == min(wanted, (old arrivals).sum())
  claim arrivals.sum() == (old arrivals).sum() - result

  taken = min(wanted, arrivals.sum())
  if taken == 0 { return 0 }
  parts = apportion(taken, arrivals)
  for at, part in parts { arrivals[at] -= part }

  taken
}
