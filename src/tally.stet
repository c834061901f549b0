// Follows the line through the minutes that are kept, and puts it right at each head count.
import ./history { HeadCount, History, Split, Stretch, current, kept_minutes }
import ./spread { Spread, apportion }
import ./units { one_shopper }

// For this long, a head count can bring back those who were dropped from the line.
const return_time = 30m

data Dropped { time: Moment, people: Size }

// Amounts are in thousandths of a shopper.
pub type Tally {
  // At the start of the current minute, or at the head count in it.
  pub readonly line: Size = 0,
  // Those who reach the registers in each minute from the oldest, after any head count in it.
  pub readonly arrivals: List<Size>,
  // The other shoppers who came through the door, who had reached them by a head count.
  pub readonly early: Size = 0,
  // Those whom head counts added, since the door must have missed them.
  pub readonly missed: Size = 0,
  // From the oldest.
  dropped: List<Dropped> = [],
}

// Over any run of minutes up to now in which no lane was seen to have no line, those who arrived
// and didn't pay are all still in this line. The run goes back no further than a head count, and
// starts with those whom that found.
pub spec fn holds_the_unserved(line: Int, minutes: [Split], arrivals: [Size]) -> Bool {
  every first in 0..min(minutes.size, arrivals.size) {
    if every at in first..minutes.size {
      not minutes[at].rest.had_no_line and (at == first or minutes[at].head_count is none)
    } {
      line
        >= found_in(minutes[first])
          + arrivals[first..].sum()
          - minutes[first..].sum(minute => minute.rest.sales) * one_shopper
    }
  }
}

pub spec fn found_in(minute: Split) -> Int {
  if minute.head_count is some(count) { count.waiting * one_shopper } else { 0 }
}

// Those in the line, and those dropped from it who haven't been given up.
spec fn Tally.unpaid(self) -> Int { @line + @dropped.sum(group => group.people) }

// The arrivals go on for at least `minutes_ahead` after the current minute.
pub fn Tally.new(past: History, spread: Spread, minutes_ahead: Size) -> Tally {
  claim result.arrivals.size >= kept_minutes + minutes_ahead

  // Everyone who will pay arrives once, and the line has nobody else but those the door missed.
  claim result.early + result.arrivals.sum() == past.entered() * spread.buyers
  claim result.line <= result.early + result.arrivals[..current].sum() + result.missed
  claim result.missed <= past.splits().sum(minute => found_in(minute))

  claim if past.head_count(current) is some(count) {
    result.line == count.waiting * one_shopper
  } else {
    holds_the_unserved(result.line, past.splits()[..current], result.arrivals[..current])
  }

  // Without a head count, they arrive just as the spread says.
  claim if every minute in past.splits() { minute.head_count is none } {
    every at, arriving in result.arrivals {
      arriving == spread.arriving_in(past.minutes.map(minute => minute.entered), at)
    }
  }

  minutes = past.splits()
  spec entered = past.minutes.map(minute => minute.entered)
  size = kept_minutes + minutes_ahead + spread.parts.size
  var tally = Tally { arrivals: List.filled(size, Size(0)) }
  for at, minute in minutes {
    invariant tally.arrivals.size == size
    invariant tally.early + tally.arrivals.sum() == entered[..at].sum() * spread.buyers
    invariant tally.unpaid()
      <= tally.early + tally.arrivals[..min(at, current)].sum() + tally.missed
    invariant tally.missed <= minutes[..at].sum(each => found_in(each))
    invariant if at > current and minutes[current].head_count is not none {
      tally.line == found_in(minutes[current])
    } else {
      holds_the_unserved(
        tally.line,
        minutes[..min(at, current)],
        tally.arrivals[..min(at, current)],
      )
    }

    invariant if every each in minutes[..at] { each.head_count is none } {
      every later, arriving in tally.arrivals {
        arriving == spread.arriving_in(entered[..at], later)
      }
    }

    if minute.head_count is some(count) {
      spread.add_arrivals(edit tally.arrivals, at, minute.before.entered)
      tally.reach(count, at, minute.before)
      tally.correct(count, at)
    }

    spread.add_arrivals(edit tally.arrivals, at, minute.rest.entered)
    if at < current {
      tally.pass(tally.arrivals[at], minute.rest, end: past.start + 1m * (at + 1 - current))
    }
  }

  tally
}

// The line is found from those who should have arrived and those who have paid. An idle cashier is
// good evidence that it was empty, which keeps errors from piling up over the day. Some of it is
// kept even then, since that cashier may only have paused.
fn Tally.pass(edit self, arriving: Size, stretch: Stretch, end: Moment) {
  @line = max(@line + arriving - stretch.sales * one_shopper, 0)
  if stretch.had_no_line { @drop_to(@line / 4, end) }
}

fn Tally.drop_to(edit self, line: Size, time: Moment) {
  @dropped.push(Dropped { time, people: @line - line })
  @line = line
}

// Brings the line up to the moment of the head count in the minute at this position.
fn Tally.reach(edit self, count: HeadCount, at: Size, before: Stretch) {
  to_come = Size(i128(@arrivals[at]) * count.rest_of_minute().micros() / 1m.micros())
  arrived = @arrivals[at] - to_come
  @arrivals[at] = to_come
  @early += arrived
  @pass(arrived, before, end: count.time)
}

// Makes the head count the line. `at` is the position of its minute.
fn Tally.correct(edit self, count: HeadCount, at: Size) {
  require at < @arrivals.size
  claim @line == count.waiting * one_shopper

  // The extra people are first those dropped lately, then those still shopping, and only then new.
  spec lately =
    (old @dropped).sum(group => if count.time - group.time <= 30m { group.people } else { 0 })
  spec shopping = (old @arrivals)[at..].sum()
  spec unexplained = max(count.waiting * one_shopper - old @line - lately, 0)
  claim @arrivals[at..].sum() == max(shopping - unexplained, 0)
  claim @missed == old @missed + max(unexplained - shopping, 0)

  // Whoever joins the line leaves the place that they came from.
  claim @early + @arrivals.sum() == old @early + (old @arrivals).sum()
  claim @unpaid() - @early - @missed <= (old self).unpaid() - old @early - old @missed
  claim @arrivals.size == (old @arrivals).size and @arrivals[..at] == (old @arrivals)[..at]

  waiting = count.waiting * one_shopper
  if waiting <= @line { return @drop_to(waiting, count.time) }

  @dropped.retain(group => count.time - group.time <= return_time)
  extra = waiting - @line
  returned = take_oldest(edit @dropped, extra)
  hurried = take_evenly(edit @arrivals[at..], extra - returned)
  @early += hurried
  @missed += extra - returned - hurried
  @line = waiting
}

// Takes as many as are wanted, or else all there are, and returns how many that was.
fn take_oldest(edit dropped: [Dropped], wanted: Size) -> Size {
  claim result == min(wanted, (old dropped).sum(group => group.people))
  claim dropped.sum(group => group.people) == (old dropped).sum(group => group.people) - result

  var taken = 0
  for at, edit group in dropped {
    invariant taken == min(wanted, (old dropped)[..at].sum(each => each.people))
    invariant dropped.sum(each => each.people) == (old dropped).sum(each => each.people) - taken

    people = min(group.people, wanted - taken)
    group.people -= people
    taken += people
  }

  taken
}

// The same, with an equal share of each minute's arrivals.
fn take_evenly(edit arrivals: [Size], wanted: Size) -> Size {
  claim result == min(wanted, (old arrivals).sum())
  claim arrivals.sum() == (old arrivals).sum() - result

  taken = min(wanted, arrivals.sum())
  if taken == 0 { return 0 }
  parts = apportion(taken, arrivals)
  for at, part in parts {
    invariant arrivals.sum() == (old arrivals).sum() - parts[..at].sum()

    arrivals[at] -= part
  }

  taken
}
