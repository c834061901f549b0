// One checkout lane: whether it has a cashier, and how many shoppers it can serve.
import ./units { PartOfMinute, Seconds, one_shopper }

// How long a lane that's closing takes to finish its own line.
const closing_time = 5m

// A lane's pace is a moving average over about this many sales.
const sales_in_average = 20

// A register doesn't time one shopper packing up and the next stepping forward. So a pause of up to
// this long before a timed sale is part of serving, and a longer one means that nobody was waiting.
const longest_pause = 60s

// A sale that wasn't timed may have been a long one, so it's allowed this much over twice the pace.
const untimed_margin = 20s

// The milliseconds from one shopper to the next, which is at most the longest sale and pause.
type Pace = Int where 1000 <= it <= 3_660_000

// `staffed` holds the time from which the cashier is at the register, which may be still to come.
pub type Duty = closed | staffed(from: Moment) | closing(until: Moment)
pub type Status = closed | walking | open | closing

// What the supervisor can do to a lane. `open` is for a cashier who is already at the register.
pub type Order = call(walk: Seconds) | open | close

pub data Lane { duty: Duty = :closed, pace: Pace, last_sale: Moment? = none }

pub fn Lane.new(sale_time: Seconds) -> Lane { Lane { pace: sale_time * 1000 } }

pub fn Lane.status(self, now: Moment) -> Status {
  claim (result is :open) == (@duty is :staffed(from) and from <= now)
  claim (result is :walking) == (@duty is :staffed(from) and from > now)

  match @duty {
    :closed => :closed
    :staffed(from) => if now < from { :walking } else { :open }
    :closing(until) => if now < until { :closing } else { :closed }
  }
}

pub table allows(status: Status, order: Order) -> Bool {
  :closed or :closing | :call(_) or :open => true
  :walking or :open   | :close            => true
  _                   | _                 => false
}

// Carries out the order, or does nothing if the lane's status doesn't allow it.
pub fn Lane.obey(edit self, order: Order, now: Moment) {
  claim @pace == old @pace
  claim if order is :call(walk) and (old @duty) is not :staffed(_) {
    @duty == :staffed(now + Duration.from_seconds(walk))
  }

  claim if order is :open and (old @duty) is not :staffed(_) { @duty == :staffed(now) }

  // Whatever came before, the lane ends up with a cashier unless it's told to close.
  claim (@duty is :staffed(_)) == (order is not :close)
  claim if order is not :close and (old @duty) is :staffed(_) { self == old self }

  // No order makes a cashier who is on the way arrive any sooner.
  claim if (old self).status(now) is :walking { @duty == old @duty or @duty is :closed }

  status = @status(now)
  if not allows(status, order) { return }

  // A lane that's closing no longer knows when it opened, but its next sale may still be the first.
  if @has_opened_since_last_sale(now) { @last_sale = none }
  @duty = match order {
    :call(walk) => :staffed(now + Duration.from_seconds(walk))
    :open => :staffed(now)
    :close => if status is :walking { :closed } else { :closing(now + closing_time) }
  }
}

// Returns the lane as it would be after the order.
pub fn Lane.after(self, order: Order, now: Moment) -> Lane {
  var changed = self
  changed.obey(order, now)
  changed
}

pub fn Lane.finish_sale(edit self, time: Moment, took: Seconds?) {
  claim never panics
  claim @duty == old @duty
  claim if took is none { @pace == old @pace }

  // The next pause runs from the end of the latest sale, whatever order they're reported in.
  claim @last_sale == if (old @last_sale) is some(last) and last > time { last } else { time }

  // A busy lane's pace follows the whole time from one sale's end to the next, however much of it
  // was a pause. The first sale after it opens doesn't follow another.
  claim if took is some(seconds) and (old @last_sale) is some(last) {
    pause = time - last - Duration.from_seconds(seconds)
    is_first = @duty is :staffed(from) and last < from <= time
    if 0s <= pause <= 60s and not is_first { @pace == (old @pace * 19 + (time - last).ms()) / 20 }
  }

  if took is some(seconds) {
    @pace = (@pace * (sales_in_average - 1) + @serving_time(time, seconds).ms()) / sales_in_average
  }

  @last_sale = max(@last_sale else time, time)
}

// The lane as it would be after the sale.
pub spec fn Lane.after_sale(self, time: Moment, took: Seconds?) -> Lane {
  var changed = self
  changed.finish_sale(time, took)
  changed
}

// The length of a sale that's about to be recorded, with any short pause before it. The pause is
// negative if the sale overlaps the last one, or is reported out of order.
fn Lane.serving_time(self, time: Moment, took: Seconds) -> Duration {
  length = Duration.from_seconds(took)
  last = @last_sale else return length
  if @has_opened_since_last_sale(time) { return length }
  pause = time - last - length
  if 0s <= pause <= longest_pause { length + pause } else { length }
}

fn Lane.has_opened_since_last_sale(self, now: Moment) -> Bool {
  @duty is :staffed(from) and @last_sale is some(last) and last < from <= now
}

// How long an open lane has gone without finishing a sale.
fn Lane.time_without_sale(self, now: Moment) -> Duration? {
  :staffed(from) = @duty else return none
  if now < from { none } else { now - max(@last_sale else from, from) }
}

// Takes a sale that's about to be recorded, and returns when it began if the lane was standing idle
// until then.
pub fn Lane.idle_until(self, time: Moment, took: Seconds?) -> Moment? {
  // A pause of up to a minute is never taken for an empty line, and a longer one always is.
  claim if took is some(seconds) and @last_sale is some(last) {
    pause = time - last - Duration.from_seconds(seconds)
    if pause <= 60s { result is none } else if @status(last) is :open { result == last + pause }
  }

  // A cashier may come late, so only one who has been seen selling can have stood idle.
  claim if result is not none {
    @duty is :staffed(from) and @last_sale is some(last) and from <= last < time
  }

  last = try @last_sale
  if @status(last) is not :open { return none }
  if time - last > @longest_gap(took) { time - @sale_length(took) } else { none }
}

// A sale that wasn't timed is taken to have been an average one.
pub fn Lane.sale_length(self, took: Seconds?) -> Duration {
  if took is some(seconds) { 1s * seconds } else { 1ms * @pace }
}

// How long after the last sale this one could end, if its shopper was already waiting.
pub fn Lane.longest_gap(self, took: Seconds?) -> Duration {
  length = @sale_length(took)
  if took is none { length * 2 + untimed_margin } else { length + longest_pause }
}

// Whether it's open, and has gone without a sale for far longer than one takes.
pub fn Lane.seems_idle(self, now: Moment) -> Bool {
  claim result
    == (@duty is :staffed(from)
      and now - max(@last_sale else from, from) > Duration.from_ms(3 * @pace))

  @time_without_sale(now) is some(gap) and gap > 1ms * @pace * 3
}

// Thousandths of a shopper a minute, when it's open.
fn Lane.full_speed(self) -> Size { 60_000 * one_shopper / @pace }

// Thousandths of a shopper a minute, at this moment. A lane that's closing takes nobody new.
pub fn Lane.speed(self, at: Moment) -> Size {
  claim result == if @duty is :staffed(from) and from <= at { 60_000_000 / @pace } else { 0 }

  if @status(at) is :open { @full_speed() } else { 0 }
}

// The thousandths of a shopper that it can serve in the minute that ends at `end`, or in the last
// `length` of it.
pub fn Lane.capacity(self, end: Moment, length: PartOfMinute = 1m) -> Size {
  claim result <= @speed(end)
  claim if @duty is :staffed(from) and end - from >= length {
    result == @speed(end) * length.ms() / 60_000
  }

  // A cashier who arrives during the minute counts only for the rest of it.
  claim if @duty is :staffed(from) and from <= end {
    result * 60_000 <= @speed(end) * (end - from).ms()
  }

  :staffed(from) = @duty else return 0
  if end <= from { return 0 }
  @full_speed() * min(end - from, length).ms() / 60_000
}
