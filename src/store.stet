// All that's known about the store, which follows from its events and the time.
import ./door { Door }
import ./history { Backlog, HeadCount, History, Waiting, kept_minutes, minute_of }
import ./lane { Duty, Lane, Order }
import ./learner { Learner }
import ./lull { Lull }
import ./silence { is_silent }
import ./spread { Spread }
import ./study_plan { StudyPlan }
import ./tally { next_backlog }
import ./units { Seconds, one_shopper }

// A store with no cashier is shut once the door and head counts have found nobody for this long.
const time_until_shut = 15m

// People are remembered until this long passes without a sale, so that last night's line is gone by
// the morning.
const time_until_forgotten = 4h

const max_lanes = 999
pub type LaneCount = Int where 1 <= it <= max_lanes

// A lane's position in the store's list.
pub type LaneAt = Int where 0 <= it < max_lanes

// No door lets in more at once, so a larger number comes from a fault.
pub type People = Int where 0 <= it <= 10_000

pub type Action =
  | enter(People)
  | sale(at: LaneAt, took: Seconds?)
  | order(at: LaneAt, Order)
  | head_count(Waiting)

pub data Event { time: Moment, action: Action }

pub type Store {
  pub readonly now: Moment,
  pub readonly lanes: List<Lane>,
  pub readonly past: History,
  pub readonly door: Door = Door.new(),
  pub readonly learner: Learner = Learner.new(),
  pub readonly study_plan: StudyPlan = StudyPlan.new(),
  // How many orders and head counts it has had.
  pub readonly interventions: Int = 0,
  last_sale: Moment? = none,
  // All that has been recorded, in order.
  pub readonly events: ProofOnly<List<Event>> = proof_only([]),
}
  // It never holds more people than came in, and each lane is just as its orders left it.
  claim @past.entered() <= people_in(@events)
  claim @past.backlog.people() + @past.entered() * one_shopper
    <= people_in(@events) * one_shopper + @past.backlog.missed_earlier
  claim every at, lane in @lanes { lane.duty == duty_after(@events, at) }
  claim @interventions == @events.count(event => event.action is :order(_, _) | :head_count(_))
  claim minute_of(@past.start) == minute_of(@now)
  claim every time: Moment {
    nobody_came_lately(@events, time) == not (@door.last_entry is some(last) and time - last < 15m)
  }

pub spec fn people_in(events: [Event]) -> Int {
  events.sum(event => if event.action is :enter(people) { people } else { 0 })
}

pub spec fn nobody_came_lately(events: [Event], now: Moment) -> Bool {
  every event in events {
    if event.action is :enter(people) and people > 0 { now - event.time >= 15m }
  }
}

pub spec fn nobody_waited_lately(past: History, now: Moment) -> Bool {
  every count in past.head_counts() { count.waiting == 0 or now - count.time >= 15m }
}

// A plain model of what these events do to the duty of the lane at this position.
pub spec fn duty_after(events: [Event], at: Int) -> Duty {
  last = events.last() else return :closed
  before = duty_after(events[..events.size - 1], at)
  :order(lane, order) = last.action else return before
  if lane != at { return before }
  match (before, order) {
    (:staffed(from), :close) => if last.time < from { :closed } else { :closing(last.time + 5m) }
    (:staffed(_), _) | (_, :close) => before
    (_, :open) => :staffed(last.time)
    (_, :call(walk)) => :staffed(last.time + Duration.from_seconds(walk))
  }
}

// `sale_time` is taken as the time from one shopper to the next until a lane has timed its own.
pub fn Store.new(lanes: LaneCount, sale_time: Seconds, now: Moment) -> Store {
  claim result.events.is_empty() and result.lanes.size == lanes and result.now == now

  Store { now, lanes: List.filled(lanes, Lane.new(sale_time)), past: History.new(now) }
}

pub fn Store.spread(self) -> Spread {
  claim result.buyers == @learner.habits().buyers and result.buyers >= 400

  habits = @learner.habits()
  Spread.new(habits.minutes, habits.buyers)
}

pub fn Store.open_lanes(self) -> Size { @lanes.count(lane => lane.status(@now) is :open) }

pub fn Store.is_shut(self) -> Bool {
  claim result
    == ((every lane in @lanes { lane.duty is not :staffed(_) })
      and nobody_came_lately(@events, @now)
      and nobody_waited_lately(@past, @now))

  if @door.has_had_entry_within(time_until_shut, @now) { return false }
  @lanes.all(lane => lane.status(@now) is :closed | :closing)
    and @past.head_counts().all(count => count.waiting == 0 or @now - count.time >= time_until_shut)
}

pub fn Store.is_door_stuck(self) -> Bool { @door.is_stuck(@past, @now) }

pub fn Store.are_registers_silent(self) -> Bool { is_silent(@last_sale, @now) }

// Whether each minute that's still kept has the entries, sales and head count that it had before.
spec fn keeps_minutes(past: History, before: History) -> Bool {
  every number: Int {
    if past.keeps(number) {
      past.minute(number).entered == before.minute(number).entered
        and past.minute(number).sales == before.minute(number).sales
        and past.minute(number).head_count == before.minute(number).head_count
    }
  }
}

// Moves the store's clock on. It never goes back.
pub fn Store.advance(edit self, now: Moment) {
  claim @past.entered() <= (old @past).entered()
  claim @events == old @events and @lanes == old @lanes and @now == max(old @now, now)
  claim keeps_minutes(@past, old @past)

  // However long the lanes are silent, that's no sign of an empty line.
  claim every number: Int { not @past.has_gained_lull(old @past, number) }

  latest = max(@now, now)
  var rolled = 0
  while now - @past.start >= 1m {
    invariant minute_of(@past.start) == minute_of(old @past.start) + rolled

    // By now every minute has been forgotten, so the rest of a long gap can be skipped.
    if rolled == kept_minutes {
      @past = History.new(now)
      break
    }

    @end_minute()
    rolled += 1
  }

  @now = latest
}

fn Store.end_minute(edit self) {
  proved require @past.start + 1m - @past.start == 1m
  claim keeps_minutes(@past, old @past) and minute_of(@past.start) == minute_of(old @past.start) + 1
  claim every number: Int { not @past.has_gained_lull(old @past, number) }

  // For as long as sales go on, whoever is left from the oldest minute is carried over.
  claim if @last_sale is some(last) and @now - last < 4h {
    @past.backlog == next_backlog(old @past, (old self).spread())
  } else {
    @past.backlog == Backlog {}
  }

  is_selling = @last_sale is some(last) and @past.start + 1m - last < time_until_forgotten
  @past.roll(if is_selling { next_backlog(@past, @spread()) } else { Backlog {} })
  @now = @past.start
  @study_plan.start_minute(edit @learner, @past, @door, @lanes)
}

// Events may come a little out of order, since the door and the registers report separately.
pub fn Store.record(edit self, event: Event) {
  claim @events == old @events + [event]
  claim @past.entered()
    <= (old @past).entered() + if event.action is :enter(people) { people } else { 0 }

  // A door report or a sale is added once, to its own minute, and the other minutes keep theirs.
  claim @now == max(old @now, event.time)
  claim every number: Int {
    (minute, before) = (@past.minute(number), (old @past).minute(number))
    is_its_own = number == minute_of(event.time)
    if @past.keeps(number) {
      minute.entered
          == before.entered
            + (if is_its_own and event.action is :enter(people) { people } else { 0 })
        and minute.sales
          == before.sales + if is_its_own and event.action is :sale(_, _) { 1 } else { 0 }
    }
  }

  // So is a head count, which takes the place of any that's dated within 60 seconds of it.
  claim if event.action is :head_count(waiting) {
    @past.follows_head_count(old @past, HeadCount { time: event.time, waiting })
  } else {
    every number: Int {
      if @past.keeps(number) {
        @past.minute(number).head_count == (old @past).minute(number).head_count
      }
    }
  }

  // Only the supervisor can put a lane on duty. A sale doesn't.
  claim @lanes.size == (old @lanes).size
  claim if event.action is not :order(_, _) {
    every at, lane in @lanes { lane.duty == (old @lanes)[at].duty }
  }

  // An order goes to its own lane, and a call's walk is timed from the order.
  claim if event.action is :order(at, order) {
    @lanes == (old @lanes).with_item_at(at, (old @lanes)[at].after(order, event.time))
  }

  claim if event.action is :order(at, :call(walk)) and (old @lanes)[at].duty is not :staffed(_) {
    @lanes[at].duty == :staffed(event.time + Duration.from_seconds(walk))
  }

  // A sale goes to its own lane, with its own time and length, and no other lane changes.
  claim if event.action is :enter(_) | :head_count(_) { @lanes == old @lanes }
  claim if event.action is :sale(at, took) {
    @lanes == (old @lanes).with_item_at(at, (old @lanes)[at].after_sale(event.time, took))
  }

  // So the pause before it goes into that lane's pace.
  claim if event.action is :sale(at, some(took)) and (old @lanes)[at].last_sale is some(last) {
    lane = (old @lanes)[at]
    pause = event.time - last - Duration.from_seconds(took)
    is_first = lane.duty is :staffed(from) and last < from <= event.time
    if 0s <= pause <= 60s and not is_first {
      @lanes[at].pace == (lane.pace * 19 + (event.time - last).ms()) / 20
    }
  }

  // A minute comes to have a lull only if this is the sale that ended it.
  claim every number: Int {
    if @past.has_gained_lull(old @past, number) {
      event.action is :sale(at, took)
        and (old @lanes)[at].idle_until(event.time, took) is some(began)
        and minute_of(began) == number
    }
  }

  time = event.time
  @advance(time)
  @events = proof_only(@events + [event])
  if event.action is :order(_, _) | :head_count(_) { @interventions += 1 }
  match event.action {
    :enter(people) => {
      @past.add_entries(time, people)
      @door.record(time, people, @past, @now)
    }
    :sale(at, took) => {
      @past.add_sale(time)
      @study_plan.note_sale(@past, time)
      @last_sale = max(@last_sale else time, time)
      lane = @lanes[at]
      @past.drop_lulls(at, began: time - lane.sale_length(took), ended: time)
      if Lull.before_sale(lane, at, time, took) is some(lull) { @past.add_lull(lull) }
      @lanes[at].finish_sale(time, took)
    }
    :order(at, order) => @lanes[at].obey(order, time)
    :head_count(waiting) => @past.add_head_count(HeadCount { time, waiting })
  }
}

// Whatever came before it, an order stands until that lane is given another.
pub proof fn an_order_stands(earlier: [Event], event: Event, later: [Event], at: Int) {
  require event.action is :order(lane, _) and lane == at
  require every other in later { not (other.action is :order(lane, _) and lane == at) }
  claim duty_after(earlier + [event] + later, at) == duty_after(earlier + [event], at)
  claim (duty_after(earlier + [event], at) is :staffed(_))
    == (event.action is not :order(_, :close))

  if later.size > 0 { an_order_stands(earlier, event, later[..later.size - 1], at) }
}
