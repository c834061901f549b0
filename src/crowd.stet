// Made-up shoppers, for the demo and for tests. Each one comes in, shops, waits and pays. The
// monitor sees only the events that real sensors would report.
import random
import time
import ./lane { Lane }
import ./store { Event, People }
import ./units { Seconds }

// People a minute at the start of each hour, with rushes at lunch and after work.
const door_rates = [
  0.2, 0.1, 0.1, 0.1, 0.1, 0.2, 0.5, 1.0, 1.6, 1.6, 1.8, 2.4,
  3.8, 3.0, 1.8, 1.6, 2.0, 4.8, 4.6, 2.6, 1.6, 1.0, 0.6, 0.3,
]

// The door counter reports at least this often, to show that it's working.
const heartbeat_seconds = 300

// The standard deviations of the logarithms of a shopping trip, a sale and a pause.
const trip_variation = 0.45
const sale_variation = 0.4
const pause_variation = 0.7

// The truth that the monitor has to learn. `buyers` is the share of people who pay. A cashier
// pauses for about `pause_seconds` after each sale, and the register doesn't time that.
pub data Habits { shopping_minutes: F64, buyers: F64, sale_seconds: F64, pause_seconds: F64 = 0.0 }

data Sale { ends: Moment, took: Seconds }

pub type Crowd {
  pub habits: Habits,
  pub readonly now: Moment,
  // When each shopper in the line joined it.
  pub readonly line: Deque<Moment> = Deque(),
  // How long each shopper waited, in seconds, since `take_waits` was last called.
  waits: List<Int> = [],
  rng: random.Rng,
  // When each shopper in the aisles will be done.
  shopping: List<Moment> = [],
  sales: Map<Int, Sale> = Map(),
  // When each lane's latest pause ends.
  pauses: Map<Int, Moment> = Map(),
}

pub fn Crowd.new(habits: Habits, seed: Int, now: Moment) -> Crowd {
  Crowd { habits, now, rng: random.new(seed) }
}

// Lets one second pass, and returns what the sensors reported.
pub fn Crowd.step(edit self, lanes: [Lane]) -> List<Event> {
  now = @now + 1s
  @now = now
  var events = List<Event>()
  if @rng.chance(door_rate(now) / 60.0) { events.push(@admit(1)) }
  if now.seconds() % heartbeat_seconds == 0 { events.push(@admit(0)) }

  for _ in 0..@shopping.count(done => done <= now) { @line.push_back(now) }
  @shopping.retain(done => done > now)

  for at, lane in lanes {
    if @sales.get(at) is some(sale) and sale.ends <= now {
      events.push(Event { time: now, action: :sale(at, sale.took) })
      _ = @sales.swap_remove(at)
      if @habits.pause_seconds > 0.0 { @start_pause(at) }
    }

    is_busy = @sales.has(at) or (@pauses.get(at) is some(ends) and now < ends)
    if lane.status(now) is :open and not is_busy { @start_sale(at) }
  }

  events
}

pub fn Crowd.admit(edit self, people: People) -> Event {
  for _ in 0..people {
    if @rng.chance(@habits.buyers) {
      trip = lopsided(edit @rng, @habits.shopping_minutes * 60.0, trip_variation)
      @shopping.push(@now + 1s * trip.to_int_clamped(60, 4 * 3600))
    }
  }

  Event { time: @now, action: :enter(people) }
}

fn Crowd.start_sale(edit self, at: Size) {
  joined = @line.pop_front() else return
  @waits.push((@now - joined).seconds())

  // Cashiers differ by a tenth or so.
  average = @habits.sale_seconds * (0.9 + 0.1 * F64(at % 3))
  took = Seconds(lopsided(edit @rng, average, sale_variation).to_int_clamped(1, 3600))
  @sales[at] = Sale { ends: @now + 1s * took, took }
}

fn Crowd.start_pause(edit self, at: Size) {
  pause = lopsided(edit @rng, @habits.pause_seconds, pause_variation)
  @pauses[at] = @now + 1s * pause.round().to_int_clamped(0, 3600)
}

pub fn Crowd.take_waits(edit self) -> List<Int> { replace(edit @waits, []) }

fn door_rate(now: Moment) -> F64 {
  clock = time.time_of_day(now)
  (before, after) = (door_rates[clock.hour], door_rates[(clock.hour + 1) % 24])
  before + (after - before) * F64(clock.minute) / 60.0
}

// Draws from a log-normal distribution, which on purpose isn't the shape that a Spread assumes.
fn lopsided(edit rng: random.Rng, average: F64, variation: F64) -> F64 {
  average * (variation * rng.normal() - variation * variation / 2.0).exp()
}
