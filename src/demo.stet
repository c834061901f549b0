// A store that's fed by a made-up crowd.
import ./advice { Advice, Policy }
import ./crowd { Crowd, Habits }
import ./report { Report }
import ./store { Event, LaneCount, Store }
import ./units { Seconds }

pub const usual_habits = Habits { shopping_minutes: 24.0, buyers: 0.85, sale_seconds: 80.0 }

// How often the stand-in supervisor looks at the forecast.
const glance_seconds = 15

// The demo's day is a Friday, and it starts as the evening rush is building.
const opening_time = Moment.from_seconds(1_799_996_400)
const starting_time = opening_time + 9h + 20m

// The store's seconds that pass in each `tick`.
const speeds = [1, 3, 6, 12, 24]
pub const tick = 200ms

const coachload = 40

pub type Demo { pub readonly crowd: Crowd, pub is_paused: Bool = false, speed_at: Size = 1 }
  where speed_at < speeds.size

// Returns the demo and its store, which has been trading since the morning.
pub fn start(lanes: LaneCount, sale_time: Seconds, policy: Policy, seed: Int) -> (Demo, Store) {
  var crowd = Crowd.new(usual_habits, seed, opening_time)
  var store = Store.new(lanes, sale_time, opening_time)
  run_supervised(edit crowd, edit store, policy, until: starting_time)
  (Demo { crowd }, store)
}

pub fn Demo.step(edit self, edit store: Store) {
  if not @is_paused { run(edit @crowd, edit store, speeds[@speed_at]) }
}

pub fn Demo.send_coach(edit self, edit store: Store) { store.record(@crowd.admit(coachload)) }

// How many times faster than life it runs.
pub fn Demo.speed(self) -> Int { speeds[@speed_at] * 1000 / tick.ms() }

pub fn Demo.speed_up(edit self) { @speed_at = min(@speed_at + 1, speeds.size - 1) }

pub fn Demo.slow_down(edit self) { @speed_at = max(@speed_at - 1, 0) }

// Lets the crowd come and go, with the lanes left as they are.
pub fn run(edit crowd: Crowd, edit store: Store, seconds: Int) {
  for _ in 0..seconds {
    for event in crowd.step(store.lanes) { store.record(event) }
  }

  store.advance(crowd.now)
}

// Runs the store with a supervisor who does just what the forecast advises.
fn run_supervised(edit crowd: Crowd, edit store: Store, policy: Policy, until: Moment) {
  while crowd.now < until {
    run(edit crowd, edit store, glance_seconds)
    follow(Report.new(store, policy, is_log_readable: true).advice, edit store, policy)
  }
}

fn follow(advice: Advice, edit store: Store, policy: Policy) {
  time = store.now
  match advice {
    :call(at, deadline, _) if deadline <= time + 1s * glance_seconds =>
      store.record(Event { time, action: :order(at, :call(policy.walk)) })
    :close(at) => store.record(Event { time, action: :order(at, :close) })
    else => {}
  }
}
