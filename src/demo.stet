// A store that's fed by a made-up crowd.
import ./advice { Policy }
import ./crowd { Crowd, Habits }
import ./report { Report }
import ./store { Event, People, Store }

pub const usual_habits = Habits { shopping_minutes: 24.0, buyers: 0.85, sale_seconds: 80.0 }

// How often the stand-in supervisor looks at the screen.
const glance_seconds = 15

pub fn run(edit crowd: Crowd, edit store: Store, seconds: Int) {
  for _ in 0..seconds {
    for event in crowd.step(store.lanes) { store.record(event) }
  }

  store.advance(crowd.now)
}

// Runs the store with a supervisor who does just what the screen says.
pub fn run_supervised(edit crowd: Crowd, edit store: Store, policy: Policy, until: Moment) {
  while crowd.now < until {
    run(edit crowd, edit store, glance_seconds)
    time = store.now
    match Report.new(store, policy, is_log_readable: true).advice {
      :call(at, deadline, _) if deadline <= time + 1s * glance_seconds =>
        store.record(Event { time, action: :order(at, :call(policy.walk)) })
      :close(at) => store.record(Event { time, action: :order(at, :close) })
      else => {}
    }
  }
}
