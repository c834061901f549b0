// The time, and the small pieces of a store, that tests start from.
import ../crowd { Crowd, Habits }
import ../lull { Lull, Pause }
import ../store { Event, LaneCount, Store }
import ../units { Seconds }

// This is 2027-03-01T12:00:00Z, three hours after a test's simulated clock starts.
pub const noon = Moment.from_seconds(1_803_902_400)
pub const midnight = noon - 12h

// Returns a store that starts at `now`, with its lowest `open` lanes opened then.
pub fn open_store(
  lanes: LaneCount,
  open: Size,
  sale_time: Seconds = 60,
  now: Moment = noon,
) -> Store {
  var store = Store.new(lanes, sale_time, now)
  for at in 0..open { store.record(Event { time: now, action: :order(at, :open) }) }
  store
}

// Every lane is open, and the monitor starts at this hour with no knowledge of those inside.
pub fn running_store(
  habits: Habits,
  hour: Int,
  lanes: LaneCount = 6,
  seed: Int = 1,
) -> (Crowd, Store) {
  var crowd = Crowd.new(habits, seed, midnight)
  var store = open_store(lanes, open: lanes, sale_time: 90, now: midnight)
  store.advance(midnight + 1h * hour)
  while crowd.now < store.now { _ = crowd.step(store.lanes) }
  (crowd, store)
}

// The shortest pause of the first lane that shows an empty line.
pub fn lull_until(until: Moment) -> Lull {
  Lull { lane: 0, from: until - 1m, until, pause: Pause { start: until - 61s, end: until } }
}
