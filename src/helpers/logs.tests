// The logs of made-up stores, and the pieces that they're built from.

// Each line's time after noon, and its action. The pieces can be added up in any order.
pub type Log = List<(Duration, Text)>

// Lanes 1 to `last` open at this time.
pub fn lanes_open(last: Int, time: Duration = 0s) -> Log {
  List.filled_by(last, at => (time, "lane {at + 1} open"))
}

// The door's reports on each of these minutes after noon.
pub fn door(first_minute: Int, last_minute: Int, entering: Int) -> Log {
  List.filled_by(
    last_minute - first_minute + 1,
    at => (1m * (first_minute + at), "enter {entering}"),
  )
}

// The sales of lanes that each end their first at `from`.
pub fn sales(
  lanes: [Int],
  took: Int,
  seconds_apart: Int,
  until: Duration,
  from: Duration = 20m,
) -> Log {
  var log = Log()
  for sale in 0..=(until - from).seconds() / seconds_apart {
    for lane in lanes {
      log.push((from + 1s * seconds_apart * sale, "lane {lane} sale {took}s"))
    }
  }

  log
}

// Lanes 1 to 3 take turns to end a sale, so many seconds apart.
pub fn sales_in_turn(took: Int, seconds_apart: Int, from: Duration, until: Duration) -> Log {
  List.filled_by(
    (until - from).seconds() / seconds_apart + 1,
    sale => (from + 1s * seconds_apart * sale, "lane {sale % 3 + 1} sale {took}s"),
  )
}

// Lanes 1 to 3 open at noon, and the door reports on each minute up to this one.
pub fn open_until(last_minute: Int, entering: Int) -> Log {
  lanes_open(3) + door(0, last_minute, entering)
}

// One lane opens at noon, and nobody has come in.
pub fn quiet_log() -> Log { [(0s, "lane 1 open"), (0s, "enter 0")] }

// One lane opens ten minutes before noon, as 200 people come in.
pub fn rush_log() -> Log { [(-10m, "enter 200"), (-10m, "lane 1 open")] }

// It ends at 13:20, after an hour in which three lanes made 80-second sales.
pub fn busy_hour(entering: Int, seconds_apart: Int) -> Log {
  open_until(79, entering) + sales([1, 2, 3], took: 80, seconds_apart, until: 80m)
}

// Lanes 1 to 3 open at midnight, and take turns to end a sale every 40 seconds from 00:20.
pub fn calm_lanes(until: Duration) -> Log {
  lanes_open(3, time: -12h) + sales_in_turn(took: 50, seconds_apart: 40, from: -12h + 20m, until)
}

// Half of those who come in pay, and nobody waits.
pub fn calm_store(last_minute: Int) -> Log {
  calm_lanes(1m * last_minute) + door(-12 * 60, last_minute, entering: 3)
}
