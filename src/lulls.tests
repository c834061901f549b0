import ./history { Lull, Pause }

// The shortest pause of the first lane that shows an empty line.
pub fn lull_until(until: Moment) -> Lull {
  Lull { lane: 0, from: until - 1m, until, pause: Pause { start: until - 61s, end: until } }
}
