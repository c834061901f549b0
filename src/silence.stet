// When the door counter, or the registers, have been quiet for too long.

// A sensor may be broken after this many minutes without a word.
pub const silent_minutes = 10

pub fn is_silent(last_heard: Moment?, now: Moment) -> Bool {
  time = last_heard else return true
  now - time > 1m * silent_minutes
}
