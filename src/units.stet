// The units that the other modules share.

// A forecast deals in parts of a shopper. They're whole thousandths, so that no rounding can add or
// lose anyone.
pub const one_shopper = 1000

// The length of a walk, a sale or a wait.
pub type Seconds = Int where 1 <= it <= 3600

pub type PartOfMinute = Duration where 0s < it <= 1m

// Returns a length of time such as "3m05s", which can't be mistaken for a time of day.
pub fn short_time(seconds: Int) -> Text {
  require seconds >= 0

  if seconds < 60 { return "{seconds}s" }
  if seconds % 60 == 0 { "{seconds / 60}m" } else { "{seconds / 60}m{(seconds % 60).zero_pad(2)}s" }
}

test short_time {
  0   => "0s"
  180 => "3m"
  185 => "3m05s"
}

// Returns a countdown such as "3:05". It rounds up, so that it doesn't show 0:00 early.
pub fn time_left(now: Moment, end: Moment) -> Text {
  seconds = (end - now).ms().ceil_div(1000)
  "{seconds / 60}:{(seconds % 60).zero_pad(2)}"
}

expect time_left(Moment.epoch(), Moment.epoch() + 184_001ms) == "3:05"
