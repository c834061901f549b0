// The units that the other modules share.

// A forecast deals in parts of a shopper. They're whole thousandths, so that no rounding can add or
// lose anyone.
pub const one_shopper = 1000

// The length of a walk, a sale or a wait.
pub type Seconds = Int where 1 <= it <= 3600

// Returns minutes and seconds, such as "3:05".
pub fn minutes_and_seconds(seconds: Int) -> Text {
  require seconds >= 0

  "{seconds / 60}:{(seconds % 60).zero_pad(2)}"
}

// Rounds up, so that a countdown doesn't show 0:00 early.
pub fn time_left(now: Moment, end: Moment) -> Text {
  minutes_and_seconds((end - now).ms().ceil_div(1000))
}

test minutes_and_seconds {
  0    => "0:00"
  185  => "3:05"
  3600 => "60:00"
}
