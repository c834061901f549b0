// Works out the line at the registers now, and who will join it in the next half hour.
import ./history { HeadCount, History, current }
import ./projection { Outlook }
import ./spread { Spread }
import ./tally { Tally, found_in, holds_the_unserved }
import ./units { one_shopper }

// The minute that's under way, and the thirty after it.
pub const forecast_minutes = 31

// Chance makes a line wander by about the square root of the sales made since it was last empty.
// Waits are projected with this much of that on top. Without it, a quarter of a made-up crowd waits
// longer than the target, and with it a twentieth does.
const margin_percent = 80

// Amounts are in thousandths of a shopper, and the lists have one for each minute from `start`.
pub data Forecast {
  start: Moment,
  // The head count in the first minute, if there is one. What came before it is left out.
  head_count: HeadCount?,
  // Those who were waiting at that head count, or else at `start`.
  line: Size,
  // How much longer than that the line may be, by chance.
  line_margin: Size,
  // Arrivals of people who have come through the door.
  in_store: List<Size>,
  // Arrivals of other people, who will come in if the door keeps its pace.
  allowance: List<Size>,
  // Those in the store who won't reach the registers until after the last minute.
  later: Size,
  // Those whom head counts in the kept minutes added, since the door must have missed them.
  missed: Size,
} where in_store.size == forecast_minutes and allowance.size == forecast_minutes

// Whether nobody is lost. Everyone who came in and will pay is either still to come, in the minute
// that the spread gives, or was due earlier or found by a head count, and is then in the line
// unless they've left it.
pub spec fn Forecast.accounts_for(self, past: History, spread: Spread) -> Bool {
  tally = Tally.new(past, spread, forecast_minutes)
  arrivals = tally.arrivals
  @start == past.start
    and tally.early + arrivals[..current].sum() + @in_store.sum() + @later
      == past.backlog.people() + past.entered() * spread.buyers
    and @in_store == arrivals[current..current + forecast_minutes]
    and (@head_count is not none
      or holds_the_unserved(@line, past.backlog, past.splits()[..current], arrivals[..current]))
}

pub fn Forecast.new(past: History, spread: Spread, now: Moment) -> Forecast {
  require past.start <= now < past.start + 1m

  // Between the line and all the minutes to come, nobody is counted more than once.
  claim result.line + result.in_store.sum() + result.later
    <= past.backlog.people() + past.entered() * one_shopper + result.missed
  claim result.missed <= past.splits().sum(minute => found_in(minute))
  claim result.accounts_for(past, spread)

  // A head count is the line for the rest of its minute.
  claim result.head_count == past.minutes[current].head_count
  claim if result.head_count is some(count) { result.line == count.waiting * one_shopper }

  tally = Tally.new(past, spread, forecast_minutes)
  arrivals = tally.arrivals
  Forecast {
    start: past.start,
    head_count: past.minutes[current].head_count,
    line: tally.line,
    line_margin: (past.unbroken_sales() * one_shopper * one_shopper).isqrt() * margin_percent / 100,
    in_store: copy arrivals[current..current + forecast_minutes],
    allowance: newcomers(past.door_pace(), spread, past.start + 1m - now),
    later: arrivals[current + forecast_minutes..].sum(),
    missed: tally.missed,
  }
}

// `pace` is in thousandths of a person a minute, so the arrivals come out in millionths.
fn newcomers(pace: Size, spread: Spread, rest_of_minute: Duration) -> List<Size> {
  var entering = List.filled(forecast_minutes, pace)
  entering[0] = pace * rest_of_minute.ms() / 1m.ms()
  spread.arrivals(entering)[..forecast_minutes].map(millionths => Size(millionths / one_shopper))
}

pub fn Forecast.outlook(self) -> Outlook {
  claim result.start == @start and result.line == @line + @line_margin
  claim result.first_length == if @head_count is some(count) { count.rest_of_minute() } else { 1m }
  claim result.arrivals.size == forecast_minutes
  claim every minute, arriving in result.arrivals {
    arriving == @in_store[minute] + @allowance[minute]
  }

  Outlook {
    start: @start,
    line: @line + @line_margin,
    arrivals: List.filled_by(
      forecast_minutes,
      minute => Size(@in_store[minute] + @allowance[minute]),
    ),
    first_length: @head_count?.rest_of_minute() else 1m,
  }
}
