// Learns how long people shop, and what share of them pay.
//
// No sale can be matched to the person who came in, so this tries every average shopping time. Each
// predicts arrivals from the door counts, and the best is the one whose arrivals follow the sales
// most closely. Time in a line would look like shopping time, so they're only compared in minutes
// when there was no line. That goes by the lulls in the sales, and never by a head count.
import ./history { History }
import ./spread { Share, ShoppingMinutes, Spread }
import ./units { one_shopper }

const shortest = 3
const longest = 60
const spreads = List.filled_by(longest - shortest + 1, at => Spread.new(shortest + at, one_shopper))

// What's assumed until there have been enough sales to learn from.
const assumed_minutes = 20
const sales_needed = 100

// How much evidence it takes to move away from the assumed time. It was tuned on made-up crowds.
const surprise_weight = 300.0

// A lower share more likely means that some sales aren't being reported.
const fewest_buyers = 400
const lowest_share = F64(fewest_buyers) / F64(one_shopper)

// Arrivals and sales are compared as running totals, which lose this much each minute.
const total_fading = 0.05

// The evidence so far loses this much with each sale, so that a change of habits is followed.
const evidence_fading = 0.001

// How one shopping time has fared. The sums are those of a least-squares fit of the running total
// of sales to that of arrivals, whose slope is the share who pay.
data Candidate { arrivals: F64 = 0.0, arrivals_squared: F64 = 0.0, arrivals_by_sales: F64 = 0.0 }

fn Candidate.share(self) -> F64 {
  if @arrivals_squared <= 0.0 { return 1.0 }
  (@arrivals_by_sales / @arrivals_squared).clamp(lowest_share, 1.0)
}

// The sum of the squared errors, less a term that's the same for every candidate.
fn Candidate.error(self) -> F64 {
  share = @share()
  share * (share * @arrivals_squared - 2.0 * @arrivals_by_sales)
}

pub data Habits { minutes: ShoppingMinutes, buyers: Share, is_learned: Bool }

const assumed = Habits { minutes: assumed_minutes, buyers: one_shopper, is_learned: false }

pub type Learner {
  candidates: List<Candidate> = List.filled(spreads.size, Candidate {}),
  sales: F64 = 0.0,
  // The sales up to the last minute that had no line, and those since, which have taught nothing.
  sales_compared: Int = 0,
  sales_to_compare: Int = 0,
}

pub fn Learner.new() -> Learner { Learner {} }

pub fn Learner.habits(self) -> Habits {
  // Whatever it has learned, it never expects that hardly anyone will pay.
  claim result.buyers >= 400

  if @sales_compared < sales_needed { return assumed }
  scores = List.filled_by(@candidates.size, at => @candidates[at].error() + surprises[at])
  best = scores.find_min_by(score => score) else panic("there are candidates")
  if @candidates[best].arrivals_squared <= 0.0 { return assumed }  // The door has counted nobody.
  buyers = (@candidates[best].share() * F64(one_shopper)).round()
    .to_int_clamped(fewest_buyers, one_shopper)
  Habits { minutes: shortest + best, buyers, is_learned: true }
}

// While the door is steady, any shopping time fits. This keeps chance from choosing an odd one.
const surprises = List.filled_by(
  spreads.size,
  at => surprise_weight * (F64(shortest + at) / F64(assumed_minutes)).ln().powi(2),
)

// Takes the position of each minute in turn, and the sales to count in it. A sale ends
// `sale_minutes` after its shopper reached the register.
pub fn Learner.study(edit self, past: History, at: Size, sold: Size, sale_minutes: Size) {
  is_comparable = past.minutes[at].has_lull()
  total_kept = if is_comparable { 1.0 - total_fading } else { 1.0 }
  @sales = @sales * total_kept + F64(sold)
  @sales_to_compare += sold

  // Evidence fades only when there's more to take its place.
  compared = if is_comparable { replace(edit @sales_to_compare, 0) } else { 0 }
  evidence_kept = (1.0 - evidence_fading).pow(F64(compared))
  @sales_compared += compared

  arrivals = arrivals_in(past, at - sale_minutes)
  for which, edit candidate in @candidates {
    arriving = arrivals[which] / F64(one_shopper)
    candidate.arrivals = candidate.arrivals * total_kept + arriving
    candidate.arrivals_squared *= evidence_kept
    candidate.arrivals_by_sales *= evidence_kept
    if is_comparable {
      candidate.arrivals_squared += candidate.arrivals * candidate.arrivals
      candidate.arrivals_by_sales += candidate.arrivals * @sales
    }
  }
}

// For each number of minutes after coming in, the part of a shopper who arrives by each spread that
// lasts so long. A restart adds these up for every minute of the log, which is quickest this way.
const parts_after = List.filled_by(
  3 * longest,
  minutes => spreads.filter_map(spread => spread.parts.get(minutes)).map(part => F64(part)),
)

// The thousandths of a shopper who reach the registers in the minute at this position, by each
// spread.
fn arrivals_in(past: History, at: Size) -> List<F64> {
  var arrivals = List.filled(spreads.size, 0.0)
  for earlier, parts in parts_after.first_items(at + 1) {
    entered = F64(past.minutes[at - earlier].entered)
    edit lasting = arrivals[spreads.size - parts.size..]
    for which, part in parts { lasting[which] += entered * part }
  }

  arrivals
}
