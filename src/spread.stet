// Turns people at the door into arrivals at the registers, without counting anyone twice.
import ./units { one_shopper }

// The average time from the door to the registers.
pub type ShoppingMinutes = Int where 3 <= it <= 60

// The thousandths of those who come in who go on to pay.
pub type Share = Int where 0 <= it <= one_shopper

// `parts[n]` is how much of a shopper reaches the registers n minutes after coming in.
pub type Spread { pub readonly parts: List<Size>, pub readonly buyers: Share }
  claim @parts.sum() == @buyers

// Trips follow a lopsided hump, the beta(2, 4) distribution, which ends at three times its average.
// Most are a little shorter than the average, and a few are much longer.
pub fn Spread.new(average: ShoppingMinutes, buyers: Share) -> Spread {
  claim result.buyers == buyers

  longest = 3 * average
  weights = List.filled_by(longest, minute => Size(minute * (longest - minute).pow(3)))
  Spread { parts: apportion(buyers, weights), buyers }
}

// Shares out `total` in proportion to the weights. What's rounded off one part is carried to the
// next, so that the parts add up exactly.
pub fn apportion(total: Size, weights: [Size]) -> List<Size> {
  require weights.sum() > 0
  claim result.sum() == total and result.size == weights.size

  whole = weights.sum()
  var parts = List<Size>(), carry = 0
  for at, weight in weights {
    invariant 0 <= carry < whole and parts.sum() * whole + carry == total * weights[..at].sum()

    due = i128(total) * weight + carry
    parts.push(Size(due / whole))
    carry = Int(due % whole)
  }

  parts
}

// What reaches the registers in this minute, of the people who came in during each.
pub spec fn Spread.arriving_in(self, entered: [Size], minute: Int) -> Int {
  last = entered.last() else return 0
  earlier = entered[..entered.size - 1]
  @arriving_in(earlier, minute) + last * (@parts.get(minute - earlier.size) else 0)
}

// Takes the people who came in during each minute, and returns the thousandths of a shopper who
// reach the registers in each. That list starts at the same minute, and goes on until all are done.
pub fn Spread.arrivals(self, entered: [Size]) -> List<Size> {
  claim result.size == entered.size + @parts.size
  claim result.sum() == entered.sum() * @buyers
  claim result.sum() <= entered.sum() * one_shopper
  claim every minute, arriving in result { arriving == @arriving_in(entered, minute) }

  var arrivals = List.filled(entered.size + @parts.size, Size(0))
  for minute, people in entered {
    invariant arrivals.sum() == entered[..minute].sum() * @buyers
    invariant every at, arriving in arrivals { arriving == @arriving_in(entered[..minute], at) }

    @add_arrivals(edit arrivals, minute, people)
  }

  arrivals
}

// Adds the arrivals of people who came in during this minute.
pub fn Spread.add_arrivals(self, edit arrivals: [Size], minute: Size, people: Size) {
  claim arrivals.sum() == (old arrivals).sum() + people * @buyers
  claim every at, arriving in arrivals {
    arriving == (old arrivals)[at] + people * (@parts.get(at - minute) else 0)
  }

  for later, part in @parts {
    invariant arrivals.sum() == (old arrivals).sum() + people * @parts[..later].sum()

    arrivals[minute + later] += people * part
  }
}
