// These tests compare the forecast with a slow model of the rules for head counts, in fractions.
import random
import ./forecast { Forecast }
import ./history { Waiting }
import ./spread { Spread }
import ./store { Action, Event, People, Store }
import ./helpers/stores { noon, open_store }

const trips = Spread.new(20, 1000)

// These make for ties, and for times on either side of each limit.
const gaps = [0, 0, 1, 10, 29, 60, 61, 150, 300, 450]

// A stray sale is at a closed lane, so it never shows an empty line.
type Step = enter(People) | timed_sale | untimed_sale | stray_sale | count(Waiting)

// Each step has its second after noon.
type Log = List<(Int, Step)>

// It's long enough for the dropped to be given up, and too short for anything to be forgotten.
// Generated lists are mostly too short for that.
fn drawn_log(seed: Int) -> Log {
  var rng = random.new(seed), second = 0
  List.filled_by(30, _ => {
    second += gaps[rng.below(gaps.size)]
    people = rng.below(41)
    steps: List<Step> = [
      :enter(people),
      :timed_sale,
      :untimed_sale,
      :count(people),
      :count(people % 2),
    ]
    (second, steps[rng.below(steps.size)])
  })
}

// It lasts half a day or so. Signs of an empty line and head counts are rare in some, so that a
// line can last for hours, and a few have four hours without a sale.
fn drawn_long_log(seed: Int) -> Log {
  var rng = random.new(seed), second = 0
  (counts, sales) = (rng.below(4), 1 + rng.below(4))
  List.filled_by(50, _ => {
    second += [0, 29, 61, 450, 900, 1800, 3000][rng.below(7)]
    people = rng.below(41)
    steps = List.filled(4, Step.enter(people))
      + List.filled(counts, Step.count(people))
      + List.filled(sales, Step.stray_sale)
    (second, if rng.below(15) == 0 { Step.timed_sale } else { steps[rng.below(steps.size)] })
  })
}

// The only open lane takes a minute for each shopper, and its timed sales take 20 seconds.
fn store_after(log: Log, now: Int) -> Store {
  var store = open_store(lanes: 2, open: 1)
  for (second, step) in log {
    action: Action = match step {
      :enter(people) => :enter(people)
      :timed_sale => :sale(0, 20)
      :untimed_sale => :sale(0, none)
      :stray_sale => :sale(1, none)
      :count(waiting) => :head_count(waiting)
    }

    store.record(Event { time: noon + 1s * second, action })
  }

  store.advance(noon + 1s * now)
  store
}

fn forecast_after(log: Log, now: Int) -> Forecast {
  store = store_after(log, now)
  Forecast.new(store.past, trips, store.now)
}

fn is_slip(log: Log, at: Size) -> Bool {
  log[at].1 is :count(_)
    and log[at + 1..].any(((second, step)) => step is :count(_) and second - log[at].0 <= 60)
}

fn without_slips(log: Log) -> Log {
  List.filled_by(log.size, at => at).filter(at => not is_slip(log, at)).map(at => log[at])
}

fn is_sale(step: Step) -> Bool { step is :timed_sale | :untimed_sale | :stray_sale }

// Leaves out the door counts and head counts that were four hours old at the start of any minute
// that followed four hours without a sale.
fn without_forgotten(log: Log, now: Int) -> Log {
  var first_kept = 0
  for start in 0..=now by 60 {
    if not log.any(((second, step)) => is_sale(step) and 0 < start - second < 4 * 3600) {
      first_kept = start + 60 - 4 * 3600
    }
  }

  log.filter(((second, step)) => is_sale(step) or second >= first_kept)
}

// Returns the millisecond at which each sale began that shows an empty line. The log has no slips.
fn signs(log: Log) -> List<Int> {
  var found = List<Int>(), last: Int? = none
  for at, (second, step) in log {
    if step is not :timed_sale | :untimed_sale { continue }
    before = replace(edit last, second) else continue
    pace = store_after(copy log[..at], second).lanes[0].pace
    (is_long, end, began) = if step is :timed_sale {
      (second - 20 - before > 60, second - 20, (second - 20) * 1000)
    } else {
      ((second - before) * 1000 > 2 * pace + 20_000, second, second * 1000 - pace)
    }

    // A sale that began before a sign shows that the lane was serving after all.
    found.retain(sign => sign <= began)
    was_counted = log.any(((time, other)) => other is :count(n) and n > 0 and before <= time < end)
    if is_long and not was_counted { found.push(began) }
  }

  found
}

// `due` has those who are still to reach the registers in each second after noon.
data Model {
  line: F64 = 0.0,
  due: List<F64>,
  dropped: List<(Int, F64)> = [],
  missed: F64 = 0.0,
  // What has happened since the line was last worked out.
  change: F64 = 0.0,
  was_empty: Bool = false,
}

fn Model.enter(edit self, second: Int, people: Int) {
  for minute, part in trips.parts {
    first = (second / 60 + minute) * 60
    for at in first..first + 60 { @due[at] += F64(people * part) / 60_000.0 }
  }
}

fn Model.work_out_line(edit self, second: Int) {
  @line = max(@line + replace(edit @change, 0.0), 0.0)
  if replace(edit @was_empty, false) {
    @dropped.push((second, @line * 0.75))
    @line *= 0.25
  }
}

fn Model.count(edit self, second: Int, waiting: F64) {
  @work_out_line(second)
  var extra = waiting - replace(edit @line, waiting)
  if extra <= 0.0 { return @dropped.push((second, -extra)) }
  for edit group in @dropped {
    back = if second - group.0 <= 1800 { min(group.1, extra) } else { 0.0 }
    group.1 -= back
    extra -= back
  }

  shopping = @due[second..].sum()
  @missed += max(extra - shopping, 0.0)
  for edit part in @due[second..] {
    part = if extra >= shopping { 0.0 } else { part * (1.0 - extra / shopping) }
  }
}

// Returns those in line, those still shopping, and those whom the door missed.
fn modeled(log: Log, now: Int) -> [F64; 3] {
  lulls = signs(log)
  var model = Model { due: List.filled(now + 3600, 0.0) }, shown_at = 0
  for second in 0..=now {
    // A sign between two whole seconds is in the earlier one's minute.
    if lulls.any(ms => (second - 1) * 1000 < ms < second * 1000) { model.was_empty = true }
    if second % 60 == 0 {
      model.work_out_line(second)
      shown_at = second
    }

    if lulls.has(second * 1000) { model.was_empty = true }
    for (time, step) in log {
      if time == second and step is :enter(people) { model.enter(second, people) }
      if time == second and is_sale(step) { model.change -= 1.0 }
    }

    for (time, step) in log {
      if time == second and step is :count(waiting) {
        model.count(second, F64(waiting))
        shown_at = second
      }
    }

    model.change += model.due[second]
  }

  [model.line, model.due[shown_at..].sum(), model.missed]
}

test "the line and those still shopping are the model's" (seed: Int, later: u8) {
  log = drawn_log(seed)
  now = (log.last()?.0 else 0) + later
  found = forecast_after(log, now)
  wanted = modeled(without_slips(log), now)

  // The code rounds to thousandths, a few times for each step.
  for at, amount in [found.line, found.in_store.sum() + found.later, found.missed] {
    expect (F64(amount) / 1000.0 - wanted[at]).abs() < 0.03
  }
}

test "they're still the model's after half a day, with or without a long gap in the sales" (
  seed: Int,
) {
  set_time_limit(120s)
  log = drawn_long_log(seed)
  now = log.last()?.0 else 0
  found = forecast_after(log, now)
  wanted = modeled(without_forgotten(without_slips(log), now), now)
  for at, amount in [found.line, found.in_store.sum() + found.later] {
    expect (F64(amount) / 1000.0 - wanted[at]).abs() < 0.03
  }
}

test "a slip has no effect, and nor has a head count's place in the log" (seed: Int) {
  log = drawn_log(seed)
  now = log.last()?.0 else 0
  wanted = forecast_after(log, now)
  expect forecast_after(without_slips(log), now) == wanted

  standing = without_slips(log).filter(line => line.1 is :count(_)).reversed()
  others = log.filter(line => line.1 is not :count(_))
  expect forecast_after(standing + others, now) == wanted
  expect forecast_after(others + standing, now) == wanted
}
