// Judges the door counter by its reports. It's silent if there have been none lately, and stuck if
// they count nobody while sales go on. After either it comes back, and has to be watched afresh.
import ./history { History }
import ./silence

// The door counter may be stuck once it has counted nobody for this long.
const time_until_stuck = 20m

// The door of an empty store counts nobody too. So it's only suspected while people are still
// paying, which means that so many sales have ended in this time.
const sales_when_stuck = 5
const recent_sales_time = 10m

pub type Door {
  // The time of its latest report, and of the latest that counted someone.
  pub readonly last_report: Moment? = none,
  pub readonly last_entry: Moment? = none,
  // When it began to report, or last came back.
  working_since: Moment? = none,
}

pub fn Door.new() -> Door { Door {} }

pub fn Door.is_silent(self, now: Moment) -> Bool { silence.is_silent(@last_report, now) }

// A store whose door has been locked while people are still paying looks just the same.
pub fn Door.is_stuck(self, past: History, now: Moment) -> Bool {
  @has_reported_for(time_until_stuck, now)
    and not @has_had_entry_within(time_until_stuck, now)
    and past.sales_since(now - recent_sales_time) >= sales_when_stuck
}

// Whether it's reporting, and began or came back at least this long ago.
pub fn Door.has_reported_for(self, time: Duration, now: Moment) -> Bool {
  not @is_silent(now) and @working_since is some(since) and now - since >= time
}

pub fn Door.has_had_entry_within(self, time: Duration, now: Moment) -> Bool {
  @last_entry is some(last) and now - last < time
}

// Takes a report that's dated `time`, and has been read at `now`.
pub fn Door.record(edit self, time: Moment, people: Size, past: History, now: Moment) {
  is_coming_back = @is_silent(now) or (people > 0 and @is_stuck(past, now))
  if is_coming_back { @working_since = now }
  if people > 0 { @last_entry = max(@last_entry else time, time) }
  @last_report = max(@last_report else time, time)
}
