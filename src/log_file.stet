// Follows the file that the door, the registers and the supervisor's screens all add lines to.
//
// The store is only ever changed by reading this file, so a restart finds it as it was left.
import io
import ./log_line { Problem }
import ./store { Event, Store }

// Clocks may disagree by this much. A line that's no further ahead is taken to have happened now.
const clock_tolerance = 1m

// So much of what was last read is kept, to notice a file that has been written over.
const tail_bytes = 256

// The screen is frozen while it waits for another to finish adding an order.
const lock_wait = 2s

pub data Skipped { count: Int, last_line: Int, problem: Problem }

data Progress {
  file: io.Stat? = none,
  // The offset after the last whole line that was read, and what came before it.
  end: Size = 0,
  tail: List<u8> = [],
  lines: Int = 0,
  // The time of the earliest order that was skipped for being in the future. It may be this clock
  // that was wrong, so the log is read again once that time comes.
  order_due: Moment? = none,
}

pub type LogFile {
  path: Path,
  // The store as it is before the first line.
  blank: Store,
  progress: Progress = Progress {},
  pub readonly skipped: Skipped? = none,
}

pub fn LogFile.new(path: Path, blank: Store) -> LogFile { LogFile { path, blank } }

// Records the lines that are new, and brings the store's clock up to `now` even if that fails. If
// the file was replaced, the clock was set back or a skipped order is due, the store is rebuilt
// from the first line.
pub fn LogFile.catch_up(edit self, edit store: Store, now: Moment) {
  claim store.now >= now

  @read_new_lines(edit store, now) catch e {
    store.advance(now)
    fail e
  }

  store.advance(now)
}

fn LogFile.read_new_lines(edit self, edit store: Store, now: Moment) {
  file = io.open(@path)
  stat = file.stat()
  if stat.kind is :folder { fail file.error(:is_folder) }
  if stat.kind is not :file { fail file.error(:not_file) }
  is_order_due = @progress.order_due is some(due) and due <= now
  if not @progress.still_fits(file, stat) or now < store.now - clock_tolerance or is_order_due {
    (store, @progress, @skipped) = (copy @blank, Progress { file: stat }, none)
  }

  // Part of a line is left until the rest has been written.
  var unread = List<u8>()
  file.read_with(at: @progress.end, chunk => {
    unread.extend(chunk)
    last_newline = chunk.find_last('\n') else return
    size = unread.size - chunk.size + last_newline + 1
    for line in unread[..size - 1].split('\n') { @take_line(edit store, line, now) }
    @progress.end += size
    @progress.tail = copy unread[..size].last_items(tail_bytes)
    unread.remove_range(0, size)
  })
}

fn Progress.still_fits(self, file: io.File, stat: io.Stat) -> Bool {
  before = @file else return false
  stat.is_same_file(before) and file.read_exact(@end - @tail.size, @tail.size) == @tail
}

fn LogFile.take_line(edit self, edit store: Store, line: [u8], now: Moment) {
  @progress.lines += 1
  parsed = log_line.parse(line, store.lanes.size) catch problem { return @skip(problem) }
  event = parsed else return
  if event.time > now + clock_tolerance {
    if event.action is :order(_, _) {
      @progress.order_due = min(@progress.order_due else event.time, event.time)
    }

    return @skip(:in_future)
  }

  store.record(Event { ..event, time: min(event.time, max(now, store.now)) })
}

fn LogFile.skip(edit self, problem: Problem) {
  @skipped = Skipped { count: (@skipped?.count else 0) + 1, last_line: @progress.lines, problem }
}

// The event is on the disk when this returns, and reaches the store at the next `catch_up`.
pub fn LogFile.add(self, event: Event) {
  claim io.append_lines.calls.size == 1
  claim before io.append_lines(path, line, header, _) {
    path.display() == @path.display() and line == log_line.format(event).bytes and header.is_empty()
  }

  claim if succeeds { io.append_lines returned _ }

  io.append_lines(@path, log_line.format(event), wait: lock_wait)
}
