// Follows the file that the door, the registers and the supervisor's screens all add lines to.
//
// The store is only ever changed by reading this file, so a restart finds it as it was left.
import io
import ./log_line { Problem }
import ./store { Event, LaneCount, Store }
import ./units { Seconds }

// Clocks may disagree by this much. A line that's no further ahead is taken to have happened now.
const clock_tolerance = 1m

// So much of what was last read is kept, to notice a file that has been written over.
const tail_bytes = 256

const chunk_bytes = 64 * 1024

// The screen is frozen while it waits for another to finish adding an order.
const lock_wait = 2s

pub data Skipped { count: Int, last_line: Int, problem: Problem }

data Progress {
  file: io.Stat? = none,
  // The offset after the last whole line that was read, and what came before it.
  end: Size = 0,
  tail: List<u8> = [],
  lines: Int = 0,
  // The time of the earliest line that was skipped for being in the future.
  first_ahead: Moment? = none,
  // When to read the log again for such a line. A sensor whose clock is fast would have it read all
  // the time, so this is set only for an order or a head count, or once it's this clock that was
  // seen to be behind.
  due: Moment? = none,
}

pub type LogFile {
  path: Path,
  // The store as it is before the first line.
  blank: Store,
  progress: Progress = Progress {},
  pub readonly skipped: Skipped? = none,
}

// Reads the log from its first line, as at a restart. Returns it, and the store that it describes.
pub fn open(path: Path, lanes: LaneCount, sale_time: Seconds, now: Moment) -> (LogFile, Store) {
  claim never uses files except [files.read]
  claim every contents: List<u8> {
    if succeeds and io.holds(path.display(), contents) {
      result.1.events == events_in(contents, lanes, now, max(now, Moment.epoch()))
    }
  }

  var store = Store.new(lanes, sale_time, Moment.epoch())
  var log = LogFile { path, blank: store }
  log.catch_up(edit store, now)
  prove every contents: List<u8> {
    if io.holds(path.display(), contents) {
      store.events == events_in(contents, lanes, now, max(now, Moment.epoch()))
    }
  } by {
    if io.holds(path.display(), contents) {
      events_join(
        contents[0..log.progress.end],
        contents[log.progress.end..],
        lanes,
        now,
        max(now, Moment.epoch()),
      )
    }
  }

  (log, store)
}

// What the store is to be told of a log's whole lines, when they're read at `now`: the event on
// each, once and in order, unless it's too far ahead. None is dated after `latest`.
pub spec fn events_in(log: [u8], lanes: Int, now: Moment, latest: Moment) -> [Event] {
  decreases log.size

  end = log.find('\n') else return []
  events_on(log[..end], lanes, now, latest) + events_in(log[end + 1..], lanes, now, latest)
}

spec fn events_on(line: [u8], lanes: Int, now: Moment, latest: Moment) -> [Event] {
  // The parser can't be given these, and nor could it be in a real run.
  if line.size > 1 << 48 or not 1 <= lanes <= 999 { return [] }
  event = log_line.event_on(line, lanes) else return []
  if event.time > now + 1m { [] } else { [Event { ..event, time: min(event.time, latest) }] }
}

spec fn is_whole_lines(bytes: [u8]) -> Bool { bytes.size == 0 or bytes[bytes.size - 1] == '\n' }

// Whether the store has had the `earlier` events, and then just those between these two offsets.
pub spec fn has_read(
  store: Store,
  earlier: [Event],
  log: [u8],
  from: Int,
  to: Int,
  now: Moment,
) -> Bool {
  0 <= from <= to <= log.size
    and is_whole_lines(log[from..to])
    and store.events
      == earlier + events_in(log[from..to], store.lanes.size, now, max(now, store.now))
}

// Records the lines that are new, and brings the store's clock up to `now` even if that fails. If
// the file was replaced, the clock was set back or a skipped line is due, the store is rebuilt
// from the first line.
pub fn LogFile.catch_up(edit self, edit store: Store, now: Moment) {
  claim store.now == max(now, old store.now) or store.now == max(now, @blank.now)
  claim store.lanes.size == old store.lanes.size or store.lanes.size == @blank.lanes.size
  claim never uses files except [files.read]

  // Even if it fails partway, it has either carried on from where it was or started from nothing.
  // So no line counts twice, and none is passed over.
  claim every contents: List<u8> {
    if io.holds(@path.display(), contents) {
      (fails and store.events == old store.events and @progress.end == old @progress.end)
        or has_read(store, old store.events, contents, old @progress.end, @progress.end, now)
        or has_read(store, @blank.events, contents, 0, @progress.end, now)
    }
  }

  // If it succeeds, it has left no whole line unread.
  claim every contents: List<u8> {
    if succeeds and io.holds(@path.display(), contents) {
      @progress.end <= contents.size and not contents[@progress.end..].has('\n')
    }
  }

  if now > store.now + clock_tolerance { @progress.due = @progress.first_ahead }
  @read_new_lines(edit store, now) catch e {
    store.advance(now)
    fail e
  }

  store.advance(now)
}

fn LogFile.read_new_lines(edit self, edit store: Store, now: Moment) {
  claim max(now, store.now) == max(now, old store.now)
    or max(now, store.now) == max(now, @blank.now)
  claim store.lanes.size == old store.lanes.size or store.lanes.size == @blank.lanes.size
  claim never uses files except [files.read]
  claim every contents: List<u8> {
    if io.holds(@path.display(), contents) {
      (fails and store.events == old store.events and @progress.end == old @progress.end)
        or has_read(store, old store.events, contents, old @progress.end, @progress.end, now)
        or has_read(store, @blank.events, contents, 0, @progress.end, now)
    }
  }

  claim every contents: List<u8> {
    if succeeds and io.holds(@path.display(), contents) {
      @progress.end <= contents.size and not contents[@progress.end..].has('\n')
    }
  }

  file = io.open(@path)
  stat = file.stat()
  if stat.kind is :folder { fail file.error(:is_folder) }
  if stat.kind is not :file { fail file.error(:not_file) }
  size = file.size()
  is_line_due = @progress.due is some(due) and due <= now
  if size < @progress.end
      or not @progress.still_fits(file, stat)
      or now < store.now - clock_tolerance
      or is_line_due {
    (store, @progress, @skipped) = (copy @blank, Progress { file: stat }, none)
  }

  // Part of a line is left until the rest has been written.
  spec (first, earlier) = (@progress.end, store.events)
  var unread = List<u8>(), buffer = List.filled(min(size - @progress.end, chunk_bytes), u8(0))
  while @progress.end + unread.size < size {
    invariant first <= @progress.end and not unread.has('\n') and file.name == @path.display()
    invariant every contents: List<u8> {
      if io.holds(file.name, contents) {
        contents.size == size
          and @progress.end + unread.size <= size
          and unread == contents[@progress.end..@progress.end + unread.size]
          and has_read(store, earlier, contents, first, @progress.end, now)
      }
    }

    chunk = buffer[..file.read_at(@progress.end + unread.size, edit buffer)]
    if chunk.is_empty() { fail file.error(:changed) }
    unread.extend(chunk)
    last_newline = chunk.find_last('\n') else continue
    whole = unread.size - chunk.size + last_newline + 1
    spec from = @progress.end
    @take_lines(edit store, unread[..whole], now)
    prove every contents: List<u8> {
      if io.holds(file.name, contents) {
        has_read(store, earlier, contents, first, from + whole, now)
      }
    } by {
      if io.holds(file.name, contents) {
        prove contents[first..from + whole] == contents[first..from] + unread[..whole]
        events_join(
          contents[first..from],
          unread[..whole],
          store.lanes.size,
          now,
          max(now, store.now),
        )
      }
    }

    @progress.end += whole
    @progress.tail = copy unread[..whole].last_items(tail_bytes)
    unread.remove_range(0, whole)
  }
}

fn Progress.still_fits(self, file: io.File, stat: io.Stat) -> Bool {
  before = @file else return false
  stat.is_same_file(before) and file.read_exact(@end - @tail.size, @tail.size) == @tail
}

fn LogFile.take_lines(edit self, edit store: Store, lines: [u8], now: Moment) {
  claim store.lanes.size == old store.lanes.size and max(now, store.now) == max(now, old store.now)
  claim store.events
    == old store.events + events_in(lines, store.lanes.size, now, max(now, store.now))

  var at = 0
  while lines[at..].find('\n') is some(size) {
    invariant store.events + events_in(lines[at..], store.lanes.size, now, max(now, store.now))
      == old store.events + events_in(lines, store.lanes.size, now, max(now, store.now))

    @take_line(edit store, lines[at..at + size], now)
    at += size + 1
  }
}

fn LogFile.take_line(edit self, edit store: Store, line: [u8], now: Moment) {
  claim store.lanes.size == old store.lanes.size and max(now, store.now) == max(now, old store.now)
  claim store.events
    == old store.events + events_on(line, store.lanes.size, now, max(now, store.now))

  @progress.lines += 1
  parsed = log_line.parse(line, store.lanes.size) catch problem { return @skip(problem) }
  event = parsed else return
  if event.time > now + clock_tolerance {
    @progress.first_ahead = min(@progress.first_ahead else event.time, event.time)
    if event.action is :order(_, _) | :head_count(_) {
      @progress.due = min(@progress.due else event.time, event.time)
    }

    return @skip(:in_future)
  }

  store.record(Event { ..event, time: min(event.time, max(now, store.now)) })
}

fn LogFile.skip(edit self, problem: Problem) {
  @skipped = Skipped { count: (@skipped?.count else 0) + 1, last_line: @progress.lines, problem }
}

// The event is on the disk when this returns, and reaches the store at the next `catch_up`.
pub fn LogFile.add(self, event: Event) {
  claim io.append_lines.calls.size == 1
  claim before io.append_lines(path, line, header, _) {
    path.display() == @path.display() and line == log_line.format(event).bytes and header.is_empty()
  }

  claim if succeeds { io.append_lines returned _ }

  io.append_lines(@path, log_line.format(event), wait: lock_wait)
}

// It makes no difference how a log's lines are shared out between reads.
pub proof fn events_join(first: [u8], rest: [u8], lanes: Int, now: Moment, latest: Moment) {
  require is_whole_lines(first)
  claim events_in(first + rest, lanes, now, latest)
    == events_in(first, lanes, now, latest) + events_in(rest, lanes, now, latest)
  decreases first.size

  if first.find('\n') is some(end) { events_join(first[end + 1..], rest, lanes, now, latest) }
}

// A restart finds a saved order or head count, once and in its place, whatever else the log holds.
pub proof fn a_restart_finds_what_was_saved(
  before: [u8],
  event: Event,
  after: [u8],
  lanes: LaneCount,
  now: Moment,
) {
  require event.action is :head_count(_) or (event.action is :order(at, _) and at < lanes)
  require is_whole_lines(before)
  require Moment.epoch() <= event.time <= now and now.seconds() < 253_402_300_800
  claim events_in(before + log_line.format(event).bytes + after, lanes, now, now)
    == events_in(before, lanes, now, now) + [event] + events_in(after, lanes, now, now)

  line = log_line.format(event).bytes
  if event.action is :head_count(_) {
    log_line.a_head_count_reads_back(event, lanes)
  } else {
    log_line.an_order_reads_back(event, lanes)
  }

  // The log is taken apart on both sides of that line.
  events_join(before, line, lanes, now, now)
  events_join(before + line, after, lanes, now, now)
}
