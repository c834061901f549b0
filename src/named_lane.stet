// Keeps track of which lane the screen named when each key was pressed.
//
// A key doesn't say when it was pressed, and it may wait while the advice changes. So before a
// frame names another lane, the keys that are waiting are read and set aside with the lane that
// they saw.
import screen_io { ScreenIo }
import tasks

// How long to look for keys that are waiting. A read with no time left wouldn't look at all.
const look_time = 5ms

// This is more than a terminal holds.
const max_waiting_bytes = 64 * 1024

data Typed { keys: List<u8>, lane: Size? }

// Each lane is given by its position, and is none if no call is advised.
pub type Frames {
  next: Size? = none,
  drawn: Size? = none,
  // The lane for the keys that were read last.
  seen: Size? = none,
  set_aside: Deque<Typed> = Deque(),
}

pub shared port NamedLane = Frames { name_next, at_key, is_changing, keep, mark_drawn, next_keys }

pub fn Frames.new() -> Frames { Frames {} }

// Takes the lane that the next frame names.
pub fn Frames.name_next(edit self, lane: Size?) { @next = lane }

// The lane that was on the screen when the key that's being handled was pressed.
pub fn Frames.at_key(self) -> Size? { @seen }

fn Frames.is_changing(self) -> Bool { @next != @drawn }

fn Frames.keep(edit self, take keys: List<u8>) {
  @set_aside.push_back(Typed { keys, lane: @drawn })
}

fn Frames.mark_drawn(edit self) { @drawn = @next }

// Returns none if no keys were set aside, so that the next are the terminal's.
fn Frames.next_keys(edit self, max_bytes: Size) -> List<u8>? {
  var typed = @set_aside.pop_front() else {
    @seen = @drawn
    return none
  }

  if typed.keys.size > max_bytes {
    @set_aside.push_front(Typed { keys: typed.keys.split_off(max_bytes), lane: typed.lane })
  }

  @seen = typed.lane
  typed.keys
}

// Goes between the view and the terminal. It relies on the view's loop to handle the keys from one
// read before it makes the next.
pub data Watcher {}

pub Watcher is ScreenIo {
  forward size, palette, is_full_screen, hold, release, write, wait_for_resize, suspend

  fn draw(self, text: Str) -> ScreenIo.draw {
    if NamedLane.is_changing() {
      waiting = tasks.limit_waits(look_time, () => ScreenIo.read(max_waiting_bytes))
      if waiting is :bytes(keys) { NamedLane.keep(keys) }
    }

    outcome = ScreenIo.draw(text)
    if outcome is :done { NamedLane.mark_drawn() }
    outcome
  }

  fn read(self, max_bytes: Size) -> ScreenIo.read {
    if NamedLane.next_keys(max_bytes) is some(keys) {
      :bytes(keys)
    } else {
      ScreenIo.read(max_bytes)
    }
  }
}
