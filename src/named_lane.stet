// Keeps track of which lane the screen named when each key was pressed, so that `a` calls only
// that one. Every key and every frame passes through here.
//
// A key doesn't say when it was pressed, and it may wait while the advice changes. So before a
// frame names another lane, the keys that are waiting are read and set aside with the lane that
// they saw.
import screen_io { ScreenIo }
import tasks

// How long to look for keys that are waiting. A read with no time left wouldn't look at all.
const look_time = 5ms

// This is more than a terminal holds.
const max_waiting_bytes = 64 * 1024

// Keys that were read early, and the lane that was on the screen when they were pressed.
data WaitingKeys { keys: List<u8>, lane: Size? }

// Knows which lane the screen names, and which it named for each key that's still to be handled.
// Each lane is given by its position, and is none if no call is advised.
pub type LaneTracker {
  // The lane in the frame that's about to be drawn, and in the one that's on the terminal.
  next: Size? = none,
  drawn: Size? = none,
  // The lane for the keys that were read last.
  seen: Size? = none,
  set_aside: Deque<WaitingKeys> = Deque(),
}

// The view and the TrackedTerminal share one tracker through this.
pub shared port NamedLane = LaneTracker {
  name_next,
  at_key,
  is_changing,
  set_keys_aside,
  mark_drawn,
  next_keys,
}

pub fn LaneTracker.new() -> LaneTracker { LaneTracker {} }

// Takes the lane that the next frame names.
pub fn LaneTracker.name_next(edit self, lane: Size?) { @next = lane }

// The lane that was on the screen when the key that's being handled was pressed.
pub fn LaneTracker.at_key(self) -> Size? { @seen }

fn LaneTracker.is_changing(self) -> Bool { @next != @drawn }

// Takes keys that were pressed before the next frame, and holds them until the view asks for keys.
fn LaneTracker.set_keys_aside(edit self, take keys: List<u8>) {
  @set_aside.push_back(WaitingKeys { keys, lane: @drawn })
}

fn LaneTracker.mark_drawn(edit self) { @drawn = @next }

// Returns none if no keys were set aside, so that the next are the terminal's.
fn LaneTracker.next_keys(edit self, max_bytes: Size) -> List<u8>? {
  var typed = @set_aside.pop_front() else {
    @seen = @drawn
    return none
  }

  if typed.keys.size > max_bytes {
    @set_aside.push_front(WaitingKeys { keys: typed.keys.split_off(max_bytes), lane: typed.lane })
  }

  @seen = typed.lane
  typed.keys
}

// Goes between the view and the real terminal, and tells the tracker of each frame and each read.
// It relies on the view's loop to handle the keys from one read before it makes the next.
pub data TrackedTerminal {}

pub TrackedTerminal is ScreenIo {
  forward size, palette, is_full_screen, hold, release, write, wait_for_resize, suspend

  fn draw(self, text: Str) -> ScreenIo.draw {
    if NamedLane.is_changing() {
      waiting = tasks.limit_waits(look_time, () => ScreenIo.read(max_waiting_bytes))
      if waiting is :bytes(keys) { NamedLane.set_keys_aside(keys) }
    }

    outcome = ScreenIo.draw(text)
    if outcome is :done { NamedLane.mark_drawn() }
    outcome
  }

  fn read(self, max_bytes: Size) -> ScreenIo.read {
    if NamedLane.next_keys(max_bytes) is some(keys) {
      :bytes(keys)
    } else {
      ScreenIo.read(max_bytes)
    }
  }
}
