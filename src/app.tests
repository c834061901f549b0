import io
import sim
import system { FakeDisk }
import time
import ./log_line

with Fs, Disk, FileInfo, FileControl = FakeDisk.new()

// Starts on the log, with three lanes.
fn started() -> App {
  (log, store) = log_file.open("log", 3, 60, Clock.now())
  App.new(:log(log), store, Policy { target: 180, walk: 120 })
}

test "whatever fails, a call is either refused or said to be saved, and then outlasts a power cut" {
  io.save("log", "{time.format(Clock.now())} enter 7\n")
  var app = started(), accepted = List<Int>()

  // A clock that jumps looks just like time passing, which makes the store forget its counts.
  simulate(except: [:clock_jump], () => {
    for at in 0..3 {
      app.selected = at
      pressed = Clock.now()
      app.give(:call(120))
      if app.notice.starts_with("Not done") { continue }

      // A disk that hangs can take longer than the walk.
      has_arrived = app.notice == "Lane {at + 1} is open." and Clock.now() - pressed >= 120s
      is_called = has_arrived or app.notice.starts_with("Lane {at + 1} is called")
      expect if app.read_failure is none { is_called } else { app.notice.starts_with("Saved") }
      accepted.push(at)
    }
  })

  Disk.restart(Sim.below(9))
  store = started().store
  expect store.past.minutes.sum(minute => minute.entered) == 7
  expect accepted.all(at => store.lanes[at].duty is :staffed(_))
}

test "whatever fails, a head count is either refused or shown, and then outlasts a power cut" {
  io.save("log", "{time.format(Clock.now())} lane 1 open\n")
  var app = started(), accepted = List<Int>()

  // A clock that jumps looks just like time passing, which makes the store forget its counts.
  simulate(except: [:clock_jump], () => {
    for waiting in 1..=3 {
      app.give_head_count(waiting)
      if app.notice.starts_with("Not done") { continue }
      is_shown = app.report.forecast.line == waiting * 1000
      expect if app.read_failure is none { is_shown } else { app.notice.starts_with("Saved") }
      accepted.push(waiting)
    }
  })

  Disk.restart(Sim.below(9))
  events = io.read_text("log").lines().filter_map(line => log_line.event_on(line, 3))
  saved = events.filter_map(event => if event.action is :head_count(n) { Int(n) } else { none })
  expect accepted.all(waiting => saved.has(waiting))

  // A restart takes in every one, though each may have been replaced by the next.
  store = started().store
  expect store.interventions == events.size
    and store.past.head_counts().last()?.waiting == saved.last()
}
