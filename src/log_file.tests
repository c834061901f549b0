import sim
import system { FakeDisk }
import ./history { HeadCount, Waiting }
import ./lane { Order }
import ./store { Action, People }
import ./helpers/stores { noon }

with Fs, Disk, FileInfo, FileControl = FakeDisk.new()

type Follower { log: LogFile, store: Store }

fn Follower.new() -> Follower {
  blank = Store.new(4, 60, Moment.epoch())
  Follower { log: LogFile { path: "log", blank }, store: blank }
}

// Returns the people who have come in.
fn Follower.read(edit self, now: Moment = noon) -> Int {
  @log.catch_up(edit @store, now)
  @store.past.minutes.sum(minute => minute.entered)
}

fn entry(people: Int) -> Text { "2027-03-01T11:59:00Z enter {people}\n" }

test "each line counts once, wherever the writer pauses" {
  whole = entry(1) + entry(20) + entry(300)
  pause = each(0..=whole.size)
  var follower = Follower.new()
  Fs.write_file("log", whole[..pause])
  expect follower.read() == [0, 1, 21, 321][whole[..pause].count("\n")]
  Fs.write_file("log", whole)
  expect follower.read() == 321 and follower.read() == 321 and follower.log.skipped is none
}

test "a log that's longer than one read is counted in full" {
  Fs.write_file("log", entry(1).repeat(20_000))
  var follower = Follower.new()
  expect follower.read() == 20_000
}

test "a log that's replaced, cut or written over is read afresh" {
  Fs.write_file("log", entry(1) + entry(2))
  var follower = Follower.new()
  expect follower.read() == 3
  io.save("log", entry(1) + entry(2) + entry(4))
  expect follower.read() == 7
  Fs.write_file("log", entry(1))
  expect follower.read() == 1
  Fs.write_file("log", entry(5) + entry(5))
  expect follower.read() == 10
}

test "bad lines are skipped and reported, and the rest still count" {
  Fs.write_file("log", "junk\n" + entry(1) + "2099-01-01T00:00:00Z enter 50\n" + entry(2))
  var follower = Follower.new()
  expect follower.read() == 3 and follower.store.now == noon
  expect follower.log.skipped == Skipped { count: 2, last_line: 3, problem: :in_future }
}

test "a sensor whose clock is a little fast doesn't hurry a cashier's walk" {
  Fs.write_file("log", "2027-03-01T11:59:30Z lane 1 call 60s\n2027-03-01T12:00:59Z enter\n")
  var follower = Follower.new()
  expect follower.read() == 1 and follower.store.lanes[0].status(follower.store.now) is :walking
}

test "the store's clock follows one that's set back" {
  Fs.write_file("log", entry(1))
  var follower = Follower.new()
  expect follower.read(noon + 5h) == 0
  expect follower.read(noon) == 1 and follower.store.now == noon
}

test "a restart while the clock is behind loses no order, once the clock is put right" {
  Fs.write_file(
    "log",
    entry(1) + "2027-03-01T11:50:00Z lane 1 open\n2027-03-01T11:59:30Z lane 2 call 60s\n",
  )
  var follower = Follower.new()
  expect follower.read(noon - 1h) == 0 and follower.store.open_lanes() == 0
  if each(false, true) {
    expect follower.read(noon - 5m) == 0 and follower.store.open_lanes() == 1
  }

  expect follower.read(noon) == 1 and follower.log.skipped is none
  expect follower.store.lanes[..2].map(lane => lane.duty)
    == [:staffed(noon - 10m), :staffed(noon + 30s)]
}

test "a restart while the clock is behind loses no shopper, once the clock is put right" {
  Fs.write_file("log", "2027-03-01T11:50:00Z enter 1\n" + entry(60))
  var follower = Follower.new()
  expect follower.read(noon - 5m) == 1
  expect follower.read(noon) == 61 and follower.log.skipped is none
}

test "a head count that's ahead of the clock is held until the clock reaches it" {
  Fs.write_file("log", "2027-03-01T12:05:00Z 28 waiting\n")
  var follower = Follower.new()
  for minute in 0..5 {
    _ = follower.read(noon + 1m * minute)
    expect follower.store.past.head_counts().is_empty()
  }

  _ = follower.read(noon + 5m)
  expect follower.store.past.head_counts() == [HeadCount { time: noon + 5m, waiting: 28 }]
  expect follower.log.skipped is none
}

test "a sensor whose clock is far ahead doesn't have the log read again" {
  Fs.write_file("log", "2027-03-01T12:05:00Z enter\n")
  var follower = Follower.new()
  for minute in 0..=10 { expect follower.read(noon + 1m * minute) == 0 }
}

test "a folder isn't a log" {
  io.make_folders("log")
  var follower = Follower.new()
  expect follower.read() fails io.Error { reason: :is_folder, .. }
}

test "time goes on while the log is missing" {
  Fs.write_file("log", entry(1))
  var follower = Follower.new()
  _ = follower.read()
  io.rename("log", "away")
  expect follower.read(noon + 1m) fails io.Error { reason: :missing, .. }
  expect follower.store.now == noon + 1m
  io.rename("away", "log")
  expect follower.read(noon + 2m) == 1
}

test "an order that's added survives a power cut, even after half a line" {
  io.save("log", "2027-03-01T11:59:00Z lane 1 call 18")
  Follower.new().log.add(Event { time: noon, action: :order(2, :call(180)) })
  Disk.restart(each(0..9))

  var restarted = Follower.new()
  _ = restarted.read()
  expect restarted.store.lanes.map(lane => lane.duty)
    == [:closed, :closed, :staffed(noon + 3m), :closed]
}

test "whatever fails, an order that was accepted is kept, and no count is repeated" {
  io.save("log", entry(7))
  var accepted = List<Int>()
  simulate(() => {
    var follower = Follower.new()
    for at in 0..4 {
      _ = follower.read() catch _ { continue }
      follower.log.add(Event { time: noon, action: :order(at, :call(180)) }) catch _ { continue }
      accepted.push(at)
    }

    expect follower.store.past.minutes.sum(minute => minute.entered) is 0 | 7
  })

  Disk.restart(Sim.below(9))
  var restarted = Follower.new()
  expect restarted.read() == 7
  expect accepted.all(at => restarted.store.lanes[at].duty == :staffed(noon + 3m))
}

type Lane = Int where 0 <= it < 4

type Step =
  | enter(People)
  | sale(Lane, Seconds?)
  | order(Lane, Order)
  | head_count(Waiting)
  | comment
  | junk
  | wait(u8)
  | read

type Steps = List<Step> where it.size <= 40

// What the step adds to the log at this time.
fn Step.text(self, time: Moment) -> Text {
  action: Action = match self {
    :enter(people) => :enter(people)
    :sale(at, took) => :sale(at, took)
    :order(at, order) => :order(at, order)
    :head_count(waiting) => :head_count(waiting)
    :comment => return "# enter 5\n\n"
    :junk => return "enter 5\n"
    :wait(_) | :read => return ""
  }

  log_line.format(Event { time, action })
}

test "a restart finds the lanes and counts that a screen has been following" (steps: Steps) {
  var text = "", now = noon, people = 0, follower = Follower.new()
  for step in steps + [:read] {
    text.add(step.text(now))
    if step is :enter(entering) { people += entering }
    if step is :wait(seconds) { now += 1s * seconds }
    if step is :read {
      Fs.write_file("log", text)
      expect follower.read(now) == people
    }
  }

  (log, restarted) = open("log", 4, 60, now)
  expect restarted.lanes == follower.store.lanes and restarted.past == follower.store.past
  expect restarted.study_plan == follower.store.study_plan
  expect log.skipped == follower.log.skipped
  expect (log.skipped?.count else 0) == steps.count(step => step is :junk)
}

type Lag = Int where 61 <= it <= 3600

// The people, the sales and the lanes that have a cashier.
fn totals(store: Store) -> (Int, Int, List<Bool>) {
  minutes = store.past.minutes
  staffed = store.lanes.map(lane => lane.duty is :staffed(_))
  (minutes.sum(minute => minute.entered), minutes.sum(minute => minute.sales), staffed)
}

test "once a clock that was behind is put right, nothing in the log is missing" (
  steps: Steps,
  lag: Lag,
  is_log_away: Bool,
) {
  var text = "", now = noon, follower = Follower.new()
  for step in steps + [:read] {
    if step is not :comment | :junk { text.add(step.text(now)) }
    if step is :wait(seconds) { now += 1s * seconds }
    if step is :read {
      Fs.write_file("log", text)
      _ = follower.read(now - 1s * lag)
    }
  }

  if is_log_away {
    io.rename("log", "away")
    expect follower.read(now) fails io.Error { reason: :missing, .. }
    io.rename("away", "log")
  }

  _ = follower.read(now)
  expect totals(follower.store) == totals(open("log", 4, 60, now).1)
  expect follower.log.skipped is none
}

test "a line that's longer than one read is skipped once, and those around it count" {
  Fs.write_file("log", entry(1) + "x".repeat(3 * chunk_bytes) + "\n" + entry(2))
  var follower = Follower.new()
  expect follower.read() == 3
  expect follower.log.skipped == Skipped { count: 1, last_line: 2, problem: :bad_time }
}

// How far a screen's clock is ahead of the slowest.
type Lead = Int where 0 <= it <= 60
type Screen = Int where 0 <= it < 3

// A head count, the screen that it's given on, and the half seconds until the next.
type Counts = List<(Waiting, Screen, u8)> where it.size <= 8

test "the head count that was given last is the latest on every screen, and after any restart" (
  leads: [Lead; 3],
  counts: Counts,
) {
  var text = "", now = noon, screens = List.filled(3, Follower.new())
  for (waiting, giver, gap) in counts {
    text.add(log_line.format(Event { time: now + 1s * leads[giver], action: :head_count(waiting) }))
    Fs.write_file("log", text)
    for later in [0, gap / 4, gap / 2] {
      for at, edit screen in screens {
        clock = now + 1s * (leads[at] + later)
        _ = screen.read(clock)
        expect screen.store.past.head_counts().last()?.waiting == waiting
        expect open("log", 4, 60, clock).1.past.head_counts().last()?.waiting == waiting
      }
    }

    now += 1s * (gap / 2)
  }
}
