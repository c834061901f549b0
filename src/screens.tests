// These tests run whole copies of the program on one simulated machine, where they share a log.
import time
import extra/tui
import server/scenarios {
  HostProcess, becomes_true, power_loss, read_file, remove_file, run_command, set_disk_fault,
  start_command, wait, write_file,
}
import ./main
import ./helpers/stores { noon }
import ./helpers/logs {
  Log, busy_hour, calm_lanes, calm_store, door, lanes_open, open_until, sales, sales_in_turn,
}

fn start_screen(arguments: Str = "store.log") -> HostProcess {
  screen = start_command(arguments, has_terminal: true)
  expect shows(screen, "lanes open")
  screen
}

fn text_on(screen: HostProcess) -> Text {
  var pane = tui.Pane.new(80, 24, 0)
  _ = pane.push(screen.terminal_output().bytes)
  pane.frame(0).text()
}

fn shows(screen: HostProcess, text: Str) -> Bool {
  becomes_true(2s, () => text_on(screen).contains(text))
}

fn write_log(actions: [Str]) {
  now = time.format(Clock.now())
  write_file("store.log", actions.map(action => "{now} {action}\n").join(""))
}

// Starts a screen for four lanes, so long after noon. The log's times are given from noon too.
fn screen_at(after_noon: Duration, log: Log) -> Text {
  screen_reading(after_noon, log.sorted_by(line => line.0))
}

// The same, with the lines in the order given.
fn screen_reading(after_noon: Duration, log: Log) -> Text {
  text_on(start_reading(after_noon, log))
}

fn start_reading(after_noon: Duration, log: Log, options: Str = "") -> HostProcess {
  write_file("store.log", log.map(((at, action)) => line_at(at, action)).join(""))
  wait_until(after_noon)
  start_screen("store.log --lanes 4 {options}")
}

fn line_at(after_noon: Duration, action: Str) -> Text {
  "{time.format(noon + after_noon)} {action}\n"
}

fn add_line(after_noon: Duration, action: Str) {
  log = read_file("store.log") else panic("it's there")
  write_file("store.log", log + line_at(after_noon, action))
}

// A wait is rounded down to whole milliseconds.
fn wait_until(after_noon: Duration) { wait(noon + after_noon - Clock.now() + 1ms) }

fn after_busy_hour(entering: Int, seconds_apart: Int) -> Text {
  screen_at(80m, busy_hour(entering, seconds_apart))
}

// Returns the screen at 13:00, after a slow hour in which only some of the open lanes sold
// anything.
fn after_quiet_hour(open: Int, selling: [Int]) -> Text {
  var log = lanes_open(open) + sales(selling, took: 60, seconds_apart: 300, until: 59m, from: 19m)
  for minute in 0..=55 by 5 { log.push((1m * minute, "enter")) }
  screen_at(60m, log)
}

// What each open lane shows below its status.
fn lane_details(screen: Str) -> Text { screen.lines()[22].words().list().join(" ") }

// The last row of the banner, beside the badge.
fn doubt_on(screen: Str) -> Text { screen.lines()[3].trim() }

test "lanes that pause between sales are slower, and their line is seen" with scenarios {
  scenarios.run(main.main, autostart: false, () => {
    screen = after_busy_hour(entering: 2, seconds_apart: 105)
    expect screen.contains("CALL NOW") and screen.contains("Call a cashier to lane 4 now")
    expect [12, 13, 14, 15].any(line => screen.contains("→ 40 shopping → {line} in line"))
    expect lane_details(screen) == "102s 102s 102s"
  })
}

test "a cashier who is over a minute late doesn't make the line vanish" with scenarios {
  scenarios.run(main.main, autostart: false, () => {
    // The cashier is due at 13:17, and begins the first sale at 13:18:05.
    help: Log = [(74m, "lane 4 call 180s"), (79m + 25s, "lane 4 sale 80s")]
    screen = screen_at(80m, busy_hour(entering: 2, seconds_apart: 105) + help)
    expect [11, 12, 13, 14].any(line => screen.contains("→ {line} in line"))
    expect screen.contains("Waits are over the 3m target")
  })
}

test "one long sale doesn't make the line vanish" with scenarios {
  scenarios.run(main.main, autostart: false, () => {
    screen = screen_at(80m, [
      (0s, "enter 10"),
      (70m, "lane 1 open"),
      (71m + 20s, "lane 1 sale 80s"),
      (79m + 20s, "lane 1 sale 480s"),
    ])

    expect screen.contains("→ 8 in line") and screen.contains("CALL NOW")
  })
}

test "sales that are reported late don't make the line vanish" with scenarios {
  scenarios.run(main.main, autostart: false, () => {
    // Seven minutes of sales reach the log last, or else just one of each lane's does.
    (from, until) = each((73m, 80m), (75m, 77m))
    log = busy_hour(entering: 2, seconds_apart: 105)
      .sorted_by(((at, action)) => { (from < at < until and action.contains("sale"), at) })

    screen = screen_reading(80m, log)
    expect [12, 13, 14, 15].any(line => screen.contains("→ {line} in line"))
    expect screen.contains("CALL NOW")
  })
}

test "the line grows when two of three cashiers have gone" with scenarios {
  scenarios.run(main.main, autostart: false, () => {
    (minute, line) = each((66, 9), (80, 28))
    log = open_until(minute, entering: 2)
      + sales([1], took: 80, seconds_apart: 90, until: 1m * minute)
      + sales([2, 3], took: 80, seconds_apart: 90, until: 59m)

    screen = screen_at(1m * minute, log)
    expect screen.contains("CALL NOW") and screen.contains("Call a cashier to lane 4 now")
    expect screen.contains("→ {line} in line")
    expect screen.contains("Lane 2 is idle, so check its cashier")
  })
}

test "the line grows when the registers stop reporting in a rush" with scenarios {
  scenarios.run(main.main, autostart: false, () => {
    (minute, line, doubt) =
      each((77, 27, ""), (81, 35, "The registers are silent: no closing advice."))
    log = open_until(minute, entering: 2)
      + sales([1, 2, 3], took: 80, seconds_apart: 105, until: 69m)
    screen = screen_at(1m * minute, log)
    expect screen.contains("CALL NOW") and screen.contains("Call a cashier to lane 4 now")
    expect screen.contains("→ {line} in line") and doubt_on(screen) == doubt
  })
}

test "the sales that were missing come off the line once they're reported" with scenarios {
  scenarios.run(main.main, autostart: false, () => {
    log = open_until(77, entering: 2) + sales([1, 2, 3], took: 80, seconds_apart: 105, until: 76m)
    as_reported = log.sorted_by(((at, action)) => {
      if at > 69m and action.contains("sale") { 77m - 1s } else { at }
    })

    screen = screen_reading(77m, as_reported)
    expect screen.contains("CALL NOW") and screen.contains("→ 15 in line")
  })
}

test "lanes that never pause show the length of their sales" with scenarios {
  scenarios.run(main.main, autostart: false, () => {
    expect lane_details(after_busy_hour(entering: 2, seconds_apart: 80)) == "80s 80s 80s"
  })
}

test "a pause of exactly a minute is part of serving a shopper" with scenarios {
  scenarios.run(main.main, autostart: false, () => {
    screen = after_busy_hour(entering: 1, seconds_apart: 140)
    expect lane_details(screen) == "125s 125s 125s" and not screen.contains("can close")
  })
}

test "a pause of over a minute means that nobody was waiting" with scenarios {
  scenarios.run(main.main, autostart: false, () => {
    screen = after_busy_hour(entering: 1, seconds_apart: 141)
    expect lane_details(screen) == "82s 82s 82s" and screen.contains("Lane 3 can close")
  })
}

test "the idle lane is the one to close, even if it's the lowest" with scenarios {
  scenarios.run(main.main, autostart: false, () => {
    screen = after_quiet_hour(open: 2, selling: [2])
    expect lane_details(screen) == "idle 78s" and screen.contains("Lane 1 can close")
  })
}

test "of several idle lanes, the highest closes first" with scenarios {
  scenarios.run(main.main, autostart: false, () => {
    screen = after_quiet_hour(open: 3, selling: [3])
    expect lane_details(screen) == "idle idle 78s" and screen.contains("Lane 2 can close")
    expect doubt_on(screen) == ""
  })
}

test "it's unsure of idle lanes that are needed, and calls for help once they close"
    with scenarios {
  scenarios.run(main.main, autostart: false, () => {
    log = open_until(40, entering: 1) + sales([1], took: 60, seconds_apart: 70, until: 40m)
    screen = start_reading(40m, log.sorted_by(line => line.0))
    expect text_on(screen).contains("UNSURE") and text_on(screen).contains("→ 2 in line")
    expect doubt_on(text_on(screen)) == "Lane 2 is idle, so check its cashier: no closing advice."

    screen.type_text("2x3x")
    expect shows(screen, "CALL NOW") and shows(screen, "Call a cashier to lane 4 now")
    expect doubt_on(text_on(screen)) == ""
  })
}

test "with no idle lane, the highest closes" with scenarios {
  scenarios.run(main.main, autostart: false, () => {
    screen = after_quiet_hour(open: 2, selling: [1, 2])
    expect lane_details(screen) == "78s 78s" and screen.contains("Lane 2 can close")
  })
}

test "a wait that's over the target until a cashier arrives is shown, and isn't steady"
    with scenarios {
  scenarios.run(main.main, autostart: false, () => {
    // A few shoppers are waiting, and no lane is open for another 30 seconds.
    screen = screen_at(60m, [(0s, "enter 2"), (59m, "lane 1 call 90s")])
    expect screen.contains("2 in line") and screen.contains("HOLD ON")
    expect screen.contains("no lane is open")
  })
}

// Returns the log up to this minute of a store whose 30 shoppers had all paid by 12:50.
fn closing_up(last_minute: Int) -> Log {
  orders: Log = [(0s, "lane 1 open"), (55m, "lane 1 close")]
  log = orders
    + door(0, 29, entering: 1)
    + door(30, last_minute, entering: 0)
    + sales([1], took: 60, seconds_apart: 60, until: 50m, from: 21m)
  log.sorted_by(line => line.0)
}

test "a shut store shows no line or wait, and calls nobody" with scenarios {
  scenarios.run(main.main, autostart: false, () => {
    minute = each(56, 120)
    screen = start_reading(1m * minute, closing_up(minute))
    text = text_on(screen)
    expect text.contains("SHUT") and text.contains("No lane is open, and nobody is coming in")
    expect not text.contains("in line") and not text.lower_ascii().contains("wait")
    expect text.lines()[19].contains("0 of 4 lanes open")

    log = read_file("store.log")
    screen.type_text("a")
    expect shows(screen, "No call is advised") and read_file("store.log") == log
  })
}

test "a shut store still shows its doubts and bad lines" with scenarios {
  scenarios.run(main.main, autostart: false, () => {
    screen = screen_at(11m, [(0s, "enter 0"), (0s, "lane 9 open")])
    expect screen.contains("SHUT") and screen.contains("1 bad line skipped")
    expect doubt_on(screen) == "The door counter is silent: no closing advice."
  })
}

test "calling or opening a lane brings the usual screen back" with scenarios {
  scenarios.run(main.main, autostart: false, () => {
    screen = start_reading(2h, closing_up(120))
    expect shows(screen, "SHUT")
    screen.type_text(each("c", "o"))
    expect shows(screen, "→ 4 in line") and shows(screen, "Projected wait")
    expect not text_on(screen).contains("SHUT")
  })
}

test "someone who comes in brings the warning back for 15 minutes" with scenarios {
  scenarios.run(main.main, autostart: false, () => {
    (minute, badge, headline) = each(
      (134, "CALL NOW", "Call a cashier to lane 1 now"),
      (135, "SHUT", "No lane is open, and nobody is coming in"),
    )

    var log = closing_up(minute)
    log.push((2h, "enter"))
    screen = screen_at(1m * minute, log)
    expect screen.contains(badge) and screen.contains(headline)
  })
}

// Lane 1 is open and sells nothing, and 20 people come in at noon.
fn twenty_shoppers(last_minute: Int) -> Log {
  lanes_open(1) + door(0, 0, entering: 20) + door(1, last_minute, entering: 0)
}

test "a head count that's typed is saved, and outlasts a power cut" with scenarios {
  scenarios.run(main.main, autostart: false, () => {
    screen = start_reading(10m + 10s, twenty_shoppers(10))
    log = read_file("store.log") else panic("it was written")
    expect shows(screen, "→ 16 shopping → 4 in line")

    (keys, waiting, shopping) = each(("n1x7\x7f5\r", 15, 5), ("n25\r", 25, 0))
    screen.type_text(keys)
    wanted = "→ {shopping} shopping → {waiting} in line"
    expect shows(screen, wanted) and shows(screen, "1 of 4 lanes open")

    added = (read_file("store.log") else "").trim_prefix(log).words().map(word => Text(word))
    expect added[0].starts_with("2027-03-01T12:10:10") and added[1..] == ["{waiting}", "waiting"]

    power_loss()
    after = start_screen("store.log --lanes 4")
    expect shows(after, wanted) and shows(after, "Counted {waiting} at 12:10")
  })
}

test "a head count that's canceled or empty saves nothing" with scenarios {
  scenarios.run(main.main, autostart: false, () => {
    screen = start_reading(10m + 10s, twenty_shoppers(10))
    log = read_file("store.log")
    (keys, is_still_asking) = each(("n4\x1b", false), ("n\r", true))
    screen.type_text(keys)
    wait(1s)
    expect text_on(screen).contains("How many are waiting?") == is_still_asking
    expect read_file("store.log") == log
  })
}

test "a head count is dated at Enter, and is shown for 30 minutes" with scenarios {
  scenarios.run(main.main, autostart: false, () => {
    screen = start_reading(10m + 10s, twenty_shoppers(10))
    screen.type_text("n7")
    wait(2m)
    screen.type_text("\r")
    expect shows(screen, "Counted 7 at 12:12")
    wait(30m - 2s)
    expect text_on(screen).contains("Counted 7 at 12:12")
    wait(3s)
    expect not text_on(screen).contains("Counted")
  })
}

test "screens that give head counts at the same time agree on the last one" with scenarios {
  scenarios.run(main.main, autostart: false, () => {
    write_log(["lane 1 open", "enter 20"])
    screens = [start_screen(), start_screen(), start_screen()]
    for at, screen in screens { screen.type_text("n{at + 5}\r") }
    wait(2s)

    lines =
      (read_file("store.log") else "").lines().map(line => line.words().map(word => Text(word)))
    expect lines.size == 5
    last = lines[2..].sorted_by(words => time.parse(words[0]) else panic("it's a time"))[2][1]
    for screen in screens {
      expect shows(screen, "→ {last} in line") and shows(screen, "Counted {last} at")
    }
  })
}

test "no head count is taken while the log is missing" with scenarios {
  scenarios.run(main.main, autostart: false, () => {
    write_log(["lane 1 open"])
    screen = start_screen()
    remove_file("store.log")
    screen.type_text("n4\r")
    expect shows(screen, "Not done") and read_file("store.log") is none
  })
}

test "a head count takes people from those still shopping, unless it was a slip" with scenarios {
  scenarios.run(main.main, autostart: false, () => {
    (second, shopping) = each((10, 5), (11, 0))
    now = 11m + 1s * second
    counts: Log = [(10m + 10s, "51 waiting"), (now, "15 waiting")]
    expect screen_at(now, twenty_shoppers(11) + counts)
      .contains("→ {shopping} shopping → 15 in line")
  })
}

// Returns the log until `now` of a store whose three lanes never pause, and just keep up.
fn keeping_up(now: Duration) -> Log {
  log = open_until(now.seconds() / 60, entering: 2)
    + sales([1, 2, 3], took: 80, seconds_apart: 80, until: now)
  log.sorted_by(line => line.0)
}

test "a head count of 0 ends a call that only the margin asked for" with scenarios {
  scenarios.run(main.main, autostart: false, () => {
    now = 80m + 10s
    var log = keeping_up(now)
    if each(false, true) {
      log.push((now, "0 waiting"))
      screen = screen_at(now, log)
      expect screen.contains("STEADY") and screen.contains("→ 42 shopping → 0 in line")
    } else {
      expect screen_at(now, log).contains("CALL NOW")
    }
  })
}

test "a head count goes by its time, wherever it is in the log" with scenarios {
  scenarios.run(main.main, autostart: false, () => {
    var log = keeping_up(80m)
    log.push((70m + 10s, "12 waiting"))
    screen = if each(false, true) { screen_at(80m, log) } else { screen_reading(80m, log) }

    // Worked out in fractions, these are 35.56 and 5.46.
    expect screen.contains("→ 36 shopping → 5 in line")
  })
}

// Returns the log until `now` of a store whose second and third cashiers were away from 12:59, and
// sold again at 13:21:20 and 13:22:20.
fn cashiers_back(now: Duration) -> Log {
  open_until(now.seconds() / 60, entering: 2)
    + sales([1], took: 80, seconds_apart: 90, until: now)
    + sales([2, 3], took: 80, seconds_apart: 90, until: 59m)
    + sales([2], took: 80, seconds_apart: 90, until: now, from: 81m + 20s)
    + sales([3], took: 80, seconds_apart: 90, until: now, from: 82m + 20s)
}

test "a cashier who returns after a head count doesn't make the line vanish" with scenarios {
  scenarios.run(main.main, autostart: false, () => {
    var log = cashiers_back(85m)
    log.push((80m + 10s, "28 waiting"))
    screen = screen_at(85m, log)
    expect screen.contains("CALL NOW") and screen.contains("Call a cashier to lane 4 now")
    expect screen.contains("→ 30 in line") and screen.contains("Counted 28 at 13:20")
  })
}

test "a head count brings back those who were dropped when cashiers returned" with scenarios {
  scenarios.run(main.main, autostart: false, () => {
    now = 85m + 10s
    var log = cashiers_back(now)
    if each(false, true) {
      log.push((now, "26 waiting"))
      screen = screen_at(now, log)
      expect screen.contains("CALL NOW") and screen.contains("→ 42 shopping → 26 in line")
    } else {
      screen = screen_at(85m, cashiers_back(85m))
      expect screen.contains("STEADY") and screen.contains("→ 2 in line")
    }
  })
}

test "only a head count of 0 puts off the doubt about an idle lane" with scenarios {
  scenarios.run(main.main, autostart: false, () => {
    (waiting, now, is_doubted) =
      each((2, 40m + 10s, true), (0, 40m + 10s, false), (0, 50m, false), (0, 51m, true))

    var log = open_until(now.seconds() / 60, entering: 1)
      + sales([1], took: 60, seconds_apart: 70, until: now)
    log.push((40m + 10s, "{waiting} waiting"))
    screen = screen_at(now, log)
    expect screen.contains(if is_doubted { "UNSURE" } else { "Lane 3 can close" })
    expect screen.contains("Lane 2 is idle, so check its cashier") == is_doubted
  })
}

test "people who are counted waiting bring the warning back for 15 minutes" with scenarios {
  scenarios.run(main.main, autostart: false, () => {
    (waiting, minute, is_shut) = each((3, 60, false), (3, 74, false), (3, 75, true), (0, 60, true))
    var log = closing_up(minute)
    log.push((60m, "{waiting} waiting"))
    screen = screen_at(1m * minute, log)
    expect screen.contains(if is_shut { "SHUT" } else { "CALL NOW" })
    expect screen.contains("Call a cashier to lane 1 now") != is_shut
    expect screen.contains("Counted") != is_shut
  })
}

// A screen, and the lines that are still to reach its log, each at its own time.
type Live { screen: HostProcess, to_come: Log }

fn Live.start(after_noon: Duration, log: Log, options: Str = "") -> Live {
  lines = log.sorted_by(line => line.0)
  screen = start_reading(after_noon, lines.filter(line => line.0 <= after_noon), options)
  Live { screen, to_come: lines.filter(line => line.0 > after_noon) }
}

// Returns the first screen whose clock shows this second.
fn Live.at(edit self, after_noon: Duration) -> Text {
  while @to_come.first() is some((at, action)) and at <= after_noon {
    wait_until(at)
    add_line(at, action)
    _ = @to_come.remove(0)
  }

  wait_until(after_noon)
  clock = "{time.format(noon + after_noon)}"[11..19]
  wait(500ms)
  expect text_on(@screen).contains(clock)
  text_on(@screen)
}

// Three lanes just keep up, until a short sale at 13:20:30 shows that the line was empty.
fn near_the_target() -> Log {
  var log = open_until(82, entering: 2)
    + sales([1, 2], took: 80, seconds_apart: 80, until: 82m)
    + sales([3], took: 80, seconds_apart: 80, until: 79m)

  log.push((80m + 30s, "lane 3 sale 20s"))
  log.push((81m + 50s, "lane 3 sale 80s"))
  log
}

fn calls_lane_4(screen: Str) -> Bool {
  screen.contains("CALL NOW") and screen.contains("Call a cashier to lane 4 now")
}

// Returns a screen at 13:20:40 that's holding a call, ten seconds after the forecast dropped it.
fn holding_a_call() -> Live {
  var live = Live.start(80m + 10s, near_the_target())
  expect calls_lane_4(text_on(live.screen))
  screen = live.at(80m + 40s)
  expect calls_lane_4(screen) and screen.contains("within the 3m target")
  live
}

test "a call stays up for 60 seconds, above the latest waits" with scenarios {
  scenarios.run(main.main, autostart: false, () => {
    var live = holding_a_call()
    screen = live.at(81m + 9s)
    expect calls_lane_4(screen) and screen.contains("within the 3m target")
    expect live.at(81m + 10s).contains("STEADY")
  })
}

test "a call that's held can be accepted" with scenarios {
  scenarios.run(main.main, autostart: false, () => {
    live = holding_a_call()
    live.screen.type_text("a")
    expect shows(live.screen, "Lane 4 is called") and text_on(live.screen).contains("STEADY")
    expect (read_file("store.log") else "").ends_with(" lane 4 call 180s\n")
  })
}

test "a head count or an order from any screen ends the hold" with scenarios {
  scenarios.run(main.main, autostart: false, () => {
    live = holding_a_call()
    screens = [live.screen, start_screen("store.log --lanes 4")]
    screens[each(0, 1)].type_text(each("n0\r", "4c"))
    expect shows(live.screen, "STEADY")
  })
}

test "a head count that's canceled or an order that's refused doesn't" with scenarios {
  scenarios.run(main.main, autostart: false, () => {
    var live = holding_a_call()
    live.screen.type_text(each("n0\x1b", "1o"))
    expect calls_lane_4(live.at(81m + 9s)) and live.at(81m + 10s).contains("STEADY")
  })
}

test "a restart holds nothing from before it" with scenarios {
  scenarios.run(main.main, autostart: false, () => {
    live = holding_a_call()
    live.screen.type_text("q")
    expect live.screen.wait_for_exit(2s) == 0
    expect text_on(start_screen("store.log --lanes 4")).contains("STEADY")
  })
}

test "a call that has had its 60 seconds goes at once" with scenarios {
  scenarios.run(main.main, autostart: false, () => {
    var live = Live.start(79m + 10s, near_the_target())
    expect calls_lane_4(text_on(live.screen)) and calls_lane_4(live.at(80m + 29s))
    expect live.at(80m + 30s).contains("STEADY")
  })
}

test "STEADY and UNSURE are held as one, and follow the doubts" with scenarios {
  scenarios.run(main.main, autostart: false, () => {
    var live = Live.start(29m + 30s, open_until(31, entering: 0))
    expect text_on(live.screen).contains("UNSURE")
    for time in [30m, 30m + 29s] {
      screen = live.at(time)
      expect screen.contains("STEADY") and doubt_on(screen) == ""
    }

    expect live.at(30m + 30s).contains("Lane 3 can close")
  })
}

test "a countdown that's dropped runs on to CALL NOW, and can be accepted" with scenarios {
  scenarios.run(main.main, autostart: false, () => {
    var log = open_until(0, entering: 0)
    log.push((0s, "enter 80"))
    var live = Live.start(40s, log, "--walk 900")
    expect text_on(live.screen).contains("Call a cashier to lane 4 by 12:01")

    // The door count is taken out of the log, which is then read again.
    write_file("store.log", (read_file("store.log") else "").replace("enter 80", "enter 0"))
    screen = live.at(59s)
    expect screen.contains("lane 4 by 12:01") and screen.contains("within the 3m target")
    expect calls_lane_4(live.at(1m))
    live.screen.type_text("a")
    expect shows(live.screen, "Lane 4 is called")
  })
}

test "HOLD ON stays up for 60 seconds" with scenarios {
  scenarios.run(main.main, autostart: false, () => {
    var live = Live.start(80m + 10s, near_the_target(), "--target 300")
    expect text_on(live.screen).contains("HOLD ON")
    for second in 11..70 { expect live.at(80m + 1s * second).contains("HOLD ON") }
    expect live.at(81m + 10s).contains("STEADY")
  })
}

test "calm advice goes at once when a crowd comes in" with scenarios {
  scenarios.run(main.main, autostart: false, () => {
    (start, calm) = each((20m, "UNSURE"), (40m, "Lane 3 can close"))
    var log = open_until(41, entering: 0)
    log.push((start + 10s, "enter 200"))
    var live = Live.start(start, log)
    expect live.at(start + 9s).contains(calm)
    expect live.at(start + 10s).contains("Call a cashier to lane 4")
  })
}

test "a calls the lane that's named, though the forecast has moved to another" with scenarios {
  scenarios.run(main.main, autostart: false, () => {
    // Lane 3 is the lowest closed lane from 12:45.
    var log = open_until(46, entering: 5)
    log.push((40m, "lane 3 close"))
    var live = Live.start(44m + 50s, log)
    (time, lane) = each((45m + 49s, 4), (45m + 50s, 3))
    expect live.at(time).contains("Call a cashier to lane {lane} now")
    live.screen.type_text("a")
    expect shows(live.screen, "Lane {lane} is called")
    expect (read_file("store.log") else "").ends_with(" lane {lane} call 180s\n")
  })
}

// Returns the number that comes just before this text.
fn number_before(screen: Str, text: Str) -> Int {
  word = screen.cut_text(text).0.words().last() else ""
  word.to_int() else panic("no number comes before {text} in {screen}")
}

fn is_calling_for_28(screen: Str) -> Bool {
  screen.contains("Counted 28")
    and screen.contains("CALL NOW")
    and 27 <= number_before(screen, " in line") <= 29
}

test "a head count replaces one from a fast clock, on every screen and after a restart"
    with scenarios {
  scenarios.run(main.main, autostart: false, () => {
    var live = Live.start(0s, calm_store(2))
    other = start_screen("store.log --lanes 4")
    expect live.at(3s).contains("Lane 3 can close")
    add_line(33s, "2 waiting")
    expect live.at(12s).contains("Counted 2 at")

    wait_until(13s)
    live.screen.type_text("n28\r")
    expect is_calling_for_28(live.at(14s)) and is_calling_for_28(text_on(other))
    for restart in [15s, 75s] {
      _ = live.at(restart)
      expect is_calling_for_28(text_on(start_screen("store.log --lanes 4")))
    }
  })
}

// Returns what a screen shows when it's started on the lines that had reached the log by then.
fn glance_at(after_noon: Duration, log: Log) -> Text {
  live = Live.start(after_noon, log)
  text = text_on(live.screen)
  live.screen.type_text("q")
  expect live.screen.wait_for_exit(2s) == 0
  text
}

// The trip in minutes, and the percentage who pay.
fn habits_on(screen: Str) -> (Int, Int) {
  (number_before(screen, " min a trip"), number_before(screen, "% pay"))
}

const stuck_doubt = "The door counter may be stuck: no closing advice."

// The calm store's door counts nobody from 12:01 until this minute, when it's back.
fn door_stuck_until(minute: Int) -> Log {
  door(-12 * 60, 0, entering: 3) + door(1, minute - 1, entering: 0) + door(minute, 90, entering: 3)
}

test "a door that counts nobody while sales go on is a doubt, and teaches nothing" with scenarios {
  scenarios.run(main.main, autostart: false, () => {
    log = calm_lanes(90m) + door_stuck_until(46)
    expect doubt_on(glance_at(19m, log)) == ""

    screens = [glance_at(21m, log), glance_at(45m, log)]
    for screen in screens {
      expect screen.contains("UNSURE") and doubt_on(screen) == stuck_doubt
    }

    expect habits_on(screens[0]) == habits_on(screens[1]) and habits_on(screens[0]).0 <= 25

    expect doubt_on(glance_at(75m, log))
      == "Counting began under half an hour ago: no closing advice."
    expect doubt_on(glance_at(77m, log)) == ""
  })
}

test "a door that counts someone after the sales have stopped isn't coming back" with scenarios {
  scenarios.run(main.main, autostart: false, () => {
    log = calm_lanes(30m) + door_stuck_until(60)
    expect doubt_on(glance_at(30m, log)) == stuck_doubt
    for time in [45m, 61m] {
      screen = glance_at(time, log)
      expect not screen.contains("stuck") and not screen.contains("Counting began")
    }
  })
}

test "sales that are up to five minutes late are learned from" with scenarios {
  scenarios.run(main.main, autostart: false, () => {
    delay = each(2m, 4m, 5m, 8m)
    log = (calm_lanes(-delay) + door(-12 * 60, 0, entering: 3)).sorted_by(
      ((at, action)) => if action.contains("sale") { at + delay } else { at }
    )

    screen = screen_reading(0s, log)
    (trip, share) = habits_on(screen)
    expect (screen.contains("(learned)") and 18 <= trip <= 22 and 45 <= share <= 55)
      or (delay > 5m and screen.contains("(assumed)"))
  })
}

// Two people come in each minute from noon, and three lanes take turns to serve as many from 12:31.
fn busy_store(last_minute: Int) -> Log {
  open_until(last_minute, entering: 2)
    + sales_in_turn(took: 90, seconds_apart: 30, from: 31m + 30s, until: 1m * last_minute)
}

fn twenty_waiting(last_minute: Int) -> Log {
  List.filled_by((last_minute - 55) / 15 + 1, count => (55m + 15m * count, Text("20 waiting")))
}

test "a line is remembered for as long as sales go on" with scenarios {
  scenarios.run(main.main, autostart: false, () => {
    (counts, line) = each((twenty_waiting(660), 21), ([], 23))
    for time in [3h, 5h, 11h] {
      screen = glance_at(time, busy_store(660) + counts)
      expect screen.contains("→ 42 shopping → {line} in line") and screen.contains("CALL NOW")
    }
  })
}

test "last night's line isn't there in the morning" with scenarios {
  scenarios.run(main.main, autostart: false, () => {
    log = busy_store(300) + twenty_waiting(300) + door(301, 600, entering: 0)
    expect glance_at(10h, log).contains("→ 0 shopping → 0 in line")
  })
}

// Starts a screen for eight lanes in a rush, which names lane 2.
fn naming_lane_2() -> HostProcess {
  write_file("store.log", line_at(0s, "enter 200") + line_at(0s, "lane 1 open"))
  wait_until(10m)
  screen = start_screen()
  expect shows(screen, "Call a cashier to lane 2 ")
  screen
}

// What has been added to that screen's log, without the times.
fn added_actions() -> List<Text> {
  log = read_file("store.log") else panic("it's there")
  log.lines()[2..].map(line => Text(line.cut(' ').1 else ""))
}

test "a second a calls nobody until the screen names the next lane" with scenarios {
  scenarios.run(main.main, autostart: false, () => {
    screen = naming_lane_2()
    if each(false, true) {
      screen.type_text("aa")
    } else {
      set_disk_fault(:slow(1500ms))
      screen.type_text("a")
      wait(1s)
      expect text_on(screen).contains("Call a cashier to lane 2 ")
      screen.type_text("a")
      set_disk_fault(:ok)
    }

    expect shows(screen, "Call a cashier to lane 3 ")
    wait(2s)
    expect added_actions() == ["lane 2 call 180s"]
    screen.type_text("a")
    expect shows(screen, "Lane 3 is called")
    expect added_actions() == ["lane 2 call 180s", "lane 3 call 180s"]
  })
}

test "other keys that are pressed while the screen is frozen still act" with scenarios {
  scenarios.run(main.main, autostart: false, () => {
    screen = naming_lane_2()
    set_disk_fault(:slow(1500ms))
    screen.type_text("a")
    wait(1s)
    screen.type_text("a5cn40\r")
    wait(20s)
    expect added_actions() == ["lane 2 call 180s", "lane 5 call 180s", "40 waiting"]
  })
}

// Each of these can change which lane is named, and only `a` calls one.
table Keys   | text: Str {
  accept     | "a"
  open_next  | "2o"
  cancel     | "2x"
  count_none | "n0\r"
  count_many | "n99\r"
}

// Keys that arrive together, whether another screen has just opened lane 3, and the tenths of a
// second until the next.
data Burst { keys: List<Keys>, is_lane_opened: Bool, tenths: Tenths } where keys.size <= 4
type Tenths = Int where 1 <= it <= 20
type Bursts = List<Burst> where it.size <= 5

test "whatever is typed and however slow the disk, a calls only a lane that was named then" (
  bursts: Bursts,
  is_slow: Bool,
) with scenarios {
  set_time_limit(120s)
  scenarios.run(main.main, autostart: false, () => {
    screen = naming_lane_2()
    if is_slow { set_disk_fault(:slow(1500ms), optional: true) }
    var allowed = List<Text>()
    for burst in bursts {
      if text_on(screen).cut_text("Call a cashier to lane ").1 is some(rest) {
        for _ in 0..burst.keys.count(keys => keys is :accept) {
          allowed.push("lane {rest.cut(' ').0} call 180s")
        }
      }

      if burst.is_lane_opened and not is_slow { add_line(10m, "lane 3 open") }
      screen.type_text(burst.keys.map(keys => keys.text).join(""))
      wait(100ms * burst.tenths)
    }

    // Each call is for a later press than the one before it.
    wait(1m)
    for call in added_actions().filter(action => action.contains("call")) {
      expect allowed.has(call)
      allowed.remove_range(0, (allowed.find(call) else panic("it's there")) + 1)
    }
  })
}

test "an accepted call outlasts a power cut, and counts only after its walk" with scenarios {
  scenarios.run(main.main, autostart: false, () => {
    write_log(["lane 1 open", "enter 60"])
    before = start_screen("store.log --walk 30")
    expect shows(before, "60 shopping") and shows(before, "Call a cashier to lane 2")
    before.type_text("a")
    expect shows(before, "Lane 2 is called, and counts in 30s")
    power_loss()

    // The walk that was promised stands, whatever this run's option is.
    after = start_screen("store.log --walk 1")
    expect shows(after, "60 shopping") and shows(after, "walking")
    wait(25s)
    expect shows(after, "1 of 8 lanes open")
    wait(5s)
    expect shows(after, "2 of 8 lanes open")
  })
}

test "screens that give orders at the same time end up agreeing" with scenarios {
  scenarios.run(main.main, autostart: false, () => {
    write_log(["lane 1 open"])
    screens = [start_screen(), start_screen(), start_screen()]
    screens[0].type_text("2c3o")
    screens[1].type_text("2c4o")
    screens[2].type_text("1x2c")
    wait(2s)
    for screen in screens {
      statuses = text_on(screen).lines()[21].words().map(word => Text(word))
      expect statuses
        == ["closing", "walking", "open", "open", "closed", "closed", "closed", "closed"]
    }
  })
}

test "trouble with the log is shown, and no order is taken while it's missing" with scenarios {
  scenarios.run(main.main, autostart: false, () => {
    write_log(["enter", "lane 9 open"])
    screen = start_screen()
    expect shows(screen, "1 bad line skipped. Line 2: the store has no such lane")

    remove_file("store.log")
    expect shows(screen, "Can't read") and shows(screen, "The log can't be read: no closing advice")
    screen.type_text("o")
    expect shows(screen, "Not done") and read_file("store.log") is none

    write_log(["lane 5 open"])
    expect shows(screen, "1 of 8 lanes open")
    wait(5s)  // The answer to the key stays up this long.
    expect not text_on(screen).contains("read")
  })
}

test "a wrong command line is refused" with scenarios {
  scenarios.run(main.main, autostart: false, () => {
    wrong =
      each("", "store.log --demo", "--demo --lanes 0", "--demo --walk 0", "--demo --target 3601")
    expect run_command(wrong).exit_code == 2
  })
}
