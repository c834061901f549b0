// A Session runs the view with no terminal.
import ./advice { Policy }
import ./demo

type Screen { app: App, session: ui.Session }

fn Screen.of_demo(lanes: Int = 8) -> Screen {
  policy = Policy { target: 180, walk: 180 }
  (running, store) = demo.start(lanes, 90, policy, seed: 1)
  app = App.new(:demo(running), store, policy)
  Screen { app, session: ui.Session.new((80, 24)) }
}

fn Screen.text(edit self) -> Text {
  named = @app.board.lane_to_call()
  frame = @session.render((edit provider) => with ui.View = edit provider {
    show(edit @app, Zone.new_utc(), named)
  })

  frame.text()
}

fn Screen.press(edit self, keys: Str) -> Text {
  @session.send_keys(keys)
  @text()
}

// Lets the demo run until the screen has this text.
fn Screen.run_until(edit self, wanted: Str) -> Text {
  for _ in 0..3000 {
    text = @text()
    if text.contains(wanted) { return text }
    @session.advance(demo.tick)
  }

  panic("it never showed {wanted}, but {@text()}")
}

test "keys call, open and close the selected lane" {
  var screen = Screen.of_demo()
  expect screen.press("8c").contains("Lane 8 is called, and counts in 3m.")
  expect screen.text().contains("walking")
  expect screen.press("o").contains("Lane 8's cashier is still on the way.")
  expect screen.press("x").contains("Lane 8 is closed.")
  expect screen.press("x").contains("Lane 8 is already closed.")
  expect screen.press("\x1b[Do").contains("Lane 7 is open.")
  expect screen.press("x").contains("Lane 7 is closing.")
}

test "a rush brings a countdown, then an alarm, and accepting it calls that lane" {
  var screen = Screen.of_demo()
  _ = screen.press("+++")
  expect screen.run_until(" by 1").contains("Waits pass the 3m target at")
  expect screen.run_until("CALL NOW").contains("Call a cashier to lane 5 now")
  expect screen.press("a").contains("Lane 5 is called")

  called_at = screen.app.store.now
  expect screen.app.store.lanes[4].duty == :staffed(called_at + 3m)
}

test "with lanes to spare, closing is advised and there's no call to accept" {
  var screen = Screen.of_demo()
  expect screen.press("4o5o6o7o8o").contains("Lane 8 can close")
  expect screen.press("a").contains("No call is advised")
  expect screen.press("8x").contains("Lane 7 can close")
}

test "it warns when no lane is open, or none is left" {
  var screen = Screen.of_demo(lanes: 1)
  expect screen.text().contains("No lane is left")
  expect screen.press("x").contains("no lane is open") and screen.text().contains("CALL NOW")
}

test "the demo can be paused, and sent a coach" {
  var screen = Screen.of_demo()
  expect screen.press(" ").contains("demo paused")
  before = screen.app.report.forecast
  screen.session.advance(1s)
  expect screen.press("b").contains("Fri 16:20:00")
  expect screen.app.report.forecast.in_store.sum() > before.in_store.sum() + 20_000
}

test "the demo's speed goes in steps, and stops at each end" {
  var screen = Screen.of_demo()
  expect screen.text().contains("demo ×15,")
  for speed in [5, 5] { expect screen.press("-").contains("demo ×{speed},") }
  for speed in [15, 30, 60, 120, 120] { expect screen.press("+").contains("demo ×{speed},") }
}

test "the demo holds advice by its own clock, even while it's paused" {
  var screen = Screen.of_demo()
  _ = screen.press("4o5o6o7o8o")

  // It runs until the forecast drops some advice that's still being held.
  var (shown, appeared) = (screen.app.board.advice, screen.app.store.now)
  while screen.app.board.advice == screen.app.report.advice {
    screen.session.advance(demo.tick)
    _ = screen.text()
    if screen.app.board.advice != shown {
      (shown, appeared) = (screen.app.board.advice, screen.app.store.now)
    }
  }

  paused = screen.press(" ").lines()[..4].join("\n")
  screen.session.advance(2m)
  expect screen.text().starts_with(paused) and screen.app.board.advice == shown

  _ = screen.press(" ")
  while screen.app.store.now - appeared < 60s {
    expect screen.app.board.advice == shown
    screen.session.advance(demo.tick)
    _ = screen.text()
  }

  expect screen.app.board.advice == screen.app.report.advice
}

test "the screen shows what was learned, both charts, and what closing a lane would do" {
  var screen = Screen.of_demo()
  text = screen.text()
  expect text.contains("% pay (learned)") and text.contains("█") and text.contains("░")
  expect text.contains("3m│") and text.contains("╵16:50")
  expect text.contains("without lane 1, waits would peak at")
}

test "help lists the keys, and takes them until it's closed" {
  var screen = Screen.of_demo()
  expect screen.press("?").contains("Send in a coachload")
  expect not screen.press("8c").contains("walking")
  expect not screen.press("\x1b").contains("coachload") and screen.press("8c").contains("walking")
}

test "an open lane that has stopped selling is shown as idle" {
  var screen = Screen.of_demo()
  expect not screen.text().contains("idle")
  _ = screen.press("5o6o7o8o+++")
  expect screen.run_until("idle").contains("open")
}

test "n is in the footer and the help, and takes a head count in the demo" {
  var screen = Screen.of_demo()
  expect screen.text().contains("n head count") and screen.text().contains("q quit")
  expect screen.press("?").contains("Give a head count")
  expect not screen.press("n").contains("How many")
  expect screen.press("?n").contains("How many are waiting?")

  text = screen.press("0289\r")
  expect text.contains("→ 28 in line") and text.contains("Counted 28 at 16:20")
  expect text.contains("CALL NOW") and text.contains("Your head count of 28 is in.")
}

test "while it asks for a head count, no other key acts, and the advice keeps up" {
  var screen = Screen.of_demo()
  _ = screen.press("+++n\x7f8")
  lanes = screen.app.store.lanes.map(lane => lane.duty)
  expect screen.press("acoxqnb? -\t\x1b[C\x1b[200~77\x1b[201~").contains("How many are waiting? 8▏")
  expect screen.app.selected == 0 and not screen.app.is_showing_help
  expect screen.run_until("CALL NOW").contains("How many are waiting? 8▏")
  expect screen.app.store.lanes.map(lane => lane.duty) == lanes and screen.text().contains("×120")
}

test "Escape cancels a head count, even if more keys follow at once" {
  var screen = Screen.of_demo()
  _ = screen.press("n4")
  expect not screen.press(each("\x1b", "\x1b\r", "\x1bn\r")).contains("How many")
  expect screen.app.store.past.head_counts().is_empty()
}

type Key = accept | call | open | close | right | down | coach | wait | count | nine | enter | erase

table typed(key: Key) -> Str {
  :accept => "a"
  :call   => "c"
  :open   => "o"
  :close  => "x"
  :right  => "\x1b[C"
  :down   => "\x1b[B"
  :coach  => "b"
  :wait   => ""
  :count  => "n"
  :nine   => "9"
  :enter  => "\r"
  :erase  => "\x7f"
}

type Keys = List<Key> where it.size <= 20

test "any keys work on a screen of any size" (keys: Keys, columns: u8, rows: u8) {
  set_time_limit(120s)
  var screen = Screen.of_demo(lanes: 3)
  screen.session.resize((columns, rows % 64))
  for key in keys {
    screen.session.advance(demo.tick)
    _ = screen.press(typed(key))
  }

  expect screen.app.selected < 3
}
