import ./lane { Order }
import ./helpers/stores { noon }

fn action_of(words: Str) -> Action? { parse("2027-03-01T12:00:00Z {words}", 8)?.action }

test action_of {
  "enter"               => :enter(1)
  "enter 0"             => :enter(0)
  "enter 10000"         => :enter(10_000)
  "lane 8 sale"         => :sale(7, none)
  "lane\t1 sale  95s\r" => :sale(0, 95)
  "lane 2 call 180s"    => :order(1, :call(180))
  "lane 3 open"         => :order(2, :open)
  "lane 3 close"        => :order(2, :close)
  "0 waiting"           => :head_count(0)
  "999 waiting"         => :head_count(999)
}

test "a time may have an offset" {
  expect parse("2027-03-01T13:00:00+01:00 enter", 8)?.time == noon
}

test "blank lines and comments are ignored" {
  expect parse(each("", " \r", "# the north door", "\u{feff}# saved on Windows"), 8) is none
}

test "a bad line is refused, with the reason" {
  expect parse([0xff], 8) fails :not_text
  expect parse("12:00 enter", 8) fails :bad_time
  expect action_of(each("", "leave 1", "sale", "lane 1 call", "enter 1 2")) fails :bad_action
  expect action_of(each("enter -1", "enter 10001", "enter 99999999999999999999")) fails :bad_people
  expect action_of(each("1000 waiting", "-1 waiting", "waiting")) fails :bad_head_count
  expect action_of(each("lane 0 sale", "lane 9 sale", "lane x open")) fails :bad_lane
  expect action_of(each("lane 1 sale 0s", "lane 1 call 3601s", "lane 1 sale 15")) fails :bad_seconds
}

test "what's written reads back the same" (action: Action, micros: u32) {
  event = Event { time: noon + 1us * micros, action }
  expect parse(format(event), 999) == event
}

test "an order that's cut short is refused" (at: LaneAt, order: Order) {
  line = format(Event { time: noon, action: :order(at, order) })
  for size in 1..line.size - 1 { expect parse(line.bytes[..size], 999) fails _ }
}

test "a head count that's cut short is refused" (count: Waiting) {
  line = format(Event { time: noon, action: :head_count(count) })
  for size in 1..line.size - 1 { expect parse(line.bytes[..size], 999) fails _ }
}
