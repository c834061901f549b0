// How an event is written as a line of the log. README.md describes the format.
//
// No order or head count ends in a digit, so one that a crash cut short can't be read as another.
import time
import ./history { Waiting }
import ./store { Action, Event, LaneAt, LaneCount, People }
import ./units { Seconds }

pub table Problem | message: Str {
  not_text        | "it isn't UTF-8"
  bad_time        | "its time isn't like 2027-01-06T17:05:00Z"
  bad_action      | "it isn't an enter, sale, call, open or close"
  bad_people      | "the count isn't from 0 to 10,000"
  bad_head_count  | "the head count isn't from 0 to 999"
  bad_lane        | "the store has no such lane"
  bad_seconds     | "the length isn't from 1s to 3600s"
  in_future       | "its time is in the future"
}

// Returns none for a blank line or a comment.
pub fn parse(line: [u8], lanes: LaneCount) -> Event? {
  claim if succeeds and result is some(event) {
    match event.action {
      :enter(_) | :head_count(_) => true
      :sale(at, _) | :order(at, _) => at < lanes
    }
  }

  text = line.utf8() else fail Problem.not_text
  words = text.trim_prefix("\u{feff}").words().list()
  stamp = try words.first()
  if stamp.starts_with("#") { return none }

  happened = time.parse(stamp) else fail Problem.bad_time
  action: Action = match words[1..] {
    ["enter"] => :enter(1)
    ["enter", number] => :enter(people(number))
    ["lane", lane, "sale"] => :sale(position(lane, lanes), none)
    ["lane", lane, "sale", took] => :sale(position(lane, lanes), seconds(took))
    ["lane", lane, "call", walk] => :order(position(lane, lanes), :call(seconds(walk)))
    ["lane", lane, "open"] => :order(position(lane, lanes), :open)
    ["lane", lane, "close"] => :order(position(lane, lanes), :close)
    [count, "waiting"] => :head_count(waiting(count))
    ["waiting"] => fail Problem.bad_head_count
    else => fail Problem.bad_action
  }

  Event { time: happened, action }
}

// For claims, which can't speak of a call that fails from inside a recursion.
pub fn event_on(line: [u8], lanes: LaneCount) -> Event? {
  parse(line, lanes) catch _ { none }
}

fn people(word: Str) -> People {
  number = word.parse_digits(10) else fail Problem.bad_people
  People.of(number) else fail Problem.bad_people
}

fn waiting(word: Str) -> Waiting {
  number = word.parse_digits(10) else fail Problem.bad_head_count
  Waiting.of(number) else fail Problem.bad_head_count
}

fn seconds(word: Str) -> Seconds {
  digits = word.strip_suffix("s") else fail Problem.bad_seconds
  number = digits.parse_digits(10) else fail Problem.bad_seconds
  Seconds.of(number) else fail Problem.bad_seconds
}

// The log numbers lanes from 1, as the screen does.
fn position(word: Str, lanes: LaneCount) -> LaneAt {
  number = word.parse_digits(10) else fail Problem.bad_lane
  if not 1 <= number <= lanes { fail Problem.bad_lane }
  LaneAt(number - 1)
}

pub fn format(event: Event) -> Text {
  action = match event.action {
    :enter(number) => "enter {number}"
    :sale(at, none) => "lane {at + 1} sale"
    :sale(at, some(took)) => "lane {at + 1} sale {took}s"
    :order(at, :call(walk)) => "lane {at + 1} call {walk}s"
    :order(at, :open) => "lane {at + 1} open"
    :order(at, :close) => "lane {at + 1} close"
    :head_count(count) => "{count} waiting"
  }

  "{time.format(event.time)} {action}\n"
}

// An order is saved as one whole line, which reads back just as it was given.
pub proof fn an_order_reads_back(event: Event, lanes: LaneCount) {
  require event.action is :order(at, _) and at < lanes
  require 0 <= event.time.seconds() < 253_402_300_800  // The year has four digits.
  claim format(event).bytes.find('\n') == format(event).size - 1
  claim event_on(format(event).bytes[..format(event).size - 1], lanes) == event

  :order(at, order) = event.action else return
  stamp = time.format(event.time).bytes
  number = decimal(at + 1)
  line = format(event).bytes[..format(event).size - 1]
  number_reads_back(at + 1, 0)
  prove time.parse(stamp) == event.time
  verb = match order {
    :call(walk) => "call".bytes + [' '] + (decimal(walk) + ['s'])
    :open => "open".bytes
    :close => "close".bytes
  }

  prove line == stamp + [' '] + ("lane".bytes + [' '] + (number + [' '] + verb))
  prove every c in line { c < 128 }
  utf8_ascii(line)
  first_word(stamp, "lane".bytes + [' '] + (number + [' '] + verb))
  first_word("lane".bytes, number + [' '] + verb)
  first_word(number, verb)
  prove line.word_list() == [stamp, "lane".bytes, number] + verb.word_list()
  match order {
    :call(walk) => {
      number_reads_back(walk, 0)
      first_word("call".bytes, decimal(walk) + ['s'])
      first_word(decimal(walk) + ['s'], [])
      prove line.word_list() == [stamp, "lane".bytes, number, "call".bytes, decimal(walk) + ['s']]
      prove event_on(line, lanes) == event
    }
    else => {
      first_word(verb, [])
      prove line.word_list() == [stamp, "lane".bytes, number, verb]
      prove event_on(line, lanes) == event
    }
  }
}

// So is a head count.
pub proof fn a_head_count_reads_back(event: Event, lanes: LaneCount) {
  require event.action is :head_count(_)
  require 0 <= event.time.seconds() < 253_402_300_800
  claim format(event).bytes.find('\n') == format(event).size - 1
  claim event_on(format(event).bytes[..format(event).size - 1], lanes) == event

  :head_count(count) = event.action else return
  stamp = time.format(event.time).bytes
  line = format(event).bytes[..format(event).size - 1]
  number_reads_back(count, 0)
  prove time.parse(stamp) == event.time
  prove line == stamp + [' '] + (decimal(count) + [' '] + "waiting".bytes)
  prove every c in line { c < 128 }
  utf8_ascii(line)
  first_word(stamp, decimal(count) + [' '] + "waiting".bytes)
  first_word(decimal(count), "waiting".bytes)
  first_word("waiting".bytes, [])
  prove line.word_list() == [stamp, decimal(count), "waiting".bytes]
}

proof fn first_word(word: [u8], rest: [u8]) {
  require word.size > 0 and every c in word { c > ' ' }
  claim word.word_list() == [word]
  claim (word + [' '] + rest).word_list() == [word] + rest.word_list()
}
