// Parses a line from the console. README.md lists the commands.
import ./design { Length }
import ./refusal { Refusal }
import ./words { Name }

const default_hint_window = 5m

pub type Request =
  | design(room: Name, time_limit: Length, hint_window: Length)
  | query(room: Name, query: Query)

// A number that's left out means the latest.
pub type Query = show(version: Int?)

pub fn parse(line: [u8]) -> Request fails Refusal {
  parts = (line.utf8() else fail :unknown).words().list()
  match parts[..] {
    ["DESIGN", room, limit] => :design(name(room), length(limit), default_hint_window)
    ["DESIGN", room, limit, window] => :design(name(room), length(limit), length(window))
    ["SHOW", room, ..] => :query(name(room), :show(optional_number(parts[2..])))
    ["DESIGN" | "SHOW", ..] => fail :syntax
    else => fail :unknown
  }
}

fn name(word: Str) -> Name fails Refusal { Name.of(word) else fail :syntax }

fn length(word: Str) -> Length fails Refusal {
  Length.of(words.parse_duration(word, design.max_length) else fail :syntax) else fail :syntax
}

fn optional_number(rest: [Str]) -> Int? fails Refusal {
  if rest.is_empty() { return none }
  if rest is [word] and word.to_int() is some(number) and number >= 1 { return number }
  fail :syntax
}
