// The names, texts and lengths of time that both protocols carry.

pub type Name = Text where is_name(it)

fn is_name(text: Str) -> Bool {
  1 <= text.size <= 32 and text.bytes.all(c => c is 'a'..='z' | '0'..='9' | '-' | '_')
}

table Unit | length: Duration {
  ms       | 1ms
  s        | 1s
  m        | 1m
  h        | 1h
}

const digits = ascii_set("0123456789")

// Reads a whole number and its unit, such as "250ms" or "90s". It's none if it's over `most`.
pub fn parse_duration(text: Str, most: Duration) -> Duration? {
  unit_at = text.skip(0, digits)
  count = try text[..unit_at].to_int()
  unit = try Unit.from_name(text[unit_at..])
  if count > most / unit.length { return none }
  unit.length * count
}

// Writes a length in the largest unit that's exact, for `parse_duration` to read.
pub fn duration_text(length: Duration) -> Text {
  unit = Unit.all.last_where(each => length.ms() % each.length.ms() == 0)
    else panic("every length is a whole number of milliseconds")
  "{length / unit.length}{unit.name}"
}

expect parse_duration("90s", 1h) == 90s and parse_duration("0ms", 1h) == 0s
expect parse_duration("60m", 1h) == 1h and parse_duration("3600001ms", 1h) is none

expect parse_duration(each("", "5", "s", "-5s", "+5s", "1.5s", "5é", "9999999999999999999h"), 1h)
  is none

expect duration_text(90s) == "90s" and duration_text(5m) == "5m" and duration_text(1h) == "1h"
