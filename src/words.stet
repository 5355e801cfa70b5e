// The names, texts and lengths of time that both protocols carry.

pub type Name = Text where is_name(it)

fn is_name(text: Str) -> Bool {
  1 <= text.size <= 32 and text.bytes.all(c => c is 'a'..='z' | '0'..='9' | '-' | '_')
}

// A team's name or a hint, which is shown on other people's terminals.
pub type Phrase = Text where is_phrase(it)

fn is_phrase(text: Str) -> Bool {
  1 <= text.size <= 500 and not text.char_list().any(c => c.is_unsafe_to_print())
}

table Unit | length: Duration {
  ms       | 1ms
  s        | 1s
  m        | 1m
  h        | 1h
}

// How long ago a sender may say that something happened.
const max_age = 24h * 30

const digits = ascii_set("0123456789")

// Reads a whole number and its unit, such as "250ms" or "90s". It's none if it's over `most`.
pub fn parse_duration(text: Str, most: Duration) -> Duration? {
  unit_at = text.skip(0, digits)
  count = try text[..unit_at].to_int()
  unit = try Unit.from_name(text[unit_at..])
  if count > most / unit.length { return none }
  unit.length * count
}

pub fn parse_age(text: Str) -> Duration? { parse_duration(text, max_age) }

// Writes a reading of the game clock, to the nearest second.
pub fn clock_text(time: Duration) -> Text {
  seconds = (time + 500ms).seconds()
  "{seconds / 60}:{(seconds % 60).zero_pad(2)}"
}

// Writes a date and a time in UTC, without the fraction of a second.
pub fn moment_text(at: Moment) -> Text { "{at.round_down(1s)}".replace(".000", "") }

// Writes a length in the largest unit that's exact, for `parse_duration` to read.
pub fn duration_text(length: Duration) -> Text {
  unit = Unit.all.last_where(each => length.ms() % each.length.ms() == 0)
    else panic("every length is a whole number of milliseconds")
  "{length / unit.length}{unit.name}"
}

expect parse_duration("90s", 1h) == 90s and parse_duration("0ms", 1h) == 0s
expect parse_duration("60m", 1h) == 1h and parse_duration("3600001ms", 1h) is none

expect parse_duration(each("", "5", "s", "-5s", "+5s", "1.5s", "5é", "9999999999999999999h"), 1h)
  is none

expect duration_text(90s) == "90s" and duration_text(5m) == "5m" and duration_text(1h) == "1h"
expect clock_text(0s) == "0:00" and clock_text(59.5s) == "1:00" and clock_text(3725.4s) == "62:05"
