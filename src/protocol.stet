// Parses a line from the console. README.md lists the commands.
import ./design { Length }
import ./events { HostAction }
import ./refusal { Refusal }
import ./state { Start, VersionChoice }
import ./words { Name, Phrase }

const default_hint_window = 5m

pub type Request =
  | design(room: Name, time_limit: Length, hint_window: Length)
  | command(room: Name, command: Command, age: Duration)
  | correction(room: Name, correction: Correction)
  | query(room: Name, query: Query)

pub type Command = start(Start) | act(HostAction)

pub type Correction = strike(entry: Int) | restore(entry: Int) | void(game: Int) | unvoid(game: Int)

// A number that's left out means the latest.
pub type Query =
  | show(version: Int?)
  | games(last: Int?)
  | game(number: Int?)
  | log(number: Int?)
  | report(version: Int?)

pub fn parse(line: [u8]) -> Request fails Refusal {
  parts = (line.utf8() else fail :unknown).words().list()
  match parts[..] {
    ["DESIGN", room, limit] => :design(name(room), length(limit), default_hint_window)
    ["DESIGN", room, limit, window] => :design(name(room), length(limit), length(window))
    ["SHOW", room, ..] => :query(name(room), :show(optional_number(parts[2..])))
    ["GAMES", room, ..] => :query(name(room), :games(optional_number(parts[2..])))
    ["GAME", room, ..] => :query(name(room), :game(optional_number(parts[2..])))
    ["LOG", room, ..] => :query(name(room), :log(optional_number(parts[2..])))
    ["REPORT", room, ..] => :query(name(room), :report(optional_number(parts[2..])))
    ["DESIGN" | "SHOW" | "GAMES" | "GAME" | "LOG" | "REPORT", ..] => fail :syntax
    ["STRIKE", room, entry] => :correction(name(room), :strike(number(entry)))
    ["RESTORE", room, entry] => :correction(name(room), :restore(number(entry)))
    ["VOID", room, game] => :correction(name(room), :void(number(game)))
    ["UNVOID", room, game] => :correction(name(room), :unvoid(number(game)))
    ["STRIKE" | "RESTORE" | "VOID" | "UNVOID", ..] => fail :syntax
    ["AGO", _, "LOG" | "STRIKE" | "RESTORE" | "VOID" | "UNVOID", ..] => fail :syntax
    ["AGO", age, ..] => parse_command(parts[2..], some(words.parse_age(age) else fail :syntax))
    else => parse_command(parts, none)
  }
}

fn parse_command(parts: [Str], age: Duration?) -> Request fails Refusal {
  command: Command = match parts {
    ["START", target, ..] => return parse_start(target, phrase(parts[2..]), age)
    ["STOP", _] => :act(:stop)
    ["RESUME", _] => :act(:resume)
    ["SKIP", _, puzzle] => :act(:skip(name(puzzle)))
    ["HINT", _, puzzle, ..] => :act(:hint(name(puzzle), phrase(parts[3..])))
    [] | ["AGO" | "START" | "STOP" | "RESUME" | "SKIP" | "HINT", ..] => fail :syntax
    else => fail :unknown
  }

  :command(name(parts[1]), command, age else 0s)
}

// `target` is a room, as in "shed", or one of its versions, as in "shed@2". This alone decides what
// a START's age means. "AGO 0s" chooses a version as any other age does, but like a plain START it
// means now, so no game may come after it.
fn parse_start(target: Str, team: Phrase, age: Duration?) -> Request fails Refusal {
  (room, version) = target.cut('@')
  choice: VersionChoice = match version {
    some(word) => :named(number(word))
    none if age is none => :latest
    none => :latest_at_start
  }

  ago = age else 0s
  :command(name(room), :start(Start { team, choice, may_precede_others: ago > 0s }), ago)
}

fn phrase(parts: [Str]) -> Phrase fails Refusal { Phrase.of(parts.join(" ")) else fail :syntax }

fn name(word: Str) -> Name fails Refusal { Name.of(word) else fail :syntax }

fn length(word: Str) -> Length fails Refusal {
  Length.of(words.parse_duration(word, design.max_length) else fail :syntax) else fail :syntax
}

fn number(word: Str) -> Int fails Refusal {
  if word.to_int() is some(value) and value >= 1 { return value }
  fail :syntax
}

fn optional_number(rest: [Str]) -> Int? fails Refusal {
  if rest.is_empty() { return none }
  [word] = rest else fail :syntax
  number(word)
}
