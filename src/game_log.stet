// Lays out a game's entries, each with what the game made of it.
import ./design { Design }
import ./events { Deed, Entry }
import ./game { Game }
import ./game_clock { GameClock }
import ./layout { columns, Row }
import ./words { clock_text, moment_text }

// Why an entry doesn't count.
pub type Note = struck | over | staff

pub fn note(entry: Entry, plan: Design, clock: GameClock, played: Game) -> Note? {
  if entry.is_struck { return :struck }
  if played.had_ended(clock.instant(entry.at), plan) { return :over }
  if entry.deed is :event(:solved(_)) and clock.stood_still(entry.at) { return :staff }
  none
}

pub fn page(entries: [Entry], plan: Design, clock: GameClock, played: Game) -> List<Text> {
  list(entries.map(entry => {
    row(entry, min(clock.reading(entry.at), played.end), note(entry, plan, clock, played))
  }))
}

// For a game whose START is struck, and so has no clock.
pub fn struck_page(entries: [Entry]) -> List<Text> {
  list(entries.map(entry => row(entry, 0s, :struck)))
}

fn list(rows: [Row]) -> List<Text> { columns("ENTRY TIME CLOCK NOTE WHAT", "><><<", rows) }

fn row(entry: Entry, reading: Duration, why: Note?) -> Row {
  [
    "{entry.number}",
    moment_text(entry.date),
    clock_text(reading),
    why?.name else "-",
    deed_text(entry.deed),
  ]
}

fn deed_text(deed: Deed) -> Text {
  match deed {
    :start(team) => "START {team}"
    :event(:stop) => "STOP"
    :event(:resume) => "RESUME"
    :event(:hint(puzzle, text)) => "HINT {puzzle} {text}"
    :event(:skip(puzzle)) => "SKIP {puzzle}"
    :event(:solved(puzzle)) => "solved {puzzle}"
    :event(:reset(puzzle)) => "reset {puzzle}"
    :event(:touch(_)) => panic("a touch isn't an entry")
  }
}
