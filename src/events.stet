// What happens in a room. Events are saved as they were told, and games are worked out from them
// afterward, so one that arrives late still takes its proper place.
import ./words { Name, Phrase }

pub type Happening =
  // From a prop:
  | touch(puzzle: Name)
  | solved(puzzle: Name)
  | reset(puzzle: Name)
  // From the host's console:
  | stop  // A STOP, or a START: see `saved_start`.
  | resume
  | skip(puzzle: Name)
  | hint(puzzle: Name, text: Phrase)

// A START has no case of its own. It's saved as a stop, which ends the game before it even if that
// is resumed by a backdated command. What tells it from a STOP is a Booking with the same key.
pub const saved_start = Happening.stop

// The console can't speak for a prop, whose events have ids so that each counts once.
pub type HostAction = Happening where it is :stop | :resume | :skip(_) | :hint(_, _)

// What a prop can say. Its datagram has the case's name.
pub type PropSignal = touch | solved | reset

pub fn PropSignal.about(self, puzzle: Name) -> Happening {
  match self {
    :touch => :touch(puzzle)
    :solved => :solved(puzzle)
    :reset => :reset(puzzle)
  }
}

pub data Event { at: Moment, what: Happening }

// Whether staff may be in the room from now on.
pub fn Event.stops_play(self) -> Bool { @what is :stop | :reset(_) }

// A line of a game's log, which is a start or any event but a touch.
pub data Entry {
  number: Int,
  at: Moment,    // By the server's time.
  date: Moment,  // By the machine's clock, which the server's time may lead.
  deed: Deed,
  is_struck: Bool = false,
}

pub type Deed = start(team: Phrase) | event(Happening)
