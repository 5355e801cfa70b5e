// A small room for tests to play in.
import ./design { Design }
import ./events { Event, Happening }
import ./game { Game }
import ./game_clock { GameClock, Instant }

pub const diary = 0
pub const portrait = 1
pub const safe = 2
pub const vent = 3
pub const door = 4

pub fn plan() -> Design {
  lines: List<Text> = [
    "diary",
    "portrait",
    "safe needs diary and portrait",
    "vent needs portrait",
    "door needs safe or vent",
  ]
  design.parse(1h, 5m, lines) catch _ { panic("the study's design is valid") }
}

// An instant before a game's first stop.
pub fn at(time: Duration) -> Instant { Instant { time, elapsed: time } }

const start = Moment.epoch()

// A script has each event's time after the start of the game.
pub fn events_of(script: [(Duration, Happening)]) -> List<Event> {
  script.map(((after, what)) => Event { at: start + after, what })
}

pub fn clock_of(script: [(Duration, Happening)], until: Duration = 3h) -> GameClock {
  GameClock(start, events_of(script), start + until)
}

// Plays a game in the study or another room, and looks at it `until` after its start.
pub fn play(script: [(Duration, Happening)], until: Duration = 3h, room: Design = plan()) -> Game {
  game.replay(room, clock_of(script, until), events_of(script))
}
