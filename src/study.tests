// A small room for tests to play in.
import ./design { Design }
import ./events { Event, Happening }
import ./game { Game }
import ./game_clock { GameClock, Instant }

pub const diary = 0
pub const portrait = 1
pub const safe = 2
pub const vent = 3
pub const door = 4

pub fn plan() -> Design {
  lines: List<Text> = [
    "diary",
    "portrait",
    "safe needs diary and portrait",
    "vent needs portrait",
    "door needs safe or vent",
  ]
  design.parse(1h, 5m, lines) catch _ { panic("the study's design is valid") }
}

// An instant before a game's first stop.
pub fn at(time: Duration) -> Instant { Instant { time, elapsed: time } }

// Plays a game with these events, each at a time after the start, and looks at it at `until`.
pub fn play(script: [(Duration, Happening)], until: Duration = 3h) -> Game {
  start = Moment.epoch()
  events = script.map(((after, what)) => Event { at: start + after, what })
  game.replay(plan(), GameClock(start, events, start + until), events)
}
