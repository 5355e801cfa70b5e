import ./events { Happening }
import ./study

// The notes on these events, in a game that's looked at `until` after its start.
fn notes(script: [(Duration, Happening)], until: Duration = 3h) -> List<Note?> {
  (clock, played) = (study.clock_of(script, until), study.play(script, until))
  study.events_of(script).map(event => {
    entry = Entry { number: 1, at: event.at, date: event.at, deed: :event(event.what) }
    note(entry, study.plan(), clock, played)
  })
}

test "the very moment of an escape is in the game, and the next one isn't" {
  expect notes([(2m, :solved("door")), (2m, :solved("diary")), (2m + 1us, :solved("vent"))])
    == [none, none, :over]
}

test "the very moment of the time limit isn't in the game" {
  expect notes([(1h - 1us, :solved("diary")), (1h, :solved("vent"))]) == [none, :over]
}

test "a game is over after a let-out, even in the same stop" {
  expect notes([(1m, :stop), (2m, :solved("diary")), (3m, :skip("door")), (4m, :solved("vent"))])
    == [none, :staff, none, :over]
}

test "a solution at this very moment is only staff's if the clock has stopped" {
  expect notes([(2m, :solved("diary"))], until: 2m) == [none]
  expect notes([(2m, :stop), (2m, :solved("diary"))], until: 2m) == [none, :staff]
}
