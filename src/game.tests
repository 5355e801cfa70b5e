import ./events { Happening }
import ./study { at, diary, door, play, portrait, safe, vent }
import ./timing { Span }

test "a team escapes by one route, and the other stays unfinished" {
  played = play([(4m, :solved("portrait")), (10m, :solved("vent")), (25m, :solved("door"))])
  expect played.status == :escaped and played.end == 25m
  expect played.outcomes == [
    :unfinished(Span { from: 0s, to: 25m }),
    :solved(Span { from: 0s, to: 4m }),
    :locked,
    :solved(Span { from: 4m, to: 10m }),
    :solved(Span { from: 10m, to: 25m }),
  ]
}

test "a bypassed puzzle still unlocks what follows it, and only its first solution counts" {
  played = play([(3m, :solved("vent")), (4m, :solved("portrait")), (5m, :solved("vent"))], 9m)
  expect played.outcomes[vent] == :bypassed(at(3m))
  expect played.outcomes[door] == :unfinished(Span { from: 3m, to: 9m })
  expect played.status == :playing
}

test "staff aren't players after a stop, a reset, an escape or the time limit" {
  (when, what, status) = each<(Duration, Happening, Status)>(
    (20m, :stop, :stopped),
    (20m, :reset("vent"), :stopped),
    (20m, :solved("door"), :escaped),
    (20m, :skip("door"), :let_out),
    (1h, :touch("safe"), :out_of_time),
  )
  played = play([(when, what), (when + 1ms, :touch("diary")), (when + 1ms, :solved("diary"))])
  expect played.status == status and played.touches.all(times => times.is_empty())
  expect played.outcomes[diary] == :unfinished(Span { from: 0s, to: when })
}

test "a stop takes no game time, and takes back nothing that the team solved" {
  played = play([
    (5m, :solved("portrait")),
    (8m, :reset("portrait")),
    (9m, :solved("diary")),
    (10m, :skip("vent")),
    (18m, :resume),
    (20m, :touch("diary")),
    (69m, :solved("door")),
  ])
  expect played.finishes[portrait] == :solved(at(5m))
  expect played.finishes[diary] == :skipped(Instant { time: 8m, elapsed: 18m })
  expect played.outcomes[vent] == :skipped(Span { from: 5m, to: 8m })
  expect played.outcomes[door] == :solved(Span { from: 8m, to: 59m })
  expect played.touches[diary] == [Instant { time: 10m, elapsed: 20m }]
  expect played.outcomes[safe] == :unfinished(Span { from: 8m, to: 59m })
}

test "a prop that isn't in the design is ignored" {
  expect play([(1m, :solved("ghost")), (2m, :touch("ghost"))]) == play([])
}

test "a hint, a skip or a touch from after the escape isn't part of the game" {
  escape: (Duration, Happening) = (20m, :solved("door"))
  late = each<Happening>(:hint("diary", "Read it"), :skip("diary"), :touch("diary"))
  expect play([escape, (20m + 1us, late)]) == play([escape])
  expect play([escape, (20m, late)]) != play([escape])
}

test "events may be in any order" {
  script: List<(Duration, Happening)> = [
    (9m, :touch("diary")),
    (8m, :solved("diary")),
    (7m, :hint("diary", "Page nine")),
    (5m, :solved("diary")),
    (3m, :touch("diary")),
    (2m, :hint("diary", "Read it")),
  ]
  played = replay(study.plan(), study.clock_of([]), study.events_of(script))
  expect played.touches[diary] == [at(3m), at(9m)] and played.finishes[diary] == :solved(at(5m))
  expect played.hints.map(hint => hint.at.time) == [2m, 7m]
}

test "a puzzle is needed until its last use has gone, and the exit always is" {
  played = play([(4m, :skip("safe")), (9m, :solved("door"))])
  expect played.unneeded_since == [at(4m), at(4m), at(4m), at(4m), none]
  expect play([(4m, :solved("portrait"))]).unneeded_since == [none, none, none, none, none]
}
