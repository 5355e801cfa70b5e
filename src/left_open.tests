import ./events { Happening }
import ./study { diary, play }

const opened: List<(Duration, Happening)> = [(5m, :stop), (6m, :solved("diary"))]
const resumed: List<(Duration, Happening)> = [(8m, :resume)]
const at_resume = Finish.skipped(Instant { time: 5m, elapsed: 8m })

fn diary_finish(script: [(Duration, Happening)]) -> Finish { play(script).finishes[diary] }

test "nothing is skipped without a resume that's part of the game" {
  expect diary_finish(opened + resumed) == at_resume
  expect diary_finish(opened) == :not_yet
  expect diary_finish(opened + [(7m, :skip("door"))] + resumed) == :not_yet
  expect diary_finish([(1h, :stop), (61m, :solved("diary")), (62m, :resume)]) == :not_yet
}

test "only a reset that's later in the same stop undoes what staff opened" {
  reset = Happening.reset("diary")
  expect diary_finish(opened + [(6m + 1us, reset)] + resumed) == :not_yet
  expect diary_finish(opened + [(8m, reset)] + resumed) == :not_yet
  expect diary_finish(opened + [(6m, reset)] + resumed) == at_resume
  expect diary_finish(opened + resumed + [(each(8m, 9m), reset), (10m, :resume)]) == at_resume
  expect diary_finish(opened + [(7m, reset), (7.5m, :solved("diary"))] + resumed) == at_resume
}

test "only a solution that's the team's takes the place of the skip" {
  solution = Happening.solved("diary")
  expect diary_finish(opened + resumed + [(8m, solution)])
    == :solved(Instant { time: 5m, elapsed: 8m })
  expect diary_finish(opened + resumed + [(63m, solution)]) == at_resume
  expect diary_finish(opened + resumed + [(9m, :solved("door")), (10m, solution)]) == at_resume
  expect diary_finish(opened + resumed + [(9m, :stop), (10m, solution), (11m, :resume)])
    == at_resume
}

test "the host's later skip only counts if the team's solution shows that nothing was left open" {
  skipped = opened + resumed + [(10m, :skip("diary"))]
  expect diary_finish(skipped) == at_resume
  expect diary_finish(skipped + [(12m, :solved("diary"))])
    == :skipped(Instant { time: 7m, elapsed: 10m })
}

test "whatever props say while the clock stands still solves nothing and ends no game" (
  said: List<(u8, events.PropSignal, u8)>,
) {
  names = study.plan().puzzles.map(puzzle => puzzle.name)
  stop = said.map(((second, signal, i)) => (5m + 1s * second, signal.about(names[i % names.size])))
  played = play([(5m, :stop)] + stop.sorted_by(each => each.0) + [(10m, :resume)], until: 20m)
  expect played.status == :playing and played.end == 15m
  expect played.finishes.all(finish => finish is not :solved(_))
}
