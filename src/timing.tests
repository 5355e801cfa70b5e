import ./study { at }

// It needs puzzles 0 and 1, or else puzzle 2.
const door = Puzzle { name: "door", routes: [Route { clues: [0, 1] }, Route { clues: [2] }] }

fn judge_door(own: Finish, clues: [Finish]) -> Outcome { judge(door, own, clues, 1h) }

test "the clock starts with the last clue of the first route that's complete" {
  expect judge_door(:solved(at(20m)), [:solved(at(9m)), :solved(at(4m)), :solved(at(15m))])
    == :solved(Span { from: 9m, to: 20m })
  expect judge_door(:solved(at(20m)), [:solved(at(9m)), :not_yet, :skipped(at(15m))])
    == :solved(Span { from: 15m, to: 20m })
}

test "an early solution is a bypass, even if the clues are solved later" {
  clues: List<Finish> = [:solved(at(1m)), each(Finish.not_yet, :solved(at(5m + 1us))), :not_yet]
  expect judge_door(:solved(at(5m)), clues) == :bypassed(at(5m))
  expect missing_clues(door, clues, at(5m)) == [1]
}

test "a solution at the same moment as its last clue isn't early" {
  expect judge_door(:solved(at(5m)), [:not_yet, :not_yet, :solved(at(5m))])
    == :solved(Span { from: 5m, to: 5m })
}

test "a puzzle that the team didn't solve is unfinished, skipped or locked" {
  span = Span { from: 40m, to: 1h }
  expect judge_door(:not_yet, [:not_yet, :not_yet, :solved(at(40m))]) == :unfinished(span)
  expect judge_door(:skipped(at(1h)), [:not_yet, :not_yet, :solved(at(40m))]) == :skipped(span)
  expect judge_door(:skipped(at(9m)), [:not_yet, :not_yet, :solved(at(40m))]) == :skipped(none)
  expect judge_door(:not_yet, [:solved(at(40m)), :not_yet, :not_yet]) == :locked
}

test "a shortcut names the route that lacked the fewest clues, or the first of those that tie" {
  expect missing_clues(door, [:not_yet, :not_yet, :not_yet], at(5m)) == [2]
  expect missing_clues(door, [:solved(at(6m)), :skipped(at(5m)), :solved(at(6m))], at(5m)) == [0]
}
