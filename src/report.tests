import ./events { Happening }
import ./study { diary, plan, play }
import ./timing { Span }

fn report_on(script: [(Duration, Happening)]) -> Report {
  var found = Report(plan())
  found.add(play(script))
  found
}

test "an unfinished puzzle is in the figures, however its game ended" {
  (last, status, end) = each<(Happening, Status, Duration)>(
    (:solved("door"), :escaped, 20m),
    (:skip("door"), :let_out, 20m),
    (:stop, :stopped, 20m),
    (:touch("door"), :out_of_time, 1h),
  )
  found = report_on([(20m, last)])
  expect found.statuses == [status] and found.time_played == end
  expect found.puzzles[diary].outcomes == [:unfinished(Span { from: 0s, to: end })]
  expect found.puzzles[diary].spent == [Effort { from: 0s, to: end, is_solved: false }]
}

// The bypass of b opens c for a while, in the middle of the wait for a.
test "a game counts once for a puzzle that held it up twice" {
  room = design.parse(1h, 5m, ["a", "b needs a", "c needs b", "door needs a and c"])
  var found = Report(room)
  found.add(play([(4m, :solved("b")), (6m, :solved("c"))], 9m, room))
  expect found.puzzles[0].bottleneck == Bottleneck { games: 1, time: 7m }
  expect found.shortcuts.entry_list().map(entry => entry.key) == [(1, [0])]
}
