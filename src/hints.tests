import ./events { Happening }
import ./study { plan, play }

// The study's hint window is five minutes.
fn judged(script: [(Duration, Happening)]) -> List<Verdict> { verdicts(plan(), play(script)) }

const nudge: (Duration, Happening) = (10m, :hint("diary", "Read it"))

expect judged([nudge, (15m, :solved("diary"))]) == [:helped]
expect judged([nudge, (15m + 1ms, :solved("diary"))]) == [:ignored]
expect judged([(9m, :touch("diary")), nudge, (11m, :touch("portrait"))]) == [:ignored]
expect judged([nudge, (11m, :touch("diary"))]) == [:tried]
expect judged([(9m, :solved("diary")), nudge]) == [:too_late]
expect judged([(10m, :hint("safe", "Try 1234"))]) == [:too_early]

test "only the last hint before a solution gets the credit" {
  again: (Duration, Happening) = (12m, :hint("diary", "Page nine"))
  expect judged([nudge, again, (13m, :solved("diary"))]) == [:needed_another, :helped]
  expect judged([nudge, (11m, :solved("diary")), again]) == [:helped, :too_late]
}

test "a hint isn't blamed if the game ends within its window" {
  expect judged([nudge, (14m, :stop)]) == [:undecided]
  expect judged([nudge, (15m, :stop)]) == [:ignored]
}

test "a hint gets no credit for what staff or the host did" {
  expect judged([nudge, (11m, :reset("safe")), (12m, :solved("diary")), (13m, :resume)])
    == [:undecided]
  expect judged([nudge, (11m, :skip("diary"))]) == [:undecided]
}

test "a hint is undecided if its puzzle is skipped before its window ends" {
  expect judged([nudge, (11m, :touch("diary")), (15m - 1us, :skip("diary"))]) == [:undecided]
  expect judged([nudge, (11m, :touch("diary")), (15m, :skip("diary"))]) == [:tried]
  expect judged([nudge, (15m, :skip("diary"))]) == [:ignored]
  expect judged([(10m, :hint("safe", "Try 1234")), (11m, :skip("safe"))]) == [:undecided]
}

test "a hint is late or followed even if its puzzle is skipped" {
  expect judged([nudge, (10m, :skip("diary"))]) == [:too_late]
  expect judged([nudge, (11m, :hint("diary", "Page nine")), (12m, :skip("diary"))])
    == [:needed_another, :undecided]
}

test "a hint can be given while the clock is stopped, and its window waits" {
  expect judged([(9m, :stop), nudge, (30m, :resume), (34m, :solved("diary"))]) == [:helped]
}

test "a touch is a try only from the hint to the end of its window" {
  expect judged([nudge, (each(10m, 15m), :touch("diary"))]) == [:tried]
  expect judged([nudge, (15m + 1us, :touch("diary"))]) == [:ignored]
  expect judged([nudge, (11m, :skip("diary")), (12m, :touch("diary"))]) == [:undecided]
}

test "the window is the room's own" {
  played = play([nudge, (13m, :touch("diary")), (17m, :solved("diary"))])
  (window, expected) = each<(Duration, Verdict)>((2m, :ignored), (3m, :tried), (7m, :helped))
  expect verdicts(Design { ..plan(), hint_window: window }, played) == [expected]
}

test "another hint is only blamed on one for the same puzzle, within its window" {
  expect judged([nudge, (15m, :hint("diary", "Page nine"))]) == [:needed_another, :ignored]
  expect judged([nudge, (15m + 1us, :hint("diary", "Page nine"))]) == [:ignored, :ignored]
  expect judged([nudge, (11m, :hint("portrait", "Look up"))]) == [:ignored, :ignored]
}

test "hints that are given while the clock is stopped stay in the order that they were given" {
  played = play([
    (9m, :stop),
    nudge,
    (11m, :hint("diary", "Page nine")),
    (30m, :resume),
    (31m, :solved("diary")),
  ])
  expect played.hints.map(hint => Text(hint.text)) == ["Read it", "Page nine"]
  expect verdicts(plan(), played) == [:needed_another, :helped]
}
