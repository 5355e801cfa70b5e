// Lemmas about a report.
part of report

proof fn lists_only(stretch: Stretch, outcomes: [Outcome], puzzle: Size, time: Duration) {
  require stretches.lists_puzzles(stretch.open, outcomes.size)
  require every other in 0..outcomes.size {
    stretch.open.has(other) == stretches.is_open(outcomes[other], time)
  }

  claim (stretch.open == [puzzle]) == is_only_one_open(puzzle, outcomes, time)

  if stretch.open.size > 0 { prove stretch.open.has(stretch.open[0]) }
  if stretch.open.size > 1 { prove stretch.open.has(stretch.open[1]) }
}
