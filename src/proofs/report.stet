// Lemmas about a report.
part of report

proof fn lists_only(stretch: Stretch, played: Game, puzzle: Size, time: Duration) {
  require stretches.lists_puzzles(stretch.needed, played.outcomes.size)
  require every other in 0..played.outcomes.size {
    stretch.needed.has(other) == stretches.is_open_and_needed(other, played, time)
  }

  claim (stretch.needed == [puzzle]) == is_bottleneck(puzzle, played, time)

  if stretch.needed.size > 0 { prove stretch.needed.has(stretch.needed[0]) }
  if stretch.needed.size > 1 { prove stretch.needed.has(stretch.needed[1]) }
}
