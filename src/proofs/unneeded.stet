// Lemmas about which puzzles are needed.
part of unneeded

// A locked puzzle that's needed lacks a clue, which is an earlier puzzle and is needed too.
proof fn leads_to_an_open_one(
  from: Int,
  puzzles: [Puzzle],
  finishes: [Finish],
  since: [Instant?],
  when: Instant,
) {
  require design.can_all_be_reached(puzzles) and is_right(since, puzzles, finishes)
  require when >= kickoff
    and 0 <= from < puzzles.size
    and is_unfinished_and_needed(from, finishes, since, when)
  claim any i, puzzle in puzzles {
    timing.is_solvable(puzzle, finishes, when)
      and is_unfinished_and_needed(i, finishes, since, when)
  }

  decreases from

  if not timing.is_solvable(puzzles[from], finishes, when) {
    clues = puzzles[from].routes[0].clues
    if clues.find_where(clue => not has_come(finishes[clue].instant(), when)) is some(at) {
      leads_to_an_open_one(clues[at], puzzles, finishes, since, when)
    }
  }
}
