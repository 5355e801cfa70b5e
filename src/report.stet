// Adds up the games that were played under one design.
import ./design { Design }
import ./game { Game, Status }
import ./hints { Verdict }
import ./stretches
import ./timing { Outcome }
import ./words { Phrase }

// How often, and for how long in all, a puzzle was the only thing to do.
pub data Bottleneck { games: Int = 0, time: Duration = 0s }

pub data PuzzleRecord {
  outcomes: List<Outcome> = [],  // One for each game.
  early_touches: Int = 0,
  bottleneck: Bottleneck = Bottleneck {},
}

pub data Report {
  plan: Design,
  statuses: List<Status> = [],  // One for each game.
  time_played: Duration = 0s,
  puzzles: List<PuzzleRecord>,
  shortcuts: Map<(Size, List<Size>), Int> = Map(),    // By the puzzle and the clues that it lacked.
  hints: Map<(Size, Phrase), List<Verdict>> = Map(),  // By the puzzle and the hint's words.
}

pub fn Report.new(plan: Design) -> Report {
  Report { plan, puzzles: List.filled(plan.puzzles.size, PuzzleRecord {}) }
}

pub fn Report.add(edit self, played: Game) {
  @statuses.push(played.status)
  @time_played += played.end

  for puzzle, outcome in played.outcomes {
    @puzzles[puzzle].outcomes.push(outcome)
    @puzzles[puzzle].early_touches += played.early_touches(puzzle)
    if outcome is :bypassed(at) {
      missing = timing.missing_clues(@plan.puzzles[puzzle], played.finishes, at)
      @shortcuts.increment((puzzle, missing.sorted()))
    }
  }

  var held_up_by = Set<Size>()
  for stretch in stretches.of(played.outcomes) {
    puzzle = stretch.bottleneck() else continue
    edit bottleneck = @puzzles[puzzle].bottleneck
    bottleneck.time += stretch.to - stretch.from
    if held_up_by.add(puzzle) { bottleneck.games += 1 }
  }

  verdicts = hints.verdicts(@plan, played)
  for i, hint in played.hints {
    @hints.get_or_insert((hint.puzzle, hint.text), []).push(verdicts[i])
  }
}
