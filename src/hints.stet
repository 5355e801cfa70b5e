// What came of each hint.
import ./design { Design }
import ./game { Game, Hint }

pub table Verdict | label: Str  | led_nowhere: Bool {
  helped          | "helped"    | false  // The team solved the puzzle within the hint window.
  undecided       | "undecided" | false  // The game ended before the window did, or is still in it.
  too_late        | "late"      | true   // The puzzle was already finished.
  needed_another  | "followed"  | true   // The host gave another hint for it within the window.
  too_early       | "early"     | true   // The puzzle wasn't solvable yet.
  ignored         | "ignored"   | true   // The team didn't touch the puzzle within the window.
  tried           | "tried"     | true   // The team touched it, and didn't solve it.
}

// Returns a verdict for each of the game's hints.
pub fn verdicts(plan: Design, played: Game) -> List<Verdict> {
  var next_hint_at = List<Duration?>.filled(plan.puzzles.size, none), found = List<Verdict>()
  for _, hint in reverse played.hints {
    found.push(verdict(hint, next_hint_at[hint.puzzle], plan.hint_window, played))
    next_hint_at[hint.puzzle] = hint.time
  }

  found.reversed()
}

// `next_hint_at` is the time of the next hint for the same puzzle.
fn verdict(hint: Hint, next_hint_at: Duration?, window: Duration, played: Game) -> Verdict {
  // A hint gets credit only for a solution by the team that came after it, within the window.
  claim if result is :helped {
    played.finishes[hint.puzzle] is :solved(at) and hint.time < at <= hint.time + window
  }

  deadline = hint.time + window
  finish = played.finishes[hint.puzzle]
  finished_at = finish.time() else forever
  if finished_at <= hint.time { return :too_late }
  if next_hint_at is some(next) and next < finished_at and next <= deadline {
    return :needed_another
  }

  if finish is :solved(at) and at <= deadline { return :helped }
  if finish is :not_yet and played.end < deadline { return :undecided }
  if not (played.outcomes[hint.puzzle].span() is some(span) and span.from <= hint.time) {
    return :too_early
  }

  touches = played.touches[hint.puzzle]
  next_touch = touches.get(touches.partition_point(time => time < hint.time))
  if next_touch is some(time) and time <= min(deadline, finished_at) { :tried } else { :ignored }
}
