// What came of each hint.
import ./design { Design }
import ./game { Game }
import ./game_clock { Instant }
import ./moves { Hint }
import ./timing { Finish }

pub table Verdict | label: Str  | led_nowhere: Bool {
  helped          | "helped"    | false  // The team solved the puzzle within the hint window.
  undecided       | "undecided" | false  // The window was cut short, or is still open.
  too_late        | "late"      | true   // The puzzle was already finished.
  needed_another  | "followed"  | true   // The host gave another hint for it within the window.
  too_early       | "early"     | true   // The puzzle wasn't solvable yet.
  ignored         | "ignored"   | true   // The team didn't touch the puzzle within the window.
  tried           | "tried"     | true   // The team touched it, and didn't solve it.
}

// What came of the game's hint at position `i`, as README.md words it.
pub spec fn deserved(played: Game, i: Int, plan: Design) -> Verdict? {
  hint = try played.hints.get(i)
  finish = try played.finishes.get(hint.puzzle)
  deadline = hint.at.time + plan.hint_window
  if is_finished_by(finish, hint.at) { return :too_late }

  is_followed = any j in i + 1..played.hints.size {
    later = played.hints[j]
    later.puzzle == hint.puzzle
      and later.at.time <= deadline
      and not is_finished_by(finish, later.at)
  }

  if is_followed { return :needed_another }
  if finish is :solved(at) and at.time <= deadline { return :helped }
  if finish is :not_yet and played.end < deadline { return :undecided }
  if finish is :skipped(at) and at.time < deadline { return :undecided }

  puzzle = try plan.puzzles.get(hint.puzzle)
  if not timing.is_solvable(puzzle, played.finishes, hint.at) { return :too_early }

  is_tried = any touch in played.touches[hint.puzzle] { hint.at.time <= touch.time <= deadline }
  if is_tried { :tried } else { :ignored }
}

spec fn is_finished_by(finish: Finish, when: Instant) -> Bool {
  finish is :solved(at) | :skipped(at) and at <= when
}

// Returns a verdict for each of the game's hints.
pub fn verdicts(plan: Design, played: Game) -> List<Verdict> {
  claim result.size == played.hints.size
  claim every i, given in result { given == deserved(played, i, plan) }

  // A hint gets credit only for a solution by the team that came after it, within the room's
  // window.
  claim every i, hint in played.hints {
    if result[i] is :helped {
      played.finishes[hint.puzzle] is :solved(at)
        and hint.at < at
        and at.time <= hint.at.time + plan.hint_window
    }
  }

  // A hint is only blamed for how the team did if its puzzle was there to try for the whole window.
  claim every i, hint in played.hints {
    if result[i] is :too_early | :ignored | :tried {
      hint.at.time + plan.hint_window
        <= (played.finishes[hint.puzzle].instant()?.time else played.end)
    }
  }

  // No two hints get the credit for one solution.
  claim every j, later in played.hints {
    every i in 0..j {
      if result[i] is :helped and result[j] is :helped { played.hints[i].puzzle != later.puzzle }
    }
  }

  var next_hint_at = List<Instant?>.filled(plan.puzzles.size, none), found = List<Verdict>()
  for left, hint in reverse played.hints {
    invariant every k, given in found { given == deserved(played, played.hints.size - 1 - k, plan) }

    invariant every puzzle, next in next_hint_at { is_next(next, puzzle, played.hints, left) }

    found.push(verdict(hint, next_hint_at[hint.puzzle], plan, played))
    next_hint_at[hint.puzzle] = hint.at
  }

  found.reversed()
}

// `next` is when the puzzle's first hint from that position on was given.
spec fn is_next(next: Instant?, puzzle: Int, hints: [Hint], from: Int) -> Bool {
  0 <= from
    and (if next is some(at) {
      any j in from..hints.size { hints[j].puzzle == puzzle and hints[j].at == at }
    })
    and every j in from..hints.size {
      if hints[j].puzzle == puzzle { next is some(at) and at <= hints[j].at }
    }
}

// `next_hint_at` is when the next hint for the same puzzle was given.
fn verdict(hint: Hint, next_hint_at: Instant?, plan: Design, played: Game) -> Verdict {
  // A hint gets credit only for a solution by the team that came after it, within the window.
  claim if result is :helped {
    played.finishes[hint.puzzle] is :solved(at)
      and hint.at < at
      and at.time <= hint.at.time + plan.hint_window
  }

  claim every i, given in played.hints {
    if given == hint and is_next(next_hint_at, hint.puzzle, played.hints, i + 1) {
      result == deserved(played, i, plan)
    }
  }

  deadline = hint.at.time + plan.hint_window
  finish = played.finishes[hint.puzzle]
  finished_at = finish.instant() else Instant.last_at(forever)
  if finished_at <= hint.at { return :too_late }
  if next_hint_at is some(next) and next < finished_at and next.time <= deadline {
    return :needed_another
  }

  if finish is :solved(at) and at.time <= deadline { return :helped }
  if finish is :not_yet and played.end < deadline { return :undecided }
  if finish is :skipped(at) and at.time < deadline { return :undecided }

  unlocked = timing.solvable_from(plan.puzzles[hint.puzzle], played.finishes)
  if not (unlocked is some(from) and from <= hint.at) { return :too_early }

  touches = played.touches[hint.puzzle]
  next_touch = touches.get(touches.partition_point(touch => touch.time < hint.at.time))
  if next_touch is some(touch) and touch.time <= deadline { :tried } else { :ignored }
}
