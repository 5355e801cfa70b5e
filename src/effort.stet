// How long a team is timed on a puzzle, which is SPENT and WORKED in the figures. A puzzle that's
// never finished may stay open to the end, but it's only timed while it's needed.
import ./game { Game }
import ./game_clock { Instant }
import ./unneeded

// Two readings of the game clock. A team that didn't solve the puzzle needed at least that long.
pub data Effort { from: Duration, to: Duration, is_solved: Bool }

pub fn Effort.length(self) -> Duration { @to - @from }

// From when the puzzle became solvable. It's none if it was never open.
pub fn spent(played: Game, puzzle: Size) -> Effort? {
  claim match played.outcomes[puzzle] {
    :solved(open) => result == Effort { from: open.from, to: open.to, is_solved: true }
    :skipped(some(open)) => result == Effort { from: open.from, to: open.to, is_solved: false }
    :unfinished(open) => result is some(timed)
      and not timed.is_solved
      and open.from == timed.from <= timed.to <= open.to
      and every time: Duration {
        (timed.from <= time < timed.to)
          == (open.from <= time < open.to
            and unneeded.is_needed(played.unneeded_since[puzzle], time))
      }
    :skipped(none) | :bypassed(_) | :locked => result is none
  }

  outcome = played.outcomes[puzzle]
  open = try outcome.span()
  to = match cut_short_at(played, puzzle) {
    some(at) => max(open.from, min(at.time, open.to))
    none => open.to
  }

  Effort { from: open.from, to, is_solved: outcome is :solved(_) }
}

// The part of the time spent from the first touch on. It's none without one.
pub fn worked(played: Game, puzzle: Size) -> Effort? {
  claim (result is not none)
    == any touch in played.touches[puzzle] { can_start_work(played, puzzle, touch) }

  // It begins with the earliest touch that can start it.
  claim if result is some(work) {
    (any touch in played.touches[puzzle] {
      touch.time == work.from and can_start_work(played, puzzle, touch)
    })
      and every touch in played.touches[puzzle] {
        if can_start_work(played, puzzle, touch) { work.from <= touch.time }
      }
  }

  // It ends when and how the time spent did.
  claim if result is some(work) {
    spent(played, puzzle) is some(whole)
      and work.to == whole.to
      and work.is_solved == whole.is_solved
  }

  // No team is timed on a puzzle that it couldn't have solved, and no time is negative.
  claim if result is some(work) {
    spent(played, puzzle) is some(whole) and whole.from <= work.from <= work.to <= whole.to
  }

  whole = try spent(played, puzzle)
  touches = played.touches[puzzle]
  first = try touches.get(touches.partition_point(touch => touch.time < whole.from))
  if first.time > whole.to { return none }

  // Even a touch with the last reading may be too late. It comes after a skip, and may come after
  // the stop in which the puzzle ceased to be needed.
  if played.outcomes[puzzle] is :skipped(_) and first.time == whole.to { return none }
  if cut_short_at(played, puzzle) is some(at) and at < first { return none }
  Effort { ..whole, from: first.time }
}

// When the puzzle stopped being needed, unless it was finished after all.
fn cut_short_at(played: Game, puzzle: Size) -> Instant? {
  if played.outcomes[puzzle] is :unfinished(_) { played.unneeded_since[puzzle] } else { none }
}

// The puzzle was solvable at that reading, and hadn't been finished before the touch. If it never
// was, it hadn't stopped being needed before the touch either.
spec fn can_start_work(played: Game, puzzle: Size, touch: Instant) -> Bool {
  match played.outcomes[puzzle] {
    :solved(span) => span.from <= touch.time <= span.to
    :unfinished(span) => span.from <= touch.time <= span.to
      and not (played.unneeded_since[puzzle] is some(at) and at < touch)
    :skipped(some(span)) => span.from <= touch.time < span.to
    :skipped(none) | :bypassed(_) | :locked => false
  }
}
