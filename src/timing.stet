// When each puzzle became solvable, and what came of it. Times here are readings of the game clock.
import ./design { Puzzle, Route }

// How a puzzle was first finished. The host skips one to let the team past it.
pub type Finish = not_yet | solved(at: Duration) | skipped(at: Duration)

pub fn Finish.time(self) -> Duration? {
  match self {
    :solved(at) | :skipped(at) => at
    :not_yet => none
  }
}

// A time in which a puzzle was solvable and not finished. It includes `from`, and not `to`.
pub data Span { from: Duration, to: Duration }

pub fn Span.length(self) -> Duration { @to - @from }

pub type Outcome =
  | solved(Span)
  | bypassed(at: Duration)  // Solved before it was solvable.
  | unfinished(Span)        // Solvable until the game ended.
  | skipped(Span?)          // It has no span if the host skipped it while it was locked.
  | locked                  // Never solvable.

// When the team could have been working on the puzzle.
pub fn Outcome.span(self) -> Span? {
  // A bypass has no time, and an unfinished puzzle keeps the time that was spent on it.
  claim if self is :bypassed(_) | :locked | :skipped(none) { result is none }
  claim if self is :solved(span) | :unfinished(span) | :skipped(some(span)) { result == span }

  match self {
    :solved(span) | :unfinished(span) => span
    :skipped(span) => span
    :bypassed(_) | :locked => none
  }
}

spec fn has_every_clue(route: Route, finishes: [Finish], time: Duration) -> Bool {
  every clue in route.clues {
    clue < finishes.size and (finishes[clue] is :solved(at) | :skipped(at)) and at <= time
  }
}

// The game has begun, and the puzzle's prerequisites are met.
pub spec fn is_solvable(puzzle: Puzzle, finishes: [Finish], time: Duration) -> Bool {
  time >= 0s and any route in puzzle.routes { has_every_clue(route, finishes, time) }
}

// The span begins at the very moment that the puzzle became solvable.
pub spec fn starts_on_time(span: Span, puzzle: Puzzle, finishes: [Finish]) -> Bool {
  every time: Duration { is_solvable(puzzle, finishes, time) == (time >= span.from) }
}

fn completed_at(route: Route, finishes: [Finish]) -> Duration? {
  claim every time: Duration {
    (time >= 0s and has_every_clue(route, finishes, time)) == (result is some(at) and at <= time)
  }

  var latest = 0s
  for clue in route.clues { latest = max(latest, try finishes[clue].time()) }

  latest
}

fn solvable_from(puzzle: Puzzle, finishes: [Finish]) -> Duration? {
  claim every time: Duration {
    is_solvable(puzzle, finishes, time) == (result is some(at) and at <= time)
  }

  var earliest: Duration? = none
  for route in puzzle.routes {
    at = completed_at(route, finishes) else continue
    earliest = min(at, earliest else at)
  }

  earliest
}

// `own` is the puzzle's finish, and `finishes` has every puzzle's, by position.
pub spec fn is_right(
  outcome: Outcome,
  puzzle: Puzzle,
  own: Finish,
  finishes: [Finish],
  end: Duration,
) -> Bool {
  match own {
    :solved(at) => if is_solvable(puzzle, finishes, at) {
      outcome is :solved(span) and starts_on_time(span, puzzle, finishes) and span.to == at
    } else {
      outcome == :bypassed(at)
    }
    :skipped(at) => if is_solvable(puzzle, finishes, at) {
      outcome is :skipped(some(span)) and starts_on_time(span, puzzle, finishes) and span.to == at
    } else {
      outcome is :skipped(none)
    }
    :not_yet => if is_solvable(puzzle, finishes, end) {
      outcome is :unfinished(span) and starts_on_time(span, puzzle, finishes) and span.to == end
    } else {
      outcome is :locked
    }
  }
}

pub fn judge(puzzle: Puzzle, own: Finish, finishes: [Finish], end: Duration) -> Outcome {
  claim is_right(result, puzzle, own, finishes, end)

  // No team is timed on a puzzle that it couldn't have solved, and no time is negative.
  claim if result.span() is some(span) {
    is_solvable(puzzle, finishes, span.from) and 0s <= span.from <= span.to
  }

  to = own.time() else end
  span: Span? = if solvable_from(puzzle, finishes) is some(from) and from <= to {
    Span { from, to }
  } else {
    none
  }

  match own {
    :solved(at) => :solved(span else return :bypassed(at))
    :skipped(_) => :skipped(span)
    :not_yet => :unfinished(span else return :locked)
  }
}

spec fn lacking(route: Route, finishes: [Finish], time: Duration) -> List<Size> {
  route.clues.filter(clue => {
    not (finishes.get(clue) is some(:solved(at) | :skipped(at)) and at <= time)
  })
}

// The clues that were still unfinished at `time`, on the route that lacked the fewest.
pub fn missing_clues(puzzle: Puzzle, finishes: [Finish], time: Duration) -> List<Size> {
  claim any route in puzzle.routes { result == lacking(route, finishes, time) }
  claim every route in puzzle.routes { result.size <= lacking(route, finishes, time).size }

  // A shortcut always names a clue.
  claim if time >= 0s and not is_solvable(puzzle, finishes, time) { result.size > 0 }

  by_route = puzzle.routes.map(route => {
    route.clues.filter(clue => not (finishes[clue].time() is some(at) and at <= time))
  })

  by_route.min_by(missing => missing.size) else panic("a puzzle has at least one route")
}
