// When each puzzle became solvable, and what came of it. Lengths of time are on the game clock.
import ./design { Puzzle, Route }
import ./game_clock { Instant, kickoff }

// How a puzzle was first finished. It's skipped by the host, or because staff left it open.
pub type Finish = not_yet | solved(at: Instant) | skipped(at: Instant)

pub fn Finish.instant(self) -> Instant? {
  match self {
    :solved(at) | :skipped(at) => at
    :not_yet => none
  }
}

// A time in which a puzzle was open: solvable and not finished, whether or not it was needed. It
// includes `from`, and not `to`. The part that the figures count is an Effort.
pub data Span { from: Duration, to: Duration }

pub type Outcome =
  | solved(Span)
  | bypassed(at: Instant)  // Solved before it was solvable.
  | unfinished(Span)       // Solvable until the game ended.
  | skipped(Span?)         // It has no span if it was skipped while it was locked.
  | locked                 // Never solvable.

// When the team could have been working on the puzzle.
pub fn Outcome.span(self) -> Span? {
  // A bypass has no time, and an unfinished puzzle keeps the time that it was open.
  claim if self is :bypassed(_) | :locked | :skipped(none) { result is none }
  claim if self is :solved(span) | :unfinished(span) | :skipped(some(span)) { result == span }

  match self {
    :solved(span) | :unfinished(span) => span
    :skipped(span) => span
    :bypassed(_) | :locked => none
  }
}

spec fn has_every_clue(route: Route, finishes: [Finish], when: Instant) -> Bool {
  every clue in route.clues {
    clue < finishes.size and (finishes[clue] is :solved(at) | :skipped(at)) and at <= when
  }
}

// The game has begun, and the puzzle's prerequisites are met.
pub spec fn is_solvable(puzzle: Puzzle, finishes: [Finish], when: Instant) -> Bool {
  when >= kickoff and any route in puzzle.routes { has_every_clue(route, finishes, when) }
}

// The span begins at the very moment that the puzzle became solvable.
pub spec fn starts_on_time(span: Span, puzzle: Puzzle, finishes: [Finish]) -> Bool {
  any from: Instant {
    from.time == span.from
      and every when: Instant { is_solvable(puzzle, finishes, when) == (when >= from) }
  }
}

fn completed_at(route: Route, finishes: [Finish]) -> Instant? {
  claim every when: Instant {
    (when >= kickoff and has_every_clue(route, finishes, when))
      == (result is some(at) and at <= when)
  }

  var latest = kickoff
  for clue in route.clues { latest = max(latest, try finishes[clue].instant()) }

  latest
}

pub fn solvable_from(puzzle: Puzzle, finishes: [Finish]) -> Instant? {
  claim every when: Instant {
    is_solvable(puzzle, finishes, when) == (result is some(at) and at <= when)
  }

  var earliest: Instant? = none
  for route in puzzle.routes {
    at = completed_at(route, finishes) else continue
    earliest = min(at, earliest else at)
  }

  earliest
}

// `own` is the puzzle's finish, and `finishes` has every puzzle's, by position.
pub spec fn is_right(
  outcome: Outcome,
  puzzle: Puzzle,
  own: Finish,
  finishes: [Finish],
  end: Duration,
) -> Bool {
  match own {
    :solved(at) => if is_solvable(puzzle, finishes, at) {
      outcome is :solved(span) and starts_on_time(span, puzzle, finishes) and span.to == at.time
    } else {
      outcome == :bypassed(at)
    }
    :skipped(at) => if is_solvable(puzzle, finishes, at) {
      outcome is :skipped(some(span))
        and starts_on_time(span, puzzle, finishes)
        and span.to == at.time
    } else {
      outcome is :skipped(none)
    }
    :not_yet => if is_solvable(puzzle, finishes, Instant.last_at(end)) {
      outcome is :unfinished(span) and starts_on_time(span, puzzle, finishes) and span.to == end
    } else {
      outcome is :locked
    }
  }
}

pub fn judge(puzzle: Puzzle, own: Finish, finishes: [Finish], end: Duration) -> Outcome {
  claim is_right(result, puzzle, own, finishes, end)

  // No team is timed on a puzzle that it couldn't have solved, and no time is negative.
  claim if result.span() is some(span) {
    is_solvable(puzzle, finishes, Instant.last_at(span.from)) and 0s <= span.from <= span.to
  }

  to = own.instant() else Instant.last_at(end)
  span: Span? = if solvable_from(puzzle, finishes) is some(from) and from <= to {
    Span { from: from.time, to: to.time }
  } else {
    none
  }

  match own {
    :solved(at) => :solved(span else return :bypassed(at))
    :skipped(_) => :skipped(span)
    :not_yet => :unfinished(span else return :locked)
  }
}

spec fn lacking(route: Route, finishes: [Finish], when: Instant) -> List<Size> {
  route.clues.filter(clue => {
    not (finishes.get(clue) is some(:solved(at) | :skipped(at)) and at <= when)
  })
}

// The clues that were still unfinished by then, on the route that lacked the fewest.
pub fn missing_clues(puzzle: Puzzle, finishes: [Finish], when: Instant) -> List<Size> {
  claim any route in puzzle.routes { result == lacking(route, finishes, when) }
  claim every route in puzzle.routes { result.size <= lacking(route, finishes, when).size }

  // A shortcut always names a clue.
  claim if when >= kickoff and not is_solvable(puzzle, finishes, when) { result.size > 0 }

  by_route = puzzle.routes.map(route => {
    route.clues.filter(clue => not (finishes[clue].instant() is some(at) and at <= when))
  })

  by_route.min_by(missing => missing.size) else panic("a puzzle has at least one route")
}
