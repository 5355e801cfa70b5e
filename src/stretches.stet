// What a team could have been working on at every moment.
import ./design { Design }
import ./events { Event }
import ./game { Game }
import ./game_clock { GameClock, Instant }
import ./timing { Outcome }
import ./unneeded

// A time in which the same puzzles were open, and the same ones of those were needed. It includes
// `from`, and not `to`.
pub data Stretch { from: Duration, to: Duration, open: List<Size>, needed: List<Size> }

// The puzzle that held the whole team up, if only one of the open ones was needed.
pub fn Stretch.bottleneck(self) -> Size? {
  claim (result is not none) == (@needed.size == 1)
  claim if result is some(only) { @needed[0] == only }

  if @needed is [only] { only } else { none }
}

pub spec fn is_open(outcome: Outcome, time: Duration) -> Bool {
  outcome.span() is some(span) and span.from <= time < span.to
}

pub spec fn is_open_and_needed(puzzle: Int, played: Game, time: Duration) -> Bool {
  0 <= puzzle < played.outcomes.size
    and is_open(played.outcomes[puzzle], time)
    and unneeded.is_needed(played.unneeded_since[puzzle], time)
}

pub spec fn lists_puzzles(open: [Size], puzzle_count: Int) -> Bool {
  every j, puzzle in open {
    puzzle < puzzle_count and every i in 0..j { open[i] < puzzle }
  }
}

// Returns them in order, with no gaps.
pub fn of(played: Game) -> List<Stretch> {
  // Throughout a stretch, the puzzles that it lists are exactly those that were open, and that
  // were needed too.
  claim every stretch in result {
    every time: Duration {
      if stretch.from <= time < stretch.to {
        every puzzle in 0..played.outcomes.size {
          stretch.open.has(puzzle) == is_open(played.outcomes[puzzle], time)
            and stretch.needed.has(puzzle) == is_open_and_needed(puzzle, played, time)
        }
      }
    }
  }

  // It lists each of them once, and nothing else.
  claim every stretch in result {
    lists_puzzles(stretch.open, played.outcomes.size)
      and lists_puzzles(stretch.needed, played.outcomes.size)
  }

  // Each takes some time, and begins where the one before it ended.
  claim every i, stretch in result {
    stretch.from < stretch.to and if i > 0 { result[i - 1].to == stretch.from }
  }

  // No moment at which a puzzle was open is left out.
  claim every outcome in played.outcomes {
    every time: Duration {
      if is_open(outcome, time) {
        any stretch in result { stretch.from <= time < stretch.to }
      }
    }
  }

  changes = change_times(played)
  var stretches = List<Stretch>()
  for i in 1..changes.size {
    invariant if changes.size > 0 { (stretches.last()?.to else changes[0]) == changes[i - 1] }

    invariant every time: Duration {
      if changes.size > 0 and changes[0] <= time < changes[i - 1] {
        any stretch in stretches { stretch.from <= time < stretch.to }
      }
    }

    from = changes[i - 1]
    if from < changes[i] { stretches.push(stretch_at(played, from, changes[i])) }
  }

  stretches
}

// The times at which a puzzle opened, closed or stopped being needed while it was open, in order.
fn change_times(played: Game) -> List<Duration> {
  claim every i in 0..result.size {
    every j in i..result.size { result[i] <= result[j] }
  }

  claim every puzzle, outcome in played.outcomes {
    if outcome.span() is some(span) and span.from < span.to {
      result.has(span.from)
        and result.has(span.to)
        and if played.unneeded_since[puzzle] is some(at) and span.from < at.time < span.to {
          result.has(at.time)
        }
    }
  }

  var changes = List<Duration>()
  for puzzle, outcome in played.outcomes {
    if outcome.span() is some(span) and span.from < span.to {
      changes.push(span.from)
      changes.push(span.to)
      if played.unneeded_since[puzzle] is some(at) and span.from < at.time < span.to {
        changes.push(at.time)
      }
    }
  }

  changes.sorted()
}

// It lists the puzzles as they stood at `from`.
fn stretch_at(played: Game, from: Duration, to: Duration) -> Stretch {
  claim result.from == from and result.to == to
  claim every puzzle, outcome in played.outcomes {
    result.open.has(puzzle) == is_open(outcome, from)
      and result.needed.has(puzzle) == is_open_and_needed(puzzle, played, from)
  }

  claim lists_puzzles(result.open, played.outcomes.size)
  claim lists_puzzles(result.needed, played.outcomes.size)

  var open = List<Size>(), needed = List<Size>()
  for puzzle, outcome in played.outcomes {
    invariant lists_puzzles(open, puzzle) and lists_puzzles(needed, puzzle)

    if outcome.span() is some(span) and span.from <= from < span.to {
      open.push(puzzle)
      if not (played.unneeded_since[puzzle] is some(at) and at.time <= from) { needed.push(puzzle) }
    }
  }

  Stretch { from, to, open, needed }
}

// At every reading that a team has played, and right now if it's still playing, at least one open
// puzzle is needed.
pub proof fn one_is_always_needed(plan: Design, clock: GameClock, events: [Event], time: Duration) {
  require design.can_all_be_reached(plan.puzzles) and game.replay(plan, clock, events) returns _

  spec played = game.replay(plan, clock, events)
  claim if 0s <= time < played.end {
    any puzzle in 0..played.outcomes.size { is_open_and_needed(puzzle, played, time) }
  }

  claim if played.status is :playing {
    any puzzle, outcome in played.outcomes {
      outcome is :unfinished(_) and unneeded.is_needed(played.unneeded_since[puzzle], played.end)
    }
  }

  if 0s <= time < played.end {
    unneeded.one_is_needed_until_the_exit(
      plan.puzzles,
      played.finishes,
      played.unneeded_since,
      Instant.last_at(time),
    )
  }

  if played.status is :playing {
    unneeded.one_is_needed_until_the_exit(
      plan.puzzles,
      played.finishes,
      played.unneeded_since,
      Instant.last_at(played.end),
    )
  }
}
