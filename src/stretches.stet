// What a team could have been working on at every moment.
import ./timing { Outcome }

// A time in which the same puzzles were open. It includes `from`, and not `to`.
pub data Stretch { from: Duration, to: Duration, open: List<Size> }

// The puzzle that held the whole team up, if there was only one thing to do.
pub fn Stretch.bottleneck(self) -> Size? {
  claim (result is not none) == (@open.size == 1)
  claim if result is some(only) { @open[0] == only }

  if @open is [only] { only } else { none }
}

pub spec fn is_open(outcome: Outcome, time: Duration) -> Bool {
  outcome.span() is some(span) and span.from <= time < span.to
}

pub spec fn lists_puzzles(open: [Size], puzzle_count: Int) -> Bool {
  every j, puzzle in open {
    puzzle < puzzle_count and every i in 0..j { open[i] < puzzle }
  }
}

// Returns them in order, with no gaps.
pub fn of(outcomes: [Outcome]) -> List<Stretch> {
  // Throughout a stretch, the puzzles that it lists are exactly those that were open.
  claim every stretch in result {
    every time: Duration {
      if stretch.from <= time < stretch.to {
        every puzzle in 0..outcomes.size {
          stretch.open.has(puzzle) == is_open(outcomes[puzzle], time)
        }
      }
    }
  }

  // It lists each of them once, and nothing else.
  claim every stretch in result { lists_puzzles(stretch.open, outcomes.size) }

  // Each takes some time, and begins where the one before it ended.
  claim every i, stretch in result {
    stretch.from < stretch.to and if i > 0 { result[i - 1].to == stretch.from }
  }

  // No moment at which a puzzle was open is left out.
  claim every outcome in outcomes {
    every time: Duration {
      if is_open(outcome, time) {
        any stretch in result { stretch.from <= time < stretch.to }
      }
    }
  }

  changes = change_times(outcomes)
  var stretches = List<Stretch>()
  for i in 1..changes.size {
    invariant if changes.size > 0 { (stretches.last()?.to else changes[0]) == changes[i - 1] }
    invariant every k, stretch in stretches {
      stretch.from < stretch.to and if k > 0 { stretches[k - 1].to == stretch.from }
    }

    invariant every time: Duration {
      if changes.size > 0 and changes[0] <= time < changes[i - 1] {
        any stretch in stretches { stretch.from <= time < stretch.to }
      }
    }

    from = changes[i - 1]
    if from < changes[i] {
      stretches.push(Stretch { from, to: changes[i], open: open_at(outcomes, from) })
    }
  }

  stretches
}

// The times at which a puzzle opened or closed, in order.
fn change_times(outcomes: [Outcome]) -> List<Duration> {
  claim every i in 0..result.size {
    every j in i..result.size { result[i] <= result[j] }
  }

  claim every outcome in outcomes {
    if outcome.span() is some(span) and span.from < span.to {
      result.has(span.from) and result.has(span.to)
    }
  }

  var changes = List<Duration>()
  for outcome in outcomes {
    if outcome.span() is some(span) and span.from < span.to {
      changes.push(span.from)
      changes.push(span.to)
    }
  }

  changes.sorted()
}

fn open_at(outcomes: [Outcome], time: Duration) -> List<Size> {
  claim every puzzle in 0..outcomes.size { result.has(puzzle) == is_open(outcomes[puzzle], time) }
  claim lists_puzzles(result, outcomes.size)

  var open = List<Size>()
  for puzzle, outcome in outcomes {
    invariant lists_puzzles(open, puzzle)

    if outcome.span() is some(span) and span.from <= time < span.to { open.push(puzzle) }
  }

  open
}
