// What a team could have been working on at every moment.
import ./timing { Outcome }

// A time in which the same puzzles were open. It includes `from`, and not `to`.
pub data Stretch { from: Duration, to: Duration, open: List<Size> }

// The puzzle that held the whole team up, if there was only one thing to do.
pub fn Stretch.bottleneck(self) -> Size? {
  if @open is [only] { only } else { none }
}

spec fn is_open(outcome: Outcome, time: Duration) -> Bool {
  outcome.span() is some(span) and span.from <= time < span.to
}

// Returns them in order, with no gaps.
pub fn of(outcomes: [Outcome]) -> List<Stretch> {
  // Throughout a stretch, the puzzles that it lists are exactly those that were open.
  claim every stretch in result {
    every time: Duration {
      if stretch.from <= time < stretch.to {
        every puzzle in 0..outcomes.size {
          stretch.open.has(puzzle) == is_open(outcomes[puzzle], time)
        }
      }
    }
  }

  changes = change_times(outcomes)
  var stretches = List<Stretch>()
  for i in 1..changes.size {
    from = changes[i - 1]
    if from < changes[i] {
      stretches.push(Stretch { from, to: changes[i], open: open_at(outcomes, from) })
    }
  }

  stretches
}

// The times at which a puzzle opened or closed, in order.
fn change_times(outcomes: [Outcome]) -> List<Duration> {
  claim every i in 0..result.size {
    every j in i..result.size { result[i] <= result[j] }
  }

  claim every outcome in outcomes {
    if outcome.span() is some(span) and span.from < span.to {
      result.has(span.from) and result.has(span.to)
    }
  }

  var changes = List<Duration>()
  for outcome in outcomes {
    if outcome.span() is some(span) and span.from < span.to {
      changes.push(span.from)
      changes.push(span.to)
    }
  }

  changes.sorted()
}

fn open_at(outcomes: [Outcome], time: Duration) -> List<Size> {
  claim every puzzle in 0..outcomes.size { result.has(puzzle) == is_open(outcomes[puzzle], time) }

  var open = List<Size>()
  for puzzle, outcome in outcomes {
    if outcome.span() is some(span) and span.from <= time < span.to { open.push(puzzle) }
  }

  open
}
