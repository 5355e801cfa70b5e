// What a team could have been working on at every moment.
import ./timing { Outcome }

// A time in which the same puzzles were open. It includes `from`, and not `to`.
pub data Stretch { from: Duration, to: Duration, open: List<Size> }

// The puzzle that held the whole team up, if there was only one thing to do.
pub fn Stretch.bottleneck(self) -> Size? {
  if @open is [only] { only } else { none }
}

// Returns them in order, with no gaps.
pub fn of(outcomes: [Outcome]) -> List<Stretch> {
  var changes = List<Duration>()
  for outcome in outcomes {
    if outcome.span() is some(span) and span.from < span.to { changes.extend([span.from, span.to]) }
  }

  changes.sort()
  changes.dedup()

  var stretches = List<Stretch>()
  for i in 1..changes.size {
    from = changes[i - 1]
    stretches.push(Stretch { from, to: changes[i], open: open_at(outcomes, from) })
  }

  stretches
}

fn open_at(outcomes: [Outcome], time: Duration) -> List<Size> {
  var open = List<Size>()
  for puzzle, outcome in outcomes {
    if outcome.span() is some(span) and span.from <= time < span.to { open.push(puzzle) }
  }

  open
}
