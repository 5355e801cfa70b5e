// One puzzle's figures over many games.
import ./effort { Effort }
import ./timing { Outcome }

// The time by which half of the teams that reached a puzzle had solved it. A team that didn't
// finish might have needed one more moment or forever, so the median may only be known to lie in a
// range.
pub data Median { at_least: Duration, at_most: Duration? }

pub data Counts { solved: Size, bypassed: Size, unfinished: Size, skipped: Size, locked: Size }

// `outcomes` has one for each game.
pub fn counts(outcomes: [Outcome]) -> Counts {
  // Every game is counted once, and an unfinished one as unfinished.
  claim result.solved + result.bypassed + result.unfinished + result.skipped + result.locked
    == outcomes.size
  claim result.solved == outcomes.count(outcome => outcome is :solved(_))
  claim result.bypassed == outcomes.count(outcome => outcome is :bypassed(_))
  claim result.unfinished == outcomes.count(outcome => outcome is :unfinished(_))
  claim result.skipped == outcomes.count(outcome => outcome is :skipped(_))
  claim result.locked == outcomes.count(outcome => outcome is :locked)

  var found = Counts { solved: 0, bypassed: 0, unfinished: 0, skipped: 0, locked: 0 }
  for outcome in outcomes {
    match outcome {
      :solved(_) => found.solved += 1
      :bypassed(_) => found.bypassed += 1
      :unfinished(_) => found.unfinished += 1
      :skipped(_) => found.skipped += 1
      :locked => found.locked += 1
    }
  }

  found
}

// `efforts` has one for each team that had the puzzle open, or for each that worked on it.
pub fn median(efforts: [Effort]) -> Median? {
  claim (result is none) == (efforts.size == 0)

  // Of all those teams, finished or not, half solved it within `at_most`, and fewer than half
  // spent less than `at_least` on it.
  claim if result is some(range) and range.at_most is some(most) {
    2 * efforts.count(effort => effort.is_solved and effort.length() <= most) >= efforts.size
  }

  claim if result is some(range) {
    2 * efforts.count(effort => effort.length() < range.at_least) < efforts.size
  }

  // The range is no wider than it has to be.
  claim if result is some(range) {
    2 * efforts.count(effort => effort.length() <= range.at_least) >= efforts.size
  }

  claim if result is some(range) {
    match range.at_most {
      some(most) =>
        2 * efforts.count(effort => effort.is_solved and effort.length() < most) < efforts.size
      none => 2 * efforts.count(effort => effort.is_solved) < efforts.size
    }
  }

  if efforts.is_empty() { return none }

  times = efforts.map(effort => effort.length())
  solving_times = efforts.filter_map(solving_time)
  middle = (times.size - 1) / 2
  at_least = at_rank(times, middle)
  if middle >= solving_times.size { return Median { at_least, at_most: none } }

  at_most = at_rank(solving_times, middle)
  proof counts_agree(efforts, at_most)
  Median { at_least, at_most }
}

// Counting the times comes to the same as counting the efforts that they're taken from.
proof fn counts_agree(efforts: [Effort], limit: Duration) {
  claim efforts.filter_map(solving_time).count(time => time <= limit)
    == efforts.count(effort => effort.is_solved and effort.length() <= limit)
  claim efforts.filter_map(solving_time).count(time => time < limit)
    == efforts.count(effort => effort.is_solved and effort.length() < limit)
  claim efforts.filter_map(solving_time).size == efforts.count(effort => effort.is_solved)

  if efforts.size > 0 { counts_agree(efforts[..efforts.size - 1], limit) }
}

// The shortest time has rank 0.
fn at_rank(times: [Duration], rank: Size) -> Duration {
  require rank < times.size
  claim times.count(time => time < result) <= rank
  claim times.count(time => time <= result) > rank

  sorted = times.sorted()
  found = sorted[rank]
  found
}

fn solving_time(effort: Effort) -> Duration? {
  if effort.is_solved { effort.length() } else { none }
}
