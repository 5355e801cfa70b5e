// One puzzle's figures over many games.
import ./timing { Outcome }

// The time by which half of the teams that reached a puzzle had solved it. A team that didn't
// finish might have needed one more moment or forever, so the median may only be known to lie in a
// range.
pub data Median { at_least: Duration, at_most: Duration? }

pub data Figures {
  solved: Size,
  bypassed: Size,
  unfinished: Size,
  skipped: Size,
  locked: Size,
  median: Median?,  // It's none if no team ever had the puzzle open.
}

// `outcomes` has one for each game.
pub fn of(outcomes: [Outcome]) -> Figures {
  // Every game is counted once, and an unfinished one as unfinished.
  claim result.solved + result.bypassed + result.unfinished + result.skipped + result.locked
    == outcomes.size
  claim result.solved == outcomes.count(outcome => outcome is :solved(_))
  claim result.bypassed == outcomes.count(outcome => outcome is :bypassed(_))
  claim result.unfinished == outcomes.count(outcome => outcome is :unfinished(_))
  claim result.skipped == outcomes.count(outcome => outcome is :skipped(_))
  claim result.locked == outcomes.count(outcome => outcome is :locked)
  claim result.median == median(outcomes)

  var figures = Figures {
    solved: 0,
    bypassed: 0,
    unfinished: 0,
    skipped: 0,
    locked: 0,
    median: median(outcomes),
  }

  for outcome in outcomes {
    match outcome {
      :solved(_) => figures.solved += 1
      :bypassed(_) => figures.bypassed += 1
      :unfinished(_) => figures.unfinished += 1
      :skipped(_) => figures.skipped += 1
      :locked => figures.locked += 1
    }
  }

  figures
}

spec fn reached(outcomes: [Outcome]) -> Int {
  outcomes.count(outcome => outcome.span() is not none)
}

pub fn median(outcomes: [Outcome]) -> Median? {
  claim (result is none) == (reached(outcomes) == 0)

  // Of all the teams that had the puzzle open, finished or not, half solved it within `at_most`,
  // and fewer than half spent less than `at_least` on it.
  claim if result is some(range) and range.at_most is some(most) {
    2 * outcomes.count(outcome => outcome is :solved(span) and span.length() <= most)
      >= reached(outcomes)
  }

  claim if result is some(range) {
    2 * outcomes.count(outcome => outcome.span() is some(span) and span.length() < range.at_least)
      < reached(outcomes)
  }

  // The range is no wider than it has to be.
  claim if result is some(range) {
    2 * outcomes.count(outcome => outcome.span() is some(span) and span.length() <= range.at_least)
      >= reached(outcomes)
  }

  claim if result is some(range) {
    match range.at_most {
      some(most) => 2 * outcomes.count(outcome => outcome is :solved(span) and span.length() < most)
        < reached(outcomes)
      none => 2 * outcomes.count(outcome => outcome is :solved(_)) < reached(outcomes)
    }
  }

  spent = outcomes.filter_map(outcome => outcome.span()?.length())
  if spent.is_empty() { return none }

  solving_times = outcomes.filter_map(solving_time)
  middle = (spent.size - 1) / 2
  at_least = at_rank(spent, middle)
  proof counts_agree(outcomes, at_least)
  if middle >= solving_times.size { return Median { at_least, at_most: none } }

  at_most = at_rank(solving_times, middle)
  proof counts_agree(outcomes, at_most)
  Median { at_least, at_most }
}

// Counting the times comes to the same as counting the outcomes that they're taken from.
proof fn counts_agree(outcomes: [Outcome], limit: Duration) {
  claim outcomes.filter_map(solving_time).count(time => time <= limit)
    == outcomes.count(outcome => outcome is :solved(span) and span.length() <= limit)
  claim outcomes.filter_map(outcome => outcome.span()?.length()).count(time => time < limit)
    == outcomes.count(outcome => outcome.span() is some(span) and span.length() < limit)
  claim outcomes.filter_map(solving_time).count(time => time < limit)
    == outcomes.count(outcome => outcome is :solved(span) and span.length() < limit)
  claim outcomes.filter_map(outcome => outcome.span()?.length()).count(time => time <= limit)
    == outcomes.count(outcome => outcome.span() is some(span) and span.length() <= limit)
  claim outcomes.filter_map(solving_time).size == outcomes.count(outcome => outcome is :solved(_))

  if outcomes.size > 0 { counts_agree(outcomes[..outcomes.size - 1], limit) }
}

// The shortest time has rank 0.
fn at_rank(times: [Duration], rank: Size) -> Duration {
  require rank < times.size
  claim times.count(time => time < result) <= rank
  claim times.count(time => time <= result) > rank

  sorted = times.sorted()
  found = sorted[rank]
  found
}

fn solving_time(outcome: Outcome) -> Duration? {
  if outcome is :solved(span) { span.length() } else { none }
}
