// One puzzle's figures over many games.
import ./timing { Outcome }

// The time by which half of the teams that reached a puzzle had solved it. A team that didn't
// finish might have needed one more moment or forever, so the median may only be known to lie in a
// range.
pub data Median { at_least: Duration, at_most: Duration? }

pub data Figures {
  solved: Size,
  bypassed: Size,
  unfinished: Size,
  skipped: Size,
  locked: Size,
  median: Median?,  // It's none if no team ever had the puzzle open.
}

// `outcomes` has one for each game.
pub fn of(outcomes: [Outcome]) -> Figures {
  // Every game is counted once, and an unfinished one as unfinished.
  claim result.solved + result.bypassed + result.unfinished + result.skipped + result.locked
    == outcomes.size
  claim result.solved == outcomes.count(outcome => outcome is :solved(_))
  claim result.bypassed == outcomes.count(outcome => outcome is :bypassed(_))
  claim result.unfinished == outcomes.count(outcome => outcome is :unfinished(_))

  var figures = Figures {
    solved: 0,
    bypassed: 0,
    unfinished: 0,
    skipped: 0,
    locked: 0,
    median: median(outcomes),
  }

  for outcome in outcomes {
    match outcome {
      :solved(_) => figures.solved += 1
      :bypassed(_) => figures.bypassed += 1
      :unfinished(_) => figures.unfinished += 1
      :skipped(_) => figures.skipped += 1
      :locked => figures.locked += 1
    }
  }

  figures
}

fn median(outcomes: [Outcome]) -> Median? {
  spent = outcomes.filter_map(outcome => outcome.span()?.length()).sorted()
  if spent.is_empty() { return none }

  solving_times = outcomes.filter_map(solving_time).sorted()
  middle = (spent.size - 1) / 2
  Median { at_least: spent[middle], at_most: solving_times.get(middle) }
}

fn solving_time(outcome: Outcome) -> Duration? {
  if outcome is :solved(span) { span.length() } else { none }
}
