// Adds up the games that were played under one design.
import ./design { Design }
import ./effort { Effort }
import ./game { Game, Status }
import ./hints { Verdict }
import ./stretches { Stretch }
import ./timing { Outcome }
import ./words { Phrase }

part proofs/report

// How often, and for how long in all, a puzzle was the only open one that was needed.
pub data Bottleneck { games: Int = 0, time: Duration = 0s }

pub data PuzzleRecord {
  outcomes: List<Outcome> = [],  // One for each game.
  spent: List<Effort> = [],      // One for each game in which it was open.
  worked: List<Effort> = [],     // One for each game in which a touch started work on it.
  early_touches: Int = 0,
  bottleneck: Bottleneck = Bottleneck {},
}

pub data Report {
  plan: Design,
  statuses: List<Status> = [],  // One for each game.
  left_out: Int = 0,            // The version's other games, which are void or struck.
  time_played: Duration = 0s,
  puzzles: List<PuzzleRecord>,
  shortcuts: Map<(Size, List<Size>), Int> = Map(),    // By the puzzle and the clues that it lacked.
  hints: Map<(Size, Phrase), List<Verdict>> = Map(),  // By the puzzle and the hint's words.
}

pub fn Report.new(plan: Design) -> Report {
  claim result.plan == plan and result.statuses.is_empty() and result.time_played == 0s
  claim result.puzzles.size == plan.puzzles.size
  claim every record in result.puzzles { record == PuzzleRecord {} }
  claim result.shortcuts.is_empty() and result.hints.is_empty()

  Report { plan, puzzles: List.filled(plan.puzzles.size, PuzzleRecord {}) }
}

pub fn Report.add(edit self, played: Game) {
  claim @plan == old @plan and @puzzles.size == old @puzzles.size
  claim @statuses == old @statuses + [played.status]
  claim @time_played == old @time_played + played.end

  // However the game ended, each of its puzzles is in the figures once, with the outcome it had.
  claim every puzzle in 0..played.outcomes.size {
    @puzzles[puzzle].outcomes == (old @puzzles)[puzzle].outcomes + [played.outcomes[puzzle]]
  }

  // The time spent on each puzzle is added once if there was any, and so is the time worked.
  claim every puzzle in 0..played.outcomes.size {
    @puzzles[puzzle].spent == (old @puzzles)[puzzle].spent + spent_on(puzzle, played)
  }

  claim every puzzle in 0..played.outcomes.size {
    @puzzles[puzzle].worked == (old @puzzles)[puzzle].worked + work_on(puzzle, played)
  }

  claim every puzzle, record in @puzzles {
    is_added(record.bottleneck, (old @puzzles)[puzzle].bottleneck, puzzle, played)
  }

  // Each bypass is one more shortcut, under the clues that it lacked, and nothing else is.
  claim every key: (Size, List<Size>) {
    (@shortcuts.get(key) else 0)
      == ((old @shortcuts).get(key) else 0) + Int(took_shortcut(key, @plan, played))
  }

  // Each hint adds its verdict to those of the same words for the same puzzle.
  claim every key: (Size, Phrase) {
    (@hints.get(key) else [])
      == ((old @hints).get(key) else []) + verdicts_on(key, played, @plan, played.hints.size)
  }

  @statuses.push(played.status)
  @time_played += played.end
  add_outcomes(edit @puzzles, played)
  add_bottlenecks(edit @puzzles, played)
  add_shortcuts(edit @shortcuts, @plan, played)
  add_hints(edit @hints, @plan, played)
}

fn add_outcomes(edit records: List<PuzzleRecord>, played: Game) {
  for puzzle in 0..played.outcomes.size {
    invariant records.size == old records.size and puzzle <= records.size
    invariant every i, record in records {
      record.bottleneck == (old records)[i].bottleneck
        and record.outcomes
          == (old records)[i].outcomes + if i < puzzle { [played.outcomes[i]] } else { [] }
    }

    invariant every i, record in records {
      record.spent == (old records)[i].spent + if i < puzzle { spent_on(i, played) } else { [] }
    }

    invariant every i, record in records {
      record.worked == (old records)[i].worked + if i < puzzle { work_on(i, played) } else { [] }
    }

    edit record = records[puzzle]
    record.outcomes.push(played.outcomes[puzzle])
    if effort.spent(played, puzzle) is some(spent) { record.spent.push(spent) }
    if effort.worked(played, puzzle) is some(work) { record.worked.push(work) }
    record.early_touches += played.early_touches(puzzle)
  }
}

fn add_bottlenecks(edit records: List<PuzzleRecord>, played: Game) {
  claim records.size == old records.size
  claim every puzzle, record in records {
    record.outcomes == (old records)[puzzle].outcomes
      and record.spent == (old records)[puzzle].spent
      and record.worked == (old records)[puzzle].worked
      and is_added(record.bottleneck, (old records)[puzzle].bottleneck, puzzle, played)
  }

  found = stretches.of(played)
  var held_up_by = Set<Size>()
  for done, stretch in found {
    invariant records.size == old records.size
    invariant every puzzle: Size {
      held_up_by.has(puzzle) == any earlier in found[..done] { earlier.needed == [puzzle] }
    }

    invariant every puzzle, record in records {
      was = (old records)[puzzle]
      record.outcomes == was.outcomes
        and record.spent == was.spent
        and record.worked == was.worked
        and record.bottleneck.games == was.bottleneck.games + Int(held_up_by.has(puzzle))
        and record.bottleneck.time
          == plus_time_as_bottleneck(was.bottleneck.time, puzzle, found[..done])
    }

    puzzle = stretch.bottleneck() else continue
    edit bottleneck = records[puzzle].bottleneck
    bottleneck.time += stretch.to - stretch.from
    if held_up_by.add(puzzle) { bottleneck.games += 1 }
  }

  prove every stretch in found {
    every puzzle: Size {
      every time: Duration {
        if stretch.from <= time < stretch.to {
          (stretch.needed == [puzzle]) == is_bottleneck(puzzle, played, time)
        }
      }
    }
  } by {
    lists_only(stretch, played, puzzle, time)
  }

  prove every stretch in found {
    every puzzle: Size {
      if stretch.needed == [puzzle] { is_bottleneck(puzzle, played, stretch.from) }
    }
  }
}

fn add_shortcuts(edit shortcuts: Map<(Size, List<Size>), Int>, plan: Design, played: Game) {
  for puzzle, outcome in played.outcomes {
    invariant every key: (Size, List<Size>) {
      (shortcuts.get(key) else 0)
        == ((old shortcuts).get(key) else 0)
          + Int(key.0 < puzzle and took_shortcut(key, plan, played))
    }

    if outcome is :bypassed(at) {
      missing = timing.missing_clues(plan.puzzles[puzzle], played.finishes, at)
      shortcuts.get_or_insert((puzzle, missing.sorted()), 0) += 1
    }
  }
}

fn add_hints(edit by_words: Map<(Size, Phrase), List<Verdict>>, plan: Design, played: Game) {
  verdicts = hints.verdicts(plan, played)
  for i, hint in played.hints {
    invariant every key: (Size, Phrase) {
      (by_words.get(key) else [])
        == ((old by_words).get(key) else []) + verdicts_on(key, played, plan, i)
    }

    by_words.get_or_insert((hint.puzzle, hint.text), []).push(verdicts[i])
  }
}

// ## What the claims mean

spec fn spent_on(puzzle: Size, played: Game) -> List<Effort> {
  if puzzle < played.outcomes.size and effort.spent(played, puzzle) is some(spent) {
    [spent]
  } else {
    []
  }
}

spec fn work_on(puzzle: Size, played: Game) -> List<Effort> {
  if puzzle < played.outcomes.size and effort.worked(played, puzzle) is some(work) {
    [work]
  } else {
    []
  }
}

// A game counts once if that puzzle was ever its bottleneck, and adds the time of all such
// stretches.
spec fn is_added(now: Bottleneck, was: Bottleneck, puzzle: Int, played: Game) -> Bool {
  was_bottleneck = any time: Duration { is_bottleneck(puzzle, played, time) }
  now.games == was.games + Int(was_bottleneck)
    and now.time == plus_time_as_bottleneck(was.time, puzzle, stretches.of(played))
}

spec fn plus_time_as_bottleneck(time: Duration, puzzle: Int, all: [Stretch]) -> Duration {
  last = all.last() else return time
  earlier = plus_time_as_bottleneck(time, puzzle, all[..all.size - 1])
  if last.needed is [only] and only == puzzle { earlier + (last.to - last.from) } else { earlier }
}

// It was the only puzzle that was both open and needed at that reading.
spec fn is_bottleneck(puzzle: Int, played: Game, time: Duration) -> Bool {
  stretches.is_open_and_needed(puzzle, played, time) and every other in 0..played.outcomes.size {
    other == puzzle or not stretches.is_open_and_needed(other, played, time)
  }
}

spec fn took_shortcut(key: (Size, List<Size>), plan: Design, played: Game) -> Bool {
  played.outcomes.get(key.0) is some(:bypassed(at))
    and plan.puzzles.get(key.0) is some(puzzle)
    and key.1 == timing.missing_clues(puzzle, played.finishes, at).sorted()
}

// The verdicts on such hints, among the game's first `count`.
spec fn verdicts_on(key: (Size, Phrase), played: Game, plan: Design, count: Int) -> List<Verdict> {
  decreases count

  hint = played.hints.get(count - 1) else return []
  earlier = verdicts_on(key, played, plan, count - 1)
  if key == (hint.puzzle, hint.text) and hints.deserved(played, count - 1, plan) is some(verdict) {
    earlier + [verdict]
  } else {
    earlier
  }
}
