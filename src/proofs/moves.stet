// Lemmas about a game's moves.
part of moves

spec fn first_finish(puzzle: Int, moves: [Move]) -> Finish {
  claim result is :not_yet
    or any move in moves { move.puzzle == puzzle and move.finish() == result }
  claim every move in moves {
    if move.puzzle == puzzle and move.action is :solve | :skip {
      result.instant() is some(at) and at <= move.at
    }
  }

  last = moves.last() else return :not_yet
  earlier = first_finish(puzzle, moves[..moves.size - 1])
  is_first = last.puzzle == puzzle and not (earlier.instant() is some(at) and at <= last.at)
  if is_first and last.action is :solve | :skip { last.finish() } else { earlier }
}

spec fn cut_off(finish: Finish, end: Instant) -> Finish {
  if finish.instant() is some(at) and at > end { :not_yet } else { finish }
}

spec fn touches_of(puzzle: Int, moves: [Move], end: Instant) -> List<Instant> {
  last = moves.last() else return []
  earlier = touches_of(puzzle, moves[..moves.size - 1], end)
  if last.action is :touch and last.puzzle == puzzle and last.at <= end {
    earlier + [last.at]
  } else {
    earlier
  }
}

spec fn hints_of(moves: [Move], end: Instant) -> List<Hint> {
  last = moves.last() else return []
  earlier = hints_of(moves[..moves.size - 1], end)
  if last.action is :hint(text) and last.at <= end {
    earlier + [Hint { puzzle: last.puzzle, at: last.at, text }]
  } else {
    earlier
  }
}

proof fn touches_are_told(
  events: [Event],
  plan: Design,
  clock: GameClock,
  end: Instant,
  puzzle: Int,
  at: Instant,
) {
  require every event in events { move_of(event, plan, clock) returns _ }
  claim touches_of(puzzle, events.filter_map(event => move_of(event, plan, clock)), end)
      .count_of(at)
    == if at <= end and at.time < plan.time_limit {
      events.count(event => is_touch(event, puzzle, at, plan, clock))
    } else {
      0
    }

  if events.size > 0 {
    touches_are_told(events[..events.size - 1], plan, clock, end, puzzle, at)
  }
}

proof fn hints_are_told(events: [Event], plan: Design, clock: GameClock, end: Instant, hint: Hint) {
  require every event in events { move_of(event, plan, clock) returns _ }
  claim hints_of(events.filter_map(event => move_of(event, plan, clock)), end).count_of(hint)
    == if hint.at <= end and hint.at.time < plan.time_limit {
      events.count(event => is_hint(event, hint, plan, clock))
    } else {
      0
    }

  if events.size > 0 {
    hints_are_told(events[..events.size - 1], plan, clock, end, hint)
  }
}
