// Picks out the events that count in a game, and sorts them into finishes, touches and hints.
import ./design { Design }
import ./events { Event }
import ./game_clock { GameClock, Instant }
import ./timing { Finish }
import ./words { Phrase }

part proofs/moves

pub data Hint { puzzle: Size, at: Instant, text: Phrase }

// What the team or the host did about one of the game's puzzles.
pub data Move { puzzle: Size, at: Instant, action: Action }
pub type Action = touch | solve | skip | hint(Phrase)

// The moves among these events, in the same order. Some may be from after the game's end.
pub fn of(events: [Event], plan: Design, clock: GameClock) -> List<Move> {
  claim every move in result {
    move.puzzle < plan.puzzles.size and 0s <= move.at.time < plan.time_limit
  }

  events.filter_map(event => move_of(event, plan, clock))
}

// Returns none for an event that's staff's, or isn't about one of this design's puzzles. The host
// can act while the clock is stopped, and the team can't.
fn move_of(event: Event, plan: Design, clock: GameClock) -> Move? {
  claim if result is some(move) and move.action is :touch | :solve { clock.is_team_alone(event.at) }

  // What a prop feels while staff may be in the room doesn't count as anything else either.
  claim if event.what is :touch(_) | :solved(_) and not clock.is_team_alone(event.at) {
    result is none
  }

  (name, action) = match event.what {
    :touch(name) if clock.is_team_alone(event.at) => (name, Action.touch)
    :solved(name) if clock.is_team_alone(event.at) => (name, Action.solve)
    :skip(name) => (name, Action.skip)
    :hint(name, text) => (name, Action.hint(text))
    :touch(_) | :solved(_) | :reset(_) | :stop | :resume => return none
  }

  at = clock.instant(event.at)
  if at.time >= plan.time_limit { return none }
  Move { puzzle: try plan.position(name), at, action }
}

fn Move.finish(self) -> Finish {
  match @action {
    :solve => :solved(@at)
    :skip => :skipped(@at)
    :touch | :hint(_) => :not_yet
  }
}

// Each puzzle's earliest finish, up to and including `end`.
pub fn first_finishes(moves: [Move], puzzle_count: Size, end: Instant) -> List<Finish> {
  claim result.size == puzzle_count
  claim every i, finish in result { finish == cut_off(first_finish(i, moves), end) }

  var finishes = List.filled(puzzle_count, Finish.not_yet)
  for done, move in moves {
    invariant every i in 0..puzzle_count {
      finishes[i] == cut_off(first_finish(i, moves[..done]), end)
    }

    if move.finish() is :not_yet or move.at > end { continue }
    if finishes[move.puzzle].instant() is some(first) and first <= move.at { continue }
    finishes[move.puzzle] = move.finish()
  }

  finishes
}

pub fn touch_times(moves: [Move], puzzle_count: Size, end: Instant) -> List<List<Instant>> {
  claim result.size == puzzle_count and every times in result { are_in_order(times) }
  claim every i in 0..puzzle_count { is_permutation(result[i], touches_of(i, moves, end)) }

  var touches = List.filled(puzzle_count, List<Instant>())
  for done, move in moves {
    invariant every i in 0..puzzle_count { touches[i] == touches_of(i, moves[..done], end) }

    if move.action is :touch and move.at <= end { touches[move.puzzle].push(move.at) }
  }

  for edit times in touches { times.sort() }

  touches
}

pub fn hints_given(moves: [Move], end: Instant) -> List<Hint> {
  claim every hint in result {
    hint.at <= end and any move in moves { move.puzzle == hint.puzzle }
  }

  claim is_permutation(result, hints_of(moves, end))
  claim every j in 0..result.size {
    every i in 0..j { result[i].at <= result[j].at }
  }

  var hints = List<Hint>()
  for move in moves {
    if move.action is :hint(text) and move.at <= end {
      hints.push(Hint { puzzle: move.puzzle, at: move.at, text })
    }
  }

  hints.sorted_by(hint => hint.at)
}

pub spec fn are_in_order(times: [Instant]) -> Bool {
  every j in 0..times.size {
    every i in 0..j { times[i] <= times[j] }
  }
}

// The event is a touch of that puzzle at that instant, with the team alone in the room.
pub spec fn is_touch(
  event: Event,
  puzzle: Int,
  at: Instant,
  plan: Design,
  clock: GameClock,
) -> Bool {
  event.what is :touch(name)
    and plan.position(name) is some(i)
    and i == puzzle
    and clock.is_team_alone(event.at)
    and clock.instant(event.at) == at
}

pub spec fn is_hint(event: Event, hint: Hint, plan: Design, clock: GameClock) -> Bool {
  event.what is :hint(name, text)
    and plan.position(name) == hint.puzzle
    and text == hint.text
    and clock.instant(event.at) == hint.at
}

// Up to `end`, each of the team's touches and the host's hints is listed once, and nothing else is.
pub proof fn each_is_listed_once(events: [Event], plan: Design, clock: GameClock, end: Instant) {
  require every event in events { move_of(event, plan, clock) returns _ }

  spec all = events.filter_map(event => move_of(event, plan, clock))
  claim every puzzle in 0..plan.puzzles.size {
    every at: Instant {
      told = events.count(event => is_touch(event, puzzle, at, plan, clock))
      touches_of(puzzle, all, end).count_of(at)
        == if at <= end and at.time < plan.time_limit { told } else { 0 }
    }
  } by {
    touches_are_told(events, plan, clock, end, puzzle, at)
  }

  claim every hint: Hint {
    told = events.count(event => is_hint(event, hint, plan, clock))
    hints_of(all, end).count_of(hint)
      == if hint.at <= end and hint.at.time < plan.time_limit { told } else { 0 }
  } by {
    hints_are_told(events, plan, clock, end, hint)
  }
}
