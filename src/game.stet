// Works out one team's game from a room's events.
import ./design { Design }
import ./events { Event }
import ./game_clock { GameClock }
import ./timing { Finish, Outcome }
import ./words { Phrase }

pub table Status | is_over: Bool | label: Str {
  playing        | false         | "playing"
  stopped        | false         | "stopped"
  escaped        | true          | "escaped"
  let_out        | true          | "let-out"  // The host skipped the exit.
  out_of_time    | true          | "out-of-time"
}

pub data Hint { puzzle: Size, time: Duration, text: Phrase }

// Its times are readings of the clock.
pub data Game {
  status: Status,
  end: Duration,      // How long the team played, or has played so far.
  hints: List<Hint>,  // In order.

  // These have an item for each puzzle of the design.
  finishes: List<Finish>,
  outcomes: List<Outcome>,
  touches: List<List<Duration>>,  // Each puzzle's are in order.
}

// The touches from before the puzzle was solvable, which show that it draws teams too soon.
pub fn Game.early_touches(self, puzzle: Size) -> Size {
  locked_until = @outcomes[puzzle].span()?.from else @finishes[puzzle].time() else forever
  @touches[puzzle].count(time => time < locked_until)
}

// An event that's part of the game.
data Move { puzzle: Size, time: Duration, action: Action }
type Action = touch | solve | skip | hint(Phrase)

// Returns none for an event that's staff's, or isn't about one of this design's puzzles. The host
// can act while the clock is stopped, and the team can't.
fn move_of(event: Event, plan: Design, clock: GameClock) -> Move? {
  claim if result is some(move) and move.action is :touch | :solve { clock.is_team_alone(event.at) }

  // What a prop feels while staff may be in the room doesn't count as anything else either.
  claim if event.what is :touch(_) | :solved(_) and not clock.is_team_alone(event.at) {
    result is none
  }

  (name, action) = match event.what {
    :touch(name) if clock.is_team_alone(event.at) => (name, Action.touch)
    :solved(name) if clock.is_team_alone(event.at) => (name, Action.solve)
    :skip(name) => (name, Action.skip)
    :hint(name, text) => (name, Action.hint(text))
    :touch(_) | :solved(_) | :reset(_) | :stop | :resume => return none
  }

  time = clock.reading(event.at)
  if time >= plan.time_limit { return none }
  Move { puzzle: try plan.position(name), time, action }
}

fn Move.finish(self) -> Finish {
  match @action {
    :solve => :solved(@time)
    :skip => :skipped(@time)
    :touch | :hint(_) => :not_yet
  }
}

// A prop said that the puzzle was solved at that reading of the clock, with the team alone in the
// room.
spec fn team_solved(name: Str, time: Duration, clock: GameClock, events: [Event]) -> Bool {
  any event in events {
    event.what is :solved(puzzle)
      and puzzle == name
      and clock.is_team_alone(event.at)
      and clock.reading(event.at) == time
  }
}

// `events` may be in any order.
pub fn replay(plan: Design, clock: GameClock, events: [Event]) -> Game {
  claim result.outcomes.size == plan.puzzles.size and result.finishes.size == plan.puzzles.size
  claim every i in 0..plan.puzzles.size {
    timing.is_right(
      result.outcomes[i],
      plan.puzzles[i],
      result.finishes[i],
      result.finishes,
      result.end,
    )
  }

  // Every solution that counts is the team's own, from before the game ended.
  claim every i in 0..plan.puzzles.size {
    if result.finishes[i] is :solved(time) {
      time <= result.end
        and time < plan.time_limit
        and team_solved(plan.puzzles[i].name, time, clock, events)
    }
  }

  // None of the team's solutions is overlooked, or replaced by a later one.
  claim every event in events {
    if event.what is :solved(name)
        and plan.position(name) is some(i)
        and clock.is_team_alone(event.at) {
      time = clock.reading(event.at)
      if time <= result.end and time < plan.time_limit {
        result.finishes[i].time() is some(at) and at <= time
      }
    }
  }

  moves = events.filter_map(event => move_of(event, plan, clock))
  (status, end) = ending(plan, clock, first_finishes(moves, plan.puzzles.size, forever))
  finishes = first_finishes(moves, plan.puzzles.size, end)
  outcomes = List.filled_by(plan.puzzles.size, i => {
    timing.judge(plan.puzzles[i], finishes[i], finishes, end)
  })

  touches = touch_times(moves, plan.puzzles.size, end)
  Game { status, end, hints: hints_given(moves, end), finishes, outcomes, touches }
}

// Each puzzle's earliest finish, up to and including `end`.
fn first_finishes(moves: [Move], puzzle_count: Size, end: Duration) -> List<Finish> {
  var finishes = List.filled(puzzle_count, Finish.not_yet)
  for done, move in moves {
    invariant every earlier in moves[..done] {
      if earlier.action is :solve and earlier.time <= end {
        earlier.puzzle < finishes.size
          and finishes[earlier.puzzle].time() is some(at)
          and at <= earlier.time
      }
    }

    if move.finish() is :not_yet or move.time > end { continue }
    if finishes[move.puzzle].time() is some(first) and first <= move.time { continue }
    finishes[move.puzzle] = move.finish()
  }

  finishes
}

fn touch_times(moves: [Move], puzzle_count: Size, end: Duration) -> List<List<Duration>> {
  var touches = List.filled(puzzle_count, List<Duration>())
  for move in moves {
    if move.action is :touch and move.time <= end { touches[move.puzzle].push(move.time) }
  }

  for edit times in touches { times.sort() }

  touches
}

fn hints_given(moves: [Move], end: Duration) -> List<Hint> {
  var hints = List<Hint>()
  for move in moves {
    if move.action is :hint(text) and move.time <= end {
      hints.push(Hint { puzzle: move.puzzle, time: move.time, text })
    }
  }

  hints.sorted_by(hint => hint.time)
}

fn ending(plan: Design, clock: GameClock, finishes: [Finish]) -> (Status, Duration) {
  match finishes[plan.puzzles.size - 1] {
    :solved(time) => return (:escaped, time)
    :skipped(time) => return (:let_out, time)
    :not_yet => {}
  }

  played = clock.reading(clock.closes_at(plan.time_limit))
  if played >= plan.time_limit { return (:out_of_time, played) }
  (if clock.is_running { :playing } else { :stopped }, played)
}
