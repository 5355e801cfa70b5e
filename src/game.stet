// Works out one team's game from a room's events.
import ./design { Design }
import ./events { Event }
import ./game_clock { GameClock, Instant }
import ./left_open
import ./moves { Hint, Move }
import ./timing { Finish, Outcome }
import ./unneeded

pub table Status | is_over: Bool | label: Str {
  playing        | false         | "playing"
  stopped        | false         | "stopped"
  escaped        | true          | "escaped"
  let_out        | true          | "let-out"  // The host skipped the exit.
  out_of_time    | true          | "out-of-time"
}

// A void game only reads differently. It's still playing, stopped or over like any other.
pub fn Status.shown(self, is_void: Bool) -> Str {
  if is_void { "void" } else { @label }
}

pub type Game {
  pub readonly status: Status,
  pub readonly end: Duration,  // How long the team played, or has played so far, on the clock.
  pub readonly hints: List<Hint>,

  // These have an item for each puzzle of the design.
  pub readonly finishes: List<Finish>,
  pub readonly outcomes: List<Outcome>,
  pub readonly touches: List<List<Instant>>,
  pub readonly unneeded_since: List<Instant?>,
}
  claim @finishes.size == @outcomes.size == @touches.size == @unneeded_since.size
  claim 0s <= @end <= design.max_length
  claim every outcome in @outcomes {
    if outcome.span() is some(span) { span.from <= span.to }
  }

  claim every hint in @hints { hint.puzzle < @outcomes.size and hint.at.time <= @end }

  // The hints are in order, and so are each puzzle's touches.
  claim every j in 0..@hints.size {
    every i in 0..j { @hints[i].at <= @hints[j].at }
  }

  claim every times in @touches { moves.are_in_order(times) }

// The touches from before the puzzle was solvable, which show that it draws teams too soon.
pub fn Game.early_touches(self, puzzle: Size) -> Size {
  locked_until = @outcomes[puzzle].span()?.from else @finishes[puzzle].instant()?.time else forever
  @touches[puzzle].count(touch => touch.time < locked_until)
}

// What happens at the very instant that the exit is finished is still part of the game.
pub fn Game.had_ended(self, at: Instant, plan: Design) -> Bool {
  claim result == not is_in_game(at, self, plan)

  at.time > @end
    or at.time >= plan.time_limit
    or (@finishes.last()?.instant() is some(left) and left < at)
}

// A prop said that the puzzle was solved at that instant, with the team alone in the room.
spec fn team_solved(name: Str, at: Instant, clock: GameClock, events: [Event]) -> Bool {
  any event in events {
    event.what is :solved(puzzle)
      and puzzle == name
      and clock.is_team_alone(event.at)
      and clock.instant(event.at) == at
  }
}

// The team solved the puzzle at some point of the game.
spec fn is_ever_solved(
  puzzle: Int,
  played: Game,
  plan: Design,
  clock: GameClock,
  events: [Event],
) -> Bool {
  any event in events {
    event.what is :solved(name)
      and plan.position(name) is some(i)
      and i == puzzle
      and clock.is_team_alone(event.at)
      and is_in_game(clock.instant(event.at), played, plan)
  }
}

// The host skipped the puzzle at that instant.
spec fn host_skipped(name: Str, at: Instant, clock: GameClock, events: [Event]) -> Bool {
  any event in events {
    event.what is :skip(puzzle) and puzzle == name and clock.instant(event.at) == at
  }
}

// The game hadn't ended before then, not even earlier in the same stop.
spec fn is_in_game(at: Instant, played: Game, plan: Design) -> Bool {
  at.time <= played.end
    and at.time < plan.time_limit
    and not (played.finishes.last() is some(:solved(left) | :skipped(left)) and left < at)
}

// The game is over as soon as the exit is finished or the time is up, and no sooner.
spec fn ends_rightly(played: Game, plan: Design, clock: GameClock) -> Bool {
  on_the_clock = clock.reading(clock.periods[clock.periods.size - 1].to)
  match played.finishes.last() {
    some(:solved(at)) => played.status is :escaped and played.end == at.time
    some(:skipped(at)) => played.status is :let_out and played.end == at.time
    else => if on_the_clock >= plan.time_limit {
      played.status is :out_of_time and played.end == plan.time_limit
    } else {
      played.end == on_the_clock
        and if clock.is_running { played.status is :playing } else { played.status is :stopped }
    }
  }
}

// `events` may be in any order, except that the host's commands and the resets of one moment are in
// the order that they were told.
pub fn replay(plan: Design, clock: GameClock, events: [Event]) -> Game {
  claim result.outcomes.size == plan.puzzles.size and result.finishes.size == plan.puzzles.size
  claim every i in 0..plan.puzzles.size {
    timing.is_right(
      result.outcomes[i],
      plan.puzzles[i],
      result.finishes[i],
      result.finishes,
      result.end,
    )
  }

  claim unneeded.is_right(result.unneeded_since, plan.puzzles, result.finishes)

  // Every solution that counts is the team's own, from before the game ended.
  claim every i in 0..plan.puzzles.size {
    if result.finishes[i] is :solved(at) {
      is_in_game(at, result, plan) and team_solved(plan.puzzles[i].name, at, clock, events)
    }
  }

  // Every skip that counts is from before the game ended. It's the host's, or else staff left the
  // puzzle open. So nothing that a prop says while the clock stands still ends a game.
  claim every i in 0..plan.puzzles.size {
    if result.finishes[i] is :skipped(at) {
      name = plan.puzzles[i].name
      is_in_game(at, result, plan)
        and (host_skipped(name, at, clock, events)
          or (i < plan.puzzles.size - 1
            and not is_ever_solved(i, result, plan, clock, events)
            and any resumed: Moment {
              left_open.was_left_open(name, resumed, events, clock) and clock.instant(resumed) == at
            }))
    }
  }

  // What staff left open is finished by that resume, unless it's the exit or the team solves it.
  claim every i in 0..plan.puzzles.size - 1 {
    every resumed: Moment {
      name = plan.puzzles[i].name
      if left_open.was_left_open(name, resumed, events, clock)
          and not left_open.is_reset_at(name, resumed, events)
          and is_in_game(clock.instant(resumed), result, plan)
          and not is_ever_solved(i, result, plan, clock, events) {
        result.finishes[i].instant() is some(first) and first <= clock.instant(resumed)
      }
    }
  }

  // None of the team's solutions or the host's skips is overlooked, or replaced by a later one.
  claim every event in events {
    if event.what is :solved(name) | :skip(name)
        and plan.position(name) is some(i)
        and (event.what is :skip(_) or clock.is_team_alone(event.at)) {
      at = clock.instant(event.at)
      if is_in_game(at, result, plan) {
        result.finishes[i].instant() is some(first) and first <= at
      }
    }
  }

  // The touches are just the team's, and the hints just the host's, up to the end and once each.
  claim every i in 0..plan.puzzles.size {
    every at: Instant {
      told = events.count(event => moves.is_touch(event, i, at, plan, clock))
      result.touches[i].count_of(at) == if is_in_game(at, result, plan) { told } else { 0 }
    }
  }

  claim every hint: Hint {
    told = events.count(event => moves.is_hint(event, hint, plan, clock))
    result.hints.count_of(hint) == if is_in_game(hint.at, result, plan) { told } else { 0 }
  }

  claim ends_rightly(result, plan, clock)

  made = moves.of(events, plan, clock)
  (status, end) = ending(plan, clock, made)
  solved_or_skipped = moves.first_finishes(made, plan.puzzles.size, end)
  finishes = left_open.with_skips(solved_or_skipped, plan, clock, events, made, end)
  outcomes = List.filled_by(plan.puzzles.size, i => {
    timing.judge(plan.puzzles[i], finishes[i], finishes, end.time)
  })

  proof moves.each_is_listed_once(events, plan, clock, end)
  Game {
    status,
    end: end.time,
    hints: moves.hints_given(made, end),
    touches: moves.touch_times(made, plan.puzzles.size, end),
    unneeded_since: unneeded.since(plan.puzzles, finishes),
    finishes,
    outcomes,
  }
}

// The other puzzles' finishes only count up to the end, so it has to be found first. It can be,
// since only the clock and the exit decide it, and staff can't leave the exit open.
fn ending(plan: Design, clock: GameClock, made: [Move]) -> (Status, Instant) {
  finishes = moves.first_finishes(made, plan.puzzles.size, Instant.last_at(forever))
  match finishes[plan.puzzles.size - 1] {
    :solved(at) => return (:escaped, at)
    :skipped(at) => return (:let_out, at)
    :not_yet => {}
  }

  played = clock.reading(clock.closes_at(plan.time_limit))
  end = Instant.last_at(played)
  if played >= plan.time_limit { return (:out_of_time, end) }
  (if clock.is_running { :playing } else { :stopped }, end)
}
