// The whole rule for a puzzle that staff left open for the team, as when they free a jammed lock
// during a stop. It counts as skipped at the resume that ends that stop. It doesn't if it's reset
// later in the stop, if the team solves it after all, or if it's the exit.
import ./design { Design }
import ./events { Event }
import ./game_clock { GameClock, Instant }
import ./moves { Move }
import ./timing { Finish }
import ./words { Name }

part proofs/left_open

// The event settles whether an earlier solution by staff leaves that puzzle open.
spec fn is_decisive(event: Event, name: Str) -> Bool {
  event.what is :resume or (event.what is :reset(puzzle) and puzzle == name)
}

// The puzzle said that it was solved while the clock stood still. The host's next resume was at
// that moment, and the puzzle wasn't reset in between.
pub spec fn was_left_open(name: Str, resumed: Moment, events: [Event], clock: GameClock) -> Bool {
  (any event in events { event.what is :resume and event.at == resumed }) and any opened in events {
    opened.what is :solved(puzzle)
      and puzzle == name
      and clock.periods[0].from <= opened.at < resumed
      and not clock.is_team_alone(opened.at)
      and every event in events {
        if is_decisive(event, name) { event.at <= opened.at or resumed <= event.at }
      }
  }
}

// A reset at the very moment of a resume is only part of the stop if it was told first.
pub spec fn is_reset_at(name: Str, at: Moment, events: [Event]) -> Bool {
  any event in events {
    event.what is :reset(puzzle) and puzzle == name and event.at == at
  }
}

// Each puzzle's first finish up to and including `end`, once what staff left open is skipped.
// `finishes` has the team's solutions and the host's skips, which stand unless they came later.
pub fn with_skips(
  finishes: [Finish],
  plan: Design,
  clock: GameClock,
  events: [Event],
  moves: [Move],
  end: Instant,
) -> List<Finish> {
  found = skips(plan, clock, events, moves, end)
  List.filled_by(plan.puzzles.size, i => {
    at = found[i] else return finishes[i]
    if finishes[i].instant() is some(first) and first <= at { finishes[i] } else { :skipped(at) }
  })
}

// For each puzzle, when it counts as skipped because staff left it open, up to and including `end`.
fn skips(
  plan: Design,
  clock: GameClock,
  events: [Event],
  moves: [Move],
  end: Instant,
) -> List<Instant?> {
  claim result.size == plan.puzzles.size
  claim every i, skip in result {
    if skip is some(at) {
      can_be_skipped(i, at, plan, moves, end) and any resumed: Moment {
        was_left_open(plan.puzzles[i].name, resumed, events, clock) and clock.instant(resumed) == at
      }
    }
  }

  claim every i, skip in result {
    every resumed: Moment {
      name = plan.puzzles[i].name
      if was_left_open(name, resumed, events, clock)
          and not is_reset_at(name, resumed, events)
          and can_be_skipped(i, clock.instant(resumed), plan, moves, end) {
        skip is some(first) and first <= clock.instant(resumed)
      }
    }
  }

  resumes = resumes_by_name(events, clock)
  solved = solved_by_team(moves, plan.puzzles.size, end)
  List.filled_by(plan.puzzles.size, i => {
    // Staff may come in by the exit, and may only have been testing what the team then solves.
    if i == plan.puzzles.size - 1 or solved[i] { return none }
    at = clock.instant(try resumes.get(plan.puzzles[i].name))
    if at <= end and at.time < plan.time_limit { some(at) } else { none }
  })
}

fn solved_by_team(moves: [Move], puzzle_count: Size, end: Instant) -> List<Bool> {
  claim result.size == puzzle_count
  claim every i, is_solved in result { is_solved == has_solution(i, moves, end) }

  var solved = List.filled(puzzle_count, false)
  for move in moves {
    if move.action is :solve and move.at <= end { solved[move.puzzle] = true }
  }

  solved
}

// For each puzzle, the first resume at which it had been left open.
fn resumes_by_name(events: [Event], clock: GameClock) -> Map<Name, Moment> {
  claim every name: Name {
    if result.get(name) is some(resumed) { was_left_open(name, resumed, events, clock) }
  }

  claim every name: Name {
    every resumed: Moment {
      if was_left_open(name, resumed, events, clock) and not is_reset_at(name, resumed, events) {
        result.get(name) is some(first) and first <= resumed
      }
    }
  }

  steps = steps_of(events, clock)
  prove every name: Name {
    every resumed: Moment {
      if was_left_open(name, resumed, events, clock) and not is_reset_at(name, resumed, events) {
        lasts_until(name, resumed, steps)
      }
    }
  } by {
    if was_left_open(name, resumed, events, clock) and not is_reset_at(name, resumed, events) {
      finds_steps(name, resumed, steps, events, clock)
    }
  }

  first_resumes(steps)
}

// The resumes, resets and staff's solutions up to the last resume, in the order that they take
// effect.
fn steps_of(events: [Event], clock: GameClock) -> List<Event> {
  claim are_steps_of(result, events, clock)

  last_resume =
    events.filter(event => event.what is :resume).max_by(event => event.at)?.at else return []
  events
    .filter(event => event.at <= last_resume and is_step(event, clock))
    .sorted_by(event => (event.at, event.what is :solved(_)))
}

fn is_step(event: Event, clock: GameClock) -> Bool {
  match event.what {
    :resume | :reset(_) => true
    :solved(_) => event.at >= clock.periods[0].from and not clock.is_team_alone(event.at)
    :touch(_) | :stop | :skip(_) | :hint(_, _) => false
  }
}

// It goes backward, so that it knows what became of each solution when it gets there.
fn first_resumes(steps: [Event]) -> Map<Name, Moment> {
  proved require are_in_order(steps)
  claim are_first_resumes(result, steps, 0)

  var found = Map<Name, Moment>(), next_resume: Moment? = none, reset_before_it = Set<Name>()
  spec var next = steps.size
  for at, step in reverse steps {
    invariant at <= next <= steps.size and every k in at..next { steps[k].what is not :resume }
    invariant match next_resume {
      some(resumed) =>
        next < steps.size and steps[next].what is :resume and steps[next].at == resumed
      none => next == steps.size
    }

    invariant every name: Name {
      reset_before_it.has(name) == any k in at..next { is_decisive(steps[k], name) }
    }

    invariant are_first_resumes(found, steps, at)

    if step.what is :resume {
      spec next = at
      next_resume = step.at
      reset_before_it = Set()
    } else if step.what is :reset(name) {
      reset_before_it.add(name)
    } else if step.what is :solved(name) and not reset_before_it.has(name) {
      found[name] = next_resume else continue
    }
  }

  found
}
