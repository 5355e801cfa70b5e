// What the inner claims mean, and a lemma about the steps.
part of left_open

spec fn has_solution(puzzle: Int, moves: [Move], end: Instant) -> Bool {
  any move in moves {
    move.puzzle == puzzle and move.action is :solve and move.at <= end
  }
}

spec fn can_be_skipped(
  puzzle: Int,
  at: Instant,
  plan: Design,
  moves: [Move],
  end: Instant,
) -> Bool {
  puzzle < plan.puzzles.size - 1
    and at <= end
    and at.time < plan.time_limit
    and not has_solution(puzzle, moves, end)
}

spec fn are_in_order(steps: [Event]) -> Bool {
  every j in 0..steps.size {
    every i in 0..j {
      steps[i].at < steps[j].at
        or (steps[i].at == steps[j].at
          and (steps[i].what is not :solved(_) or steps[j].what is :solved(_)))
    }
  }
}

spec fn are_steps_of(steps: [Event], events: [Event], clock: GameClock) -> Bool {
  are_in_order(steps)
    and (every step in steps { events.has(step) and is_step(step, clock) })
    and every event in events {
      if is_step(event, clock)
          and any last in events { last.what is :resume and event.at <= last.at } {
        steps.has(event)
      }
    }
}

// The solution at `i` lasts until the resume at `j`.
spec fn lasts(name: Str, i: Int, j: Int, steps: [Event]) -> Bool {
  0 <= i < j < steps.size
    and steps[i].what is :solved(puzzle)
    and puzzle == name
    and steps[j].what is :resume
    and every k in i + 1..j { not is_decisive(steps[k], name) }
}

spec fn are_first_resumes(found: Map<Name, Moment>, steps: [Event], from: Int) -> Bool {
  every name: Name {
    (if found.get(name) is some(first) {
      any i in from..steps.size {
        any j in 0..steps.size { lasts(name, i, j, steps) and steps[j].at == first }
      }
    })
      and every i in from..steps.size {
        every j in 0..steps.size {
          if lasts(name, i, j, steps) { found.get(name) is some(first) and first <= steps[j].at }
        }
      }
  }
}

spec fn lasts_until(name: Str, resumed: Moment, steps: [Event]) -> Bool {
  any i in 0..steps.size {
    any j in 0..steps.size { lasts(name, i, j, steps) and steps[j].at == resumed }
  }
}

// Of several resumes at one moment, the first is the one that ends the stop.
proof fn finds_steps(
  name: Str,
  resumed: Moment,
  steps: [Event],
  events: [Event],
  clock: GameClock,
) {
  require are_steps_of(steps, events, clock)
  require was_left_open(name, resumed, events, clock) and not is_reset_at(name, resumed, events)
  claim lasts_until(name, resumed, steps)

  if steps.find_where(step => step.what is :resume and step.at == resumed) is some(j)
      and steps.find_last_where(
        step => step.what is :solved(puzzle) and puzzle == name and step.at < resumed
      ) is some(i) {
    prove lasts(name, i, j, steps)
  }
}
