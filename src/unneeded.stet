// When a team had no more use for each puzzle, such as one on a route that it didn't take.
import ./design { Puzzle }
import ./game_clock { Instant, kickoff }
import ./timing { Finish }

part proofs/unneeded

spec fn names(puzzle: Puzzle, clue: Int) -> Bool {
  any route in puzzle.routes {
    any each in route.clues { each == clue }
  }
}

pub spec fn has_come(at: Instant?, when: Instant) -> Bool { at is some(then) and then <= when }

// Whether a puzzle is still needed as the clock runs on from that reading.
pub spec fn is_needed(since: Instant?, time: Duration) -> Bool {
  not (since is some(at) and at.time <= time)
}

// The puzzle is solvable, finished or not needed, so it has no more use for its clues.
spec fn is_settled(
  puzzle: Int,
  puzzles: [Puzzle],
  finishes: [Finish],
  since: [Instant?],
  when: Instant,
) -> Bool {
  timing.is_solvable(puzzles[puzzle], finishes, when)
    or has_come(finishes[puzzle].instant(), when)
    or has_come(since[puzzle], when)
}

// A puzzle isn't needed from the moment that every puzzle whose line names it is settled. One that
// no line names is always needed.
spec fn is_right_for(clue: Int, puzzles: [Puzzle], finishes: [Finish], since: [Instant?]) -> Bool {
  every when: Instant {
    has_come(since[clue], when)
      == (when >= kickoff
        and (any later in clue + 1..puzzles.size { names(puzzles[later], clue) })
        and every later in clue + 1..puzzles.size {
          if names(puzzles[later], clue) { is_settled(later, puzzles, finishes, since, when) }
        })
  }
}

pub spec fn is_right(since: [Instant?], puzzles: [Puzzle], finishes: [Finish]) -> Bool {
  since.size == puzzles.size == finishes.size
    and every clue in 0..puzzles.size { is_right_for(clue, puzzles, finishes, since) }
}

// For each puzzle, the instant that it stopped being needed, if it has.
pub fn since(puzzles: [Puzzle], finishes: [Finish]) -> List<Instant?> {
  require finishes.size == puzzles.size
  claim is_right(result, puzzles, finishes)

  users = users_by_clue(puzzles)
  var found = List<Instant?>.filled(puzzles.size, none), settled = copy found
  for i in reverse 0..puzzles.size {
    invariant every done in i..puzzles.size { is_right_for(done, puzzles, finishes, found) }
    invariant every done in i..puzzles.size {
      every when: Instant {
        has_come(settled[done], when) == is_settled(done, puzzles, finishes, found, when)
      }
    }

    found[i] = last_settled(users[i], settled)
    opened_or_finished = earlier(timing.solvable_from(puzzles[i], finishes), finishes[i].instant())
    settled[i] = earlier(opened_or_finished, found[i])
  }

  found
}

// For each puzzle, the later ones whose lines name it.
fn users_by_clue(puzzles: [Puzzle]) -> List<List<Size>> {
  claim result.size == puzzles.size
  claim every clue, users in result {
    every user: Size {
      users.has(user) == (clue < user < puzzles.size and names(puzzles[user], clue))
    }
  }

  named = puzzles.map(puzzle => named_by(puzzle, puzzles.size))
  positions = List.filled_by(puzzles.size, i => Size(i))
  positions.map(clue => positions.filter(user => clue < user and named[user][clue]))
}

// For each of the room's puzzles, whether this one's line names it.
fn named_by(puzzle: Puzzle, puzzle_count: Size) -> List<Bool> {
  claim result.size == puzzle_count
  claim every clue, is_named in result { is_named == names(puzzle, clue) }

  var named = List.filled(puzzle_count, false)
  for route in puzzle.routes {
    for clue in route.clues { named[clue] = true }
  }

  named
}

// When the last of these puzzles was settled. It's none if one of them isn't, or if there are none.
fn last_settled(users: [Size], settled: [Instant?]) -> Instant? {
  claim every when: Instant {
    has_come(result, when)
      == (when >= kickoff
        and users.size > 0
        and every user in users { user < settled.size and has_come(settled[user], when) })
  }

  if users.is_empty() { return none }

  var latest = kickoff
  for user in users { latest = max(latest, try settled[user]) }

  latest
}

fn earlier(one: Instant?, other: Instant?) -> Instant? {
  min(one else return other, other else return one)
}

// Until the exit is finished, some puzzle is solvable, unfinished and needed.
pub proof fn one_is_needed_until_the_exit(
  puzzles: [Puzzle],
  finishes: [Finish],
  since: [Instant?],
  when: Instant,
) {
  require puzzles.size > 0
    and design.can_all_be_reached(puzzles)
    and is_right(since, puzzles, finishes)
  require when >= kickoff and not has_come(finishes[puzzles.size - 1].instant(), when)
  claim any i, puzzle in puzzles {
    timing.is_solvable(puzzle, finishes, when)
      and is_unfinished_and_needed(i, finishes, since, when)
  }

  leads_to_an_open_one(puzzles.size - 1, puzzles, finishes, since, when)
}

spec fn is_unfinished_and_needed(
  puzzle: Int,
  finishes: [Finish],
  since: [Instant?],
  when: Instant,
) -> Bool {
  not has_come(finishes[puzzle].instant(), when) and not has_come(since[puzzle], when)
}
