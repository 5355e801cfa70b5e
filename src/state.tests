// Compares games that are worked out from saved events with a plain model, which is written from
// README.md and lives through a game one minute at a time.
import ./design { Puzzle, Route }
import ./effort { Effort }
import ./game_clock { Instant }
import ./hints
import ./report { Report }
import ./stretches
import ./study
import ./timing { Outcome, Span }

const puzzle_count = 4
const time_limit = 12
const first_minute = 2
const last_minute = 20

type Minute = Int where 0 <= it < last_minute
type Position = Int where 0 <= it < puzzle_count

// Each bit of a route stands for a puzzle, and only those of earlier puzzles are used.
type Bits = Int where 0 <= it < 8
type Needs { route: Bits, alternative: Bits? }

type Kind = touch | solved | reset | stop | resume | skip | hint
type Told { minute: Minute, kind: Kind, puzzle: Position, is_repeated: Bool }

fn routes_of(needs: [Needs; puzzle_count], puzzle: Size) -> List<List<Size>> {
  var all: List<Bits> = [needs[puzzle].route]
  if needs[puzzle].alternative is some(bits) { all.push(bits) }
  all.map(bits => {
    List.filled_by(puzzle, clue => Size(clue)).filter(clue => ((bits >> clue) & 1) == 1)
  })
}

// ## The model

// How a puzzle stood when the host gave a hint for it.
type Standing = locked | open | finished

type Model {
  played: Int = 0,
  outcomes: List<Outcome> = List.filled(puzzle_count, Outcome.locked),
  spent: List<Outcome> = List.filled(puzzle_count, Outcome.locked),
  worked: List<Outcome?> = List.filled(puzzle_count, none),
  touches: List<Int> = List.filled(puzzle_count, 0),
  early_touches: List<Int> = List.filled(puzzle_count, 0),
  open_by_minute: List<List<Size>> = [],
  needed_by_minute: List<List<Size>> = [],  // Of the open ones.
  hinted: List<Standing> = [],
  last_solved: Map<Size, Int> = Map(),  // The minute of the team's last solution of each puzzle.
}

fn has_clues(needs: [Needs; puzzle_count], puzzle: Size, finished_by: [Kind?]) -> Bool {
  routes_of(needs, puzzle).any(route => route.all(clue => finished_by[clue] is not none))
}

fn is_needed(needs: [Needs; puzzle_count], puzzle: Size, finished_by: [Kind?]) -> Bool {
  naming = List
    .filled_by(puzzle_count, other => Size(other))
    .filter(other => routes_of(needs, other).any(route => route.has(puzzle)))
  naming.is_empty() or naming.any(other => {
    finished_by[other] is none
      and not has_clues(needs, other, finished_by)
      and is_needed(needs, other, finished_by)
  })
}

// An unfinished puzzle's time stands still once it isn't needed.
fn until_unneeded(outcome: Outcome, unneeded_since: Int?) -> Outcome {
  :unfinished(span) = outcome else return outcome
  minutes = unneeded_since else return outcome
  :unfinished(Span { from: span.from, to: max(span.from, 1m * minutes) })
}

fn as_effort(outcome: Outcome) -> Effort? {
  Span { from, to } = try outcome.span()
  Effort { from, to, is_solved: outcome is :solved(_) }
}

// What staff left open depends on what the team solves afterward, so it's lived through twice.
fn run_model(needs: [Needs; puzzle_count], story: [Told]) -> Model {
  live_through(needs, story, live_through(needs, story, Map()).last_solved)
}

fn live_through(needs: [Needs; puzzle_count], story: [Told], last_solved: Map<Size, Int>) -> Model {
  var model = Model {}, is_running = true, left_open = List<Size>()
  var finished_by: List<Kind?> = List.filled(puzzle_count, none)
  var opened: List<Int?> = List.filled(puzzle_count, none)
  var work_began: List<Int?> = List.filled(puzzle_count, none)
  var unneeded_since: List<Int?> = List.filled(puzzle_count, none)
  var judged = Set<Size>(), touched_while_needed = Set<Size>()

  for minute in first_minute..=last_minute {
    news = story.filter(told => told.minute == minute and model.played < time_limit)
    for told in news {
      if told.kind is :stop | :reset { is_running = false }
      if told.kind is :reset { left_open.retain(puzzle => puzzle != told.puzzle) }
      if told.kind is :resume {
        is_running = true
        for puzzle in replace(edit left_open, []) {
          is_solved_afterward = last_solved.get(puzzle) is some(last) and last >= minute
          if puzzle == puzzle_count - 1 or is_solved_afterward { continue }
          finished_by[puzzle] = finished_by[puzzle] else :skip
        }
      }

      if told.kind is :skip and finished_by[told.puzzle] is none {
        finished_by[told.puzzle] = :skip
      }
    }

    for told in news {
      if not is_running {
        if told.kind is :solved { left_open.push(told.puzzle) }
        continue
      }

      if told.kind is :solved { model.last_solved[told.puzzle] = minute }
      if told.kind is :touch { model.touches[told.puzzle] += 1 }
      if told.kind is :solved and finished_by[told.puzzle] is none {
        finished_by[told.puzzle] = :solved
      }
    }

    now = Instant { time: 1m * model.played, elapsed: 1m * (minute - first_minute) }
    var open = List<Size>()
    for puzzle in 0..puzzle_count {
      if judged.has(puzzle) { continue }
      is_solvable = has_clues(needs, puzzle, finished_by)
      if is_solvable and opened[puzzle] is none { opened[puzzle] = model.played }

      was_needed = unneeded_since[puzzle] is none
      if was_needed and not is_needed(needs, puzzle, finished_by) {
        unneeded_since[puzzle] = model.played
      }

      so_far = opened[puzzle].map(from => Span { from: 1m * from, to: 1m * model.played })
      model.outcomes[puzzle] = match (finished_by[puzzle], so_far) {
        (some(:skip), _) => :skipped(so_far)
        (some(_), some(span)) => :solved(span)
        (some(_), none) => :bypassed(now)
        (none, some(span)) => :unfinished(span)
        (none, none) => :locked
      }

      model.spent[puzzle] = until_unneeded(model.outcomes[puzzle], unneeded_since[puzzle])

      // A skip in this minute came before its touches.
      is_touched = is_running and news.any(told => told.kind is :touch and told.puzzle == puzzle)
      if is_touched and is_solvable and finished_by[puzzle] is not some(:skip) {
        work_began[puzzle] = work_began[puzzle] else model.played
        if was_needed { touched_while_needed.add(puzzle) }
      }

      if work_began[puzzle] is some(from) {
        work = Span { from: 1m * from, to: 1m * model.played }
        model.worked[puzzle] = match finished_by[puzzle] {
          some(:skip) => Outcome.skipped(work)
          some(_) => Outcome.solved(work)
          none if touched_while_needed.has(puzzle) =>
            until_unneeded(:unfinished(work), unneeded_since[puzzle])
          none => none
        }
      }

      if finished_by[puzzle] is not none {
        judged.add(puzzle)
      } else if is_solvable {
        open.push(puzzle)
      } else if is_running {
        model.early_touches[puzzle] += news.count(
          told => told.kind is :touch and told.puzzle == puzzle
        )
      }
    }

    for told in news.filter(each => each.kind is :hint) {
      standing: Standing = if judged.has(told.puzzle) {
        :finished
      } else if open.has(told.puzzle) {
        :open
      } else {
        :locked
      }

      model.hinted.push(standing)
    }

    has_left = finished_by[puzzle_count - 1] is not none
    if has_left or model.played == time_limit or minute == last_minute { break }
    if not is_running { continue }

    model.needed_by_minute.push(open.filter(puzzle => unneeded_since[puzzle] is none))
    model.open_by_minute.push(open)
    model.played += 1
  }

  model
}

// ## The real code

fn moment(minute: Int) -> Moment { Moment.epoch() + 1m * minute }
fn puzzle_name(puzzle: Size) -> Name { "p{puzzle}" }

fn past_start(choice: VersionChoice) -> Start {
  Start { team: "Team", choice, may_precede_others: true }
}

fn new_room(needs: [Needs; puzzle_count]) -> State {
  puzzles = List.filled_by(puzzle_count, puzzle => Puzzle {
    name: puzzle_name(puzzle),
    routes: routes_of(needs, puzzle).map(clues => Route { clues }),
  })

  var state = State {}
  _ = state.add_design(
    "room",
    Design { time_limit: 1m * time_limit, hint_window: 1m, puzzles },
    moment(0),
  )
  _ = state.start_game("room", past_start(:latest), moment(first_minute))
  state
}

fn State.tell(edit self, id: Int, told: Told) {
  puzzle = puzzle_name(told.puzzle)
  at = moment(told.minute)
  match told.kind {
    :touch => @add_prop_event("room", puzzle, "{id}", :touch, at)
    :solved => @add_prop_event("room", puzzle, "{id}", :solved, at)
    :reset => @add_prop_event("room", puzzle, "{id}", :reset, at)
    :stop => @add_event("room", Event { at, what: :stop })
    :resume => @add_event("room", Event { at, what: :resume })
    :skip => @add_event("room", Event { at, what: :skip(puzzle) })
    :hint => @add_event("room", Event { at, what: :hint(puzzle, "Look") })
  }
}

fn expect_agreement(needs: [Needs; puzzle_count], story: [Told]) {
  var state = new_room(needs)
  for id, told in story { state.tell(id, told) }
  for id, told in story {
    if told.is_repeated and told.kind is :touch | :solved | :reset { state.tell(id, told) }
  }

  played = state.game("room", 1, moment(last_minute))
  model = run_model(needs, story)
  expect played.end == 1m * model.played
  expect played.outcomes == model.outcomes
  expect List.filled_by(puzzle_count, i => effort.worked(played, i))
    == model.worked.map(work => as_effort(try work))
  expect played.touches.map(times => Int(times.size)) == model.touches
  expect List.filled_by(puzzle_count, i => Int(played.early_touches(i))) == model.early_touches

  by_minute =
    stretches.of(played).flat_map(stretch => List.filled((stretch.to - stretch.from) / 1m, stretch))
  expect by_minute.map(stretch => stretch.open) == model.open_by_minute
  expect by_minute.map(stretch => stretch.needed) == model.needed_by_minute
  expect model.needed_by_minute.all(needed => not needed.is_empty())

  var found = Report(state.design("room", 1))
  found.add(played)
  for puzzle, record in found.puzzles {
    expect record.outcomes == [model.outcomes[puzzle]]
    expect record.spent == [model.spent[puzzle]].filter_map(as_effort)
    expect record.bottleneck.time == 1m * model.needed_by_minute.count(needed => needed == [puzzle])
  }

  verdicts = hints.verdicts(state.design("room", 1), played)
  expect verdicts.size == model.hinted.size
  for i, standing in model.hinted {
    match verdicts[i] {
      :too_late => expect standing is :finished
      :too_early => expect standing is :locked
      :ignored | :tried => expect standing is :open
      :helped | :undecided | :needed_another => expect standing is not :finished
    }
  }
}

test "any events, in any order and with repeats, give the model's game" (
  needs: [Needs; puzzle_count],
  story: List<Told>,
) {
  expect_agreement(needs, story)
}

// Random events soon stop a game, so this one has only solutions.
test "any order of solutions gives the model's game" (
  needs: [Needs; puzzle_count],
  minutes: [Minute?; puzzle_count],
) {
  var story = List<Told>()
  for puzzle, solved_in in minutes {
    story.push(Told { minute: solved_in else continue, kind: :solved, puzzle, is_repeated: true })
  }

  expect_agreement(needs, story)
}

type Help { minute: Minute, is_skip: Bool, puzzle: Position }

// Random events seldom crowd into one stop, so this one has a long stop that's full of them.
test "any hints and skips during a stop give the model's game" (
  needs: [Needs; puzzle_count],
  help: List<Help>,
) {
  var story: List<Told> = [
    Told { minute: first_minute + 1, kind: :stop, puzzle: 0, is_repeated: false },
    Told { minute: last_minute - 3, kind: :resume, puzzle: 0, is_repeated: false },
  ]
  for each in help {
    kind: Kind = if each.is_skip { :skip } else { :hint }
    story.push(Told { minute: each.minute, kind, puzzle: each.puzzle, is_repeated: false })
  }

  expect_agreement(needs, story)
}

// Random solutions seldom fall in a stop that's resumed, so this one begins with some that do, and
// crowds the other events around them.
test "whatever staff open or reset during a stop gives the model's game" (
  needs: [Needs; puzzle_count],
  opened: List<Position>,
  before: List<Told>,
  after: List<Told>,
) {
  var stop: List<Told> = [
    Told { minute: 4, kind: :stop, puzzle: 0, is_repeated: false },
    Told { minute: 6, kind: :resume, puzzle: 0, is_repeated: false },
  ]
  for puzzle in opened {
    stop.push(Told { minute: 5, kind: :solved, puzzle, is_repeated: true })
  }

  expect_agreement(needs, before.map(near_the_stop) + stop + after.map(near_the_stop))
}

fn near_the_stop(told: Told) -> Told { Told { ..told, minute: 4 + told.minute % 5 } }

// Random touches seldom tie with a clue, a finish or a resume, so this one tries every minute.
test "a touch at any moment gives the model's game" (
  needs: [Needs; puzzle_count],
  finishes: [Help?; puzzle_count],
  stop: (Minute, Minute),
) {
  var story: List<Told> = [
    Told { minute: stop.0, kind: :stop, puzzle: 0, is_repeated: false },
    Told { minute: stop.1, kind: :resume, puzzle: 0, is_repeated: false },
  ]
  for finish in finishes {
    Help { minute, is_skip, puzzle } = finish else continue
    kind: Kind = if is_skip { :skip } else { :solved }
    story.push(Told { minute, kind, puzzle, is_repeated: false })
  }

  for minute in 0..last_minute {
    touches = List.filled_by(puzzle_count, puzzle => {
      Told { minute, kind: :touch, puzzle, is_repeated: true }
    })

    expect_agreement(needs, story + touches)
  }
}

// This doesn't ask the model. The host's commands and the resets are told first, since those of one
// moment take effect in the order that they were told.
test "the work is the same however often and in whatever order touches and solutions arrive" (
  needs: [Needs; puzzle_count],
  story: List<Told>,
  arrivals: List<u8>,
) {
  var in_order = new_room(needs)
  for id, told in story { in_order.tell(id, told) }

  ids = List.filled_by(story.size, id => id).filter(id => story[id].kind is :touch | :solved)
  var jumbled = new_room(needs)
  for id, told in story {
    if not ids.has(id) { jumbled.tell(id, told) }
  }

  copies = arrivals.filter_map(pick => ids.get(pick % (ids.size + 1)))
  for id in copies + ids.reversed() { jumbled.tell(id, story[id]) }

  until = moment(last_minute)
  (one, other) = (in_order.game("room", 1, until), jumbled.game("room", 1, until))
  for puzzle in 0..puzzle_count {
    expect effort.worked(one, puzzle) == effort.worked(other, puzzle)
  }
}

// ## Quotas

test "a stuck sensor uses up only its own quota, for that hour" {
  var state = new_room(no_needs)
  for id in 0..3_600 {
    state.add_prop_event("room", "p0", "{id}", :touch, moment(3))
  }

  expect state.add_prop_event("room", "p0", "a", :touch, moment(59)) fails Refusal.full
  state.add_prop_event("room", "p0", "7", :touch, moment(3))  // A copy is still acknowledged.
  state.add_prop_event("room", "p0", "a", :touch, moment(60))
  state.add_prop_event("room", "p1", "a", :touch, moment(3))
  state.add_prop_event("room", "p0", "b", :reset, moment(4))

  played = state.game("room", 1, moment(61))
  expect played.end == 2m and played.touches.map(times => times.size) == [3_600, 1, 0, 0]
}

test "there can be 10,000 versions of designs, and no more" {
  var state = State {}
  plan = design.parse(1h, 5m, ["door"])
  for n in 0..10_000 { expect state.add_design("room-{n}", plan, moment(0)) == 1 }

  expect state.add_design("attic", plan, moment(0)) fails Refusal.full
  expect state.add_design("room-0", plan, moment(0)) == 1  // It isn't a new version.
}

// ## Ties

test "a skip comes before a solution at the same moment, whichever was told first" {
  story = [
    Told { minute: 5, kind: :solved, puzzle: 0, is_repeated: false },
    Told { minute: 5, kind: :skip, puzzle: 0, is_repeated: false },
  ]
  var state = new_room(no_needs)
  first = each(0, 1)
  for id in [first, 1 - first] { state.tell(id, story[id]) }

  expect state.game("room", 1, moment(9)).finishes[0] == :skipped(study.at(3m))
}

// ## Older data

test "versions that were saved without a time have been there all along" {
  var state = State {}
  for version in 1..=2 {
    state.designs.insert(("room", version), design.parse(1m, 1m, ["door-{version}"]))
  }

  expect state.add_design("room", state.design("room", 2), moment(10)) == 2
  expect state.add_design("room", state.design("room", 1), moment(20)) == 3
  for (minute, version) in [(0, 2), (15, 2), (20, 3)] {
    number = state.start_game("room", past_start(:latest_at_start), moment(minute))
    expect state.booking("room", number).version == version
  }
}

// ## The rules on every write

const no_needs = [Needs { route: 0, alternative: none }; puzzle_count]
const reset_p0 = Event { at: Moment.epoch(), what: :reset("p0") }

// The rule that an edit breaks, in a room with one game and one touch.
fn broken_rule(make_edit: fn(edit State) fails Refusal) -> Text? {
  var before = new_room(no_needs)
  before.add_prop_event("room", "p0", "a", :touch, moment(3))

  var after = copy before, tx = saved_state.fake_tx("", Moment.epoch())
  make_edit(edit after)
  saved_state.run_rules(before, after, edit tx)
  tx.broken_rule.map(rule => Text(rule.text()))
}

fn State.shorten_limit(edit self) {
  _ = @add_design("room", Design { ..@design("room", 1), time_limit: 1m }, moment(25))
}

test "the rules allow a new design, game or event" {
  expect broken_rule(state => {
    state.shorten_limit()
    _ = state.start_game("room", past_start(:latest), moment(30))
    state.add_prop_event("room", "p0", "b", each(PropSignal.all), moment(31))
    state.add_event("room", Event { at: moment(32), what: :stop })
  }) is none
}

test "a design can't be changed or removed" {
  rule = "a version of a design is never changed or removed"
  expect broken_rule(state => state.designs.remove(("room", 1))) == rule
  expect broken_rule(state => state.design_times.put(("room", 1), moment(1))) == rule
  expect broken_rule(state => _ = state.designs.update(("room", 1), plan => plan.hint_window = 9m))
    == rule
}

test "a game or an event can't be changed or removed" {
  rule = "a game or an event is never changed or removed"
  expect broken_rule(state => state.bookings.remove(("room", 1))) == rule
  expect broken_rule(state => state.marks.remove(("room", moment(first_minute), 1))) == rule
  expect broken_rule(state => state.activity.put(("room", moment(3), 2), :solved("p0"))) == rule
}

test "an event's id can't be forgotten or given to another" {
  rule = "an event's id is never forgotten or given to another"
  expect broken_rule(state => state.received.remove(("room", "p0", "a"))) == rule
  expect broken_rule(state => state.received.put(("room", "p0", "a"), reset_p0)) == rule
}

test "a prop's event can't be saved without its id, nor an id without its event" {
  rule = "props' events are saved once for each new id"
  what = each(PropSignal.all).about("p0")
  expect broken_rule(state => state.add_event("room", Event { at: moment(3), what })) == rule
  expect broken_rule(state => state.received.put(("room", "p0", "b"), reset_p0)) == rule
}

test "a game can't begin with a design that doesn't exist" {
  booking = Booking { team: "Next", version: each(0, 3), start: moment(30), serial: 9 }
  expect broken_rule(state => {
    state.shorten_limit()
    state.bookings.put(("room", 2), booking)
  }) == "a game begins with one of its room's designs"
}
