// Compares games that are worked out from saved events with a plain model, which is written from
// README.md and lives through a game one minute at a time.
import ./design { Puzzle, Route }
import ./effort { Effort }
import ./game_clock { Instant }
import ./hints
import ./report { Report }
import ./stretches
import ./study
import ./timing { Finish, Outcome, Span }

const puzzle_count = 4
const time_limit = 12
const first_minute = 2
const last_minute = 20

type Minute = Int where 0 <= it < last_minute
type Position = Int where 0 <= it < puzzle_count

// Each bit of a route stands for a puzzle, and only those of earlier puzzles are used.
type Bits = Int where 0 <= it < 8
type Needs { route: Bits, alternative: Bits? }

type Kind = touch | solved | reset | stop | resume | skip | hint
type Told { minute: Minute, kind: Kind, puzzle: Position, is_repeated: Bool }

// An event that's told just once. A stop or a resume has no use for its puzzle.
fn Told.new(minute: Minute, kind: Kind, puzzle: Position = 0) -> Told {
  Told { minute, kind, puzzle, is_repeated: false }
}

fn routes_of(needs: [Needs; puzzle_count], puzzle: Size) -> List<List<Size>> {
  var all: List<Bits> = [needs[puzzle].route]
  if needs[puzzle].alternative is some(bits) { all.push(bits) }
  all.map(bits => {
    List.filled_by(puzzle, clue => Size(clue)).filter(clue => ((bits >> clue) & 1) == 1)
  })
}

// ## The model

// What has become of a puzzle so far.
type ModelPuzzle {
  routes: List<List<Size>>,
  opened: Duration? = none,  // When it became solvable, unless it was already finished.
  finish: Finish = :not_yet,
  unneeded_since: Instant? = none,
  first_touch: Instant? = none,  // The first while it was open.
  touches: Int = 0,
  early_touches: Int = 0,
  is_left_open: Bool = false,    // By staff, in the stop that's going on.
  last_solved: Instant? = none,  // By the team, even if it was already finished.
}

// Only the first solution or skip counts.
fn ModelPuzzle.end_with(edit self, finish: Finish) {
  if @finish is :not_yet { @finish = finish }
}

type Standing = locked | open | finished

fn ModelPuzzle.standing(self) -> Standing {
  if @finish is not :not_yet { return :finished }
  if @opened is none { :locked } else { :open }
}

// A solution at this moment comes after the touch, and a skip comes before it.
fn ModelPuzzle.touch(edit self, now: Instant) {
  @touches += 1
  if @standing() is :locked { @early_touches += 1 }
  if @standing() is :open or (@opened is not none and @finish == :solved(now)) {
    @first_touch = @first_touch else now
  }
}

fn ModelPuzzle.outcome(self, end: Duration) -> Outcome {
  match (@finish, @opened) {
    (:solved(at), some(from)) => :solved(Span { from, to: at.time })
    (:solved(at), none) => :bypassed(at)
    (:skipped(at), some(from)) => :skipped(Span { from, to: at.time })
    (:skipped(_), none) => :skipped(none)
    (:not_yet, some(from)) => :unfinished(Span { from, to: end })
    (:not_yet, none) => :locked
  }
}

// If it's never finished, its time ends when it stops being needed.
fn ModelPuzzle.timed_from(self, from: Duration, end: Duration) -> Effort {
  match @finish {
    :solved(at) => Effort { from, to: at.time, is_solved: true }
    :skipped(at) => Effort { from, to: at.time, is_solved: false }
    :not_yet => Effort { from, to: max(from, @unneeded_since?.time else end), is_solved: false }
  }
}

fn ModelPuzzle.spent(self, end: Duration) -> Effort? { @timed_from(try @opened, end) }

// If it's never finished, a touch from after it stopped being needed starts nothing.
fn ModelPuzzle.worked(self, end: Duration) -> Effort? {
  touch = try @first_touch
  if @finish is :not_yet and @unneeded_since is some(at) and at < touch { return none }
  @timed_from(touch.time, end)
}

type ModelMinute { open: List<Size>, needed: List<Size> }

type Model {
  puzzles: List<ModelPuzzle>,
  foreseen: List<Instant?>,  // Each puzzle's `last_solved`, as it will be when the game is over.
  now: Instant = Instant { time: 0s, elapsed: 0s },
  is_running: Bool = true,
  minutes: List<ModelMinute> = [],  // One for each that was played.
  hinted: List<Standing> = [],      // How each hint's puzzle stood when it was given.
}

const exit = puzzle_count - 1
const positions: List<Size> = List.filled_by(puzzle_count, i => Size(i))

fn Model.is_solvable(self, puzzle: Size) -> Bool {
  @puzzles[puzzle].routes.any(route => route.all(clue => @puzzles[clue].finish is not :not_yet))
}

// It's needed if no line names it, or while one that does is locked and needed itself.
fn Model.is_needed(self, puzzle: Size) -> Bool {
  naming = positions.filter(other => @puzzles[other].routes.any(route => route.has(puzzle)))
  naming.is_empty() or naming.any(other => {
    @puzzles[other].finish is :not_yet and not @is_solvable(other) and @is_needed(other)
  })
}

// What staff left open is skipped, unless it's the exit or the team solves it afterward.
fn Model.resume(edit self) {
  @is_running = true
  for i in positions {
    is_solved_afterward = @foreseen[i] is some(at) and at >= @now
    if @puzzles[i].is_left_open and i != exit and not is_solved_afterward {
      @puzzles[i].end_with(:skipped(@now))
    }

    @puzzles[i].is_left_open = false
  }
}

fn Model.take_command_or_reset(edit self, told: Told) {
  match told.kind {
    :stop => @is_running = false
    :reset => {
      @is_running = false
      @puzzles[told.puzzle].is_left_open = false
    }
    :resume => @resume()
    :skip => @puzzles[told.puzzle].end_with(:skipped(@now))
    :touch | :solved | :hint => {}
  }
}

fn Model.take_solution(edit self, puzzle: Size) {
  if @is_running {
    @puzzles[puzzle].end_with(:solved(@now))
    @puzzles[puzzle].last_solved = @now
  } else {
    @puzzles[puzzle].is_left_open = true
  }
}

// Notes what has become solvable, and what has stopped being needed. A puzzle that's finished at
// the very moment that it becomes solvable was still open.
fn Model.look_around(edit self) {
  for i in positions {
    if @puzzles[i].finish is :solved(at) | :skipped(at) and at < @now { continue }
    if @is_solvable(i) { @puzzles[i].opened = @puzzles[i].opened else @now.time }
    if not @is_needed(i) {
      @puzzles[i].unneeded_since = @puzzles[i].unneeded_since else @now
    }
  }
}

// The events of one moment, in the order that NOTES.md gives.
fn Model.take_moment(edit self, news: [Told]) {
  for told in news { @take_command_or_reset(told) }
  for told in news {
    if told.kind is :solved { @take_solution(told.puzzle) }
  }

  @look_around()
  for told in news {
    if told.kind is :touch and @is_running { @puzzles[told.puzzle].touch(@now) }
    if told.kind is :hint { @hinted.push(@puzzles[told.puzzle].standing()) }
  }
}

fn Model.pass_a_minute(edit self) {
  @now.elapsed += 1m
  if not @is_running { return }

  open = positions.filter(i => @puzzles[i].standing() is :open)
  @minutes.push(ModelMinute { needed: open.filter(i => @puzzles[i].unneeded_since is none), open })
  @now.time += 1m
}

fn live_through(needs: [Needs; puzzle_count], story: [Told], foreseen: [Instant?]) -> Model {
  puzzles = positions.map(i => ModelPuzzle { routes: routes_of(needs, i) })
  var model = Model { puzzles, foreseen }
  for minute in first_minute..last_minute {
    model.take_moment(story.filter(told => told.minute == minute))
    if model.puzzles[exit].finish is not :not_yet { break }
    model.pass_a_minute()
    if model.minutes.size == time_limit { break }
  }

  model
}

// What staff left open depends on what the team solves afterward, so it's lived through twice.
fn run_model(needs: [Needs; puzzle_count], story: [Told]) -> Model {
  first = live_through(needs, story, List<Instant?>.filled(puzzle_count, none))
  live_through(needs, story, first.puzzles.map(puzzle => puzzle.last_solved))
}

// ## The real code

fn moment(minute: Int) -> Moment { Moment.epoch() + 1m * minute }
fn puzzle_name(puzzle: Size) -> Name { "p{puzzle}" }

fn past_start(choice: VersionChoice) -> Start {
  Start { team: "Team", choice, may_precede_others: true }
}

fn new_room(needs: [Needs; puzzle_count]) -> State {
  puzzles = List.filled_by(puzzle_count, puzzle => Puzzle {
    name: puzzle_name(puzzle),
    routes: routes_of(needs, puzzle).map(clues => Route { clues }),
  })

  var state = State {}
  _ = state.add_design(
    "room",
    Design { time_limit: 1m * time_limit, hint_window: 1m, puzzles },
    moment(0),
  )
  _ = state.start_game("room", past_start(:latest), moment(first_minute))
  state
}

fn State.tell(edit self, id: Int, told: Told) {
  puzzle = puzzle_name(told.puzzle)
  at = moment(told.minute)
  match told.kind {
    :touch => @add_prop_event("room", puzzle, "{id}", :touch, at)
    :solved => @add_prop_event("room", puzzle, "{id}", :solved, at)
    :reset => @add_prop_event("room", puzzle, "{id}", :reset, at)
    :stop => @add_event("room", Event { at, what: :stop })
    :resume => @add_event("room", Event { at, what: :resume })
    :skip => @add_event("room", Event { at, what: :skip(puzzle) })
    :hint => @add_event("room", Event { at, what: :hint(puzzle, "Look") })
  }
}

fn expect_agreement(needs: [Needs; puzzle_count], story: [Told]) {
  var state = new_room(needs)
  for id, told in story { state.tell(id, told) }
  for id, told in story {
    if told.is_repeated and told.kind is :touch | :solved | :reset { state.tell(id, told) }
  }

  played = state.game("room", 1, moment(last_minute))
  model = run_model(needs, story)
  end = model.now.time
  expect played.end == end

  var found = Report(state.design("room", 1))
  found.add(played)
  for i, puzzle in model.puzzles {
    expect played.outcomes[i] == puzzle.outcome(end)
    expect effort.worked(played, i) == puzzle.worked(end)
    expect played.touches[i].size == puzzle.touches
    expect played.early_touches(i) == puzzle.early_touches

    record = found.puzzles[i]
    expect record.outcomes == [puzzle.outcome(end)]
    expect record.spent == if puzzle.spent(end) is some(spent) { [spent] } else { [] }
    expect record.bottleneck.time == 1m * model.minutes.count(minute => minute.needed == [i])
  }

  expect model.minutes.all(minute => not minute.needed.is_empty())
  expect model.minutes == stretches.of(played).flat_map(stretch => {
    minute = ModelMinute { open: stretch.open, needed: stretch.needed }
    List.filled((stretch.to - stretch.from) / 1m, minute)
  })

  verdicts = hints.verdicts(state.design("room", 1), played)
  expect verdicts.size == model.hinted.size
  for i, standing in model.hinted {
    match verdicts[i] {
      :too_late => expect standing is :finished
      :too_early => expect standing is :locked
      :ignored | :tried => expect standing is :open
      :helped | :undecided | :needed_another => expect standing is not :finished
    }
  }
}

test "any events, in any order and with repeats, give the model's game" (
  needs: [Needs; puzzle_count],
  story: List<Told>,
) {
  expect_agreement(needs, story)
}

// Random events soon stop a game, so this one has only solutions.
test "any order of solutions gives the model's game" (
  needs: [Needs; puzzle_count],
  minutes: [Minute?; puzzle_count],
) {
  var story = List<Told>()
  for puzzle, solved_in in minutes {
    story.push(Told { minute: solved_in else continue, kind: :solved, puzzle, is_repeated: true })
  }

  expect_agreement(needs, story)
}

type Help { minute: Minute, is_skip: Bool, puzzle: Position }

// Random events seldom crowd into one stop, so this one has a long stop that's full of them.
test "any hints and skips during a stop give the model's game" (
  needs: [Needs; puzzle_count],
  help: List<Help>,
) {
  var story: List<Told> = [Told(first_minute + 1, :stop), Told(last_minute - 3, :resume)]
  for each in help {
    kind: Kind = if each.is_skip { :skip } else { :hint }
    story.push(Told(each.minute, kind, each.puzzle))
  }

  expect_agreement(needs, story)
}

// Random solutions seldom fall in a stop that's resumed, so this one begins with some that do, and
// crowds the other events around them.
test "whatever staff open or reset during a stop gives the model's game" (
  needs: [Needs; puzzle_count],
  opened: List<Position>,
  before: List<Told>,
  after: List<Told>,
) {
  var stop: List<Told> = [Told(4, :stop), Told(6, :resume)]
  for puzzle in opened {
    stop.push(Told { minute: 5, kind: :solved, puzzle, is_repeated: true })
  }

  expect_agreement(needs, before.map(near_the_stop) + stop + after.map(near_the_stop))
}

fn near_the_stop(told: Told) -> Told { Told { ..told, minute: 4 + told.minute % 5 } }

// Random touches seldom tie with a clue, a finish or a resume, so this one tries every minute.
test "a touch at any moment gives the model's game" (
  needs: [Needs; puzzle_count],
  finishes: [Help?; puzzle_count],
  stop: (Minute, Minute),
) {
  var story: List<Told> = [Told(stop.0, :stop), Told(stop.1, :resume)]
  for finish in finishes {
    Help { minute, is_skip, puzzle } = finish else continue
    kind: Kind = if is_skip { :skip } else { :solved }
    story.push(Told(minute, kind, puzzle))
  }

  for minute in 0..last_minute {
    touches = List.filled_by(puzzle_count, puzzle => {
      Told { minute, kind: :touch, puzzle, is_repeated: true }
    })

    expect_agreement(needs, story + touches)
  }
}

// This doesn't ask the model. The host's commands and the resets are told first, since those of one
// moment take effect in the order that they were told.
test "the work is the same however often and in whatever order touches and solutions arrive" (
  needs: [Needs; puzzle_count],
  story: List<Told>,
  arrivals: List<u8>,
) {
  var in_order = new_room(needs)
  for id, told in story { in_order.tell(id, told) }

  ids = List.filled_by(story.size, id => id).filter(id => story[id].kind is :touch | :solved)
  var jumbled = new_room(needs)
  for id, told in story {
    if not ids.has(id) { jumbled.tell(id, told) }
  }

  copies = arrivals.filter_map(pick => ids.get(pick % (ids.size + 1)))
  for id in copies + ids.reversed() { jumbled.tell(id, story[id]) }

  until = moment(last_minute)
  (one, other) = (in_order.game("room", 1, until), jumbled.game("room", 1, until))
  for puzzle in 0..puzzle_count {
    expect effort.worked(one, puzzle) == effort.worked(other, puzzle)
  }
}

// ## Quotas

test "a stuck sensor uses up only its own quota, for that hour" {
  var state = new_room(no_needs)
  for id in 0..3_600 {
    state.add_prop_event("room", "p0", "{id}", :touch, moment(3))
  }

  expect state.add_prop_event("room", "p0", "a", :touch, moment(59)) fails Refusal.full
  state.add_prop_event("room", "p0", "7", :touch, moment(3))  // A copy is still acknowledged.
  state.add_prop_event("room", "p0", "a", :touch, moment(60))
  state.add_prop_event("room", "p1", "a", :touch, moment(3))
  state.add_prop_event("room", "p0", "b", :reset, moment(4))

  played = state.game("room", 1, moment(61))
  expect played.end == 2m and played.touches.map(times => times.size) == [3_600, 1, 0, 0]
}

test "there can be 10,000 versions of designs, and no more" {
  var state = State {}
  plan = design.parse(1h, 5m, ["door"])
  for n in 0..10_000 { expect state.add_design("room-{n}", plan, moment(0)) == 1 }

  expect state.add_design("attic", plan, moment(0)) fails Refusal.full
  expect state.add_design("room-0", plan, moment(0)) == 1  // It isn't a new version.
}

// ## Ties

test "a skip comes before a solution at the same moment, whichever was told first" {
  story = [Told(5, :solved, puzzle: 0), Told(5, :skip, puzzle: 0)]
  var state = new_room(no_needs)
  first = each(0, 1)
  for id in [first, 1 - first] { state.tell(id, story[id]) }

  expect state.game("room", 1, moment(9)).finishes[0] == :skipped(study.at(3m))
}

// ## Older data

test "versions that were saved without a time have been there all along" {
  var state = State {}
  for version in 1..=2 {
    state.designs.insert(("room", version), design.parse(1m, 1m, ["door-{version}"]))
  }

  expect state.add_design("room", state.design("room", 2), moment(10)) == 2
  expect state.add_design("room", state.design("room", 1), moment(20)) == 3
  for (minute, version) in [(0, 2), (15, 2), (20, 3)] {
    number = state.start_game("room", past_start(:latest_at_start), moment(minute))
    expect state.booking("room", number).version == version
  }
}

// ## The rules on every write

const no_needs = [Needs { route: 0, alternative: none }; puzzle_count]
const reset_p0 = Event { at: Moment.epoch(), what: :reset("p0") }

// The rule that an edit breaks, in a room with one game and one touch.
fn broken_rule(make_edit: fn(edit State) fails Refusal) -> Text? {
  var before = new_room(no_needs)
  before.add_prop_event("room", "p0", "a", :touch, moment(3))

  var after = copy before, tx = saved_state.fake_tx("", Moment.epoch())
  make_edit(edit after)
  saved_state.run_rules(before, after, edit tx)
  tx.broken_rule.map(rule => Text(rule.text()))
}

fn State.shorten_limit(edit self) {
  _ = @add_design("room", Design { ..@design("room", 1), time_limit: 1m }, moment(25))
}

test "the rules allow a new design, game or event" {
  expect broken_rule(state => {
    state.shorten_limit()
    _ = state.start_game("room", past_start(:latest), moment(30))
    state.add_prop_event("room", "p0", "b", each(PropSignal.all), moment(31))
    state.add_event("room", Event { at: moment(32), what: :stop })
  }) is none
}

test "a design can't be changed or removed" {
  rule = "a version of a design is never changed or removed"
  expect broken_rule(state => state.designs.remove(("room", 1))) == rule
  expect broken_rule(state => state.design_times.put(("room", 1), moment(1))) == rule
  expect broken_rule(state => _ = state.designs.update(("room", 1), plan => plan.hint_window = 9m))
    == rule
}

test "a game or an event can't be changed or removed" {
  rule = "a game or an event is never changed or removed"
  expect broken_rule(state => state.bookings.remove(("room", 1))) == rule
  expect broken_rule(state => state.marks.remove(("room", moment(first_minute), 1))) == rule
  expect broken_rule(state => state.activity.put(("room", moment(3), 2), :solved("p0"))) == rule
}

test "an event's id can't be forgotten or given to another" {
  rule = "an event's id is never forgotten or given to another"
  expect broken_rule(state => state.received.remove(("room", "p0", "a"))) == rule
  expect broken_rule(state => state.received.put(("room", "p0", "a"), reset_p0)) == rule
}

test "a prop's event can't be saved without its id, nor an id without its event" {
  rule = "props' events are saved once for each new id"
  what = each(PropSignal.all).about("p0")
  expect broken_rule(state => state.add_event("room", Event { at: moment(3), what })) == rule
  expect broken_rule(state => state.received.put(("room", "p0", "b"), reset_p0)) == rule
}

test "a game can't begin with a design that doesn't exist" {
  booking = Booking { team: "Next", version: each(0, 3), start: moment(30), serial: 9 }
  expect broken_rule(state => {
    state.shorten_limit()
    state.bookings.put(("room", 2), booking)
  }) == "a game begins with one of its room's designs"
}
