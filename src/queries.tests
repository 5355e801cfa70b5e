// Compares the store with plain lists, over several rooms, versions and games. The model is written
// from README.md and NOTES.md. It shares `replay` and the clock with the code, since those are
// proved, and checks which requests are accepted and which events each game is given.
import ./commands
import ./design { Design }
import ./events { Deed, Entry, Event, Happening, PropSignal }
import ./game_clock { GameClock }
import ./protocol { Command, Correction }
import ./state { Start, VersionChoice }

// One name begins with the other, and they sort next to each other.
const rooms: [Name] = ["hall", "hall-2"]
const puzzles: [Name] = ["key", "safe", "door"]

const last_tick = 16

type Room = Int where 0 <= it < 2
type Puzzle = Int where 0 <= it < 3
type Tick = Int where 0 <= it <= last_tick
type Id = Int where 0 <= it < 4
type Pick = Int where 0 <= it < 16  // Chooses among all of the numbers so far, and an unused one.

type Step =
  | design(Room, Tick, has_safe: Bool)
  | start(Room, Tick, VersionChoice)
  | stop(Room, Tick)
  | resume(Room, Tick)
  | skip(Room, Tick, Puzzle)
  | hint(Room, Tick, Puzzle)
  | prop(Room, Tick, Puzzle, PropSignal, Id)
  | strike(Room, Pick)
  | restore(Room, Pick)
  | void(Room, Pick)
  | unvoid(Room, Pick)

// Two ticks are just the most that copies can differ by.
fn moment(tick: Int) -> Moment { Moment.epoch() + 1us + 30s * tick }

const now = moment(last_tick)

fn plan_with(has_safe: Bool) -> Design {
  if has_safe {
    design.parse(3m, 1m, ["key", "safe needs key", "door needs safe"])
  } else {
    design.parse(2m, 30s, ["key", "door needs key"])
  }
}

// ## The model

type Told = began(game: Int) | event(Happening)
type Line { number: Int, at: Moment, told: Told, is_struck: Bool = false }

type ModelRoom {
  plans: List<Design> = [],
  in_use: Map<Moment, Int> = Map(),  // The version that was the latest at each tick, if any was.
  log: List<Line> = [],              // By time, and then in the order that they were told.
  seen: Map<(Name, Id), Event> = Map(),
  versions: List<Int> = [],  // Each game's, in the order of their numbers.
  voided: Set<Int> = Set(),
  next_number: Int = 0,
}

fn ModelRoom.describe(edit self, plan: Design, saved: Tick) {
  if @plans.last() == plan { return }
  @plans.push(plan)
  for tick in saved..=last_tick { @in_use[moment(tick)] = @plans.size }
}

fn ModelRoom.record(edit self, at: Moment, told: Told) {
  @log.push(Line { number: @next_number, at, told })
  @log.sort_by(line => line.at)
}

// The log as it would be if what's struck had never been told.
fn ModelRoom.kept(self) -> List<Line> { @log.filter(line => not line.is_struck) }

fn ModelRoom.took_place(self, number: Int) -> Bool {
  @kept().any(line => line.told == :began(number))
}

// The position of the game's START among the lines that are kept.
fn ModelRoom.first(self, number: Int) -> Size {
  @kept().find_where(line => line.told == :began(number)) else panic("every game has a START")
}

// The number of the last game that had started by then, or 0.
fn ModelRoom.started_by(self, at: Moment) -> Int {
  var last = 0
  for line in @kept() {
    if line.at <= at and line.told is :began(number) { last = number }
  }

  last
}

fn ModelRoom.is_resumed_after(self, number: Int, at: Moment) -> Bool {
  for line in @kept()[@first(number) + 1..] {
    if line.told is :began(_) { break }
    if line.at > at and line.told is :event(:resume) { return true }
  }

  false
}

fn ModelRoom.plan(self, number: Int) -> Design { @plans[@versions[number - 1] - 1] }

fn ModelRoom.game(self, number: Int, until: Moment) -> Game {
  (kept, first) = (@kept(), @first(number))
  var own = List<Event>()
  for Line { at, told, .. } in kept[first + 1..] {
    if at > until { break }
    :event(what) = told else {
      own.push(Event { at, what: :stop })
      break
    }

    if what is not (:touch(_) | :solved(_)) { own.push(Event { at, what }) }
  }

  // The clock alone decides which of these count, so a game gets all of the room's.
  felt = kept.filter_map(line => {
    if line.told is :event(what) and what is :touch(_) | :solved(_) {
      some(Event { at: line.at, what })
    } else {
      none
    }
  })

  game.replay(@plan(number), GameClock(kept[first].at, own, until), own + felt)
}

// The entries of each game, under its number, and under 0 those from before the first.
fn ModelRoom.logs(self) -> List<List<Entry>> {
  var logs = List.filled(@versions.size + 1, List<Entry>()), current = 0
  for line in @log.sorted_by(line => (line.at, line.told is :event(:solved(_)))) {
    if line.told is :began(number) and not line.is_struck { current = number }
    deed: Deed = match line.told {
      :began(_) => :start("Team")
      :event(:touch(_)) => continue
      :event(what) => :event(what)
    }

    Line { number, at, is_struck, .. } = line
    logs[current].push(Entry { number, at, date: at, deed, is_struck })
  }

  logs
}

fn ModelRoom.command(edit self, command: Command, at: Moment) -> Refusal? {
  match command {
    :start(start) => @start(start.choice, at)
    :act(what) => @act(what, at)
  }
}

fn ModelRoom.start(edit self, choice: VersionChoice, at: Moment) -> Refusal? {
  version: Int = match choice {
    :latest => @plans.size
    :latest_at_start => @in_use.get(at) else 1
    :named(wanted) => wanted
  }

  if version < 1 or version > @plans.size { return :version }
  number = @started_by(at)
  if number > 0 {
    status = @game(number, at).status
    is_resumed_later = @is_resumed_after(number, at)
    if status is :playing or (status is :stopped and is_resumed_later) { return :overlap }
  }

  @versions.push(version)
  @record(at, :began(@versions.size))
  none
}

fn ModelRoom.act(edit self, what: Happening, at: Moment) -> Refusal? {
  number = @started_by(at)
  if number == 0 { return :game }
  if what is :skip(name) | :hint(name, _) and not @plan(number).puzzles.any(it => it.name == name) {
    return :puzzle
  }

  has_ended = @game(number, at).status is :escaped | :let_out | :out_of_time
  if has_ended and what is not :stop { return :over }
  @record(at, :event(what))
  none
}

fn ModelRoom.prop(edit self, name: Name, id: Id, signal: PropSignal, at: Moment) -> Refusal? {
  if not @plans.any(plan => plan.puzzles.any(it => it.name == name)) { return :puzzle }
  what: Happening = match signal {
    :touch => :touch(name)
    :solved => :solved(name)
    :reset => :reset(name)
  }

  if @seen.get((name, id)) is some(first) {
    return if first.what == what and -1m <= at - first.at <= 1m { none } else { :reused }
  }

  @seen[(name, id)] = Event { at, what }
  @record(at, :event(what))
  none
}

// Returns the reply.
fn ModelRoom.set_struck(edit self, number: Int, is_struck: Bool) -> Text {
  edit line = @log.first_where(each => each.number == number) else return "ERR entry"
  if line.told is :event(:touch(_)) { return "ERR entry" }
  line.is_struck = is_struck

  found = @logs().find_where(log => log.any(entry => entry.number == number))
    else panic("every entry is in a log, or before the first")
  if found == 0 { "OK" } else { @reply(found) }
}

fn ModelRoom.set_void(edit self, number: Int, is_void: Bool) -> Text {
  if not @took_place(number) { return "ERR game" }
  if is_void { @voided.add(number) } else { @voided.swap_remove(number) }
  @reply(number)
}

fn ModelRoom.reply(self, number: Int) -> Text {
  played = @game(number, now)
  status = if @voided.has(number) { "void" } else { played.status.label }
  "OK game {number} {status} {words.clock_text(played.end)}"
}

// ## Both together

type World { saved: State = State(), models: List<ModelRoom> = [] }

fn refusal_of(request: fn() fails Refusal) -> Refusal? {
  request() catch reason { return reason }
  none
}

fn World.command(edit self, room: Room, tick: Tick, command: Command) {
  at = moment(tick)
  refusal = refusal_of(() => _ = commands.run(edit @saved, rooms[room], command, at, now))
  expect refusal == @models[room].command(command, at)
}

// The room's games that took place, by number, as the code has them.
fn World.games(self, room: Room) -> Map<Int, Game> {
  var games = Map<Int, Game>()
  for number in 1..=@saved.game_count(rooms[room]) {
    games[number] = @saved.game(rooms[room], number, now) catch :game { continue }
  }

  games
}

fn World.correct(edit self, room: Room, correction: Correction) {
  reply = commands.correct(edit @saved, rooms[room], correction, now) catch reason {
    "ERR {reason.name}"
  }

  expect reply == match correction {
    :strike(entry) => @models[room].set_struck(entry, true)
    :restore(entry) => @models[room].set_struck(entry, false)
    :void(number) => @models[room].set_void(number, true)
    :unvoid(number) => @models[room].set_void(number, false)
  }
}

// Whatever the model allows, a start never takes playing time or an escape from another game.
fn World.start(edit self, room: Room, tick: Tick, choice: VersionChoice) {
  others = @games(room)
  @command(room, tick, :start(Start { team: "Team", choice, may_precede_others: tick < last_tick }))
  for number, was in others {
    played = @saved.game(rooms[room], number, now)
    expect played.end == was.end
    expect (played.status is :escaped) == (was.status is :escaped)
  }
}

fn World.take_step(edit self, step: Step) {
  // One count goes through all of the rooms' events.
  told = @models.sum(model => model.log.size)
  for edit model in @models { model.next_number = told + 1 }

  match step {
    :design(room, tick, has_safe) => {
      plan = plan_with(has_safe)
      @models[room].describe(plan, tick)
      expect @saved.add_design(rooms[room], plan, moment(tick)) == @models[room].plans.size
    }
    :start(room, tick, choice) => @start(room, tick, choice)
    :stop(room, tick) => @command(room, tick, :act(:stop))
    :resume(room, tick) => @command(room, tick, :act(:resume))
    :skip(room, tick, puzzle) => @command(room, tick, :act(:skip(puzzles[puzzle])))
    :hint(room, tick, puzzle) => @command(room, tick, :act(:hint(puzzles[puzzle], "Look")))
    :prop(room, tick, puzzle, signal, id) => {
      (name, at) = (puzzles[puzzle], moment(tick))
      refusal = refusal_of(() => @saved.add_prop_event(rooms[room], name, "{id}", signal, at))
      expect refusal == @models[room].prop(name, id, signal, at)
    }
    :strike(room, pick) => @correct(room, :strike(1 + pick % (told + 1)))
    :restore(room, pick) => @correct(room, :restore(1 + pick % (told + 1)))
    :void(room, pick) => @correct(room, :void(1 + pick % (@models[room].versions.size + 1)))
    :unvoid(room, pick) => @correct(room, :unvoid(1 + pick % (@models[room].versions.size + 1)))
  }
}

// A solution or a hint is in the figures unless the log says why it isn't.
fn World.expect_true_notes(self, room: Room, number: Int) {
  booking = @saved.booking(rooms[room], number)
  (plan, played) = (@models[room].plan(number), @models[room].game(number, now))
  clock = @saved.clock(rooms[room], booking, now)
  var solved = Set<Size>(), hints = 0
  for entry in @saved.entries(rooms[room], booking) {
    if game_log.note(entry, plan, clock, played) is not none { continue }
    if entry.deed is :event(:hint(name, _)) and plan.position(name) is not none { hints += 1 }

    // The clock hasn't yet run through the present moment.
    if entry.deed is :event(:solved(name)) and entry.at < now and plan.position(name) is some(i) {
      expect played.finishes[i].instant() is some(first) and first <= clock.instant(entry.at)
      solved.add(i)
    }
  }

  expect played.hints.size == hints
  for i, finish in played.finishes { expect finish is not :solved(_) or solved.has(i) }
}

fn World.expect_same_games(self, room: Room) {
  model = @models[room]
  expect @saved.game_count(rooms[room]) == model.versions.size

  logs = model.logs()
  var reports = model.plans.map(plan => Report(plan))
  for index, version in model.versions {
    booking = @saved.booking(rooms[room], index + 1)
    expect booking.version == version
    if not model.took_place(index + 1) {
      expect @saved.game(rooms[room], index + 1, now) fails Refusal.game
      reports[version - 1].left_out += 1
      continue
    }

    expect @saved.entries(rooms[room], booking) == logs[index + 1]
    @expect_true_notes(room, index + 1)
    played = model.game(index + 1, now)
    expect @saved.game(rooms[room], index + 1, now) == played
    if model.voided.has(index + 1) {
      reports[version - 1].left_out += 1
    } else {
      reports[version - 1].add(played)
    }
  }

  for index, expected in reports {
    expect add_up(@saved, rooms[room], index + 1, now) == expected
  }
}

fn world_after(steps: [Step]) -> World {
  var world = World {}
  for room in 0..2 {
    world.models.push(ModelRoom {})
    world.take_step(:design(room, 2, has_safe: room == 0))
  }

  for step in steps { world.take_step(step) }

  world
}

fn expect_agreement(steps: [Step]) {
  world = world_after(steps)
  for room in 0..2 { world.expect_same_games(room) }
}

test "any requests, in any order, give each game its own design and events" (steps: List<Step>) {
  expect_agreement(steps)
}

// Random starts are mostly refused, so this one begins with games that are back to back.
test "late requests reach the right one of several games" (steps: List<Step>) {
  games: List<Step> = [
    :start(0, 1, :latest_at_start),
    :start(1, 1, :latest_at_start),
    :design(0, 4, has_safe: false),
    :stop(0, 4),
    :start(0, 4, :latest_at_start),
    :start(0, 8, :latest_at_start),
    :start(1, 13, :latest_at_start),
  ]
  expect_agreement(games + steps)
}

test "late requests reach the right game, though the games were told out of order" (
  steps: List<Step>,
) {
  games: List<Step> = [
    :start(0, 12, :latest_at_start),
    :start(0, 1, :latest_at_start),
    :stop(0, 3),
    :start(0, 8, :latest_at_start),
    :start(1, 9, :latest_at_start),
    :start(1, 7, :latest_at_start),
  ]
  expect_agreement(games + steps)
}

// Random starts seldom fall in a stop, so this one tries every tick of a game that may have some.
test "a start at any moment leaves the last game its time and its escape" (
  stops: [(Tick, Tick?); 3],
  reset: Tick?,
  escape: Tick?,
  let_out: Tick?,
  next_game: Tick?,
) {
  set_time_limit(120s)
  var steps: List<Step> = [:start(0, 0, :latest), :start(1, 14, :latest), :resume(1, 15)]
  for (stopped, resumed) in stops {
    steps.push(:stop(0, stopped))
    if resumed is some(tick) { steps.push(:resume(0, tick)) }
  }

  if reset is some(tick) { steps.push(:prop(0, tick, 0, :reset, 0)) }
  if escape is some(tick) { steps.push(:prop(0, tick, 2, :solved, 0)) }
  if let_out is some(tick) { steps.push(:skip(0, tick, 2)) }
  if next_game is some(tick) { steps.insert(0, :start(0, tick, :latest)) }
  for tick in 0..=last_tick {
    expect_agreement(steps + [:start(0, tick, :latest_at_start)])
  }
}

// ## What must never happen, whatever the model says

// Games that are back to back, with the numbers 1, 2 and 4 for their STARTs.
const crowded: List<Step> = [
  :start(0, 8, :latest),
  :start(0, 1, :latest),
  :stop(0, 4),
  :start(0, 4, :latest),
]

test "no event counts in two games, whatever was struck or restored" (
  steps: List<Step>,
  signal: PropSignal,
  puzzle: Puzzle,
) {
  set_time_limit(120s)
  world = world_after(crowded + steps)
  before = world.games(0)
  for tick in 0..=last_tick {
    var after = copy world
    after.saved.add_prop_event(rooms[0], puzzles[puzzle], "new", signal, moment(tick))
    expect after.games(0).count((number, played) => before.get(number) != played) <= 1
  }
}

test "striking a new event leaves the games as they were before it was told" (
  steps: List<Step>,
  last: Step,
) {
  var world = world_after(crowded + steps)
  before = [world.games(0), world.games(1)]
  told = world.models.map(model => model.log.size)
  world.take_step(last)
  for room in 0..2 {
    if world.models[room].log.size == told[room] or last is :prop(_, _, _, :touch, _) { continue }
    world.correct(room, :strike(told.sum() + 1))
    expect world.games(room) == before[room]
  }
}

test "restoring any entry undoes its strike exactly" (steps: List<Step>) {
  set_time_limit(120s)
  var world = world_after(crowded + steps)
  before = world.games(0)
  for line in world.models[0].kept() {
    world.correct(0, :strike(line.number))
    world.correct(0, :restore(line.number))
    expect world.games(0) == before
  }
}
