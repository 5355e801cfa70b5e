// The stored data, and the rules that every change to it has to follow.
import server/rules
import server/saved_state
import server/store
import ./design { Design }
import ./events { Deed, Entry, Event, Happening, PropSignal, saved_start }
import ./game { Game }
import ./game_clock { GameClock }
import ./refusal { Refusal }
import ./words { Name, Phrase }

const max_designs = 10_000

// For each signal of each puzzle, so that a stuck sensor can't fill the disk or crowd out a reset.
const max_signals_per_hour = 3_600

// Copies of one datagram can disagree about its time by as long as the network held them up.
const max_network_delay = 1m

// A room's events sort by time, and then by a serial number, in the order that they were told.
// An entry's number is its serial number.
type EventKey = (Name, Moment, Int)

data EventIndexes { entry: store.Index<Int> }

EventIndexes is store.Indexes<EventKey, Happening> {
  fn add_keys(edit self, key: EventKey, what: Happening) {
    if what is not :touch(_) { @entry.add_unique(key.2) }
  }
}

// What the host said at the start of a game. `serial` is that of its `saved_start`.
pub data Booking { team: Phrase, version: Int, start: Moment, serial: Int }

// Where the game's START is among its room's events.
fn Booking.key(self, room: Name) -> EventKey { (room, @start, @serial) }

data BookingIndexes { start: store.Index<EventKey> }

BookingIndexes is store.Indexes<(Name, Int), Booking> {
  fn add_keys(edit self, id: (Name, Int), booking: Booking) { @start.add_unique(booking.key(id.0)) }
}

// Which version of its room's design a new game gets.
pub type VersionChoice = latest | latest_at_start | named(version: Int)

// What a START asks for. Only one with an age above zero may come before another game.
pub data Start { team: Phrase, choice: VersionChoice, may_precede_others: Bool }

pub type State {
  // By room and version. Versions count from 1.
  designs: store.Table<(Name, Int), Design> = store.Table(max_rows: max_designs),

  // When each version was saved. One that's older than this table has no row, and counts as having
  // been there all along.
  design_times: store.Table<(Name, Int), Moment> = store.Table(),

  // By room and puzzle, the first version that had it. Props may still send for an older version.
  props: store.Table<(Name, Name), Int> = store.Table(),

  // By room, puzzle and the id that the prop chose.
  received: store.Table<(Name, Name, Name), Event, store.OnDisk> = store.Table(),

  // By room, puzzle, signal and hour.
  signal_counts: store.Table<(Name, Name, Text, Moment), Int, store.OnDisk> = store.Table(),

  // By room and number. Numbers count from 1, in the order that the games were told.
  bookings: store.Table<(Name, Int), Booking, store.OnDisk, BookingIndexes> = store.Table(),

  // The games that took place, and that reports leave out.
  voids: store.Table<(Name, Int), (), store.OnDisk> = store.Table(),

  // Activity is the touches and solutions. A mark is any other event: a START, one of the host's
  // actions or a prop's reset. They're kept apart so that a game can be read without all that the
  // props felt before the next one.
  activity: store.Table<EventKey, Happening, store.OnDisk, EventIndexes> = store.Table(),
  marks: store.Table<EventKey, Happening, store.OnDisk, EventIndexes> = store.Table(),

  // The entries that are struck. Their own rows stay as they were.
  strikes: store.Table<EventKey, (), store.OnDisk> = store.Table(),

  // How far the server's time was ahead of the machine's clock, for the events from that serial
  // number on. There's no row until that clock is set back.
  leads: store.Table<Int, Duration> = store.Table(),

  last_serial: Int = 0,
  pub readonly latest_time: Moment = Moment.epoch(),  // No event or design is later than this.
}

// An empty one, for the tests of other modules.
pub fn State.new() -> State { State {} }

pub State is store.Tables

pub const database = saved_state.Database<State>.new()

pub State is saved_state.Stored {
  fn rules(before: State, after: State, edit tx: saved_state.Tx) {
    designs_are_fixed = after.designs.all_old_rows(before.designs, _ => false)
      and after.design_times.all_old_rows(before.design_times, _ => false)
    kept_designs =
      tx.keeps_rule("a version of a design is never changed or removed", designs_are_fixed)
    proved require kept_designs

    history_is_fixed = after.bookings.all_old_rows(before.bookings, _ => false)
      and after.activity.all_old_rows(before.activity, _ => false)
      and after.marks.all_old_rows(before.marks, _ => false)
    kept_history = tx.keeps_rule("a game or an event is never changed or removed", history_is_fixed)
    proved require kept_history

    ids_are_fixed = after.received.all_old_rows(before.received, _ => false)
    kept_ids = tx.keeps_rule("an event's id is never forgotten or given to another", ids_are_fixed)
    proved require kept_ids

    one_for_each_id = after.received.total_change(before.received, _ => 1)
      == after.activity.total_change(before.activity, _ => 1)
        + after.marks.total_change(before.marks, what => Int(what is :reset(_)))
    kept_count = tx.keeps_rule("props' events are saved once for each new id", one_for_each_id)
    proved require kept_count

    has_design = after.bookings.all_changes(before.bookings, (key, _, row) => {
      row is some(booking) and 1 <= booking.version <= after.designs.count_under(key.0)
    })

    kept_version = tx.keeps_rule("a game begins with one of its room's designs", has_design)
    proved require kept_version
  }
}

// Runs `apply` on a draft of the State, and waits until its edits are on disk.
pub fn change<T: Copy + Owned>(apply: fn(edit State) -> T fails Refusal) -> T {
  database.change(rules.no_caller(), (state, _) => apply(edit state))
}

// ## The server's time

// The lead when the event with that serial number was told.
fn State.lead_at(self, serial: Int) -> Duration {
  for row in @leads.all().through(serial).reversed() { return row.value() }

  0s
}

// The lead for the events that are told from now on.
pub fn State.lead(self) -> Duration { @lead_at(@last_serial + 1) }

pub fn State.set_lead(edit self, lead: Duration) { @leads.put(@last_serial + 1, lead) }

// What the machine's clock made of the time of the event with that serial number. Every date that's
// shown comes from here.
pub fn State.date(self, at: Moment, serial: Int) -> Moment { at - @lead_at(serial) }

// ## Designs

pub fn State.check_room(self, room: Name) {
  if not @designs.has((room, 1)) { fail Refusal.room }
}

pub fn State.latest_version(self, room: Name) -> Int {
  @check_room(room)
  @designs.count_under(room)
}

pub fn State.design(self, room: Name, version: Int) -> Design {
  @designs.get((room, version)) else fail Refusal.version
}

pub spec fn State.plan_of(self, room: Name, version: Int) -> Design? {
  @designs.row((room, version))
}

// The version that was the latest at that moment, or the first if there was none yet.
fn State.version_at(self, room: Name, at: Moment) -> Int {
  claim if succeeds { @was_in_use(room, result, at) }

  var version = @latest_version(room)
  while version > 1 and @design_times.get((room, version)) is some(saved) and saved > at {
    version -= 1
  }

  version
}

spec fn State.was_in_use(self, room: Name, version: Int, at: Moment) -> Bool {
  count = @designs.count_in(:under(room))
  1 <= version <= count
    and (version == 1 or not @was_saved_after(room, version, at))
    and every newer in version + 1..=count { @was_saved_after(room, newer, at) }
}

spec fn State.was_saved_after(self, room: Name, version: Int, at: Moment) -> Bool {
  @design_times.row((room, version)) is some(saved) and saved > at
}

// Returns the design's version. Sending the latest design again changes nothing.
pub fn State.add_design(edit self, room: Name, plan: Design, now: Moment) -> Int {
  claim if succeeds { @plan_of(room, result) == plan }
  claim if succeeds {
    if (old self).plan_of(room, result) is none {
      @design_times.row((room, result)) == now and @latest_time >= now
    } else {
      identical(self, old self)
    }
  }

  latest = @designs.count_under(room)
  if @designs.get((room, latest)) == plan { return latest }
  if @designs.size() >= max_designs { fail Refusal.full }
  @designs.insert((room, latest + 1), plan)
  @design_times.insert((room, latest + 1), now)
  @latest_time = max(@latest_time, now)
  for puzzle in plan.puzzles {
    if not @props.has((room, puzzle.name)) { @props.insert((room, puzzle.name), latest + 1) }
  }

  latest + 1
}

// ## Events

pub fn State.add_event(edit self, room: Name, event: Event) {
  claim @has_added(old self, room, event)

  @last_serial += 1
  @latest_time = max(@latest_time, event.at)
  key = (room, event.at, @last_serial)
  if event.what is :touch(_) | :solved(_) {
    @activity.insert(key, event.what)
  } else {
    @marks.insert(key, event.what)
  }
}

// This State has one more event than `was`, under its room and the time that it happened.
spec fn State.has_added(self, was: State, room: Name, event: Event) -> Bool {
  key: EventKey = (room, event.at, @last_serial)
  @last_serial > was.last_serial
    and @latest_time >= max(was.latest_time, event.at)
    and if event.what is :touch(_) | :solved(_) {
      @activity.row(key) == event.what
        and was.activity.row(key) is none
        and @activity.differs_only_at(was.activity, key)
        and identical(@marks, was.marks)
    } else {
      @marks.row(key) == event.what
        and was.marks.row(key) is none
        and @marks.differs_only_at(was.marks, key)
        and identical(@activity, was.activity)
    }
}

// A copy of an event that's already saved changes nothing.
pub fn State.add_prop_event(
  edit self,
  room: Name,
  puzzle: Name,
  id: Name,
  signal: PropSignal,
  at: Moment,
) {
  // An event with a new id is saved with that id, at its own time, unless its quota is used up.
  claim if (old @received).row((room, puzzle, id)) is none {
    event = Event { at, what: signal.about(puzzle) }
    sent = (old @signal_counts).row((room, puzzle, Text(signal.name), at.round_down(1h))) else 0
    succeeds == ((old self).has_prop(room, puzzle) and sent < 3_600)
      and if succeeds {
        @received.row((room, puzzle, id)) == event and @has_added(old self, room, event)
      }
  }

  // However often an id comes again, nothing changes. It's acknowledged if it tells of the same
  // event.
  claim if (old @received).row((room, puzzle, id)) is some(first) {
    is_same = first.what == signal.about(puzzle) and -1m <= at - first.at <= 1m
    identical(self, old self) and succeeds == (@has_prop(room, puzzle) and is_same)
  }

  @check_room(room)
  if not @props.has((room, puzzle)) { fail Refusal.puzzle }

  event = Event { at, what: signal.about(puzzle) }
  if @received.get((room, puzzle, id)) is some(first) {
    is_copy = first.what == event.what and (first.at - event.at).abs() <= max_network_delay
    if is_copy { return }
    fail Refusal.reused
  }

  quota_key: (Name, Name, Text, Moment) = (room, puzzle, signal.name, at.round_down(1h))
  count = @signal_counts.get(quota_key) else 0
  if count >= max_signals_per_hour { fail Refusal.full }

  @signal_counts.put(quota_key, count + 1)
  @received.insert((room, puzzle, id), event)
  @add_event(room, event)
}

spec fn State.has_prop(self, room: Name, puzzle: Name) -> Bool {
  @designs.row((room, 1)) is not none and @props.row((room, puzzle)) is not none
}

// ## Games

pub fn State.game_count(self, room: Name) -> Int {
  latest = @bookings.all().under(room).reversed().limit(1).keys()
  if latest is [(_, number)] { number } else { 0 }
}

pub fn State.booking(self, room: Name, number: Int) -> Booking {
  @bookings.get((room, number)) else fail Refusal.game
}

// Whether the game's START is struck, so that it never took place.
pub fn State.is_struck(self, room: Name, booking: Booking) -> Bool {
  @strikes.has(booking.key(room))
}

pub fn State.is_void(self, room: Name, number: Int) -> Bool { @voids.has((room, number)) }

pub spec fn State.is_left_out(self, room: Name, number: Int) -> Bool {
  @voids.row((room, number)) is not none or @has_struck_start(room, number)
}

pub fn State.set_void(edit self, room: Name, number: Int, is_void: Bool) {
  // Any game that took place can be voided or put back, and nothing else changes.
  claim succeeds == (@version_of(room, number) is not none and not @has_struck_start(room, number))
  claim if succeeds { @is_left_out(room, number) == is_void }
  claim identical(self, State { ..old self, voids: @voids })
  claim @voids.differs_only_at(old @voids, (room, number))

  if @is_struck(room, @booking(room, number)) { fail Refusal.game }
  if is_void { @voids.put((room, number), ()) } else { @voids.remove((room, number)) }
}

// The number of the last game that had started by then.
pub fn State.game_at(self, room: Name, at: Moment) -> Int? {
  @game_through((room, at, @last_serial))
}

// The same for a point among the events of one moment.
fn State.game_through(self, key: EventKey) -> Int? {
  for row in @bookings.all_by(it => it.start).under(key.0).through(key).reversed() {
    if not @strikes.has(row.walk_key()) { return row.key().1 }
  }

  none
}

// The first unstruck START after that point, which ends the game before it.
fn State.next_start(self, key: EventKey) -> EventKey? {
  for row in @bookings.all_by(it => it.start).under(key.0).after(key) {
    if not @strikes.has(row.walk_key()) { return row.walk_key() }
  }

  none
}

// Whether another game is in the way of one that starts then.
fn State.overlaps(self, room: Name, start: Start, at: Moment) -> Bool {
  if @game_at(room, at) is some(last) and not @has_left_by(room, last, at) { return true }

  // When two hosts start at once, the one that was read first may get here second.
  not start.may_precede_others and @next_start((room, at, @last_serial)) is not none
}

// Whether the team of the last game that had started by then had done all of its playing.
fn State.has_left_by(self, room: Name, last: Int, at: Moment) -> Bool {
  match @game(room, last, at).status {
    :playing => false
    :stopped => not @is_resumed_after(room, at)
    :escaped | :let_out | :out_of_time => true
  }
}

// Whether there's an unstruck resume between then and the next game.
fn State.is_resumed_after(self, room: Name, at: Moment) -> Bool {
  key: EventKey = (room, at, @last_serial)
  @marks.all()
    .under(room)
    .after(key)
    .before(@next_start(key))
    .any(row => { row.value() is :resume and not @strikes.has(row.key()) })
}

// Returns the game's number.
pub fn State.start_game(edit self, room: Name, start: Start, at: Moment) -> Int {
  claim if succeeds { @bookings.row((room, result))?.start == at }
  claim if succeeds and @version_of(room, result) is some(booked) {
    match start.choice {
      :latest => booked == @designs.count_in(:under(room))
      :latest_at_start => @was_in_use(room, booked, at)
      :named(wanted) => booked == wanted
    }
  }

  // At that moment any game before it was over, or else stopped with no resume to come.
  claim if succeeds {
    State.game_at(room: room, at: at) returned none
      or any State.game(_, its_room, number, until) returned played {
        its_room == room
          and State.game_at(room: room, at: at) returned some(number)
          and until == at
          and played.status is not :playing
          and if not played.status.is_over {
            State.is_resumed_after(room: room, at: at) returned false
          }
      }
  }

  latest = @latest_version(room)
  version = match start.choice {
    :latest => latest
    :latest_at_start => @version_at(room, at)
    :named(wanted) if 1 <= wanted <= latest => wanted
    :named(_) => fail Refusal.version
  }

  if @overlaps(room, start, at) { fail Refusal.overlap }

  number = @game_count(room) + 1
  @add_event(room, Event { at, what: saved_start })
  @bookings.insert((room, number), Booking {
    team: start.team,
    version,
    start: at,
    serial: @last_serial,
  })

  number
}

pub spec fn State.version_of(self, room: Name, number: Int) -> Int? {
  @bookings.row((room, number))?.version
}

// The game as it stood at `until`.
pub fn State.game(self, room: Name, number: Int, until: Moment) -> Game {
  // It's judged by the version of the design that it was booked with, on a clock from its own
  // start.
  claim if succeeds {
    any game.replay(plan, _, _) returned played {
      played == result
        and @version_of(room, number) is some(version)
        and @plan_of(room, version) == plan
    }
  }

  claim before game.replay(_, clock, _) {
    any GameClock.new(start, _, end) returned made {
      made == clock and @bookings.row((room, number))?.start == start and end == until
    }
  }

  // A game whose START is struck is never worked out, and nothing that's struck reaches any other.
  claim if succeeds { not @has_struck_start(room, number) }
  claim before GameClock.new(_, told, _) {
    every event in told { @stands(event) }
  }

  claim before game.replay(_, _, told) {
    every event in told { @stands(event) }
  }

  booking = @booking(room, number)
  if @is_struck(room, booking) { fail Refusal.game }
  plan = @design(room, booking.version)

  marks = @marks_of(room, booking, until)
  clock = GameClock(booking.start, marks, until)
  activity = @activity_between(room, booking.start, clock.closes_at(plan.time_limit))
  game.replay(plan, clock, marks + activity)
}

pub spec fn State.has_struck_start(self, room: Name, number: Int) -> Bool {
  @bookings.row((room, number)) is some(booking)
    and @strikes.row((room, booking.start, booking.serial)) is not none
}

// The event is saved, in a row that isn't struck.
spec fn State.stands(self, event: Event) -> Bool {
  any key: EventKey {
    key.1 == event.at
      and (@marks.row(key) == event.what or @activity.row(key) == event.what)
      and @strikes.row(key) is none
  }
}

// The marks after the game's START, up to and including the next game's, which stops this one.
fn State.marks_of(self, room: Name, booking: Booking, until: Moment) -> List<Event> {
  claim every event in result { @stands(event) }

  var last_key: EventKey = (room, until, @last_serial)
  if @next_start(booking.key(room)) is some(next) and next.1 <= until { last_key = next }

  struck = @strikes.all().after(booking.key(room)).through(last_key).to_map()
  @marks.all()
    .after(booking.key(room))
    .through(last_key)
    .filter_map(row => unless_struck(row.key(), row.value(), struck))
}

fn State.activity_between(self, room: Name, from: Moment, to: Moment) -> List<Event> {
  claim every event in result { @stands(event) }

  struck = @strikes.all().from((room, from)).before((room, to)).to_map()
  @activity.all()
    .from((room, from))
    .before((room, to))
    .filter_map(row => unless_struck(row.key(), row.value(), struck))
}

// The strikes are read beforehand, since asking the disk about each event is five times as slow.
fn unless_struck(key: EventKey, what: Happening, struck: Map<EventKey, ()>) -> Event? {
  if struck.has(key) { none } else { Event { at: key.1, what } }
}

pub fn State.clock(self, room: Name, booking: Booking, until: Moment) -> GameClock {
  GameClock(booking.start, @marks_of(room, booking, until), until)
}

// ## Entries

// From the game's START until the next game begins, in the order that they take effect.
// A struck game has only its START.
pub fn State.entries(self, room: Name, booking: Booking) -> List<Entry> {
  if @is_struck(room, booking) { return [@entry(booking.key(room), saved_start)] }

  next = @next_start(booking.key(room))
  var entries = @marks.all()
    .under(room)
    .from(booking.key(room))
    .before(next)
    .map(row => @entry(row.key(), row.value()))

  for row in @activity.all().under(room).from((room, booking.start)) {
    if next is some((_, begins, _)) and row.key().1 >= begins { break }
    if row.value() is :solved(_) { entries.push(@entry(row.key(), row.value())) }
  }

  // The sort is stable, so a solution comes after any other entry of its moment.
  entries.sort_by(entry => entry.at)
  entries
}

fn State.entry(self, key: EventKey, what: Happening) -> Entry {
  // A START was saved like a STOP, and is known by its booking.
  var deed = Deed.event(what)
  if what == saved_start and @bookings.find(it => it.start, key) is some((_, booking)) {
    deed = :start(booking.team)
  }

  Entry { number: key.2, at: key.1, date: @date(key.1, key.2), deed, is_struck: @strikes.has(key) }
}

// Strikes or restores an entry. Returns the number of the game that it's in afterward.
pub fn State.set_struck(edit self, room: Name, entry: Int, is_struck: Bool) -> Int? {
  // All that changes is whether one of that room's entries is struck.
  claim identical(self, State { ..old self, strikes: @strikes })
  claim if succeeds {
    any key: EventKey {
      key.0 == room
        and (@strikes.row(key) is not none) == is_struck
        and @strikes.differs_only_at(old @strikes, key)
    }
  }

  (key, what) = @marks.find(it => it.entry, entry)
    else @activity.find(it => it.entry, entry)
    else fail Refusal.entry
  if key.0 != room { fail Refusal.entry }

  if is_struck { @strikes.put(key, ()) } else { @strikes.remove(key) }

  // A solution comes after a start at the same moment, whichever was told first.
  if what is :solved(_) { @game_at(room, key.1) } else { @game_through(key) }
}
