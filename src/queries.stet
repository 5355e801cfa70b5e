// Answers the console's questions, each from one snapshot of the saved state.
import server/store
import ./game { Game }
import ./game_log
import ./game_view { Heading }
import ./protocol { Query }
import ./refusal { Refusal }
import ./report { Report }
import ./report_view
import ./state { database, State }
import ./words { duration_text, Name }

const games_per_page = 50

// Returns the lines of the answer.
pub fn answer(room: Name, query: Query, now: Moment) -> List<Text> {
  snapshot = database.state()
  latest_version = snapshot.latest_version(room)
  match query {
    :show(version) => {
      plan = snapshot.design(room, version else latest_version)
      header = "DESIGN {room} {duration_text(plan.time_limit)} {duration_text(plan.hint_window)}"
      [header] + plan.lines() + ["."]
    }
    :games(last) => store.read_state(snapshot, saved => list_games(saved, room, last, now))
    :game(number) => store.read_state(snapshot, saved => describe_game(saved, room, number, now))
    :log(number) => store.read_state(snapshot, saved => list_entries(saved, room, number, now))
    :report(version) => store.read_state(
      snapshot,
      saved => describe_version(saved, room, version else latest_version, now),
    )
  }
}

// A struck game never took place, so it has only a heading.
fn read_game(saved: State, room: Name, number: Int, now: Moment) -> (Heading, Game?) {
  booking = saved.booking(room, number)
  found: Game? = if saved.is_struck(room, booking) { none } else { saved.game(room, number, now) }
  heading = Heading {
    number,
    started: saved.date(booking.start, booking.serial),
    version: booking.version,
    status: found?.status.shown(saved.is_void(room, number)) else "struck",
    played: found?.end else 0s,
    team: booking.team,
  }

  (heading, found)
}

fn list_games(saved: State, room: Name, last: Int?, now: Moment) -> List<Text> {
  newest = last else saved.game_count(room)
  var headings = List<Heading>()
  for back in 0..min(newest, games_per_page) {
    (heading, _) = read_game(saved, room, newest - back, now)
    headings.push(heading)
  }

  game_view.list(headings)
}

// Without a number, it's the game with the latest start.
fn chosen_game(saved: State, room: Name, wanted: Int?, now: Moment) -> Int {
  wanted else saved.game_at(room, now) else fail Refusal.game
}

fn describe_game(saved: State, room: Name, wanted: Int?, now: Moment) -> List<Text> {
  // The page judges hints and shortcuts, so it has to get the game's own design too.
  claim before game_view.page(shown, plan, _) {
    saved.version_of(room, shown.number) is some(version) and saved.plan_of(room, version) == plan
  }

  (heading, found) = read_game(saved, room, chosen_game(saved, room, wanted, now), now)
  played = found else return game_view.list([heading])
  game_view.page(heading, saved.design(room, heading.version), played)
}

fn list_entries(saved: State, room: Name, wanted: Int?, now: Moment) -> List<Text> {
  number = chosen_game(saved, room, wanted, now)
  booking = saved.booking(room, number)
  entries = saved.entries(room, booking)
  if saved.is_struck(room, booking) { return game_log.struck_page(entries) }
  game_log.page(
    entries,
    saved.design(room, booking.version),
    saved.clock(room, booking, now),
    saved.game(room, number, now),
  )
}

fn describe_version(saved: State, room: Name, version: Int, now: Moment) -> List<Text> {
  report_view.page(version, add_up(saved, room, version, now))
}

fn add_up(saved: State, room: Name, version: Int, now: Moment) -> Report {
  claim if succeeds { saved.plan_of(room, version) == result.plan }

  // Only that version's games are added, and none that's void or struck.
  claim before Report.add(_, played) {
    any State.game(_, its_room, number, _) returned found {
      found == played
        and its_room == room
        and saved.version_of(room, number) == version
        and not saved.is_left_out(room, number)
    }
  }

  // As many are added, and as many are left out, as there are of each.
  claim if succeeds {
    any State.game_count(_, its_room) returned count {
      its_room == room
        and result.statuses.size == games_of_version(saved, room, version, count, left_out: false)
        and result.left_out == games_of_version(saved, room, version, count, left_out: true)
    }
  }

  var found = Report(saved.design(room, version))
  for number in 1..saved.game_count(room) + 1 {
    invariant found.statuses.size == games_of_version(saved, room, version, number - 1, false)
    invariant found.left_out == games_of_version(saved, room, version, number - 1, true)

    booking = saved.booking(room, number)
    if booking.version != version { continue }
    if saved.is_struck(room, booking) or saved.is_void(room, number) {
      found.left_out += 1
    } else {
      found.add(saved.game(room, number, now))
    }
  }

  found
}

// How many of the room's first `count` games have that version, and are or aren't left out.
spec fn games_of_version(
  saved: State,
  room: Name,
  version: Int,
  count: Int,
  left_out: Bool,
) -> Int {
  decreases count

  if not (1 <= count <= Int.max_value()) { return 0 }
  is_one = saved.version_of(room, count) == version and saved.is_left_out(room, count) == left_out
  games_of_version(saved, room, version, count - 1, left_out) + Int(is_one)
}
