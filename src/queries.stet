// Answers the console's questions, each from one snapshot of the saved state.
import server/store
import ./game_log
import ./game_view
import ./layout { Row }
import ./protocol { Query }
import ./refusal { Refusal }
import ./report { Report }
import ./report_view
import ./state { database, State }
import ./words { duration_text, Name }

const games_per_page = 50

// Returns the lines of the answer.
pub fn answer(room: Name, query: Query, now: Moment) -> List<Text> {
  snapshot = database.state()
  latest_version = snapshot.latest_version(room)
  match query {
    :show(version) => {
      plan = snapshot.design(room, version else latest_version)
      header = "DESIGN {room} {duration_text(plan.time_limit)} {duration_text(plan.hint_window)}"
      [header] + plan.lines() + ["."]
    }
    :games(last) => store.read_state(snapshot, saved => list_games(saved, room, last, now))
    :game(number) => store.read_state(snapshot, saved => describe_game(saved, room, number, now))
    :log(number) => store.read_state(snapshot, saved => list_entries(saved, room, number, now))
    :report(version) => store.read_state(
      snapshot,
      saved => describe_version(saved, room, version else latest_version, now),
    )
  }
}

fn list_games(saved: State, room: Name, last: Int?, now: Moment) -> List<Text> {
  newest = last else saved.game_count(room)
  var rows = List<Row>()
  for back in 0..min(newest, games_per_page) {
    number = newest - back
    booking = saved.booking(room, number)
    started = saved.started(booking)
    if saved.is_struck(room, booking) {
      rows.push(game_view.struck_row(number, booking, started))
    } else {
      played = saved.game(room, number, now)
      rows.push(
        game_view.summary_row(number, booking, started, played, saved.is_void(room, number))
      )
    }
  }

  game_view.list(rows)
}

// Without a number, it's the game with the latest start.
fn chosen_game(saved: State, room: Name, wanted: Int?, now: Moment) -> Int {
  wanted else saved.game_at(room, now) else fail Refusal.game
}

fn describe_game(saved: State, room: Name, wanted: Int?, now: Moment) -> List<Text> {
  // The page judges hints and shortcuts, so it has to get the game's own design too.
  claim before game_view.page(shown, _, _, plan, _, _) {
    saved.version_of(room, shown) is some(version) and saved.plan_of(room, version) == plan
  }

  number = chosen_game(saved, room, wanted, now)
  booking = saved.booking(room, number)
  started = saved.started(booking)
  if saved.is_struck(room, booking) {
    return game_view.list([game_view.struck_row(number, booking, started)])
  }

  game_view.page(
    number,
    booking,
    started,
    saved.design(room, booking.version),
    saved.game(room, number, now),
    saved.is_void(room, number),
  )
}

fn list_entries(saved: State, room: Name, wanted: Int?, now: Moment) -> List<Text> {
  number = chosen_game(saved, room, wanted, now)
  booking = saved.booking(room, number)
  entries = saved.entries(room, booking)
  if saved.is_struck(room, booking) { return game_log.struck_page(entries) }
  game_log.page(
    entries,
    saved.design(room, booking.version),
    saved.clock(room, booking, now),
    saved.game(room, number, now),
  )
}

fn describe_version(saved: State, room: Name, version: Int, now: Moment) -> List<Text> {
  report_view.page(version, add_up(saved, room, version, now))
}

fn add_up(saved: State, room: Name, version: Int, now: Moment) -> Report {
  claim if succeeds { saved.plan_of(room, version) == result.plan }

  // Only that version's games are added, and none that's void or struck.
  claim before Report.add(_, played) {
    any State.game(_, its_room, number, _) returned found {
      found == played
        and its_room == room
        and saved.version_of(room, number) == version
        and not saved.is_left_out(room, number)
    }
  }

  // As many are added, and as many are left out, as there are of each.
  claim if succeeds {
    any State.game_count(_, its_room) returned count {
      its_room == room
        and result.statuses.size == games_of_version(saved, room, version, count, left_out: false)
        and result.left_out == games_of_version(saved, room, version, count, left_out: true)
    }
  }

  var found = Report(saved.design(room, version))
  for number in 1..saved.game_count(room) + 1 {
    invariant found.statuses.size == games_of_version(saved, room, version, number - 1, false)
    invariant found.left_out == games_of_version(saved, room, version, number - 1, true)

    booking = saved.booking(room, number)
    if booking.version != version { continue }
    if saved.is_struck(room, booking) or saved.is_void(room, number) {
      found.left_out += 1
    } else {
      found.add(saved.game(room, number, now))
    }
  }

  found
}

// How many of the room's first `count` games have that version, and are or aren't left out.
spec fn games_of_version(
  saved: State,
  room: Name,
  version: Int,
  count: Int,
  left_out: Bool,
) -> Int {
  decreases count

  if not (1 <= count <= Int.max_value()) { return 0 }
  is_one = saved.version_of(room, count) == version and saved.is_left_out(room, count) == left_out
  games_of_version(saved, room, version, count - 1, left_out) + Int(is_one)
}
