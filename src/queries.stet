// Answers the console's questions, each from one snapshot of the saved state.
import server/store
import ./game_view
import ./layout { Row }
import ./protocol { Query }
import ./report { Report }
import ./report_view
import ./state { database, State }
import ./words { duration_text, Name }

const games_per_page = 50

// Returns the lines of the answer.
pub fn answer(room: Name, query: Query, now: Moment) -> List<Text> {
  snapshot = database.state()
  latest_version = snapshot.latest_version(room)
  match query {
    :show(version) => {
      plan = snapshot.design(room, version else latest_version)
      header = "DESIGN {room} {duration_text(plan.time_limit)} {duration_text(plan.hint_window)}"
      [header] + plan.lines() + ["."]
    }
    :games(last) => store.read_state(snapshot, saved => list_games(saved, room, last, now))
    :game(number) => store.read_state(snapshot, saved => describe_game(saved, room, number, now))
    :report(version) => store.read_state(
      snapshot,
      saved => describe_version(saved, room, version else latest_version, now),
    )
  }
}

fn list_games(saved: State, room: Name, last: Int?, now: Moment) -> List<Text> {
  newest = last else saved.game_count(room)
  var rows = List<Row>()
  for back in 0..min(newest, games_per_page) {
    number = newest - back
    rows.push(
      game_view.summary_row(number, saved.booking(room, number), saved.game(room, number, now))
    )
  }

  game_view.list(rows)
}

fn describe_game(saved: State, room: Name, wanted: Int?, now: Moment) -> List<Text> {
  number = wanted else saved.game_count(room)
  booking = saved.booking(room, number)
  game_view.page(
    number,
    booking,
    saved.design(room, booking.version),
    saved.game(room, number, now),
  )
}

fn describe_version(saved: State, room: Name, version: Int, now: Moment) -> List<Text> {
  var found = Report(saved.design(room, version))
  for number in 1..=saved.game_count(room) {
    if saved.booking(room, number).version == version { found.add(saved.game(room, number, now)) }
  }

  report_view.page(version, found)
}
