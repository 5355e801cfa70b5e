// Answers the console's questions, each from one snapshot of the saved state.
import server/store
import ./protocol { Query }
import ./state { database, State }
import ./views
import ./words { duration_text, Name }

const games_per_page = 50

// Returns the lines of the answer.
pub fn answer(room: Name, query: Query, now: Moment) -> List<Text> {
  snapshot = database.state()
  latest_version = snapshot.latest_version(room)
  match query {
    :show(version) => {
      plan = snapshot.design(room, version else latest_version)
      header = "DESIGN {room} {duration_text(plan.time_limit)} {duration_text(plan.hint_window)}"
      [header] + plan.lines() + ["."]
    }
    :games(last) => store.read_state(snapshot, saved => list_games(saved, room, last, now))
    :game(number) => store.read_state(snapshot, saved => describe_game(saved, room, number, now))
  }
}

fn list_games(saved: State, room: Name, last: Int?, now: Moment) -> List<Text> {
  newest = last else saved.game_count(room)
  var rows = List<List<Text>>()
  for back in 0..min(newest, games_per_page) {
    number = newest - back
    rows.push(views.game_row(number, saved.booking(room, number), saved.game(room, number, now)))
  }

  views.game_list(rows)
}

fn describe_game(saved: State, room: Name, wanted: Int?, now: Moment) -> List<Text> {
  number = wanted else saved.game_count(room)
  booking = saved.booking(room, number)
  views.game_page(
    number,
    booking,
    saved.design(room, booking.version),
    saved.game(room, number, now),
  )
}
