// Answers the console's questions, each from one snapshot of the saved state.
import ./protocol { Query }
import ./state { database }
import ./words { duration_text, Name }

// Returns the lines of the answer.
pub fn answer(room: Name, query: Query) -> List<Text> {
  snapshot = database.state()
  latest_version = snapshot.latest_version(room)
  match query {
    :show(version) => {
      plan = snapshot.design(room, version else latest_version)
      header = "DESIGN {room} {duration_text(plan.time_limit)} {duration_text(plan.hint_window)}"
      [header] + plan.lines() + ["."]
    }
  }
}
