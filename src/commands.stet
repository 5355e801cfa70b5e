// The host's commands. Each edits a draft of the State, which is discarded if it's refused.
import ./events { Event }
import ./protocol { Command, Correction }
import ./refusal { Refusal }
import ./state { State }
import ./words { clock_text, Name }

// Carries out a command as of `at`. The reply says how its game stands `now`.
pub fn run(edit state: State, room: Name, command: Command, at: Moment, now: Moment) -> Text {
  number = match command {
    :start(start) => state.start_game(room, start, at)
    :act(what) => add_action(edit state, room, Event { at, what })
  }

  reply(state, room, number, now)
}

// The reply is about that game, or the one that the entry is in afterward, if there's one.
pub fn correct(edit state: State, room: Name, correction: Correction, now: Moment) -> Text {
  state.check_room(room)
  affected: Int? = match correction {
    :strike(entry) => state.set_struck(room, entry, true)
    :restore(entry) => state.set_struck(room, entry, false)
    :void(number) | :unvoid(number) => {
      state.set_void(room, number, correction is :void(_))
      number
    }
  }

  if affected is some(number) { reply(state, room, number, now) } else { "OK" }
}

fn reply(state: State, room: Name, number: Int, now: Moment) -> Text {
  played = state.game(room, number, now)
  status = played.status.shown(state.is_void(room, number))
  "OK game {number} {status} {clock_text(played.end)}"
}

// Returns the number of the game that the event is part of.
fn add_action(edit state: State, room: Name, event: Event) -> Int {
  state.check_room(room)
  number = state.game_at(room, event.at) else fail Refusal.game
  plan = state.design(room, state.booking(room, number).version)
  if event.what is :skip(puzzle) | :hint(puzzle, _) and plan.position(puzzle) is none {
    fail Refusal.puzzle
  }

  // A stop is always saved, since a later correction may show that the game was still going on.
  if event.what is not :stop and state.game(room, number, event.at).status.is_over {
    fail Refusal.over
  }

  state.add_event(room, event)
  number
}
