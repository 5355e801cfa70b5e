// Handles one console connection, for a host or a designer.
import error
import net
import server/auth_throttle
import server/config
import server/listener
import server/saved_state
import ./commands
import ./design { InvalidDesign, Length }
import ./protocol
import ./queries
import ./refusal { Refusal }
import ./state
import ./timebase { Timebase }

const max_line_size = 4_096

// A host may have nothing to say for a whole game.
const signed_in_idle_timeout = 24h

pub const options: listener.Options = listener.Options {
  shutdown_timeout: 4s,
  memory_per_connection: 1 << 20,
}

pub fn handle_connection(
  edit connection: listener.Connection,
  tokens: config.Tokens,
  timebase: Timebase,
) {
  // Nothing that's saved is read or changed until the console has signed in.
  claim before respond(_, _, _) { sign_in returned true }
  claim never uses saved_state.Store except [respond]

  if not sign_in(edit connection, tokens) { return connection.send("ERR token\n") }
  connection.idle_timeout = signed_in_idle_timeout
  connection.send("OK\n")

  loop {
    connection.mark_idle()  // A shutdown doesn't wait for a connection that is between requests.
    line = connection.read_line(max_line_size)
    if line.trim().is_empty() { continue }

    reply = respond(edit connection, line, timebase) catch e {
      match e {
        // The lines after it may be the puzzles of a design, and mustn't run as commands.
        Refusal(:unknown) => return connection.send("{refusal_line(:unknown)}\n")
        Refusal(reason) => refusal_line(reason)
        InvalidDesign(invalid) =>
          "ERR design: puzzle {invalid.line_number}: {invalid.fault.message}"
        listener.EndReason(reason) => fail reason
        error.Error(failure) => {
          Log.line("the store failed: {failure}")
          "ERR down: the store failed, and a change may or may not have been saved"
        }
      }
    }

    connection.send("{reply}\n")
  }
}

pub fn send_goodbye(socket: net.Conn, reason: listener.EndReason) {
  match reason {
    :full => _ = Net.write(socket, "ERR down: too many connections\n")
    :too_long => _ = Net.write(socket, "ERR syntax: the line is too long\n")
    :draining | :idle | :stopped(_) | :closed | :aborted => {}
  }
}

fn sign_in(edit connection: listener.Connection, tokens: config.Tokens) -> Bool {
  claim if succeeds and result { auth_throttle.verify_token_text returned :valid(_) }

  connection.mark_idle()
  line = connection.read_line(max_line_size)
  token = line.strip_prefix("AUTH ")?.utf8() else return false
  auth_throttle.verify_token_text(connection.socket, token, tokens) is :valid(_)
}

fn refusal_line(reason: Refusal) -> Text { "ERR {reason.name}: {reason.message}" }

fn respond(edit connection: listener.Connection, line: [u8], timebase: Timebase) -> Text {
  match protocol.parse(line) {
    :design(room, time_limit, hint_window) => {
      plan = design.parse(time_limit, hint_window, read_puzzle_lines(edit connection))
      now = timebase.now()  // The lines may have taken a long time to come.
      "OK version {state.change(draft => draft.add_design(room, plan, now))}"
    }
    :command(room, command, age) => {
      now = timebase.now()
      state.change(draft => commands.run(edit draft, room, command, now - age, now))
    }
    // The time is read in the change, so that it's never before a game that another host has just
    // started.
    :correction(room, correction) =>
      state.change(draft => commands.correct(edit draft, room, correction, timebase.now()))
    :query(room, query) => {
      lines = queries.answer(room, query, timebase.now())
      (["OK {lines.size}"] + lines).join("\n")
    }
  }
}

// Reads up to a line with just a dot, leaving out blank lines and comments. It keeps one line more
// than a design can have, so that the design is refused.
fn read_puzzle_lines(edit connection: listener.Connection) -> List<Text> {
  var lines = List<Text>()
  loop {
    line = connection.read_line(max_line_size).utf8_lossy()
    text = line.cut('#').0.trim()
    if text == "." { return lines }
    if not text.is_empty() and lines.size <= design.max_puzzles { lines.push(text) }
  }
}
