// stuck --listen HOST:PORT --props HOST:PORT [--data DIR]
//
// Collects the events of escape rooms, and shows where teams get stuck. README.md has the
// protocols.
import cli
import net
import serving
import settings
import system
import tasks
import server/config
import server/listener
import server/saved_state
import server/saved_state_disk
import ./props
import ./state { database }
import ./talk
import ./timebase { Timebase }

data Options is cli.Cli {
  listen: net.Address,  // where consoles connect, over TCP
  props: net.Address,   // where props send their events, over UDP
  data: cli.File?,      // the folder for saved data (data by default)
}

fn read_prop_key() -> props.KeyHash {
  hash = config.secret_hash("PROP_KEY")
  if settings.secret("PROP_KEY") is some(key) and not props.can_carry_key(key.expose()) {
    fail config.invalid("PROP_KEY", "it has to be one word, and short enough for a datagram")
  }

  hash
}

// A new lead is on disk before any request is timed by it.
fn start_timebase() -> Timebase {
  last_lead = database.state().lead()
  timebase = Timebase(last_lead, database.state().latest_time)
  if timebase.lead != last_lead { state.change(draft => draft.set_lead(timebase.lead)) }
  timebase
}

fn serve_consoles(address: net.Address, tokens: config.Tokens, timebase: Timebase) {
  has_listened = listener.serve(
    address.host,
    address.port,
    talk.options,
    port => Console.line("listening on {address.line_with_port(port)}"),
    connection => talk.handle_connection(edit connection, tokens, timebase),
    talk.send_goodbye,
  )
  if not has_listened { tasks.quit(1) }
}

// The exit code is 2 for a bad setting, 3 if the data is in use, 4 if it's damaged, and 1 for any
// other failure.
fn main() {
  system.private_file_modes()
  options = cli.read<Options>("stuck")
  tokens = config.tokens_from_env("CONSOLE_TOKENS")
  key_hash = read_prop_key()
  folder: Path = options.data?.path() else "data"
  with saved_state.Store = saved_state_disk.open_in(database, folder) {
    database.upkeep().run(() => {
      timebase = start_timebase()
      _serving = serving.begin()
      socket = net.listen_udp(options.props.host, options.props.port)
      tasks.cancel_when(
        () => serve_consoles(options.listen, tokens, timebase),
        () => props.serve(socket, key_hash, timebase),
      )
    })
  }

  if not serving.is_shutting_down() { fail config.exit_error(1, "the props' socket failed") }
}
