// stuck --listen HOST:PORT [--data DIR]
//
// Collects the events of escape rooms, and shows where teams get stuck. README.md has the
// protocols.
import cli
import net
import system
import tasks
import server/config
import server/listener
import server/saved_state
import server/saved_state_disk
import ./state { database }
import ./talk
import ./timebase { Timebase }

data Options is cli.Cli {
  listen: net.Address,  // where consoles connect
  data: cli.File?,      // the folder for saved data (data by default)
}

fn serve_consoles(address: net.Address, tokens: config.Tokens, timebase: Timebase) {
  has_listened = listener.serve(
    address.host,
    address.port,
    talk.options,
    port => Console.line("listening on {address.line_with_port(port)}"),
    connection => talk.handle_connection(edit connection, tokens, timebase),
    talk.send_goodbye,
  )
  if not has_listened { tasks.quit(1) }
}

// The exit code is 2 for a bad setting, 3 if the data is in use, 4 if it's damaged, and 1 for any
// other failure.
fn main() {
  system.private_file_modes()
  options = cli.read<Options>("stuck")
  tokens = config.tokens_from_env("CONSOLE_TOKENS")
  folder: Path = options.data?.path() else "data"
  with saved_state.Store = saved_state_disk.open_in(database, folder) {
    timebase = Timebase(database.state().latest_time)
    database.upkeep().run(() => serve_consoles(options.listen, tokens, timebase))
  }
}
