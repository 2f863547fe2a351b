// punch-drain --listen HOST:PORT [--data DIR]
//
// Collects punches from time clocks, and closes pay periods. README.md has the protocol.
// CLERK_TOKENS lists the payroll clerks, as comma-separated name:token pairs.
import cli
import net
import system
import tasks
import server/config
import server/listener
import server/saved_state
import server/saved_state_disk
import ./state { database }
import ./talk

data Options is cli.Cli {
  listen: net.Address,  // where clocks and clerks connect
  data: cli.File?,      // the folder that holds the punches (data by default)
}

fn serve(address: net.Address, clerks: config.Tokens) {
  has_listened = listener.serve(
    address.host,
    address.port,
    talk.options,
    port => Console.line("listening on {address.line_with_port(port)}"),
    connection => talk.handle_connection(edit connection, clerks),
    talk.send_goodbye,
  )
  if not has_listened { tasks.quit(1) }
}

// The exit code is 2 for a bad setting, 3 if the data is in use, 4 if it's damaged, and 1 for any
// other failure.
fn main() {
  system.private_file_modes()  // so that this machine's other users can't read the punches
  options = cli.read<Options>("punch-drain")
  clerks = config.tokens_from_env("CLERK_TOKENS")
  data: Path = options.data?.path() else "data"
  with saved_state.Store = saved_state_disk.open_in(database, data) {
    database.upkeep().run(() => serve(options.listen, clerks))
  }
}
