// TOKENS=clerk:token,… declare --listen HOST:PORT [--data DIR] [--warning-days N]
//
// Matches a factory's exports to its temporary imports. README.md describes the protocol.
import cli
import net
import system
import tasks
import server/config
import server/listener
import server/saved_state
import server/saved_state_disk
import ./listings { WarningDays }
import ./state { database }
import ./talk

data Options is cli.Cli {
  listen: net.Address,             // where clerks connect
  data: cli.File?,                 // the folder that holds the records (data by default)
  warning_days: WarningDays = 30,  // how many days ahead a deadline counts as near
}

// The exit code is 2 for a bad setting, 3 if the data is in use, 4 if it's damaged, and 1 for any
// other failure.
fn main() {
  system.private_file_modes()  // so that this machine's other users can't read what it saves
  options = cli.read<Options>("declare")
  tokens = config.tokens_from_env("TOKENS")
  settings = talk.Settings { tokens, warning_days: options.warning_days }
  folder: Path = options.data?.path() else "data"
  with saved_state.Store = saved_state_disk.open_in(database, folder) {
    database.upkeep().run(() => serve(options.listen, settings))
  }
}

fn serve(address: net.Address, settings: talk.Settings) {
  has_listened = listener.serve(
    address.host,
    address.port,
    talk.options,
    port => Console.line("listening on {address.line_with_port(port)}"),
    connection => talk.handle_connection(edit connection, settings),
    talk.send_goodbye,
  )
  if not has_listened { tasks.quit(1) }
}
