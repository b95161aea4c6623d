// Handles one connection. A write gets its reply only once it's on disk, and a read sees only
// what's on disk.
import error
import net
import server/auth_throttle
import server/config
import server/listener
import server/rules
import server/store
import ./commands
import ./listings { WarningDays }
import ./protocol { Command, Query }
import ./queries
import ./rejection { Rejection }
import ./replies { Reply }
import ./state { database }

const max_login_size = 512
const max_line_size = 64 << 10
const clerk_idle_timeout = 30m  // A clerk may be away looking for a document.

pub const options: listener.Options = listener.Options {
  request_read_timeout: 1m,
  shutdown_timeout: 10s,
  files_per_connection: 0,
  memory_per_connection: 4 * max_line_size,
}

pub data Settings { tokens: config.Tokens, warning_days: WarningDays }

pub fn handle_connection(edit connection: listener.Connection, settings: Settings) {
  clerk = sign_in(edit connection, settings.tokens) else return
  connection.send("OK hello {clerk}\n")
  connection.idle_timeout = clerk_idle_timeout
  serve_clerk(edit connection, clerk, settings.warning_days)
}

// Returns the clerk's name. A connection gets one try, and is told why if that fails.
fn sign_in(edit connection: listener.Connection, tokens: config.Tokens) -> Text? {
  connection.mark_idle()
  token = protocol.parse_login(connection.read_line(max_login_size)) else {
    connection.send("ERR login begin with LOGIN and your token\n")
    return none
  }

  match auth_throttle.verify_token_text(connection.socket, token, tokens) {
    :valid(clerk) => return clerk
    :invalid => connection.send("ERR login the token is wrong\n")
    :try_later => connection.send("ERR busy try again later\n")
  }

  none
}

fn serve_clerk(edit connection: listener.Connection, clerk: Str, warning_days: WarningDays) {
  loop {
    connection.mark_idle()  // A shutdown doesn't wait for a connection that is between requests.
    line = read_request(edit connection) else return
    if line.trim().is_empty() { continue }

    outcome = respond(line, clerk, warning_days) catch rejection {
      connection.send("ERR {rejection.code.name} {rejection.message}\n")
      continue
    }

    reply = outcome else return connection.send("OK bye\n")
    for row in reply.rows { connection.send("{row}\n") }
    connection.send("OK {reply.summary}\n")
  }
}

// Returns none if the input stops partway through a line, once the clerk has been told. Such a line
// may have been cut off, so it's never run.
fn read_request(edit connection: listener.Connection) -> List<u8>? {
  connection.read_line(max_line_size) catch reason {
    if reason is not :closed | :idle or connection.buffered().trim().is_empty() { fail reason }
    connection.send("ERR syntax the last line had no newline, and wasn't run\n")
    return none
  }
}

// Returns none if the client asks to quit.
fn respond(line: [u8], clerk: Str, warning_days: WarningDays) -> Reply? {
  match protocol.parse(line) {
    :query(query) => look_up(query, warning_days)
    :command(command) => save(command, clerk, warning_days)
    :quit => none
  }
}

fn look_up(query: Query, warning_days: WarningDays) -> Reply {
  store.read_state(database.state(), state => {
    queries.run(state, query, warning_days)
  }) catch error.Error(failure) {
    Log.line("can't read the store: {failure}")
    fail Rejection(:down, "the store can't be read")
  }
}

// Runs a command as one change to the store, which saves nothing if the command fails.
fn save(command: Command, clerk: Str, warning_days: WarningDays) -> Reply {
  database.change(rules.no_caller(), (state, tx) => {
    commands.run(edit state, command, clerk, tx.now, warning_days)
  }) catch error.Error(failure) {
    Log.line("can't save a change: {failure}")
    if failure.had_no_effect() {
      fail Rejection(:down, "the store failed, and nothing was changed")
    }

    fail Rejection(:unsure, "the store failed, and the change may have been saved")
  }
}

pub fn send_goodbye(socket: net.Conn, reason: listener.EndReason) {
  match reason {
    :full => _ = Net.write(socket, "ERR busy there are too many connections\n")
    :too_long => _ = Net.write(socket, "ERR syntax the line is too long\n")
    :draining | :idle | :stopped(_) | :closed | :aborted => {}
  }
}
