// These tests run the real main on a simulated network, disk and clock.
import tasks
import server/scenarios { checkpoint, power_loss, send_sigterm, set_disk_fault, start, write_bytes }

with scenarios

fn token(clerk: Str) -> Text { "{clerk}-0123456789abcdef" }

// Starts the server, with Ana and Luis each signed in on a connection of their own.
fn with_server(scenario: fn()) {
  tokens = "TOKENS=ana:{token("ana")},luis:{token("luis")}"
  scenarios.run(main, settings: [tokens, "--listen", "127.0.0.1:8090"], () => {
    for clerk in ["ana", "luis"] { sign_in(clerk) }

    scenario()
  })
}

// The connection has the clerk's name.
fn sign_in(clerk: Str) {
  expect send(clerk, "LOGIN {token(clerk)}") == "OK hello {clerk}"
}

fn reconnect(clerk: Str) {
  scenarios.close(clerk)
  sign_in(clerk)
}

// Sends a request on the named connection, which stays open. Returns the reply, which is empty if
// there wasn't one.
fn send(connection: Str, request: Str) -> Text {
  write_bytes(connection, "{request}\n", 10s).bytes().utf8_lossy().trim_end()
}

const import_bolts = "IMPORT E1 BOLT 100 2026-01-10 2027-07-10"

test "nothing is run for a client that doesn't begin with a good token" {
  with_server(() => {
    first_line = each(import_bolts, "", "LOGIN", "LOGIN ana", "LOGIN {token("ana")} x")
    reply = write_bytes("stranger", "{first_line}\nLOGIN {token("ana")}\n{import_bolts}\n", 1s)
    expect reply.bytes().starts_with("ERR login") and reply.is_closed()
    expect send("ana", "ENTRY E1") == "ERR missing there is no entry E1"
  })
}

test "a signed-in clerk may be silent for longer than a stranger" {
  with_server(() => {
    _ = write_bytes("silent", "", 1s)
    scenarios.wait(2m)
    expect write_bytes("silent", "", 1s).is_closed()
    expect send("ana", import_bolts) == "OK imported"
  })
}

test "a confirmed import survives a power failure" {
  with_server(() => {
    expect send("ana", import_bolts) == "OK imported"
    power_loss()
    start([])
    reconnect("ana")
    expect send("ana", "ENTRY E1").ends_with("remaining=100\nOK end")
  })
}

test "when two clerks record the same entry at once, only one succeeds" {
  with_server(() => {
    replies = simulate(only: [], () => tasks.map(["ana", "luis"], name => send(name, import_bolts)))
    expect replies.sorted() == ["ERR exists entry E1 already exists", "OK imported"]
  })
}

test "a write that can't be saved isn't visible to later reads" {
  with_server(() => {
    set_disk_fault(:full)
    expect send("ana", import_bolts) == "ERR down the store failed, and nothing was changed"
    expect send("luis", "ENTRY E1") == "ERR missing there is no entry E1"

    set_disk_fault(:ok)
    expect send("luis", import_bolts) == "OK imported"
  })
}

test "a bad argument leaves the connection open, but an unknown command closes it" {
  with_server(() => {
    expect send("ana", "ENTRY").starts_with("ERR syntax")
    reply = write_bytes("ana", "\r\nHELLO\r\n{import_bolts}\r\n", 1s)
    expect reply.bytes() == "ERR unknown there is no such command\n" and reply.is_closed()
    expect send("luis", "ENTRY E1\nQUIT") == "ERR missing there is no entry E1\nOK bye"
  })
}

test "a line that's too long closes the connection" {
  with_server(() => {
    reply = write_bytes("ana", "ENTRY {"A".repeat(70_000)}\n", 1s)
    expect reply.bytes() == "ERR syntax the line is too long\n" and reply.is_closed()
  })
}

test "the operator chooses how near a deadline has to be" {
  settings = ["TOKENS=ana:{token("ana")}", "--listen", "127.0.0.1:8090", "--warning-days", "5"]
  scenarios.run(main, settings: settings, () => {
    sign_in("ana")
    expect send("ana", import_bolts) == "OK imported"
    expect send("ana", "DEADLINES 2027-07-04") == "OK end"
    expect send("ana", "DEADLINES 2027-07-05").starts_with("NEARING E1")
  })
}

test "a shutdown doesn't wait for an idle client" {
  with_server(() => {
    expect send("ana", import_bolts) == "OK imported"
    since = checkpoint()
    send_sigterm()
    expect since.exit_codes() == [0]
    elapsed_ms = checkpoint().at - since.at
    expect elapsed_ms < 1000
  })
}
