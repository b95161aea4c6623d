// Helpers that run requests as talk.stet does, but with no network or disk.
import server/saved_state
import ./commands
import ./protocol
import ./queries
import ./replies { Reply }
import ./state { State }

const warning_days = 30

// Returns the reply. Any change has to pass the store's rules.
pub fn send(edit state: State, line: Str, clerk: Str = "ana") -> Text {
  var after = copy state, tx = saved_state.fake_tx("", Moment.epoch())
  reply = respond(edit after, line, clerk) catch e { return "ERR {e.code.name} {e.message}" }
  saved_state.run_rules(state, after, edit tx)
  expect tx.broken_rule is none

  state = after
  (reply.rows + ["OK {reply.summary}"]).join("\n")
}

fn respond(edit state: State, line: Str, clerk: Str) -> Reply {
  match protocol.parse(line) {
    :query(query) => queries.run(state, query, warning_days)
    :command(command) => commands.run(edit state, command, clerk, Moment.epoch(), warning_days)
    :quit => Reply("bye")
  }
}

// Sends each line, and expects none to be refused.
pub fn send_all(edit state: State, lines: [Str], clerk: Str = "ana") {
  for line in lines { expect not send(edit state, line, clerk).starts_with("ERR") }
}

pub fn state_after(lines: [Str]) -> State {
  var state = State {}
  send_all(edit state, lines)
  state
}

// The entries, the recipe and the draft that a test of any command can start from. S1 needs 40
// bolts and 13 of wire.
pub const lamp_factory: List<Text> = [
  "IMPORT E1 BOLT 100 2026-01-10 2026-06-10",
  "IMPORT E2 WIRE 100 2026-01-10 2026-06-20",
  "IMPORT E3 BOLT 50 2026-02-01 2027-02-01",
  "RECIPE LAMP 2026-01-01 BOLT 4 WIRE 1.25",
  "OPEN S1 2026-06-01",
  "BATCH S1 LAMP 2026-03-01 10",
  "SCRAP S1 LAMP 2026-03-01 WIRE 0.5",
]

pub fn factory() -> State { state_after(lamp_factory.map(line => line[..])) }

// The factory, once S1 is sealed.
pub fn sealed_factory() -> State {
  var state = factory()
  _ = match_and_seal(edit state, "S1")
  state
}

// Returns the second word of each row that begins with `kind`.
pub fn column(reply: Str, kind: Str) -> List<Text> {
  var words = List<Text>()
  for row in reply.lines() {
    if row.strip_prefix("{kind} ") is some(rest) { words.push(rest.cut(' ').0) }
  }

  words
}

pub fn last_line(reply: Str) -> Text { reply.cut_last('\n').1 else reply }

// Returns a row from the named field to its end. The row may be the only one in a reply.
pub fn figures(row: Str, from: Str = "exported") -> Text? {
  "{from}={try row.trim_suffix("\nOK end").cut_text(" {from}=").1}"
}

// Returns the value of one of a row's fields.
pub fn field(row: Str, name: Str) -> Text? {
  (try figures(row, from: name)).trim_prefix("{name}=").cut(' ').0
}

// Returns the request in a reply's MORE row, which has to be its last.
pub fn next_request(reply: Str) -> Text {
  last_line(reply.cut_last('\n').0).strip_prefix("MORE ") else panic("there's no MORE row")
}

// Matches a shipment that should be ready, and returns the request that would seal it.
pub fn review(edit state: State, id: Str) -> Text {
  seal_request(id, send(edit state, "MATCH {id}"))
}

// Matches a shipment and seals it, and returns the seal's reply.
pub fn match_and_seal(edit state: State, id: Str) -> Text {
  request = review(edit state, id)
  reply = send(edit state, request)
  expect last_line(reply) == "OK sealed"
  reply
}

pub fn seal_request(id: Str, match_reply: Str) -> Text {
  summary = last_line(match_reply)
  "SEAL {id} {summary.strip_prefix("OK ready code=") else panic("it isn't ready")}"
}
