import time { Date }
import ./desk {
  column, factory, field, match_and_seal, next_request, sealed_factory, send, send_all,
}

test "a ledger goes by date, then declarations first, then by name" {
  var state = factory()
  send_all(edit state, [
    "CLEAR D3 duty_paid 2026-06-25 E2 7",
    "CLEAR D2 destroyed 2026-06-01 E2 2",
    "CLEAR D1 returned 2026-06-01 E2 5",
    "CLEAR D4 transferred 2026-04-01 E2 20",
    "REVERSE D2 typed twice",
  ])
  _ = match_and_seal(edit state, "S1")
  expect send(edit state, "CLEARANCES") == """
    CLEARANCE D1 kind=returned date=2026-06-01 by=ana
    CLEARANCE D2 kind=destroyed date=2026-06-01 by=ana reversed
    CLEARANCE D3 kind=duty_paid date=2026-06-25 by=ana
    CLEARANCE D4 kind=transferred date=2026-04-01 by=ana
    OK end
    """
  expect send(edit state, "LEDGER E2") == """
    ENTRY E2 WIRE date=2026-01-10 deadline=2026-06-20 arrived=100 exported=37.5 scrapped=0.5 remaining=62 paid=7 open=55
    CLEARED D4 kind=transferred date=2026-04-01 quantity=20 late=0
    DECLARED S1 date=2026-06-01 exported=12.5 scrapped=0.5
    CLEARED D1 kind=returned date=2026-06-01 quantity=5 late=0
    CLEARED D2 kind=destroyed date=2026-06-01 quantity=2 late=0 reversed
    CLEARED D3 kind=duty_paid date=2026-06-25 quantity=7 late=5
    OK end
    """
}

test "a declaration has one row for all of its draws, and only in the ledgers that it charged" {
  var state = factory()
  send_all(edit state, ["BATCH S1 LAMP 2026-03-02 1", "IMPORT E BOLT 1 2026-04-01 2026-06-10"])
  _ = match_and_seal(edit state, "S1")
  expect send(edit state, "LEDGER e1").lines()[1..]
    == ["DECLARED S1 date=2026-06-01 exported=44 scrapped=0", "OK end"]

  id = each("E", "E3")
  expect send(edit state, "LEDGER {id}") == send(edit state, "ENTRY {id}")
  expect send(edit state, "LEDGER E9") == "ERR missing there is no entry E9"
}

test "an export is marked late by its entry's present deadline, and its declaration stands" {
  var state = sealed_factory()
  others = ["LEDGER E2", "SHOW S1"]
  before = others.map(request => send(edit state, request))
  for (deadline, mark) in [("05-01", " late=31"), ("05-31", " late=1"), ("06-01", "")] {
    send_all(edit state, ["AMEND E1 40 2026-01-10 2026-{deadline}"])
    expect send(edit state, "LEDGER E1").lines()[1..]
      == ["DECLARED S1 date=2026-06-01 exported=40 scrapped=0{mark}", "OK end"]
    expect others.map(request => send(edit state, request)) == before
  }
}

test "a long ledger comes in pages, each of which begins with the entry" {
  documents = List.filled_by(1_001, i => "D{i.zero_pad(4)}")
  var state = factory()
  for document in documents {
    send_all(edit state, ["CLEAR {document} returned 2026-03-01 E1 0.01"])
  }

  entry_row = send(edit state, "ENTRY E1").lines()[0]
  first = send(edit state, "LEDGER E1")
  expect first.lines()[0] == entry_row and column(first, "CLEARED") == documents[..1_000]
  expect first.lines().size == 1_003
  expect send(edit state, next_request(first)).lines()
    == [entry_row, "CLEARED D1000 kind=returned date=2026-03-01 quantity=0.01 late=0", "OK end"]
}

test "a ledger's cursor keeps its form, so one that a clerk already has still works" {
  var state = factory()
  for i in 1..=1_001 {
    send_all(edit state, ["CLEAR D{i.zero_pad(4)} returned 2026-03-01 E1 0.01"])
  }

  request = "LEDGER E1 2026-03-01,C,D1000.5e691ac1"
  expect send(edit state, "LEDGER E1").ends_with("\nMORE {request}\nOK end")
  expect send(edit state, request) == """
    ENTRY E1 BOLT date=2026-01-10 deadline=2026-06-10 arrived=100 exported=10.01 scrapped=0 remaining=89.99
    CLEARED D1001 kind=returned date=2026-03-01 quantity=0.01 late=0
    OK end
    """
}

// On each of three days, E1 has two declarations and two clearances, which share their names. The
// later days have the earlier names.
fn busy_ledger() -> State {
  var state = factory()
  for (name, day) in [("A1", 3), ("A10", 3), ("B", 2), ("B-", 2), ("C/", 1), ("C0", 1)] {
    send_all(edit state, [
      "CLEAR {name} destroyed 2026-05-0{day} E2 1 E1 1",
      "OPEN {name} 2026-05-0{day}",
      "BATCH {name} LAMP 2026-03-01 1",
    ])
    _ = match_and_seal(edit state, name)
  }

  state
}

test "every row of any kind that's dated after the deadline says by how much, and no other does" {
  var state = busy_ledger()
  deadline = date_of(each("2026-01-10", "2026-05-01", "2026-05-02", "2026-05-03", "9999-12-31"))
  id = each("E1", "E2")
  send_all(edit state, ["AMEND {id} 100 2026-01-10 {deadline}"])
  ledger = send(edit state, "LEDGER {id}")
  for row in ledger.lines()[1..=12] {
    days = time.days_between(deadline, date_of(field(row, "date") else panic("a row has a date")))
    expect (field(row, "late") else "0") == "{max(days, 0)}"
  }
}

fn date_of(text: Str) -> Date { Date.parse(text) else panic("that's a date") }

test "wherever a page ends, the next one goes on from there" {
  state = busy_ledger()
  size = each(1..=13)
  var listed = List<Text>(), cursor: Cursor? = none
  loop {
    found = page(state, "E1", cursor, size)
    expect found.items[0].starts_with("ENTRY E1 ")
    rows = found.items[1..]
    listed.extend(rows)
    position = found.next else {
      expect 1 <= rows.size <= size
      break
    }

    expect rows.size == size
    word = cursors.request_after("LEDGER E1", position).trim_prefix("LEDGER E1 ")
    cursor = cursors.parse("LEDGER E1", word)
  }

  expect listed.map(row => row.split(' ').list()[..2].join(" ")) == [
    "DECLARED C/", "DECLARED C0", "CLEARED C/", "CLEARED C0",
    "DECLARED B", "DECLARED B-", "CLEARED B", "CLEARED B-",
    "DECLARED A1", "DECLARED A10", "CLEARED A1", "CLEARED A10",
  ]
}

const bad_cursor =
  "ERR syntax expected the end of the line, or the cursor from this list's MORE row"

test "a cursor that isn't this ledger's is refused" {
  var state = busy_ledger()
  position = "2026-05-02,C,B"
  expect send(edit state, forged_request("E1", position)).ends_with("\nOK end")

  from_e2 = forged_request("E2", position).replace("LEDGER E2 ", "LEDGER E1 ")
  for request in ["LEDGER E1 {position}", from_e2] {
    expect send(edit state, request) == bad_cursor
  }
}

test "a malformed position is refused, even with the right checksum" {
  var state = busy_ledger()
  position = each(
    "x",
    "",
    "2026-05-32,C,B",
    "2026-05-02,X,B",
    "2026-05-02,C,",
    "2026-05-02,S,{"B".repeat(60_000)}",
    "2026-05-02,C,B,B",
  )
  expect send(edit state, forged_request("E1", position)) == bad_cursor
  if not position.is_empty() {
    expect send(edit state, "LEDGER E1 {position}") == bad_cursor
  }
}

test "a cursor's checksum is tested first, then the line's end, the entry and the position" {
  var state = factory()
  (on_e1, on_e9) = (forged_request("E1", "x"), forged_request("E9", "x"))
  expect send(edit state, "LEDGER E9 x.00000000 y") == bad_cursor
  expect send(edit state, "{on_e9} y") == "ERR syntax expected the end of the line"
  expect send(edit state, on_e9) == "ERR missing there is no entry E9"
  expect send(edit state, on_e1) == bad_cursor
}

// A request for a page of the entry's ledger, with the right checksum for any position.
fn forged_request(id: EntryId, position: Str) -> Text {
  cursors.request_after("LEDGER {id}", position)
}
