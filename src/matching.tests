import ./rejection { Rejection }
import ./desk { column, last_line, send, send_all, state_after }

// Ten lamps need 40 bolts, and two more were spoiled. Only 35 had arrived by then.
fn short_of_bolts() -> State {
  state_after([
    "IMPORT E1 BOLT 35 2026-01-10 2027-07-10",
    "IMPORT E2 BOLT 500 2026-03-02 2027-09-02",
    "RECIPE LAMP 2026-01-01 BOLT 4",
    "OPEN S1 2026-06-01",
    "BATCH S1 LAMP 2026-03-01 10",
    "SCRAP S1 LAMP 2026-03-01 BOLT 2",
  ])
}

test "each batch uses its own day's recipe, and the earliest build draws first" {
  var state = state_after([
    "IMPORT NEW BOLT 100 2026-03-15 2027-09-15",
    "IMPORT OLD BOLT 50 2026-01-10 2027-07-10",
    "IMPORT W1 WIRE 20 2026-01-10 2027-07-10",
    "RECIPE LAMP 2026-01-01 BOLT 4 WIRE 1.25",
    "RECIPE LAMP 2026-04-01 BOLT 6",
    "OPEN S1 2026-06-01",
    "BATCH S1 LAMP 2026-04-01 5",
    "BATCH S1 LAMP 2026-03-01 10",
    "SCRAP S1 LAMP 2026-03-01 WIRE 0.5",
  ])
  reply = send(edit state, "MATCH S1")
  expect reply.starts_with("""
    SHIPMENT S1 export=2026-06-01
    BATCH LAMP 2026-03-01 units=10 recipe=2026-01-01
    NEED BOLT used=40 scrap=0
    DRAW OLD date=2026-01-10 exported=40 scrapped=0
    NEED WIRE used=12.5 scrap=0.5
    DRAW W1 date=2026-01-10 exported=12.5 scrapped=0.5
    BATCH LAMP 2026-04-01 units=5 recipe=2026-04-01
    NEED BOLT used=30 scrap=0
    DRAW OLD date=2026-01-10 exported=10 scrapped=0
    DRAW NEW date=2026-03-15 exported=20 scrapped=0
    OK ready
    """)
  expect send(edit state, "ENTRY OLD").contains("remaining=50")
}

test "a shortage opens resolution, in which the products can't be edited" {
  var state = short_of_bolts()
  expect send(edit state, "MATCH S1").ends_with("""
    DRAW E1 date=2026-01-10 exported=35 scrapped=0
    SHORT LAMP 2026-03-01 BOLT 7
    OK resolving unexplained=1
    """)
  for line in [
    "BATCH S1 LAMP 2026-03-01 8",
    "SCRAP S1 LAMP 2026-03-01 BOLT 0",
    "DROP S1 LAMP 2026-03-01",
    "DATE S1 2026-06-02",
  ] {
    expect send(edit state, line).starts_with("ERR stage S1 is resolving")
  }
}

test "a shortage goes away when its entry is recorded, or the draft is corrected" {
  var state = short_of_bolts()
  send_all(edit state, ["MATCH S1"])
  if each(true, false) {
    send_all(edit state, ["IMPORT E3 BOLT 7 2026-03-01 2027-09-01"])
  } else {
    send_all(edit state, ["REVISE S1", "BATCH S1 LAMP 2026-03-01 8"])
  }

  expect last_line(send(edit state, "MATCH S1")).starts_with("OK ready")
}

test "scrap is still drawn after a corrected recipe drops its part" {
  var state = short_of_bolts()
  send_all(edit state, ["RECIPE LAMP 2026-01-01 NUT 1"])
  reply = send(edit state, "MATCH S1")
  expect column(reply, "NEED") == ["NUT", "BOLT"]
  expect reply.contains("DRAW E1 date=2026-01-10 exported=0 scrapped=2")
}

test "a need may be as large as a quantity, and no larger" {
  var state = state_after([
    "RECIPE LAMP 2026-01-01 BOLT 1000",
    "OPEN S1 2026-06-01",
    "BATCH S1 LAMP 2026-03-01 1000000000",
  ])
  expect send(edit state, "MATCH S1").contains("SHORT LAMP 2026-03-01 BOLT 1000000000000\n")

  too_much = each("SCRAP S1 LAMP 2026-03-01 BOLT 1", "RECIPE LAMP 2026-01-01 BOLT 1000000000000")
  send_all(edit state, ["REVISE S1", too_much])
  expect send(edit state, "MATCH S1").starts_with("ERR limit")
}

test "an empty shipment, or one with too many needs and draws, isn't matched" {
  var state = short_of_bolts()
  expect worksheets.work_out(state, "S1", size_limit: 2).batches.size == 1
  expect worksheets.work_out(state, "S1", size_limit: 1) fails Rejection { code: :limit, .. }

  send_all(edit state, ["DROP S1 LAMP 2026-03-01"])
  expect send(edit state, "MATCH S1") == "ERR empty S1 has no batches"
}

const explain_bolts = "EXPLAIN S1 LAMP 2026-03-01 BOLT 7 domestic Tornillos Peña, factura 118"

test "a shipment is ready once its shortages are explained" {
  var state = short_of_bolts()
  send_all(edit state, ["MATCH S1"])
  expect send(edit state, "SHOW S1").ends_with("SHORT LAMP 2026-03-01 BOLT 7\nOK resolving")
  expect send(edit state, explain_bolts) == "OK resolving"

  row = "EXPLAINED LAMP 2026-03-01 BOLT 7 cause=domestic by=ana note=Tornillos Peña, factura 118"
  expect send(edit state, "SHOW S1").ends_with("{row}\nOK resolving")
  expect send(edit state, "MATCH S1").contains("{row}\nOK ready")
}

test "an explanation has to be for a shortage that was found, and for all of it" {
  var state = short_of_bolts()
  expect send(edit state, explain_bolts).starts_with("ERR stage S1 is draft")
  send_all(edit state, ["MATCH S1"])
  for (rest, code) in [
    ("BOLT 6 domestic x", "mismatch"),
    ("BOLT 8 domestic x", "mismatch"),
    ("NUT 7 domestic x", "missing"),
    ("BOLT 7 magic x", "syntax"),
    ("BOLT 7 other", "syntax"),
    ("BOLT 7 other x\rOK ready", "syntax"),
    ("BOLT 7 other {"x".repeat(201)}", "syntax"),
  ] {
    expect send(edit state, "EXPLAIN S1 LAMP 2026-03-01 {rest}").starts_with("ERR {code} ")
  }
}

// protocol.tests has the cases of what counts as something to read.
test "a shortage is explained only by a note with something to read" {
  var state = desk.factory()
  send_all(edit state, ["BATCH S1 LAMP 2026-03-01 40", "MATCH S1"])
  request = "EXPLAIN S1 LAMP 2026-03-01 BOLT 10 other"
  expect send(edit state, "{request} \u{2800}").starts_with("ERR syntax ")
  expect last_line(send(edit state, "MATCH S1")) == "OK resolving unexplained=1"

  note = each("ñ", "发票", "#118")
  expect send(edit state, "{request} {note}") == "OK resolving"
  expect desk.match_and_seal(edit state, "S1").contains(" by=ana note={note}\n")
}

test "an explanation outlasts a revision that leaves its shortage as it was" {
  var state = short_of_bolts()
  send_all(edit state, ["MATCH S1", explain_bolts, "REVISE S1", "BATCH S1 LAMP 2026-04-01 1"])
  expect column(send(edit state, "SHOW S1"), "EXPLAINED") == []
  expect last_line(send(edit state, "MATCH S1")).starts_with("OK ready")
}

test "an explanation lapses for good when its shortage grows or shrinks" {
  var state = short_of_bolts()
  send_all(edit state, ["MATCH S1", explain_bolts])
  for scrap in [each(1, 3), 2] {
    send_all(edit state, ["REVISE S1", "SCRAP S1 LAMP 2026-03-01 BOLT {scrap}"])
    expect last_line(send(edit state, "MATCH S1")) == "OK resolving unexplained=1"
  }
}

// S1 is ten bolts short, and Ana has explained that.
fn explained_factory() -> State {
  var state = desk.factory()
  send_all(edit state, [
    "BATCH S1 LAMP 2026-03-01 40",
    "MATCH S1",
    "EXPLAIN S1 LAMP 2026-03-01 BOLT 10 DOMESTIC Invoice  118",
  ])
  state
}

test "case is ignored in a cause and a code, but a note keeps its capitals and spaces" {
  var state = explained_factory()
  code = "8db4d6fc0b39aa43b2e76d435fb966f2c0c43fad1ff6ec0cc2b7ad19c171a336"
  reply = send(edit state, "MATCH S1")
  expect reply.lines()
    .has("EXPLAINED LAMP 2026-03-01 BOLT 10 cause=domestic by=ana note=Invoice  118")
  expect last_line(reply) == "OK ready code={code}"
  expect last_line(send(edit state, "seal s1 {code.upper_ascii()}")) == "OK sealed"
}

test "an explanation goes with its batch, and so does scrap" {
  var state = explained_factory()
  removal = each(["CANCEL S1", "OPEN S1 2026-06-01"], ["REVISE S1", "DROP S1 LAMP 2026-03-01"])
  send_all(edit state, ["MATCH S1", removal[0], removal[1], "BATCH S1 LAMP 2026-03-01 40"])
  reply = send(edit state, "MATCH S1")
  expect reply.contains("\nSHORT LAMP 2026-03-01 BOLT 10\nNEED WIRE used=50 scrap=0\n")
  expect last_line(reply) == "OK resolving unexplained=1"
}
