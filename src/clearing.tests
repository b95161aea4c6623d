import ./clearances { Kind }
import ./desk { column, factory, figures, match_and_seal, review, sealed_factory, send, send_all }

test "leftovers that go back count as exported, and leave the deadline list" {
  var state = sealed_factory()
  request = "CLEAR D1 returned 2026-06-20 E2 87 E1 60"
  reply = send(edit state, request)
  expect reply == """
    CLEARANCE D1 kind=returned date=2026-06-20 by=ana
    LINE E2 WIRE quantity=87 late=0
    LINE E1 BOLT quantity=60 late=10
    OK cleared
    """
  expect figures(send(edit state, "ENTRY E2")) == "exported=99.5 scrapped=0.5 remaining=0"
  expect send(edit state, "DEADLINES 2026-07-01") == "OK end"
  expect send(edit state, request) == "ERR exists clearance D1 already exists"
  expect send(edit state, "clearance d1", clerk: "luis") == reply
}

test "the clerk chooses the entry, which may be dated on the document's day" {
  var state = factory()
  send_all(edit state, ["CLEAR D1 destroyed 2026-02-01 E3 50"])
  expect figures(send(edit state, "ENTRY E3")) == "exported=0 scrapped=50 remaining=0"
}

test "the first bad line refuses the whole clearance" {
  var state = factory()
  (lines, refusal) = each(
    ("2026-03-01 E1 10 E2 100.000001", "excess entry E2 has only 100 open"),
    ("2026-01-31 E3 51 E9 1", "dates D1 is dated before entry E3, of 2026-02-01"),
    ("2026-03-01 E9 1", "missing there is no entry E9"),
    ("2026-01-31 E1 101 E3 1 E9 1", "excess entry E1 has only 100 open"),
    ("2026-01-31 E1 1 E9 1 E3 1", "missing there is no entry E9"),
  )
  expect send(edit state, "CLEAR D1 destroyed {lines}") == "ERR {refusal}"
  expect figures(send(edit state, "ENTRY E1")) == "exported=0 scrapped=0 remaining=100"
  expect send(edit state, "CLEARANCE D1") == "ERR missing there is no clearance D1"
}

fn many_lines(count: Int) -> Text { List.filled_by(count, i => "X{i} 1").join(" ") }

test "a clearance's form is checked first, then its size, and then its name" {
  var state = factory()
  send_all(edit state, ["CLEAR D1 returned 2026-03-01 E2 1"])
  (arguments, code) = each(
    ("sold 2026-03-01 E1 1", "syntax"),
    ("destroyed 2026-03-01 E1 0", "syntax"),
    ("destroyed 2026-03-01", "syntax"),
    ("destroyed 2026-03-01 E1", "syntax"),
    ("destroyed 2026-02-30 E1 1", "syntax"),
    ("destroyed 2026-03-01 E1 1 e1 2", "syntax"),
    ("destroyed 2026-03-01 {many_lines(501)} X0 1", "syntax"),
    ("destroyed 2026-03-01 {many_lines(501)}", "limit"),
    ("destroyed 2026-03-01 {many_lines(500)}", "exists"),
  )
  expect send(edit state, "CLEAR d1 {arguments}").starts_with("ERR {code} ")
}

test "a clearance holds up a ready shipment only if it changes its figures" {
  var state = factory()
  seal = review(edit state, "S1")
  send_all(edit state, ["CLEAR D1 transferred 2026-05-01 E1 60"])
  expect review(edit state, "S1") == seal

  send_all(edit state, ["CLEAR D2 transferred 2026-05-01 E1 1"])
  expect send(edit state, seal).starts_with("ERR changed")

  send_all(edit state, ["CLEAR D3 returned 2026-05-01 E3 50"])
  expect send(edit state, seal).starts_with("ERR shortage")
  expect send(edit state, "MATCH S1").contains("\nSHORT LAMP 2026-03-01 BOLT 1\n")
}

test "an entry that a clearance names can't be voided, and its neighbors can" {
  var state = factory()
  send_all(edit state, ["IMPORT E10 BOLT 1 2026-01-10 2026-06-10"])
  send_all(edit state, ["CLEAR D1 {each("returned", "duty_paid")} 2026-03-01 E2 1 E10 1"])
  expect send(edit state, "VOID E10") == "ERR drawn clearance D1 names E10"
  expect send(edit state, "VOID E1") == "OK voided"
}

test "a refused void names the earliest clearance, even a reversed one, before any declaration" {
  var state = sealed_factory()
  expect send(edit state, "VOID E1") == "ERR drawn a declaration draws on E1"

  send_all(edit state, [
    "CLEAR D2 RETURNED 2026-06-05 E1 1",
    "CLEAR D1 destroyed 2026-06-09 E1 1",
    "REVERSE D2 wrong entry",
  ])
  expect send(edit state, "VOID E1") == "ERR drawn clearance D2 names E1"
}

test "paid parts still remain, but neither a shipment nor a clearance can take them" {
  var state = factory()
  send_all(edit state, ["CLEAR D1 duty_paid 2026-05-01 E1 70"])
  expect send(edit state, "ENTRY E1")
    .ends_with(" arrived=100 exported=0 scrapped=0 remaining=100 paid=70 open=30\nOK end")
  expect send(edit state, "DEADLINES 2026-06-01")
    .starts_with("NEARING E1 BOLT deadline=2026-06-10 days=9 remaining=100 paid=70 open=30\n")
  expect send(edit state, "DEADLINES 2026-06-11")
    .starts_with("OVERDUE E1 BOLT deadline=2026-06-10 days=-1 remaining=100 paid=70 open=30\n")

  expect match_and_seal(edit state, "S1").ends_with("""
    TOTAL E1 BOLT exported=30 scrapped=0
    TOTAL E3 BOLT exported=10 scrapped=0
    TOTAL E2 WIRE exported=12.5 scrapped=0.5
    NEARING E2 WIRE deadline=2026-06-20 days=19 remaining=87
    OK sealed
    """)
  expect figures(send(edit state, "ENTRY E1"))
    == "exported=30 scrapped=0 remaining=70 paid=70 open=0"
  expect column(send(edit state, "STOCK BOLT"), "ENTRY") == ["E3"]
  expect send(edit state, "CLEAR D2 {each("destroyed", "duty_paid")} 2026-06-02 E1 0.000001")
    == "ERR excess entry E1 has only 0 open"
}

test "scrap isn't drawn from paid parts either" {
  var state = factory()
  send_all(edit state, ["CLEAR D1 duty_paid 2026-05-01 E2 87.25"])
  expect send(edit state, "MATCH S1").ends_with("""
    DRAW E2 date=2026-01-10 exported=12.5 scrapped=0.25
    SHORT LAMP 2026-03-01 WIRE 0.25
    OK resolving unexplained=1
    """)
}

test "a reversal reopens the entry, and leaves the record and later declarations standing" {
  var state = factory()
  send_all(edit state, ["CLEAR D1 duty_paid 2026-05-01 E1 100"])
  expect match_and_seal(edit state, "S1").contains("\nTOTAL E3 BOLT exported=40 scrapped=0\n")
  declaration = send(edit state, "SHOW S1")

  expect send(edit state, "REVERSE D1", clerk: "luis").starts_with("ERR syntax ")
  expect send(edit state, "REVERSE D1 wrong entry", clerk: "luis") == "OK reversed"
  expect send(edit state, "REVERSE D1 wrong entry") == "ERR stage D1 is already reversed"
  expect figures(send(edit state, "ENTRY E1")) == "exported=0 scrapped=0 remaining=100"
  expect column(send(edit state, "STOCK BOLT"), "ENTRY") == ["E1", "E3"]
  expect column(send(edit state, "DEADLINES 2026-06-01"), "NEARING") == ["E1", "E2"]
  expect send(edit state, "SHOW S1") == declaration
  expect send(edit state, "CLEARANCE D1") == """
    CLEARANCE D1 kind=duty_paid date=2026-05-01 by=ana
    LINE E1 BOLT quantity=100 late=0
    REVERSED by=luis note=wrong entry
    OK reversed
    """
  expect send(edit state, "VOID E1") == "ERR drawn clearance D1 names E1"
  expect send(edit state, "CLEAR D1 returned 2026-05-01 E2 1").starts_with("ERR exists ")
}

test "a reversal gives back what its own clearance took from every entry, and no more" {
  var state = sealed_factory()
  send_all(edit state, ["CLEAR D1 {each(Kind.all).name} 2026-07-01 E1 1.5 E2 2"])
  before = send(edit state, "ENTRIES")
  send_all(edit state, ["CLEAR D2 {each(Kind.all).name} 2026-07-01 E3 7 E2 85 E1 0.000001"])
  send_all(edit state, ["REVERSE d2 typed twice"])
  expect send(edit state, "ENTRIES") == before
}

test "a reversal needs a clearance, and a note such as an explanation would have" {
  var state = factory()
  send_all(edit state, ["CLEAR D1 destroyed 2026-05-01 E1 1"])
  expect send(edit state, "REVERSE D2 wrong") == "ERR missing there is no clearance D2"

  note = each("\u{a0}", "\u{200b}", "\u{2800}", "a\tb", "x".repeat(201))
  expect send(edit state, "REVERSE D1 {note}").starts_with("ERR syntax ")
  expect send(edit state, "CLEARANCE D1").ends_with("\nOK cleared")
  expect send(edit state, "REVERSE D1 {"x".repeat(200)}") == "OK reversed"
}
