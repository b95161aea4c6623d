import ./clearances { Kind }
import ./desk {
  column, factory, last_line, match_and_seal, review, sealed_factory, send, send_all, state_after,
}

// ## Importing and voiding

test "an imported entry has all of its quantity remaining" {
  var state = state_after(["import  26-3801-6000123/1 wire 12.50 2026-01-10 2027-07-10 "])
  expect send(edit state, "ENTRY 26-3801-6000123/1") == """
    ENTRY 26-3801-6000123/1 WIRE date=2026-01-10 deadline=2027-07-10 arrived=12.5 exported=0 scrapped=0 remaining=12.5
    OK end
    """
}

test "an entry can't be recorded twice, even in another case" {
  var state = state_after(["IMPORT E1 BOLT 5 2026-01-10 2027-07-10"])
  expect send(edit state, "IMPORT e1 NUT 9 2026-01-10 2027-07-10")
    == "ERR exists entry E1 already exists"
}

test "a deadline can be on the entry's date, but not before it" {
  var state = state_after(["IMPORT E1 BOLT 5 2026-01-10 2026-01-10"])
  expect send(edit state, "IMPORT E2 BOLT 5 2026-01-10 2026-01-09").starts_with("ERR dates")
}

test "a mistyped entry can be voided and recorded again" {
  var state = state_after(["IMPORT E1 BOLT 500 2026-01-10 2027-07-10"])
  expect send(edit state, "VOID E1") == "OK voided"
  expect send(edit state, "STOCK BOLT") == "OK end"
  expect send(edit state, "VOID E1").starts_with("ERR missing")
  expect send(edit state, "IMPORT E1 BOLT 50 2026-01-10 2027-07-10") == "OK imported"
}

// ## Amending

test "an entry that's been drawn on can be amended, twice over, and nothing else changes" {
  var state = sealed_factory()
  others = ["ENTRY E2", "ENTRY E3", "SHOW S1"]
  before = others.map(request => send(edit state, request))
  row = "ENTRY E1 BOLT date=2026-01-12 deadline=2026-06-10"
    + " arrived=1000 exported=40 scrapped=0 remaining=960"
  for _ in 0..2 {
    expect send(edit state, "AMEND E1 1000 2026-01-12 2026-06-10") == "{row}\nOK amended"
  }

  expect send(edit state, "LEDGER E1").lines()
    == [row, "DECLARED S1 date=2026-06-01 exported=40 scrapped=0", "OK end"]
  expect others.map(request => send(edit state, request)) == before
}

test "any clerk can lower a quantity, and what's exported, scrapped and paid stays" {
  var state = sealed_factory()
  send_all(edit state, ["CLEAR D1 duty_paid 2026-06-05 E2 7"])
  expect send(edit state, "amend e2 90.5 2026-01-10 2026-06-20", clerk: "luis") == """
    ENTRY E2 WIRE date=2026-01-10 deadline=2026-06-20 arrived=90.5 exported=12.5 scrapped=0.5 remaining=77.5 paid=7 open=70.5
    OK amended
    """
}

test "a used-up entry can be opened again, and a clearance is late by the new deadline" {
  var state = sealed_factory()
  expect send(edit state, "CLEAR D1 returned 2026-06-25 E1 60").contains(" late=15\n")
  expect column(send(edit state, "STOCK BOLT"), "ENTRY") == ["E3"]

  send_all(edit state, ["AMEND E1 110 2026-01-10 2026-06-20"])
  stock = send(edit state, "STOCK BOLT")
  expect column(stock, "ENTRY") == ["E1", "E3"] and stock.lines()[0].ends_with(" remaining=10")
  expect send(edit state, "DEADLINES 2026-06-01")
    .starts_with("NEARING E1 BOLT deadline=2026-06-20 days=19 remaining=10\n")
  expect send(edit state, each("CLEARANCE D1", "LEDGER E1")).contains(" quantity=60 late=5\n")
}

test "an entry that's now the oldest is drawn on first, so a ready shipment is matched again" {
  var state = factory()
  seal = review(edit state, "S1")
  send_all(edit state, ["AMEND E3 50 2026-01-05 2027-02-01"])
  expect column(send(edit state, "STOCK BOLT"), "ENTRY") == ["E3", "E1"]
  expect send(edit state, seal).starts_with("ERR changed ")
  expect send(edit state, "MATCH S1").contains("\nDRAW E3 date=2026-01-05 exported=40 scrapped=0\n")
}

test "an amendment that leaves a ready shipment's figures alone doesn't hold it up" {
  var state = factory()
  seal = review(edit state, "S1")
  send_all(edit state, ["AMEND E1 80 2026-01-10 2027-06-10"])
  expect send(edit state, seal).ends_with("""
    TOTAL E2 WIRE exported=12.5 scrapped=0.5
    NEARING E2 WIRE deadline=2026-06-20 days=19 remaining=87
    OK sealed
    """)
  expect send(edit state, "ENTRY E1")
    .ends_with(" arrived=80 exported=40 scrapped=0 remaining=40\nOK end")
}

test "the values are checked as an import's are, and then the entry's name" {
  var state = factory()
  before = send(edit state, "ENTRIES")
  (id, values, code) = each(
    ("E1", "0 2026-01-10 2026-06-10", "syntax"),
    ("E1", "100 2026-02-30 2026-06-10", "syntax"),
    ("E1", "100", "syntax"),
    ("E1", "1000000000000.000001 2026-01-10 2026-06-10", "syntax"),
    ("E9", "90 2026-01-10 2026-06-10 BOLT", "syntax"),
    ("E1", "90 2026-01-10 2026-01-09", "dates"),
    ("E9", "90 2026-01-10 2026-01-09", "dates"),
    ("E1", "90 2026-01-10 2026-01-09 BOLT", "dates"),
  )
  reply = send(edit state, "AMEND {id} {values}")
  expect reply.starts_with("ERR {code} ") and reply == send(edit state, "IMPORT {id} BOLT {values}")
  expect send(edit state, "AMEND E9 90 2026-01-10 2026-06-10") == "ERR missing there is no entry E9"
  expect send(edit state, "ENTRIES") == before
}

test "an amended entry can still be voided, if nothing has used it" {
  var state = factory()
  send_all(edit state, ["AMEND E3 60 2026-02-02 2026-02-02"])
  expect send(edit state, "VOID E3") == "OK voided"
}

test "a quantity can go down to what's been taken, and lower only after a reversal" {
  var state = sealed_factory()
  send_all(edit state, ["CLEAR D1 {each(Kind.all).name} 2026-06-05 E2 7"])
  too_little = "AMEND E2 19.999999 2026-01-10 2026-06-20"
  expect send(edit state, too_little)
    == "ERR excess entry E2 already has 20 exported, scrapped or paid"

  send_all(edit state, ["AMEND E2 20 2026-01-10 2026-06-20"])
  expect send(edit state, "STOCK WIRE") == "OK end"
  expect send(edit state, "DEADLINES 2026-06-01").lines()[1..] == ["OK end"]

  send_all(edit state, ["REVERSE D1 never arrived"])
  expect send(edit state, too_little).ends_with(" remaining=6.999999\nOK amended")
}

test "a date can move up to the first sealed build that drew on the entry, in any shipment" {
  var state = sealed_factory()

  // S2 leaves after S1, but has earlier builds. The first of them needs no bolts, and the second
  // has only scrap of them.
  send_all(edit state, [
    "RECIPE CORD 2026-01-01 WIRE 1 BOLT 1",
    "OPEN S2 2026-06-02",
    "BATCH S2 LAMP 2026-02-25 1",
    "BATCH S2 CORD 2026-02-20 1",
    "BATCH S2 CORD 2026-02-10 1",
    "SCRAP S2 CORD 2026-02-20 BOLT 1",
    "RECIPE CORD 2026-01-01 WIRE 1",
  ])
  _ = match_and_seal(edit state, "S2")
  expect send(edit state, "AMEND E1 100 9999-12-31 9999-12-31")
    == "ERR dates S1 draws on E1 for a batch built on 2026-03-01"
  expect send(edit state, "AMEND E1 100 2026-02-21 2026-06-10")
    == "ERR dates S2 draws on E1 for a batch built on 2026-02-20"
  send_all(edit state, ["AMEND E1 100 2026-02-20 2026-06-10", "AMEND E3 50 9999-12-31 9999-12-31"])
}

test "a date can move up to the first clearance that names the entry" {
  var state = factory()
  send_all(edit state, [
    "CLEAR D1 returned 2026-05-01 E1 1",
    "CLEAR D2 {each(Kind.all).name} 2026-04-01 E2 1 E1 1",
    "CLEAR D3 returned 2026-03-01 E2 1",
  ])
  expect send(edit state, "AMEND E1 100 2026-04-02 2026-06-10")
    == "ERR dates clearance D2, of 2026-04-01, names E1"
  expect last_line(send(edit state, "AMEND E1 100 2026-04-01 2026-06-10")) == "OK amended"
}

test "a later clearance still limits the date when an earlier one is reversed" {
  var state = factory()
  send_all(edit state, [
    "CLEAR D1 returned 2026-02-05 E3 10",
    "CLEAR D2 duty_paid 2026-02-20 E3 5",
    "REVERSE D1 wrong entry",
  ])
  expect send(edit state, "AMEND E3 50 2026-02-21 2027-02-01")
    == "ERR dates clearance D2, of 2026-02-20, names E3"
  expect last_line(send(edit state, "AMEND E3 50 2026-02-20 2027-02-01")) == "OK amended"
}

test "whichever clearances are reversed, just the others limit the date" {
  var state = factory(), last_day = 9
  for (document, day) in [("D1", 4), ("D2", 2), ("D3", 2), ("D4", 3)] {
    send_all(edit state, ["CLEAR {document} returned 2026-04-0{day} E2 1 E1 1"])
    if each(true, false) {
      send_all(edit state, ["REVERSE {document} wrong entry"])
    } else {
      last_day = min(last_day, day)
    }
  }

  for day in 1..=5 {
    reply = last_line(send(edit state, "AMEND E1 100 2026-04-0{day} 2026-06-10"))
    expect reply.starts_with(if day <= last_day { "OK amended" } else { "ERR dates " })
  }
}

test "a declaration stands if its entry is no longer the oldest, or was due before the export" {
  var state = sealed_factory()
  declaration = send(edit state, "SHOW S1")
  send_all(edit state, ["AMEND E1 100 {each("2026-02-02 2026-06-10", "2026-01-10 2026-05-31")}"])
  expect send(edit state, "SHOW S1") == declaration
}
