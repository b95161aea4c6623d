import ./desk { column, last_line, review, send, send_all, state_after }

// S1 needs 42 bolts and S2 needs 20, out of 50.
fn two_shipments() -> State {
  state_after([
    "IMPORT E1 BOLT 30 2026-01-10 2026-06-10",
    "IMPORT E2 BOLT 20 2026-02-10 2026-06-20",
    "RECIPE LAMP 2026-01-01 BOLT 4",
    "OPEN S1 2026-06-01",
    "BATCH S1 LAMP 2026-03-01 10",
    "SCRAP S1 LAMP 2026-03-01 BOLT 2",
    "OPEN S2 2026-06-01",
    "BATCH S2 LAMP 2026-03-01 5",
  ])
}

test "sealing charges the entries, and lists the near deadlines of those with something left" {
  var state = two_shipments()
  seal_s1 = review(edit state, "S1")
  expect send(edit state, seal_s1) == """
    DECLARATION S1 sealed=1970-01-01T00:00:00.000Z by=ana
    SHIPMENT S1 export=2026-06-01
    BATCH LAMP 2026-03-01 units=10 recipe=2026-01-01
    NEED BOLT used=40 scrap=2
    DRAW E1 date=2026-01-10 exported=30 scrapped=0
    DRAW E2 date=2026-02-10 exported=10 scrapped=2
    TOTAL E1 BOLT exported=30 scrapped=0
    TOTAL E2 BOLT exported=10 scrapped=2
    NEARING E2 BOLT deadline=2026-06-20 days=19 remaining=8
    OK sealed
    """
  expect send(edit state, "ENTRY E2").contains("arrived=20 exported=10 scrapped=2 remaining=8")
  expect column(send(edit state, "STOCK BOLT"), "ENTRY") == ["E2"]
}

test "a shipment that loses its parts to another can't be sealed until that's explained" {
  var state = two_shipments()
  seal_s1 = review(edit state, "S1")
  seal_s2 = review(edit state, "S2")
  send_all(edit state, [seal_s1])
  expect send(edit state, seal_s2).starts_with("ERR shortage")

  expect last_line(send(edit state, "MATCH S2")) == "OK resolving unexplained=1"
  expect send(edit state, seal_s2).starts_with("ERR stage S2 is resolving")

  send_all(edit state, ["EXPLAIN S2 LAMP 2026-03-01 BOLT 12 duty_paid entry 26-77"])
  seal_explained = review(edit state, "S2")
  expect send(edit state, seal_explained).ends_with("""
    EXPLAINED LAMP 2026-03-01 BOLT 12 cause=duty_paid by=ana note=entry 26-77
    TOTAL E2 BOLT exported=8 scrapped=0
    OK sealed
    """)
}

test "a seal is refused if any figure has changed since the clerk's review" {
  var state = two_shipments()
  seal_s1 = review(edit state, "S1")
  match each(0..4) {
    0 => send_all(edit state, ["IMPORT E0 BOLT 1 2026-01-01 2027-01-01"])
    1 => send_all(edit state, ["RECIPE LAMP 2026-02-01 BOLT 3"])
    2 => send_all(edit state, ["REVISE S1", "BATCH S1 LAMP 2026-03-01 9", "MATCH S1"])
    else => send_all(edit state, ["REVISE S1", "DATE S1 2026-06-02", "MATCH S1"])
  }

  expect send(edit state, seal_s1).starts_with("ERR changed")
  expect send(edit state, "ENTRY E1").contains("remaining=30")
}

// S1 needs 40 bolts and spoiled 2. Ana has explained the ones that `in_stock` doesn't cover.
fn explained_shipment(in_stock: Int) -> State {
  var state = state_after([
    "RECIPE LAMP 2026-01-01 BOLT 4",
    "OPEN S1 2026-06-01",
    "BATCH S1 LAMP 2026-03-01 10",
    "SCRAP S1 LAMP 2026-03-01 BOLT 2",
  ])
  if in_stock > 0 {
    send_all(edit state, ["IMPORT E1 BOLT {in_stock} 2026-01-10 2026-06-10"])
  }

  send_all(edit state, ["MATCH S1"])
  if in_stock < 42 {
    send_all(edit state, ["EXPLAIN S1 LAMP 2026-03-01 BOLT {42 - in_stock} domestic invoice 118"])
  }

  state
}

test "a seal is refused if an explanation's cause, note or signer has changed since the review" {
  var state = explained_shipment(in_stock: 35)
  seal_s1 = review(edit state, "S1")
  (clerk, cause, note) = each(
    ("luis", "other", "found on the floor"),
    ("luis", "domestic", "invoice 118"),
    ("ana", "duty_paid", "invoice 118"),
    ("ana", "domestic", "invoice 119"),
  )
  send_all(edit state, ["EXPLAIN S1 LAMP 2026-03-01 BOLT 7 {cause} {note}"], clerk)
  expect send(edit state, seal_s1).starts_with("ERR stage S1 is resolving")

  send_all(edit state, ["MATCH S1"], clerk)
  expect send(edit state, seal_s1).starts_with("ERR changed")
  expect send(edit state, "ENTRY E1").contains("remaining=35")

  seal_again = review(edit state, "S1")
  expect send(edit state, seal_again).contains("BOLT 7 cause={cause} by={clerk} note={note}\n")
}

// The total stays 42, so the explanation still fits. With 35 or fewer in stock, so do the draws.
test "a seal is refused if a quantity has moved between used and scrap since the review" {
  var state = explained_shipment(in_stock: each(0, 35, 42))
  seal_s1 = review(edit state, "S1")
  change = each("BATCH S1 LAMP 2026-03-01 9", "RECIPE LAMP 2026-01-01 BOLT 3.6")
  send_all(edit state, ["REVISE S1", change, "SCRAP S1 LAMP 2026-03-01 BOLT 6"], clerk: "luis")
  expect last_line(send(edit state, "MATCH S1", clerk: "luis")).starts_with("OK ready")
  expect send(edit state, seal_s1).starts_with("ERR changed")

  seal_again = review(edit state, "S1")
  expect send(edit state, seal_again).contains("NEED BOLT used=36 scrap=6\n")
}

test "a seal is refused if only the units, the recipe's date or an entry's name or date differs" {
  var state = explained_shipment(in_stock: 42)
  seal_s1 = review(edit state, "S1")
  changes = each(
    ["BATCH S1 LAMP 2026-03-01 20", "RECIPE LAMP 2026-01-01 BOLT 2"],
    ["REVISE S1", "RECIPE LAMP 2026-02-01 BOLT 4"],
    ["VOID E1", "IMPORT E2 BOLT 42 2026-01-10 2026-06-10"],
    ["VOID E1", "IMPORT E1 BOLT 42 2026-01-11 2026-06-10"],
  )
  send_all(edit state, ["REVISE S1", changes[0], changes[1], "MATCH S1"], clerk: "luis")
  expect send(edit state, seal_s1).starts_with("ERR changed")
}

// A search found these two notes, with which the rows' digests begin with the same 64 bits.
test "a seal is refused if another clerk has swapped in figures that were made to fit its code" {
  reviewed = [
    "IMPORT E1 BOLT 35 2026-01-10 2027-07-10",
    "RECIPE LAMP 2026-01-01 BOLT 4",
    "OPEN S1 2026-06-01",
    "BATCH S1 LAMP 2026-03-01 10",
    "MATCH S1",
    "EXPLAIN S1 LAMP 2026-03-01 BOLT 5 domestic invoice 10e07614fcdc0488",
  ]
  swapped = [
    "REVISE S1",
    "BATCH S1 LAMP 2026-03-01 1000",
    "MATCH S1",
    "EXPLAIN S1 LAMP 2026-03-01 BOLT 3965 domestic invoice e3f687f86264137d",
    "MATCH S1",
  ]

  var state = State {}
  send_all(edit state, reviewed, clerk: "luis")
  seal_s1 = review(edit state, "S1")
  send_all(edit state, swapped, clerk: "luis")
  expect send(edit state, seal_s1).starts_with("ERR changed")
}

test "a change that doesn't touch the figures doesn't hold up a seal" {
  var state = two_shipments()
  seal_s1 = review(edit state, "S1")
  send_all(edit state, ["IMPORT E3 BOLT 1 2026-02-11 2027-01-01", "CANCEL S2", seal_s1])
}

test "a draft can't be sealed" {
  var state = two_shipments()
  seal_s1 = review(edit state, "S1")
  send_all(edit state, ["REVISE S1"])
  expect send(edit state, seal_s1).starts_with("ERR stage S1 is draft")
}

test "a sealed shipment never changes" {
  var state = two_shipments()
  seal_s1 = review(edit state, "S1")
  send_all(edit state, [seal_s1])
  declaration = send(edit state, "SHOW S1")
  expect column(declaration, "TOTAL") == ["E1", "E2"] and last_line(declaration) == "OK sealed"

  send_all(edit state, ["RECIPE LAMP 2026-01-01 NUT 9", "IMPORT E0 BOLT 9 2026-01-01 2027-01-01"])
  for line in [
    "DATE S1 2026-06-02",
    "BATCH S1 LAMP 2026-03-01 1",
    "SCRAP S1 LAMP 2026-03-01 BOLT 0",
    "DROP S1 LAMP 2026-03-01",
    "MATCH S1",
    "EXPLAIN S1 LAMP 2026-03-01 BOLT 1 other x",
    "REVISE S1",
    "CANCEL S1",
    seal_s1,
  ] {
    expect send(edit state, line).starts_with("ERR stage S1 is sealed")
  }

  expect send(edit state, "SHOW S1") == declaration
}

test "an entry can be voided after a match, but not after a seal" {
  var state = two_shipments()
  seal_s1 = review(edit state, "S1")
  send_all(edit state, ["VOID E2"])
  expect send(edit state, seal_s1).starts_with("ERR shortage")

  seal_s2 = review(edit state, "S2")
  send_all(edit state, [seal_s2])
  expect send(edit state, "VOID E1") == "ERR drawn a declaration draws on E1"
}
