import ./desk { column, next_request, send, state_after }

test "a part's stock is listed oldest first, and by name within a day" {
  var state = state_after([
    "IMPORT A BOLT 1 2026-03-01 2027-01-01",
    "IMPORT C BOLT 1 2026-01-01 2027-01-01",
    "IMPORT B BOLT 1 2026-01-01 2027-01-01",
    "IMPORT D BOLTS 1 2025-01-01 2027-01-01",
  ])
  expect column(send(edit state, "STOCK BOLT"), "ENTRY") == ["B", "C", "A"]
  expect column(send(edit state, "ENTRIES"), "ENTRY") == ["A", "B", "C", "D"]
  expect send(edit state, "STOCK NUT") == "OK end"
}

test "the deadline list has overdue entries, and those due within the window" {
  var state = state_after([
    "IMPORT DAY-31 BOLT 1 2026-01-01 2026-07-02",
    "IMPORT DAY-30 BOLT 2 2026-01-01 2026-07-01",
    "IMPORT TODAY NUT 3 2026-01-01 2026-06-01",
    "IMPORT LATE NUT 4 2026-01-01 2026-05-31",
  ])
  expect send(edit state, "DEADLINES 2026-06-01") == """
    OVERDUE LATE NUT deadline=2026-05-31 days=-1 remaining=4
    NEARING TODAY NUT deadline=2026-06-01 days=0 remaining=3
    NEARING DAY-30 BOLT deadline=2026-07-01 days=30 remaining=2
    OK end
    """
}

test "the window may go past the end of the calendar" {
  var state = state_after(["IMPORT E1 BOLT 1 2026-01-01 9999-12-31"])
  expect column(send(edit state, "DEADLINES 9999-12-30"), "NEARING") == ["E1"]
}

test "a long list comes in pages, which leave nothing out" {
  ids = List.filled_by(page_size + 2, i => "E{i.zero_pad(4)}")
  var state = State {}
  for id in ids {
    desk.send_all(edit state, ["IMPORT {id} BOLT 1 2026-01-01 2026-06-01"])
  }

  for (request, kind) in [
    ("ENTRIES", "ENTRY"),
    ("STOCK BOLT", "ENTRY"),
    ("DEADLINES 2026-06-01", "NEARING"),
  ] {
    first = send(edit state, request)
    expect first.lines().size == page_size + 2
    second = send(edit state, next_request(first))
    expect column(first, kind) + column(second, kind) == ids
    expect not second.contains("MORE")
  }
}

test "a seal's MORE row gets the rest of its deadline list" {
  var state = desk.factory()
  for i in 0..page_size {
    desk.send_all(edit state, ["IMPORT N{i} NUT 1 2026-01-01 2026-06-01"])
  }

  request = next_request(desk.match_and_seal(edit state, "S1"))
  expect column(send(edit state, request), "NEARING") == ["E1", "E2"]
}

test "clearances are listed by name, and a reversed one is marked" {
  var state = desk.factory()
  expect send(edit state, "CLEARANCES") == "OK end"

  desk.send_all(edit state, ["CLEAR D9 returned 2026-03-01 E1 1 E2 1"], clerk: "luis")
  desk.send_all(edit state, ["CLEAR D10 duty_paid 2026-04-01 E1 1", "REVERSE D9 typed twice"])
  expect send(edit state, "CLEARANCES") == """
    CLEARANCE D10 kind=duty_paid date=2026-04-01 by=ana
    CLEARANCE D9 kind=returned date=2026-03-01 by=luis reversed
    OK end
    """
}

test "clearances come in pages" {
  documents = List.filled_by(1_001, i => "D{i.zero_pad(4)}")
  var state = desk.factory()
  for document in documents {
    desk.send_all(edit state, ["CLEAR {document} returned 2026-03-01 E1 0.01"])
  }

  first = send(edit state, "CLEARANCES")
  expect column(first, "CLEARANCE") == documents[..1_000] and first.lines().size == 1_002
  expect send(edit state, next_request(first))
    == "CLEARANCE D1000 kind=returned date=2026-03-01 by=ana\nOK end"
}

test "shipments are listed by name, each with its stage" {
  var state = desk.factory()
  desk.send_all(edit state, [
    "OPEN S2 2026-06-01",
    "BATCH S2 LAMP 2026-03-01 40",
    "MATCH S2",
    "OPEN S3 2026-06-02",
    "BATCH S3 LAMP 2026-03-01 1",
    "MATCH S3",
    "OPEN S10 2026-06-03",
  ])
  _ = desk.match_and_seal(edit state, "S1")
  expect send(edit state, "SHIPMENTS") == """
    SHIPMENT S1 export=2026-06-01 stage=sealed
    SHIPMENT S10 export=2026-06-03 stage=draft
    SHIPMENT S2 export=2026-06-01 stage=resolving
    SHIPMENT S3 export=2026-06-02 stage=ready
    OK end
    """
}

test "shipments come in pages" {
  var state = desk.factory()
  for i in 1..=1_001 {
    desk.send_all(edit state, ["OPEN T{i.zero_pad(4)} 2026-06-01"])
  }

  first = send(edit state, "SHIPMENTS")
  expect column(first, "SHIPMENT").last() == "T0999"
  expect send(edit state, next_request(first)) == """
    SHIPMENT T1000 export=2026-06-01 stage=draft
    SHIPMENT T1001 export=2026-06-01 stage=draft
    OK end
    """
}

test "a list refuses a stray last word" {
  var state = desk.factory()
  request = each(
    "DEADLINES 2026-05-01 90",
    "ENTRIES BOLT",
    "ENTRIES E1",
    "STOCK BOLT WIRE",
    "SHIPMENTS sealed",
    "CLEARANCES 2026-06-01",
    "LEDGER E1 E2",
    "LEDGER E9 E2",
  )
  expect send(edit state, request).starts_with("ERR syntax ")
}

// The word cut short, or with one character lost, doubled or changed, at each place in turn.
fn miscopies(word: Str) -> List<Text> {
  var slips = List<Text>()
  for at in 0..word.size {
    (head, here, tail) = (word[..at], word[at..at + 1], word[at + 1..])
    slips.append([head, tail])
    for typed in ["", "0", "A", ".", here.repeat(2), here.lower_ascii(), here.upper_ascii()] {
      slips.push("{head}{typed}{tail}")
    }
  }

  slips.filter(slip => slip != word and not slip.is_empty())
}

test "every list takes its own cursor, but not another list's or a miscopied one" {
  set_time_limit(120s)
  var state = desk.factory()
  for i in 0..=page_size {
    desk.send_all(edit state, [
      "IMPORT N{i} NUT 1 2026-01-10 2026-06-01",
      "OPEN N{i} 2026-06-01",
      "CLEAR N{i} returned 2026-03-01 E1 0.01 E2 0.01",
    ])
  }

  lists = [
    "ENTRIES",
    "STOCK NUT",
    "DEADLINES 2026-06-01",
    "DEADLINES 2026-06-02",
    "SHIPMENTS",
    "CLEARANCES",
    "LEDGER E1",
    "LEDGER E2",
  ]
  cursors = lists.map(list => Text(next_request(send(edit state, list)).trim_prefix("{list} ")))
  for at, list in lists {
    second = send(edit state, "{list.lower_ascii()} {cursors[at]}")
    expect second.ends_with("\nOK end") and not second.contains("MORE")

    for word in miscopies(cursors[at]) + cursors[..at] + cursors[at + 1..] {
      expect send(edit state, "{list} {word}").first_bytes(11) == "ERR syntax "
    }
  }
}
