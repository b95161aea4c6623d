import ./desk { column, send, send_all, state_after }

fn lamp_draft() -> State {
  state_after([
    "RECIPE LAMP 2026-01-01 BOLT 4 WIRE 1.25",
    "OPEN S1 2026-06-01",
    "BATCH S1 LAMP 2026-03-01 10",
    "SCRAP S1 LAMP 2026-03-01 BOLT 2",
  ])
}

test "a draft lists its batches by build date, and a repeated request replaces its figure" {
  var state = lamp_draft()
  send_all(edit state, [
    "BATCH S1 LAMP 2026-02-01 5",
    "BATCH S1 LAMP 2026-03-01 12",
    "SCRAP S1 LAMP 2026-03-01 BOLT 3",
    "DATE S1 2026-03-01",
  ])
  expect send(edit state, "SHOW S1") == """
    SHIPMENT S1 export=2026-03-01
    BATCH LAMP 2026-02-01 units=5
    BATCH LAMP 2026-03-01 units=12
    SCRAP LAMP 2026-03-01 BOLT quantity=3
    OK draft
    """
}

test "scrap and batches can be withdrawn" {
  var state = lamp_draft()
  send_all(edit state, ["SCRAP S1 LAMP 2026-03-01 BOLT 0"])
  expect column(send(edit state, "SHOW S1"), "SCRAP") == []
  send_all(edit state, ["DROP S1 LAMP 2026-03-01"])
  expect column(send(edit state, "SHOW S1"), "BATCH") == []
}

test "a canceled shipment leaves nothing behind, and takes nothing else with it" {
  var state = lamp_draft()
  send_all(edit state, ["OPEN S10 2026-06-01", "BATCH S10 LAMP 2026-03-01 1", "CANCEL S1"])
  expect send(edit state, "SHIPMENTS") == "SHIPMENT S10 export=2026-06-01 stage=draft\nOK end"
  send_all(edit state, ["OPEN S1 2026-07-01"])
  expect column(send(edit state, "SHOW S1"), "BATCH") == []
  expect column(send(edit state, "SHOW S10"), "BATCH") == ["LAMP"]
}

test "a draft refuses what couldn't have happened" {
  var state = lamp_draft()
  for (line, code) in [
    ("OPEN S1 2026-06-01", "exists"),
    ("BATCH S2 LAMP 2026-03-01 1", "missing"),
    ("BATCH S1 LAMP 2026-03-01 0", "syntax"),
    ("BATCH S1 LAMP 2026-03-01 1.5", "syntax"),
    ("BATCH S1 LAMP 2026-06-02 1", "dates"),
    ("BATCH S1 LAMP 2025-12-31 1", "recipe"),
    ("DATE S1 2026-02-28", "dates"),
    ("SCRAP S1 LAMP 2026-03-01 GOLD 1", "recipe"),
    ("SCRAP S1 LAMP 2026-03-02 BOLT 1", "missing"),
    ("DROP S1 LAMP 2026-03-02", "missing"),
    ("CANCEL S2", "missing"),
  ] {
    expect send(edit state, line).starts_with("ERR {code} ")
  }
}

test "a full shipment takes no more batches, but its figures can be corrected" {
  var state = lamp_draft()
  for i in 1..max_batches {
    send_all(edit state, ["RECIPE P{i} 2026-01-01 BOLT 1", "BATCH S1 P{i} 2026-03-01 1"])
  }

  expect send(edit state, "BATCH S1 LAMP 2026-03-02 1").starts_with("ERR limit")
  expect send(edit state, "BATCH S1 LAMP 2026-03-01 1") == "OK draft"
}

test "correcting a recipe again and again can't make a batch's scrap grow without limit" {
  var state = lamp_draft()
  for i in 1..=recipes.max_parts {
    send_all(edit state, ["RECIPE LAMP 2026-01-01 P{i} 1"])
    reply = send(edit state, "SCRAP S1 LAMP 2026-03-01 P{i} 1")
    expect reply.starts_with(if i < recipes.max_parts { "OK" } else { "ERR limit" })
  }
}
