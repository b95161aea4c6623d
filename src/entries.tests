import ./desk { send, state_after }

test "an imported entry has all of its quantity remaining" {
  var state = state_after(["import  26-3801-6000123/1 wire 12.50 2026-01-10 2027-07-10 "])
  expect send(edit state, "ENTRY 26-3801-6000123/1") == """
    ENTRY 26-3801-6000123/1 WIRE date=2026-01-10 deadline=2027-07-10 arrived=12.5 exported=0 scrapped=0 remaining=12.5
    OK end
    """
}

test "an entry can't be recorded twice, even in another case" {
  var state = state_after(["IMPORT E1 BOLT 5 2026-01-10 2027-07-10"])
  expect send(edit state, "IMPORT e1 NUT 9 2026-01-10 2027-07-10")
    == "ERR exists entry E1 already exists"
}

test "a deadline can be on the entry's date, but not before it" {
  var state = state_after(["IMPORT E1 BOLT 5 2026-01-10 2026-01-10"])
  expect send(edit state, "IMPORT E2 BOLT 5 2026-01-10 2026-01-09").starts_with("ERR dates")
}

test "a mistyped entry can be voided and recorded again" {
  var state = state_after(["IMPORT E1 BOLT 500 2026-01-10 2027-07-10"])
  expect send(edit state, "VOID E1") == "OK voided"
  expect send(edit state, "STOCK BOLT") == "OK end"
  expect send(edit state, "VOID E1").starts_with("ERR missing")
  expect send(edit state, "IMPORT E1 BOLT 50 2026-01-10 2027-07-10") == "OK imported"
}
