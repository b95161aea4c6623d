import ./desk { send, state_after }
import ./state { State }

test "a recipe is in force from its own day until the next one's" {
  var state = state_after([
    "RECIPE LAMP 2026-04-01 BOLT 6",
    "RECIPE LAMP 2026-01-01 BOLT 4 WIRE 1.25",
    "RECIPE LAM 2025-01-01 NUT 1",
    "RECIPE LAMPS 2025-01-01 NUT 1",
  ])
  first = "PART BOLT each=4\nPART WIRE each=1.25\nOK recipe=2026-01-01"
  second = "PART BOLT each=6\nOK recipe=2026-04-01"
  for (day, reply) in [
    ("2025-12-31", "ERR recipe LAMP has no recipe on 2025-12-31"),
    ("2026-01-01", first),
    ("2026-03-31", first),
    ("2026-04-01", second),
    ("9999-12-31", second),
  ] {
    expect send(edit state, "PARTS LAMP {day}") == reply
  }
}

test "a recipe for the same day corrects the earlier one" {
  var state = state_after(["RECIPE LAMP 2026-01-01 BOLT 4 WIRE 1"])
  expect send(edit state, "RECIPE LAMP 2026-01-01 BOLT 5") == "OK replaced"
  expect send(edit state, "PARTS LAMP 2026-01-01") == "PART BOLT each=5\nOK recipe=2026-01-01"
}

test "a recipe needs at least one part, each named once and with a quantity" {
  var state = State {}
  parts = each("", "BOLT", "BOLT 0", "BOLT 1 bolt 2")
  expect send(edit state, "RECIPE LAMP 2026-01-01 {parts}").starts_with("ERR syntax")
}

test "a recipe has a limited number of parts" {
  var state = State {}
  parts = List.filled_by(max_parts, i => "P{i} 1").join(" ")
  expect send(edit state, "RECIPE LAMP 2026-01-01 {parts}") == "OK added"
  expect send(edit state, "RECIPE LAMP 2026-01-01 {parts} EXTRA 1").starts_with("ERR limit")
}
