// These tests break each of the store's rules on purpose, which the commands never do.
import time { Date }
import server/saved_state
import ./clearances { Kind, Reversal }
import ./desk { review, send_all, state_after }
import ./entries { Amendment, Entry }
import ./shipments { Shipment }
import ./values { Part }

// Returns the State before and after a seal that exports 40 bolts from E1 and scraps 2.
fn around_a_seal() -> (State, State) {
  var before = state_after([
    "IMPORT E1 BOLT 100 2026-01-10 2026-12-10",
    "IMPORT E2 BOLT 100 2026-02-10 2026-12-10",
    "RECIPE LAMP 2026-01-01 BOLT 4",
    "OPEN S1 2026-06-01",
    "BATCH S1 LAMP 2026-03-01 10",
    "SCRAP S1 LAMP 2026-03-01 BOLT 2",
  ])
  seal = review(edit before, "S1")
  var after = copy before
  send_all(edit after, [seal])
  (before, after)
}

fn broken_rule(before: State, after: State) -> Text {
  var tx = saved_state.fake_tx("", Moment.epoch())
  saved_state.run_rules(before, after, edit tx)
  if tx.broken_rule is some(rule) { rule.text() } else { "none" }
}

fn day(month: Int) -> Date { Date.of(2026, month, 10) else panic("that's a month") }

fn first_entry(part: Part = "BOLT", month: Int = 1, due: Int = 12) -> Entry {
  Entry("E1", part, 100, day(month), day(due)) catch _ { panic("the dates are in order") }
}

test "entries can't be charged more, less or otherwise than was declared" {
  (before, sealed) = around_a_seal()
  var after = copy sealed
  match each(0..4) {
    0 => after.entries.put("E1", first_entry())
    1 => _ = after.entries.update("E1", entry => entry.charge(0, 1))
    2 => _ = after.entries.update("E2", entry => entry.charge(1, 0))
    else => after.declarations.remove("S1")
  }

  expect broken_rule(before, after) == "entries are charged just what is declared"
}

test "an entry that was drawn on can't be removed" {
  (_, before) = around_a_seal()
  var after = copy before
  after.entries.remove("E1")
  expect broken_rule(before, after) == "entries are charged just what is declared"
}

test "a declaration can't draw on a stored entry that wasn't eligible" {
  (ready, sealed) = around_a_seal()
  var before = copy ready, after = copy sealed
  var entry = each(first_entry(part: "NUT"), first_entry(month: 3), first_entry(due: 5))
  before.entries.put("E1", entry)
  entry.charge(40, 2)
  after.entries.put("E1", entry)
  expect broken_rule(before, after) == "draws are on eligible entries"
}

test "an entry's part can't be rewritten" {
  (before, _) = around_a_seal()
  var after = copy before
  after.entries.put("E1", first_entry(part: "NUT"))
  expect broken_rule(before, after) == "an entry's part never changes"
}

test "a sealed shipment can't be reopened, or lose its declaration" {
  (_, before) = around_a_seal()
  var after = copy before
  if each(true, false) {
    after.shipments.put("S1", Shipment { export_date: day(6) })
  } else {
    after.declarations.remove("S1")
  }

  expect broken_rule(before, after) == "a sealed shipment never changes"
}

// Returns the State before and after a clearance of 10 of E1's bolts.
fn around_a_clearance(kind: Str) -> (State, State) {
  before = state_after(["IMPORT E1 BOLT 100 2026-01-10 2026-12-10"])
  var after = copy before
  send_all(edit after, ["CLEAR D1 {kind} 2026-06-01 E1 10"])
  (before, after)
}

test "entries can't be charged more, less or otherwise than was cleared" {
  (kind, other_kind) = (each(Kind.all), each(Kind.all))
  (before, cleared) = around_a_clearance(kind.name)
  var after = copy cleared
  match each(0..4) {
    0 => after.entries.put("E1", first_entry())
    1 => _ = after.entries.update("E1", entry => entry.clear(other_kind, 1))
    2 => after.clearances.remove("D1")
    else => _ = after.clearances.update("D1", it => {
      it.kind = if kind is :destroyed { :returned } else { :destroyed }
    })
  }

  expect broken_rule(before, after) == "entries are charged just what is declared"
}

// Returns the State before and after that clearance is reversed.
fn around_a_reversal(kind: Str) -> (State, State) {
  (_, before) = around_a_clearance(kind)
  var after = copy before
  send_all(edit after, ["REVERSE D1 wrong entry"])
  (before, after)
}

test "a clearance can't be rewritten or removed" {
  (cleared, reversed) = around_a_reversal("returned")
  before = if each(true, false) { cleared } else { reversed }
  var after = copy before
  match each(0..4) {
    0 => {
      after.clearances.remove("D1")
      after.entries.put("E1", first_entry())
    }
    1 => _ = after.clearances.update("D1", it => { it.kind = :transferred })
    2 => _ = after.clearances.update("D1", it => { it.date = day(7) })
    else => _ = after.clearances.update("D1", it => { it.clerk = "luis" })
  }

  expect broken_rule(before, after) == "a clearance's record stays"
}

test "a clearance can't name an entry that isn't stored" {
  (before, cleared) = around_a_clearance("duty_paid")
  var after = copy cleared
  after.entries.remove("E1")
  expect broken_rule(before, after) == "entries are charged just what is declared"
}

test "a reversal has to give back all that was taken, and nothing is given back without one" {
  kind = each(Kind.all)
  (before, reversed) = around_a_reversal(kind.name)
  var after = copy reversed
  if each(true, false) {
    _ = after.entries.update("E1", entry => entry.clear(kind, 1))
  } else {
    after.clearances.put("D1", before.clearance("D1"))
  }

  expect broken_rule(before, after) == "entries are charged just what is declared"
}

test "a reversal can't be undone or rewritten" {
  (_, before) = around_a_reversal("returned")
  var after = copy before
  if each(true, false) {
    _ = after.clearances.update("D1", it => { it.reversal = none })
    _ = after.entries.update("E1", entry => entry.clear(:returned, 10))
  } else {
    _ = after.clearances.update("D1", it => { it.reversal = Reversal { clerk: "luis", note: "x" } })
  }

  expect broken_rule(before, after) == "a clearance's record stays"
}

test "an entry that a reversed clearance names can't be removed" {
  (_, before) = around_a_reversal("returned")
  var after = copy before
  after.entries.remove("E1")
  expect broken_rule(before, after) == "a cleared entry stays"
}

test "an entry can't be moved past a build or an unreversed clearance that took from it" {
  (before, last_day) = match each(0..3) {
    0 => (around_a_seal().1, "2026-03-01")
    1 => (around_a_clearance("duty_paid").1, "2026-06-01")
    else => {
      var reversed = around_a_reversal("returned").1
      send_all(edit reversed, ["CLEAR D2 returned 2026-07-01 E1 10"])
      (reversed, "2026-07-01")
    }
  }

  (days_past, rule) = each((0, "none"), (1, "no entry is dated after its use"))
  date = Date.parse(last_day)?.plus_days(days_past) else panic("that's a date")
  amendment = Amendment(100, date, day(12))
  var after = copy before
  _ = after.entries.update("E1", entry => entry.amend(amendment))
  expect broken_rule(before, after) == rule
}
