// Seals a shipment, and charges the entries that it draws on.
import ./declarations { Declaration }
import ./guarantees { allocations_of, are_charged, are_drawn_in_turn, fit, is_explained, seals }
import ./listings { WarningDays }
import ./matching
import ./rejection { Rejection }
import ./replies { Reply }
import ./reviews { Review }
import ./shipments { Shipment }
import ./state { State }
import ./values { EntryId, ShipmentId }
import ./worksheets { Worksheet }

// Other clerks may have sealed, imported or edited since the match that gave `code`. So this works
// the shipment out again, in the same change that charges the entries.
pub fn seal(
  edit state: State,
  id: ShipmentId,
  code: Str,
  clerk: Str,
  now: Moment,
  warning_days: WarningDays,
) -> Reply {
  spec before = old state

  claim if succeeds { seals(before, state, id) }

  // **Only what was reviewed.** The declaration's figures are current, and have the clerk's code.
  claim if succeeds {
    before.shipments.row(id)?.stage == some(:ready)
      and state.declarations.row(id) is some(declaration)
      and worksheets.work_out(before, id) returns current
      and declaration.worksheet == current
      and Review(current).code == code
      and declaration.sealed_by == clerk
  }

  // **Nothing else is refused.**
  claim if before.shipments.row(id)?.stage == some(:ready)
      and worksheets.work_out(before, id) returns worksheet
      and is_explained(worksheet)
      and Review(worksheet).code == code {
    succeeds
  }

  shipment = state.shipment_for(:seal, id)
  declaration = Declaration(worksheets.work_out(state, id), clerk, now)
  if Review(declaration.worksheet).code != code {
    fail Rejection(:changed, "that code isn't for the current figures of {id}: MATCH it again")
  }

  charge_entries(edit state, declaration)
  rows = replies.declaration_rows(declaration)
    + listings.page(state, :deadlines(shipment.export_date), cursor: none, warning_days)
  state.declarations.insert(id, declaration)
  state.shipments.put(id, Shipment { ..shipment, stage: :sealed })
  state.remove_batches(id)  // The declaration has them now.
  Reply { rows, summary: "sealed" }
}

// **A reviewed shipment is accepted.** If a match leaves a shipment ready, and nothing changes in
// between, then its code seals it, with the rows that were shown. The server never calls this,
// which is here to be proved.
pub fn accepts_what_was_reviewed(
  edit state: State,
  id: ShipmentId,
  clerk: Str,
  now: Moment,
  warning_days: WarningDays,
) -> ProofOnly<Bool> fails nothing {
  claim result

  shown = matching.match_shipment(edit state, id) catch _ { return proof_only(true) }
  if state.shipments.get(id)?.stage != some(:ready) { return proof_only(true) }

  current = worksheets.work_out(state, id) catch _ { return proof_only(false) }
  Review { rows, code } = Review(current)
  if shown.rows != rows or shown.summary != "ready code={code}" { return proof_only(false) }

  _ = seal(edit state, id, code, clerk, now, warning_days) catch _ { return proof_only(false) }
  proof_only(state.declarations.row(id) is some(declaration) and declaration.worksheet == current)
}

fn charge_entries(edit state: State, declaration: Declaration) {
  spec allocations = allocations_of(declaration.worksheet.batches)
  proved require are_drawn_in_turn(allocations, state.entries, declaration.worksheet.export_date)
  proved require fit(allocations, state.entries)
  claim succeeds and are_charged(old state, state, allocations)
  claim identical(state, State { ..old state, entries: state.entries })

  totals = declaration.totals()
  for id, total in totals {
    invariant every other: EntryId {
      if totals.get(other) is some(charged) and not _rest.has(other) {
        (old state).entries.row(other) is some(was)
          and state.entries.row(other) is some(now)
          and now.is_charged_version_of(was, charged.exported.units, charged.scrapped.units)
      } else {
        state.entries.row(other) == (old state).entries.row(other)
      }
    }

    var entry = state.entry(id)
    entry.charge(total.exported, total.scrapped)
    state.entries.put(id, entry)
  }
}
