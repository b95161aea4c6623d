// Seals a shipment, which is the only thing that charges entries.
import ./declarations { Declaration }
import ./listings { WarningDays }
import ./rejection { Rejection }
import ./replies { Reply }
import ./shipments { Shipment }
import ./state { State }
import ./values { ShipmentId }
import ./worksheets

// Other clerks may have sealed, imported or edited since the match that gave `code`. So this works
// the shipment out again, in the same change that charges the entries.
pub fn seal(
  edit state: State,
  id: ShipmentId,
  code: Str,
  clerk: Str,
  now: Moment,
  warning_days: WarningDays,
) -> Reply {
  shipment = state.shipment_for(:seal, id)
  declaration = Declaration(worksheets.work_out(state, id), clerk, now)
  if replies.review_code(replies.worksheet_rows(declaration.worksheet)) != code {
    fail Rejection(:changed, "that code isn't for the current figures of {id}: MATCH it again")
  }

  for entry_id, total in declaration.totals() {
    var entry = state.entry(entry_id)
    entry.charge(total.exported, total.scrapped)
    state.entries.put(entry_id, entry)
  }

  rows = replies.declaration_rows(declaration)
    + listings.deadlines(state, shipment.export_date, warning_days, cursor: "")
  state.declarations.insert(id, declaration)
  state.shipments.put(id, Shipment { ..shipment, stage: :sealed })
  state.remove_batches(id)  // The declaration has them now.
  Reply { rows, summary: "sealed" }
}
