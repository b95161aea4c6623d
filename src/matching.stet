// The commands that take a shipment from a draft, through its shortages, to being ready to seal.
import ./rejection { Rejection }
import ./replies { Reply }
import ./shipments { Batch, BatchId, Explanation, Shipment }
import ./state { State }
import ./values { Part, ShipmentId }
import ./worksheets { Line }

// Matching reserves nothing, so an abandoned shipment never holds up another.
pub fn match_shipment(edit state: State, id: ShipmentId) -> Reply {
  shipment = state.shipment_for(:match_parts, id)
  worksheet = worksheets.work_out(state, id)
  for matched in worksheet.batches {
    var batch = state.batch(id, matched.id)
    record_shortages(edit batch, matched.lines)
    state.batches.put((id, matched.id), batch)
  }

  rows = replies.worksheet_rows(worksheet)
  unexplained = worksheet.count_unexplained()
  if unexplained > 0 {
    state.shipments.put(id, Shipment { ..shipment, stage: :resolving })
    Reply { rows, summary: "resolving unexplained={unexplained}" }
  } else {
    state.shipments.put(id, Shipment { ..shipment, stage: :ready })
    code = replies.review_code(rows)
    Reply { rows, summary: "ready code={code}" }
  }
}

// This also forgets the explanations that have lapsed.
fn record_shortages(edit batch: Batch, lines: [Line]) {
  batch.shortages.clear()
  batch.explanations.clear()
  for line in lines {
    part = line.allocation.need.part
    if line.allocation.short > 0 { batch.shortages[part] = line.allocation.short }
    if line.explanation is some(explanation) { batch.explanations[part] = explanation }
  }
}

// Even after the last explanation, the clerk has to match again, and so sees what will be sealed.
pub fn explain(
  edit state: State,
  id: ShipmentId,
  batch_id: BatchId,
  part: Part,
  explanation: Explanation,
) -> Reply {
  shipment = state.shipment_for(:explain, id)
  var batch = state.batch(id, batch_id)
  short =
    batch.shortages.get(part) else fail Rejection(:missing, "that batch isn't short of {part}")
  if explanation.quantity != short {
    fail Rejection(:mismatch, "that batch is short of {replies.amount(short)} {part}")
  }

  batch.explanations[part] = explanation
  state.batches.put((id, batch_id), batch)
  state.shipments.put(id, Shipment { ..shipment, stage: :resolving })
  Reply("resolving")
}

pub fn revise(edit state: State, id: ShipmentId) -> Reply {
  shipment = state.shipment_for(:revise, id)
  state.shipments.put(id, Shipment { ..shipment, stage: :draft })
  Reply("draft")
}
