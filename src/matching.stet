// The commands that take a shipment from a draft, through its shortages, to being ready to seal.
import ./guarantees { is_explained }
import ./rejection { Rejection }
import ./replies { Reply }
import ./reviews { Review }
import ./shipments { Batch, BatchId, Explanation, Shipment }
import ./state { State }
import ./values { Part, ShipmentId }
import ./worksheets { Line, has_same_drafts, offers }

// Matching reserves nothing, so an abandoned shipment never holds up another.
pub fn match_shipment(edit state: State, id: ShipmentId) -> Reply {
  // What a match records doesn't change the figures.
  claim if succeeds { worksheets.work_out(state, id) never fails }
  claim if succeeds and worksheets.work_out(state, id) returns again {
    worksheets.work_out(old state, id) returns shown and again == shown
  }

  // It's ready just if nothing is unexplained, and its code is for the rows that are shown.
  claim if succeeds {
    worksheets.work_out(old state, id) returns shown
      and result.rows == replies.worksheet_rows(shown)
      and if is_explained(shown) {
        state.shipments.row(id)?.stage == some(:ready)
          and result.summary == "ready code={Review(shown).code}"
      } else {
        state.shipments.row(id)?.stage == some(:resolving)
      }
  }

  shipment = state.shipment_for(:match_parts, id)
  worksheet = worksheets.work_out(state, id)
  for done, matched in worksheet.batches {
    invariant identical(state, State { ..old state, batches: state.batches })

    // Recording shortages leaves the units and the scrap alone, so the draws will be the same.
    invariant has_same_drafts(state, old state, id)

    // Each batch so far keeps just the explanations that the worksheet shows.
    invariant every i in 0..done {
      state.batches.row((id, worksheet.batches[i].id)) is some(recorded)
        and offers(recorded, worksheet.batches[i].lines)
    }

    var batch = state.batch(id, matched.id)
    record_shortages(edit batch, matched.lines)
    state.batches.put((id, matched.id), batch)
  }

  unexplained = worksheet.count_unexplained()
  state.shipments.put(id, Shipment {
    ..shipment,
    stage: if unexplained > 0 { :resolving } else { :ready },
  })

  proof worksheets.works_out_the_same(state, old state, id, worksheet)
  if unexplained > 0 {
    rows = replies.worksheet_rows(worksheet)
    Reply { rows, summary: "resolving unexplained={unexplained}" }
  } else {
    Review { rows, code } = Review(worksheet)
    Reply { rows, summary: "ready code={code}" }
  }
}

// This also forgets the explanations that have lapsed.
fn record_shortages(edit batch: Batch, lines: [Line]) {
  proved require every j in 0..lines.size {
    every i in 0..j {
      lines[i].allocation.need.part != lines[j].allocation.need.part
    }
  }

  claim offers(batch, lines)
  claim batch.units == old batch.units and identical(batch.scrap, old batch.scrap)

  batch.shortages.clear()
  batch.explanations.clear()
  for done, line in lines {
    invariant every i in done..lines.size {
      not batch.explanations.has(lines[i].allocation.need.part)
    }

    part = line.allocation.need.part
    if line.allocation.short > 0 { batch.shortages[part] = line.allocation.short }
    if line.explanation is some(explanation) { batch.explanations[part] = explanation }
  }
}

// Even after the last explanation, the clerk has to match again, and so sees what will be sealed.
pub fn explain(
  edit state: State,
  id: ShipmentId,
  batch_id: BatchId,
  part: Part,
  explanation: Explanation,
) -> Reply {
  shipment = state.shipment_for(:explain, id)
  var batch = state.batch(id, batch_id)
  short =
    batch.shortages.get(part) else fail Rejection(:missing, "that batch isn't short of {part}")
  if explanation.quantity != short {
    fail Rejection(:mismatch, "that batch is short of {replies.amount(short)} {part}")
  }

  batch.explanations[part] = explanation
  state.batches.put((id, batch_id), batch)
  state.shipments.put(id, Shipment { ..shipment, stage: :resolving })
  Reply("resolving")
}

pub fn revise(edit state: State, id: ShipmentId) -> Reply {
  shipment = state.shipment_for(:revise, id)
  state.shipments.put(id, Shipment { ..shipment, stage: :draft })
  Reply("draft")
}
