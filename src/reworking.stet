// Proves that a match leaves the shipment so that it works out the same again. Nothing here runs.
part of worksheets

// The shipment's batches are as they were, except that each offers just the worksheet's
// explanations. Nothing else that a worksheet depends on has changed.
spec fn has_recorded(after: State, before: State, worksheet: Worksheet) -> Bool {
  id = worksheet.shipment
  keeps_explanations = every matched in worksheet.batches {
    after.batches.row((id, matched.id)) is some(batch) and offers(batch, matched.lines)
  }

  identical(after.entries, before.entries)
    and identical(after.recipes, before.recipes)
    and after.shipments.row(id)?.export_date == some(worksheet.export_date)
    and has_same_drafts(after, before, id)
    and keeps_explanations
}

pub spec fn offers(batch: Batch, lines: [Line]) -> Bool {
  every line in lines {
    batch.explanations.get(line.allocation.need.part) == line.explanation
  }
}

pub spec fn has_same_drafts(after: State, before: State, id: ShipmentId) -> Bool {
  every batch: BatchId {
    (was, now) = (before.batches.row((id, batch)), after.batches.row((id, batch)))
    if was is some(a) {
      now is some(b) and a.units == b.units and identical(a.scrap, b.scrap)
    } else {
      now is none
    }
  }
}

proof fn same_drafted_batches(after: State, before: State, id: ShipmentId) {
  require has_same_drafts(after, before, id)
  require drafted_batches(before, id) returns _, drafted_batches(after, id) returns _
  claim identical(drafted_batches(before, id), drafted_batches(after, id))

  (was, now) = (drafted_batches(before, id), drafted_batches(after, id))
  same_members_sorted(was, now, (a, b) => a.0 < b.0)
}

pub proof fn works_out_the_same(after: State, before: State, id: ShipmentId, worksheet: Worksheet) {
  require work_out(before, id) returns first and first == worksheet
  require has_recorded(after, before, worksheet)
  claim not (work_out(after, id) fails _)
  claim if work_out(after, id) returns again { again == worksheet }

  if drafted_batches(before, id) returns _ and drafted_batches(after, id) returns _ {
    same_drafted_batches(after, before, id)
  }
}
