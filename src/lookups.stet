// Finds the stored rows that a request names, and refuses the request if one is missing.
part of state

pub fn State.entry(self, id: EntryId) -> Entry {
  @entries.get(id) else fail Rejection(:missing, "there is no entry {id}")
}

pub fn State.clearance(self, document: DocumentId) -> Clearance {
  @clearances.get(document) else fail Rejection(:missing, "there is no clearance {document}")
}

// The earliest clearance that names the entry, reversed or not, if any does.
pub fn State.clearance_naming(self, id: EntryId) -> DocumentId? {
  @clearances.all_by(it => it.by_entry).under(id).limit(1).keys().first()
}

pub fn State.shipment(self, id: ShipmentId) -> Shipment {
  @shipments.get(id) else fail Rejection(:missing, "there is no shipment {id}")
}

// Fails unless the shipment's stage allows the action.
pub fn State.shipment_for(self, action: Action, id: ShipmentId) -> Shipment {
  shipment = @shipment(id)
  if not shipments.allows(shipment.stage, action) {
    fail Rejection(:stage, "{id} is {shipment.stage.name}: {shipment.stage.advice}")
  }

  shipment
}

pub fn State.batch(self, id: ShipmentId, batch: BatchId) -> Batch {
  @batches.get((id, batch))
    else fail Rejection(:missing, "{id} has no {batch.product} built on {batch.built}")
}

// They're in the order that they were built, and by product within a day.
pub fn State.batches_of(self, id: ShipmentId) -> List<(BatchId, Batch)> {
  claim every (batch_id, batch) in result { identical(@batches.row((id, batch_id)), some(batch)) }
  claim every batch_id: BatchId {
    if @batches.row((id, batch_id)) is not none {
      any listed in result { listed.0 == batch_id }
    }
  }

  claim every j in 0..result.size {
    every i in 0..j { result[i].0 < result[j].0 }
  }

  @batches.all().under(id).to_list().map(((key, batch)) => (key.1, batch))
}
