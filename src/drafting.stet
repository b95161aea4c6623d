// The commands that fill in a draft shipment. Each sets a figure and doesn't add to it, so it's
// safe to send one again if its reply was lost.
import time { Date }
import ./recipes
import ./rejection { Rejection }
import ./replies { Reply }
import ./shipments { Batch, BatchId, Shipment, max_batches }
import ./state { State }
import ./values { Part, Quantity, ShipmentId, Units }

pub fn open(edit state: State, id: ShipmentId, export_date: Date) -> Reply {
  if state.shipments.has(id) { fail Rejection(:exists, "shipment {id} already exists") }
  state.shipments.insert(id, Shipment { export_date })
  Reply("draft")
}

pub fn set_export_date(edit state: State, id: ShipmentId, export_date: Date) -> Reply {
  shipment = state.shipment_for(:edit_draft, id)
  for (batch_id, _) in state.batches_of(id) { check_built_in_time(batch_id, export_date) }

  state.shipments.put(id, Shipment { ..shipment, export_date })
  Reply("draft")
}

pub fn set_units(edit state: State, id: ShipmentId, batch_id: BatchId, units: Units) -> Reply {
  check_built_in_time(batch_id, state.shipment_for(:edit_draft, id).export_date)
  _ = recipes.in_force(state.recipes, batch_id.product, batch_id.built)

  is_listed = state.batches.update((id, batch_id), batch => { batch.units = units })
  if not is_listed {
    if state.batches.count_under(id) >= max_batches {
      fail Rejection(:limit, "a shipment can have {max_batches} batches")
    }

    state.batches.insert((id, batch_id), Batch { units })
  }

  Reply("draft")
}

fn check_built_in_time(batch: BatchId, export_date: Date) {
  if batch.built > export_date {
    fail Rejection(:dates, "{batch.product} is built on {batch.built}, after the export date")
  }
}

// A quantity of 0 withdraws the scrap.
pub fn set_scrap(
  edit state: State,
  id: ShipmentId,
  batch_id: BatchId,
  part: Part,
  quantity: Quantity,
) -> Reply {
  _ = state.shipment_for(:edit_draft, id)
  var batch = state.batch(id, batch_id)
  (_, recipe) = recipes.in_force(state.recipes, batch_id.product, batch_id.built)

  // Scrap that's already declared can be changed even if a corrected recipe has dropped its part.
  if not recipe.parts.has(part) and not batch.scrap.has(part) {
    fail Rejection(:recipe, "{part} isn't in the recipe for {batch_id.product} on {batch_id.built}")
  }

  if quantity == 0 { batch.scrap.swap_remove(part) } else { batch.scrap[part] = quantity }
  if batch.scrap.size > recipes.max_parts {
    fail Rejection(:limit, "a batch can have scrap of {recipes.max_parts} parts")
  }

  state.batches.put((id, batch_id), batch)
  Reply("draft")
}

pub fn drop_batch(edit state: State, id: ShipmentId, batch_id: BatchId) -> Reply {
  _ = state.shipment_for(:edit_draft, id)
  _ = state.batch(id, batch_id)
  state.batches.remove((id, batch_id))
  Reply("draft")
}

pub fn cancel(edit state: State, id: ShipmentId) -> Reply {
  _ = state.shipment_for(:cancel, id)
  state.remove_batches(id)
  state.shipments.remove(id)
  Reply("canceled")
}
