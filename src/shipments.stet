// A shipment, and the batches of products in it.
import time { Date }
import ./values { Part, Product, Quantity, Units }

pub const max_batches = 500

pub data Shipment { export_date: Date, stage: Stage = :draft }

// `advice` tells a clerk what to do next.
pub table Stage | advice: Str {
  draft         | "MATCH it when its batches are listed"
  resolving     | "resolve its shortages and MATCH it again, or REVISE it"
  ready         | "SEAL or REVISE it"
}

pub type Action = edit_draft | match_parts | revise | cancel

pub table allows(stage: Stage, action: Action) -> Bool {
  :draft | :edit_draft                        => true
  _      | :edit_draft                        => false
  _      | :match_parts or :revise or :cancel => true
}

// A batch is a shipment's units of one product that were built on one day.
pub data BatchId { built: Date, product: Product }
pub BatchId is Ordered

pub data Batch {
  units: Units,
  scrap: Map<Part, Quantity> = Map(),  // what was spoiled in building the whole batch
}
