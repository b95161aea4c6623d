// A shipment, and the batches of products in it.
import time { Date }
import ./values { Note, Part, Product, Quantity, Units }

pub const max_batches = 500

pub data Shipment { export_date: Date, stage: Stage = :draft }

// `advice` tells a clerk what to do next.
pub table Stage | advice: Str {
  draft         | "MATCH it when its batches are listed"
  resolving     | "resolve its shortages and MATCH it again, or REVISE it"
  ready         | "SEAL or REVISE it"
  sealed        | "it can't be changed, but SHOW gives its declaration"
}

pub type Action = edit_draft | match_parts | explain | revise | cancel | seal

pub table allows(stage: Stage, action: Action) -> Bool {
  :sealed              | _                                  => false
  _                    | :match_parts or :revise or :cancel => true
  :draft               | :edit_draft                        => true
  :resolving or :ready | :explain                           => true
  :ready               | :seal                              => true
  _                    | _                                  => false
}

// A batch is a shipment's units of one product that were built on one day.
pub data BatchId { built: Date, product: Product }
pub BatchId is Ordered

pub data Batch {
  units: Units,
  scrap: Map<Part, Quantity> = Map(),      // what was spoiled in building the whole batch
  shortages: Map<Part, Quantity> = Map(),  // as of the latest match
  explanations: Map<Part, Explanation> = Map(),
}

// Where parts came from, if it wasn't a temporary import.
pub type Cause = domestic | duty_paid | other

pub data Explanation { quantity: Quantity, cause: Cause, note: Note, clerk: Text }
