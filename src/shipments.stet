// A shipment, and the batches of products in it.
import time { Date }
import ./values { Part, Product, Quantity, Units }

pub const max_batches = 500

pub data Shipment { export_date: Date }

// A batch is a shipment's units of one product that were built on one day.
pub data BatchId { built: Date, product: Product }
pub BatchId is Ordered

pub data Batch {
  units: Units,
  scrap: Map<Part, Quantity> = Map(),  // what was spoiled in building the whole batch
}
