// Works out where a shipment's parts come from. Nothing here changes the stored entries.
import time { Date }
import ./guarantees {
  allocations_of, are_drawn_in_turn, are_needs_of, can_be_expanded, fit, expands, is_complete,
}
import ./recipes { Recipe }
import ./rejection { Rejection }
import ./shipments { Batch, BatchId, Explanation }
import ./state { State }
import ./stock { Allocation, Need }
import ./stockroom { Stockroom }
import ./values { Amount, Part, Quantity, ShipmentId, Units }

// The most needs and draws, taken together, that a shipment can have. It's sealed in one change to
// the store, which has to hold them all.
pub const max_size = 100_000

pub data Worksheet { shipment: ShipmentId, export_date: Date, batches: List<MatchedBatch> }

pub data MatchedBatch { id: BatchId, units: Units, recipe_date: Date, lines: List<Line> }

// A batch has a line for each part.
pub data Line { allocation: Allocation, explanation: Explanation? }

// An explanation lapses if its shortage grows or shrinks, since the clerk vouched for one quantity.
fn Line.new(take allocation: Allocation, offered: Explanation?) -> Line {
  still_fits = offered?.quantity == some(allocation.short)
  Line { allocation, explanation: if still_fits { offered } else { none } }
}

pub fn Line.is_settled(self) -> Bool {
  @allocation.short == 0 or @explanation?.quantity == some(@allocation.short)
}

pub fn work_out(state: State, id: ShipmentId, size_limit: Int = max_size) -> Worksheet {
  claim if succeeds { result.shipment == id and is_complete(result, state) }
  claim if succeeds {
    are_drawn_in_turn(allocations_of(result.batches), state, result.export_date)
      and fit(allocations_of(result.batches), state)
  }

  // Only a limit stops a shipment whose batches all have recipes from being worked out.
  claim if can_be_expanded(state, id) { succeeds or fails Rejection { code: :limit, .. } }

  export_date = state.shipment(id).export_date
  var room = Stockroom(state, export_date), batches = List<MatchedBatch>(), size = 0

  // The earliest builds go first. They have the fewest entries to choose from, so a later build
  // could otherwise take the only parts that they can use.
  listed = state.batches_of(id)
  for done, (batch_id, batch) in listed {
    invariant identical(room.state, state) and room.export_date == export_date
    invariant room.given == allocations_of(batches)
    invariant batches.size == done
    invariant every i in 0..done {
      batches[i].id == listed[i].0 and expands(batches[i], listed[i].1, state.recipes)
    }

    (recipe_date, recipe) = recipes.in_force(state.recipes, batch_id.product, batch_id.built)
    var lines = List<Line>()
    needs = expand(batch_id, batch, recipe)
    for at, need in needs {
      invariant identical(room.state, state) and room.export_date == export_date
      invariant room.given == allocations_of(batches) + lines.map(line => line.allocation)
      invariant lines.map(line => line.allocation.need) == needs[..at]

      allocation = room.allocate(need)
      size += 1 + allocation.draws.size
      if size > size_limit {
        fail Rejection(:limit, "{id} has over {size_limit} needs and draws, so split it")
      }

      lines.push(Line(allocation, batch.explanations.get(need.part)))
    }

    batches.push(MatchedBatch { id: batch_id, units: batch.units, recipe_date, lines })
  }

  if batches.is_empty() { fail Rejection(:empty, "{id} has no batches") }
  Worksheet { shipment: id, export_date, batches }
}

// Declared scrap is still drawn if a corrected recipe no longer has its part.
fn expand(id: BatchId, batch: Batch, recipe: Recipe) -> List<Need> {
  claim if succeeds { are_needs_of(result, id, batch, recipe) }
  claim succeeds or fails Rejection { code: :limit, .. }

  only_scrapped = batch.scrap.keys().filter(part => not recipe.parts.has(part))
  (recipe.parts.keys() + only_scrapped).map(part => {
    need_for(id, batch, part, each: recipe.parts.get(part) else 0)
  })
}

fn need_for(id: BatchId, batch: Batch, part: Part, each: Quantity) -> Need {
  claim if succeeds {
    result.batch == id
      and result.part == part
      and result.used == each * batch.units
      and result.scrap == (batch.scrap.get(part) else 0)
  }

  scrap = batch.scrap.get(part) else 0
  used = i128(each.units) * batch.units
  if used + scrap.units > values.max_quantity.units {
    fail Rejection(:limit, "{id.product} built on {id.built} needs too much {part}")
  }

  Need { batch: id, part, used: Amount.units(Int(used)), scrap }
}

pub fn Worksheet.count_unexplained(self) -> Int {
  @batches.sum(batch => batch.lines.count(line => not line.is_settled()))
}
