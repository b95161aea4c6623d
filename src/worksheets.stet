// Works out where a shipment's parts come from. Nothing here changes the stored entries.
part reworking

import time { Date }
import ./guarantees {
  allocations_of, are_drawn_in_turn, are_needs_of, can_be_expanded, expands, fit,
  has_clerks_explanations, has_recipe, is_complete,
}
import ./recipes { Recipe, Recipes }
import ./rejection { Rejection }
import ./shipments { Batch, BatchId, Explanation }
import ./state { Entries, State }
import ./stock { Allocation, Need }
import ./stockroom { Stockroom }
import ./values { Amount, Part, Quantity, ShipmentId, Units }

// The most needs and draws, taken together, that a shipment can have. It's sealed in one change to
// the store, which has to hold them all.
pub const max_size = 100_000

pub data Worksheet { shipment: ShipmentId, export_date: Date, batches: List<MatchedBatch> }

pub data MatchedBatch { id: BatchId, units: Units, recipe_date: Date, lines: List<Line> }

// A batch has a line for each part.
pub data Line { allocation: Allocation, explanation: Explanation? }

pub fn Line.is_settled(self) -> Bool {
  @allocation.short == 0 or @explanation?.quantity == some(@allocation.short)
}

pub fn work_out(state: State, id: ShipmentId, size_limit: Int = max_size) -> Worksheet {
  claim if succeeds { result.shipment == id and is_complete(result, state) }
  claim if succeeds { has_clerks_explanations(result, state) }
  claim if succeeds {
    are_drawn_in_turn(allocations_of(result.batches), state.entries, result.export_date)
      and fit(allocations_of(result.batches), state.entries)
  }

  // Only a limit stops a shipment whose batches all have recipes from being worked out.
  claim if can_be_expanded(state, id) { succeeds or fails Rejection { code: :limit, .. } }

  // The worksheet depends on nothing else, which reworking.stet relies on.
  claim if state.shipments.row(id) is some(shipment) {
    listed = drafted_batches(state, id)
    if draw_parts(
      state.entries, state.recipes, id, shipment.export_date, listed, size_limit,
    ) returns unexplained {
      succeeds and result.batches == unexplained.map(matched => explained(matched, state, id))
    } else {
      fails
    }
  }

  export_date = state.shipment(id).export_date
  drafted = drafted_batches(state, id)
  var batches = draw_parts(state.entries, state.recipes, id, export_date, drafted, size_limit)
  spec drawn = batches
  add_explanations(edit batches, state, id)
  proof same_draws(batches, drawn, state, id)
  Worksheet { shipment: id, export_date, batches }
}

// The shipment's batches, without the shortages and explanations that matching has added.
fn drafted_batches(state: State, id: ShipmentId) -> List<(BatchId, Batch)> {
  claim every (batch_id, batch) in result {
    state.batches.row((id, batch_id)) is some(stored)
      and identical(batch, Batch { units: stored.units, scrap: stored.scrap })
  }

  claim every batch_id: BatchId {
    if state.batches.row((id, batch_id)) is not none {
      any listed in result { listed.0 == batch_id }
    }
  }

  claim every j in 0..result.size {
    every i in 0..j { result[i].0 < result[j].0 }
  }

  state.batches_of(id)
    .map(((batch_id, batch)) => (batch_id, Batch { units: batch.units, scrap: batch.scrap }))
}

// This is given nothing that a match edits, which is how a proof knows that a seal gets the same
// draws as the match before it.
fn draw_parts(
  entries: Entries,
  all_recipes: Recipes,
  id: ShipmentId,
  export_date: Date,
  drafted: [(BatchId, Batch)],
  size_limit: Int,
) -> List<MatchedBatch> {
  claim if succeeds {
    result.size == drafted.size and every i in 0..result.size {
      result[i].id == drafted[i].0 and expands(result[i], drafted[i].1, all_recipes)
    }
  }

  claim if succeeds {
    are_drawn_in_turn(allocations_of(result), entries, export_date)
      and fit(allocations_of(result), entries)
  }

  claim if drafted.size > 0
      and every (batch_id, _) in drafted { has_recipe(all_recipes, batch_id) } {
    succeeds or fails Rejection { code: :limit, .. }
  }

  if drafted.is_empty() { fail Rejection(:empty, "{id} has no batches") }
  var room = Stockroom(entries, export_date), batches = List<MatchedBatch>(), size = 0

  // The earliest builds go first. They have the fewest entries to choose from, so a later build
  // could otherwise take the only parts that they can use.
  for (batch_id, batch) in drafted {
    invariant room.given == allocations_of(batches)

    (recipe_date, recipe) = recipes.in_force(all_recipes, batch_id.product, batch_id.built)
    var lines = List<Line>()
    needs = expand(batch_id, batch, recipe)
    for at, need in needs {
      invariant room.given == allocations_of(batches) + lines.map(line => line.allocation)
      invariant lines.map(line => line.allocation.need) == needs[..at]

      allocation = room.allocate(need)
      size += 1 + allocation.draws.size
      if size > size_limit {
        fail Rejection(:limit, "{id} has over {size_limit} needs and draws, so split it")
      }

      lines.push(Line { allocation, explanation: none })
    }

    batches.push(MatchedBatch { id: batch_id, units: batch.units, recipe_date, lines })
  }

  batches
}

fn add_explanations(edit batches: List<MatchedBatch>, state: State, id: ShipmentId) {
  claim batches == (old batches).map(matched => explained(matched, state, id))

  for edit matched in batches {
    stored = state.batches.get((id, matched.id))
    explain_lines(edit matched.lines, stored)
  }
}

fn explain_lines(edit lines: List<Line>, stored: Batch?) {
  claim lines == (old lines).map(line => Line {
    ..line,
    explanation: explanation_for(line.allocation, stored),
  })

  for edit line in lines { line.explanation = explanation_for(line.allocation, stored) }
}

// An explanation lapses if its shortage grows or shrinks, since the clerk vouched for one quantity.
fn explanation_for(allocation: Allocation, stored: Batch?) -> Explanation? {
  offered = try (try stored).explanations.get(allocation.need.part)
  if offered.quantity == allocation.short { offered } else { none }
}

spec fn explained(matched: MatchedBatch, state: State, id: ShipmentId) -> MatchedBatch {
  stored = state.batches.row((id, matched.id))
  MatchedBatch {
    ..matched,
    lines: matched.lines.map(line => Line {
      ..line,
      explanation: explanation_for(line.allocation, stored),
    }),
  }
}

proof fn same_draws(batches: [MatchedBatch], drawn: [MatchedBatch], state: State, id: ShipmentId) {
  require batches == drawn.map(matched => explained(matched, state, id))
  claim allocations_of(batches) == allocations_of(drawn)
  claim every i in 0..batches.size {
    batches[i].lines.map(line => line.allocation.need)
      == drawn[i].lines.map(line => line.allocation.need)
  }
}

// Declared scrap is still drawn if a corrected recipe no longer has its part.
fn expand(id: BatchId, batch: Batch, recipe: Recipe) -> List<Need> {
  claim if succeeds { are_needs_of(result, id, batch, recipe) }
  claim succeeds or fails Rejection { code: :limit, .. }

  only_scrapped = batch.scrap.keys().filter(part => not recipe.parts.has(part))
  (recipe.parts.keys() + only_scrapped).map(part => {
    need_for(id, batch, part, each: recipe.parts.get(part) else 0)
  })
}

fn need_for(id: BatchId, batch: Batch, part: Part, each: Quantity) -> Need {
  claim if succeeds {
    result.batch == id
      and result.part == part
      and result.used == each * batch.units
      and result.scrap == (batch.scrap.get(part) else 0)
  }

  scrap = batch.scrap.get(part) else 0
  used = i128(each.units) * batch.units
  if used + scrap.units > values.max_quantity.units {
    fail Rejection(:limit, "{id.product} built on {id.built} needs too much {part}")
  }

  Need { batch: id, part, used: Amount.units(Int(used)), scrap }
}

pub fn Worksheet.count_unexplained(self) -> Int {
  claim (result > 0) == not guarantees.is_explained(self)

  @batches.sum(batch => batch.lines.count(line => not line.is_settled()))
}
