// The rules in NOTES.md, as the claims state them. Nothing here runs, and none of it calls the code
// that it judges.
import codec
import sha256
import time { Date }
import ./clearances { Clearance, Kind }
import ./declarations { Declaration }
import ./entries { Amendment, Entry }
import ./recipes { Recipe, Recipes }
import ./replies
import ./shipments { Batch, BatchId }
import ./state { Entries, State }
import ./stock { Allocation, Need, exported_by, may_supply, scrapped_by }
import ./values { DocumentId, EntryId, Part, Product, Quantity, ShipmentId }
import ./worksheets { MatchedBatch, Worksheet }

// ## Rule 1: no more is taken from an entry than arrived

// The entry exists, and no more than `arrived` has been exported, scrapped and paid from it.
pub spec fn covers(arrived: Quantity, entry: Entry?) -> Bool {
  entry is some(it) and it.exported.units + it.scrapped.units + it.paid.units <= arrived.units
}

// ## Rule 2: an entry isn't used before its date

// A batch that was built before `day` draws on the entry.
pub spec fn draws_before(declaration: Declaration, day: Date, id: EntryId) -> Bool {
  any batch in declaration.worksheet.batches {
    batch.id.built < day and any line in batch.lines {
      any draw in line.allocation.draws { draw.entry == id }
    }
  }
}

// No sealed build from before `day` draws on the entry, and no unreversed clearance from before it
// names it.
pub spec fn is_unused_before(state: State, day: Date, id: EntryId) -> Bool {
  is_undrawn = every shipment: ShipmentId {
    if state.declarations.row(shipment) is some(it) { not draws_before(it, day, id) }
  }

  is_undrawn and every document: DocumentId {
    if state.clearances.row(document) is some(it)
        and it.reversal is none
        and it.quantities.has(id) {
      day <= it.date
    }
  }
}

// ## Rule 3: every shortage is explained

pub spec fn is_explained(worksheet: Worksheet) -> Bool {
  every batch in worksheet.batches {
    every line in batch.lines {
      line.allocation.short == 0
        or (line.explanation is some(given) and given.quantity == line.allocation.short)
    }
  }
}

// A line has an explanation just if a clerk gave one for its batch, its part and its shortage.
pub spec fn has_clerks_explanations(worksheet: Worksheet, state: State) -> Bool {
  every matched in worksheet.batches {
    state.batches.row((worksheet.shipment, matched.id)) is some(batch)
      and every line in matched.lines {
        given = batch.explanations.get(line.allocation.need.part)
        if given?.quantity == some(line.allocation.short) {
          line.explanation == given
        } else {
          line.explanation is none
        }
      }
  }
}

// ## Rule 4: nothing is left out

// The worksheet has each of the shipment's batches once, earliest build first, and no others.
pub spec fn is_complete(worksheet: Worksheet, state: State) -> Bool {
  (shipment, batches) = (worksheet.shipment, worksheet.batches)
  has_every_batch = every id: BatchId {
    if state.batches.row((shipment, id)) is not none { batches.any(matched => matched.id == id) }
  }

  is_in_order = every j in 0..batches.size {
    every i in 0..j {
      (earlier, later) = (batches[i].id, batches[j].id)
      (earlier.built, earlier.product) < (later.built, later.product)
    }
  }

  are_expanded = every matched in batches {
    state.batches.row((shipment, matched.id)) is some(batch)
      and expands(matched, batch, state.recipes)
  }

  state.shipments.row(shipment)?.export_date == some(worksheet.export_date)
    and has_every_batch
    and is_in_order
    and are_expanded
}

// The shipment has batches, and each had a recipe by its build day.
pub spec fn can_be_expanded(state: State, shipment: ShipmentId) -> Bool {
  has_a_batch = any id: BatchId { state.batches.row((shipment, id)) is not none }
  have_recipes = every id: BatchId {
    if state.batches.row((shipment, id)) is not none { has_recipe(state.recipes, id) }
  }

  state.shipments.row(shipment) is not none and has_a_batch and have_recipes
}

pub spec fn has_recipe(recipes: Recipes, batch: BatchId) -> Bool {
  any since: Date {
    since <= batch.built and recipes.row((batch.product, since)) is not none
  }
}

// The batch is expanded by the recipe of its own build day.
pub spec fn expands(matched: MatchedBatch, batch: Batch, recipes: Recipes) -> Bool {
  matched.units == batch.units
    and is_in_force(recipes, matched.id.product, matched.recipe_date, matched.id.built)
    and recipes.row((matched.id.product, matched.recipe_date)) is some(recipe)
    and are_needs_of(matched.lines.map(line => line.allocation.need), matched.id, batch, recipe)
}

// The product has a recipe from `since`, and no later one had taken effect by `day`.
spec fn is_in_force(recipes: Recipes, product: Product, since: Date, day: Date) -> Bool {
  since <= day and recipes.row((product, since)) is not none and every later: Date {
    if since < later <= day { recipes.row((product, later)) is none }
  }
}

// Each part that's in the recipe or was scrapped has exactly one need, for just those quantities.
pub spec fn are_needs_of(needs: [Need], id: BatchId, batch: Batch, recipe: Recipe) -> Bool {
  has_each_part = every part: Part {
    needs.any(need => need.part == part) == (recipe.parts.has(part) or batch.scrap.has(part))
  }

  has_none_twice = every j in 0..needs.size {
    every i in 0..j { needs[i].part != needs[j].part }
  }

  has_each_part and has_none_twice and every need in needs {
    need.batch == id
      and need.used.units == (recipe.parts.get(need.part) else 0).units * batch.units
      and need.scrap == (batch.scrap.get(need.part) else 0)
  }
}

// ## Rules 2 and 5: the oldest eligible entries go first

// All of the batches' allocations, in the order that they're made.
pub spec fn allocations_of(batches: [MatchedBatch]) -> [Allocation] {
  batches.flat_map(batch => batch.lines.map(line => line.allocation))
}

// Each need draws on what the earlier ones have left of the stored entries.
pub spec fn are_drawn_in_turn(
  allocations: [Allocation],
  entries: Entries,
  export_date: Date,
) -> Bool {
  every i in 0..allocations.size {
    is_drawn_oldest_first(allocations[i], allocations[..i + 1], entries, export_date)
  }
}

// `so_far` ends with this allocation.
pub spec fn is_drawn_oldest_first(
  allocation: Allocation,
  so_far: [Allocation],
  entries: Entries,
  export_date: Date,
) -> Bool {
  are_eligible = every draw in allocation.draws {
    entries.row(draw.entry) is some(entry)
      and may_supply(entry, allocation.need, export_date)
      and draw.entry_date == entry.date
  }

  // An eligible entry is passed over, for a newer one or for a shortage, only if it's used up.
  are_eligible and every id: EntryId {
    if entries.row(id) is some(entry)
        and may_supply(entry, allocation.need, export_date)
        and (allocation.short > 0
          or allocation.draws.any(draw => (entry.date, id) < (draw.entry_date, draw.entry))) {
      exported_from(so_far, id) + scrapped_from(so_far, id) == open_in(entry)
    }
  }
}

// No entry gives more than it has open.
pub spec fn fit(allocations: [Allocation], entries: Entries) -> Bool {
  every id: EntryId {
    exported_from(allocations, id) + scrapped_from(allocations, id)
      <= if entries.row(id) is some(entry) { open_in(entry) } else { 0 }
  }
}

// What's open in an entry, in millionths.
pub spec fn open_in(entry: Entry) -> Int { entry.remaining.units - entry.paid.units }

// What the allocations take from one entry, in millionths.
pub spec fn exported_from(allocations: [Allocation], id: EntryId) -> Int {
  allocations.sum(allocation => exported_by(allocation.draws, id))
}

pub spec fn scrapped_from(allocations: [Allocation], id: EntryId) -> Int {
  allocations.sum(allocation => scrapped_by(allocation.draws, id))
}

// ## Rule 6: entries are charged just what is declared and cleared

// The change adds a right declaration for this shipment, which had none, and charges its draws.
pub spec fn seals(before: State, after: State, id: ShipmentId) -> Bool {
  before.declarations.row(id) is none
    and identical(after.clearances, before.clearances)
    and after.declarations.differs_only_at(before.declarations, id)
    and after.declarations.row(id) is some(declaration)
    and declaration.worksheet.shipment == id
    and is_complete(declaration.worksheet, before)
    and has_clerks_explanations(declaration.worksheet, before)
    and are_drawn_in_turn(
      allocations_of(declaration.worksheet.batches),
      before.entries,
      declaration.worksheet.export_date,
    )
    and are_charged(before, after, allocations_of(declaration.worksheet.batches))
}

// Every entry is charged what the allocations take from it, and none is added or removed.
pub spec fn are_charged(before: State, after: State, allocations: [Allocation]) -> Bool {
  every id: EntryId {
    (exported, scrapped) = (exported_from(allocations, id), scrapped_from(allocations, id))
    if before.entries.row(id) is some(was) {
      after.entries.row(id) is some(now) and now.is_charged_version_of(was, exported, scrapped)
    } else {
      after.entries.row(id) is none and exported == 0 and scrapped == 0
    }
  }
}

// The change leaves the declarations and the clearances alone, and so charges and refunds nothing.
pub spec fn charges_nothing(before: State, after: State) -> Bool {
  keeps_records = identical(after.declarations, before.declarations)
    and identical(after.clearances, before.clearances)

  keeps_records and every id: EntryId {
    (was, now) = (before.entries.row(id), after.entries.row(id))
    (now?.exported else 0) == (was?.exported else 0)
      and (now?.scrapped else 0) == (was?.scrapped else 0)
      and (now?.paid else 0) == (was?.paid else 0)
  }
}

// ## Rules 6 and 8: a clearance takes what it says, and a reversal gives that back

// The change adds a clearance under a new name, and takes each of its lines from what's open.
pub spec fn clears(before: State, after: State, document: DocumentId) -> Bool {
  before.clearances.row(document) is none
    and identical(after.declarations, before.declarations)
    and after.clearances.differs_only_at(before.clearances, document)
    and after.clearances.row(document) is some(clearance)
    and clearance.reversal is none
    and can_be_cleared(before.entries, clearance)
    and differ_by(before.entries, after.entries, clearance)
}

// The change reverses a clearance that stood, and otherwise leaves its record alone.
pub spec fn reverses(before: State, after: State, document: DocumentId) -> Bool {
  before.clearances.row(document) is some(was)
    and was.reversal is none
    and identical(after.declarations, before.declarations)
    and after.clearances.differs_only_at(before.clearances, document)
    and after.clearances.row(document) is some(now)
    and now.reversal is not none
    and identical(now, Clearance { ..was, reversal: now.reversal })
    and differ_by(after.entries, before.entries, was)
}

// Each line names an entry that had arrived by the document's date, and has that much open.
pub spec fn can_be_cleared(entries: Entries, clearance: Clearance) -> Bool {
  every id, quantity in clearance.quantities {
    entries.row(id) is some(entry)
      and entry.date <= clearance.date
      and quantity.units <= open_in(entry)
  }
}

// `cleared` is `uncleared` with the clearance's lines counted, and has no other difference.
pub spec fn differ_by(uncleared: Entries, cleared: Entries, clearance: Clearance) -> Bool {
  every id: EntryId {
    if clearance.quantities.get(id) is some(quantity) {
      is_cleared(uncleared.row(id), cleared.row(id), clearance.kind, quantity.units)
    } else {
      cleared.row(id) == uncleared.row(id)
    }
  }
}

pub spec fn is_cleared(uncleared: Entry?, cleared: Entry?, kind: Kind, units: Int) -> Bool {
  uncleared is some(was)
    and cleared is some(now)
    and (now.id, now.part, now.date, now.deadline, now.arrived)
      == (was.id, was.part, was.date, was.deadline, was.arrived)
    and now.exported.units == was.exported.units + as_exported(kind, units)
    and now.scrapped.units == was.scrapped.units + as_scrapped(kind, units)
    and now.paid.units == was.paid.units + as_paid(kind, units)
}

spec fn as_exported(kind: Kind, units: Int) -> Int {
  if kind is :returned | :transferred { units } else { 0 }
}

spec fn as_scrapped(kind: Kind, units: Int) -> Int {
  if kind is :destroyed { units } else { 0 }
}

spec fn as_paid(kind: Kind, units: Int) -> Int {
  if kind is :duty_paid { units } else { 0 }
}

// What a clearance takes from one entry, in millionths. A reversed one takes nothing.
spec fn taken_by(clearance: Clearance, id: EntryId) -> Int {
  if clearance.reversal is none { (clearance.quantities.get(id) else 0).units } else { 0 }
}

// ## Rule 7: a clerk seals only what they reviewed

// The signer's code gives the whole SHA-256 of the rows. Clerks choose some of that text, so with
// only a part of the digest, they could search for two sets of figures that share a code. That the
// rows show every figure is only tested.
pub spec fn was_reviewed(declaration: Declaration, clerk: Str, code: Str) -> Bool {
  rows = replies.worksheet_rows(declaration.worksheet)
  declaration.sealed_by == clerk
    and codec.from_hex(code) is some(digest)
    and digest[..] == sha256.sha256(rows.join("\n"))[..]
}

// ## Rule 10: an amendment changes one entry's quantity and dates, and nothing else

// The entry has the amendment's values, and keeps its name, its part and all that was taken.
pub spec fn amends(before: State, after: State, id: EntryId, amendment: Amendment) -> Bool {
  edits_only(before, after, id)
    and before.entries.row(id) is some(was)
    and after.entries.row(id) is some(now)
    and (now.arrived, now.date, now.deadline)
      == (amendment.arrived, amendment.date, amendment.deadline)
    and (now.id, now.part, now.exported, now.scrapped, now.paid)
      == (was.id, was.part, was.exported, was.scrapped, was.paid)
}

// No other entry differs, and nor does any other table.
pub spec fn edits_only(before: State, after: State, id: EntryId) -> Bool {
  identical(after, State { ..before, entries: after.entries })
    and after.entries.differs_only_at(before.entries, id)
}

// No entry's quantity or dates are edited.
pub spec fn amends_nothing(before: State, after: State) -> Bool {
  every id: EntryId {
    if before.entries.row(id) is some(was) and after.entries.row(id) is some(now) {
      (now.arrived, now.date, now.deadline) == (was.arrived, was.date, was.deadline)
    }
  }
}

// ## What's true of a new server, and stays true after every change

// Each entry's figures are the sums of all that the declarations have ever drawn on it, and all
// that the unreversed clearances take.
pub spec fn books_agree(state: State) -> Bool {
  every id: EntryId {
    entry = state.entries.row(id)
    exported = state.declarations.sum(it => exported_from(allocations_of(it.worksheet.batches), id))
      + state.clearances.sum(it => as_exported(it.kind, taken_by(it, id)))
    scrapped = state.declarations.sum(it => scrapped_from(allocations_of(it.worksheet.batches), id))
      + state.clearances.sum(it => as_scrapped(it.kind, taken_by(it, id)))
    paid = state.clearances.sum(it => as_paid(it.kind, taken_by(it, id)))

    (entry?.exported else 0).units == exported
      and (entry?.scrapped else 0).units == scrapped
      and (entry?.paid else 0).units == paid
  }
}

// Each entry is stored under its own name, which is how a draw refers to it.
pub spec fn names_agree(state: State) -> Bool {
  every id: EntryId {
    if state.entries.row(id) is some(entry) { entry.id == id }
  }
}

// A shipment is sealed just if it has a declaration, which can't have an unexplained shortage.
pub spec fn stages_agree(state: State) -> Bool {
  every id: ShipmentId {
    (state.shipments.row(id)?.stage == some(:sealed)) == (state.declarations.row(id) is not none)
  }
}

pub proof fn new_state_agrees() {
  claim books_agree(State {}) and names_agree(State {}) and stages_agree(State {})
}

// Every change is of one of these four kinds, and each keeps the books in agreement. Taking them
// one at a time keeps the proof short, so that an unrelated edit doesn't lose it.
pub proof fn changes_keep_books(before: State, after: State) {
  claim if books_agree(before) and charges_nothing(before, after) { books_agree(after) }
  claim every id: ShipmentId {
    if books_agree(before) and seals(before, after, id) { books_agree(after) }
  }

  claim every document: DocumentId {
    if books_agree(before) and clears(before, after, document) { books_agree(after) }
  }

  claim every document: DocumentId {
    if books_agree(before) and reverses(before, after, document) { books_agree(after) }
  }
}
