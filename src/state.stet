// The stored tables, and the rules that every change to them has to follow.
import time { Date }
import server/saved_state
import server/store
import ./audit
import ./clearances { Clearance }
import ./declarations { Declaration }
import ./entries { Entry }
import ./guarantees {
  amends_nothing, books_agree, charges_nothing, clears, edits_only, names_agree, reverses, seals,
  stages_agree,
}
import ./recipes { Recipes }
import ./rejection { Rejection }
import ./shipments { Action, Batch, BatchId, Shipment }
import ./stock
import ./values { DocumentId, EntryId, Part, ShipmentId }

// These have only the entries with something open, so they stay small as the years go by.
pub data EntryIndexes {
  open_by_age: store.Index<(Part, Date, EntryId)>,
  open_by_deadline: store.Index<Date>,
}

pub EntryIndexes is store.Indexes<EntryId, Entry> {
  fn add_keys(edit self, id: EntryId, entry: Entry) {
    if entry.open() == 0 { return }
    @open_by_age.add((entry.part, entry.date, id))
    @open_by_deadline.add(entry.deadline)
  }
}

pub type Entries = store.Table<EntryId, Entry, store.InMemory, EntryIndexes>

// This and the index of clearances give an entry's ledger.
pub data DeclarationIndexes { by_entry: store.Index<(EntryId, Date, ShipmentId)> }

pub DeclarationIndexes is store.Indexes<ShipmentId, Declaration> {
  fn add_keys(edit self, id: ShipmentId, declaration: Declaration) {
    export_date = declaration.worksheet.export_date
    for entry, _ in declaration.totals() { @by_entry.add((entry, export_date, id)) }
  }
}

pub data ClearanceIndexes { by_entry: store.Index<(EntryId, Date, DocumentId)> }

pub ClearanceIndexes is store.Indexes<DocumentId, Clearance> {
  fn add_keys(edit self, document: DocumentId, clearance: Clearance) {
    for entry, _ in clearance.quantities { @by_entry.add((entry, clearance.date, document)) }
  }
}

pub type State {
  pub entries: store.Table<EntryId, Entry, store.InMemory, EntryIndexes> = store.Table(),
  pub recipes: Recipes = store.Table(),
  pub shipments: store.Table<ShipmentId, Shipment> = store.Table(),
  pub batches: store.Table<(ShipmentId, BatchId), Batch> = store.Table(),

  // These are large, are kept for good and are seldom read.
  pub declarations: store.Table<ShipmentId, Declaration, store.OnDisk, DeclarationIndexes> =
    store.Table(),
  pub clearances: store.Table<DocumentId, Clearance, store.OnDisk, ClearanceIndexes> =
    store.Table(),
}

pub State is store.Tables

pub const database = saved_state.Database<State>.new()

pub State is saved_state.Stored {
  // This runs after every change, and nothing is saved if a rule is broken.
  fn rules(before: State, after: State, edit tx: saved_state.Tx) {
    kept_sealed = tx.keeps_rule(
      "a sealed shipment never changes",
      audit.sealed_shipments_are_fixed(before, after),
    )
    proved require kept_sealed

    kept_parts =
      tx.keeps_rule("an entry's part never changes", audit.parts_are_fixed(before, after))
    proved require kept_parts

    tx.guard_rule("entries are charged just what is declared", audit.charges_match(before, after))
    tx.guard_rule("draws are on eligible entries", audit.draws_are_eligible(before, after))
    tx.guard_rule("no entry is dated after its use", audit.dates_stay_in_order(before, after))
    tx.guard_rule("a clearance's record stays", audit.clearances_are_kept(before, after))
    tx.guard_rule("a cleared entry stays", audit.cleared_entries_are_kept(before, after))

    // These never run. They're proved of every change, including any that's added later.
    if not tx.skips_proof {
      proved require charges_nothing(before, after)
        or any id: ShipmentId { seals(before, after, id) }
        or any document: DocumentId {
          clears(before, after, document) or reverses(before, after, document)
        }

      proved require amends_nothing(before, after)
        or any id: EntryId { edits_only(before, after, id) }

      proved require if books_agree(before) { books_agree(after) }
      proved require if names_agree(before) { names_agree(after) }
      proved require if stages_agree(before) { stages_agree(after) }
    }
  }
}

pub fn State.entry(self, id: EntryId) -> Entry {
  @entries.get(id) else fail Rejection(:missing, "there is no entry {id}")
}

// A part's entries that have something open, by date and then by name.
pub fn open_entries(entries: Entries, part: Part) -> List<Entry> {
  claim every entry in result {
    entries.row(entry.id) == some(entry) and entry.part == part and entry.open() > 0
  }

  claim every id: EntryId {
    if entries.row(id) is some(entry) and entry.part == part and entry.open() > 0 {
      entry.id == id and result.has(entry)
    }
  }

  claim stock.are_distinct(result)

  var open = List<Entry>()
  rows = entries.all_by(it => it.open_by_age).under(part).to_list()
  prove every (id, entry) in rows { entries.row(id) == some(entry) }
  prove every (_, entry) in rows { entry.open() > 0 }
  prove every (_, entry) in rows { entry.part == part }
  for at, (id, entry) in rows {
    invariant open == rows[..at].map(row => row.1)
    invariant every i in 0..at { rows[i].1.id == rows[i].0 }
    invariant every j in 0..at {
      every i in 0..j { (open[i].date, open[i].id) < (open[j].date, open[j].id) }
    }

    // The claims rely on these. The first is `names_agree`, and the second is the store's job.
    if entry.id != id { panic("an entry is stored under its own name") }
    if open.last() is some(last) and not last.is_older_than(entry) {
      panic("the index has each entry once, in order")
    }

    open.push(entry)
  }

  open
}

pub fn State.clearance(self, document: DocumentId) -> Clearance {
  @clearances.get(document) else fail Rejection(:missing, "there is no clearance {document}")
}

// The earliest clearance that names the entry, reversed or not, if any does.
pub fn State.clearance_naming(self, id: EntryId) -> DocumentId? {
  @clearances.all_by(it => it.by_entry).under(id).limit(1).keys().first()
}

pub fn State.shipment(self, id: ShipmentId) -> Shipment {
  @shipments.get(id) else fail Rejection(:missing, "there is no shipment {id}")
}

// Fails unless the shipment's stage allows the action.
pub fn State.shipment_for(self, action: Action, id: ShipmentId) -> Shipment {
  shipment = @shipment(id)
  if not shipments.allows(shipment.stage, action) {
    fail Rejection(:stage, "{id} is {shipment.stage.name}: {shipment.stage.advice}")
  }

  shipment
}

pub fn State.batch(self, id: ShipmentId, batch: BatchId) -> Batch {
  @batches.get((id, batch))
    else fail Rejection(:missing, "{id} has no {batch.product} built on {batch.built}")
}

// They're in the order that they were built, and by product within a day.
pub fn State.batches_of(self, id: ShipmentId) -> List<(BatchId, Batch)> {
  claim every (batch_id, batch) in result { identical(@batches.row((id, batch_id)), some(batch)) }
  claim every batch_id: BatchId {
    if @batches.row((id, batch_id)) is not none {
      any listed in result { listed.0 == batch_id }
    }
  }

  claim every j in 0..result.size {
    every i in 0..j { result[i].0 < result[j].0 }
  }

  @batches.all().under(id).to_list().map(((key, batch)) => (key.1, batch))
}

pub fn State.remove_batches(edit self, id: ShipmentId) {
  for key in @batches.all().under(id).keys() { @batches.remove(key) }
}
