// The stored tables and their indexes.
part change_rules, lookups

import time { Date }
import server/saved_state
import server/store
import ./audit
import ./clearances { Clearance }
import ./declarations { Declaration }
import ./entries { Entry }
import ./guarantees {
  amends_nothing, books_agree, changes_keep_books, charges_nothing, clears, edits_only, names_agree,
  reverses, seals, stages_agree,
}
import ./recipes { Recipes }
import ./rejection { Rejection }
import ./shipments { Action, Batch, BatchId, Shipment }
import ./values { DocumentId, EntryId, Part, ShipmentId }

// These have only the entries with something open, so they stay small as the years go by.
pub data EntryIndexes {
  open_by_age: store.Index<(Part, Date, EntryId)>,
  open_by_deadline: store.Index<Date>,
}

pub EntryIndexes is store.Indexes<EntryId, Entry> {
  fn add_keys(edit self, id: EntryId, entry: Entry) {
    if entry.open() == 0 { return }
    @open_by_age.add((entry.part, entry.date, id))
    @open_by_deadline.add(entry.deadline)
  }
}

pub type Entries = store.Table<EntryId, Entry, store.InMemory, EntryIndexes>

// This and the index of clearances give an entry's ledger.
pub data DeclarationIndexes { by_entry: store.Index<(EntryId, Date, ShipmentId)> }

pub DeclarationIndexes is store.Indexes<ShipmentId, Declaration> {
  fn add_keys(edit self, id: ShipmentId, declaration: Declaration) {
    export_date = declaration.worksheet.export_date
    for entry, _ in declaration.totals() { @by_entry.add((entry, export_date, id)) }
  }
}

pub data ClearanceIndexes { by_entry: store.Index<(EntryId, Date, DocumentId)> }

pub ClearanceIndexes is store.Indexes<DocumentId, Clearance> {
  fn add_keys(edit self, document: DocumentId, clearance: Clearance) {
    for entry, _ in clearance.quantities { @by_entry.add((entry, clearance.date, document)) }
  }
}

pub type State {
  pub entries: store.Table<EntryId, Entry, store.InMemory, EntryIndexes> = store.Table(),
  pub recipes: Recipes = store.Table(),
  pub shipments: store.Table<ShipmentId, Shipment> = store.Table(),
  pub batches: store.Table<(ShipmentId, BatchId), Batch> = store.Table(),

  // These are large, are kept for good and are seldom read.
  pub declarations: store.Table<ShipmentId, Declaration, store.OnDisk, DeclarationIndexes> =
    store.Table(),
  pub clearances: store.Table<DocumentId, Clearance, store.OnDisk, ClearanceIndexes> =
    store.Table(),
}

pub State is store.Tables

pub const database = saved_state.Database<State>.new()

pub fn State.remove_batches(edit self, id: ShipmentId) {
  for key in @batches.all().under(id).keys() { @batches.remove(key) }
}
