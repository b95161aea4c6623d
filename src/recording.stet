// The commands that record and correct entries and recipes, which shipments are matched against.
import time { Date }
import ./entries { Amendment, NewEntry }
import ./guarantees { amends, covers, is_unused_before }
import ./recipes { Recipe }
import ./rejection { Rejection }
import ./replies { Reply }
import ./state { State }
import ./values { EntryId, Product }

pub fn add_entry(edit state: State, entry: NewEntry) -> Reply {
  if state.entries.has(entry.id) { fail Rejection(:exists, "entry {entry.id} already exists") }
  state.entries.insert(entry.id, entry)
  Reply("imported")
}

pub fn void_entry(edit state: State, id: EntryId) -> Reply {
  entry = state.entry(id)
  if state.clearance_naming(id) is some(document) {
    fail Rejection(:drawn, "clearance {document} names {id}")
  }

  // No clearance names the entry, so only a declaration can have taken anything from it.
  if entry.taken() > 0 { fail Rejection(:drawn, "a declaration draws on {id}") }
  state.entries.remove(id)
  Reply("voided")
}

// Declarations and clearances stay as they are, so the new values have to fit them.
pub fn amend_entry(edit state: State, id: EntryId, amendment: Amendment) -> Reply {
  spec before = old state

  claim if succeeds {
    amends(before, state, id, amendment) and covers(amendment.arrived, before.entries.row(id))
  }

  // **Nothing else is refused.** That a date which is too late is refused relies on the indexes on
  // disk, which a proof can't see into, so the store's rules check that on every change.
  claim if covers(amendment.arrived, before.entries.row(id))
      and is_unused_before(before, amendment.date, id) {
    succeeds
  }

  // **A repeat does no harm.** An entry's own values are accepted, and leave it as it was.
  claim if before.entries.row(id) is some(was)
      and (was.arrived, was.date, was.deadline)
        == (amendment.arrived, amendment.date, amendment.deadline) {
    succeeds and state.entries.row(id) == some(was)
  }

  var entry = state.entry(id)
  if amendment.arrived < entry.taken() {
    fail Rejection(
      :excess,
      "entry {id} already has {replies.amount(entry.taken())} exported, scrapped or paid",
    )
  }

  // Only a later date can come after a record, and the declarations are slow to read.
  if amendment.date > entry.date {
    check_clearances(state, id, amendment.date)
    check_declarations(state, id, amendment.date)
  }

  entry.amend(amendment)
  state.entries.put(id, entry)
  Reply { rows: [replies.entry_row(entry)], summary: "amended" }
}

// A reversed clearance takes nothing, so it says nothing of when the parts arrived.
fn check_clearances(state: State, id: EntryId, date: Date) {
  claim if is_unused_before(state, date, id) { succeeds }

  for found in state.clearances.all_by(it => it.by_entry).under(id) {
    clearance = found.value()
    if not clearance.quantities.has(id) { panic("the index gives clearances that name the entry") }
    if clearance.date >= date { return }  // They come in date order.
    if clearance.reversal is none {
      fail Rejection(:dates, "clearance {found.key()}, of {clearance.date}, names {id}")
    }
  }
}

fn check_declarations(state: State, id: EntryId, date: Date) {
  claim if is_unused_before(state, date, id) { succeeds }

  for found in state.declarations.all_by(it => it.by_entry).under(id) {
    if found.read(declaration => declaration.build_before(date, id)) is some(built) {
      fail Rejection(:dates, "{found.key()} draws on {id} for a batch built on {built}")
    }
  }
}

pub fn set_recipe(edit state: State, product: Product, since: Date, recipe: Recipe) -> Reply {
  is_correction = state.recipes.has((product, since))
  state.recipes.put((product, since), recipe)
  Reply(if is_correction { "replaced" } else { "added" })
}
