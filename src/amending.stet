// The command that corrects a mistyped entry.
import time { Date }
import ./entries { Amendment }
import ./rejection { Rejection }
import ./replies { Reply }
import ./state { State }
import ./values { EntryId }

// Declarations and clearances stay as they are, so the new values have to fit them.
pub fn amend(edit state: State, id: EntryId, amendment: Amendment) -> Reply {
  var entry = state.entry(id)
  if amendment.arrived < entry.taken() {
    fail Rejection(
      :excess,
      "entry {id} already has {replies.amount(entry.taken())} exported, scrapped or paid",
    )
  }

  // Only a later date can come after a record, and the declarations are slow to read.
  if amendment.date > entry.date {
    check_clearances(state, id, amendment.date)
    check_declarations(state, id, amendment.date)
  }

  entry.amend(amendment)
  state.entries.put(id, entry)
  Reply { rows: [replies.entry_row(entry)], summary: "amended" }
}

// A reversed clearance counts too, since its record still names the entry.
fn check_clearances(state: State, id: EntryId, date: Date) {
  document = state.clearance_naming(id) else return
  earliest = state.clearance(document)
  if earliest.date < date {
    fail Rejection(:dates, "clearance {document}, of {earliest.date}, names {id}")
  }
}

fn check_declarations(state: State, id: EntryId, date: Date) {
  for found in state.declarations.all_by(it => it.by_entry).under(id) {
    if found.read(declaration => declaration.build_before(date, id)) is some(built) {
      fail Rejection(:dates, "{found.key()} draws on {id} for a batch built on {built}")
    }
  }
}
