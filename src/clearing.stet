// The commands that record and reverse clearances.
import ./clearances { Clearance, Reversal }
import ./rejection { Rejection }
import ./replies { Reply }
import ./state { State }
import ./values { DocumentId }

// The first bad line decides how the clearance is refused.
pub fn clear(edit state: State, document: DocumentId, clearance: Clearance) -> Reply {
  if state.clearances.has(document) {
    fail Rejection(:exists, "clearance {document} already exists")
  }

  for id, quantity in clearance.quantities {
    var entry = state.entry(id)
    if clearance.date < entry.date {
      fail Rejection(:dates, "{document} is dated before entry {id}, of {entry.date}")
    }

    if quantity > entry.open() {
      fail Rejection(:excess, "entry {id} has only {replies.amount(entry.open())} open")
    }

    entry.clear(clearance.kind, quantity)
    state.entries.put(id, entry)
  }

  state.clearances.insert(document, clearance)
  replies.clearance_reply(document, clearance, state.entries)
}

pub fn reverse_clearance(edit state: State, document: DocumentId, reversal: Reversal) -> Reply {
  clearance = state.clearance(document)
  if clearance.reversal is not none { fail Rejection(:stage, "{document} is already reversed") }

  for id, quantity in clearance.quantities {
    var entry = state.entries.get(id) else panic("an entry that a clearance names can't be voided")
    entry.restore(clearance.kind, quantity)
    state.entries.put(id, entry)
  }

  state.clearances.put(document, Clearance { ..clearance, reversal })
  Reply("reversed")
}
