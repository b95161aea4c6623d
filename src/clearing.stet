// The commands that record and reverse clearances.
import ./clearances { Clearance, Reversal }
import ./entries { Entry }
import ./guarantees { can_be_cleared, clears, is_cleared, reverses }
import ./rejection { Rejection }
import ./replies { Reply }
import ./state { State }
import ./values { DocumentId, EntryId }

// The first bad line decides how the clearance is refused.
pub fn clear(edit state: State, document: DocumentId, clearance: Clearance) -> Reply {
  spec before = old state

  proved require clearance.reversal is none
  claim succeeds
    == (before.clearances.row(document) is none and can_be_cleared(before.entries, clearance))
  claim if succeeds {
    clears(before, state, document) and identical(state.clearances.row(document), some(clearance))
  }

  if state.clearances.has(document) {
    fail Rejection(:exists, "clearance {document} already exists")
  }

  for id, quantity in clearance.quantities {
    invariant identical(state, State { ..before, entries: state.entries })
    invariant every other: EntryId {
      (was, now) = (before.entries.row(other), state.entries.row(other))
      if clearance.quantities.get(other) is some(taken) and not _rest.has(other) {
        is_cleared(was, now, clearance.kind, taken.units)
          and was is some(entry)
          and entry.date <= clearance.date
          and taken <= entry.open()
      } else {
        now == was
      }
    }

    var entry = state.entry(id)
    if clearance.date < entry.date {
      fail Rejection(:dates, "{document} is dated before entry {id}, of {entry.date}")
    }

    if quantity > entry.open() {
      fail Rejection(:excess, "entry {id} has only {replies.amount(entry.open())} open")
    }

    entry.clear(clearance.kind, quantity)
    state.entries.put(id, entry)
  }

  state.clearances.insert(document, clearance)
  reply_for(state, document, clearance)
}

// The reply to CLEAR, which CLEARANCE repeats.
pub fn reply_for(state: State, document: DocumentId, clearance: Clearance) -> Reply {
  var rows: List<Text> = [replies.clearance_row(document, clearance)]
  for id, quantity in clearance.quantities {
    rows.push(replies.clearance_line_row(cleared_entry(state, id), quantity, clearance.date))
  }

  reversal = clearance.reversal else return Reply { rows, summary: "cleared" }
  rows.push(replies.reversal_row(reversal))
  Reply { rows, summary: "reversed" }
}

pub fn reverse_clearance(edit state: State, document: DocumentId, reversal: Reversal) -> Reply {
  spec before = old state

  claim succeeds == (before.clearances.row(document) is some(was) and was.reversal is none)
  claim if succeeds {
    reverses(before, state, document) and state.clearances.row(document)?.reversal == some(reversal)
  }

  clearance = state.clearance(document)
  if clearance.reversal is not none { fail Rejection(:stage, "{document} is already reversed") }

  for id, quantity in clearance.quantities {
    invariant every other: EntryId {
      (was, now) = (before.entries.row(other), state.entries.row(other))
      if clearance.quantities.get(other) is some(taken) and not _rest.has(other) {
        is_cleared(now, was, clearance.kind, taken.units)
      } else {
        now == was
      }
    }

    var entry = cleared_entry(state, id)
    entry.restore(clearance.kind, quantity)
    state.entries.put(id, entry)
  }

  state.clearances.put(document, Clearance { ..clearance, reversal })
  Reply("reversed")
}

fn cleared_entry(state: State, id: EntryId) -> Entry {
  state.entries.get(id) else panic("an entry that a clearance names can't be voided")
}
