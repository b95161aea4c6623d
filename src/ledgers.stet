// An entry's ledger, which merges what the declarations and the clearances say of it. Both come
// from indexes, so no copy has to be kept in step, and older declarations are found too.
import server/store { Page }
import ./cursors { Cursor, LedgerPlace }
import ./entries { Entry }
import ./replies
import ./state { State }
import ./values { EntryId }

data Row { place: LedgerPlace, text: Text }

// Returns the entry's own row, and then up to `size` rows from after the cursor. They go by date,
// then declarations first, then by name.
pub fn page(state: State, id: EntryId, cursor: Cursor?, size: Int) -> Page<Text> {
  entry = state.entry(id)
  after = cursors.ledger_place(cursor)

  // The extra row shows whether there's another page. Both lists are in order and the sort is
  // stable, so it only has to go by date.
  var found = declared(state, entry, after, size + 1) + cleared(state, entry, after, size + 1)
  found.sort_by(row => row.place.date)

  var rows: List<Text> = [replies.entry_row(entry)]
  for row in found.first_items(size) { rows.push(row.text) }
  Page {
    items: rows,
    next: if found.size > size { found[size - 1].place.position() } else { none },
  }
}

fn declared(state: State, entry: Entry, after: LedgerPlace?, limit: Int) -> List<Row> {
  all = state.declarations.all_by(it => it.by_entry).under(entry.id)
  later = match after {
    none => all
    some(LedgerPlace { date, source: :declaration(shipment) }) =>
      all.after((entry.id, date, shipment))
    some(LedgerPlace { date, source: :clearance(_) }) => all.after((entry.id, date))
  }

  later.limit(limit).map(found => {
    (_, date, shipment) = found.walk_key()
    (exported, scrapped) = found.read(declaration => declaration.taken_from(entry.id))
    if exported + scrapped == 0 { panic("the index gives declarations that draw on the entry") }
    text = replies.declared_row(shipment, date, exported, scrapped, entry)
    Row { place: LedgerPlace { date, source: :declaration(shipment) }, text }
  })
}

fn cleared(state: State, entry: Entry, after: LedgerPlace?, limit: Int) -> List<Row> {
  all = state.clearances.all_by(it => it.by_entry).under(entry.id)
  later = match after {
    none => all
    some(LedgerPlace { date, source: :declaration(_) }) => all.from((entry.id, date))
    some(LedgerPlace { date, source: :clearance(document) }) =>
      all.after((entry.id, date, document))
  }

  later.limit(limit).map(found => {
    (_, date, document) = found.walk_key()
    text = found.read(clearance => replies.cleared_row(document, clearance, entry))
    Row { place: LedgerPlace { date, source: :clearance(document) }, text }
  })
}
