// An entry's ledger, which merges what the declarations and the clearances say of it. Both come
// from indexes, so no copy has to be kept in step, and older declarations are found too.
import time { Date }
import ./cursors { Listing }
import ./entries { Entry }
import ./listings { page_size }
import ./replies
import ./state { State }
import ./values { DocumentId, EntryId, ShipmentId }
import ./words { expected_cursor }

type Source = declaration(ShipmentId) | clearance(DocumentId)

// Rows go by date, then declarations first, then by name.
data Place { date: Date, source: Source }

data Row { place: Place, text: Text }

// Returns the entry's own row, and then up to `size` rows from after the position.
pub fn page(state: State, id: EntryId, position: Str, size: Int = page_size) -> List<Text> {
  entry = state.entry(id)
  after = place_at(position)
  if after is none and not position.is_empty() { fail expected_cursor() }

  // The extra row shows whether there's another page. Both lists are in order and the sort is
  // stable, so it only has to go by date.
  var found = declared(state, entry, after, size + 1) + cleared(state, entry, after, size + 1)
  found.sort_by(row => row.place.date)

  var rows: List<Text> = [replies.entry_row(entry)]
  for row in found.first_items(size) { rows.push(row.text) }
  if found.size > size {
    rows.push(Listing.ledger(id).more_row(position_of(found[size - 1].place)))
  }

  rows
}

fn declared(state: State, entry: Entry, after: Place?, limit: Int) -> List<Row> {
  all = state.declarations.all_by(it => it.by_entry).under(entry.id)
  later = match after {
    none => all
    some(Place { date, source: :declaration(shipment) }) => all.after((entry.id, date, shipment))
    some(Place { date, source: :clearance(_) }) => all.after((entry.id, date))
  }

  later.limit(limit).map(found => {
    (_, date, shipment) = found.walk_key()
    text = found.read(declaration => replies.declared_row(declaration, entry))
    Row { place: Place { date, source: :declaration(shipment) }, text }
  })
}

fn cleared(state: State, entry: Entry, after: Place?, limit: Int) -> List<Row> {
  all = state.clearances.all_by(it => it.by_entry).under(entry.id)
  later = match after {
    none => all
    some(Place { date, source: :declaration(_) }) => all.from((entry.id, date))
    some(Place { date, source: :clearance(document) }) => all.after((entry.id, date, document))
  }

  later.limit(limit).map(found => {
    (_, date, document) = found.walk_key()
    text = found.read(clearance => replies.cleared_row(document, clearance, entry))
    Row { place: Place { date, source: :clearance(document) }, text }
  })
}

fn position_of(place: Place) -> Text {
  match place.source {
    :declaration(shipment) => "{place.date},S,{shipment}"
    :clearance(document) => "{place.date},C,{document}"
  }
}

fn place_at(position: Str) -> Place? {
  [date, tag, name] = position.split(',').list() else return none
  source: Source = match tag {
    "S" => :declaration(try ShipmentId.of(name))
    "C" => :clearance(try DocumentId.of(name))
    else => return none
  }

  Place { date: try Date.parse(date), source }
}
