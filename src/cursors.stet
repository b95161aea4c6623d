// A cursor is the last word of a MORE request, and only this module writes, reads or refuses one.
//
// It has a position in one list, and a checksum of that and the list's request, such as
// "STOCK BOLT". The store takes a position that it doesn't know for the first page, and a miscopied
// one may skip rows, so the checksum is what tells a real cursor from any other word. It's no
// secret, and doesn't depend on the stored rows, so a cursor outlasts a restart and the row that it
// follows.
import codec
import sha256
import time { Date }
import ./rejection { Rejection }
import ./values { DocumentId, ShipmentId }

const checksum_size = 4  // in bytes

pub type Cursor { position: Text }

// Returns the request for the page after `position`.
pub fn request_after(list_request: Str, position: Str) -> Text {
  "{list_request} {position}.{checksum_of(list_request, position)}"
}

// Fails unless the word is one of that list's cursors.
pub fn parse(list_request: Str, word: Str) -> Cursor {
  (position, checksum) = word.cut_last('.')
  if position.is_empty() or checksum != checksum_of(list_request, position) { fail refusal() }
  Cursor { position }
}

fn checksum_of(list_request: Str, position: Str) -> Text {
  codec.hex(sha256.sha256("{list_request} {position}")[..checksum_size])
}

fn refusal() -> Rejection {
  Rejection(:syntax, "expected the end of the line, or the cursor from this list's MORE row")
}

// ## Positions in the store's lists

// The store makes its own positions, and takes an empty one for the first page.
pub fn store_position(cursor: Cursor?) -> Text { cursor?.position else "" }

// ## Positions in a ledger

// A ledger merges two of the store's lists, so it needs positions of its own.
pub data LedgerPlace { date: Date, source: Source }

pub type Source = declaration(ShipmentId) | clearance(DocumentId)

pub fn LedgerPlace.position(self) -> Text {
  match @source {
    :declaration(shipment) => "{@date},S,{shipment}"
    :clearance(document) => "{@date},C,{document}"
  }
}

// Returns none for the first page. This fails only if someone has forged the cursor's checksum.
pub fn ledger_place(cursor: Cursor?) -> LedgerPlace? {
  place = parse_place((try cursor).position) else fail refusal()
  place
}

fn parse_place(position: Str) -> LedgerPlace? {
  [date, tag, name] = position.split(',').list() else return none
  source: Source = match tag {
    "S" => :declaration(try ShipmentId.of(name))
    "C" => :clearance(try DocumentId.of(name))
    else => return none
  }

  LedgerPlace { date: try Date.parse(date), source }
}
