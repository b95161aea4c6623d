// A cursor is the last word of a MORE request. It has a position in one list, and a checksum of the
// two. The store takes a position that it doesn't know for the first page, and a miscopied one may
// skip rows, so the checksum is what tells a real cursor from any other word. It's no secret, and
// doesn't depend on the stored rows, so a cursor outlasts a restart and the row that it follows.
import codec
import sha256
import time { Date }
import ./values { EntryId, Part }

const checksum_size = 4  // in bytes

pub type Listing =
  | entries
  | stock(Part)
  | deadlines(Date)
  | shipments
  | clearances
  | ledger(EntryId)

// The request for the list's first page.
fn Listing.request(self) -> Text {
  match self {
    :entries => "ENTRIES"
    :stock(part) => "STOCK {part}"
    :deadlines(day) => "DEADLINES {day}"
    :shipments => "SHIPMENTS"
    :clearances => "CLEARANCES"
    :ledger(id) => "LEDGER {id}"
  }
}

// The row with the request for the page after `position`.
pub fn Listing.more_row(self, position: Str) -> Text {
  "MORE {@request()} {position}.{@checksum(position)}"
}

// Returns none unless the word is one of this list's cursors.
pub fn Listing.position_in(self, word: Str) -> Text? {
  (position, checksum) = word.cut_last('.')
  if position.is_empty() or (try checksum) != @checksum(position) { return none }
  position
}

fn Listing.checksum(self, position: Str) -> Text {
  codec.hex(sha256.sha256("{@request()} {position}")[..checksum_size])
}
