// Names and quantities. Each one's range is part of its type, so it's checked where it's read, from
// a request or from the disk.

pub const max_name_size = 40

pub type DocumentId = distinct Text where is_name(Str(it))
pub type EntryId = distinct Text where is_name(Str(it))
pub type Part = distinct Text where is_name(Str(it))
pub type Product = distinct Text where is_name(Str(it))
pub type ShipmentId = distinct Text where is_name(Str(it))

// Names are kept in upper case, so that one entry can't be recorded under two spellings.
fn is_name(text: Str) -> Bool {
  1 <= text.size <= max_name_size
    and text.bytes.all(c => c is 'A'..='Z' | '0'..='9' | '-' | '_' | '.' | '/')
}

// An exact number of a part's own units, such as pieces, meters or kilograms.
pub type Amount = Decimal(6)

pub const max_quantity: Amount = 1_000_000_000_000

pub type Quantity = Amount where 0 <= it <= max_quantity

pub const max_units = 1_000_000_000

pub type Units = Int where 1 <= it <= max_units  // a number of finished products

pub const max_note_size = 200

// A clerk's own words. They can't break a reply's rows, or control the reader's terminal.
pub type Note = Text where is_note(it)

fn is_note(text: Str) -> Bool {
  1 <= text.size <= max_note_size and not text.char_list().any(c => c.is_unsafe_to_print())
}
