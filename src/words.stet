// Reads the arguments of a request, one word at a time.
import time { Date }
import unicode
import ./clearances { Kind }
import ./rejection { Rejection }
import ./shipments { Cause }
import ./values { Amount, DocumentId, EntryId, Note, Part, Product, Quantity, ShipmentId, Units }

pub type Words { rest: Str }

pub fn Words.new(line: Str) -> Words { Words { rest: line.trim() } }

// Returns an empty word at the end of the line.
pub fn Words.next(edit self) -> Text {
  (word, rest) = @rest.cut(' ')
  @rest = (rest else "").trim_start()
  word
}

pub fn Words.is_empty(self) -> Bool { @rest.is_empty() }

pub fn Words.entry(edit self) -> EntryId {
  EntryId.of(@next().upper_ascii()) else fail expected_name("an entry")
}

pub fn Words.part(edit self) -> Part {
  Part.of(@next().upper_ascii()) else fail expected_name("a part")
}

pub fn Words.product(edit self) -> Product {
  Product.of(@next().upper_ascii()) else fail expected_name("a product")
}

pub fn Words.shipment(edit self) -> ShipmentId {
  ShipmentId.of(@next().upper_ascii()) else fail expected_name("a shipment")
}

pub fn Words.document(edit self) -> DocumentId {
  DocumentId.of(@next().upper_ascii()) else fail expected_name("a document")
}

pub fn Words.units(edit self) -> Units {
  parse_units(@next()) else fail expected("a whole number of units, from 1 to {values.max_units}")
}

pub fn Words.date(edit self) -> Date {
  Date.parse(@next()) else fail expected("a date, such as 2026-03-01")
}

pub fn Words.quantity(edit self) -> Quantity {
  parse_quantity(@next()) else fail expected(
    "a quantity up to {values.max_quantity.to_int(:down)}, with at most 6 decimals"
  )
}

pub fn Words.positive_quantity(edit self) -> Quantity {
  quantity = @quantity()
  if quantity == 0 { fail expected("a quantity above 0") }
  quantity
}

pub fn Words.cause(edit self) -> Cause {
  Cause.from_name(@next().lower_ascii())
    else fail expected("a cause: {Cause.all.map(cause => cause.name).join(", ")}")
}

pub fn Words.kind(edit self) -> Kind {
  Kind.from_name(@next().lower_ascii())
    else fail expected("a kind: {Kind.all.map(kind => kind.name).join(", ")}")
}

pub fn Words.code(edit self) -> Text {
  if @is_empty() { fail expected("the code that MATCH gave") }
  @next().lower_ascii()
}

// A note is the rest of the line. One with nothing to read is refused here and not by its type,
// since a stored record that has one must still load.
pub fn Words.note(edit self, subject: Str) -> Note {
  if not @rest.char_list().any(c => is_readable(c)) {
    fail expected("a note that says {subject}, with at least one letter or digit")
  }

  Note.of(replace(edit @rest, ""))
    else fail expected("a note of up to {values.max_note_size} bytes, with no control characters")
}

// A few letters, such as the Hangul filler, are invisible.
fn is_readable(c: Char) -> Bool {
  (unicode.is_letter(c) or unicode.is_digit(c)) and not unicode.is_default_ignorable(c)
}

fn parse_units(word: Str) -> Units? { Units.of(try word.parse_digits(10)) }

// Signs and exponents are refused, since a word such as 2E4 is more likely a misplaced part.
fn parse_quantity(word: Str) -> Quantity? {
  if not word.bytes.all(c => c is '0'..='9' | '.') { return none }
  Quantity.of(try Amount.read(word))
}

pub fn expected(what: Str) -> Rejection { Rejection(:syntax, "expected {what}") }

fn expected_name(what: Str) -> Rejection {
  expected("the name of {what}: up to {values.max_name_size} letters, digits and - _ . /")
}
