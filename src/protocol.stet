// Parses a line into a request. README.md lists the commands.
import time { Date }
import ./clearances { Kind }
import ./cursors { Cursor }
import ./entries { Amendment, Entry, NewEntry }
import ./listings { Listing }
import ./recipes { Recipe }
import ./rejection { Rejection }
import ./shipments { BatchId, Cause }
import ./values { DocumentId, EntryId, Note, Part, Product, Quantity, ShipmentId, Units }
import ./words { Words, expected }

pub type Request = query(Query) | command(Command) | quit

pub type Query =
  | entry(id: EntryId)
  | parts(product: Product, day: Date)
  | show(id: ShipmentId)
  | clearance(document: DocumentId)
  | page(listing: Listing, cursor: Cursor?)  // The first page has no cursor.

pub type Command =
  | add_entry(entry: NewEntry)
  | amend_entry(id: EntryId, amendment: Amendment)
  | void_entry(id: EntryId)
  | set_recipe(product: Product, since: Date, recipe: Recipe)
  | open(id: ShipmentId, export_date: Date)
  | set_export_date(id: ShipmentId, export_date: Date)
  | set_units(id: ShipmentId, batch: BatchId, units: Units)
  | set_scrap(id: ShipmentId, batch: BatchId, part: Part, quantity: Quantity)
  | drop_batch(id: ShipmentId, batch: BatchId)
  | cancel(id: ShipmentId)
  | match_shipment(id: ShipmentId)
  | explain(
    id: ShipmentId,
    batch: BatchId,
    part: Part,
    quantity: Quantity,
    cause: Cause,
    note: Note,
  )
  | revise(id: ShipmentId)
  | seal(id: ShipmentId, code: Text)
  | clear(document: DocumentId, kind: Kind, date: Date, quantities: Map<EntryId, Quantity>)
  | reverse_clearance(document: DocumentId, note: Note)

// Returns the token, or none if the line isn't a LOGIN.
pub fn parse_login(line: [u8]) -> Text? {
  var words = Words(try line.utf8())
  if words.next().upper_ascii() != "LOGIN" { return none }
  token = words.next()
  if words.is_empty() { token } else { none }
}

pub fn parse(line: [u8]) -> Request {
  var words = Words(line.utf8() else fail Rejection(:unknown, "a request has to be UTF-8"))
  request: Request = match words.next().upper_ascii() {
    "IMPORT" => :command(:add_entry(parse_entry(edit words)))
    "AMEND" => :command(:amend_entry(words.entry(), parse_amendment(edit words)))
    "VOID" => :command(:void_entry(words.entry()))
    "ENTRY" => :query(:entry(words.entry()))
    "ENTRIES" => :query(parse_page(:entries, edit words))
    "STOCK" => :query(parse_page(:stock(words.part()), edit words))
    "DEADLINES" => :query(parse_page(:deadlines(words.date()), edit words))
    "RECIPE" => :command(:set_recipe(words.product(), words.date(), parse_recipe(edit words)))
    "PARTS" => :query(:parts(words.product(), words.date()))
    "OPEN" => :command(:open(words.shipment(), words.date()))
    "DATE" => :command(:set_export_date(words.shipment(), words.date()))
    "BATCH" => :command(:set_units(words.shipment(), parse_batch(edit words), words.units()))
    "SCRAP" => :command(
      :set_scrap(words.shipment(), parse_batch(edit words), words.part(), words.quantity())
    )
    "DROP" => :command(:drop_batch(words.shipment(), parse_batch(edit words)))
    "CANCEL" => :command(:cancel(words.shipment()))
    "MATCH" => :command(:match_shipment(words.shipment()))
    "EXPLAIN" => :command(
      :explain(
        words.shipment(),
        parse_batch(edit words),
        words.part(),
        words.positive_quantity(),
        words.cause(),
        words.note("where the parts came from"),
      )
    )
    "REVISE" => :command(:revise(words.shipment()))
    "SEAL" => :command(:seal(words.shipment(), words.code()))
    "SHOW" => :query(:show(words.shipment()))
    "SHIPMENTS" => :query(parse_page(:shipments, edit words))
    "CLEAR" =>
      :command(:clear(words.document(), words.kind(), words.date(), parse_cleared(edit words)))
    "REVERSE" => :command(:reverse_clearance(words.document(), words.note("why it's reversed")))
    "CLEARANCE" => :query(:clearance(words.document()))
    "CLEARANCES" => :query(parse_page(:clearances, edit words))
    "LEDGER" => :query(parse_page(:ledger(words.entry()), edit words))
    "QUIT" => :quit
    else => fail Rejection(:unknown, "there is no such command")
  }

  if not words.is_empty() { fail expected("the end of the line") }
  request
}

fn parse_page(listing: Listing, edit words: Words) -> Query {
  :page(
    listing,
    if words.is_empty() { none } else { cursors.parse(listing.request(), words.next()) },
  )
}

fn parse_entry(edit words: Words) -> NewEntry {
  Entry(words.entry(), words.part(), words.positive_quantity(), words.date(), words.date())
}

fn parse_amendment(edit words: Words) -> Amendment {
  Amendment(words.positive_quantity(), words.date(), words.date())
}

// Whatever follows the last part that fits is over the limit, even if it's malformed.
fn parse_recipe(edit words: Words) -> Recipe {
  parts = parse_pairs(edit words, it => it.part(), stop_after: recipes.max_parts)
  if not words.is_empty() {
    fail Rejection(:limit, "a recipe can have {recipes.max_parts} parts")
  }

  Recipe { parts }
}

// The whole line is read first, since a malformed clearance is a syntax error however long it is.
fn parse_cleared(edit words: Words) -> Map<EntryId, Quantity> {
  quantities = parse_pairs(edit words, it => it.entry(), stop_after: none)
  if quantities.size > clearances.max_entries {
    fail Rejection(:limit, "a clearance can have {clearances.max_entries} entries")
  }

  quantities
}

// Reads one or more names, each with its quantity, until the line ends or there are enough.
fn parse_pairs<Name: Key + Copy + Shown>(
  edit words: Words,
  parse_name: fn(edit Words) -> Name fails Rejection,
  stop_after: Int?,
) -> Map<Name, Quantity> {
  var pairs = Map<Name, Quantity>()
  loop {
    name = parse_name(edit words)
    if pairs.has(name) { fail Rejection(:syntax, "{name} is listed twice") }
    pairs[name] = words.positive_quantity()
    if words.is_empty() or pairs.size == stop_after { return pairs }
  }
}

fn parse_batch(edit words: Words) -> BatchId {
  product = words.product()
  BatchId { product, built: words.date() }
}
