// Compares the server with a slow model of the spec, which takes parts from entries one piece at a
// time. It shares no code with the server, and sees only its replies.
import sim
import ./desk { last_line, send, send_all }
import ./state { State }

// Days are in January 2026. With so few of everything, ties and near misses are common.
const parts: List<Text> = ["BOLT", "NUT", "WIRE"]
const products: List<Text> = ["FAN", "LAMP"]

fn date(day: Int) -> Text { "2026-01-{day.zero_pad(2)}" }

// ## The model

// Every quantity in the model is a number of pieces.
data ModelEntry {
  id: Text,
  part: Text,
  day: Int,
  deadline: Int,
  arrived: Int,
  exported: Int = 0,
  scrapped: Int = 0,
  paid: Int = 0,
  declared: List<LedgerRow> = [],
  built_into: List<Int> = [],  // the build day of each piece that was drawn
}

data LedgerRow { day: Int, name: Text, text: Text }

fn ModelEntry.left(self) -> Int { @arrived - @exported - @scrapped }
fn ModelEntry.open(self) -> Int { @left() - @paid }

data ModelRecipe { product: Text, since: Int, each: Map<Text, Int> }
data Shortage { pieces: Int, explanation: Text? }

data ModelBatch {
  product: Text,
  built: Int,
  units: Int,
  scrap: Map<Text, Int> = Map(),
  shortages: Map<Text, Shortage> = Map(),
}

fn ModelBatch.name(self) -> Text { "{@product} {date(@built)}" }

data Review { code: Text, rows: List<Text> }
type Stage = draft | resolving | ready

data ModelShipment {
  id: Text,
  export_day: Int,
  stage: Stage = :draft,
  batches: List<ModelBatch> = [],
  reviews: List<Review> = [],
}

fn ModelShipment.unexplained(self) -> Int {
  @batches.sum(batch => batch.shortages.count((_, shortage) => shortage.explanation is none))
}

data ModelClearance {
  name: Text,
  kind: Text,
  day: Int,
  clerk: Text,
  pieces: Map<Text, Int>,
  reversed_row: Text? = none,
}

fn ModelClearance.row(self) -> Text {
  "CLEARANCE {@name} kind={@kind} date={date(@day)} by={@clerk}"
}

fn ModelClearance.mark(self) -> Text {
  if @reversed_row is none { "" } else { " reversed" }
}

data Model {
  millionths_in_piece: Int,
  entries: List<ModelEntry> = [],
  recipes: List<ModelRecipe> = [],
  declarations: Map<Text, List<Text>> = Map(),
  clearances: List<ModelClearance> = [],
}

fn Model.amount(self, pieces: Int) -> Text {
  millionths = pieces * @millionths_in_piece
  var text = "{millionths / 1_000_000}.{(millionths % 1_000_000).zero_pad(6)}"
  while text.ends_with("0") { _ = text.pop() }
  text.trim_suffix(".")
}

fn Model.split(self, exported: Int, scrapped: Int) -> Text {
  "exported={@amount(exported)} scrapped={@amount(scrapped)}"
}

fn Model.recipe(self, product: Str, day: Int) -> ModelRecipe {
  for since in reverse 1..=day {
    if @recipes.last_where(it => it.product == product and it.since == since) is some(recipe) {
      return recipe
    }
  }

  panic("every product has a recipe from day 1")
}

// Returns false if no entry can supply the piece.
fn Model.take_piece(edit self, part: Str, built: Int, export_day: Int, is_scrap: Bool) -> Bool {
  eligible = @entries.filter(it => {
    it.part == part and it.day <= built and it.deadline >= export_day and it.open() > 0
  })

  oldest = eligible.min_by(it => (it.day, it.id[..])) else return false
  edit entry = @entries.first_where(it => it.id == oldest.id) else panic("it was just found")
  if is_scrap { entry.scrapped += 1 } else { entry.exported += 1 }
  entry.built_into.push(built)
  true
}

// Returns each entry that has been charged since `before`, with just those charges, oldest first.
fn Model.charges_since(self, before: [ModelEntry]) -> List<ModelEntry> {
  var charges = List<ModelEntry>()
  for i, now in @entries {
    (exported, scrapped) = (now.exported - before[i].exported, now.scrapped - before[i].scrapped)
    if exported + scrapped > 0 { charges.push(ModelEntry { ..now, exported, scrapped }) }
  }

  charges.sorted_by(it => (it.day, it.id[..]))
}

// Charges the entries, notes the batch's shortages, and returns its rows.
fn Model.ship_batch(edit self, edit batch: ModelBatch, export_day: Int) -> List<Text> {
  recipe = @recipe(batch.product, batch.built)
  var rows: List<Text> = ["BATCH {batch.name()} units={batch.units} recipe={date(recipe.since)}"]
  var needed = recipe.each.keys()
  for part, _ in batch.scrap { needed.push_unique(part) }

  earlier_shortages = replace(edit batch.shortages, Map())
  for part in needed {
    used = (recipe.each.get(part) else 0) * batch.units
    scrap = batch.scrap.get(part) else 0
    rows.push("NEED {part} used={@amount(used)} scrap={@amount(scrap)}")

    before = copy @entries
    var short = 0
    for piece in 0..used + scrap {
      if not @take_piece(part, batch.built, export_day, is_scrap: piece >= used) { short += 1 }
    }

    for it in @charges_since(before) {
      rows.push("DRAW {it.id} date={date(it.day)} {@split(it.exported, it.scrapped)}")
    }

    if short == 0 { continue }
    shortage = "{batch.name()} {part} {@amount(short)}"
    if earlier_shortages.get(part) is some(it)
        and it.pieces == short
        and it.explanation is some(explanation) {
      batch.shortages[part] = it
      rows.push("EXPLAINED {shortage} {explanation}")
    } else {
      batch.shortages[part] = Shortage { pieces: short, explanation: none }
      rows.push("SHORT {shortage}")
    }
  }

  rows
}

fn Model.ship(edit self, edit shipment: ModelShipment) -> List<Text> {
  var rows: List<Text> = ["SHIPMENT {shipment.id} export={date(shipment.export_day)}"]
  shipment.batches.sort_by(it => (it.built, it.product[..]))
  export_day = shipment.export_day
  for edit batch in shipment.batches { rows.append(@ship_batch(edit batch, export_day)) }
  rows
}

fn Model.remainder(self, entry: ModelEntry) -> Text {
  paid = if entry.paid > 0 {
    " paid={@amount(entry.paid)} open={@amount(entry.open())}"
  } else {
    ""
  }

  "remaining={@amount(entry.left())}{paid}"
}

fn Model.entry_row(self, it: ModelEntry) -> Text {
  "ENTRY {it.id} {it.part} date={date(it.day)} deadline={date(it.deadline)}"
    + " arrived={@amount(it.arrived)} {@split(it.exported, it.scrapped)} {@remainder(it)}"
}

fn Model.entry_rows(self) -> List<Text> {
  @entries.sorted_by(it => it.id[..]).map(it => @entry_row(it))
}

// Every deadline is within 30 days.
fn Model.deadline_rows(self, day: Int) -> List<Text> {
  @entries.filter(it => it.open() > 0).sorted_by(it => (it.deadline, it.id[..])).map(it => {
    "{if it.deadline < day { "OVERDUE" } else { "NEARING" }} {it.id} {it.part}"
      + " deadline={date(it.deadline)} days={it.deadline - day} {@remainder(it)}"
  })
}

// Counts each of the clearance's pieces `step` times, which is -1 to give it back.
fn Model.count_cleared(edit self, clearance: ModelClearance, step: Int) {
  for edit entry in @entries {
    for _ in 0..(clearance.pieces.get(entry.id) else 0) {
      match clearance.kind {
        "destroyed" => entry.scrapped += step
        "duty_paid" => entry.paid += step
        else => entry.exported += step
      }
    }
  }
}

// Returns the code of the first bad line, and its entry.
fn Model.bad_line(self, clearance: ModelClearance) -> (Text, Text)? {
  for id, pieces in clearance.pieces {
    entry = @entries.first_where(it => it.id == id) else return ("missing", id)
    if clearance.day < entry.day { return ("dates", id) }
    if pieces > entry.open() { return ("excess", id) }
  }

  none
}

// Returns the code for what would be wrong with an amended entry.
fn Model.fault_in(self, entry: ModelEntry) -> Text? {
  if entry.arrived <= 0 { return "syntax" }
  if entry.deadline < entry.day { return "dates" }
  if entry.open() < 0 { return "excess" }
  unreversed = @clearances.filter(it => it.reversed_row is none)
  cleared_on = unreversed.filter(it => it.pieces.has(entry.id)).map(it => it.day)
  if (entry.built_into + cleared_on).any(day => day < entry.day) { "dates" } else { none }
}

fn Model.cleared_figures(self, clearance: ModelClearance, entry: ModelEntry) -> Text {
  late = if clearance.day > entry.deadline { clearance.day - entry.deadline } else { 0 }
  "quantity={@amount(clearance.pieces.get(entry.id) else 0)} late={late}"
}

fn Model.clearance_reply(self, clearance: ModelClearance) -> List<Text> {
  var rows: List<Text> = [clearance.row()]
  for id, _ in clearance.pieces {
    entry = @entries.first_where(it => it.id == id) else panic("it can't be voided")
    rows.push("LINE {id} {entry.part} {@cleared_figures(clearance, entry)}")
  }

  if clearance.reversed_row is some(row) {
    rows + [row, "OK reversed"]
  } else {
    rows + ["OK cleared"]
  }
}

fn Model.ledger_rows(self, entry: ModelEntry) -> List<Text> {
  cleared = @clearances.filter(it => it.pieces.has(entry.id)).map(it => LedgerRow {
    day: it.day,
    name: it.name,
    text: "CLEARED {it.name} kind={it.kind} date={date(it.day)} {@cleared_figures(it, entry)}"
      + it.mark(),
  })

  declared = entry.declared.map(it => {
    mark = if it.day > entry.deadline { " late={it.day - entry.deadline}" } else { "" }
    LedgerRow { ..it, text: it.text + mark }
  })

  var rows: List<Text> = [@entry_row(entry)]
  for day in 1..=31 {
    for source in [declared, cleared] {
      for row in source.filter(it => it.day == day).sorted_by(it => it.name[..]) {
        rows.push(row.text)
      }
    }
  }

  rows
}

// ## Requests, each made of both the server and the model

fn rows_of(reply: Str) -> List<Text> { reply.lines().map(row => Text(row)) }

fn expect_refusal(edit state: State, request: Str, code: Str) {
  expect send(edit state, request).starts_with("ERR {code} ")
}

// A name may have been used by an entry that was voided.
fn add_entry(edit state: State, edit model: Model) {
  id = "E{Sim.below(40)}"
  (part, day, deadline) = (sim.one_of(parts), 1 + Sim.below(5), 5 + Sim.below(5))
  entry = ModelEntry { id, part, day, deadline, arrived: 1 + Sim.below(20) }
  request = "IMPORT {id} {part} {model.amount(entry.arrived)} {date(day)} {date(deadline)}"
  if model.entries.any(it => it.id == id) { return expect_refusal(edit state, request, "exists") }
  send_all(edit state, [request])
  model.entries.push(entry)
}

fn void_entry(edit state: State, edit model: Model) {
  if model.entries.is_empty() { return }
  at = Sim.below(model.entries.size)
  entry = model.entries[at]
  request = "VOID {entry.id}"
  if not entry.declared.is_empty() or model.clearances.any(it => it.pieces.has(entry.id)) {
    return expect_refusal(edit state, request, "drawn")
  }

  send_all(edit state, [request])
  model.entries.remove(at)
}

// Most keep one or two of the values, and many leave the entry just used up, or one piece over.
fn amend_entry(edit state: State, edit model: Model) {
  at = Sim.below(model.entries.size + 1)
  was = model.entries.get(at)
    else return expect_refusal(edit state, "AMEND E40 1 {date(1)} {date(1)}", "missing")
  used_up = was.arrived - was.open()
  now = ModelEntry {
    ..was,
    arrived: sim.one_of([was.arrived, used_up, used_up - 1, 1 + Sim.below(30), 1 + Sim.below(30)]),
    day: sim.one_of([was.day, was.day + 1, 1 + Sim.below(6)]),
    deadline: sim.one_of([was.deadline, 4 + Sim.below(7)]),
  }

  quantity = if now.arrived < 0 { "-1" } else { model.amount(now.arrived) }
  request = "AMEND {now.id} {quantity} {date(now.day)} {date(now.deadline)}"
  if model.fault_in(now) is some(code) { return expect_refusal(edit state, request, code) }
  expect rows_of(send(edit state, request)) == [model.entry_row(now), "OK amended"]
  model.entries[at] = now
}

// Most lines name an entry that exists, and take either all that's open or a little.
fn clear(edit state: State, edit model: Model) {
  var pieces = Map<Text, Int>()
  for _ in 0..=Sim.below(3) {
    if model.entries.get(Sim.below(model.entries.size + 1)) is some(entry) {
      pieces[entry.id] = if Sim.below(4) == 0 { max(entry.open(), 1) } else { 1 + Sim.below(3) }
    } else {
      pieces["E{Sim.below(40)}"] = 1
    }
  }

  (name, day, clerk) = ("D{Sim.below(30)}", 3 + Sim.below(8), sim.one_of(["ana", "luis"]))
  kind = sim.one_of(["returned", "transferred", "destroyed", "duty_paid"])
  clearance = ModelClearance { name, kind, day, clerk, pieces }
  lines = pieces.map((id, count) => "{id} {model.amount(count)}").join(" ")
  request = "CLEAR {name} {kind} {date(day)} {lines}"
  if model.clearances.any(it => it.name == name) {
    return expect_refusal(edit state, request, "exists")
  }

  reply = send(edit state, request, clerk)
  if model.bad_line(clearance) is some((code, id)) {
    expect reply.starts_with("ERR {code} ") and reply.replace(",", "").split(' ').has(id)
  } else {
    expect rows_of(reply) == model.clearance_reply(clearance)
    model.count_cleared(clearance, 1)
    model.clearances.push(clearance)
  }
}

fn reverse_clearance(edit state: State, edit model: Model) {
  if model.clearances.is_empty() { return expect_refusal(edit state, "REVERSE D1 x", "missing") }
  at = Sim.below(model.clearances.size)
  clearance = model.clearances[at]
  (clerk, note) = (sim.one_of(["ana", "luis"]), "mistake {Sim.below(9)}")
  request = "REVERSE {clearance.name} {note}"
  if clearance.reversed_row is not none { return expect_refusal(edit state, request, "stage") }
  expect send(edit state, request, clerk) == "OK reversed"
  model.count_cleared(clearance, -1)
  model.clearances[at].reversed_row = "REVERSED by={clerk} note={note}"
}

fn expect_same_records(edit state: State, model: Model) {
  for entry in model.entries {
    expect rows_of(send(edit state, "LEDGER {entry.id}")) == model.ledger_rows(entry) + ["OK end"]
  }

  for it in model.clearances {
    expect rows_of(send(edit state, "CLEARANCE {it.name}")) == model.clearance_reply(it)
  }

  listed = model.clearances.sorted_by(it => it.name[..]).map(it => it.row() + it.mark())
  expect rows_of(send(edit state, "CLEARANCES")) == listed + ["OK end"]

  for part in parts {
    in_stock = model.entries.filter(it => it.part == part and it.open() > 0)
    rows = in_stock.sorted_by(it => (it.day, it.id[..])).map(it => model.entry_row(it))
    expect rows_of(send(edit state, "STOCK {part}")) == rows + ["OK end"]
  }
}

// A recipe has from one to all of the parts, in any order.
fn add_recipe(edit state: State, edit model: Model, product: Str, since: Int) {
  var each = Map<Text, Int>()
  for _ in 0..=Sim.below(4) { each[sim.one_of(parts)] = 1 + Sim.below(3) }
  listed = each.map((part, pieces) => "{part} {model.amount(pieces)}").join(" ")
  send_all(edit state, ["RECIPE {product} {date(since)} {listed}"])
  model.recipes.push(ModelRecipe { product, since, each })
}

fn open(edit state: State, id: Str) -> ModelShipment {
  export_day = 5 + Sim.below(3)
  send_all(edit state, ["OPEN {id} {date(export_day)}"])
  ModelShipment { id, export_day }
}

// Returns whether the edit was made.
fn send_edit(edit state: State, shipment: ModelShipment, request: Str) -> Bool {
  if shipment.stage is :draft {
    send_all(edit state, [request])
  } else {
    expect_refusal(edit state, request, "stage")
  }

  shipment.stage is :draft
}

fn set_units(edit state: State, edit shipment: ModelShipment) {
  (product, built, units) = (sim.one_of(products), 1 + Sim.below(5), 1 + Sim.below(3))
  batch = ModelBatch { product, built, units }
  if not send_edit(edit state, shipment, "BATCH {shipment.id} {batch.name()} {units}") { return }
  if edit shipment.batches.first_where(it => it.name() == batch.name()) is some(listed) {
    listed.units = units
  } else {
    shipment.batches.push(batch)
  }
}

fn set_scrap(edit state: State, model: Model, edit shipment: ModelShipment, at: Int) {
  batch = shipment.batches[at]
  (part, pieces) = (sim.one_of(parts), Sim.below(4))
  request = "SCRAP {shipment.id} {batch.name()} {part} {model.amount(pieces)}"
  is_known = model.recipe(batch.product, batch.built).each.has(part) or batch.scrap.has(part)
  if shipment.stage is :draft and not is_known {
    return expect_refusal(edit state, request, "recipe")
  }

  if not send_edit(edit state, shipment, request) { return }
  edit scrap = shipment.batches[at].scrap
  if pieces == 0 { scrap.swap_remove(part) } else { scrap[part] = pieces }
}

fn edit_draft(edit state: State, model: Model, edit shipment: ModelShipment) {
  if shipment.batches.is_empty() { return set_units(edit state, edit shipment) }
  at = Sim.below(shipment.batches.size)
  match Sim.below(10) {
    0 => {
      request = "DROP {shipment.id} {shipment.batches[at].name()}"
      if send_edit(edit state, shipment, request) { shipment.batches.remove(at) }
    }
    1 => {
      day = 5 + Sim.below(3)
      request = "DATE {shipment.id} {date(day)}"
      if send_edit(edit state, shipment, request) { shipment.export_day = day }
    }
    2..=4 => set_units(edit state, edit shipment)
    else => set_scrap(edit state, model, edit shipment, at)
  }
}

fn match_shipment(edit state: State, model: Model, edit shipment: ModelShipment) {
  request = "MATCH {shipment.id}"
  if shipment.batches.is_empty() { return expect_refusal(edit state, request, "empty") }

  var trial = copy model  // Matching reserves nothing.
  rows = trial.ship(edit shipment)
  reply = send(edit state, request)
  if shipment.unexplained() > 0 {
    expect rows_of(reply) == rows + ["OK resolving unexplained={shipment.unexplained()}"]
    shipment.stage = :resolving
  } else {
    code = last_line(reply).trim_prefix("OK ready code=")
    expect rows_of(reply) == rows + ["OK ready code={code}"]
    shipment.stage = :ready
    shipment.reviews.push(Review { code, rows })
  }
}

// Explains most of the open shortages, and replaces a few explanations.
fn explain(edit state: State, model: Model, edit shipment: ModelShipment) {
  for edit batch in shipment.batches {
    for part, shortage in copy batch.shortages {
      is_rare = Sim.below(6) == 0
      if is_rare == (shortage.explanation is none) { continue }

      (clerk, cause) = (sim.one_of(["ana", "luis"]), sim.one_of(["domestic", "other"]))
      note = "invoice {Sim.below(2)}"
      what = "{shipment.id} {batch.name()} {part} {model.amount(shortage.pieces)}"
      send_all(edit state, ["EXPLAIN {what} {cause} {note}"], clerk)
      explanation = "cause={cause} by={clerk} note={note}"
      batch.shortages[part] = Shortage { ..shortage, explanation }
      shipment.stage = :resolving
    }
  }
}

// Quotes the code of any earlier match. Returns whether the shipment was sealed.
fn seal(edit state: State, edit model: Model, shipment: ModelShipment) -> Bool {
  if shipment.reviews.is_empty() { return false }
  review = sim.one_of(shipment.reviews.last_items(2))
  request = "SEAL {shipment.id} {review.code}"
  var shipped = copy model, current = copy shipment
  rows = shipped.ship(edit current)
  refusal: Str? = if shipment.stage is not :ready {
    "stage"
  } else if current.unexplained() > 0 {
    "shortage"
  } else if rows != review.rows {
    "changed"
  } else {
    none
  }

  if refusal is some(code) {
    expect_refusal(edit state, request, code)
    return false
  }

  // The totals are in the order that their entries are first drawn on.
  totals = shipped.charges_since(model.entries)
    .sorted_by(it => rows.find_where(row => row.starts_with("DRAW {it.id} ")) else 0)
    .map(it => "TOTAL {it.id} {it.part} {model.split(it.exported, it.scrapped)}")
  heading: List<Text> = ["DECLARATION {shipment.id} sealed=1970-01-01T00:00:00.000Z by=ana"]
  declaration = heading + rows + totals
  expect rows_of(send(edit state, request))
    == declaration + shipped.deadline_rows(shipment.export_day) + ["OK sealed"]
  for charge in shipped.charges_since(model.entries) {
    edit entry = shipped.entries.first_where(it => it.id == charge.id) else panic("it was charged")
    (day, name) = (shipment.export_day, shipment.id)
    text = "DECLARED {name} date={date(day)} {model.split(charge.exported, charge.scrapped)}"
    entry.declared.push(LedgerRow { day, name, text })
  }

  model = shipped
  model.declarations[shipment.id] = declaration
  true
}

// Mostly does what the shipment's stage calls for. Returns whether it was sealed or canceled.
fn work_on(edit state: State, edit model: Model, edit shipment: ModelShipment) -> Bool {
  match (Sim.below(20), shipment.stage) {
    (0, :draft) => {
      send_all(edit state, ["CANCEL {shipment.id}"])
      return true
    }
    (0..=1, _) => {
      send_all(edit state, ["REVISE {shipment.id}"])
      shipment.stage = :draft
    }
    (2, _) | (7..=19, :draft) => edit_draft(edit state, model, edit shipment)
    (3, _) | (10..=19, :ready) => return seal(edit state, edit model, shipment)
    (4..=6, _) => match_shipment(edit state, model, edit shipment)
    else => {
      explain(edit state, model, edit shipment)
      if Sim.below(4) > 0 { match_shipment(edit state, model, edit shipment) }
    }
  }

  false
}

// Three shipments are open at a time, and their steps are mixed with each other's.
test "the server agrees with a model that draws one piece at a time" (_seed: u64) {
  var state = State {}
  var model = Model { millionths_in_piece: sim.one_of([1_000_000, 250_000, 1, 1_234_567_891]) }
  for product in products { add_recipe(edit state, edit model, product, since: 1) }
  for _ in 0..Sim.below(10) { add_entry(edit state, edit model) }

  var shipments = List.filled_by(3, i => open(edit state, "S{i}"))
  for step in 0..135 {
    match Sim.below(27) {
      0 => void_entry(edit state, edit model)
      1 => add_recipe(edit state, edit model, sim.one_of(products), since: 1 + Sim.below(5))
      2..=4 => add_entry(edit state, edit model)
      5..=7 => clear(edit state, edit model)
      8 => reverse_clearance(edit state, edit model)
      9..=11 => amend_entry(edit state, edit model)
      else => {
        edit shipment = shipments[Sim.below(3)]
        if work_on(edit state, edit model, edit shipment) {
          is_sealed = model.declarations.has(shipment.id)
          shipment = open(edit state, if is_sealed { "S1-{step}" } else { copy shipment.id })
        }
      }
    }

    expect rows_of(send(edit state, "ENTRIES")) == model.entry_rows() + ["OK end"]
  }

  expect_same_records(edit state, model)
  for id, declaration in model.declarations {
    expect rows_of(send(edit state, "SHOW {id}")) == declaration + ["OK sealed"]
  }
}
