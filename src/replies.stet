// The text of replies. Callers look up the records that it shows.
import time { Date }
import ./clearances { Clearance, Reversal }
import ./declarations { Declaration }
import ./entries { Entry }
import ./recipes { Recipe }
import ./shipments { Batch, BatchId, Explanation }
import ./values { Amount, DocumentId, EntryId, Part, ShipmentId }
import ./worksheets { Line, Worksheet }

// The client gets the rows, and then "OK" and the summary.
pub data Reply { rows: List<Text> = [], summary: Text }

pub fn Reply.new(take summary: Text) -> Reply { Reply { summary } }

pub fn amount(value: Amount) -> Text { value.text().without_trailing_zeros() }

pub fn entry_row(entry: Entry) -> Text {
  "ENTRY {entry.id} {entry.part} date={entry.date} deadline={entry.deadline}"
    + " arrived={amount(entry.arrived)} {quantities(entry.exported, entry.scrapped)}"
    + " {remainder(entry)}"
}

pub fn deadline_row(entry: Entry, day: Date) -> Text {
  days = time.days_between(day, entry.deadline)
  "{if days < 0 { "OVERDUE" } else { "NEARING" }} {entry.id} {entry.part}"
    + " deadline={entry.deadline} days={days} {remainder(entry)}"
}

fn remainder(entry: Entry) -> Text {
  remaining = "remaining={amount(entry.remaining)}"
  if entry.paid == 0 { return remaining }
  "{remaining} paid={amount(entry.paid)} open={amount(entry.open())}"
}

pub fn recipe_rows(recipe: Recipe) -> List<Text> {
  recipe.parts.map((part, each) => "PART {part} each={amount(each)}")
}

pub fn shipment_row(id: ShipmentId, export_date: Date) -> Text {
  "SHIPMENT {id} export={export_date}"
}

// A batch as the clerk entered it.
pub fn draft_rows(id: BatchId, batch: Batch) -> List<Text> {
  var rows: List<Text> = ["BATCH {batch_name(id)} units={batch.units}"]
  for part, quantity in batch.scrap {
    rows.push("SCRAP {batch_name(id)} {part} quantity={amount(quantity)}")
  }

  rows
}

pub fn worksheet_rows(worksheet: Worksheet) -> List<Text> {
  var rows: List<Text> = [shipment_row(worksheet.shipment, worksheet.export_date)]
  for batch in worksheet.batches {
    rows.push("BATCH {batch_name(batch.id)} units={batch.units} recipe={batch.recipe_date}")
    for line in batch.lines { rows.append(line_rows(line)) }
  }

  rows
}

pub fn declaration_rows(declaration: Declaration) -> List<Text> {
  signature = "sealed={declaration.sealed_at} by={declaration.sealed_by}"
  var rows: List<Text> = ["DECLARATION {declaration.worksheet.shipment} {signature}"]
  rows.append(worksheet_rows(declaration.worksheet))
  for entry, total in declaration.totals() {
    rows.push("TOTAL {entry} {total.part} {quantities(total.exported, total.scrapped)}")
  }

  rows
}

pub fn clearance_row(document: DocumentId, clearance: Clearance) -> Text {
  "CLEARANCE {document} kind={clearance.kind.name} date={clearance.date} by={clearance.clerk}"
}

pub fn clearance_line_row(entry: Entry, quantity: Amount, cleared_on: Date) -> Text {
  "LINE {entry.id} {entry.part} quantity={amount(quantity)} late={entry.days_late(cleared_on)}"
}

pub fn reversal_row(reversal: Reversal) -> Text {
  "REVERSED by={reversal.clerk} note={reversal.note}"
}

// An export is late only if the entry's deadline has been amended since the seal.
pub fn declared_row(
  id: ShipmentId,
  export_date: Date,
  exported: Amount,
  scrapped: Amount,
  entry: Entry,
) -> Text {
  late = entry.days_late(export_date)
  late_mark = if late > 0 { " late={late}" } else { "" }
  "DECLARED {id} date={export_date} {quantities(exported, scrapped)}{late_mark}"
}

pub fn cleared_row(document: DocumentId, clearance: Clearance, entry: Entry) -> Text {
  quantity = clearance.quantities.get(entry.id) else panic("the clearance names the entry")
  "CLEARED {document} kind={clearance.kind.name} date={clearance.date} quantity={amount(quantity)}"
    + " late={entry.days_late(clearance.date)}{reversed_mark(clearance)}"
}

// What ends a clearance's row in a list.
pub fn reversed_mark(clearance: Clearance) -> Text {
  if clearance.reversal is none { "" } else { " reversed" }
}

fn quantities(exported: Amount, scrapped: Amount) -> Text {
  "exported={amount(exported)} scrapped={amount(scrapped)}"
}

fn line_rows(line: Line) -> List<Text> {
  need = line.allocation.need
  var rows: List<Text> = ["NEED {need.part} used={amount(need.used)} scrap={amount(need.scrap)}"]
  for draw in line.allocation.draws {
    rows.push("DRAW {draw.entry} date={draw.entry_date} {quantities(draw.exported, draw.scrapped)}")
  }

  short = line.allocation.short
  if short > 0 {
    rows.push(shortage_row(need.batch, need.part, short, line.explanation))
  }

  rows
}

// A batch's shortages, as of the latest match.
pub fn shortage_rows(id: BatchId, batch: Batch) -> List<Text> {
  batch.shortages.map((part, short) => shortage_row(id, part, short, batch.explanations.get(part)))
}

fn shortage_row(batch: BatchId, part: Part, short: Amount, explanation: Explanation?) -> Text {
  shortage = "{batch_name(batch)} {part} {amount(short)}"
  given = explanation else return "SHORT {shortage}"
  "EXPLAINED {shortage} cause={given.cause.name} by={given.clerk} note={given.note}"
}

// These are the words that a request names the batch by.
fn batch_name(id: BatchId) -> Text { "{id.product} {id.built}" }
