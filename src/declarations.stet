// A sealed declaration. It has its own copy of every figure, so correcting a recipe later doesn't
// affect it.
import server/store
import ./rejection { Rejection }
import ./values { Amount, EntryId, Part }
import ./worksheets { Worksheet }

pub type Declaration {
  pub readonly worksheet: Worksheet,
  pub readonly sealed_by: Text,
  pub readonly sealed_at: Moment,
}
  // **No unexplained shortage.** Every shortage has an explanation, for just that quantity.
  claim every batch in @worksheet.batches {
    every line in batch.lines {
      line.allocation.short == 0
        or (line.explanation is some(given) and given.quantity == line.allocation.short)
    }
  }

pub Declaration is store.Row

pub fn Declaration.new(take worksheet: Worksheet, clerk: Str, now: Moment) -> Declaration {
  // Nothing else stops a worksheet from becoming a declaration.
  claim succeeds == every batch in (old worksheet).batches {
    every line in batch.lines { line.is_settled() }
  }

  if not worksheet.batches.all(batch => batch.lines.all(line => line.is_settled())) {
    fail Rejection(:shortage, "{worksheet.shipment} has an unexplained shortage: MATCH it again")
  }

  Declaration { worksheet, sealed_by: clerk, sealed_at: now }
}

// All that a declaration takes from one entry.
pub data Total { part: Part, exported: Amount = 0, scrapped: Amount = 0 }

// They're in the order that the entries are first drawn on.
pub fn Declaration.totals(self) -> Map<EntryId, Total> {
  var totals = Map<EntryId, Total>()
  for batch in @worksheet.batches {
    for line in batch.lines {
      for draw in line.allocation.draws {
        edit total = totals.get_or_insert(draw.entry, Total { part: line.allocation.need.part })
        total.exported += draw.exported
        total.scrapped += draw.scrapped
      }
    }
  }

  totals
}
