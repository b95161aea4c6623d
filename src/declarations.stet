// A sealed declaration. It has its own copy of every figure, so correcting a recipe later doesn't
// affect it.
import time { Date }
import server/store
import ./guarantees { allocations_of, draws_before, exported_from, scrapped_from }
import ./rejection { Rejection }
import ./stock { Allocation, Draw, exported_by, scrapped_by }
import ./values { Amount, EntryId, Part }
import ./worksheets { Worksheet }

pub type Declaration {
  pub readonly worksheet: Worksheet,
  pub readonly sealed_by: Text,
  pub readonly sealed_at: Moment,
}
  // **No unexplained shortage.** Every shortage has an explanation, for just that quantity.
  claim every batch in @worksheet.batches {
    every line in batch.lines {
      line.allocation.short == 0
        or (line.explanation is some(given) and given.quantity == line.allocation.short)
    }
  }

pub Declaration is store.Row

pub fn Declaration.new(take worksheet: Worksheet, clerk: Str, now: Moment) -> Declaration {
  // Nothing else stops a worksheet from becoming a declaration.
  claim succeeds == every batch in (old worksheet).batches {
    every line in batch.lines { line.is_settled() }
  }

  if not worksheet.batches.all(batch => batch.lines.all(line => line.is_settled())) {
    fail Rejection(:shortage, "{worksheet.shipment} has an unexplained shortage: MATCH it again")
  }

  Declaration { worksheet, sealed_by: clerk, sealed_at: now }
}

// The build day of a batch that was built before `day` and draws on the entry, if there is one.
pub fn Declaration.build_before(self, day: Date, entry: EntryId) -> Date? {
  claim (result is not none) == draws_before(self, day, entry)

  found = @worksheet.batches.first_where(batch => {
    batch.id.built < day
      and batch.lines.any(line => line.allocation.draws.any(draw => draw.entry == entry))
  })

  found?.id.built
}

// What the declaration exports from one entry, and what it scraps.
pub fn Declaration.taken_from(self, entry: EntryId) -> (Amount, Amount) {
  claim result.0.units == exported_from(allocations_of(@worksheet.batches), entry)
  claim result.1.units == scrapped_from(allocations_of(@worksheet.batches), entry)

  var exported: Amount = 0, scrapped: Amount = 0
  for batch in @worksheet.batches {
    for line in batch.lines {
      for draw in line.allocation.draws {
        if draw.entry != entry { continue }
        exported += draw.exported
        scrapped += draw.scrapped
      }
    }
  }

  (exported, scrapped)
}

// All that a declaration takes from one entry.
pub data Total { part: Part, exported: Amount = 0, scrapped: Amount = 0 }

// They're in the order that the entries are first drawn on.
pub fn Declaration.totals(self) -> Map<EntryId, Total> {
  claim are_totals_of(result, allocations_of(@worksheet.batches))

  var totals = Map<EntryId, Total>()
  for done, batch in @worksheet.batches {
    spec earlier = allocations_of(@worksheet.batches[..done])

    invariant are_totals_of(totals, earlier)

    for at, line in batch.lines {
      invariant are_totals_of(totals, earlier + batch.lines[..at].map(it => it.allocation))

      add_draws(edit totals, line.allocation)
    }
  }

  totals
}

fn add_draws(edit totals: Map<EntryId, Total>, allocation: Allocation) {
  claim have_gained(totals, old totals, allocation.draws)

  for at, draw in allocation.draws {
    invariant have_gained(totals, old totals, allocation.draws[..at])

    edit total = totals.get_or_insert(draw.entry, Total { part: allocation.need.part })
    total.exported += draw.exported
    total.scrapped += draw.scrapped
  }
}

pub spec fn are_totals_of(totals: Map<EntryId, Total>, allocations: [Allocation]) -> Bool {
  every id: EntryId {
    (totals.get(id)?.exported else 0).units == exported_from(allocations, id)
      and (totals.get(id)?.scrapped else 0).units == scrapped_from(allocations, id)
      and (not totals.has(id) or allocations.any(it => it.draws.any(draw => draw.entry == id)))
  }
}

spec fn have_gained(now: Map<EntryId, Total>, was: Map<EntryId, Total>, draws: [Draw]) -> Bool {
  every id: EntryId {
    (now.get(id)?.exported else 0).units
        == (was.get(id)?.exported else 0).units + exported_by(draws, id)
      and (now.get(id)?.scrapped else 0).units
        == (was.get(id)?.scrapped else 0).units + scrapped_by(draws, id)
      and (not now.has(id) or was.has(id) or draws.any(draw => draw.entry == id))
  }
}
