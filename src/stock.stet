// Draws the parts that a batch needs from the oldest eligible entries.
import time { Date }
import server/store
import ./entries { Entry }
import ./shipments { BatchId }
import ./values { EntryId, Part, Quantity, max_quantity }

// How much of one part a batch took: `used` is in its products, and `scrap` was spoiled.
pub data Need { batch: BatchId, part: Part, used: Quantity, scrap: Quantity }
  where used + scrap <= max_quantity

// What one entry gives toward a need.
pub data Draw { entry: EntryId, entry_date: Date, exported: Quantity, scrapped: Quantity }

// How a need is met. Only `Stock.allocate` makes one.
pub type Allocation {
  pub readonly need: Need,
  pub readonly draws: List<Draw>,
  pub readonly short: Quantity,
}
  // **Dates.** No part comes from an entry dated after its product was built.
  claim every draw in @draws { draw.entry_date <= @need.batch.built }

  // **Nothing is left out.** Whatever the batch took is either drawn or short.
  claim @draws.sum(draw => draw.exported) + @draws.sum(draw => draw.scrapped) + @short
    == @need.used + @need.scrap

  // Scrap is never passed off as exported, nor the other way around.
  claim @draws.sum(draw => draw.exported) <= @need.used
  claim @draws.sum(draw => draw.scrapped) <= @need.scrap

pub Allocation is store.Row

// What some draws take from one entry, in millionths.
pub spec fn exported_by(draws: [Draw], id: EntryId) -> Int {
  draws.sum(draw => if draw.entry == id { draw.exported.units } else { 0 })
}

pub spec fn scrapped_by(draws: [Draw], id: EntryId) -> Int {
  draws.sum(draw => if draw.entry == id { draw.scrapped.units } else { 0 })
}

// A working copy of some entries. Drawing on it doesn't change the stored ones.
pub type Stock { pub readonly entries: List<Entry> }
  claim are_distinct(@entries)
  claim every i in 0..@entries.size {
    every j in i..@entries.size {
      (@entries[i].date, @entries[i].id) <= (@entries[j].date, @entries[j].id)
    }
  }

pub spec fn are_distinct(entries: [Entry]) -> Bool {
  every j in 0..entries.size {
    every i in 0..j { entries[i].id != entries[j].id }
  }
}

pub fn Stock.new(take entries: List<Entry>) -> Stock {
  proved require are_distinct(entries)
  claim is_permutation(result.entries, old entries)

  entries.sort_with((a, b) => a.is_older_than(b))
  Stock { entries }
}

pub spec fn may_supply(entry: Entry, need: Need, export_date: Date) -> Bool {
  entry.part == need.part and entry.date <= need.batch.built and export_date <= entry.deadline
}

spec fn records(draw: Draw, before: Entry, after: Entry) -> Bool {
  draw.entry == before.id
    and draw.entry_date == before.date
    and after.exported == before.exported + draw.exported
    and after.scrapped == before.scrapped + draw.scrapped
}

// The parts in the products are drawn first, and then the scrap.
pub fn Stock.allocate(edit self, need: Need, export_date: Date) -> Allocation {
  spec before = old @entries

  claim result.need == need and @entries.size == before.size

  // Each draw is what was taken from an eligible entry, and nothing is taken without a draw.
  claim every draw in result.draws {
    any i in 0..before.size {
      may_supply(before[i], need, export_date) and records(draw, before[i], @entries[i])
    }
  }

  claim every i in 0..before.size {
    id = before[i].id
    @entries[i].is_charged_version_of(
      before[i],
      exported_by(result.draws, id),
      scrapped_by(result.draws, id),
    )
  }

  claim @entries.sum(entry => entry.open()) + need.used + need.scrap
    == before.sum(entry => entry.open()) + result.short

  // **Oldest first.** If an entry is drawn on, every older eligible one has been used up. Of two
  // entries with the same date, the older is the one whose name comes first.
  claim every draw in result.draws {
    every i in 0..before.size {
      if (before[i].date, before[i].id) < (draw.entry_date, draw.entry)
          and may_supply(before[i], need, export_date) {
        @entries[i].open() == 0
      }
    }
  }

  // **No false shortage.** A need is short only if every eligible entry has been used up.
  claim if result.short > 0 {
    every i in 0..before.size {
      if may_supply(before[i], need, export_date) { @entries[i].open() == 0 }
    }
  }

  var draws = List<Draw>(), to_export = need.used, to_scrap = need.scrap
  for i in 0..@entries.size {
    if to_export + to_scrap == 0 { break }
    edit entry = @entries[i]
    if entry.open() == 0 or not entry.is_eligible(need.part, need.batch.built, export_date) {
      continue
    }

    exported = min(to_export, entry.open())
    scrapped = min(to_scrap, entry.open() - exported)
    entry.charge(exported, scrapped)
    draws.push(Draw { entry: entry.id, entry_date: entry.date, exported, scrapped })
    to_export -= exported
    to_scrap -= scrapped
  }

  Allocation { need, draws, short: to_export + to_scrap }
}
