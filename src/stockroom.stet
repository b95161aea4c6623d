// The stock that all of one shipment's batches share. It starts as the stored entries, which it
// never changes.
import time { Date }
import ./entries { Entry }
import ./guarantees { are_drawn_in_turn, exported_from, fit, is_drawn_oldest_first, scrapped_from }
import ./state { Entries }
import ./stock { Allocation, Need, Stock, are_distinct, exported_by, scrapped_by }
import ./values { EntryId, Part }

pub type Stockroom {
  pub readonly entries: read Entries,
  pub readonly export_date: Date,
  pub readonly given: ProofOnly<List<Allocation>>,  // every allocation so far
  stocks: Map<Part, Stock>,                         // A part is fetched when it's first needed.
}
  claim are_drawn_in_turn(@given, @entries, @export_date)
  claim fit(@given, @entries)
  claim every part, stock in @stocks { mirrors(stock, part, @entries, @given) }

  // Nothing has been drawn from an entry that isn't in a stock.
  claim every id: EntryId {
    if not (@entries.row(id) is some(stored) and stored.open() > 0 and @stocks.has(stored.part)) {
      exported_from(@given, id) == 0 and scrapped_from(@given, id) == 0
    }
  }

// The stock has just the part's open entries, each charged with what has been given from it.
spec fn mirrors(stock: Stock, part: Part, entries: Entries, given: [Allocation]) -> Bool {
  are_charged = every entry in stock.entries {
    entries.row(entry.id) is some(stored)
      and stored.part == part
      and stored.open() > 0
      and entry.is_charged_version_of(
        stored,
        exported_from(given, entry.id),
        scrapped_from(given, entry.id),
      )
  }

  are_charged and every id: EntryId {
    if entries.row(id) is some(stored) and stored.part == part and stored.open() > 0 {
      stock.entries.any(entry => entry.id == id)
    }
  }
}

pub fn Stockroom.new(entries: Entries, export_date: Date) -> Stockroom {
  claim identical(result.entries, entries)
    and result.export_date == export_date
    and result.given.size == 0

  Stockroom { entries, export_date, given: proof_only([]), stocks: Map() }
}

pub fn Stockroom.allocate(edit self, need: Need) -> Allocation {
  claim result.need == need and @given == old @given + [result]
  claim identical(@entries, old @entries) and @export_date == old @export_date

  if not @stocks.has(need.part) { @fetch(need.part) }
  edit stock = @stocks.get(need.part) else panic("it has been fetched")
  prove mirrors(stock, need.part, @entries, @given)
  allocation = stock.allocate(need, @export_date)
  spec so_far = @given + [allocation]
  prove every id: EntryId {
    exported_from(so_far, id) == exported_from(@given, id) + exported_by(allocation.draws, id)
      and scrapped_from(so_far, id) == scrapped_from(@given, id) + scrapped_by(allocation.draws, id)
  }

  // No entry outside this stock is affected.
  prove every id: EntryId {
    if not (@entries.row(id) is some(stored) and stored.open() > 0 and stored.part == need.part) {
      exported_by(allocation.draws, id) == 0 and scrapped_by(allocation.draws, id) == 0
    }
  }

  prove mirrors(stock, need.part, @entries, so_far)
  prove is_drawn_oldest_first(allocation, so_far, @entries, @export_date)
  @given = proof_only(so_far)
  allocation
}

fn Stockroom.fetch(edit self, part: Part) {
  proved require not @stocks.has(part)
  claim @stocks.has(part) and @given == old @given
  claim identical(@entries, old @entries) and @export_date == old @export_date

  stock = Stock(open_entries(@entries, part))
  @stocks[part] = stock
}

// A part's entries that have something open, by date and then by name.
fn open_entries(entries: Entries, part: Part) -> List<Entry> {
  claim every entry in result {
    entries.row(entry.id) == some(entry) and entry.part == part and entry.open() > 0
  }

  claim every id: EntryId {
    if entries.row(id) is some(entry) and entry.part == part and entry.open() > 0 {
      entry.id == id and result.has(entry)
    }
  }

  claim are_distinct(result)

  var open = List<Entry>()
  rows = entries.all_by(it => it.open_by_age).under(part).to_list()
  prove every (id, entry) in rows { entries.row(id) == some(entry) }
  prove every (_, entry) in rows { entry.open() > 0 }
  prove every (_, entry) in rows { entry.part == part }
  for at, (id, entry) in rows {
    invariant open == rows[..at].map(row => row.1)
    invariant every i in 0..at { rows[i].1.id == rows[i].0 }
    invariant every j in 0..at {
      every i in 0..j { (open[i].date, open[i].id) < (open[j].date, open[j].id) }
    }

    // The claims rely on these. The first is `names_agree`, and the second is the store's job.
    if entry.id != id { panic("an entry is stored under its own name") }
    if open.last() is some(last) and not last.is_older_than(entry) {
      panic("the index has each entry once, in order")
    }

    open.push(entry)
  }

  open
}
