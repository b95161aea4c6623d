// The stock that all of one shipment's batches share. It starts as the stored entries, which it
// never changes.
import time { Date }
import ./guarantees { are_drawn_in_turn, exported_from, fit, is_drawn_oldest_first, scrapped_from }
import ./state { State }
import ./stock { Allocation, Need, Stock, exported_by, scrapped_by }
import ./values { EntryId, Part }

pub type Stockroom {
  pub readonly state: read State,
  pub readonly export_date: Date,
  pub readonly given: ProofOnly<List<Allocation>>,  // every allocation so far
  stocks: Map<Part, Stock>,                         // A part is fetched when it's first needed.
}
  claim are_drawn_in_turn(@given, @state, @export_date)
  claim fit(@given, @state)
  claim every part, stock in @stocks { mirrors(stock, part, @state, @given) }

  // Nothing has been drawn from an entry that isn't in a stock.
  claim every id: EntryId {
    if not (@state.entries.row(id) is some(stored)
        and stored.remaining > 0
        and @stocks.has(stored.part)) {
      exported_from(@given, id) == 0 and scrapped_from(@given, id) == 0
    }
  }

// The stock has just the part's open entries, each charged with what has been given from it.
spec fn mirrors(stock: Stock, part: Part, state: State, given: [Allocation]) -> Bool {
  are_charged = every entry in stock.entries {
    state.entries.row(entry.id) is some(stored)
      and stored.part == part
      and stored.remaining > 0
      and entry.is_after(stored, exported_from(given, entry.id), scrapped_from(given, entry.id))
  }

  are_charged and every id: EntryId {
    if state.entries.row(id) is some(stored) and stored.part == part and stored.remaining > 0 {
      stock.entries.any(entry => entry.id == id)
    }
  }
}

pub fn Stockroom.new(state: State, export_date: Date) -> Stockroom {
  claim identical(result.state, state)
    and result.export_date == export_date
    and result.given.size == 0

  Stockroom { state, export_date, given: proof_only([]), stocks: Map() }
}

pub fn Stockroom.allocate(edit self, need: Need) -> Allocation {
  claim result.need == need and @given == old @given + [result]
  claim identical(@state, old @state) and @export_date == old @export_date

  if not @stocks.has(need.part) { @fetch(need.part) }
  edit stock = @stocks.get(need.part) else panic("it has been fetched")
  prove mirrors(stock, need.part, @state, @given)
  allocation = stock.allocate(need, @export_date)
  spec so_far = @given + [allocation]
  prove every id: EntryId {
    exported_from(so_far, id) == exported_from(@given, id) + exported_by(allocation.draws, id)
      and scrapped_from(so_far, id) == scrapped_from(@given, id) + scrapped_by(allocation.draws, id)
  }

  // No entry outside this stock is affected.
  prove every id: EntryId {
    if not (@state.entries.row(id) is some(stored)
        and stored.remaining > 0
        and stored.part == need.part) {
      exported_by(allocation.draws, id) == 0 and scrapped_by(allocation.draws, id) == 0
    }
  }

  prove mirrors(stock, need.part, @state, so_far)
  prove is_drawn_oldest_first(allocation, so_far, @state, @export_date)
  @given = proof_only(so_far)
  allocation
}

fn Stockroom.fetch(edit self, part: Part) {
  proved require not @stocks.has(part)
  claim @stocks.has(part) and @given == old @given
  claim identical(@state, old @state) and @export_date == old @export_date

  stock = Stock(@state.open_entries(part))
  @stocks[part] = stock
}
