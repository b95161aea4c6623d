import ./values { Product }

fn june(day: Int) -> Date { Date.of(2026, 6, day) else panic("that's a day in June") }

fn bolts(id: EntryId, quantity: Quantity, day: Int, deadline: Int = 30) -> Entry {
  Entry(id, "BOLT", quantity, june(day), june(deadline)) catch _ { panic("the dates are in order") }
}

// Returns each draw, and then the shortage, for an export on June 20.
fn allocate(edit stock: Stock, built: Int, used: Quantity, scrap: Quantity = 0) -> List<Text> {
  batch = BatchId { built: june(built), product: Product("LAMP") }
  allocation = stock.allocate(Need { batch, part: "BOLT", used, scrap }, june(20))
  rows = allocation.draws.map(draw => "{draw.entry} {draw.exported} {draw.scrapped}")
  (rows + ["short {allocation.short}"]).map(row => row.replace(".000000", ""))
}

test "the oldest entry is used up first, whatever order they were given in" {
  var stock = Stock([bolts("C", 10, 3), bolts("A", 10, 1), bolts("B", 10, 2)])
  expect allocate(edit stock, 10, 14) == ["A 10 0", "B 4 0", "short 0"]
  expect allocate(edit stock, 10, 20) == ["B 6 0", "C 10 0", "short 4"]
}

test "entries with the same date are drawn on by name, whatever order they were given in" {
  var stock = Stock([bolts("E9", 10, 1), bolts("A", 10, 2), bolts("E10", 10, 1)])
  expect allocate(edit stock, 10, 24) == ["E10 10 0", "E9 10 0", "A 4 0", "short 0"]
}

test "scrap is drawn after the parts in the products" {
  var stock = Stock([bolts("A", 10, 1), bolts("B", 2, 2)])
  expect allocate(edit stock, 10, 9, scrap: 5) == ["A 9 1", "B 0 2", "short 2"]
}

test "an entry dated on the build day is eligible, and one from the next day isn't" {
  var stock = Stock([bolts("A", 1, 10), bolts("B", 9, 11)])
  expect allocate(edit stock, 10, 5) == ["A 1 0", "short 4"]
}

test "an entry is eligible on its deadline, and not after it" {
  var stock = Stock([bolts("A", 9, 1, deadline: 19), bolts("B", 1, 2, deadline: 20)])
  expect allocate(edit stock, 10, 5) == ["B 1 0", "short 4"]
}

test "with no stock, the whole need is short" {
  var stock = Stock([])
  expect allocate(edit stock, 10, 5, scrap: 1) == ["short 6"]
}
