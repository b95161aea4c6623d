// Lists that can be long, and so are sent in pages.
import time { Date }
import server/store { Page }
import ./cursors { Cursor, store_position }
import ./ledgers
import ./replies
import ./state { State }
import ./values { EntryId, Part }

const page_size = 1_000

// How many days ahead a deadline counts as near.
pub type WarningDays = Int where 0 <= it <= 36_500

pub type Listing =
  | entries
  | stock(Part)
  | deadlines(Date)
  | shipments
  | clearances
  | ledger(EntryId)

// The request for the list's first page.
pub fn Listing.request(self) -> Text {
  match self {
    :entries => "ENTRIES"
    :stock(part) => "STOCK {part}"
    :deadlines(day) => "DEADLINES {day}"
    :shipments => "SHIPMENTS"
    :clearances => "CLEARANCES"
    :ledger(id) => "LEDGER {id}"
  }
}

// Returns the rows that follow the cursor, or the first ones if there's none. If there's another
// page, the last row has the request that gets it.
pub fn page(
  state: State,
  listing: Listing,
  cursor: Cursor?,
  warning_days: WarningDays,
) -> List<Text> {
  var found = match listing {
    :entries => all_entries(state, cursor)
    :stock(part) => stock(state, part, cursor)
    :deadlines(day) => deadlines(state, day, warning_days, cursor)
    :shipments => all_shipments(state, cursor)
    :clearances => all_clearances(state, cursor)
    :ledger(id) => ledgers.page(state, id, cursor, page_size)
  }

  if found.next is some(position) {
    found.items.push("MORE {cursors.request_after(listing.request(), position)}")
  }

  found.items
}

fn all_entries(state: State, cursor: Cursor?) -> Page<Text> {
  state.entries.all()
    .page(store_position(cursor), page_size, (_, entry) => replies.entry_row(entry))
}

// A part's entries that have something open, oldest first.
fn stock(state: State, part: Part, cursor: Cursor?) -> Page<Text> {
  oldest_first = state.entries.all_by(it => it.open_by_age).under(part)
  oldest_first.page(store_position(cursor), page_size, (_, entry) => replies.entry_row(entry))
}

// The entries that have something open and are overdue or nearly due on `day`, most urgent first.
fn deadlines(state: State, day: Date, warning_days: WarningDays, cursor: Cursor?) -> Page<Text> {
  // This is none if the window goes past the calendar's end, and then every deadline is in it.
  first_day_not_near = day.plus_days(warning_days + 1)
  near = state.entries.all_by(it => it.open_by_deadline).before(first_day_not_near)
  near.page(store_position(cursor), page_size, (_, entry) => replies.deadline_row(entry, day))
}

fn all_shipments(state: State, cursor: Cursor?) -> Page<Text> {
  state.shipments.all().page(store_position(cursor), page_size, (id, shipment) => {
    "{replies.shipment_row(id, shipment.export_date)} stage={shipment.stage.name}"
  })
}

fn all_clearances(state: State, cursor: Cursor?) -> Page<Text> {
  state.clearances.all().page(store_position(cursor), page_size, (document, clearance) => {
    replies.clearance_row(document, clearance) + replies.reversed_mark(clearance)
  })
}
