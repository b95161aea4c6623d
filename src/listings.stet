// Lists that can be long, and so are sent in pages.
import time { Date }
import server/store
import ./cursors { Listing }
import ./replies
import ./state { State }
import ./values { Part }

pub const page_size = 1_000

// How many days ahead a deadline counts as near.
pub type WarningDays = Int where 0 <= it <= 36_500

pub fn all_entries(state: State, position: Str) -> List<Text> {
  page = state.entries.all().page(position, page_size, (_, entry) => replies.entry_row(entry))
  rows_of(page, :entries)
}

// A part's entries that have something open, oldest first.
pub fn stock(state: State, part: Part, position: Str) -> List<Text> {
  oldest_first = state.entries.all_by(it => it.open_by_age).under(part)
  page = oldest_first.page(position, page_size, (_, entry) => replies.entry_row(entry))
  rows_of(page, :stock(part))
}

// The entries that have something open and are overdue or nearly due on `day`, most urgent first.
pub fn deadlines(state: State, day: Date, warning_days: WarningDays, position: Str) -> List<Text> {
  // This is none if the window goes past the calendar's end, and then every deadline is in it.
  first_day_not_near = day.plus_days(warning_days + 1)
  near = state.entries.all_by(it => it.open_by_deadline).before(first_day_not_near)
  page = near.page(position, page_size, (_, entry) => replies.deadline_row(entry, day))
  rows_of(page, :deadlines(day))
}

pub fn all_shipments(state: State, position: Str) -> List<Text> {
  page = state.shipments.all().page(position, page_size, (id, shipment) => {
    "{replies.shipment_row(id, shipment.export_date)} stage={shipment.stage.name}"
  })

  rows_of(page, :shipments)
}

pub fn all_clearances(state: State, position: Str) -> List<Text> {
  page = state.clearances.all().page(position, page_size, (document, clearance) => {
    replies.clearance_row(document, clearance) + replies.reversed_mark(clearance)
  })

  rows_of(page, :clearances)
}

// If there's another page, the last row has the request that gets it.
fn rows_of(take page: store.Page<Text>, listing: Listing) -> List<Text> {
  if page.next is some(position) { page.items.push(listing.more_row(position)) }
  page.items
}
