// The requests that only read.
import ./listings { WarningDays }
import ./protocol { Query }
import ./replies { Reply }
import ./state { State }

pub fn run(state: State, query: Query, warning_days: WarningDays) -> Reply {
  rows: List<Text> = match query {
    :entry(id) => [replies.entry_row(state.entry(id))]
    :entries(cursor) => listings.all_entries(state, cursor)
    :stock(part, cursor) => listings.stock(state, part, cursor)
    :deadlines(day, cursor) => listings.deadlines(state, day, warning_days, cursor)
  }

  Reply { rows, summary: "end" }
}
