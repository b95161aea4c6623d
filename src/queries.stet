// The requests that only read.
import ./protocol { Query }
import ./replies { Reply }
import ./state { State }

pub fn run(state: State, query: Query) -> Reply {
  match query {
    :entry(id) => Reply { rows: [replies.entry_row(state.entry(id))], summary: "end" }
  }
}
