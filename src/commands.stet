// The requests that write. Each one edits a copy of the State, which is discarded if the request is
// refused, so a command doesn't have to undo its earlier edits.
import ./entries { Entry }
import ./protocol { Command }
import ./rejection { Rejection }
import ./replies { Reply }
import ./state { State }

pub fn run(edit state: State, command: Command) -> Reply {
  match command {
    :add_entry(entry) => add_entry(edit state, entry)
    :set_recipe(product, since, recipe) => {
      is_correction = state.recipes.has((product, since))
      state.recipes.put((product, since), recipe)
      Reply(if is_correction { "replaced" } else { "added" })
    }
  }
}

fn add_entry(edit state: State, entry: Entry) -> Reply {
  if state.entries.has(entry.id) { fail Rejection(:exists, "entry {entry.id} already exists") }
  state.entries.insert(entry.id, entry)
  Reply("imported")
}
