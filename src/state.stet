// The stored tables, and the rules that every change to them has to follow.
import server/saved_state
import server/store
import ./entries { Entry }
import ./rejection { Rejection }
import ./values { EntryId }

pub type State { pub entries: store.Table<EntryId, Entry> = store.Table() }

pub State is store.Tables

pub const database = saved_state.Database<State>.new()

pub State is saved_state.Stored {
  // This runs after every change, and nothing is saved if a rule is broken.
  fn rules(_before: State, _after: State, edit _tx: saved_state.Tx) {}
}

pub fn State.entry(self, id: EntryId) -> Entry {
  @entries.get(id) else fail Rejection(:missing, "there is no entry {id}")
}
