// A clearance: one customs document that takes leftover parts off some entries.
import time { Date }
import ./values { EntryId, Note, Quantity }

pub const max_entries = 500

pub type Kind =
  | returned     // abroad, unused
  | transferred  // to another bonded factory
  | destroyed
  | duty_paid  // These stay in the country, and so still remain.

pub data Clearance {
  kind: Kind,
  date: Date,
  quantities: Map<EntryId, Quantity>,  // in the order that the clerk gave them
  clerk: Text,
  reversal: Reversal? = none,
}

pub data Reversal { clerk: Text, note: Note }
