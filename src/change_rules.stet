// The rules that every change to the stored tables has to follow, whichever command makes it.
part of state

pub State is saved_state.Stored {
  // This runs after every change, and nothing is saved if a rule is broken.
  fn rules(before: State, after: State, edit tx: saved_state.Tx) {
    kept_sealed = tx.keeps_rule(
      "a sealed shipment never changes",
      audit.sealed_shipments_are_fixed(before, after),
    )
    proved require kept_sealed

    kept_parts =
      tx.keeps_rule("an entry's part never changes", audit.parts_are_fixed(before, after))
    proved require kept_parts

    tx.guard_rule("entries are charged just what is declared", audit.charges_match(before, after))
    tx.guard_rule("draws are on eligible entries", audit.draws_are_eligible(before, after))
    tx.guard_rule("no entry is dated after its use", audit.dates_stay_in_order(before, after))
    tx.guard_rule("a clearance's record stays", audit.clearances_are_kept(before, after))
    tx.guard_rule("a cleared entry stays", audit.cleared_entries_are_kept(before, after))

    // These never run. They're proved of every change, including any that's added later.
    if not tx.skips_proof {
      proved require charges_nothing(before, after)
        or any id: ShipmentId { seals(before, after, id) }
        or any document: DocumentId {
          clears(before, after, document) or reverses(before, after, document)
        }

      proved require amends_nothing(before, after)
        or any id: EntryId { edits_only(before, after, id) }

      proof changes_keep_books(before, after)
      proved require if books_agree(before) { books_agree(after) }
      proved require if names_agree(before) { names_agree(after) }
      proved require if stages_agree(before) { stages_agree(after) }
    }
  }
}
