// Hands each request that writes to the module for its part of the job: recording, drafting,
// matching, sealing or clearing. A command edits a copy of the State, which is discarded if the
// request is refused, so it doesn't have to undo its earlier edits.
import ./clearances { Clearance, Reversal }
import ./clearing
import ./drafting
import ./guarantees {
  amends, amends_nothing, charges_nothing, clears, names_agree, reverses, seals, stages_agree,
  was_reviewed,
}
import ./listings { WarningDays }
import ./matching
import ./protocol { Command }
import ./recording
import ./replies { Reply }
import ./sealing
import ./shipments { Explanation }
import ./state { State }

pub fn run(
  edit state: State,
  command: Command,
  clerk: Str,
  now: Moment,
  warning_days: WarningDays,
) -> Reply {
  claim if succeeds {
    match command {
      :seal(id, _) => seals(old state, state, id)
      :clear(document, _, _, _) => clears(old state, state, document)
      :reverse_clearance(document, _) => reverses(old state, state, document)
      else => charges_nothing(old state, state)
    }
  }

  // Only an amendment edits an entry's quantity or dates.
  claim if succeeds {
    match command {
      :amend_entry(id, amendment) => amends(old state, state, id, amendment)
      else => amends_nothing(old state, state)
    }
  }

  // A clearance or a reversal is recorded as it was asked for, in its clerk's name.
  claim if succeeds and command is :clear(document, kind, date, quantities) {
    state.clearances.row(document) is some(recorded)
      and identical(recorded, Clearance { kind, date, quantities, clerk })
  }

  claim if succeeds and command is :reverse_clearance(document, note) {
    state.clearances.row(document)?.reversal == some(Reversal { clerk, note })
  }

  claim if succeeds and command is :seal(id, code) {
    state.declarations.row(id) is some(declaration) and was_reviewed(declaration, clerk, code)
  }

  claim if succeeds and names_agree(old state) { names_agree(state) }
  claim if succeeds and stages_agree(old state) { stages_agree(state) }

  match command {
    :add_entry(entry) => recording.add_entry(edit state, entry)
    :amend_entry(id, amendment) => recording.amend_entry(edit state, id, amendment)
    :void_entry(id) => recording.void_entry(edit state, id)
    :set_recipe(product, since, recipe) => recording.set_recipe(edit state, product, since, recipe)
    :open(id, export_date) => drafting.open(edit state, id, export_date)
    :set_export_date(id, export_date) => drafting.set_export_date(edit state, id, export_date)
    :set_units(id, batch, units) => drafting.set_units(edit state, id, batch, units)
    :set_scrap(id, batch, part, quantity) =>
      drafting.set_scrap(edit state, id, batch, part, quantity)
    :drop_batch(id, batch) => drafting.drop_batch(edit state, id, batch)
    :cancel(id) => drafting.cancel(edit state, id)
    :match_shipment(id) => matching.match_shipment(edit state, id)
    :explain(id, batch, part, quantity, cause, note) =>
      matching.explain(edit state, id, batch, part, Explanation { quantity, cause, note, clerk })
    :revise(id) => matching.revise(edit state, id)
    :seal(id, code) => sealing.seal(edit state, id, code, clerk, now, warning_days)
    :clear(document, kind, date, quantities) =>
      clearing.clear(edit state, document, Clearance { kind, date, quantities, clerk })
    :reverse_clearance(document, note) =>
      clearing.reverse_clearance(edit state, document, Reversal { clerk, note })
  }
}
