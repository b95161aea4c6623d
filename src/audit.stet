// Checks a change against the stored rows. It works from the draws themselves, and shares no
// arithmetic with the code that matches, seals and clears.
import time { Date }
import ./clearances { Clearance }
import ./declarations { Declaration }
import ./state { State }
import ./values { Amount, EntryId }

// A table has no loop over its changes, so `all_changes` stands in for one where its result is
// dropped. It goes on to the next change for as long as it's given true.
const keep_going = true

data Charge { exported: Amount = 0, scrapped: Amount = 0, paid: Amount = 0 }

// Entries are charged just what the new declarations draw and the new clearances take, and are
// refunded just what the newly reversed ones took.
pub fn charges_match(before: State, after: State) -> Bool {
  var expected = Map<EntryId, Charge>()
  for declaration in new_declarations(before, after) {
    for batch in declaration.worksheet.batches {
      for draw in batch.lines.flat_map(line => line.allocation.draws) {
        edit charge = expected.get_or_insert(draw.entry, Charge {})
        charge.exported += draw.exported
        charge.scrapped += draw.scrapped
      }
    }
  }

  _ = after.clearances.all_changes(before.clearances, (_, was, now) => {
    if was is some(clearance) { add_cleared(edit expected, clearance, sign: -1) }
    if now is some(clearance) { add_cleared(edit expected, clearance, sign: 1) }
    keep_going
  })

  expected.all((id, charge) => charge_between(before, after, id) == charge)
    and after.entries.all_changes(before.entries, (id, _, _) => {
      expected.has(id) or charge_between(before, after, id) == Charge {}
    })
}

fn add_cleared(edit charges: Map<EntryId, Charge>, clearance: Clearance, sign: Int) {
  if clearance.reversal is not none { return }
  for id, quantity in clearance.quantities {
    edit charge = charges.get_or_insert(id, Charge {})
    match clearance.kind {
      :returned | :transferred => charge.exported += quantity * sign
      :destroyed => charge.scrapped += quantity * sign
      :duty_paid => charge.paid += quantity * sign
    }
  }
}

// An entry that doesn't exist has been charged nothing.
fn charge_between(before: State, after: State, id: EntryId) -> Charge {
  was = before.entries.get(id)
  now = after.entries.get(id)
  Charge {
    exported: (now?.exported else 0) - (was?.exported else 0),
    scrapped: (now?.scrapped else 0) - (was?.scrapped else 0),
    paid: (now?.paid else 0) - (was?.paid else 0),
  }
}

// Every new draw is on a stored entry for that part, which was in time for the build and the
// export.
pub fn draws_are_eligible(before: State, after: State) -> Bool {
  new_declarations(before, after).all(declaration => {
    export_date = declaration.worksheet.export_date
    declaration.worksheet.batches.all(batch => batch.lines.all(line => {
      line.allocation.draws.all(draw => {
        after.entries.get(draw.entry) is some(entry)
          and entry.part == line.allocation.need.part
          and entry.date <= batch.id.built
          and entry.deadline >= export_date
      })
    }))
  })
}

pub fn parts_are_fixed(before: State, after: State) -> Bool {
  after.entries.all_changes(before.entries, (_, old_entry, new_entry) => {
    (some(was), some(now)) = (old_entry, new_entry) else return true
    was.part == now.part
  })
}

// No entry is moved past an unreversed clearance that names it, or a sealed build that drew on it.
pub fn dates_stay_in_order(before: State, after: State) -> Bool {
  after.entries.all_changes(before.entries, (id, old_entry, new_entry) => {
    (some(was), some(now)) = (old_entry, new_entry) else return true
    now.date <= was.date or not is_used_before(after, id, now.date)
  })
}

fn is_used_before(state: State, id: EntryId, day: Date) -> Bool {
  for found in state.declarations.all_by(it => it.by_entry).under(id) {
    is_drawn_before = found.read(declaration => declaration.worksheet.batches.any(batch => {
      batch.lines.any(line => {
        line.allocation.need.batch.built < day and line.allocation.draws.any(it => it.entry == id)
      })
    }))

    if is_drawn_before { return true }
  }

  earlier = state.clearances.all_by(it => it.by_entry).under(id).before((id, day))
  earlier.any(found => found.read(clearance => clearance.reversal is none))
}

pub fn sealed_shipments_are_fixed(before: State, after: State) -> Bool {
  after.declarations.all_old_rows(before.declarations, _ => false)
    and after.shipments.all_old_rows(before.shipments, shipment => shipment.stage is not :sealed)
}

// The only edit to a clearance is to reverse it, once.
pub fn clearances_are_kept(before: State, after: State) -> Bool {
  after.clearances.all_changes(before.clearances, (_, old_clearance, new_clearance) => {
    was = old_clearance else return true
    new_clearance is some(now) and Clearance { ..now, reversal: none } == was
  })
}

pub fn cleared_entries_are_kept(before: State, after: State) -> Bool {
  after.entries.all_changes(before.entries, (id, _, now) => {
    now is not none or after.clearance_naming(id) is none
  })
}

fn new_declarations(before: State, after: State) -> List<Declaration> {
  var added = List<Declaration>()
  _ = after.declarations.all_changes(before.declarations, (_, was, now) => {
    if was is none and now is some(declaration) { added.push(declaration) }
    keep_going
  })

  added
}
