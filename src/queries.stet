// The requests that only read.
import ./clearing
import ./listings { WarningDays }
import ./protocol { Query }
import ./recipes
import ./replies { Reply }
import ./state { State }
import ./values { ShipmentId }

pub fn run(state: State, query: Query, warning_days: WarningDays) -> Reply {
  match query {
    :entry(id) => reply_with([replies.entry_row(state.entry(id))])
    :parts(product, day) => {
      (since, recipe) = recipes.in_force(state.recipes, product, day)
      Reply { rows: replies.recipe_rows(recipe), summary: "recipe={since}" }
    }
    :show(id) => show(state, id)
    :clearance(document) => clearing.reply_for(state, document, state.clearance(document))
    :page(listing, cursor) => reply_with(listings.page(state, listing, cursor, warning_days))
  }
}

fn reply_with(take rows: List<Text>) -> Reply { Reply { rows, summary: "end" } }

fn show(state: State, id: ShipmentId) -> Reply {
  if state.declarations.get(id) is some(declaration) {
    return Reply { rows: replies.declaration_rows(declaration), summary: "sealed" }
  }

  shipment = state.shipment(id)
  var rows: List<Text> = [replies.shipment_row(id, shipment.export_date)]
  for (batch_id, batch) in state.batches_of(id) {
    rows.append(replies.draft_rows(batch_id, batch))

    // A draft may have been edited since its shortages were found.
    if shipment.stage is not :draft { rows.append(replies.shortage_rows(batch_id, batch)) }
  }

  Reply { rows, summary: shipment.stage.name }
}
