// The commands that take a shipment from a draft, through its shortages, to being ready to seal.
import ./replies { Reply }
import ./shipments { Shipment }
import ./state { State }
import ./values { ShipmentId }
import ./worksheets

// Matching reserves nothing, so an abandoned shipment never holds up another.
pub fn match_shipment(edit state: State, id: ShipmentId) -> Reply {
  shipment = state.shipment_for(:match_parts, id)
  worksheet = worksheets.work_out(state, id)
  rows = replies.worksheet_rows(worksheet)
  shortages = worksheet.count_shortages()
  if shortages > 0 {
    state.shipments.put(id, Shipment { ..shipment, stage: :resolving })
    Reply { rows, summary: "resolving unexplained={shortages}" }
  } else {
    state.shipments.put(id, Shipment { ..shipment, stage: :ready })
    Reply { rows, summary: "ready" }
  }
}

pub fn revise(edit state: State, id: ShipmentId) -> Reply {
  shipment = state.shipment_for(:revise, id)
  state.shipments.put(id, Shipment { ..shipment, stage: :draft })
  Reply("draft")
}
