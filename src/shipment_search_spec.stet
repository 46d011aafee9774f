// What a page of shipments has to hold.
part of shipment_search

spec fn has_key(state: State, id: Text, key: IndexKey) -> Bool {
  state.shipments.row(id) is some(shipment) and match key {
    :order(order) => trimmed(shipment.order) == order
    :customer(customer) => trimmed(shipment.customer) == customer
    :heat_as_shipped(heat) => shipment.plates.any(plate => plate.heat == heat)
    :plate(plate_id) => shipment.plates.any(plate => plate.plate_id == plate_id)
  }
}

spec fn is_of_heat(state: State, shipment: Shipment, heat: Text) -> Bool {
  any plate in shipment.plates {
    plate.heat == heat or state.plates.row(plate.plate_id)?.heat == heat
  }
}

spec fn is_wanted(state: State, shipment: Shipment, filters: Filters) -> Bool {
  (if filters.heat is some(heat) { is_of_heat(state, shipment, heat.upper_ascii()) })
    and (if filters.customer is some(customer) { trimmed(shipment.customer) == customer.line })
    and (if filters.order is some(order) { trimmed(shipment.order) == order.line })
    and if filters.outdated is some(flag) {
      packages.needs_a_call(state, shipment) == (flag == "true")
    }
}

// Whether a client who holds this cursor has still to be given the shipment.
spec fn is_due(id: Text, state: State, filters: Filters, after: Text?) -> Bool {
  state.shipments.row(id) is some(shipment)
    and is_wanted(state, shipment, filters)
    and is_past(id, after)
}

spec fn rises(ids: [Text]) -> Bool {
  every i in 0..ids.size {
    every j in 0..i { ids[j] < ids[i] }
  }
}

// Whether each of these is due and is shown as it's stored, and they're in order.
spec fn are_in_order(shown: [Summary], state: State, filters: Filters, after: Text?) -> Bool {
  (every one in shown {
    one.is_true_to(state) and is_due(one.id, state, filters, after)
  })
    and every i in 0..shown.size {
      every j in 0..i { shown[j].id < shown[i].id }
    }
}

// A recall reaches each customer who holds steel of the heat, however the plate was corrected. And
// it reaches nobody else, unless they were told that they had that heat.
pub proof fn heat_follows_the_pieces(state: State, id: Text, shipment: Shipment, heat: Text) {
  require state.shipments_list_their_plates(), state.shipments.row(id) == shipment
  claim is_of_heat(state, shipment, heat) == any piece_id in shipment.piece_ids {
    state.pieces.row(piece_id) is some(piece)
      and (state.plates.row(piece.plate_id)?.heat == heat
        or shipment.plates.any(sent => sent.plate_id == piece.plate_id and sent.heat == heat))
  }
}
