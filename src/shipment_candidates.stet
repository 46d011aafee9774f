// Narrowing a search of shipments by the indexes, so that it doesn't read every one. A candidate
// needn't match, since `page_of` tests each. Its proof needs each function here to claim that it
// starts past the cursor and misses no shipment.
part of shipment_search

// Returns the ids past the cursor that may match, in order.
fn candidates(state: State, filters: Filters, after: Text?) -> List<Text> {
  claim rises(result)
  claim every id in result { is_past(id, after) }
  claim every id: Text {
    if is_due(id, state, filters, after) { result.has(id) }
  }

  if filters.order is some(order) { return ids_with(state, :order(order.line), after) }
  if filters.heat is some(heat) { return in_order(ids_of_heat(state, heat_of(heat), after)) }
  if filters.customer is some(customer) { return ids_with(state, :customer(customer.line), after) }
  if filters.outdated == "true" { return in_order(ids_with_withdrawals(state, after)) }
  state.shipments.all().after(after).keys()
}

// Returns the shipments that were sent as having this heat, or have a plate that has it now.
fn ids_of_heat(state: State, heat: Heat, after: Text?) -> List<Text> {
  claim every id in result { is_past(id, after) }
  claim every id: Text {
    if state.shipments.row(id) is some(shipment)
        and is_past(id, after)
        and is_of_heat(state, shipment, heat) {
      result.has(id)
    }
  }

  plate_ids = state.plates.all_with_key(it => it.heat, heat).keys()
  ids_with(state, :heat_as_shipped(heat), after) + ids_with_plates(state, plate_ids, after)
}

// Returns the shipments that have steel from a plate with a withdrawn certificate.
fn ids_with_withdrawals(state: State, after: Text?) -> List<Text> {
  claim every id in result { is_past(id, after) }
  claim every id: Text {
    if state.shipments.row(id) is some(shipment)
        and is_past(id, after)
        and packages.needs_a_call(state, shipment) {
      result.has(id)
    }
  }

  plate_ids = in_order(state.certificates.all_by(it => it.withdrawn).keys().map(key => key.0))
  prove every plate_id: Text, id: Text {
    if state.certificates.row((plate_id, id)) is some(stored) and stored.withdrawn is not none {
      plate_ids.has(plate_id)
    }
  }

  ids_with_plates(state, plate_ids, after)
}

fn ids_with_plates(state: State, plate_ids: [Text], after: Text?) -> List<Text> {
  claim every id in result { is_past(id, after) }
  claim every id: Text {
    if state.shipments.row(id) is some(shipment)
        and is_past(id, after)
        and shipment.plates.any(plate => plate_ids.has(plate.plate_id)) {
      result.has(id)
    }
  }

  var ids = List<Text>()
  for plate_id in plate_ids { ids.append(ids_with(state, :plate(plate_id), after)) }

  ids
}

// What to look for in one of the shipments' indexes.
type IndexKey = order(Text) | customer(Text) | heat_as_shipped(Text) | plate(Text)

// Returns the shipments past the cursor that have this key, in order.
fn ids_with(state: State, key: IndexKey, after: Text?) -> List<Text> {
  claim rises(result)
  claim every id in result { is_past(id, after) }
  claim every id: Text {
    if has_key(state, id, key) and is_past(id, after) { result.has(id) }
  }

  with_key = match key {
    :order(order) => state.shipments.all_with_key(it => it.order, order)
    :customer(customer) => state.shipments.all_with_key(it => it.customer, customer)
    :heat_as_shipped(heat) => state.shipments.all_with_key(it => it.heat, heat)
    :plate(plate_id) => state.shipments.all_with_key(it => it.plate_id, plate_id)
  }

  walk = with_key.after(after)
  prove every id: Text {
    if walk.plan.rows.get(id) is not none { is_past(id, after) }
  }

  walk.keys()
}

// Sorts the ids, and drops repeats.
fn in_order(ids: [Text]) -> List<Text> {
  claim rises(result)
  claim every id: Text { result.has(id) == ids.has(id) }

  Set.of(ids).into_list().sorted()
}
