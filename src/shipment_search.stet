// Listing shipments a page at a time. They're oldest first, which is the order of their ids.
import error
import json { Json }
import server/http { Request, SignedIn }
import server/verbs { Verbs }
import ./packages { Summary }
import ./records { Heat, Line, Shipment, TypedHeat, heat_of }
import ./search { Paging }
import ./state { database, State }

pub fn add_routes(edit router: http.Router<Text>) { router.read("GET /shipments", list) }

// A query's Bool would take other spellings too, such as 1.
type TrueOrFalse = Text where it is "true" | "false", "must be true or false"

data Filters { heat: TypedHeat?, customer: Line?, order: Line?, outdated: TrueOrFalse? }

// An empty filter is refused, or a recall with a blank heat would list every customer.
Filters is http.Query { null_is_none = false }

data Page { shipments: List<Summary>, next: Text? }
Page is Json { writes_null = true }

fn list(_: SignedIn<Text>, request: Request, filters: Filters, paging: Paging) -> Page {
  database.read(request, state => page_of(state, filters, paging))
}

fn page_of(state: State, filters: Filters, paging: Paging) -> Page {
  if paging.after is some(id) and not state.shipments.has(id) {
    fail error.with_field(error.bad_request("isn't a shipment's id"), "after")
  }

  var found = List<Summary>()
  for id in candidates(state, filters, paging.after) {
    shown = summary_if_matching(state, id, filters) else continue
    if found.size == paging.limit {
      return Page { next: found[found.size - 1].id, shipments: found }
    }

    found.push(shown)
  }

  Page { shipments: found, next: none }
}

// This doesn't copy the row, which may list thousands of pieces.
fn summary_if_matching(state: State, id: Str, filters: Filters) -> Summary? {
  state.shipments.read(id, shipment => {
    if matches(state, shipment, filters) {
      some(packages.summary(state, id, shipment))
    } else {
      none
    }
  }) else panic("an index has just listed it")
}

fn matches(state: State, shipment: Shipment, filters: Filters) -> Bool {
  if filters.customer is some(customer) and shipment.customer != customer { return false }
  if filters.order is some(order) and shipment.order != order { return false }
  if filters.heat is some(heat) and not has_heat(state, shipment, heat_of(heat)) { return false }
  filters.outdated is none or (filters.outdated == "true") == packages.is_outdated(state, shipment)
}

fn has_heat(state: State, shipment: Shipment, heat: Heat) -> Bool {
  shipment.plates.any(plate => plate.heat == heat or state.plates.get(plate.plate_id)?.heat == heat)
}

// Returns the ids past the cursor that may match, in order. It asks an index where there is one, so
// that a search doesn't read every shipment.
fn candidates(state: State, filters: Filters, after: Text?) -> List<Text> {
  if filters.order is some(order) {
    return state.shipments.all_with_key(it => it.order, order).after(after).keys()
  }

  if filters.heat is some(typed) {
    heat = heat_of(typed)
    plate_ids = state.plates.all_with_key(it => it.heat, heat).keys()
    sent_as = state.shipments.all_with_key(it => it.heat, heat).after(after).keys()
    return in_order(sent_as + ids_with_plates(state, plate_ids, after))
  }

  if filters.customer is some(customer) {
    return state.shipments.all_with_key(it => it.customer, customer).after(after).keys()
  }

  if filters.outdated == "true" {
    plate_ids = in_order(state.certificates.all_by(it => it.withdrawn).keys().map(key => key.0))
    return in_order(ids_with_plates(state, plate_ids, after))
  }

  state.shipments.all().after(after).keys()
}

fn ids_with_plates(state: State, plate_ids: [Text], after: Text?) -> List<Text> {
  plate_ids.flat_map(id => state.shipments.all_with_key(it => it.plate_id, id).after(after).keys())
}

// Sorts the ids, and drops repeats.
fn in_order(ids: [Text]) -> List<Text> { Set.of(ids).into_list().sorted() }
