// Listing shipments a page at a time. They're oldest first, which is the order of their ids.
part shipment_candidates, shipment_search_spec

import error
import json { Json }
import server/http { Request, SignedIn }
import server/verbs { Verbs }
import ./packages { Summary }
import ./pages { Paging, is_past }
import ./queries { names_in }
import ./records { Heat, Line, Shipment, TypedHeat, heat_of, trimmed }
import ./state { database, State }

pub fn add_routes(edit router: http.Router<Text>) { router.read("GET /shipments", list) }

// A query's Bool would take other spellings too, such as 1.
type TrueOrFalse = Text where it is "true" | "false", "must be true or false"

// A filter is trimmed as it's read, so the white space around it doesn't count toward the limit.
type Trimmed { line: Line }

Trimmed is Shown, FromText {
  misfit = "must have 1 to 200 bytes of text"
  fn text(self) -> Text { @line }
  fn read(text: Str) -> Trimmed? { Trimmed { line: try Line.of(trimmed(text)) } }
}

data Filters { heat: TypedHeat?, customer: Trimmed?, order: Trimmed?, outdated: TrueOrFalse? }

// An empty filter is refused, or a recall with a blank heat would list every customer.
Filters is http.Query { null_is_none = false }

data Page { shipments: List<Summary>, next: Text? }
Page is Json { writes_null = true }

fn list(_: SignedIn<Text>, request: Request, filters: Filters, paging: Paging) -> Page {
  claim before page_of(_, wanted, asked) { wanted == filters and asked == paging }

  queries.check_names(request, names_in<Filters> + names_in<Paging>)
  database.read(request, state => page_of(state, filters, paging))
}

fn page_of(state: State, filters: Filters, paging: Paging) -> Page {
  claim succeeds == if paging.after is some(id) { state.shipments.has(id) } else { true }
  claim if succeeds { are_in_order(result.shipments, state, filters, paging.after) }
  claim if succeeds {
    result.shipments.size <= paging.limit
      and if result.next is not none {
        result.shipments.size == paging.limit and result.next == result.shipments.last()?.id
      }
  }

  // It leaves out a shipment that's due only if its cursor leads on to that one.
  claim if succeeds {
    every id: Text {
      if is_due(id, state, filters, paging.after) {
        result.shipments.any(shown => shown.id == id) or (result.next is some(last) and last < id)
      }
    }
  }

  if paging.after is some(id) and not state.shipments.has(id) {
    fail error.with_field(error.bad_request("isn't a shipment's id"), "after")
  }

  var found = List<Summary>()
  ids = candidates(state, filters, paging.after)
  for done, id in ids {
    invariant every shown in found {
      every i in done..ids.size { shown.id < ids[i] }
    }

    invariant every i in 0..done {
      if is_due(ids[i], state, filters, paging.after) { found.any(shown => shown.id == ids[i]) }
    }

    shown = summary_if_matching(state, id, filters) else continue
    if found.size == paging.limit {
      return Page { next: found[found.size - 1].id, shipments: found }
    }

    found.push(shown)
  }

  Page { shipments: found, next: none }
}

// This doesn't copy the row, which may list thousands of pieces.
fn summary_if_matching(state: State, id: Str, filters: Filters) -> Summary? {
  claim state.shipments.row(id) is some(shipment)
    and (result is not none) == is_wanted(state, shipment, filters)
  claim if result is some(shown) { shown.id == id and shown.is_true_to(state) }

  state.shipments.read(id, shipment => {
    if matches(state, shipment, filters) {
      some(packages.summary(state, id, shipment))
    } else {
      none
    }
  }) else panic("an index has just listed it")
}

fn matches(state: State, shipment: Shipment, filters: Filters) -> Bool {
  claim result == is_wanted(state, shipment, filters)

  if filters.customer is some(customer) and trimmed(shipment.customer) != customer.line {
    return false
  }

  if filters.order is some(order) and trimmed(shipment.order) != order.line { return false }
  if filters.heat is some(heat) and not has_heat(state, shipment, heat_of(heat)) { return false }
  filters.outdated is none or (filters.outdated == "true") == packages.is_outdated(state, shipment)
}

fn has_heat(state: State, shipment: Shipment, heat: Heat) -> Bool {
  shipment.plates.any(plate => plate.heat == heat or state.plates.get(plate.plate_id)?.heat == heat)
}
