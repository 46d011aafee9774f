// Listing the pieces of a heat or of a plate, a page at a time. Pieces are in order of their
// plates, and oldest first within a plate, so a page's cursor is just the id of its last piece.
part search_spec

import error
import json { Json }
import server/http { Request, SignedIn }
import server/verbs { Verbs }
import ./pages { PageSize, Paging, is_past }
import ./queries { names_in }
import ./records { Heat, TypedHeat, heat_of }
import ./replies { PieceReply }
import ./state { database, State }

pub fn add_routes(edit router: http.Router<Text>) {
  router.read("GET /pieces", by_heat)
  router.read("GET /plates/:id/pieces", by_plate)
}

data Search is http.Query { heat: TypedHeat }

data Page { pieces: List<PieceReply>, next: Text? }
Page is Json { writes_null = true }

fn by_heat(_: SignedIn<Text>, request: Request, search: Search, paging: Paging) -> Page {
  claim before heat_page(_, heat, asked) { heat == search.heat.upper_ascii() and asked == paging }

  queries.check_names(request, names_in<Search> + names_in<Paging>)
  database.read(request, state => heat_page(state, heat_of(search.heat), paging))
}

fn heat_page(state: State, heat: Heat, paging: Paging) -> Page {
  claim succeeds == is_cursor_of(paging.after, :heat(heat), state)
  claim if succeeds { result.is_page_of(:heat(heat), state, paging.after) }
  claim if succeeds { result.fills(paging.limit) }

  start_plate = plate_of_cursor(state, paging.after)
  if start_plate is some(id) and not has_had_heat(state, id, heat) {
    fail error.with_field(error.bad_request("isn't a piece of this heat"), "after")
  }

  var found = List<PieceReply>()
  for plate in state.plates.all_with_key(it => it.heat, heat).from(start_plate else "") {
    invariant found.size <= paging.limit
    invariant are_in_order(found, :heat(heat), state, paging.after)
    invariant every shown in found {
      every id: Text {
        if _rest.rows_left().get(id) is not none { shown.plate_id < id }
      }
    }

    invariant every id: Text {
      if is_due(id, :heat(heat), state, paging.after) and state.pieces.row(id) is some(piece) {
        found.any(shown => shown.id == id) or _rest.rows_left().get(piece.plate_id) is not none
      }
    }

    after = if start_plate == plate.key() { paging.after } else { none }
    found.append(pieces_after(state, plate.key(), after, paging.limit + 1 - found.size))
    if found.size > paging.limit { break }
  }

  page_of(found, paging.limit)
}

// A former heat counts, since the cursor's plate may have been corrected since the last page.
fn has_had_heat(state: State, plate_id: Str, heat: Heat) -> Bool {
  state.plates.get(plate_id) is some(plate)
    and (plate.heat == heat or plate.former_heats.any(former => former.heat == heat))
}

fn by_plate(_: SignedIn<Text>, request: Request, id: Str, paging: Paging) -> Page {
  claim before plate_page(_, plate_id, asked) { plate_id == id and asked == paging }

  queries.check_names(request, names_in<Paging>)
  database.read(request, state => plate_page(state, id, paging))
}

fn plate_page(state: State, plate_id: Str, paging: Paging) -> Page {
  claim succeeds
    == (state.plates.has(plate_id) and is_cursor_of(paging.after, :plate(plate_id), state))
  claim if succeeds { result.is_page_of(:plate(plate_id), state, paging.after) }
  claim if succeeds { result.fills(paging.limit) }

  if not state.plates.has(plate_id) { fail error.not_found() }
  if plate_of_cursor(state, paging.after) is some(other) and other != plate_id {
    fail error.with_field(error.bad_request("isn't a piece of this plate"), "after")
  }

  page_of(pieces_after(state, plate_id, paging.after, paging.limit + 1), paging.limit)
}

// Returns none for the first page, which has no cursor.
fn plate_of_cursor(state: State, after: Text?) -> Text? {
  error.check_field("after", state.pieces.get(try after), "isn't a piece's id").plate_id
}

fn pieces_after(state: State, plate_id: Str, after: Text?, limit: Int) -> List<PieceReply> {
  require 1 <= limit <= 1_001
  claim result.size <= limit
  claim every shown in result {
    shown.is_true_to(state) and shown.plate_id == plate_id and is_past(shown.id, after)
  }

  claim every i in 0..result.size {
    every j in 0..i { result[j].id < result[i].id }
  }

  claim every id: Text {
    if state.pieces.row(id)?.plate_id == plate_id and is_past(id, after) {
      result.any(shown => shown.id == id) or (result.size == limit and result[limit - 1].id < id)
    }
  }

  walk = state.pieces.all_with_key(it => it.plate_id, plate_id).after(after)
  prove every id: Text {
    if walk.plan.rows.get(id) is not none { is_past(id, after) }
  }

  rows = walk.limit(limit).to_list()
  rows.map(((id, piece)) => replies.piece(state, id, piece))
}

// Callers look for one more piece than a page holds, which tells whether there's another page.
fn page_of(take found: List<PieceReply>, limit: PageSize) -> Page {
  if found.size <= limit { return Page { pieces: found, next: none } }
  found.truncate(limit)
  Page { next: found[limit - 1].id, pieces: found }
}
