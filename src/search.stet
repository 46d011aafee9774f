// Listing the pieces of a heat or of a plate, a page at a time. Pieces are in order of their
// plates, and oldest first within a plate, so a page's cursor is just the id of its last piece.
import error
import json { Json }
import server/http { Request, SignedIn }
import server/verbs { Verbs }
import ./records { Heat, TypedHeat, heat_of }
import ./replies { PieceReply }
import ./state { database, State }

pub fn add_routes(edit router: http.Router<Text>) {
  router.read("GET /pieces", by_heat)
  router.read("GET /plates/:id/pieces", by_plate)
}

type PageSize = Int where 1 <= it <= 1_000
data Paging is http.Query { after: Text? = none, limit: PageSize = 200 }
data Search is http.Query { heat: TypedHeat }

data Page { pieces: List<PieceReply>, next: Text? }
Page is Json { writes_null = true }

// A place in the order of pieces. The default is before them all.
data Position { plate_id: Text = "", piece_id: Text = "" }

fn by_heat(_: SignedIn<Text>, request: Request, search: Search, paging: Paging) -> Page {
  database.read(request, state => heat_page(state, heat_of(search.heat), paging))
}

fn heat_page(state: State, heat: Heat, paging: Paging) -> Page {
  start = position_of(state, paging.after)
  var found = List<PieceReply>()
  for plate in state.plates.all_with_key(it => it.heat, heat).from(start.plate_id) {
    after = if plate.key() == start.plate_id { start.piece_id[..] } else { "" }
    found.append(pieces_after(state, plate.key(), after, paging.limit + 1 - found.size))
    if found.size > paging.limit { break }
  }

  page_of(found, paging.limit)
}

fn by_plate(_: SignedIn<Text>, request: Request, id: Str, paging: Paging) -> Page {
  database.read(request, state => {
    if not state.plates.has(id) { fail error.not_found() }
    start = position_of(state, paging.after)
    if paging.after is not none and start.plate_id != id {
      fail error.with_field(error.bad_request("isn't a piece of this plate"), "after")
    }

    page_of(pieces_after(state, id, start.piece_id, paging.limit + 1), paging.limit)
  })
}

fn position_of(state: State, after: Text?) -> Position {
  piece_id = after else return Position {}
  piece = error.check_field("after", state.pieces.get(piece_id), "isn't a piece's id")
  Position { plate_id: piece.plate_id, piece_id }
}

fn pieces_after(state: State, plate_id: Str, after: Str, limit: Int) -> List<PieceReply> {
  rows = state.pieces.all_with_key(it => it.plate_id, plate_id).after(after).limit(limit).to_list()
  rows.map(((id, piece)) => replies.piece(state, id, piece))
}

// Callers look for one more piece than a page holds, which tells whether there's another page.
fn page_of(take found: List<PieceReply>, limit: PageSize) -> Page {
  if found.size <= limit { return Page { pieces: found, next: none } }
  found.truncate(limit)
  Page { next: found[limit - 1].id, pieces: found }
}
