// Looking up a piece, and following it back to its plate.
import error
import json { Json }
import server/http { Request, SignedIn }
import server/verbs { Verbs }
import ./replies { PieceReply, StampReply }
import ./state { database, State }

pub fn add_routes(edit router: http.Router<Text>) {
  router.read("GET /pieces/:id", show)
  router.read("GET /pieces/:id/trace", trace_piece)
}

fn show(_: SignedIn<Text>, request: Request, id: Str) -> PieceReply {
  database.read(request, state => replies.piece(state, id, error.found(state.pieces.get(id))))
}

// A piece, and the entry that made it, which is a cut or the plate's registration.
data Step is Json { piece: PieceReply, recorded: StampReply }
data TraceReply is Json { lineage: List<Step> }

fn trace_piece(_: SignedIn<Text>, request: Request, id: Str) -> TraceReply {
  database.read(request, state => {
    if not state.pieces.has(id) { fail error.not_found() }
    TraceReply { lineage: lineage(state, id) }
  })
}

// Returns the steps from the plate down to this piece. A parent is older than its pieces, so the
// walk ends.
fn lineage(state: State, id: Str) -> List<Step> {
  var steps = List<Step>(), next_id: Text = id
  loop {
    stored = state.pieces.get(next_id) else panic("a cut's parent is never removed")
    piece = replies.piece(state, next_id, stored)
    cut_id = stored.made_by else {
      steps.push(Step { piece, recorded: replies.stamp(state.plate_of(stored).registered) })
      return steps.reversed()
    }

    cut = state.cuts.get(cut_id) else panic("a cut is never removed")
    steps.push(Step { piece, recorded: replies.stamp(cut.recorded) })
    next_id = cut.parent_id
  }
}
