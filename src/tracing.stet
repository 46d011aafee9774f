// Looking up a piece, and following it back to its plate.
import error
import format
import json { Json }
import server/http { Request, SignedIn }
import server/verbs { Verbs }
import ./certificates { CertificateReply }
import ./replies { PieceReply, StampReply }
import ./state { database, State }

pub fn add_routes(edit router: http.Router<Text>) {
  router.read("GET /pieces/:id", show)
  router.read("GET /pieces/:id/trace", trace_piece)
}

data CertifiedPiece is Json { piece: format.Flat<PieceReply>, certificates: List<CertificateReply> }

fn show(_: SignedIn<Text>, request: Request, id: Str) -> CertifiedPiece {
  database.read(request, state => certified_piece(state, id))
}

fn certified_piece(state: State, id: Str) -> CertifiedPiece {
  claim succeeds == state.pieces.has(id)
  claim if succeeds {
    piece = result.piece.value
    piece.id == id
      and piece.is_true_to(state)
      and certificates.are_in_force(result.certificates, state, piece.plate_id)
  }

  stored = error.found(state.pieces.get(id))
  CertifiedPiece {
    piece: format.Flat(replies.piece(state, id, stored)),
    certificates: certificates.carried_by(state, stored.plate_id),
  }
}

// A piece, and the entry that made it, which is a cut or the plate's registration.
data Step is Json { piece: PieceReply, recorded: StampReply }
data TraceReply is Json { lineage: List<Step>, certificates: List<CertificateReply> }

fn trace_piece(_: SignedIn<Text>, request: Request, id: Str) -> TraceReply {
  database.read(request, state => {
    piece = error.found(state.pieces.get(id))
    TraceReply {
      lineage: lineage(state, id),
      certificates: certificates.carried_by(state, piece.plate_id),
    }
  })
}

// Returns the steps from the plate down to this piece. A parent is older than its pieces, so the
// walk ends.
fn lineage(state: State, id: Str) -> List<Step> {
  var steps = List<Step>(), next_id: Text = id
  loop {
    stored = state.pieces.get(next_id) else panic("a cut's parent is never removed")
    piece = replies.piece(state, next_id, stored)
    cut_id = stored.made_by else {
      steps.push(Step { piece, recorded: replies.stamp(state.plate_of(stored).registered) })
      return steps.reversed()
    }

    cut = state.cuts.get(cut_id) else panic("a cut is never removed")
    steps.push(Step { piece, recorded: replies.stamp(cut.recorded) })
    next_id = cut.parent_id
  }
}
