// Looking up a piece, and following it back to its plate.
import error
import format
import json { Json }
import server/http { Request, SignedIn }
import server/verbs { Verbs }
import ./certificates { CertificateReply }
import ./replies { CorrectionReply, PieceReply, StampReply }
import ./state { database, State }

pub fn add_routes(edit router: http.Router<Text>) {
  router.read("GET /pieces/:id", show)
  router.read("GET /pieces/:id/trace", trace_piece)
}

pub data FormerLabelReply is Json { label: Text, corrected: CorrectionReply }

// Any piece, whether or not it has a certificate, with what a list of pieces leaves out.
pub data PieceDetails is Json {
  piece: format.Flat<PieceReply>,
  former_labels: List<FormerLabelReply>,
  certificates: List<CertificateReply>,
}

fn show(_: SignedIn<Text>, request: Request, id: Str) -> PieceDetails {
  database.read(request, state => piece_details(state, id))
}

pub fn piece_details(state: State, id: Str) -> PieceDetails {
  claim succeeds == state.pieces.has(id)
  claim if succeeds {
    piece = result.piece.value
    piece.id == id
      and piece.is_true_to(state)
      and certificates.are_in_force(result.certificates, state, piece.plate_id)
  }

  claim if succeeds {
    kept = state.former_labels.row(id) else []
    result.former_labels.size == kept.size and every i in 0..kept.size {
      result.former_labels[i].label == kept[i].label
        and replies.shows_correction(result.former_labels[i].corrected, kept[i].corrected)
    }
  }

  stored = error.found(state.pieces.get(id))
  PieceDetails {
    piece: format.Flat(replies.piece(state, id, stored)),
    former_labels: state.former_labels_of(id).map(former => FormerLabelReply {
      label: former.label,
      corrected: replies.correction(former.corrected),
    }),
    certificates: certificates.carried_by(state, stored.plate_id),
  }
}

// A piece, and the entry that made it, which is a cut or the plate's registration.
data Step is Json { piece: PieceReply, recorded: StampReply }
data TraceReply is Json { lineage: List<Step>, certificates: List<CertificateReply> }

// Whether the step shows a stored piece, with who made it and when.
spec fn Step.is_true_to(self, state: State) -> Bool {
  @piece.is_true_to(state) and match @piece.made_by_cut {
    none => state.plates.row(@piece.plate_id) is some(plate) and @recorded.shows(plate.registered)
    some(cut_id) => state.cuts.row(cut_id) is some(cut) and @recorded.shows(cut.recorded)
  }
}

spec fn Step.was_cut_from(self, parent_id: Text, state: State) -> Bool {
  @piece.made_by_cut is some(cut_id) and state.cuts.row(cut_id)?.parent_id == parent_id
}

// Whether the steps run from a piece that no cut made down to this one, and skip no cut.
spec fn is_lineage(steps: [Step], state: State, id: Text) -> Bool {
  steps.size > 0
    and steps[0].piece.made_by_cut is none
    and steps[steps.size - 1].piece.id == id
    and (every step in steps { step.is_true_to(state) })
    and every i in 1..steps.size { steps[i].was_cut_from(steps[i - 1].piece.id, state) }
}

fn trace_piece(_: SignedIn<Text>, request: Request, id: Str) -> TraceReply {
  database.read(request, state => trace_of(state, id))
}

fn trace_of(state: State, id: Str) -> TraceReply {
  claim succeeds == state.pieces.has(id)
  claim if succeeds { is_lineage(result.lineage, state, id) }

  // A customer is never shown one plate's history with another's heat or certificates.
  claim if succeeds and state.pieces_lead_to_plates() {
    result.lineage.first() is some(plate)
      and certificates.are_in_force(result.certificates, state, plate.piece.id)
      and every step in result.lineage {
        step.piece.plate_id == plate.piece.id and step.piece.heat == plate.piece.heat
      }
  }

  piece = error.found(state.pieces.get(id))
  TraceReply {
    lineage: lineage(state, id),
    certificates: certificates.carried_by(state, piece.plate_id),
  }
}

// Returns the steps from the plate down to this piece. A parent is older than its pieces, so the
// walk ends.
fn lineage(state: State, id: Str) -> List<Step> {
  claim is_lineage(result, state, id)
  claim if state.pieces_lead_to_plates() {
    every step in result { state.pieces.row(id)?.plate_id == step.piece.plate_id }
  }

  var steps = List<Step>(), next_id: Text = id
  loop {
    invariant every step in steps { step.is_true_to(state) }
    invariant every i in 1..steps.size { steps[i - 1].was_cut_from(steps[i].piece.id, state) }
    invariant if steps.is_empty() {
      next_id == id
    } else {
      steps[0].piece.id == id and steps[steps.size - 1].was_cut_from(next_id, state)
    }

    invariant if state.pieces_lead_to_plates() {
      state.pieces.row(next_id)?.plate_id == state.pieces.row(id)?.plate_id
        and every step in steps { state.pieces.row(id)?.plate_id == step.piece.plate_id }
    }

    stored = state.piece(next_id)
    piece = replies.piece(state, next_id, stored)
    cut_id = stored.made_by else {
      steps.push(Step { piece, recorded: replies.stamp(state.plate(stored.plate_id).registered) })
      return steps.reversed()
    }

    cut = state.cut(cut_id)
    steps.push(Step { piece, recorded: replies.stamp(cut.recorded) })
    next_id = cut.parent_id
  }
}
