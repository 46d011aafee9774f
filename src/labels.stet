// Correcting the mark that's painted on a piece.
import error
import json { Json }
import server/http { Request, Response, SignedIn }
import server/saved_state { Tx }
import server/verbs { Verbs }
import ./access
import ./records { FormerLabel, Label, Line, Piece }
import ./refusals
import ./state { database, State }
import ./tracing

pub fn add_routes(edit router: http.Router<Text>) {
  router.write("POST /pieces/:id/label", correct)
}

// `label` has no default, so that leaving it out can't clear one.
data NewLabel is Json { label: Label, reason: Line }

fn correct(caller: SignedIn<Text>, request: Request, id: Str, new: NewLabel) -> Response {
  claim before correct_label(_, _, piece_id, sent) { piece_id == id and sent == new }

  database.write(request, caller, (state, tx) => {
    correct_label(edit state, tx, id, new)
    http.json_of(200, tracing.piece_details(state, id))
  })
}

fn correct_label(edit state: State, tx: Tx, id: Str, new: NewLabel) {
  claim succeeds
    == ((old state).has_job(tx.user_id, :inspector)
      and (old state).pieces.row(id) is some(was)
      and was.status is not :voided
      and was.label != new.label)
  claim if succeeds {
    (old state).pieces.row(id) is some(was)
      and state.pieces.row(id) == Piece { ..was, label: new.label }
      and state.former_labels.row(id)?.last() is some(former)
      and former.label == was.label
      and former.corrected.reason == new.reason
  }

  // No other piece changes, and no plate's heat, cut, certificate or shipment.
  claim state.pieces.differs_only_at(old state.pieces, id)
  claim identical(state, State {
    ..old state,
    pieces: state.pieces,
    former_labels: state.former_labels,
  })

  corrected = access.correction(state, tx, new.reason)
  piece = error.found(state.pieces.get(id))
  refusals.check_not_void(piece)
  if new.label == piece.label {
    fail error.conflict("the piece already has that label", code: "same_label")
  }

  former = FormerLabel { label: piece.label, corrected }
  state.former_labels.put(id, state.former_labels_of(id) + [former])
  state.pieces.put(id, Piece { ..piece, label: new.label })
}
