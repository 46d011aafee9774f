// Correcting the mark that's painted on a piece.
import error
import json { Json }
import server/http { Request, Response, SignedIn }
import server/saved_state { Tx }
import server/verbs { Verbs }
import ./access
import ./records { FormerLabel, Label, Line, Piece }
import ./state { database, State }
import ./tracing

pub fn add_routes(edit router: http.Router<Text>) {
  router.write("POST /pieces/:id/label", correct)
}

// `label` has no default, so that leaving it out can't clear one.
data NewLabel is Json { label: Label, reason: Line }

fn correct(caller: SignedIn<Text>, request: Request, id: Str, new: NewLabel) -> Response {
  database.write(request, caller, (state, tx) => {
    correct_label(edit state, tx, id, new)
    http.json_of(200, tracing.certified_piece(state, id))
  })
}

fn correct_label(edit state: State, tx: Tx, id: Str, new: NewLabel) {
  corrected = access.correction(state, tx, new.reason)
  piece = error.found(state.pieces.get(id))
  if piece.status is :voided {
    fail error.conflict("this piece was entered by mistake", code: "voided")
  }

  if new.label == piece.label {
    fail error.conflict("the piece already has that label", code: "same_label")
  }

  former = FormerLabel { label: piece.label, corrected }
  state.former_labels.put(id, state.former_labels_of(id) + [former])
  state.pieces.put(id, Piece { ..piece, label: new.label })
}
