// The label that a piece was shipped with, which its package shows whatever is corrected later.
//
// It's stored in one of two shapes, and saved shipments rely on both:
// - If the label had been corrected before the piece left, it's in `Shipment.corrected_labels`.
// - Otherwise the piece left with its original label, and the shipment stores nothing. That's also
//   how every shipment was saved before labels could be corrected.
//
// An original label can always be found, since a correction adds the old label to the end of the
// piece's former ones, and those are never rewritten. `check_shipping` proves that a piece ships
// with the label that it has, and that no later change alters what `label_as_shipped` returns.
import ./records { Label, Piece, Shipment }
import ./state { State }

// Returns what a new shipment of these pieces has to store.
pub fn corrected_labels_of(state: State, piece_ids: [Text]) -> Map<Text, Label> {
  claim every id in piece_ids {
    if state.former_labels.has(id) {
      result.get(id) == state.pieces.row(id)?.label
    } else {
      result.get(id) is none
    }
  }

  Map.of(piece_ids.filter(id => state.former_labels.has(id)), id => (id, state.piece(id).label))
}

// Returns the label that one of the shipment's pieces went with. `piece` is the row of `id`.
pub fn label_as_shipped(state: State, shipment: Shipment, id: Str, piece: Piece) -> Label {
  if shipment.corrected_labels.get(id) is some(label) { return label }
  original_label(state, id, piece)
}

// That's the first of the piece's former labels. If it has none, it has never been corrected, and
// its present label is the original. This uses `read` so as not to copy a long list.
fn original_label(state: State, id: Str, piece: Piece) -> Label {
  state.former_labels.read(id, labels => labels.first()?.label else piece.label) else piece.label
}
