// "Single use" in NOTES.md: no piece is cut twice, is in two shipments, or is both shipped and cut.
part of state

fn check_single_use(before: State, after: State, edit tx: Tx) {
  State { plates, pieces, cuts, shipments, .. } = after

  cut_uses_up_parent = tx.keeps_rule(
    "a cut uses up the whole of an uncut plate or remnant",
    cuts.all_changes(before.cuts, (id, old_cut, new_cut) => {
      (none, some(cut)) = (old_cut, new_cut) else return true
      before.pieces.get(cut.parent_id) is some(parent)
        and parent.status is :uncut
        and parent.kind is :plate | :remnant
        and parent.weight == cut.weight
        and pieces.get(cut.parent_id)?.status == :cut(id)
    }),
  )
  proved require cut_uses_up_parent

  status_follows_entries = tx.keeps_rule(
    "a piece's status follows its cuts and shipments",
    pieces.all_changes(before.pieces, (id, old_piece, new_piece) => {
      (some(was), some(piece)) = (old_piece, new_piece) else return true
      match (was.status, piece.status) {
        (:uncut, :cut(cut_id)) => cuts.get(cut_id)?.parent_id == id
        (:cut(cut_id), :uncut) => after.is_cut_void(cut_id)
        (:uncut, :voided) => match piece.made_by {
          some(cut_id) => after.is_cut_void(cut_id)
          none => plates.get(id) is some(plate) and plate.voided is not none
        }
        (:uncut, :shipped(shipment_id)) =>
          shipments.has(shipment_id) and not before.shipments.has(shipment_id)
        (:shipped(shipment_id), :uncut) => after.is_shipment_void(shipment_id)
        (old_status, new_status) => old_status == new_status
      }
    }),
  )
  proved require status_follows_entries

  void_cut_voids_pieces = cuts.all_changes(before.cuts, (id, _, _) => {
    not after.is_cut_void(id)
      or pieces.all_with_key(it => it.made_by, id).values().all(piece => piece.status is :voided)
  })

  tx.guard_rule("a void cut's pieces are all void", void_cut_voids_pieces)

  // Its proof needs a fact about the rows that the change doesn't touch.
  if not tx.skips_proof {
    proved require if before.pieces_lead_to_plates() { void_cut_voids_pieces }
  }

  shipment_takes_uncut_pieces = tx.keeps_rule(
    "a shipment takes uncut pieces, and no scrap",
    shipments.all_changes(before.shipments, (id, old_shipment, new_shipment) => {
      (none, some(shipment)) = (old_shipment, new_shipment) else return true
      shipment.piece_ids.all(piece_id => {
        before.pieces.get(piece_id) is some(piece)
          and piece.status is :uncut
          and piece.kind is not :scrap
          and pieces.get(piece_id)?.status == :shipped(id)
      })
    }),
  )
  proved require shipment_takes_uncut_pieces

  void_shipment_frees_pieces = tx.keeps_rule(
    "voiding a shipment frees all of its pieces",
    shipments.all_changes(before.shipments, (_, _, new_shipment) => {
      shipment = new_shipment else return true
      shipment.voided is none
        or shipment.piece_ids.all(piece_id => pieces.get(piece_id)?.status == :uncut)
    }),
  )
  proved require void_shipment_frees_pieces
}

fn State.is_cut_void(self, id: Str) -> Bool {
  @cuts.get(id) is some(cut) and cut.voided is not none
}

// This is asked for each of a shipment's pieces, so it mustn't copy the row.
fn State.is_shipment_void(self, id: Str) -> Bool {
  claim result == (@shipments.row(id) is some(shipment) and shipment.voided is not none)

  @shipments.read(id, shipment => shipment.voided is not none) == true
}
