// "Lineage" in NOTES.md: every piece leads back to its plate, whose certificates in force are for
// its heat. A piece reads both from there, as `replies.piece` and `certificates.carried_by` claim.
part of state

fn check_lineage(before: State, after: State, edit tx: Tx) {
  State { plates, pieces, cuts, certificates, .. } = after

  new_piece_has_parents_plate = tx.keeps_rule(
    "a piece comes with its cut, and belongs to its parent's plate",
    pieces.all_changes(before.pieces, (id, old_piece, new_piece) => {
      (none, some(piece)) = (old_piece, new_piece) else return true
      cut_id = piece.made_by else return piece.plate_id == id and plates.has(id)
      not before.cuts.has(cut_id)
        and cuts.get(cut_id) is some(cut)
        and before.pieces.get(cut.parent_id)?.plate_id == piece.plate_id
    }),
  )
  proved require new_piece_has_parents_plate

  // A certificate and its plate could come to differ by a change to either, so each has a rule.
  certificate_has_plates_heat = tx.keeps_rule(
    "a certificate in force is for its plate's heat",
    certificates.all_changes(before.certificates, ((plate_id, _), _, new_certificate) => {
      certificate = new_certificate else return true
      certificate.withdrawn is not none or plates.get(plate_id)?.heat == certificate.heat
    }),
  )
  proved require certificate_has_plates_heat

  certified_plate_keeps_heat = tx.keeps_rule(
    "a heat isn't corrected under a certificate in force",
    plates.all_changes(before.plates, (id, old_plate, new_plate) => {
      (some(was), some(plate)) = (old_plate, new_plate) else return true
      plate.heat == was.heat or not after.has_certificate_in_force(id)
    }),
  )
  proved require certified_plate_keeps_heat
}
