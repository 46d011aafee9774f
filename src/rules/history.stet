// "History" in NOTES.md: nothing that was recorded is lost.
part of state

fn check_history(before: State, after: State, edit tx: Tx) {
  // A new table won't compile until it's listed here. Give it rules, here and in the other checks.
  State { people, plates, pieces, cuts, certificates, shipments, former_labels } = after

  plates_stay = tx.keeps_rule(
    "a plate is never removed or rewritten",
    plates.all_changes(before.plates, (_, old_plate, new_plate) => {
      was = old_plate else return true
      was.voided is none and new_plate is some(plate) and is_correction(was, plate)
    }),
  )
  proved require plates_stay

  pieces_stay = tx.keeps_rule(
    "a piece is never removed or rewritten",
    pieces.all_changes(before.pieces, (id, old_piece, new_piece) => {
      was = old_piece else return true
      piece = new_piece else return false
      piece == Piece { ..was, status: piece.status }
        or (piece == Piece { ..was, label: piece.label }
          and after.former_labels_of(id).size > before.former_labels_of(id).size)
    }),
  )
  proved require pieces_stay

  former_labels_stay = tx.keeps_rule(
    "former labels gain only what a piece in force has just lost",
    former_labels.all_changes(before.former_labels, (id, _, new_labels) => {
      (some(was), some(labels)) = (before.pieces.get(id), new_labels) else return false
      was.status is not :voided
        and pieces.get(id)?.label != was.label
        and labels.last() is some(former)
        and former.label == was.label
        and labels == before.former_labels_of(id) + [former]
    }),
  )
  proved require former_labels_stay

  cuts_stay = tx.keeps_rule(
    "a cut is never removed or rewritten",
    cuts.all_changes(before.cuts, (_, old_cut, new_cut) => {
      was = old_cut else return true
      was.voided is none and new_cut is some(cut) and cut == Cut { ..was, voided: cut.voided }
    }),
  )
  proved require cuts_stay

  certificates_stay = tx.keeps_rule(
    "a certificate is never removed or rewritten",
    certificates.all_changes(before.certificates, (_, old_certificate, new_certificate) => {
      was = old_certificate else return true
      was.withdrawn is none
        and new_certificate is some(certificate)
        and certificate == Certificate { ..was, withdrawn: certificate.withdrawn }
    }),
  )
  proved require certificates_stay

  shipments_stay = tx.keeps_rule(
    "a shipment is never removed or rewritten",
    shipments.all_changes(before.shipments, (_, old_shipment, new_shipment) => {
      was = old_shipment else return true
      was.voided is none
        and new_shipment is some(shipment)
        and shipment == Shipment { ..was, voided: shipment.voided }
    }),
  )
  proved require shipments_stay

  people_stay = tx.keeps_rule(
    "a person is never removed or renamed",
    people.all_changes(before.people, (_, old_person, new_person) => {
      was = old_person else return true
      new_person?.name == was.name
    }),
  )
  proved require people_stay

  // Only proved: a search can count on these between one page and the next.
  if not tx.skips_proof {
    proved require after.keeps_heats_of(before)
    proved require after.keeps_pieces_of(before)
  }
}

// Whether the plate was only voided, or was given a new heat and keeps the old one on record.
fn is_correction(was: Plate, plate: Plate) -> Bool {
  plate == Plate { ..was, voided: plate.voided }
    or (plate.former_heats.last() is some(former)
      and former.heat == was.heat
      and plate == Plate { ..was, heat: plate.heat, former_heats: was.former_heats + [former] })
}
