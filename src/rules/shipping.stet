// "Shipping" in NOTES.md: a new shipment records just what the customer was given. `check_history`
// keeps that from changing.
part of state

fn check_shipping(before: State, after: State, edit tx: Tx) {
  lists_own_plates = tx.keeps_rule(
    "a shipment lists just its pieces' plates",
    after.shipments.all_changes(before.shipments, (_, old_shipment, new_shipment) => {
      (none, some(shipment)) = (old_shipment, new_shipment) else return true
      plate_ids = shipment.piece_ids.map(piece_id => before.pieces.get(piece_id)?.plate_id)
      plate_ids.all(plate_id => shipment.plates.any(plate => plate_id == plate.plate_id))
        and shipment.plates.all(plate => plate_ids.any(plate_id => plate_id == plate.plate_id))
    }),
  )
  proved require lists_own_plates

  ships_with_present_labels = tx.keeps_rule(
    "a piece ships with the label that it has",
    after.shipments.all_changes(before.shipments, (_, old_shipment, new_shipment) => {
      (none, some(shipment)) = (old_shipment, new_shipment) else return true
      shipment.piece_ids.all(id => {
        before.pieces.get(id) is some(piece)
          and label_as_shipped(before, shipment, id, piece) == piece.label
      })
    }),
  )
  proved require ships_with_present_labels

  ships_with_heats_and_certificates = tx.keeps_rule(
    "steel ships with its heat, and with its certificates in force",
    after.shipments.all_changes(before.shipments, (_, old_shipment, new_shipment) => {
      (none, some(shipment)) = (old_shipment, new_shipment) else return true
      shipment.plates.all(plate => {
        in_force = before.certificate_ids_in_force(plate.plate_id)
        before.plates.get(plate.plate_id)?.heat == plate.heat
          and not plate.certificate_ids.is_empty()
          and plate.certificate_ids.all(id => in_force.has(id))
          and in_force.all(id => plate.certificate_ids.has(id))
      })
    }),
  )
  proved require ships_with_heats_and_certificates

  // Only proved: no later change alters the labels that an earlier shipment went with.
  if not tx.skips_proof {
    proved require after.keeps_shipped_labels_of(before)
  }
}
