// "Jobs" in NOTES.md: who may make each kind of change.
part of state

fn check_jobs(before: State, after: State, edit tx: Tx) {
  State { people, plates, cuts, certificates, shipments, former_labels, .. } = after
  is_clerk = before.has_job(tx.user_id, :clerk)
  is_operator = before.has_job(tx.user_id, :operator)
  is_inspector = before.has_job(tx.user_id, :inspector)

  may_change_people = tx.keeps_rule(
    "only an admin gives out jobs",
    people.all_changes(before.people, (_, _, _) => tx.role >= admin_role),
  )
  proved require may_change_people

  may_change_plates = tx.keeps_rule(
    "a clerk registers a plate, and an inspector corrects it",
    plates.all_changes(before.plates, (_, old_plate, _) => {
      if old_plate is none { is_clerk } else { is_inspector }
    }),
  )
  proved require may_change_plates

  may_change_cuts = tx.keeps_rule(
    "an operator records a cut, and an inspector voids it",
    cuts.all_changes(before.cuts, (_, old_cut, _) => {
      if old_cut is none { is_operator } else { is_inspector }
    }),
  )
  proved require may_change_cuts

  may_change_certificates = tx.keeps_rule(
    "only an inspector changes a registered plate's certificates",
    certificates.all_changes(before.certificates, ((plate_id, _), _, _) => {
      is_inspector or (is_clerk and not before.plates.has(plate_id))
    }),
  )
  proved require may_change_certificates

  may_change_shipments = tx.keeps_rule(
    "a clerk makes a shipment, and an inspector voids it",
    shipments.all_changes(before.shipments, (_, old_shipment, _) => {
      if old_shipment is none { is_clerk } else { is_inspector }
    }),
  )
  proved require may_change_shipments

  may_change_labels = tx.keeps_rule(
    "only an inspector corrects a label",
    former_labels.all_changes(before.former_labels, (_, _, _) => is_inspector),
  )
  proved require may_change_labels

  // Only proved: nobody else changes a label by going around the former ones.
  if not tx.skips_proof {
    proved require is_inspector or after.keeps_labels_of(before)
  }
}
