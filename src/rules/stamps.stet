// "Stamps" in NOTES.md: every entry says who made it, and when.
part of state

fn check_stamps(before: State, after: State, edit tx: Tx) {
  State { plates, cuts, certificates, shipments, former_labels, .. } = after

  // Otherwise a clerk or an operator could enter a correction along with what it corrects.
  entries_start_uncorrected = tx.keeps_rule(
    "a new entry has no corrections",
    plates.all_changes(before.plates, (_, old_plate, new_plate) => {
      (none, some(plate)) = (old_plate, new_plate) else return true
      plate.voided is none and plate.former_heats.is_empty()
    })
      and cuts.all_changes(before.cuts, (_, old_cut, new_cut) => {
        (none, some(cut)) = (old_cut, new_cut) else return true
        cut.voided is none
      })
      and certificates.all_changes(before.certificates, (_, old_certificate, new_certificate) => {
        (none, some(certificate)) = (old_certificate, new_certificate) else return true
        certificate.withdrawn is none
      })
      and shipments.all_changes(before.shipments, (_, old_shipment, new_shipment) => {
        (none, some(shipment)) = (old_shipment, new_shipment) else return true
        shipment.voided is none
      }),
  )
  proved require entries_start_uncorrected

  own = before.own_stamp(tx)
  entries_are_stamped = tx.keeps_rule(
    "an entry has its caller and the time of its change",
    plates.all_new_values(before.plates, it => it.registered, made => made == own)
      and cuts.all_new_values(before.cuts, it => it.recorded, made => made == own)
      and certificates.all_new_values(before.certificates, it => it.attached, made => made == own)
      and shipments.all_new_values(before.shipments, it => it.shipped, made => made == own),
  )
  proved require entries_are_stamped

  corrections_are_stamped = tx.keeps_rule(
    "a correction has its caller and the time of its change",
    plates.all_new_values(before.plates, it => it.voided, new => has_stamp(new, own))
      and cuts.all_new_values(before.cuts, it => it.voided, new => has_stamp(new, own))
      and shipments.all_new_values(before.shipments, it => it.voided, new => has_stamp(new, own))
      and certificates.all_new_values(
        before.certificates,
        it => it.withdrawn,
        new => has_stamp(new, own),
      )
      and plates.all_new_values(
        before.plates,
        it => it.former_heats,
        heats => has_stamp(heats.last()?.corrected, own),
      )
      and former_labels.all_new_values(
        before.former_labels,
        it => it.last()?.corrected,
        new => has_stamp(new, own),
      ),
  )
  proved require corrections_are_stamped
}

// The only stamp that this change may save. Routes make theirs with `access.stamp_as`, which is
// kept apart from this so that the rule would notice a mistake there.
fn State.own_stamp(self, tx: Tx) -> Stamp? {
  person = try @people.get(tx.user_id)
  Stamp { user_id: tx.user_id, name: person.name, at: tx.now }
}

// Whether the correction, if there is one, has this stamp.
fn has_stamp(correction: Correction?, stamp: Stamp?) -> Bool {
  correction is none or correction?.made == stamp
}
