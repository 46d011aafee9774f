// Finding the copies of a certificate. One paper may cover many plates, and each has its own entry.
import json { Json }
import ./records { Certificate, trimmed }
import ./state { State }

const max_listed = 200

pub data CopyReply is Json { plate_id: Text, certificate_id: Text }

spec fn is_copy(plate_id: Text, id: Text, original: Certificate, state: State) -> Bool {
  state.certificates.row((plate_id, id)) is some(stored)
    and stored.withdrawn is none
    and stored.heat == original.heat
    and trimmed(stored.number) == trimmed(original.number)
    and trimmed(stored.issuer) == trimmed(original.issuer)
    and state.plates.row(plate_id) is some(plate)
    and plate.voided is none
}

// Ids rise with time, so this puts the oldest plate first, and each plate's copies oldest first.
spec fn CopyReply.precedes(self, plate_id: Text, id: Text) -> Bool {
  @plate_id < plate_id or (@plate_id == plate_id and @certificate_id < id)
}

// Whether these are copies, in order, and leave one out only if it comes after the first 200.
pub spec fn are_first_copies(shown: [CopyReply], original: Certificate, state: State) -> Bool {
  shown.size <= 200
    and (every one in shown { is_copy(one.plate_id, one.certificate_id, original, state) })
    and (every i in 0..shown.size {
      every j in 0..i {
        shown[j].precedes(shown[i].plate_id, shown[i].certificate_id)
      }
    })
    and every plate_id: Text, id: Text {
      if is_copy(plate_id, id, original, state) {
        shown.any(one => one.plate_id == plate_id and one.certificate_id == id)
          or (shown.size == 200 and shown[199].precedes(plate_id, id))
      }
    }
}

pub fn in_force(state: State, original: Certificate) -> List<CopyReply> {
  claim are_first_copies(result, original, state)

  var found = List<CopyReply>()
  for row in state.certificates.all_with_key(it => it.paper_in_force, original.paper()) {
    invariant found.size < max_listed
    invariant every one in found { is_copy(one.plate_id, one.certificate_id, original, state) }
    invariant every i in 0..found.size {
      every j in 0..i {
        found[j].precedes(found[i].plate_id, found[i].certificate_id)
      }
    }

    invariant every one in found {
      every key: (Text, Text) {
        if _rest.rows_left().get(key) is not none { one.precedes(key.0, key.1) }
      }
    }

    invariant every on: Text, id: Text {
      if is_copy(on, id, original, state) {
        found.any(one => one.plate_id == on and one.certificate_id == id)
          or _rest.rows_left().get((on, id)) is not none
      }
    }

    (plate_id, certificate_id) = row.key()
    if state.plate(plate_id).voided is none { found.push(CopyReply { plate_id, certificate_id }) }
    if found.size == max_listed { break }
  }

  found
}
