// The questions that the routes and the rules ask of the stored data.
part of state

// The next four are for an id that came from the records, so its row has to be there. Look up one
// that a client sent with `get`.

pub fn State.plate(self, id: Str) -> Plate {
  @plates.get(id) else panic("a plate is never removed")
}

// A plate is also a piece, under the same id.
pub fn State.piece(self, id: Str) -> Piece {
  @pieces.get(id) else panic("a piece is never removed")
}

pub fn State.cut(self, id: Str) -> Cut { @cuts.get(id) else panic("a cut is never removed") }

pub fn State.certificate(self, plate_id: Str, id: Str) -> Certificate {
  @certificates.get((plate_id, id)) else panic("a certificate is never removed")
}

pub fn State.former_labels_of(self, piece_id: Str) -> List<FormerLabel> {
  // A route and a rule both call this, so only this claim would notice a mistake in it.
  claim result == (@former_labels.row(piece_id) else [])

  @former_labels.get(piece_id) else []
}

pub fn State.has_certificate_in_force(self, plate_id: Str) -> Bool {
  // Routes and a rule both call this, so only this claim would notice a mistake in it.
  claim result == @is_certified(plate_id)

  @certificates.count_by(it => it.in_force, plate_id) > 0
}

pub fn State.certificate_ids_in_force(self, plate_id: Str) -> List<Text> {
  // A route and a rule both call this, so only this claim would notice a mistake in it.
  claim @has_just_in_force(plate_id, result)

  @certificates.all_with_key(it => it.in_force, plate_id).keys().map(key => key.1)
}

// Fails with 404 if there's no such plate, and with 409 if it's void.
pub fn State.plate_in_force(self, id: Str) -> Plate {
  plate = error.found(@plates.get(id))
  if plate.voided is not none {
    fail error.conflict("this plate was entered by mistake", code: "voided")
  }

  plate
}

pub fn State.has_job(self, user_id: Str, job: Job) -> Bool {
  @people.get(user_id) is some(person) and person.jobs.has(job)
}
