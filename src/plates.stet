// Registering the plates that arrive, and correcting what was registered.
import error
import json { Json }
import server/http { Created, Reply, Request, Response, SignedIn }
import server/saved_state { Tx }
import server/verbs { Verbs }
import ./access { Why }
import ./certificates { CertificateReply, NewCertificate }
import ./records {
  Correction, FormerHeat, Heat, Kg, Label, Line, Piece, Plate, TypedHeat, Weight, heat_of,
}
import ./replies { CorrectionReply, StampReply }
import ./state { database, State }

pub fn add_routes(edit router: http.Router<Text>) {
  router.with(certificates.room_for_one, group => group.write("POST /plates", register))
  router.read("GET /plates/:id", show)
  router.write("POST /plates/:id/void", void)
  router.write("POST /plates/:id/heat", correct)
}

data NewPlate is Json {
  heat: TypedHeat,
  weight_kg: Weight,
  label: Label = "",
  certificate: NewCertificate?,
}

fn register(caller: SignedIn<Text>, request: Request, new: NewPlate) -> Response {
  claim before add_plate(_, _, sent) { sent == new }

  database.write(request, caller, (state, tx) => {
    id = add_plate(edit state, edit tx, new)
    Created(plate_reply(state, id)).respond()
  })
}

// Returns the new plate's id.
fn add_plate(edit state: State, edit tx: Tx, new: NewPlate) -> Text {
  claim if (old state).has_job(old tx.user_id, :clerk) and new.certificate is none { succeeds }
  claim if succeeds { not (old state).plates.has(result) }
  claim if succeeds {
    state.plates.row(result) is some(plate)
      and plate.heat == new.heat.upper_ascii()
      and plate.weight == new.weight_kg
      and state.pieces.row(result) is some(whole)
      and whole.kind is :plate
      and whole.weight == new.weight_kg
      and whole.label == new.label
  }

  claim if succeeds and new.certificate is some(sent) {
    any id: Text { certificates.is_saved_as(state, result, id, sent) }
  }

  // It gets no certificate that wasn't sent.
  claim if succeeds {
    state.certificates.sum_change(old state.certificates, _ => 1)
      == some(if new.certificate is none { 0 } else { 1 })
  }

  registered = access.stamp_as(state, tx, :clerk)
  id = tx.new_id()
  weight = new.weight_kg
  state.plates.insert(id, Plate { heat: heat_of(new.heat), weight, registered })
  state.pieces.insert(id, Piece { plate_id: id, kind: :plate, weight, label: new.label })
  if new.certificate is some(certificate) {
    _ = certificates.add(edit state, edit tx, id, certificate, registered)
  }

  id
}

fn void(caller: SignedIn<Text>, request: Request, id: Str, why: Why) -> Response {
  database.write(request, caller, (state, tx) => {
    voided = access.correction(state, tx, why.reason)
    void_plate(edit state, id, voided)
    http.json_of(200, plate_reply(state, id))
  })
}

// Voids the plate, and the piece that is the whole of it.
fn void_plate(edit state: State, id: Str, voided: Correction) {
  plate = state.plate_in_force(id)
  whole = state.piece(id)
  if whole.made_by is not none or whole.weight != plate.weight {
    panic("a plate's own piece is the whole plate")
  }

  if whole.status is :shipped(_) {
    fail error.conflict("this plate has been shipped", code: "already_shipped")
  }

  if whole.status is not :uncut {
    fail error.conflict("this plate has been cut, so void that cut first", code: "has_later_cuts")
  }

  state.plates.put(id, Plate { ..plate, voided })
  state.pieces.put(id, Piece { ..whole, status: :voided })
}

data NewHeat is Json { heat: TypedHeat, reason: Line }

fn correct(caller: SignedIn<Text>, request: Request, id: Str, new: NewHeat) -> Response {
  database.write(request, caller, (state, tx) => {
    corrected = access.correction(state, tx, new.reason)
    correct_heat(edit state, id, heat_of(new.heat), corrected)
    http.json_of(200, plate_reply(state, id))
  })
}

// Pieces read their heat from the plate, so this corrects all of its descendants at once.
fn correct_heat(edit state: State, id: Str, heat: Heat, corrected: Correction) {
  var plate = state.plate_in_force(id)
  if heat == plate.heat {
    fail error.conflict("the plate already has that heat", code: "same_heat")
  }

  if state.has_certificate_in_force(id) {
    fail error.conflict(
      "withdraw the certificates for its present heat first",
      code: "has_certificates",
    )
  }

  plate.former_heats.push(FormerHeat { heat: plate.heat, corrected })
  plate.heat = heat
  state.plates.put(id, plate)
}

fn show(_: SignedIn<Text>, request: Request, id: Str) -> PlateReply {
  database.read(request, state => plate_reply(state, id))
}

// Where a plate's weight is now.
data Balance is Json {
  uncut_plate_kg: Kg = 0,
  parts_kg: Kg = 0,
  remnants_kg: Kg = 0,
  scrap_kg: Kg = 0,
  shipped_kg: Kg = 0,
}

fn balance(state: State, plate_id: Str) -> Balance {
  var totals = Balance {}
  for row in state.pieces.all_with_key(it => it.plate_id, plate_id) {
    piece = row.value()
    if piece.status is :shipped(_) { totals.shipped_kg += piece.weight }
    if piece.status is not :uncut { continue }
    match piece.kind {
      :plate => totals.uncut_plate_kg += piece.weight
      :part => totals.parts_kg += piece.weight
      :remnant => totals.remnants_kg += piece.weight
      :scrap => totals.scrap_kg += piece.weight
    }
  }

  totals
}

data FormerHeatReply is Json { heat: Text, corrected: CorrectionReply }

data PlateReply is Json {
  id: Text,
  heat: Text,
  weight_kg: Kg,
  label: Text,
  registered: StampReply,
  voided: CorrectionReply?,
  former_heats: List<FormerHeatReply>,
  balance: Balance,
  certificates: List<CertificateReply>,
  withdrawn_certificates: List<CertificateReply>,
}

fn plate_reply(state: State, id: Str) -> PlateReply {
  plate = error.found(state.plates.get(id))
  whole = state.piece(id)
  PlateReply {
    id,
    heat: plate.heat,
    weight_kg: plate.weight,
    label: whole.label,
    registered: replies.stamp(plate.registered),
    voided: plate.voided.map(voided => replies.correction(voided)),
    former_heats: plate.former_heats.map(former => FormerHeatReply {
      heat: former.heat,
      corrected: replies.correction(former.corrected),
    }),
    balance: balance(state, id),
    certificates: certificates.carried_by(state, id),
    withdrawn_certificates: certificates.withdrawn_from(state, id),
  }
}
