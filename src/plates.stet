// Registering the plates that arrive.
import error
import json { Json }
import server/http { Created, Reply, Request, Response, SignedIn }
import server/saved_state { Tx }
import server/verbs { Verbs }
import ./access
import ./certificates { CertificateReply, NewCertificate }
import ./records { Kg, Label, Piece, Plate, TypedHeat, Weight, heat_of }
import ./replies { StampReply }
import ./state { database, State }

pub fn add_routes(edit router: http.Router<Text>) {
  router.write("POST /plates", register)
  router.read("GET /plates/:id", show)
}

data NewPlate is Json {
  heat: TypedHeat,
  weight_kg: Weight,
  label: Label = "",
  certificate: NewCertificate?,
}

fn register(caller: SignedIn<Text>, request: Request, new: NewPlate) -> Response {
  database.write(request, caller, (state, tx) => {
    id = add_plate(edit state, edit tx, new)
    Created(plate_reply(state, id)).respond()
  })
}

// Returns the new plate's id.
fn add_plate(edit state: State, edit tx: Tx, new: NewPlate) -> Text {
  registered = access.stamp_as(state, tx, :clerk)
  id = tx.new_id()
  weight = new.weight_kg
  state.plates.insert(id, Plate { heat: heat_of(new.heat), weight, registered })
  state.pieces.insert(id, Piece { plate_id: id, kind: :plate, weight, label: new.label })
  if new.certificate is some(certificate) {
    _ = certificates.add(edit state, edit tx, id, certificate, registered)
  }

  id
}

fn show(_: SignedIn<Text>, request: Request, id: Str) -> PlateReply {
  database.read(request, state => plate_reply(state, id))
}

// Where a plate's weight is now.
data Balance is Json {
  uncut_plate_kg: Kg = 0,
  parts_kg: Kg = 0,
  remnants_kg: Kg = 0,
  scrap_kg: Kg = 0,
}

fn balance(state: State, plate_id: Str) -> Balance {
  var totals = Balance {}
  for row in state.pieces.all_with_key(it => it.plate_id, plate_id) {
    piece = row.value()
    if piece.status is not :uncut { continue }
    match piece.kind {
      :plate => totals.uncut_plate_kg += piece.weight
      :part => totals.parts_kg += piece.weight
      :remnant => totals.remnants_kg += piece.weight
      :scrap => totals.scrap_kg += piece.weight
    }
  }

  totals
}

data PlateReply is Json {
  id: Text,
  heat: Text,
  weight_kg: Kg,
  label: Text,
  registered: StampReply,
  balance: Balance,
  certificates: List<CertificateReply>,
  withdrawn_certificates: List<CertificateReply>,
}

fn plate_reply(state: State, id: Str) -> PlateReply {
  plate = error.found(state.plates.get(id))
  whole = state.pieces.get(id) else panic("a plate is also a piece")
  PlateReply {
    id,
    heat: plate.heat,
    weight_kg: plate.weight,
    label: whole.label,
    registered: replies.stamp(plate.registered),
    balance: balance(state, id),
    certificates: certificates.carried_by(state, id),
    withdrawn_certificates: certificates.withdrawn_from(state, id),
  }
}
