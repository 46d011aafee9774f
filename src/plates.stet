// Registering the plates that arrive.
import error
import json { Json }
import server/http { Created, Reply, Request, Response, SignedIn }
import server/saved_state { Tx }
import server/verbs { Verbs }
import ./access
import ./records { Kg, Label, Piece, Plate, TypedHeat, Weight, heat_of }
import ./replies { StampReply }
import ./state { database, State }

pub fn add_routes(edit router: http.Router<Text>) {
  router.write("POST /plates", register)
  router.read("GET /plates/:id", show)
}

data NewPlate is Json { heat: TypedHeat, weight_kg: Weight, label: Label = "" }

fn register(caller: SignedIn<Text>, request: Request, new: NewPlate) -> Response {
  database.write(request, caller, (state, tx) => {
    id = add_plate(edit state, edit tx, new)
    Created(plate_reply(state, id)).respond()
  })
}

// Returns the new plate's id.
fn add_plate(edit state: State, edit tx: Tx, new: NewPlate) -> Text {
  registered = access.stamp_as(state, tx, :clerk)
  id = tx.new_id()
  weight = new.weight_kg
  state.plates.insert(id, Plate { heat: heat_of(new.heat), weight, registered })
  state.pieces.insert(id, Piece { plate_id: id, kind: :plate, weight, label: new.label })
  id
}

fn show(_: SignedIn<Text>, request: Request, id: Str) -> PlateReply {
  database.read(request, state => plate_reply(state, id))
}

data PlateReply is Json { id: Text, heat: Text, weight_kg: Kg, label: Text, registered: StampReply }

fn plate_reply(state: State, id: Str) -> PlateReply {
  plate = error.found(state.plates.get(id))
  whole = state.pieces.get(id) else panic("a plate is also a piece")
  PlateReply {
    id,
    heat: plate.heat,
    weight_kg: plate.weight,
    label: whole.label,
    registered: replies.stamp(plate.registered),
  }
}
