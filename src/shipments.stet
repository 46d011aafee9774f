// Shipping pieces to a customer, along with their certificates.
import error
import json { Json }
import server/http { Created, Reply, Request, Response, SignedIn }
import server/saved_state { Tx }
import server/verbs { Verbs }
import ./access { Why }
import ./packages { Package }
import ./records { Correction, Line, Piece, Shipment, ShippedPlate }
import ./state { database, State }

pub fn add_routes(edit router: http.Router<Text>) {
  // JSON may take six bytes for each byte of the ids, which comes to 1 MB. The largest package has
  // 55 MB.
  router.with(http.Options { max_body: 2_000_000, cpu: 2s }, group => {
    group.write("POST /shipments", ship)
    group.read("GET /shipments/:id", show)
    group.write("POST /shipments/:id/void", void)
  })
}

const max_pieces = 5_000
const max_certificates = 200

type PieceIds = List<Text>
  where 1 <= it.size <= max_pieces and Set.of(it).size == it.size, "must be 1 to 5000 different ids"

data NewShipment is Json { customer: Line, order: Line, piece_ids: PieceIds }

// The pieces are checked and taken in one change, so nobody else can cut or ship one in between.
fn ship(caller: SignedIn<Text>, request: Request, new: NewShipment) -> Response {
  database.write(request, caller, (state, tx) => {
    id = add_shipment(edit state, edit tx, new)
    Created(packages.package_of(state, id)).respond()
  })
}

// Fails with the reason if this piece can't be shipped.
fn check_piece(state: State, id: Str) {
  piece = error.found(state.pieces.get(id))
  match piece.status {
    :uncut => {}
    :voided => fail error.conflict("this piece was entered by mistake", code: "voided")
    :cut(_) => fail error.conflict("this piece has already been cut", code: "already_cut")
    :shipped(_) => fail error.conflict("this piece has been shipped", code: "already_shipped")
  }

  if piece.kind is :scrap {
    fail error.conflict("scrap can't be shipped", code: "not_shippable")
  }

  if state.certificates.count_by(it => it.in_force, piece.plate_id) == 0 {
    fail error.conflict("its plate has no certificate in force", code: "no_certificate")
  }
}

// Returns the plates of these pieces as they are now, in the order of their first pieces.
fn plates_of(state: State, pieces: [Piece]) -> List<ShippedPlate> {
  Set.of(pieces.map(piece => piece.plate_id)).map(plate_id => ShippedPlate {
    plate_id,
    heat: (state.plates.get(plate_id) else panic("a plate is never removed")).heat,
    certificate_ids: state.certificate_ids_in_force(plate_id),
  })
}

// Returns the new shipment's id.
fn add_shipment(edit state: State, edit tx: Tx, new: NewShipment) -> Text {
  shipped = access.stamp_as(state, tx, :clerk)
  NewShipment { customer, order, piece_ids } = new
  for piece_id in piece_ids {
    // This puts the id in the client's message, and keeps it out of the log.
    check_piece(state, piece_id) catch e { fail error.with_field(e, piece_id) }
  }

  pieces = piece_ids.map(piece_id => state.piece(piece_id))
  plates = plates_of(state, pieces)
  if plates.sum(plate => plate.certificate_ids.size) > max_certificates {
    fail error.conflict(
      "a shipment has at most {max_certificates} certificates",
      code: "too_many_certificates",
    )
  }

  id = tx.new_id()
  weight = pieces.sum(piece => piece.weight)
  state.shipments.insert(id, Shipment { customer, order, piece_ids, plates, weight, shipped })
  for piece_id in piece_ids {
    state.pieces.put(piece_id, Piece { ..state.piece(piece_id), status: :shipped(id) })
  }

  id
}

fn void(caller: SignedIn<Text>, request: Request, id: Str, why: Why) -> Response {
  database.write(request, caller, (state, tx) => {
    voided = access.correction(state, tx, why.reason)
    void_shipment(edit state, id, voided)
    http.json_of(200, packages.package_of(state, id))
  })
}

// Voids the shipment, and frees its pieces.
fn void_shipment(edit state: State, id: Str, voided: Correction) {
  shipment = error.found(state.shipments.get(id))
  if shipment.voided is not none {
    fail error.conflict("this shipment is already void", code: "voided")
  }

  for piece_id in shipment.piece_ids {
    piece = state.piece(piece_id)
    if piece.status != :shipped(id) { panic("a shipment in force holds its pieces") }
    state.pieces.put(piece_id, Piece { ..piece, status: :uncut })
  }

  state.shipments.put(id, Shipment { ..shipment, voided })
}

fn show(_: SignedIn<Text>, request: Request, id: Str) -> Package {
  database.read(request, state => packages.package_of(state, id))
}
