// Shipping pieces to a customer, along with their certificates.
import error
import json { Json }
import server/http { Created, Reply, Request, Response, SignedIn }
import server/saved_state { Tx }
import server/verbs { Verbs }
import ./access
import ./packages { Package }
import ./records { Correction, Line, Piece, Shipment, ShippedPlate }
import ./refusals
import ./shipped_labels { corrected_labels_of }
import ./state { database, State }

pub fn add_routes(edit router: http.Router<Text>) {
  // JSON may take six bytes for each byte of the ids, which comes to 1 MB. The largest package has
  // 55 MB.
  router.with(http.Options { max_body: 2_000_000, cpu: 2s }, group => {
    group.write("POST /shipments", ship)
    group.read("GET /shipments/:id", show)
    group.write("POST /shipments/:id/void", void)
  })
}

const max_pieces = 5_000
const max_certificates = 200

type PieceIds = List<Text>
  where 1 <= it.size <= max_pieces and Set.of(it).size == it.size, "must be 1 to 5000 different ids"

data NewShipment is Json { customer: Line, order: Line, piece_ids: PieceIds }

// The pieces are checked and taken in one change, so nobody else can cut or ship one in between.
fn ship(caller: SignedIn<Text>, request: Request, new: NewShipment) -> Response {
  claim before add_shipment(_, _, sent) { sent == new }

  database.write(request, caller, (state, tx) => {
    id = add_shipment(edit state, edit tx, new)
    Created(packages.package_of(state, id)).respond()
  })
}

spec fn can_be_shipped(state: State, id: Text) -> Bool {
  state.pieces.row(id) is some(piece)
    and piece.status is :uncut
    and piece.kind is :plate | :part | :remnant
    and state.is_certified(piece.plate_id)
}

// Fails with the reason if this piece can't be shipped.
fn check_piece(state: State, id: Str) {
  claim succeeds == can_be_shipped(state, id)

  piece = error.found(state.pieces.get(id))
  refusals.check_uncut(piece)
  if piece.kind is :scrap {
    fail error.conflict("scrap can't be shipped", code: "not_shippable")
  }

  if not state.has_certificate_in_force(piece.plate_id) {
    fail error.conflict("its plate has no certificate in force", code: "no_certificate")
  }
}

// Returns the plates of these pieces as they are now, in the order of their first pieces.
fn plates_of(state: State, piece_ids: [Text]) -> List<ShippedPlate> {
  claim every id in piece_ids {
    result.any(plate => state.pieces.row(id)?.plate_id == plate.plate_id)
  }

  claim every plate in result {
    piece_ids.any(id => state.pieces.row(id)?.plate_id == plate.plate_id)
      and state.plates.row(plate.plate_id)?.heat == plate.heat
      and state.has_just_in_force(plate.plate_id, plate.certificate_ids)
  }

  claim every i in 0..result.size {
    every j in 0..i { result[j].plate_id != result[i].plate_id }
  }

  Set.of(piece_ids.map(id => state.piece(id).plate_id)).map(plate_id => ShippedPlate {
    plate_id,
    heat: state.plate(plate_id).heat,
    certificate_ids: state.certificate_ids_in_force(plate_id),
  })
}

// Returns the new shipment's id.
fn add_shipment(edit state: State, edit tx: Tx, new: NewShipment) -> Text {
  claim if succeeds {
    every id in new.piece_ids { can_be_shipped(old state, id) }
  }

  claim if (old state).has_job(old tx.user_id, :clerk)
      and every id in new.piece_ids { can_be_shipped(old state, id) } {
    succeeds
      == (plates_of(old state, new.piece_ids).sum(plate => plate.certificate_ids.size) <= 200)
  }

  claim if succeeds {
    not (old state).shipments.has(result)
      and state.shipments.row(result) is some(shipment)
      and shipment.customer == new.customer
      and shipment.order == new.order
      and shipment.piece_ids == new.piece_ids
      and every plate in shipment.plates {
        (old state).has_just_in_force(plate.plate_id, plate.certificate_ids)
          and not plate.certificate_ids.is_empty()
          and (old state).plates.row(plate.plate_id)?.heat == plate.heat
      }
  }

  shipped = access.stamp_as(state, tx, :clerk)
  NewShipment { customer, order, piece_ids } = new
  for done, piece_id in piece_ids {
    invariant every i in 0..done { can_be_shipped(state, piece_ids[i]) }

    // This puts the id in the client's message, and keeps it out of the log.
    check_piece(state, piece_id) catch e { fail error.with_field(e, piece_id) }
  }

  plates = plates_of(state, piece_ids)
  if plates.sum(plate => plate.certificate_ids.size) > max_certificates {
    fail error.conflict(
      "a shipment has at most {max_certificates} certificates",
      code: "too_many_certificates",
    )
  }

  id = tx.new_id()
  weight = piece_ids.sum(piece_id => state.piece(piece_id).weight)
  corrected_labels = corrected_labels_of(state, piece_ids)
  shipment = Shipment { customer, order, piece_ids, plates, weight, shipped, corrected_labels }
  state.shipments.insert(id, shipment)
  for done, piece_id in piece_ids {
    invariant every i in 0..done { state.pieces.row(piece_ids[i])?.status == :shipped(id) }
    invariant every key: Text {
      state.pieces.row(key) == (old state).pieces.row(key)
        or (piece_ids.has(key)
          and (old state).pieces.row(key) is some(was)
          and state.pieces.row(key) == Piece { ..was, status: :shipped(id) })
    }

    invariant state.pieces.sum_change(old state.pieces, piece => piece.intact_grams()) == some(0)
    invariant every plate_id: Text {
      state.pieces.sum_change(old state.pieces, piece => piece.intact_grams_of(plate_id)) == some(0)
    }

    state.pieces.put(piece_id, Piece { ..state.piece(piece_id), status: :shipped(id) })
  }

  id
}

// `back_in_stock` is the inspector's word that the steel came back, or never left.
data WhyVoid is Json { reason: Line, back_in_stock: Bool = false }

fn void(caller: SignedIn<Text>, request: Request, id: Str, why: WhyVoid) -> Response {
  claim before void_shipment(_, named, _, back_in_stock) {
    named == id and back_in_stock == why.back_in_stock
  }

  database.write(request, caller, (state, tx) => {
    voided = access.correction(state, tx, why.reason)
    void_shipment(edit state, id, voided, why.back_in_stock)
    http.json_of(200, packages.package_of(state, id))
  })
}

// Voids the shipment, and frees its pieces.
fn void_shipment(edit state: State, id: Str, voided: Correction, back_in_stock: Bool) {
  claim succeeds
    == ((old state).shipments.row(id) is some(was)
      and was.voided is none
      and (back_in_stock or every plate in was.plates { (old state).is_certified(plate.plate_id) }))
  claim if fails { identical(state, old state) }

  // Steel that a customer still has is never freed without a certificate to ship it again with.
  claim if not back_in_stock and (old state).shipments_list_their_plates() {
    every piece_id: Text {
      if (old state).pieces.row(piece_id) is some(was)
          and not (old state).is_certified(was.plate_id) {
        state.pieces.row(piece_id) == was
      }
    }
  }

  shipment = error.found(state.shipments.get(id))
  if shipment.voided is not none {
    fail error.conflict("this shipment is already void", code: "voided")
  }

  if not back_in_stock {
    for plate in shipment.plates {
      if not state.has_certificate_in_force(plate.plate_id) {
        refusal = error.conflict(
          "this plate has no certificate in force, so attach one first, unless it's back in stock",
          code: "no_certificate",
        )
        fail error.with_field(refusal, plate.plate_id)
      }
    }
  }

  for done, piece_id in shipment.piece_ids {
    invariant every i in 0..done { state.pieces.row(shipment.piece_ids[i])?.status == :uncut }
    invariant every key: Text {
      state.pieces.row(key) == (old state).pieces.row(key)
        or ((old state).pieces.row(key) is some(was)
          and was.status == :shipped(id)
          and state.pieces.row(key) == Piece { ..was, status: :uncut })
    }

    piece = state.piece(piece_id)
    if piece.status != :shipped(id) { panic("a shipment in force holds its pieces") }
    state.pieces.put(piece_id, Piece { ..piece, status: :uncut })
  }

  state.shipments.put(id, Shipment { ..shipment, voided })
}

fn show(_: SignedIn<Text>, request: Request, id: Str) -> Package {
  database.read(request, state => packages.package_of(state, id))
}
