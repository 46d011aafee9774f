// A shipment's package, which says what the customer was given.
import error
import format
import json { Json }
import ./certificates { CertificateReply }
import ./records { Kg, Kind, Piece, Shipment, ShippedPlate }
import ./replies { CorrectionReply, StampReply }
import ./shipped_labels { label_as_shipped }
import ./state { State }

// A package without its plates.
pub data Summary is Json {
  id: Text,
  customer: Text,
  order: Text,
  shipped: StampReply,
  voided: CorrectionReply?,
  weight_kg: Kg,
  outdated: Bool,
}

// Whether it says what's stored under its id.
pub spec fn Summary.is_true_to(self, state: State) -> Bool {
  state.shipments.row(@id) is some(stored)
    and @customer == stored.customer
    and @order == stored.order
    and @shipped.shows(stored.shipped)
    and replies.shows_correction(@voided, stored.voided)
    and @weight_kg == stored.weight
    and @outdated == needs_a_call(state, stored)
}

// Whether the customer still holds a certificate that has been withdrawn.
pub spec fn needs_a_call(state: State, shipment: Shipment) -> Bool {
  shipment.voided is none and any plate in shipment.plates {
    any id in plate.certificate_ids {
      state.certificates.row((plate.plate_id, id)) is some(stored) and stored.withdrawn is not none
    }
  }
}

pub fn summary(state: State, id: Str, shipment: Shipment) -> Summary {
  claim result.id == id
  claim if state.shipments.row(id) == shipment { result.is_true_to(state) }

  Summary {
    id,
    customer: shipment.customer,
    order: shipment.order,
    shipped: replies.stamp(shipment.shipped),
    voided: shipment.voided.map(voided => replies.correction(voided)),
    weight_kg: shipment.weight,
    outdated: is_outdated(state, shipment),
  }
}

// Each of its certificates was in force when it left, so any withdrawal came later.
pub fn is_outdated(state: State, shipment: Shipment) -> Bool {
  claim result == needs_a_call(state, shipment)

  shipment.voided is none and shipment.plates.any(plate => plate.certificate_ids.any(id => {
    state.certificates.read((plate.plate_id, id), stored => stored.withdrawn is not none) == true
  }))
}

pub data PackedPiece is Json { id: Text, kind: Kind, label: Text, weight_kg: Kg }

pub data PackedPlate is Json {
  plate_id: Text,
  heat: Text,
  certificates: List<CertificateReply>,
  pieces: List<PackedPiece>,
}

pub data Package is Json { summary: format.Flat<Summary>, plates: List<PackedPlate> }

// Whether it has the heat and the certificates that went with the plate, and the plate's share of
// the shipment's pieces.
spec fn PackedPlate.shows(self, sent: ShippedPlate, shipment: Shipment, state: State) -> Bool {
  @plate_id == sent.plate_id
    and @heat == sent.heat
    and @certificates.size == sent.certificate_ids.size
    and (every i in 0..@certificates.size {
      @certificates[i].id == sent.certificate_ids[i]
        and @certificates[i].is_true_to(state, @plate_id)
    })
    and (every shown in @pieces {
      shipment.piece_ids.has(shown.id)
        and state.pieces.row(shown.id) is some(stored)
        and stored.plate_id == @plate_id
        and shown.kind == stored.kind
        and shown.label == label_as_shipped(state, shipment, shown.id, stored)
        and shown.weight_kg == stored.weight
    })
    and every id in shipment.piece_ids {
      if state.pieces.row(id)?.plate_id == @plate_id { @pieces.any(shown => shown.id == id) }
    }
}

pub fn package_of(state: State, id: Str) -> Package {
  claim succeeds == state.shipments.has(id)
  claim if succeeds {
    result.summary.value.id == id and result.summary.value.is_true_to(state)
  }

  claim if succeeds and state.shipments.row(id) is some(shipment) {
    result.plates.size == shipment.plates.size and every i in 0..shipment.plates.size {
      result.plates[i].shows(shipment.plates[i], shipment, state)
    }
  }

  shipment = error.found(state.shipments.get(id))
  pieces = shipment.piece_ids.map(piece_id => (piece_id, state.piece(piece_id)))
  Package {
    summary: format.Flat(summary(state, id, shipment)),
    plates: shipment.plates.map(plate => packed_plate(state, shipment, plate, pieces)),
  }
}

// `pieces` are those of the whole shipment, with their ids.
fn packed_plate(
  state: State,
  shipment: Shipment,
  plate: ShippedPlate,
  pieces: [(Text, Piece)],
) -> PackedPlate {
  proved require pieces.size == shipment.piece_ids.size and every i in 0..pieces.size {
    pieces[i].0 == shipment.piece_ids[i] and state.pieces.row(pieces[i].0) == pieces[i].1
  }

  claim result.shows(plate, shipment, state)

  ShippedPlate { plate_id, heat, certificate_ids } = plate
  PackedPlate {
    plate_id,
    heat,
    certificates: certificate_ids.map(
      id => certificates.reply(id, state.certificate(plate_id, id))
    ),
    pieces: pieces
      .filter(((_, piece)) => piece.plate_id == plate_id)
      .map(((id, piece)) => PackedPiece {
        id,
        kind: piece.kind,
        label: label_as_shipped(state, shipment, id, piece),
        weight_kg: piece.weight,
      }),
  }
}
