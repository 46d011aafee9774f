// A shipment's package, which says what the customer was given.
import error
import format
import json { Json }
import ./certificates { CertificateReply }
import ./records { Kg, Kind, Piece, Shipment, ShippedPlate }
import ./replies { CorrectionReply, StampReply }
import ./state { State }

// A package without its plates.
pub data Summary is Json {
  id: Text,
  customer: Text,
  order: Text,
  shipped: StampReply,
  voided: CorrectionReply?,
  weight_kg: Kg,
  outdated: Bool,
}

pub fn summary(state: State, id: Str, shipment: Shipment) -> Summary {
  Summary {
    id,
    customer: shipment.customer,
    order: shipment.order,
    shipped: replies.stamp(shipment.shipped),
    voided: shipment.voided.map(voided => replies.correction(voided)),
    weight_kg: shipment.weight,
    outdated: is_outdated(state, shipment),
  }
}

// Each of its certificates was in force when it left, so any withdrawal came later.
pub fn is_outdated(state: State, shipment: Shipment) -> Bool {
  shipment.voided is none and shipment.plates.any(plate => plate.certificate_ids.any(id => {
    state.certificates.read((plate.plate_id, id), stored => stored.withdrawn is not none) == true
  }))
}

pub data PackedPiece is Json { id: Text, kind: Kind, label: Text, weight_kg: Kg }

pub data PackedPlate is Json {
  plate_id: Text,
  heat: Text,
  certificates: List<CertificateReply>,
  pieces: List<PackedPiece>,
}

pub data Package is Json { summary: format.Flat<Summary>, plates: List<PackedPlate> }

pub fn package_of(state: State, id: Str) -> Package {
  shipment = error.found(state.shipments.get(id))
  pieces = shipment.piece_ids.map(piece_id => (piece_id, state.piece(piece_id)))
  Package {
    summary: format.Flat(summary(state, id, shipment)),
    plates: shipment.plates.map(plate => packed_plate(state, plate, pieces)),
  }
}

// `pieces` are those of the whole shipment, with their ids.
fn packed_plate(state: State, plate: ShippedPlate, pieces: [(Text, Piece)]) -> PackedPlate {
  ShippedPlate { plate_id, heat, certificate_ids } = plate
  PackedPlate {
    plate_id,
    heat,
    certificates: certificate_ids.map(id => {
      stored = state.certificates.get((plate_id, id)) else panic("a certificate is never removed")
      certificates.reply(id, stored)
    }),
    pieces: pieces
      .filter(((_, piece)) => piece.plate_id == plate_id)
      .map(((id, piece)) => PackedPiece {
        id,
        kind: piece.kind,
        label: piece.label,
        weight_kg: piece.weight,
      }),
  }
}
