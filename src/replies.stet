// The parts of a reply that several routes share. Beside each is a spec function that says when
// it's true to the records, for the claims of those routes.
import json { Json }
import ./records { Correction, Kg, Kind, Piece, Stamp }
import ./state { State }

pub data StampReply is Json { by: Text, at: Moment }

pub fn stamp(stored: Stamp) -> StampReply { StampReply { by: stored.name, at: stored.at } }

pub spec fn StampReply.shows(self, stored: Stamp) -> Bool {
  @by == stored.name and @at == stored.at
}

pub data CorrectionReply is Json { reason: Text, by: Text, at: Moment }

pub fn correction(stored: Correction) -> CorrectionReply {
  CorrectionReply { reason: stored.reason, by: stored.made.name, at: stored.made.at }
}

pub spec fn shows_correction(shown: CorrectionReply?, stored: Correction?) -> Bool {
  shown?.reason == stored?.reason
    and shown?.by == stored?.made.name
    and shown?.at == stored?.made.at
}

pub type StatusReply = uncut | cut | voided | shipped

pub data PieceReply is Json {
  id: Text,
  kind: Kind,
  weight_kg: Kg,
  label: Text,
  heat: Text,
  plate_id: Text,
  status: StatusReply,
  made_by_cut: Text?,
  used_by_cut: Text?,
  shipment_id: Text?,
}

// Whether it says what's stored under its id, and has its plate's present heat.
pub spec fn PieceReply.is_true_to(self, state: State) -> Bool {
  state.pieces.row(@id) is some(stored)
    and @kind == stored.kind
    and @weight_kg == stored.weight
    and @label == stored.label
    and @plate_id == stored.plate_id
    and state.plates.row(stored.plate_id)?.heat == @heat
    and @made_by_cut == stored.made_by
    and match stored.status {
      :uncut => @status is :uncut and @used_by_cut is none and @shipment_id is none
      :cut(cut_id) => @status is :cut and @used_by_cut == cut_id and @shipment_id is none
      :voided => @status is :voided and @used_by_cut is none and @shipment_id is none
      :shipped(id) => @status is :shipped and @used_by_cut is none and @shipment_id == id
    }
}

pub fn piece(state: State, id: Str, stored: Piece) -> PieceReply {
  claim state.plates.row(stored.plate_id) is some(plate) and result.heat == plate.heat
  claim result.id == id
  claim if state.pieces.row(id) == stored { result.is_true_to(state) }

  PieceReply {
    id,
    kind: stored.kind,
    weight_kg: stored.weight,
    label: stored.label,
    heat: state.plate(stored.plate_id).heat,
    plate_id: stored.plate_id,
    status: match stored.status {
      :uncut => :uncut
      :cut(_) => :cut
      :voided => :voided
      :shipped(_) => :shipped
    },
    made_by_cut: stored.made_by,
    used_by_cut: if stored.status is :cut(cut_id) { cut_id } else { none },
    shipment_id: if stored.status is :shipped(shipment_id) { shipment_id } else { none },
  }
}
