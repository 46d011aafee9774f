// The parts of a reply that several routes share.
import json { Json }
import ./records { Correction, Kg, Kind, Piece, Stamp }
import ./state { State }

pub data StampReply is Json { by: Text, at: Moment }

pub fn stamp(stored: Stamp) -> StampReply { StampReply { by: stored.name, at: stored.at } }

pub data CorrectionReply is Json { reason: Text, by: Text, at: Moment }

pub fn correction(stored: Correction) -> CorrectionReply {
  CorrectionReply { reason: stored.reason, by: stored.made.name, at: stored.made.at }
}

pub type StatusReply = uncut | cut | voided

pub data PieceReply is Json {
  id: Text,
  kind: Kind,
  weight_kg: Kg,
  label: Text,
  heat: Text,
  plate_id: Text,
  status: StatusReply,
  made_by_cut: Text?,
  used_by_cut: Text?,
}

pub fn piece(state: State, id: Str, stored: Piece) -> PieceReply {
  claim state.plates.row(stored.plate_id) is some(plate) and result.heat == plate.heat

  PieceReply {
    id,
    kind: stored.kind,
    weight_kg: stored.weight,
    label: stored.label,
    heat: state.plate_of(stored).heat,
    plate_id: stored.plate_id,
    status: match stored.status {
      :uncut => :uncut
      :cut(_) => :cut
      :voided => :voided
    },
    made_by_cut: stored.made_by,
    used_by_cut: if stored.status is :cut(cut_id) { cut_id } else { none },
  }
}
