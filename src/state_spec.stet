// What claims say about the stored data, and the proofs that follow from the rules. None of this
// runs.
part of state

pub spec fn State.is_in_force(self, plate_id: Text, id: Text) -> Bool {
  @certificates.row((plate_id, id)) is some(certificate) and certificate.withdrawn is none
}

pub spec fn State.is_certified(self, plate_id: Text) -> Bool {
  any id: Text { @is_in_force(plate_id, id) }
}

// Whether these are the ids of the plate's certificates in force and no others, oldest first.
pub spec fn State.has_just_in_force(self, plate_id: Text, ids: [Text]) -> Bool {
  (every id: Text { ids.has(id) == @is_in_force(plate_id, id) })
    and every i in 1..ids.size { ids[i - 1] < ids[i] }
}

// The next four are always true of the records. `holds_at_the_start` shows that for a new store,
// and `State.rules` shows that each change keeps them true.

// The parent of each cut in force is marked as used up by it.
spec fn State.cuts_hold_their_parents(self) -> Bool {
  every id: Text {
    if @cuts.row(id) is some(cut) and cut.voided is none {
      @pieces.row(cut.parent_id)?.status == :cut(id)
    }
  }
}

// The pieces of each shipment in force are marked as gone in it, and no others are.
spec fn State.shipments_hold_their_pieces(self) -> Bool {
  every id: Text, piece_id: Text {
    (@pieces.row(piece_id)?.status == :shipped(id))
      == (@shipments.row(id) is some(shipment)
        and shipment.voided is none
        and shipment.piece_ids.has(piece_id))
  }
}

// Each shipment lists the plates of its pieces, and no others.
pub spec fn State.shipments_list_their_plates(self) -> Bool {
  every id: Text {
    if @shipments.row(id) is some(shipment) {
      (every piece_id in shipment.piece_ids {
        shipment.plates.any(plate => @pieces.row(piece_id)?.plate_id == plate.plate_id)
      })
        and every plate in shipment.plates {
          shipment.piece_ids.any(piece_id => @pieces.row(piece_id)?.plate_id == plate.plate_id)
        }
    }
  }
}

// Each piece is its plate, or was cut from a piece of that plate.
pub spec fn State.pieces_lead_to_plates(self) -> Bool {
  every id: Text {
    if @pieces.row(id) is some(piece) {
      @plates.row(piece.plate_id) is not none and match piece.made_by {
        none => piece.plate_id == id
        some(cut_id) =>
          @cuts.row(cut_id) is some(cut) and @pieces.row(cut.parent_id)?.plate_id == piece.plate_id
      }
    }
  }
}

pub proof fn holds_at_the_start() {
  claim State {}.cuts_hold_their_parents()
  claim State {}.pieces_lead_to_plates()
  claim State {}.shipments_hold_their_pieces()
  claim State {}.shipments_list_their_plates()
}

// The next five compare the State after a change with the one before it. `State.rules` shows that
// they're true of every change, except that an inspector's may alter a label.

// Whether every earlier piece is still here, under the same plate. Paging relies on it.
pub spec fn State.keeps_pieces_of(self, earlier: State) -> Bool {
  every id: Text {
    if earlier.pieces.row(id) is some(piece) { @pieces.row(id)?.plate_id == piece.plate_id }
  }
}

// Whether every earlier plate still has each of its heats, as its present one or a former one.
pub spec fn State.keeps_heats_of(self, earlier: State) -> Bool {
  every id: Text, heat: Text {
    if earlier.plates.row(id) is some(was) and was.has_had(heat) {
      @plates.row(id) is some(plate) and plate.has_had(heat)
    }
  }
}

// Whether every earlier piece still has the same label.
spec fn State.keeps_labels_of(self, earlier: State) -> Bool {
  every id: Text {
    if earlier.pieces.row(id) is some(was) { @pieces.row(id)?.label == was.label }
  }
}

// Whether every shipment gives each earlier piece the label that it did before, whatever has been
// corrected since.
spec fn State.keeps_shipped_labels_of(self, earlier: State) -> Bool {
  every shipment_id: Text, id: Text {
    if @shipments.row(shipment_id) is some(shipment) and earlier.pieces.row(id) is some(was) {
      @pieces.row(id) is some(piece)
        and label_as_shipped(self, shipment, id, piece)
          == label_as_shipped(earlier, shipment, id, was)
    }
  }
}

// Whether each plate's intact pieces have gained or lost just as much weight as the plate has.
spec fn State.balances_each_plate_since(self, before: State) -> Bool {
  every id: Text {
    @pieces.sum_change(before.pieces, piece => piece.intact_grams_of(id))
      == some((@plates.row(id)?.grams() else 0) - (before.plates.row(id)?.grams() else 0))
  }
}

// No piece is used twice, since each cut and shipment in force holds its pieces.

pub proof fn no_piece_is_cut_twice(state: State, first_id: Text, second_id: Text) {
  require state.cuts_hold_their_parents()
  claim if state.cuts.row(first_id) is some(first)
      and state.cuts.row(second_id) is some(second)
      and first.voided is none
      and second.voided is none
      and first.parent_id == second.parent_id {
    first_id == second_id
  }
}

pub proof fn a_shipped_piece_is_nowhere_else(
  state: State,
  id: Text,
  piece_id: Text,
  other_id: Text,
) {
  require state.cuts_hold_their_parents(), state.shipments_hold_their_pieces()
  require state.shipments.row(id) is some(shipment)
    and shipment.voided is none
    and shipment.piece_ids.has(piece_id)
  claim if state.shipments.row(other_id) is some(other)
      and other.voided is none
      and other.piece_ids.has(piece_id) {
    other_id == id
  }

  claim if state.cuts.row(other_id) is some(cut) and cut.voided is none {
    cut.parent_id != piece_id
  }
}
