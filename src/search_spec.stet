// What a page of a search has to hold.
part of search

// What a client asked to have listed.
spec type Listing = heat(Text) | plate(Text)

spec fn is_in(id: Text, listing: Listing, state: State) -> Bool {
  state.pieces.row(id) is some(piece) and match listing {
    :heat(heat) => state.plates.row(piece.plate_id)?.heat == heat
    :plate(plate_id) => piece.plate_id == plate_id
  }
}

// The order of pieces, which is by plate and then by id.
spec fn precedes(first_id: Text, second_id: Text, state: State) -> Bool {
  state.pieces.row(first_id) is some(first)
    and state.pieces.row(second_id) is some(second)
    and (first.plate_id < second.plate_id
      or (first.plate_id == second.plate_id and first_id < second_id))
}

spec fn is_past(id: Text, after: Text?) -> Bool {
  if after is some(last) { last < id } else { true }
}

// Whether a client who holds this cursor has still to be given the piece.
spec fn is_due(id: Text, listing: Listing, state: State, after: Text?) -> Bool {
  is_in(id, listing, state) and if after is some(last) { precedes(last, id, state) } else { true }
}

// Whether each of these is due and is shown as it's stored, and they're in order, so none is
// repeated.
spec fn are_in_order(shown: [PieceReply], listing: Listing, state: State, after: Text?) -> Bool {
  (every piece in shown {
    piece.is_true_to(state) and is_due(piece.id, listing, state, after)
  })
    and every i in 0..shown.size {
      every j in 0..i { precedes(shown[j].id, shown[i].id, state) }
    }
}

// A page may leave out a piece that's due only if its cursor leads on to that piece.
spec fn Page.is_page_of(self, listing: Listing, state: State, after: Text?) -> Bool {
  are_in_order(@pieces, listing, state, after)
    and (@next is none or @next == @pieces.last()?.id)
    and every id: Text {
      if is_due(id, listing, state, after) {
        @pieces.any(shown => shown.id == id) or (@next is some(last) and precedes(last, id, state))
      }
    }
}

// Only the last page may be short.
spec fn Page.fills(self, limit: Int) -> Bool {
  if @next is none { @pieces.size <= limit } else { @pieces.size == limit }
}
