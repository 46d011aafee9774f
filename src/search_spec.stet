// What a page of a search has to hold, and the proof that such pages add up to the whole answer.
part of search

// What a client asked to have listed.
spec type Listing = heat(Text) | plate(Text)

spec fn is_in(id: Text, listing: Listing, state: State) -> Bool {
  state.pieces.row(id) is some(piece) and match listing {
    :heat(heat) => state.plates.row(piece.plate_id)?.heat == heat
    :plate(plate_id) => piece.plate_id == plate_id
  }
}

// Whether the cursor is from a plate that this list has, or had before its heat was corrected. Any
// other has to be refused, or the pieces before it would be left out unseen.
spec fn is_cursor_of(after: Text?, listing: Listing, state: State) -> Bool {
  id = after else return true
  state.pieces.row(id) is some(piece) and match listing {
    :heat(heat) => state.plates.row(piece.plate_id) is some(plate) and plate.has_had(heat)
    :plate(plate_id) => piece.plate_id == plate_id
  }
}

// The order of pieces, which is by plate and then by id.
spec fn precedes(first_id: Text, second_id: Text, state: State) -> Bool {
  state.pieces.row(first_id) is some(first)
    and state.pieces.row(second_id) is some(second)
    and (first.plate_id < second.plate_id
      or (first.plate_id == second.plate_id and first_id < second_id))
}

// Whether a client who holds this cursor has still to be given the piece.
spec fn is_due(id: Text, listing: Listing, state: State, after: Text?) -> Bool {
  is_in(id, listing, state) and if after is some(last) { precedes(last, id, state) } else { true }
}

// Whether each of these is due and is shown as it's stored, and they're in order, so none is
// repeated.
spec fn are_in_order(shown: [PieceReply], listing: Listing, state: State, after: Text?) -> Bool {
  (every piece in shown {
    piece.is_true_to(state) and is_due(piece.id, listing, state, after)
  })
    and every i in 0..shown.size {
      every j in 0..i { precedes(shown[j].id, shown[i].id, state) }
    }
}

// A page may leave out a piece that's due only if its cursor leads on to that piece.
spec fn Page.is_page_of(self, listing: Listing, state: State, after: Text?) -> Bool {
  are_in_order(@pieces, listing, state, after)
    and (@next is none or @next == @pieces.last()?.id)
    and every id: Text {
      if is_due(id, listing, state, after) {
        @pieces.any(shown => shown.id == id) or (@next is some(last) and precedes(last, id, state))
      }
    }
}

// Only the last page may be short.
spec fn Page.fills(self, limit: Int) -> Bool {
  if @next is none { @pieces.size <= limit } else { @pieces.size == limit }
}

// A page that a client was given, and the records as they were at that moment.
spec data Visit { state: State, page: Page }

spec fn Visit.shows(self, id: Text) -> Bool { @page.pieces.any(shown => shown.id == id) }

// Whether a client began with no cursor and then followed each page's `next`. The shop may have
// made any changes between the pages.
spec fn follows_cursors(visits: [Visit], listing: Listing) -> Bool {
  visits.size > 0
    and visits[0].page.is_page_of(listing, visits[0].state, none)
    and every i in 1..visits.size {
      visits[i - 1].page.next is not none
        and visits[i].state.keeps_pieces_of(visits[i - 1].state)
        and visits[i].page.is_page_of(listing, visits[i].state, visits[i - 1].page.next)
    }
}

// A recall is never cut short: a page's `next` is accepted, whatever has been recorded since.
pub proof fn next_stays_valid(visit: Visit, listing: Listing, after: Text?, later: State) {
  require visit.page.is_page_of(listing, visit.state, after)
  require later.keeps_pieces_of(visit.state), later.keeps_heats_of(visit.state)
  claim is_cursor_of(visit.page.next, listing, later)
}

// A recall misses nothing: by the last page, the client has seen every piece that was of the heat
// for the whole time.
pub proof fn paging_misses_no_piece(visits: [Visit], listing: Listing, id: Text) {
  require follows_cursors(visits, listing)
  require visits[visits.size - 1].page.next is none
  require every visit in visits { is_in(id, listing, visit.state) }
  claim any visit in visits { visit.shows(id) }

  is_seen_or_ahead(visits, listing, id, visits.size - 1)
}

proof fn is_seen_or_ahead(visits: [Visit], listing: Listing, id: Text, at: Int) {
  require follows_cursors(visits, listing), 0 <= at < visits.size
  require every visit in visits { is_in(id, listing, visit.state) }
  claim (any i in 0..=at { visits[i].shows(id) })
    or (visits[at].page.next is some(last) and precedes(last, id, visits[at].state))
  decreases at

  if at > 0 { is_seen_or_ahead(visits, listing, id, at - 1) }
}

// No piece is counted twice, even one that's cut or corrected meanwhile.
pub proof fn paging_repeats_no_piece(
  visits: [Visit],
  listing: Listing,
  id: Text,
  first: Int,
  later: Int,
) {
  require follows_cursors(visits, listing), 0 <= first < later < visits.size
  claim not (visits[first].shows(id) and visits[later].shows(id))

  if visits[first].shows(id) { stays_behind(visits, listing, id, first, later - 1) }
}

proof fn stays_behind(visits: [Visit], listing: Listing, id: Text, first: Int, at: Int) {
  require follows_cursors(visits, listing), 0 <= first <= at < visits.size - 1
  require visits[first].shows(id)
  claim visits[at].page.next is some(last) and (id == last or precedes(id, last, visits[at].state))
  decreases at

  if at > first { stays_behind(visits, listing, id, first, at - 1) }
}
