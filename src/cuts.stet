// Cutting a plate or a remnant into parts, remnants and scrap.
import error
import json { Json }
import server/http { Created, Reply, Request, Response, SignedIn }
import server/saved_state { Tx }
import server/verbs { Verbs }
import ./access { Why }
import ./records { Correction, Cut, Kg, Kind, Label, Piece, Weight }
import ./refusals
import ./replies { CorrectionReply, PieceReply, StampReply }
import ./state { database, grams_added_by, Pieces, State }

pub fn add_routes(edit router: http.Router<Text>) {
  router.read("GET /cuts/:id", show)
  router.write("POST /cuts/:id/void", void)

  // A sheet may be nested with thousands of small parts. JSON may take six bytes for each byte of
  // their labels, which comes to 6 MB.
  router.with(http.Options { max_body: 8_000_000, cpu: 2s }, group => {
    group.write("POST /pieces/:id/cut", record)
  })
}

const max_pieces = 5_000

type OutputKind = Kind where it is not :plate, "must be part, remnant or scrap"
data Output is Json { kind: OutputKind, weight_kg: Weight, label: Label = "" }
type Outputs = List<Output> where it.size <= max_pieces
data NewCut is Json { pieces: Outputs }

// The parent is checked and used up in one change, so of two operators only the first succeeds.
fn record(caller: SignedIn<Text>, request: Request, id: Str, new: NewCut) -> Response {
  claim before add_cut(_, _, parent_id, outputs) { parent_id == id and outputs == new.pieces }

  database.write(request, caller, (state, tx) => {
    cut_id = add_cut(edit state, edit tx, id, new.pieces)
    Created(cut_reply(state, cut_id)).respond()
  })
}

spec fn can_be_cut(parent: Piece, outputs: Outputs) -> Bool {
  parent.status is :uncut
    and parent.kind is :plate | :remnant
    and outputs.sum(output => output.weight_kg) == parent.weight
}

// Fails with the reason if this piece can't be cut into these outputs.
fn check_cut(parent: Piece, outputs: Outputs) {
  claim succeeds == can_be_cut(parent, outputs)

  refusals.check_uncut(parent)
  if parent.kind is :part | :scrap {
    fail error.conflict("only a plate or a remnant can be cut", code: "not_cuttable")
  }

  total = outputs.sum(output => output.weight_kg)
  if total != parent.weight {
    fail error.new(
      422,
      "the pieces weigh {total} kg, and their parent {parent.weight} kg",
      code: "unbalanced",
    )
  }
}

// Is 1 if the piece comes from this cut and is as the operator described it, and otherwise 0.
spec fn count_as(piece: Piece, cut_id: Text, sent: Output) -> Int {
  is_as_sent =
    piece.kind == sent.kind and piece.weight == sent.weight_kg and piece.label == sent.label
  if is_as_sent and piece.made_by == cut_id { 1 } else { 0 }
}

// Whether this plate's intact pieces have gained so many grams, and no other plate's have changed.
spec fn adds_to_plate(plate_id: Text, before: Pieces, after: Pieces, grams: Int) -> Bool {
  every id: Text {
    after.sum_change(before, piece => piece.intact_grams_of(id))
      == some(if id == plate_id { grams } else { 0 })
  }
}

// Returns the new cut's id.
fn add_cut(edit state: State, edit tx: Tx, parent_id: Str, outputs: Outputs) -> Text {
  claim succeeds
    == ((old state).has_job(old tx.user_id, :operator)
      and (old state).pieces.row(parent_id) is some(parent)
      and can_be_cut(parent, outputs))
  claim if succeeds {
    not (old state).cuts.has(result) and state.cuts.row(result)?.parent_id == parent_id
  }

  // It adds the pieces that were sent, each as often as it was sent, and no others.
  claim if succeeds {
    state.pieces.sum_change(old state.pieces, _ => 1) == some(outputs.size)
  }

  claim if succeeds {
    every sent: Output {
      state.pieces.sum_change(old state.pieces, piece => count_as(piece, result, sent))
        == some(outputs.count_of(sent))
    }
  }

  recorded = access.stamp_as(state, tx, :operator)
  parent = error.found(state.pieces.get(parent_id))
  check_cut(parent, outputs)

  spec own_plate = parent.plate_id
  cut_id = tx.new_id()
  state.cuts.insert(cut_id, Cut { parent_id, weight: parent.weight, recorded })
  state.pieces.put(parent_id, Piece { ..parent, status: :cut(cut_id) })
  spec start = state.pieces
  prove every sent: Output {
    start.sum_change(old state.pieces, piece => count_as(piece, cut_id, sent)) == some(0)
  }

  for done, Output { kind, weight_kg, label } in outputs {
    invariant grams_added_by(cut_id, start, state.pieces)
      == outputs[..done].sum(output => output.weight_kg).units
    invariant state.pieces.sum_change(start, piece => piece.intact_grams())
      == some(outputs[..done].sum(output => output.weight_kg).units)
    invariant adds_to_plate(
      own_plate,
      start,
      state.pieces,
      outputs[..done].sum(output => output.weight_kg).units,
    )
    invariant state.pieces.sum_change(start, _ => 1) == some(done)
    invariant every sent: Output {
      state.pieces.sum_change(start, piece => count_as(piece, cut_id, sent))
        == some(outputs[..done].count_of(sent))
    }

    piece = Piece { plate_id: parent.plate_id, made_by: cut_id, kind, weight: weight_kg, label }
    state.pieces.insert(tx.new_id(), piece)
  }

  prove every sent: Output {
    state.pieces.sum_change(start, piece => count_as(piece, cut_id, sent))
      == some(outputs.count_of(sent))
  }

  cut_id
}

fn void(caller: SignedIn<Text>, request: Request, id: Str, why: Why) -> Response {
  database.write(request, caller, (state, tx) => {
    voided = access.correction(state, tx, why.reason)
    void_cut(edit state, id, voided)
    http.json_of(200, cut_reply(state, id))
  })
}

// Voids the cut and its pieces, and frees its parent.
fn void_cut(edit state: State, id: Str, voided: Correction) {
  cut = error.found(state.cuts.get(id))
  if cut.voided is not none {
    fail error.conflict("this cut is already void", code: "voided")
  }

  weight = void_pieces_of(edit state, id)
  parent = state.piece(cut.parent_id)
  if parent.status != :cut(id) { panic("a cut in force holds its parent") }
  if weight != parent.weight { panic("a cut's pieces weigh what its parent did") }

  state.pieces.put(cut.parent_id, Piece { ..parent, status: :uncut })
  state.cuts.put(id, Cut { ..cut, voided })
}

// Returns their total weight.
fn void_pieces_of(edit state: State, cut_id: Str) -> Kg {
  var total: Kg = 0
  spec start = state.pieces
  ids = state.pieces.all_with_key(it => it.made_by, cut_id).keys()
  for done, id in ids {
    invariant every i in 0..done { state.pieces.row(ids[i])?.status == :voided }
    invariant if (old state).pieces_lead_to_plates()
        and state.cuts.row(cut_id) is some(cut)
        and start.row(cut.parent_id) is some(parent) {
      adds_to_plate(parent.plate_id, start, state.pieces, -total.units)
    }

    invariant state.pieces.sum_change(start, piece => piece.intact_grams()) == some(-total.units)
    invariant every key: Text {
      state.pieces.row(key) == start.row(key)
        or (start.row(key) is some(was)
          and was.made_by == cut_id
          and was.status is :uncut
          and state.pieces.row(key) == Piece { ..was, status: :voided })
    }

    piece = state.piece(id)
    if piece.status is not :uncut { fail why_not_voidable(state, cut_id) }

    total += piece.weight
    state.pieces.put(id, Piece { ..piece, status: :voided })
  }

  total
}

// For a cut that has a piece in use. A later cut comes first, even if an earlier piece was shipped.
fn why_not_voidable(state: State, cut_id: Str) -> error.Error {
  pieces = state.pieces.all_with_key(it => it.made_by, cut_id).values()
  if pieces.any(piece => piece.status is :cut(_)) {
    error.conflict(
      "one of its pieces was cut again, so void that cut first",
      code: "has_later_cuts",
    )
  } else {
    error.conflict("one of its pieces has been shipped", code: "already_shipped")
  }
}

fn show(_: SignedIn<Text>, request: Request, id: Str) -> CutReply {
  database.read(request, state => cut_reply(state, id))
}

data CutReply is Json {
  id: Text,
  parent_id: Text,
  weight_kg: Kg,
  recorded: StampReply,
  voided: CorrectionReply?,
  pieces: List<PieceReply>,
}

fn cut_reply(state: State, id: Str) -> CutReply {
  claim succeeds == state.cuts.has(id)
  claim if succeeds {
    state.cuts.row(id) is some(cut)
      and result.id == id
      and result.parent_id == cut.parent_id
      and result.weight_kg == cut.weight
      and result.recorded.shows(cut.recorded)
      and replies.shows_correction(result.voided, cut.voided)
  }

  claim if succeeds {
    every shown in result.pieces { shown.is_true_to(state) and shown.made_by_cut == id }
  }

  claim if succeeds {
    every piece_id: Text {
      if state.pieces.row(piece_id)?.made_by == id {
        result.pieces.any(shown => shown.id == piece_id)
      }
    }
  }

  cut = error.found(state.cuts.get(id))
  made = state.pieces.all_with_key(it => it.made_by, id).to_list()
  CutReply {
    id,
    parent_id: cut.parent_id,
    weight_kg: cut.weight,
    recorded: replies.stamp(cut.recorded),
    voided: cut.voided.map(voided => replies.correction(voided)),
    pieces: made.map(((piece_id, piece)) => replies.piece(state, piece_id, piece)),
  }
}
