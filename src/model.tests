// Runs generated days of work against the server and against a plain model of the shop. The model
// copies a heat and certificates onto every piece, where the server looks them up on the plate. It
// has its own types for the replies, so that it shares no mistake with the server.
import json { Json }
import server/scenarios { Reply, TestClient, checkpoint, kill, start, wait }
import ./shop { Shop, hire, ids_in, is_error, with_shop }

// With so few values, steps often meet the same piece or heat.
type Heat = h1 | h2
type Kind = part | remnant | scrap
type Pick = Int where 0 <= it <= 11
type Grams = Int where 1 <= it <= 1_000_000_000
type Slip = Int where -1 <= it <= 1  // in grams

// A piece that takes some of the weight that's still left in a cut.
data Share { kind: Kind, percent: Int } where 0 <= percent <= 99
type Shares = List<Share> where it.size <= 7

// A cut makes its shares, and then a piece of the rest. `cut` picks a piece that can be cut, so
// that lineages grow long, and `try_cut` picks any.
type Step =
  | register(heat: Heat, grams: Grams)
  | cut(parent: Pick, shares: Shares)
  | try_cut(parent: Pick, shares: Shares, rest: Kind, slip: Slip)
  | certify(plate: Pick, heat: Heat)
  | withdraw(plate: Pick)
  | void_cut(cut: Pick)
  | void_plate(plate: Pick)
  | correct_heat(plate: Pick, heat: Heat)

type Kg = Decimal(3)

data Stamp is Json { by: Text, at: Moment }
data Correction is Json { reason: Text, by: Text, at: Moment }
data Output is Json { kind: Text, weight_kg: Kg, label: Text }

data Piece is Json {
  id: Text,
  kind: Text,
  weight_kg: Kg,
  label: Text,
  heat: Text,
  plate_id: Text,
  status: Text,
  made_by_cut: Text?,
  used_by_cut: Text?,
}

data Cut is Json {
  id: Text,
  parent_id: Text,
  weight_kg: Kg,
  recorded: Stamp,
  voided: Correction?,
  pieces: List<Piece>,
}

data Page is Json { pieces: List<Piece>, next: Text? }
data TraceStep is Json { piece: Piece, recorded: Stamp }

data Item {
  piece: Piece,
  recorded: Stamp,
  ancestors: List<Text> = [],  // from the plate down
  certificates: List<Text> = [],
}

fn Piece.refusal_to_cut(self) -> Text? {
  if @status == "cut" { return "already_cut" }
  if @status == "voided" { return "voided" }
  if @kind is "part" | "scrap" { "not_cuttable" } else { none }
}

// A cut's `pieces` are filled in from the items when it's compared.
type Model { items: List<Item> = [], cuts: List<Cut> = [] }

// Picks count back from the newest, so that remnants are often cut again.
fn pick<T: Copy>(items: [T], n: Pick) -> T? {
  if items.is_empty() { none } else { items[items.size - 1 - n % items.size] }
}

fn Model.pieces(self) -> List<Piece> { @items.map(item => item.piece) }

fn Model.plate(self, n: Pick) -> Item {
  pick(@items.filter(item => item.piece.kind == "plate"), n) else panic("a day begins with a plate")
}

fn Model.change(edit self, applies: fn(Piece) -> Bool, make_edit: fn(edit Item)) {
  for edit item in @items {
    if applies(item.piece) { make_edit(edit item) }
  }
}

fn Model.with_pieces(self, cut: Cut) -> Cut {
  Cut { ..cut, pieces: @pieces().filter(piece => piece.made_by_cut == cut.id) }
}

// Who takes a step, and a text that no other step has, for its labels and reasons.
data Turn { client: TestClient, name: Text, note: Text }

// Sends a write, and expects the refusal if there is one. Otherwise returns the reply, and the
// stamp at `stamp_path` in it, which has to have this person's name and the time of the request.
fn Turn.post(self, path: Str, body: Str, refusal: Text?, stamp_path: Str) -> (Reply, Stamp)? {
  sent_at = checkpoint().at
  reply = @client.post(path, body)
  if refusal is some(code) {
    expect is_error(reply, if code is "unbalanced" | "wrong_heat" { 422 } else { 409 }, code)
    return none
  }

  expect reply.status() is 200 | 201
  stamp = json.decode<Stamp>(reply.json_at(stamp_path))
  expect stamp.by == @name and sent_at <= stamp.at.ms() <= checkpoint().at
  (reply, stamp)
}

fn Turn.why(self) -> Text { json.object().put("reason", @note).finish() }

fn Turn.correction(self, stamp: Stamp) -> Correction {
  Correction { reason: @note, by: stamp.by, at: stamp.at }
}

fn Model.register(edit self, turn: Turn, heat: Heat, grams: Grams) {
  weight_kg = Kg.units(grams)
  body = json.object().put("heat", heat.name).put("weight_kg", weight_kg).put("label", turn.note)
  (reply, recorded) = turn.post("/plates", body.finish(), none, "registered") else return

  id = reply.text_at("id")
  piece = Piece {
    id,
    kind: "plate",
    weight_kg,
    label: turn.note,
    heat: heat.name.upper_ascii(),
    plate_id: id,
    status: "uncut",
    made_by_cut: none,
    used_by_cut: none,
  }

  @items.push(Item { piece, recorded })
}

// The last piece is off by `slip`, unless that's a weight that no piece can have.
fn outputs_of(parent: Piece, shares: Shares, rest: Kind, slip: Slip, note: Str) -> List<Output> {
  var outputs = List<Output>(), left = parent.weight_kg.units
  for i, share in shares {
    grams = max(left * share.percent / 100, 1)
    if grams == left { break }
    outputs.push(Output { kind: share.kind.name, weight_kg: Kg.units(grams), label: "{note}, {i}" })
    left -= grams
  }

  last = Grams.of(left + slip) else left
  outputs + [Output { kind: rest.name, weight_kg: Kg.units(last), label: "" }]
}

fn Model.cut(edit self, turn: Turn, parent: Item, shares: Shares, rest: Kind, slip: Slip) {
  Piece { id: parent_id, weight_kg, .. } = parent.piece
  outputs = outputs_of(parent.piece, shares, rest, slip, turn.note)
  balances = outputs.sum(output => output.weight_kg) == weight_kg
  refusal = parent.piece.refusal_to_cut() else if balances { none } else { "unbalanced" }
  body = json.object().put("pieces", outputs).finish()
  (reply, recorded) = turn.post("/pieces/{parent_id}/cut", body, refusal, "recorded") else return

  cut = Cut { id: reply.text_at("id"), parent_id, weight_kg, recorded, voided: none, pieces: [] }
  @cuts.push(cut)
  @change(
    piece => piece.id == parent_id,
    item => {
      item.piece = Piece { ..item.piece, status: "cut", used_by_cut: cut.id }
    },
  )

  ids = ids_in(reply)
  for i, output in outputs {
    piece = Piece {
      ..parent.piece,
      id: ids[i],
      kind: output.kind,
      weight_kg: output.weight_kg,
      label: output.label,
      made_by_cut: cut.id,
    }

    @items.push(Item { ..parent, piece, recorded, ancestors: parent.ancestors + [parent_id] })
  }

  expect json.decode_strict<Cut>(reply.body) == @with_pieces(cut)
}

fn Model.void_cut(edit self, turn: Turn, cut: Cut) {
  refusal: Text? = if cut.voided is not none {
    "voided"
  } else if @with_pieces(cut).pieces.any(piece => piece.status == "cut") {
    "has_later_cuts"
  } else {
    none
  }

  (reply, stamp) = turn.post("/cuts/{cut.id}/void", turn.why(), refusal, "voided") else return
  voided = Cut { ..cut, voided: turn.correction(stamp) }
  @cuts = @cuts.map(other => if other.id == cut.id { voided } else { other })
  @change(piece => piece.made_by_cut == cut.id, item => { item.piece.status = "voided" })
  @change(
    piece => piece.id == cut.parent_id,
    item => {
      item.piece = Piece { ..item.piece, status: "uncut", used_by_cut: none }
    },
  )

  expect json.decode_strict<Cut>(reply.body) == @with_pieces(voided)
}

fn Model.certify(edit self, turn: Turn, plate: Piece, heat: Heat) {
  refusal: Text? = if plate.status == "voided" {
    "voided"
  } else if heat.name.upper_ascii() != plate.heat {
    "wrong_heat"
  } else {
    none
  }

  body = shop.certificate_json(heat.name, turn.note)
  (reply, _) = turn.post("/plates/{plate.id}/certificates", body, refusal, "attached") else return
  @change(piece => piece.plate_id == plate.id, item => item.certificates.push(reply.text_at("id")))
}

fn Model.withdraw(edit self, turn: Turn, plate: Item) {
  id = plate.certificates.first() else return
  path = "/plates/{plate.piece.id}/certificates/{id}/withdraw"
  _ = turn.post(path, turn.why(), none, "withdrawn")
  @change(
    piece => piece.plate_id == plate.piece.id,
    item => item.certificates.retain(other => other != id),
  )
}

fn Model.void_plate(edit self, turn: Turn, plate: Piece) {
  refusal: Text? = match plate.status {
    "voided" => "voided"
    "cut" => "has_later_cuts"
    else => none
  }

  _ = turn.post("/plates/{plate.id}/void", turn.why(), refusal, "voided") else return
  @change(piece => piece.id == plate.id, item => { item.piece.status = "voided" })
}

fn Model.correct_heat(edit self, turn: Turn, plate: Item, heat: Heat) {
  new_heat = heat.name.upper_ascii()
  refusal: Text? = if plate.piece.status == "voided" {
    "voided"
  } else if new_heat == plate.piece.heat {
    "same_heat"
  } else if not plate.certificates.is_empty() {
    "has_certificates"
  } else {
    none
  }

  id = plate.piece.id
  body = json.object().put("heat", heat.name).put("reason", turn.note).finish()
  earlier = turn.client.get("/plates/{id}").int_at("former_heats.size")
  _ = turn.post("/plates/{id}/heat", body, refusal, "former_heats.{earlier}.corrected") else return
  @change(piece => piece.plate_id == id, item => { item.piece.heat = new_heat })
}

fn Model.run(edit self, turn: Turn, step: Step) {
  match step {
    :register(heat, grams) => @register(turn, heat, grams)
    :cut(n, shares) => {
      parent = pick(@items.filter(item => item.piece.refusal_to_cut() is none), n) else return
      @cut(turn, parent, shares, :remnant, 0)
    }
    :try_cut(n, shares, rest, slip) => @cut(turn, pick(@items, n) else return, shares, rest, slip)
    :certify(n, heat) => @certify(turn, @plate(n).piece, heat)
    :withdraw(n) => @withdraw(turn, @plate(n))
    :void_cut(n) => @void_cut(turn, pick(@cuts, n) else return)
    :void_plate(n) => @void_plate(turn, @plate(n).piece)
    :correct_heat(n, heat) => @correct_heat(turn, @plate(n), heat)
  }
}

// Follows a list's cursors to its end, and expects these pieces, three to a page.
fn expect_list(client: TestClient, path: Str, pieces: [Piece]) {
  var after = "", left = pieces
  loop {
    page = json.decode_strict<Page>(client.get("{path}limit=3&after={after}").body)
    expect page.pieces == left.first_items(3) and (page.next is none) == (left.size <= 3)
    after = page.next else return
    left = left[3..]
  }
}

fn Model.expect_same(self, client: TestClient) {
  plates = @pieces().filter(piece => piece.kind == "plate")
  for heat in Heat.all {
    expected = plates
      .filter(plate => plate.heat == heat.name.upper_ascii())
      .flat_map(plate => @pieces().filter(piece => piece.plate_id == plate.id))
    expect_list(client, "/pieces?heat={heat.name}&", expected)
  }

  for cut in @cuts {
    expect json.decode_strict<Cut>(client.get("/cuts/{cut.id}").body) == @with_pieces(cut)
  }

  for item in @items {
    id = item.piece.id
    shown = client.get("/pieces/{id}")
    expect json.decode<Piece>(shown.body) == item.piece
    expect List.filled_by(
      shown.int_at("certificates.size"),
      i => shown.text_at("certificates.{i}.id"),
    ) == item.certificates

    lineage = @items.filter(other => item.ancestors.has(other.piece.id)) + [item]
    expect json.decode_strict<List<TraceStep>>(client.get("/pieces/{id}/trace").json_at("lineage"))
      == lineage.map(step => TraceStep { piece: step.piece, recorded: step.recorded })
  }
}

// Two people take turns, a minute apart, so that a stamp from another step would be noticed.
fn run_day(shop: Shop, steps: [Step]) {
  names = ["ann", "bo"]
  clients = names.map(name => hire(shop.admin, name, ["clerk", "operator", "inspector"]))
  var model = Model {}
  for i, step in steps {
    model.run(Turn { client: clients[i % 2], name: names[i % 2], note: "Step \"{i}\" à" }, step)
    wait(1m)
  }

  model.expect_same(shop.inspector)

  kill()
  start([])
  model.expect_same(shop.inspector)
}

type Day = List<Step> where it.size <= 40

test "the server agrees with a plain model, after a restart too" (steps: Day) with scenarios {
  set_time_limit(5m)
  opening: List<Step> = [:register(:h1, 18_007), :cut(0, [Share { kind: :remnant, percent: 33 }])]
  with_shop(shop => run_day(shop, opening + steps))
}
