// Runs generated days of work against the server and against a plain model of the shop. The model
// copies a heat and certificates onto every piece, where the server looks them up on the plate. It
// has its own types for the replies, so that it shares no mistake with the server.
import format
import json { Json }
import server/scenarios { Reply, TestClient, checkpoint, kill, start, wait }
import ./shop { Shop, hire, ids_in, is_error, is_refused, label_json, shipment_json, with_shop }

// With so few values, steps often meet the same piece or heat.
type Heat = h1 | h2
type Kind = part | remnant | scrap

table Customer | sent: Str | before_order: Str {
  acme         | "acme"    | ""
  brill        | "brill"   | ""
  spaced_brill | "brill "  | "\t"
}

table Mark | label: Str {
  blank    | ""
  lower    | "bp-1"
  upper    | "BP-1"
  spaced   | "BP-1 "
}

// How a certificate's number or issuer is entered a second time.
type Retyping = same | spaced | upper

fn Retyping.of(self, text: Str) -> Text {
  match self {
    :same => text
    :spaced => "\t{text.trim()} "
    :upper => text.upper_ascii()
  }
}

type Pick = Int where 0 <= it <= 11
type Grams = Int where 1 <= it <= 1_000_000_000
type Slip = Int where -1 <= it <= 1  // in grams

// A piece that takes some of the weight that's still left in a cut.
data Share { kind: Kind, percent: Int } where 0 <= percent <= 99
type Shares = List<Share> where it.size <= 7
type Picks = List<Pick> where it.size <= 3

// A cut makes its shares, and then a piece of the rest. `cut` picks a piece that can be cut, so
// that lineages grow long, and `try_cut` picks any. `ship` and `try_ship` differ in the same way.
type Step =
  | register(heat: Heat, grams: Grams, certified_for: Heat?)
  | cut(parent: Pick, shares: Shares)
  | try_cut(parent: Pick, shares: Shares, rest: Kind, slip: Slip)
  | certify(plate: Pick, heat: Heat)
  | certify_again(plate: Pick, certificate: Pick, number: Retyping, issuer: Retyping)
  | withdraw(certificate: Pick)
  | void_cut(cut: Pick)
  | void_plate(plate: Pick)
  | correct_heat(plate: Pick, heat: Heat)
  | correct_label(piece: Pick, mark: Mark)
  | ship(first: Pick, more: Picks, customer: Customer)
  | try_ship(first: Pick, more: Picks, customer: Customer)
  | void_shipment(shipment: Pick, back_in_stock: Bool?)

type Kg = Decimal(3)

data Stamp is Json { by: Text, at: Moment }
data Correction is Json { reason: Text, by: Text, at: Moment }
data Output is Json { kind: Text, weight_kg: Kg, label: Text }

data Piece is Json {
  id: Text,
  kind: Text,
  weight_kg: Kg,
  label: Text,
  heat: Text,
  plate_id: Text,
  status: Text,
  made_by_cut: Text?,
  used_by_cut: Text?,
  shipment_id: Text?,
}

data Cut is Json {
  id: Text,
  parent_id: Text,
  weight_kg: Kg,
  recorded: Stamp,
  voided: Correction?,
  pieces: List<Piece>,
}

data TestResult is Json { name: Text, value: Text }
data Paper is Json { heat: Text, number: Text, issuer: Text, results: List<TestResult> }

data Certificate is Json {
  id: Text,
  heat: Text,
  number: Text,
  issuer: Text,
  results: List<TestResult>,
  attached: Stamp,
  withdrawn: Correction?,
}

data CopyInForce is Json { plate_id: Text, certificate_id: Text }

data Withdrawal is Json {
  certificate: format.Flat<Certificate>,
  copies_in_force: List<CopyInForce>,
}

data FormerHeat is Json { heat: Text, corrected: Correction }
data FormerLabel is Json { label: Text, corrected: Correction }

data Balance is Json {
  uncut_plate_kg: Kg,
  parts_kg: Kg,
  remnants_kg: Kg,
  scrap_kg: Kg,
  shipped_kg: Kg,
}

data Plate is Json {
  id: Text,
  heat: Text,
  weight_kg: Kg,
  label: Text,
  registered: Stamp,
  voided: Correction?,
  former_heats: List<FormerHeat>,
  balance: Balance,
  certificates: List<Certificate>,
  withdrawn_certificates: List<Certificate>,
}

data Page is Json { pieces: List<Piece>, next: Text? }
data TraceStep is Json { piece: Piece, recorded: Stamp }

data Trace is Json { lineage: List<TraceStep>, certificates: List<Certificate> }

data PackedPiece is Json { id: Text, kind: Text, label: Text, weight_kg: Kg }

data PackedPlate is Json {
  plate_id: Text,
  heat: Text,
  certificates: List<Certificate>,
  pieces: List<PackedPiece>,
}

// In a list, it has no `plates`.
data Package is Json {
  id: Text,
  customer: Text,
  order: Text,
  shipped: Stamp,
  voided: Correction?,
  weight_kg: Kg,
  outdated: Bool,
  plates: List<PackedPlate>?,
}

data ShipmentPage is Json { shipments: List<Package>, next: Text? }

// The pieces as they were when they left, each with its own copy of the heat and the certificates.
data Shipment {
  id: Text,
  customer: Text,
  order: Text,
  shipped: Stamp,
  voided: Correction? = none,
  items: List<Item>,
}

data Item {
  piece: Piece,
  recorded: Stamp,
  ancestors: List<Text> = [],            // from the plate down
  certificates: List<Certificate> = [],  // with those that were withdrawn
  former_labels: List<FormerLabel> = [],
  former_heats: List<FormerHeat> = [],  // of a plate
  voided: Correction? = none,           // of a plate
}

fn Item.in_force(self) -> List<Certificate> { @certificates.filter(it => it.withdrawn is none) }

fn Piece.refusal_to_cut(self) -> Text? {
  if @status == "cut" { return "already_cut" }
  if @status == "voided" { return "voided" }
  if @status == "shipped" { return "already_shipped" }
  if @kind is "part" | "scrap" { "not_cuttable" } else { none }
}

fn Item.refusal_to_ship(self) -> Text? {
  if @piece.status == "voided" { return "voided" }
  if @piece.status == "cut" { return "already_cut" }
  if @piece.status == "shipped" { return "already_shipped" }
  if @piece.kind == "scrap" { return "not_shippable" }
  if @in_force().is_empty() { "no_certificate" } else { none }
}

// A cut's `pieces` are filled in from the items when it's compared.
type Model { items: List<Item> = [], cuts: List<Cut> = [], shipments: List<Shipment> = [] }

// Picks count back from the newest, so that remnants are often cut again.
fn pick<T: Copy>(items: [T], n: Pick) -> T? {
  if items.is_empty() { none } else { items[items.size - 1 - n % items.size] }
}

fn Model.pieces(self) -> List<Piece> { @items.map(item => item.piece) }

fn Model.plates(self) -> List<Item> { @items.filter(item => item.piece.kind == "plate") }
fn Model.plate(self, n: Pick) -> Item { pick(@plates(), n) else panic("a day begins with a plate") }

// With their plates' ids, oldest plate first.
fn Model.certificates(self) -> List<(Text, Certificate)> {
  @plates().flat_map(plate => plate.certificates.map(it => (plate.piece.id, it)))
}

fn Model.change(edit self, applies: fn(Piece) -> Bool, make_edit: fn(edit Item)) {
  for edit item in @items {
    if applies(item.piece) { make_edit(edit item) }
  }
}

fn Model.with_pieces(self, cut: Cut) -> Cut {
  Cut { ..cut, pieces: @pieces().filter(piece => piece.made_by_cut == cut.id) }
}

fn Model.family(self, plate_id: Str) -> List<Piece> {
  @pieces().filter(piece => piece.plate_id == plate_id)
}

fn Model.uncut_kg(self, plate_id: Str, kind: Str) -> Kg {
  @family(plate_id).filter(it => it.kind == kind and it.status == "uncut").sum(it => it.weight_kg)
}

fn Model.expect_plate(self, id: Str, reply: Reply) {
  item = @items.first_where(it => it.piece.id == id) else panic("it was registered")
  expect json.decode_strict<Plate>(reply.body) == Plate {
    id,
    heat: item.piece.heat,
    weight_kg: item.piece.weight_kg,
    label: item.piece.label,
    registered: item.recorded,
    voided: item.voided,
    former_heats: item.former_heats,
    balance: Balance {
      uncut_plate_kg: @uncut_kg(id, "plate"),
      parts_kg: @uncut_kg(id, "part"),
      remnants_kg: @uncut_kg(id, "remnant"),
      scrap_kg: @uncut_kg(id, "scrap"),
      shipped_kg: @family(id).filter(it => it.status == "shipped").sum(it => it.weight_kg),
    },
    certificates: item.in_force(),
    withdrawn_certificates: item.certificates.filter(it => it.withdrawn is not none),
  }
}

// Who takes a step, and a text that no other step has, for its labels and reasons.
data Turn { client: TestClient, name: Text, note: Text }

// Sends a write, and expects the refusal if there is one. Otherwise returns the reply, and the
// stamp at `stamp_path` in it, which has to have this person's name and the time of the request.
fn Turn.post(self, path: Str, body: Str, refusal: Text?, stamp_path: Str) -> (Reply, Stamp)? {
  sent_at = checkpoint().at
  reply = @client.post(path, body)
  if refusal is some(code) {
    expect is_error(reply, if code is "unbalanced" | "wrong_heat" { 422 } else { 409 }, code)
    return none
  }

  expect reply.status() is 200 | 201
  stamp = json.decode<Stamp>(reply.json_at(stamp_path))
  expect stamp.by == @name and sent_at <= stamp.at.ms() <= checkpoint().at
  (reply, stamp)
}

fn Turn.why(self) -> Text { json.object().put("reason", @note).finish() }

fn Turn.correction(self, stamp: Stamp) -> Correction {
  Correction { reason: @note, by: stamp.by, at: stamp.at }
}

fn Turn.paper(self, heat: Heat) -> Paper {
  Paper {
    heat: heat.name,
    number: "{@note}, number",
    issuer: "{@note}, mill",
    results: [
      TestResult { name: "yield", value: @note },
      TestResult { name: @note, value: "0.2 %" },
    ],
  }
}

fn Paper.attached_as(self, id: Str, attached: Stamp) -> Certificate {
  Paper { heat, number, issuer, results } = self
  Certificate { id, heat: heat.upper_ascii(), number, issuer, results, attached, withdrawn: none }
}

data NewPlate is Json { heat: Text, weight_kg: Kg, label: Text, certificate: Paper? }

fn Model.register(edit self, turn: Turn, heat: Heat, grams: Grams, certified_for: Heat?) {
  (weight_kg, certificate) = (Kg.units(grams), certified_for.map(other => turn.paper(other)))
  body = json.encode(NewPlate { heat: heat.name, weight_kg, label: turn.note, certificate })
  refusal: Text? = if (certified_for else heat) == heat { none } else { "wrong_heat" }
  (reply, recorded) = turn.post("/plates", body, refusal, "registered") else return

  id = reply.text_at("id")
  piece = Piece {
    id,
    kind: "plate",
    weight_kg,
    label: turn.note,
    heat: heat.name.upper_ascii(),
    plate_id: id,
    status: "uncut",
    made_by_cut: none,
    used_by_cut: none,
    shipment_id: none,
  }

  var item = Item { piece, recorded }
  if certificate is some(paper) {
    item.certificates.push(paper.attached_as(reply.text_at("certificates.0.id"), recorded))
  }

  @items.push(item)
  @expect_plate(id, reply)
}

// The last piece is off by `slip`, unless that's a weight that no piece can have.
fn outputs_of(parent: Piece, shares: Shares, rest: Kind, slip: Slip, note: Str) -> List<Output> {
  var outputs = List<Output>(), left = parent.weight_kg.units
  for i, share in shares {
    grams = max(left * share.percent / 100, 1)
    if grams == left { break }
    outputs.push(Output { kind: share.kind.name, weight_kg: Kg.units(grams), label: "{note}, {i}" })
    left -= grams
  }

  last = Grams.of(left + slip) else left
  outputs + [Output { kind: rest.name, weight_kg: Kg.units(last), label: "" }]
}

fn Model.cut(edit self, turn: Turn, parent: Item, shares: Shares, rest: Kind, slip: Slip) {
  Piece { id: parent_id, weight_kg, .. } = parent.piece
  outputs = outputs_of(parent.piece, shares, rest, slip, turn.note)
  balances = outputs.sum(output => output.weight_kg) == weight_kg
  refusal = parent.piece.refusal_to_cut() else if balances { none } else { "unbalanced" }
  body = json.object().put("pieces", outputs).finish()
  (reply, recorded) = turn.post("/pieces/{parent_id}/cut", body, refusal, "recorded") else return

  cut = Cut { id: reply.text_at("id"), parent_id, weight_kg, recorded, voided: none, pieces: [] }
  @cuts.push(cut)
  @change(
    piece => piece.id == parent_id,
    item => {
      item.piece = Piece { ..item.piece, status: "cut", used_by_cut: cut.id }
    },
  )

  ids = ids_in(reply)
  for i, output in outputs {
    piece = Piece {
      ..parent.piece,
      id: ids[i],
      kind: output.kind,
      weight_kg: output.weight_kg,
      label: output.label,
      made_by_cut: cut.id,
    }

    ancestors = parent.ancestors + [parent_id]
    @items.push(Item { ..parent, piece, recorded, ancestors, former_labels: [] })
  }

  expect json.decode_strict<Cut>(reply.body) == @with_pieces(cut)
}

fn Model.void_cut(edit self, turn: Turn, cut: Cut) {
  refusal: Text? = if cut.voided is not none {
    "voided"
  } else if @with_pieces(cut).pieces.any(piece => piece.status == "cut") {
    "has_later_cuts"
  } else if @with_pieces(cut).pieces.any(piece => piece.status == "shipped") {
    "already_shipped"
  } else {
    none
  }

  (reply, stamp) = turn.post("/cuts/{cut.id}/void", turn.why(), refusal, "voided") else return
  voided = Cut { ..cut, voided: turn.correction(stamp) }
  @cuts = @cuts.map(other => if other.id == cut.id { voided } else { other })
  @change(piece => piece.made_by_cut == cut.id, item => { item.piece.status = "voided" })
  @change(
    piece => piece.id == cut.parent_id,
    item => {
      item.piece = Piece { ..item.piece, status: "uncut", used_by_cut: none }
    },
  )

  expect json.decode_strict<Cut>(reply.body) == @with_pieces(voided)
}

fn Model.certify(edit self, turn: Turn, plate: Piece, paper: Paper) {
  refusal: Text? = if plate.status == "voided" {
    "voided"
  } else if paper.heat.upper_ascii() != plate.heat {
    "wrong_heat"
  } else {
    none
  }

  path = "/plates/{plate.id}/certificates"
  (reply, stamp) = turn.post(path, json.encode(paper), refusal, "attached") else return
  certificate = paper.attached_as(reply.text_at("id"), stamp)
  @change(piece => piece.plate_id == plate.id, item => item.certificates.push(certificate))
  expect json.decode_strict<Certificate>(reply.body) == certificate
}

fn Model.withdraw(edit self, turn: Turn, plate_id: Str, certificate: Certificate) {
  refusal: Text? = if certificate.withdrawn is none { none } else { "withdrawn" }
  path = "/plates/{plate_id}/certificates/{certificate.id}/withdraw"
  (reply, stamp) = turn.post(path, turn.why(), refusal, "withdrawn") else return
  withdrawn = Certificate { ..certificate, withdrawn: turn.correction(stamp) }
  @change(
    piece => piece.plate_id == plate_id,
    item => {
      item.certificates =
        item.certificates.map(it => if it.id == withdrawn.id { withdrawn } else { it })
    },
  )

  copies_in_force = @certificates()
    .filter(
      ((id, other)) => @item(id).voided is none
        and other.withdrawn is none
        and other.heat == certificate.heat
        and other.number.trim() == certificate.number.trim()
        and other.issuer.trim() == certificate.issuer.trim()
    )
    .map(((id, other)) => CopyInForce { plate_id: id, certificate_id: other.id })
  shown = json.decode_strict<Withdrawal>(reply.body)
  expect shown.certificate.value == withdrawn and shown.copies_in_force == copies_in_force
}

fn Model.void_plate(edit self, turn: Turn, plate: Piece) {
  refusal: Text? = match plate.status {
    "voided" => "voided"
    "cut" => "has_later_cuts"
    "shipped" => "already_shipped"
    else => none
  }

  (reply, stamp) = turn.post("/plates/{plate.id}/void", turn.why(), refusal, "voided") else return
  @change(
    piece => piece.id == plate.id,
    item => {
      item.piece.status = "voided"
      item.voided = turn.correction(stamp)
    },
  )

  @expect_plate(plate.id, reply)
}

fn Model.correct_heat(edit self, turn: Turn, plate: Item, heat: Heat) {
  new_heat = heat.name.upper_ascii()
  refusal: Text? = if plate.piece.status == "voided" {
    "voided"
  } else if new_heat == plate.piece.heat {
    "same_heat"
  } else if not plate.in_force().is_empty() {
    "has_certificates"
  } else {
    none
  }

  id = plate.piece.id
  body = json.object().put("heat", heat.name).put("reason", turn.note).finish()
  stamp_path = "former_heats.{plate.former_heats.size}.corrected"
  (reply, stamp) = turn.post("/plates/{id}/heat", body, refusal, stamp_path) else return
  former = FormerHeat { heat: plate.piece.heat, corrected: turn.correction(stamp) }
  @change(piece => piece.id == id, item => item.former_heats.push(former))
  @change(piece => piece.plate_id == id, item => { item.piece.heat = new_heat })
  @expect_plate(id, reply)
}

fn Model.item(self, id: Str) -> Item {
  @items.first_where(item => item.piece.id == id) else panic("it was recorded")
}

fn Item.expect_shown(self, reply: Reply) {
  expect json.decode<Piece>(reply.body) == @piece
  expect json.decode_strict<List<FormerLabel>>(reply.json_at("former_labels")) == @former_labels
  expect json.decode_strict<List<Certificate>>(reply.json_at("certificates")) == @in_force()
}

fn Model.correct_label(edit self, turn: Turn, was: Item, label: Str) {
  refusal: Text? = if was.piece.status == "voided" {
    "voided"
  } else if label == was.piece.label {
    "same_label"
  } else {
    none
  }

  id = was.piece.id
  body = label_json(label, turn.note)
  stamp_path = "former_labels.{was.former_labels.size}.corrected"
  (reply, stamp) = turn.post("/pieces/{id}/label", body, refusal, stamp_path) else return
  former = FormerLabel { label: was.piece.label, corrected: turn.correction(stamp) }
  @change(
    piece => piece.id == id,
    item => {
      item.former_labels.push(former)
      item.piece.label = label
    },
  )

  @item(id).expect_shown(reply)
}

fn Model.package(self, shipment: Shipment) -> Package {
  var plates = List<PackedPlate>()
  for item in shipment.items {
    Piece { id, kind, label, weight_kg, plate_id, heat, .. } = item.piece
    if not plates.any(plate => plate.plate_id == plate_id) {
      certificates =
        @item(id).certificates.filter(now => item.in_force().any(it => it.id == now.id))
      plates.push(PackedPlate { plate_id, heat, certificates, pieces: [] })
    }

    for edit plate in plates {
      if plate.plate_id == plate_id {
        plate.pieces.push(PackedPiece { id, kind, label, weight_kg })
      }
    }
  }

  Shipment { id, customer, order, shipped, voided, items } = shipment
  outdated =
    voided is none and plates.any(plate => plate.certificates.any(it => it.withdrawn is not none))
  weight_kg = items.sum(item => item.piece.weight_kg)
  Package { id, customer, order, shipped, voided, weight_kg, outdated, plates }
}

fn Model.ship(edit self, turn: Turn, choices: [Item], picks: [Pick], customer: Customer) {
  var items = List<Item>()
  for n in picks { items.push_unique(pick(choices, n) else return) }
  ids = items.map(item => item.piece.id)
  order = "{customer.before_order}PO-{items.size}"
  body = shipment_json(ids, customer.sent, order)
  for item in items {
    code = item.refusal_to_ship() else continue
    expect is_refused(turn.client.post("/shipments", body), 409, code, item.piece.id)
    return
  }

  (reply, shipped) = turn.post("/shipments", body, none, "shipped") else return
  shipment = Shipment { id: reply.text_at("id"), customer: customer.sent, order, shipped, items }
  @shipments.push(shipment)
  @change(
    piece => ids.has(piece.id),
    item => {
      item.piece = Piece { ..item.piece, status: "shipped", shipment_id: shipment.id }
    },
  )

  expect json.decode_strict<Package>(reply.body) == @package(shipment)
}

data WhyVoid is Json { reason: Text, back_in_stock: Bool? }

fn Model.void_shipment(edit self, turn: Turn, shipment: Shipment, back_in_stock: Bool?) {
  lacks_certificate = shipment.items.any(item => @item(item.piece.id).in_force().is_empty())
  refusal: Text? = if shipment.voided is not none {
    "voided"
  } else if lacks_certificate and back_in_stock != true {
    "no_certificate"
  } else {
    none
  }

  body = json.encode(WhyVoid { reason: turn.note, back_in_stock })
  (reply, stamp) = turn.post("/shipments/{shipment.id}/void", body, refusal, "voided") else return
  voided = Shipment { ..shipment, voided: turn.correction(stamp) }
  @shipments = @shipments.map(other => if other.id == voided.id { voided } else { other })
  @change(
    piece => piece.shipment_id == voided.id,
    item => {
      item.piece = Piece { ..item.piece, status: "uncut", shipment_id: none }
    },
  )

  expect json.decode_strict<Package>(reply.body) == @package(voided)
}

fn Model.run(edit self, turn: Turn, step: Step) {
  match step {
    :register(heat, grams, certified_for) => @register(turn, heat, grams, certified_for)
    :cut(n, shares) => {
      parent = pick(@items.filter(item => item.piece.refusal_to_cut() is none), n) else return
      @cut(turn, parent, shares, :remnant, 0)
    }
    :try_cut(n, shares, rest, slip) => @cut(turn, pick(@items, n) else return, shares, rest, slip)
    :certify(n, heat) => @certify(turn, @plate(n).piece, turn.paper(heat))
    :certify_again(n, m, number, issuer) => {
      (_, earlier) = pick(@certificates(), m) else return
      plate = @plate(n).piece
      @certify(turn, plate, Paper {
        heat: plate.heat,
        number: number.of(earlier.number),
        issuer: issuer.of(earlier.issuer),
        results: [TestResult { name: "yield", value: turn.note }],
      })
    }
    :withdraw(n) => {
      (plate_id, certificate) = pick(@certificates(), n) else return
      @withdraw(turn, plate_id, certificate)
    }
    :void_cut(n) => @void_cut(turn, pick(@cuts, n) else return)
    :void_plate(n) => @void_plate(turn, @plate(n).piece)
    :correct_heat(n, heat) => @correct_heat(turn, @plate(n), heat)
    :correct_label(n, mark) => @correct_label(turn, pick(@items, n) else return, mark.label)
    :ship(first, more, customer) =>
      @ship(turn, @items.filter(item => item.refusal_to_ship() is none), [first] + more, customer)
    :try_ship(first, more, customer) => @ship(turn, @items, [first] + more, customer)
    :void_shipment(n, back_in_stock) =>
      @void_shipment(turn, pick(@shipments, n) else return, back_in_stock)
  }
}

// Follows a list's cursors to its end, and expects these pieces, three to a page.
fn expect_list(client: TestClient, path: Str, pieces: [Piece]) {
  var after = "", left = pieces
  loop {
    page = json.decode_strict<Page>(client.get("{path}limit=3&after={after}").body)
    expect page.pieces == left.first_items(3) and (page.next is none) == (left.size <= 3)
    after = page.next else return
    left = left[3..]
  }
}

// A search takes a cursor only from a plate that has or once had its heat.
fn Model.expect_cursors(self, client: TestClient, heat: Str) {
  for plate in @plates() {
    last = @family(plate.piece.id).last() else panic("a plate is in its own family")
    was_listed = plate.piece.heat == heat or plate.former_heats.any(it => it.heat == heat)
    expect client.get("/pieces?heat={heat}&after={last.id}").status()
      == if was_listed { 200 } else { 400 }
  }
}

fn Model.passes(self, shipment: Shipment, filter: Str) -> Bool {
  (name, some(value)) = filter.cut('=') else return true
  match name {
    "heat" => shipment.items.any(item => {
      value.upper_ascii() == item.piece.heat
        or value.upper_ascii() == @item(item.piece.id).piece.heat
    })
    "customer" => shipment.customer.trim() == value
    "order" => shipment.order.trim() == value
    else => "{@package(shipment).outdated}" == value
  }
}

// Follows the list's cursors to its end, two shipments to a page.
fn Model.expect_shipments(self, client: TestClient, query: Str) {
  var after = ""
  var left = @shipments
    .filter(it => query.split('&').all(filter => @passes(it, filter)))
    .map(it => Package { ..@package(it), plates: none })
  loop {
    page =
      json.decode_strict<ShipmentPage>(client.get("/shipments?{query}&limit=2&after={after}").body)
    expect page.shipments == left.first_items(2) and (page.next is none) == (left.size <= 2)
    after = page.next else return
    left.remove_range(0, 2)
  }
}

fn Model.expect_same(self, client: TestClient) {
  for shipment in @shipments {
    expect json.decode_strict<Package>(client.get("/shipments/{shipment.id}").body)
      == @package(shipment)
  }

  for heat in ["", "heat=h1", "heat=H2"] {
    for who in ["", "customer=acme", "order=PO-1", "customer=brill&order=PO-2"] {
      for outdated in ["", "outdated=true", "outdated=false"] {
        @expect_shipments(client, "{heat}&{who}&{outdated}")
      }
    }
  }

  for heat in Heat.all {
    @expect_cursors(client, heat.name.upper_ascii())
    plates = @plates().filter(plate => plate.piece.heat == heat.name.upper_ascii())
    expect_list(client, "/pieces?heat={heat.name}&", plates.flat_map(it => @family(it.piece.id)))
  }

  for plate in @plates() {
    id = plate.piece.id
    @expect_plate(id, client.get("/plates/{id}"))
    expect_list(client, "/plates/{id}/pieces?", @family(id))
  }

  for cut in @cuts {
    expect json.decode_strict<Cut>(client.get("/cuts/{cut.id}").body) == @with_pieces(cut)
  }

  for item in @items {
    id = item.piece.id
    item.expect_shown(client.get("/pieces/{id}"))

    lineage = @items.filter(other => item.ancestors.has(other.piece.id)) + [item]
    expect json.decode_strict<Trace>(client.get("/pieces/{id}/trace").body) == Trace {
      lineage: lineage.map(step => TraceStep { piece: step.piece, recorded: step.recorded }),
      certificates: item.in_force(),
    }
  }
}

// Two people take turns, a minute apart, so that a stamp from another step would be noticed.
fn run_day(shop: Shop, steps: [Step]) {
  names = ["ann", "bo"]
  clients = names.map(name => hire(shop.admin, name, ["clerk", "operator", "inspector"]))
  var model = Model {}
  for i, step in steps {
    model.run(Turn { client: clients[i % 2], name: names[i % 2], note: "Step \"{i}\" à" }, step)
    wait(1m)
  }

  model.expect_same(shop.inspector)

  kill()
  start([])
  model.expect_same(shop.inspector)
}

type Day = List<Step> where it.size <= 40

test "the server agrees with a plain model, after a restart too" (steps: Day) with scenarios {
  set_time_limit(5m)
  opening: List<Step> = [
    :register(:h1, 18_007, none),
    :cut(0, [Share { kind: :remnant, percent: 33 }]),
  ]
  with_shop(shop => run_day(shop, opening + steps))
}

// The first test's day begins with no certificate, so it may never ship anything.
test "the server agrees with the model once pieces have been shipped" (steps: Day) with scenarios {
  set_time_limit(5m)
  shares: Shares = [:part, :part, Kind.scrap].map(kind => Share { kind, percent: 20 })
  opening: List<Step> = [
    :register(:h1, 18_007, :h1),
    :cut(0, shares),
    :register(:h2, 500, :h2),
    :cut(0, shares),
    :ship(1, [4], :brill),
  ]
  with_shop(shop => run_day(shop, opening + steps))
}

// The same goes for copies. This day begins with one paper twice on a plate, and once each on a
// second plate, a void one and one of another heat. Two more certificates only look like it.
test "the server agrees with the model once a certificate has copies" (steps: Day) with scenarios {
  set_time_limit(5m)
  opening: List<Step> = [
    :register(:h1, 500, :h1),
    :register(:h1, 500, none),
    :certify_again(0, 0, :spaced, :same),
    :certify_again(1, 1, :same, :spaced),
    :register(:h1, 500, none),
    :certify_again(0, 0, :same, :same),
    :void_plate(0),
    :register(:h2, 500, none),
    :certify_again(0, 0, :same, :same),
    :certify_again(2, 0, :upper, :same),
    :certify_again(2, 0, :same, :upper),
  ]
  closing = List.filled_by(7, n => Step.withdraw(n))
  with_shop(shop => run_day(shop, opening + steps + closing))
}

// A generated day seldom has all of these, and a quick run tries only a few days.
test "the server agrees with the model on a day of mistakes" with scenarios {
  shares: Shares =
    [:part, :remnant, :scrap, :part, Kind.remnant].map(kind => Share { kind, percent: 17 })
  with_shop(shop => run_day(shop, [
    :register(:h1, 942_503, :h1),
    :register(:h1, 1, :h2),
    :try_cut(0, shares, :scrap, -1),
    :try_cut(0, shares, :scrap, 1),
    :cut(0, shares),
    :cut(1, shares),
    :void_cut(1),
    :void_cut(0),
    :void_cut(0),
    :cut(1, shares),
    :certify(0, :h1),
    :withdraw(1),
    :withdraw(1),
    :correct_heat(0, :h2),
    :withdraw(0),
    :correct_heat(0, :h2),
    :correct_heat(0, :h1),
    :certify(0, :h1),
    :register(:h1, 1_000_000_000, none),
    :void_plate(1),
    :void_plate(0),
    :register(:h2, 1, :h2),
    :cut(0, shares),
  ]))
}

test "the server agrees with the model on a day of recalls and returns" with scenarios {
  shares: Shares = [:part, :remnant, :scrap, Kind.part].map(kind => Share { kind, percent: 17 })
  with_shop(shop => run_day(shop, [
    :register(:h1, 942_503, :h1),
    :cut(0, shares),
    :certify(0, :h1),
    :register(:h2, 7_001, none),
    :try_ship(1, [0], :acme),
    :certify(0, :h2),
    :ship(2, [0, 4], :acme),
    :try_cut(0, shares, :scrap, 0),
    :void_plate(0),
    :void_cut(0),
    :ship(0, [], :brill),
    :withdraw(0),
    :correct_heat(0, :h1),
    :certify(0, :h1),
    :void_shipment(1, none),
    :void_shipment(1, none),
    :cut(0, shares),
    :ship(0, [5], :spaced_brill),
    :withdraw(2),
    :ship(0, [], :acme),
    :register(:h2, 9, :h2),
    :ship(0, [], :acme),
    :withdraw(0),
    :void_shipment(0, none),
    :void_shipment(0, false),
    :void_shipment(0, true),
    :void_shipment(0, none),
  ]))
}

test "the server agrees with the model on a day of mistyped labels" with scenarios {
  shares: Shares = [:part, Kind.scrap].map(kind => Share { kind, percent: 17 })
  with_shop(shop => run_day(shop, [
    :register(:h1, 942_503, :h1),
    :correct_label(0, :lower),
    :ship(0, [], :acme),
    :correct_label(0, :upper),
    :void_shipment(0, none),
    :cut(0, shares),
    :correct_label(0, :blank),
    :correct_label(1, :upper),
    :correct_label(1, :spaced),
    :correct_label(2, :blank),
    :ship(0, [1], :brill),
    :correct_label(0, :lower),
    :correct_label(2, :lower),
    :void_shipment(0, none),
    :void_cut(0),
    :correct_label(0, :lower),
    :ship(0, [], :acme),
    :correct_label(3, :blank),
    :register(:h2, 1, none),
    :correct_label(0, :upper),
    :void_plate(0),
    :correct_label(0, :lower),
  ]))
}
