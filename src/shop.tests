// Helpers for tests that run the real server on a simulated network, disk and clock.
import json
import server/scenarios { Reply, TestClient, anonymous, as_user }
import ./main
import ./records

pub fn with_server(scene: fn()) {
  scenarios.run(main.main, settings: ["ADMIN_NAME=admin", "ADMIN_PASSWORD=admin password"], scene)
}

pub fn signed_in(name: Str) -> TestClient {
  as_user(name)
    .with_login(anonymous().post("/login", "name={name}&password={name}+password", :form))
}

pub fn new_person(name: Str, jobs: List<Text>) -> Text {
  json.object().put("name", name).put("password", "{name} password").put("jobs", jobs).finish()
}

pub fn hire(admin: TestClient, name: Str, jobs: List<Text>) -> TestClient {
  expect admin.post("/people", new_person(name, jobs)).status() == 201
  signed_in(name)
}

// The admin, and one person for each job.
pub data Shop { admin: TestClient, clerk: TestClient, operator: TestClient, inspector: TestClient }

pub fn with_shop(scene: fn(Shop)) {
  with_server(() => {
    admin = signed_in("admin")
    scene(Shop {
      admin,
      clerk: hire(admin, "cleo", ["clerk"]),
      operator: hire(admin, "otto", ["operator"]),
      inspector: hire(admin, "ines", ["inspector"]),
    })
  })
}

// Weights are passed as text, so that a test can send one that the server has to refuse.
pub fn plate_json(heat: Str, kg: Str) -> Text {
  "\{\"heat\":{json.quote(heat)},\"weight_kg\":{kg}}"
}

// Returns the new plate's id.
pub fn Shop.plate(self, heat: Str, kg: Str) -> Text {
  @clerk.post("/plates", plate_json(heat, kg)).text_at("id")
}

// Makes a cut's body from a text such as "part 6, remnant 3.5, scrap 0.5".
pub fn cut_json(pieces: Str) -> Text {
  items = pieces.split(',').map(piece => {
    (kind, kg) = piece.trim().cut(' ')
    "\{\"kind\":\"{kind}\",\"weight_kg\":{kg else panic("a piece needs a weight")}}"
  })

  "\{\"pieces\":[{items.join(",")}]}"
}

pub fn Shop.cut(self, parent_id: Str, pieces: Str) -> Reply {
  @operator.post("/pieces/{parent_id}/cut", cut_json(pieces))
}

pub fn is_error(reply: Reply, status: Int, code: Str) -> Bool {
  reply.status() == status and reply.text_at("error") == code
}

// The same, and its message has to name the piece.
pub fn is_refused(reply: Reply, status: Int, code: Str, piece_id: Str) -> Bool {
  is_error(reply, status, code) and reply.text_at("message").contains(piece_id)
}

pub fn certificate_json(
  heat: Str,
  number: Str,
  issuer: Str = "North Mill",
  strength: Str = "372 MPa",
) -> Text {
  results: List<records.TestResult> = [records.TestResult { name: "yield", value: strength }]
  json.object()
    .put("heat", heat)
    .put("number", number)
    .put("issuer", issuer)
    .put("results", results)
    .finish()
}

pub fn Shop.certify(self, plate_id: Str, heat: Str, number: Str) -> Reply {
  @inspector.post("/plates/{plate_id}/certificates", certificate_json(heat, number))
}

// Registers a plate that comes with a certificate, and returns its id.
pub fn Shop.certified_plate(
  self,
  heat: Str,
  kg: Str = "10",
  number: Str = "MC-1",
  issuer: Str = "North",
) -> Text {
  certificate = certificate_json(heat, number, issuer)
  body = "\{\"heat\":\"{heat}\",\"weight_kg\":{kg},\"certificate\":{certificate}}"
  reply = @clerk.post("/plates", body)
  expect reply.status() == 201
  reply.text_at("id")
}

pub data Attached is json.Json { plate_id: Text, certificate_id: Text }

// Returns the plate's oldest certificate in force.
pub fn Shop.certificate_of(self, plate_id: Str) -> Attached {
  Attached {
    plate_id,
    certificate_id: @clerk.get("/plates/{plate_id}").text_at("certificates.0.id"),
  }
}

// Returns one field of each item in one of a reply's lists.
pub fn texts_in(reply: Reply, list: Str, field: Str) -> List<Text> {
  List.filled_by(reply.int_at("{list}.size"), i => reply.text_at("{list}.{i}.{field}"))
}

// The ids of the pieces in a cut or a page.
pub fn ids_in(reply: Reply) -> List<Text> { texts_in(reply, "pieces", "id") }

// Follows a list of pieces or shipments to its end, and returns the ids. The path must have a "?".
pub fn Shop.all_pages(self, path: Str) -> List<Text> {
  list = if path.starts_with("/shipments") { "shipments" } else { "pieces" }
  var page = @operator.get(path), ids = texts_in(page, list, "id")
  while page.json_at("next") != "null" {
    page = @operator.get("{path}&after={page.text_at("next")}")
    ids.append(texts_in(page, list, "id"))
  }

  ids
}

pub const why = `{"reason":"a mistake"}`

pub fn Shop.void_cut(self, id: Str) -> Reply { @inspector.post("/cuts/{id}/void", why) }

pub fn Shop.withdraw(self, plate_id: Str, id: Str) -> Reply {
  @inspector.post("/plates/{plate_id}/certificates/{id}/withdraw", why)
}

// Withdraws a certificate, and returns the copies that the reply names.
pub fn Shop.withdraw_for_copies(self, attached: Attached) -> List<Attached> {
  reply = @withdraw(attached.plate_id, attached.certificate_id)
  expect reply.status() == 200
  json.decode_strict<List<Attached>>(reply.json_at("copies_in_force"))
}

pub fn Shop.void_plate(self, id: Str) -> Reply { @inspector.post("/plates/{id}/void", why) }

pub fn Shop.correct_heat(self, plate_id: Str, heat: Str) -> Reply {
  @inspector.post(
    "/plates/{plate_id}/heat",
    json.object().put("heat", heat).put("reason", "a typo").finish(),
  )
}

pub fn label_json(label: Str, reason: Str = "typo") -> Text {
  json.object().put("label", label).put("reason", reason).finish()
}

pub fn Shop.correct_label(self, piece_id: Str, label: Str) -> Reply {
  @inspector.post("/pieces/{piece_id}/label", label_json(label))
}

pub fn shipment_json(piece_ids: List<Text>, customer: Str = "Acme", order: Str = "PO-7") -> Text {
  json.object().put("customer", customer).put("order", order).put("piece_ids", piece_ids).finish()
}

pub fn Shop.ship(
  self,
  piece_ids: List<Text>,
  customer: Str = "Acme",
  order: Str = "PO-7",
) -> Reply {
  @clerk.post("/shipments", shipment_json(piece_ids, customer, order))
}

pub fn Shop.void_shipment(self, id: Str) -> Reply { @inspector.post("/shipments/{id}/void", why) }

pub const came_back = `{"reason":"it came back","back_in_stock":true}`

pub fn Shop.take_back(self, id: Str) -> Reply { @inspector.post("/shipments/{id}/void", came_back) }

// Every character that counts as blank. The last five have no width, and aren't Unicode's spaces.
pub const white_space =
  "\t\n\u{b}\u{c}\r \u{85}\u{a0}\u{1680}\u{2000}\u{2001}\u{2002}\u{2003}\u{2004}"
    + "\u{2005}\u{2006}\u{2007}\u{2008}\u{2009}\u{200a}\u{2028}\u{2029}\u{202f}\u{205f}\u{3000}"
    + "\u{200b}\u{200c}\u{200d}\u{2060}\u{feff}"

pub type Space = Int where 0 <= it < 30  // a place in `white_space`
pub type Spaces = List<Space> where it.size <= 2

// These look alike, and are all different.
pub table Word | letters: Str {
  plain        | "Ab é"
  lower        | "ab é"
  wide         | "Ab  é"
  soft_hyphen  | "Ab é\u{ad}"
}

// A word with stray white space around it. Two of these match just when their words do.
pub data Typed { before: Spaces, word: Word, after: Spaces }

fn text_of(spaces: Spaces) -> Text { spaces.map(i => "{white_space.char_list()[i]}").join("") }

pub fn Typed.sent(self) -> Text { "{text_of(@before)}{@word.letters}{text_of(@after)}" }
