import tasks
import server/scenarios { Reply, kill, start }
import ./shop { Shop, ids_in, is_error, label_json, texts_in, with_shop }

// Plate A was cut into the part a1, the remnant a2 and the scrap a3, and a2 into the part a4.
data Steel { a: Text, a1: Text, a2: Text, a3: Text, a4: Text, cut_of_a: Text, cut_of_a2: Text }

fn set_up(shop: Shop) -> Steel {
  a = shop.clerk.post("/plates", `{"heat":"H1","weight_kg":1000,"label":"S355 20mm"}`).text_at("id")
  first = shop.operator.post(
    "/pieces/{a}/cut",
    """
      \{"pieces":[
        \{"kind":"part","weight_kg":300,"label":"BP-10"},
        \{"kind":"remnant","weight_kg":680,"label":"R-1"},
        \{"kind":"scrap","weight_kg":20}]}
      """,
  )
  [a1, a2, a3] = ids_in(first) else panic("three")
  second = shop.operator.post(
    "/pieces/{a2}/cut",
    `{"pieces":[{"kind":"part","weight_kg":680,"label":"BP-2"}]}`,
  )
  a4 = ids_in(second)[0]
  Steel { a, a1, a2, a3, a4, cut_of_a: first.text_at("id"), cut_of_a2: second.text_at("id") }
}

fn Shop.piece(self, id: Str) -> Reply { @clerk.get("/pieces/{id}") }

fn former_labels(piece: Reply) -> List<Text> { texts_in(piece, "former_labels", "label") }

fn correct_a_typo(shop: Shop, steel: Steel) {
  Steel { a, a1, .. } = steel
  shown = shop.correct_label(a1, "BP-01")
  expect shown.status() == 200 and shown.body == shop.piece(a1).body
  expect shown.text_at("id") == a1 and shown.text_at("label") == "BP-01"
  expect shown.json_at("weight_kg") == "300.000" and shown.text_at("status") == "uncut"
  expect former_labels(shown) == ["BP-10"]
  expect shown.text_at("former_labels.0.corrected.reason") == "typo"
  expect shown.text_at("former_labels.0.corrected.by") == "ines"

  for path in ["/pieces?heat=H1", "/plates/{a}/pieces"] {
    expect texts_in(shop.clerk.get(path), "pieces", "label")
      == ["S355 20mm", "BP-01", "R-1", "", "BP-2"]
  }

  expect texts_in(shop.clerk.get("/cuts/{steel.cut_of_a}"), "pieces", "label")
    == ["BP-01", "R-1", ""]
  plate = shop.clerk.get("/plates/{a}")
  expect plate.json_at("balance.parts_kg") == "980.000"
  expect plate.json_at("balance.scrap_kg") == "20.000"
}

fn correct_ancestors(shop: Shop, steel: Steel) {
  Steel { a, a2, a4, .. } = steel
  expect shop.correct_label(a2, "R-7").status() == 200
  expect shop.correct_label(a, "S355J2 20mm").status() == 200
  expect texts_in(shop.clerk.get("/pieces/{a4}/trace"), "lineage", "piece.label")
    == ["S355J2 20mm", "R-7", "BP-2"]
  expect shop.clerk.get("/plates/{a}").text_at("label") == "S355J2 20mm"
  expect shop.piece(a4).json_at("former_labels") == "[]"
}

fn correct_again(shop: Shop, steel: Steel) {
  Steel { a1, a3, .. } = steel
  expect is_error(shop.correct_label(a1, "BP-01"), 409, "same_label")
  for label in ["bp-01", ""] { expect shop.correct_label(a1, label).status() == 200 }
  expect shop.piece(a1).text_at("label") == ""
  expect former_labels(shop.piece(a1)) == ["BP-10", "BP-01", "bp-01"]

  scrap = shop.correct_label(a3, "R-7")
  expect scrap.status() == 200 and former_labels(scrap) == [""]
}

fn refuse_corrections(shop: Shop, a1: Text) {
  (path, before) = ("/pieces/{a1}/label", shop.piece(a1))
  for client in [shop.operator, shop.clerk, shop.admin] {
    expect is_error(client.post(path, label_json("X")), 403, "wrong_job")
  }

  for body in [
    `{"reason":"typo"}`,
    `{"label":null,"reason":"typo"}`,
    `{"label":"X"}`,
    label_json("X".repeat(201)),
    label_json("X", " "),
    label_json("X", "y".repeat(201)),
  ] {
    expect shop.inspector.post(path, body).status() == 400
  }

  expect shop.correct_label("nothing", "X").status() == 404
  expect shop.piece(a1).body == before.body
}

fn void_a_corrected_piece(shop: Shop, steel: Steel) {
  Steel { a2, a4, .. } = steel
  expect shop.correct_label(a4, "BP-3").status() == 200
  expect shop.void_cut(steel.cut_of_a2).status() == 200
  for label in ["BP-4", "BP-3"] {
    expect is_error(shop.correct_label(a4, label), 409, "voided")
  }

  (part, remnant) = (shop.piece(a4), shop.piece(a2))
  expect part.text_at("status") == "voided" and part.text_at("label") == "BP-3"
  expect former_labels(part) == ["BP-2"]
  expect remnant.text_at("status") == "uncut" and remnant.text_at("label") == "R-7"
}

fn retry_a_correction(shop: Shop, a2: Text) {
  inspector = shop.inspector.with_header("idempotency-key", "paint-1")
  first = inspector.post("/pieces/{a2}/label", label_json("R-8"))
  retry = inspector.post("/pieces/{a2}/label", label_json("R-8"))
  expect first.status() == 200 and retry.status() == 200 and retry.body == first.body
  expect former_labels(shop.piece(a2)) == ["R-1", "R-7"]
}

// Each step starts from the labels that the one before it left.
test "labels are corrected, cleared, refused and kept" with scenarios {
  with_shop(shop => {
    steel = set_up(shop)
    correct_a_typo(shop, steel)
    correct_ancestors(shop, steel)
    correct_again(shop, steel)
    refuse_corrections(shop, steel.a1)
    void_a_corrected_piece(shop, steel)
    retry_a_correction(shop, steel.a2)

    ids = [steel.a, steel.a1, steel.a2, steel.a3, steel.a4]
    pieces = ids.map(id => shop.piece(id).body)
    kill()
    start([])
    expect ids.map(id => shop.piece(id).body) == pieces
  })
}

test "a package keeps the labels that it left with, and shipping again gives the new ones"
    with scenarios {
  with_shop(shop => {
    Steel { a, a1, a4, .. } = set_up(shop)
    _ = shop.certify(a, "H1", "MC-1")
    _ = shop.correct_label(a1, "")
    sent = shop.ship([a1, a4])
    expect texts_in(sent, "plates.0.pieces", "label") == ["", "BP-2"]

    id = sent.text_at("id")
    for label in ["X", "Y"] {
      for piece_id in [a1, a4] {
        shown = shop.correct_label(piece_id, label)
        expect shown.text_at("label") == label and shown.text_at("shipment_id") == id
      }

      expect shop.clerk.get("/shipments/{id}").body == sent.body
    }

    voided = shop.void_shipment(id)
    expect voided.json_at("plates") == sent.json_at("plates")
    _ = shop.correct_label(a4, "Z")
    expect texts_in(shop.ship([a1, a4]), "plates.0.pieces", "label") == ["Y", "Z"]

    kill()
    start([])
    expect shop.clerk.get("/shipments/{id}").body == voided.body
  })
}

test "of corrections that arrive together, each is kept, unless it repeats the label"
    with scenarios {
  with_shop(shop => {
    plate = shop.plate("H1", "1")
    replies = simulate(only: [], () => tasks.map_index(3, _ => shop.correct_label(plate, "A")))
    expect replies.count(reply => is_error(reply, 409, "same_label")) == 2

    others = ["B", "C", "D"]
    _ = simulate(only: [], () => tasks.map_index(3, i => shop.correct_label(plate, others[i])))
    shown = shop.piece(plate)
    expect (former_labels(shown) + [shown.text_at("label")]).sorted() == ["", "A", "B", "C", "D"]
  })
}

test "a piece that's corrected as it's shipped goes with one label or the other, for good"
    with scenarios {
  with_shop(shop => {
    plate = shop.certified_plate("H1", "1")
    shipper = each(0, 1)
    replies = simulate(only: [], () => tasks.map_index(2, i => {
      if i == shipper { shop.ship([plate]) } else { shop.correct_label(plate, "A") }
    }))

    (sent, corrected) = (replies[shipper], replies[1 - shipper])
    expect sent.text_at("plates.0.pieces.0.label")
      == if corrected.text_at("status") == "shipped" { "" } else { "A" }
    expect shop.clerk.get("/shipments/{sent.text_at("id")}").body == sent.body
    shown = shop.piece(plate)
    expect shown.text_at("label") == "A" and shown.text_at("status") == "shipped"
  })
}

test "whatever fails, a label is saved along with its former one, and a retry doesn't repeat it"
    with scenarios {
  with_shop(shop => {
    plate = shop.plate("H1", "1")
    inspector = shop.inspector.with_header("idempotency-key", "paint-1")
    reply = simulate(() => inspector.post("/pieces/{plate}/label", label_json("A")))

    shown = shop.piece(plate)
    expect former_labels(shown).size == if shown.text_at("label") == "A" { 1 } else { 0 }
    if reply.end is :status(200) { expect shown.body == reply.body }

    retry = inspector.post("/pieces/{plate}/label", label_json("A"))
    expect retry.status() == 200 and retry.body == shop.piece(plate).body
    expect retry.text_at("label") == "A" and former_labels(retry) == [""]
  })
}
