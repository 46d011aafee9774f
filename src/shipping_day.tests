// One story of shipping, in order on one server: pieces are refused, shipped, returned, corrected
// and shipped again.
import server/scenarios { Reply, kill, start }
import ./shop { Shop, ids_in, is_error, is_refused, shipment_json, texts_in, with_shop }

// Plate A has the parts a1 and a2, the remnant a3 and the scrap a4. Plate B has the part b1.
data Steel { a: Text, cut_of_a: Text, a1: Text, a2: Text, a3: Text, a4: Text, b: Text, b1: Text }

fn set_up(shop: Shop) -> Steel {
  (a, b) = (shop.certified_plate("H1", "1000"), shop.plate("H2", "500"))
  cut = shop.cut(a, "part 300, part 200.5, remnant 480, scrap 19.5")
  [a1, a2, a3, a4] = ids_in(cut) else panic("four")
  b1 = ids_in(shop.cut(b, "part 120.25, remnant 379.75"))[0]
  Steel { a, cut_of_a: cut.text_at("id"), a1, a2, a3, a4, b, b1 }
}

// Returns a package's plates as a text, such as "<plate> H1 MC-1 MC-3 <piece>; <plate> H2 …".
fn contents(package: Reply) -> Text {
  plates = List.filled_by(package.int_at("plates.size"), i => {
    at = "plates.{i}"
    words = [package.text_at("{at}.plate_id"), package.text_at("{at}.heat")]
      + texts_in(package, "{at}.certificates", "number")
      + texts_in(package, "{at}.pieces", "id")
    words.join(" ")
  })

  plates.join("; ")
}

fn refuse_shipments(shop: Shop, steel: Steel) {
  Steel { a, a1, a4, b1, .. } = steel
  expect is_refused(shop.ship([a1, b1, a4]), 409, "no_certificate", b1)
  expect is_refused(shop.ship([a1, a4, b1]), 409, "not_shippable", a4)
  expect is_refused(shop.ship([a]), 409, "already_cut", a)
  expect shop.ship([a1, a1]).status() == 400 and shop.ship([]).status() == 400
  expect is_error(shop.operator.post("/shipments", shipment_json([a1])), 403, "wrong_job")
  expect shop.clerk.get("/pieces/{a1}").text_at("status") == "uncut"
  expect shop.all_pages("/shipments?").is_empty()
}

fn ship_parts(shop: Shop, steel: Steel) -> Text {
  Steel { a, a1, a2, b, b1, .. } = steel
  expect shop.certify(b, "H2", "MC-2").status() == 201
  sent = shop.ship([b1, a2, a1], "Acme", "PO-7")
  expect sent.status() == 201 and sent.json_at("weight_kg") == "620.750"
  expect sent.json_at("outdated") == "false" and sent.text_at("shipped.by") == "cleo"
  expect contents(sent) == "{b} H2 MC-2 {b1}; {a} H1 MC-1 {a2} {a1}"

  s1 = sent.text_at("id")
  found = shop.clerk.get("/pieces?heat=H1")
  expect ids_in(found) == [a, a1, a2, steel.a3, steel.a4]
  for i in 1..=2 {
    expect found.text_at("pieces.{i}.status") == "shipped"
    expect found.text_at("pieces.{i}.shipment_id") == s1
  }

  expect shop.clerk.get("/plates/{a}").json_at("balance")
    == `{"uncut_plate_kg":0.000,"parts_kg":0.000,"remnants_kg":480.000,"scrap_kg":19.500,"shipped_kg":500.500}`
  expect is_refused(shop.ship([a1]), 409, "already_shipped", a1)
  expect is_error(shop.void_cut(steel.cut_of_a), 409, "already_shipped")
  s1
}

fn ship_and_take_back(shop: Shop, steel: Steel) -> Text {
  a3 = steel.a3
  s2 = shop.ship([a3], "Brill", "PO-8").text_at("id")
  expect is_error(shop.cut(a3, "part 480"), 409, "already_shipped")
  expect shop.inspector.post("/shipments/{s2}/void", `{"reason":"returned"}`).status() == 200

  back = shop.clerk.get("/pieces/{a3}")
  expect back.text_at("status") == "uncut" and not back.contains("shipment_id")
  expect shop.cut(a3, "part 480").status() == 201

  kept = shop.clerk.get("/shipments/{s2}")
  expect kept.json_at("plates.0.pieces")
    == "[\{\"id\":\"{a3}\",\"kind\":\"remnant\",\"label\":\"\",\"weight_kg\":480.000}]"
  expect kept.text_at("voided.reason") == "returned" and kept.text_at("voided.by") == "ines"
  expect is_error(shop.void_shipment(s2), 409, "voided")
  expect is_error(shop.void_cut(steel.cut_of_a), 409, "has_later_cuts")
  s2
}

fn correct_afterward(shop: Shop, steel: Steel, s1: Text, s2: Text) {
  Steel { a, a1, b, b1, .. } = steel
  as_sent = shop.clerk.get("/shipments/{s1}")
  expect shop.certify(a, "H1", "MC-3").status() == 201
  traced = shop.clerk.get("/pieces/{a1}/trace")
  expect traced.text_at("certificates.0.number") == "MC-1"
  expect traced.text_at("certificates.1.number") == "MC-3"
  expect shop.clerk.get("/shipments/{s1}").body == as_sent.body

  expect shop.withdraw(b, as_sent.text_at("plates.0.certificates.0.id")).status() == 200
  expect shop.correct_heat(b, "H9").status() == 200
  shown = shop.clerk.get("/shipments/{s1}")
  expect shown.json_at("outdated") == "true" and contents(shown) == contents(as_sent)
  expect shown.text_at("plates.0.certificates.0.withdrawn.by") == "ines"
  piece = shop.clerk.get("/pieces/{b1}")
  expect piece.text_at("heat") == "H9" and piece.int_at("certificates.size") == 0

  for query in ["heat=h2", "heat=H9", "outdated=true"] {
    expect shop.all_pages("/shipments?{query}") == [s1]
  }

  expect shop.all_pages("/shipments?heat=H1") == [s1, s2]
  expect shop.clerk.get("/shipments?heat=H1&limit=1").text_at("next") == s1
  expect shop.all_pages("/shipments?heat=H1&limit=1") == [s1, s2]
  expect shop.all_pages("/shipments?heat=H1&customer=Brill") == [s2]
  expect shop.all_pages("/shipments?order=po-7").is_empty()
}

fn ship_again(shop: Shop, steel: Steel, s1: Text) -> Text {
  Steel { a, a1, a2, b, b1, .. } = steel
  expect shop.certify(b, "H9", "MC-4").status() == 201
  expect shop.void_shipment(s1).status() == 200
  sent = shop.ship([b1, a2, a1])
  expect contents(sent) == "{b} H9 MC-4 {b1}; {a} H1 MC-1 MC-3 {a2} {a1}"

  s3 = sent.text_at("id")
  expect shop.all_pages("/shipments?outdated=true").is_empty()
  expect shop.all_pages("/shipments?heat=H2") == [s1]
    and shop.all_pages("/shipments?heat=H9") == [s1, s3]
  s3
}

test "pieces are shipped, returned, corrected and shipped again" with scenarios {
  with_shop(shop => {
    steel = set_up(shop)
    refuse_shipments(shop, steel)
    s1 = ship_parts(shop, steel)
    s2 = ship_and_take_back(shop, steel)
    correct_afterward(shop, steel, s1, s2)
    ids = [s1, s2, ship_again(shop, steel, s1)]

    packages = ids.map(id => shop.clerk.get("/shipments/{id}").body)
    kill()
    start([])
    expect ids.map(id => shop.clerk.get("/shipments/{id}").body) == packages
  })
}
