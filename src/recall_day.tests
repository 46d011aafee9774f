// One story of a recall, in order on one server: a bad certificate is withdrawn from each plate,
// one customer gets a corrected package, and the other sends the steel back.
import server/scenarios
import ./shop { Attached, Shop, came_back, certificate_json, is_error, why, with_shop }

// The plates that aren't void, with their first certificates, and the ids of two shipments.
data Steel {
  a: Attached,
  b: Attached,
  c: Attached,
  e: Attached,
  f: Attached,
  to_acme: Text,
  to_brill: Text,
}

fn set_up(shop: Shop) -> Steel {
  plates = List.filled_by(4, _ => shop.certified_plate("H1"))
    + [shop.certified_plate("H1", issuer: "South"), shop.certified_plate("H2")]
  [a, b, c, d, e, f] = plates.map(plate => shop.certificate_of(plate)) else panic("six")
  expect shop.void_plate(d.plate_id).status() == 200
  to_acme = shop.ship([a.plate_id], "Acme", "PO-1").text_at("id")
  to_brill = shop.ship([b.plate_id, f.plate_id], "Brill ", " PO-2").text_at("id")
  Steel { a, b, c, e, f, to_acme, to_brill }
}

fn withdraw_each_copy(shop: Shop, steel: Steel) {
  Steel { a, b, c, e, f, to_acme, to_brill } = steel
  again = shop.inspector.post(
    "/plates/{a.plate_id}/certificates",
    certificate_json("H1", "MC-1", "North ", "355 MPa"),
  )
  second = Attached { ..a, certificate_id: again.text_at("id") }
  expect shop.withdraw_for_copies(a) == [second, b, c]
  expect shop.all_pages("/shipments?outdated=true") == [to_acme]
  expect shop.withdraw_for_copies(second) == [b, c]
  expect shop.withdraw_for_copies(b) == [c]
  expect shop.all_pages("/shipments?outdated=true") == [to_acme, to_brill]
  expect shop.withdraw_for_copies(c).is_empty()
  for kept in [e, f] { expect shop.certificate_of(kept.plate_id) == kept }
}

fn correct_a_package(shop: Shop, steel: Steel) {
  (a, id) = (steel.a.plate_id, steel.to_acme)
  for body in [why, `{"reason":"a new package","back_in_stock":false}`] {
    expect is_error(shop.inspector.post("/shipments/{id}/void", body), 409, "no_certificate")
  }

  expect shop.all_pages("/shipments?outdated=true") == [id, steel.to_brill]
  expect is_error(shop.cut(a, "part 10"), 409, "already_shipped")

  expect shop.certify(a, "H1", "MC-2").status() == 201
  expect shop.void_shipment(id).status() == 200
  sent = shop.ship([a], "Acme", "PO-1")
  expect sent.status() == 201 and sent.int_at("plates.0.certificates.size") == 1
  expect sent.text_at("plates.0.certificates.0.number") == "MC-2"
}

fn take_steel_back(shop: Shop, steel: Steel) {
  id = steel.to_brill
  expect is_error(shop.void_shipment(id), 409, "no_certificate")
  expect is_error(shop.clerk.post("/shipments/{id}/void", came_back), 403, "wrong_job")
  expect shop.take_back(id).status() == 200
  for back in [steel.b, steel.f] {
    expect shop.clerk.get("/pieces/{back.plate_id}").text_at("status") == "uncut"
  }

  expect is_error(shop.void_shipment(id), 409, "voided")
}

fn search_with_stray_spaces(shop: Shop, steel: Steel) {
  id = shop.ship([steel.e.plate_id], "Brill", "PO-2").text_at("id")
  for query in ["customer=Brill", "customer=%09Brill%C2%A0", "order=PO-2"] {
    expect shop.all_pages("/shipments?{query}") == [steel.to_brill, id]
    expect shop.all_pages("/shipments?{query}&limit=1") == [steel.to_brill, id]
    page = shop.clerk.get("/shipments?{query}")
    expect page.text_at("shipments.0.customer") == "Brill "
    expect page.text_at("shipments.0.order") == " PO-2"
  }

  for query in ["customer=brill", "customer=Br%20ill"] {
    expect shop.all_pages("/shipments?{query}").is_empty()
  }

  expect shop.clerk.get("/shipments?customer=%20").status() == 400
}

test "a certificate is recalled, one package is corrected, and the other comes back"
    with scenarios {
  with_shop(shop => {
    steel = set_up(shop)
    withdraw_each_copy(shop, steel)
    correct_a_package(shop, steel)
    take_steel_back(shop, steel)
    search_with_stray_spaces(shop, steel)
  })
}
