import tasks
import server/scenarios { anonymous, stored_rows }
import ./shop { Attached, came_back, ids_in, is_error, is_refused, shipment_json, why, with_shop }

test "a refusal names the first piece at fault, and gives the first reason that applies"
    with scenarios {
  with_shop(shop => {
    (good, plate) = (shop.certified_plate("H1", "1"), shop.certified_plate("H1", "3"))
    mistake = shop.cut(plate, "scrap 3")
    _ = shop.void_cut(mistake.text_at("id"))
    [shipped, scrap, part] = ids_in(shop.cut(plate, "part 1, scrap 1, part 1")) else panic("three")
    expect shop.ship([shipped]).status() == 201
    _ = shop.withdraw(plate, shop.certificate_of(plate).certificate_id)

    // None of these has a certificate in force, and the voided one is scrap too.
    faults: List<(Text, Int, Text)> = [
      ("no such \"piece\" é", 404, "not_found"),
      (ids_in(mistake)[0], 409, "voided"),
      (plate, 409, "already_cut"),
      (shipped, 409, "already_shipped"),
      (scrap, 409, "not_shippable"),
      (part, 409, "no_certificate"),
    ]
    for (id, status, code) in faults {
      others = faults.map(fault => fault.0).filter(other => other != id)
      expect is_refused(shop.ship([good, id] + others), status, code, id)
    }

    for id in ["", "x".repeat(10_000)[..]] { expect shop.ship([good, id]).status() == 404 }
    expect shop.clerk.get("/pieces/{good}").text_at("status") == "uncut"
    expect stored_rows("shipments").size == 1
  })
}

test "a shipment needs a clerk, a customer, an order and different pieces" with scenarios {
  with_shop(shop => {
    plate = shop.certified_plate("H1", "1")
    for person in [shop.admin, shop.operator, shop.inspector] {
      expect is_error(person.post("/shipments", shipment_json([plate])), 403, "wrong_job")
    }

    for text in ["", " ", "x".repeat(201)[..]] {
      expect shop.ship([plate], customer: text).status() == 400
      expect shop.ship([plate], order: text).status() == 400
    }

    expect shop.ship([]).status() == 400 and shop.ship([plate, "other", plate]).status() == 400

    sent = shop.ship([plate], "c".repeat(200), "o".repeat(200))
    path = "/shipments/{sent.text_at("id")}"
    expect shop.operator.get(path).body == sent.body and anonymous().get(path).status() == 401
    expect shop.operator.get("/shipments/{plate}").status() == 404
  })
}

test "a shipped piece can't be cut or voided, though a later cut comes first" with scenarios {
  with_shop(shop => {
    (whole, plate) = (shop.certified_plate("H1", "8"), shop.certified_plate("H1", "2"))
    cut = shop.cut(plate, "part 1, remnant 1")
    [part, remnant] = ids_in(cut) else panic("two")
    later = shop.cut(remnant, "part 1")
    id = shop.ship([whole, part]).text_at("id")

    shown = shop.operator.get("/cuts/{cut.text_at("id")}")
    expect shown.text_at("pieces.0.status") == "shipped"
      and shown.text_at("pieces.0.shipment_id") == id
    expect shop.clerk.get("/plates/{whole}").json_at("balance")
      == `{"uncut_plate_kg":0.000,"parts_kg":0.000,"remnants_kg":0.000,"scrap_kg":0.000,"shipped_kg":8.000}`
    for reply in [shop.cut(whole, "part 8"), shop.cut(part, "part 1"), shop.void_plate(whole)] {
      expect is_error(reply, 409, "already_shipped")
    }

    expect is_error(shop.void_plate(plate), 409, "has_later_cuts")
    expect is_error(shop.void_cut(cut.text_at("id")), 409, "has_later_cuts")
    expect shop.void_cut(later.text_at("id")).status() == 200
    expect is_error(shop.void_cut(cut.text_at("id")), 409, "already_shipped")
  })
}

test "voiding a shipment frees its pieces, and keeps its package" with scenarios {
  with_shop(shop => {
    plate = shop.certified_plate("H1", "2")
    cut = shop.cut(plate, "part 1, remnant 1")
    sent = shop.ship(ids_in(cut))
    id = sent.text_at("id")
    expect is_error(shop.clerk.post("/shipments/{id}/void", why), 403, "wrong_job")
    expect shop.inspector.post("/shipments/{id}/void", `{"reason":""}`).status() == 400
    expect shop.void_shipment("nothing").status() == 404

    voided = shop.void_shipment(id)
    expect voided.status() == 200 and voided.json_at("plates") == sent.json_at("plates")
    expect shop.clerk.get("/cuts/{cut.text_at("id")}").body == cut.body

    // Voiding it again mustn't free the pieces from their new shipment.
    again = shop.ship(ids_in(cut)).text_at("id")
    expect is_error(shop.void_shipment(id), 409, "voided")
    expect shop.clerk.get("/pieces/{ids_in(cut)[0]}").text_at("shipment_id") == again

    expect shop.void_shipment(again).status() == 200
    expect shop.void_cut(cut.text_at("id")).status() == 200
    expect shop.void_plate(plate).status() == 200
    expect shop.clerk.get("/shipments/{id}").body == voided.body
  })
}

test "a shipment that couldn't be sent again isn't voided, so its steel stays the customer's"
    with scenarios {
  with_shop(shop => {
    Attached { plate_id, certificate_id } = shop.certificate_of(shop.certified_plate("H1"))
    id = shop.ship([shop.certified_plate("H2", "1"), plate_id]).text_at("id")
    _ = shop.withdraw(plate_id, certificate_id)

    expect is_error(shop.void_shipment(id), 409, "no_certificate")
    expect shop.all_pages("/shipments?outdated=true") == [id]
    expect is_error(shop.cut(plate_id, "part 10"), 409, "already_shipped")
  })
}

test "a void that's refused names the package's first plate that has no certificate"
    with scenarios {
  with_shop(shop => {
    (a, b) = (shop.certified_plate("H1"), shop.certified_plate("H1"))
    id = shop.ship([b, a]).text_at("id")
    for plate in [a, b] { _ = shop.withdraw_for_copies(shop.certificate_of(plate)) }

    refused = shop.void_shipment(id)
    expect is_error(refused, 409, "no_certificate") and refused.text_at("field") == b
    expect shop.certify(b, "H1", "MC-2").status() == 201
    again = shop.void_shipment(id)
    expect is_error(again, 409, "no_certificate") and again.text_at("field") == a
  })
}

test "back_in_stock has to be true or false, and only a shipment's void takes it" with scenarios {
  with_shop(shop => {
    plates = [shop.certified_plate("H1"), shop.certified_plate("H1")]
    id = shop.ship(plates).text_at("id")
    _ = shop.withdraw_for_copies(shop.certificate_of(plates[0]))
    for value in [`"true"`, "1", "null"] {
      body = "\{\"reason\":\"it came back\",\"back_in_stock\":{value}}"
      reply = shop.inspector.post("/shipments/{id}/void", body)
      expect is_error(reply, 400, "bad_request") and reply.text_at("field") == "back_in_stock"
    }

    expect plates.all(plate => shop.clerk.get("/pieces/{plate}").text_at("status") == "shipped")
    in_stock = shop.certified_plate("H1")
    expect is_error(shop.inspector.post("/plates/{in_stock}/void", came_back), 400, "unknown_name")
  })
}

test "when a plate is shipped and cut together, only one request succeeds" with scenarios {
  set_time_limit(2m)
  with_shop(shop => {
    plate = shop.certified_plate("H3", "800")
    first_to_ship = each(0, 1)
    replies = simulate(only: [], () => tasks.map_index(16, i => {
      if i % 2 == first_to_ship { shop.ship([plate]) } else { shop.cut(plate, "part 800") }
    }))

    expect replies.count(reply => reply.status() == 201) == 1
    winner = replies.find_where(reply => reply.status() == 201) else panic("one succeeded")
    if winner % 2 == first_to_ship {
      expect replies.count(reply => is_error(reply, 409, "already_shipped")) == 15
      expect is_error(shop.void_plate(plate), 409, "already_shipped")
      expect shop.clerk.get("/plates/{plate}").json_at("balance")
        == `{"uncut_plate_kg":0.000,"parts_kg":0.000,"remnants_kg":0.000,"scrap_kg":0.000,"shipped_kg":800.000}`
    } else {
      expect replies.count(reply => is_error(reply, 409, "already_cut")) == 15
    }
  })
}

test "of two shipments that share a piece, and the voiding of its cut, only one succeeds"
    with scenarios {
  with_shop(shop => {
    cut = shop.cut(shop.certified_plate("H1", "3"), "part 1, part 1, part 1")
    [a, b, c] = ids_in(cut) else panic("three")
    statuses = simulate(only: [], () => tasks.map_index(3, i => match i {
      0 => shop.ship([a, b]).status()
      1 => shop.ship([c, b]).status()
      else => shop.void_cut(cut.text_at("id")).status()
    }))

    ends = [a, b, c].map(id => shop.clerk.get("/pieces/{id}").text_at("status")).join(" ")
    expect (statuses == [201, 409, 409] and ends == "shipped shipped uncut")
      or (statuses == [409, 201, 409] and ends == "uncut shipped shipped")
      or (statuses == [409, 409, 200] and ends == "voided voided voided")
  })
}

test "a piece that's shipped as its certificate is withdrawn goes with it, or not at all"
    with scenarios {
  with_shop(shop => {
    plate = shop.plate("H1", "3")
    certificate = shop.certify(plate, "H1", "MC-1").text_at("id")
    replies = simulate(only: [], () => tasks.map_index(2, i => {
      if i == 0 { shop.ship([plate]) } else { shop.withdraw(plate, certificate) }
    }))

    expect replies[1].status() == 200
    if replies[0].status() == 201 {
      expect replies[0].text_at("plates.0.certificates.0.id") == certificate
      expect not replies[0].contains("withdrawn")
    } else {
      expect is_error(replies[0], 409, "no_certificate")
    }
  })
}

test "a shipment that's voided as its certificate is withdrawn is freed, or stays outdated"
    with scenarios {
  with_shop(shop => {
    Attached { plate_id, certificate_id } = shop.certificate_of(shop.certified_plate("H1"))
    id = shop.ship([plate_id]).text_at("id")
    replies = simulate(only: [], () => tasks.map_index(2, i => {
      if i == 0 { shop.void_shipment(id) } else { shop.withdraw(plate_id, certificate_id) }
    }))

    expect replies[1].status() == 200
    status = shop.clerk.get("/pieces/{plate_id}").text_at("status")
    if replies[0].status() == 200 {
      expect status == "uncut" and not replies[0].contains("withdrawn")
    } else {
      expect is_error(replies[0], 409, "no_certificate") and replies[0].text_at("field") == plate_id
      expect status == "shipped" and shop.all_pages("/shipments?outdated=true") == [id]
    }
  })
}
