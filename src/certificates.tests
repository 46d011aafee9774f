import tasks
import server/scenarios { stored_rows }
import ./shop { Attached, Shop, certificate_json, is_error, why, with_shop }

test "every descendant carries certificates that were attached before or after it was cut"
    with scenarios {
  with_shop(shop => {
    arrival = "\{\"heat\":\"H1\",\"weight_kg\":10,\"certificate\":{certificate_json("h1", "MC-1")}}"
    plate = shop.clerk.post("/plates", arrival).text_at("id")
    same_heat = shop.plate("H1", "10")
    remnant = shop.cut(plate, "remnant 6, part 4").text_at("pieces.0.id")
    scrap = shop.cut(remnant, "scrap 6").text_at("pieces.0.id")
    expect shop.certify(plate, "H1", "MC-2").status() == 201

    for path in [
      "/plates/{plate}",
      "/pieces/{plate}",
      "/pieces/{remnant}",
      "/pieces/{scrap}",
      "/pieces/{scrap}/trace",
    ] {
      shown = shop.operator.get(path)
      expect shown.int_at("certificates.size") == 2
      expect shown.text_at("certificates.0.number") == "MC-1"
      expect shown.text_at("certificates.0.attached.by") == "cleo"
      expect shown.text_at("certificates.1.number") == "MC-2"
      expect shown.text_at("certificates.1.issuer") == "North Mill"
      expect shown.json_at("certificates.1.results") == `[{"name":"yield","value":"372 MPa"}]`
    }

    expect shop.operator.get("/pieces/{same_heat}").int_at("certificates.size") == 0
  })
}

test "a certificate for another heat is refused" with scenarios {
  with_shop(shop => {
    arrival = "\{\"heat\":\"H1\",\"weight_kg\":10,\"certificate\":{certificate_json("H2", "MC-1")}}"
    expect is_error(shop.clerk.post("/plates", arrival), 422, "wrong_heat")
    expect stored_rows("plates").is_empty()
    expect is_error(shop.certify(shop.plate("H1", "10"), "H2", "MC-1"), 422, "wrong_heat")
  })
}

test "only an inspector attaches a certificate later, and only to a plate" with scenarios {
  with_shop(shop => {
    plate = shop.plate("H1", "10")
    for person in [shop.admin, shop.clerk, shop.operator] {
      expect person.post("/plates/{plate}/certificates", certificate_json("H1", "MC-1")).status()
        == 403
    }

    part = shop.cut(plate, "part 10").text_at("pieces.0.id")
    expect shop.certify(part, "H1", "MC-1").status() == 404
    expect shop.certify(plate, "H1", " ").status() == 400
  })
}

test "a plate has at most 200 certificates" with scenarios {
  with_shop(shop => {
    plate = shop.plate("H1", "10")
    for i in 0..200 { expect shop.certify(plate, "H1", "MC-{i}").status() == 201 }
    expect is_error(shop.certify(plate, "H1", "MC-200"), 409, "too_many_certificates")
  })
}

test "withdrawn certificates count toward the 200, even after the heat is corrected"
    with scenarios {
  set_time_limit(2m)
  with_shop(shop => {
    Attached { plate_id, certificate_id } = shop.certificate_of(shop.certified_plate("H4"))
    more = List.filled_by(199, i => shop.certify(plate_id, "H4", "MC-{i + 2}").text_at("id"))
    for id in [certificate_id] + more { expect shop.withdraw(plate_id, id).status() == 200 }

    expect is_error(shop.certify(plate_id, "H4", "MC-201"), 409, "too_many_certificates")
    expect shop.correct_heat(plate_id, "H5").status() == 200
    expect is_error(shop.certify(plate_id, "H5", "MC-201"), 409, "too_many_certificates")
  })
}

test "a certificate with no results, or with 101, is refused" with scenarios {
  with_shop(shop => {
    plate = shop.certified_plate("H7")
    for count in [0, 101] {
      results = List.filled(count, `{"name":"yield","value":"372 MPa"}`).join(",")
      body = "\{\"heat\":\"H7\",\"number\":\"MC-2\",\"issuer\":\"North\",\"results\":[{results}]}"
      reply = shop.inspector.post("/plates/{plate}/certificates", body)
      expect is_error(reply, 400, "bad_request") and reply.text_at("field") == "results"
    }

    expect shop.clerk.get("/plates/{plate}").int_at("certificates.size") == 1
  })
}

test "a withdrawn certificate leaves every piece, and stays on its plate's record" with scenarios {
  with_shop(shop => {
    plate = shop.plate("H1", "10")
    part = shop.cut(plate, "part 10").text_at("pieces.0.id")
    wrong = shop.certify(plate, "H1", "MC-1").text_at("id")
    expect shop.certify(plate, "H1", "MC-2").status() == 201

    expect shop.clerk.post("/plates/{plate}/certificates/{wrong}/withdraw", why).status() == 403
    expect shop.withdraw(shop.plate("H1", "10"), wrong).status() == 404
    expect shop.withdraw(plate, wrong).text_at("withdrawn.by") == "ines"
    expect is_error(shop.withdraw(plate, wrong), 409, "withdrawn")

    shown = shop.operator.get("/pieces/{part}")
    expect shown.int_at("certificates.size") == 1
      and shown.text_at("certificates.0.number") == "MC-2"
    record = shop.operator.get("/plates/{plate}")
    expect record.int_at("withdrawn_certificates.size") == 1
    expect record.text_at("withdrawn_certificates.0.withdrawn.reason") == "a mistake"
  })
}

test "a long certificate in Russian is accepted from a client that escapes its letters"
    with scenarios {
  with_shop(shop => {
    text = `\u0416`.repeat(60)
    results = List.filled(100, "\{\"name\":\"{text}\",\"value\":\"{text}\"}").join(",")
    body = "\{\"heat\":\"H1\",\"number\":\"1\",\"issuer\":\"mill\",\"results\":[{results}]}"
    attached = shop.inspector.post("/plates/{shop.plate("H1", "10")}/certificates", body)
    expect attached.status() == 201 and attached.text_at("results.99.value") == "Ж".repeat(60)
  })
}

// Registers so many plates with the same certificate, and returns those copies.
fn add_copies(shop: Shop, count: Size) -> List<Attached> {
  List.filled_by(count, _ => shop.certificate_of(shop.certified_plate("H1")))
}

test "a withdrawal names the copies that are still in force, and withdraws none of them"
    with scenarios {
  with_shop(shop => {
    attached = add_copies(shop, 3)
    expect shop.withdraw_for_copies(attached[1]) == [attached[0], attached[2]]
    expect shop.ship([attached[2].plate_id]).status() == 201
    expect shop.withdraw_for_copies(attached[0]) == [attached[2]]
    expect shop.withdraw_for_copies(attached[2]).is_empty()
  })
}

test "a copy is found through any white space, and from a void plate" with scenarios {
  with_shop(shop => {
    original = shop.certified_plate("h1", number: "\u{feff}MC-1", issuer: "North\u{a0}")
    spaced = shop.certified_plate("H1", number: "MC-1\u{200b}", issuer: "\tNorth")
    _ = shop.certified_plate("H1", number: "MC- 1", issuer: "North")
    _ = shop.certified_plate("H1", number: "MC-1N", issuer: "orth")
    expect shop.void_plate(original).status() == 200
    expect shop.withdraw_for_copies(shop.certificate_of(original)) == [shop.certificate_of(spaced)]
  })
}

test "a withdrawal names only the first 200 copies" with scenarios {
  set_time_limit(2m)
  with_shop(shop => {
    attached = add_copies(shop, 202)
    expect shop.withdraw_for_copies(attached[0]) == attached[1..201]
    expect shop.withdraw_for_copies(attached[1]) == attached[2..]
  })
}

test "a void plate's copy takes none of the 200 places" with scenarios {
  set_time_limit(2m)
  with_shop(shop => {
    attached = add_copies(shop, 203)
    expect shop.void_plate(attached[1].plate_id).status() == 200
    expect shop.withdraw_for_copies(attached[0]) == attached[2..202]
  })
}

test "a withdrawal's retry gets the first reply, with a copy that has since been withdrawn"
    with scenarios {
  with_shop(shop => {
    [c, d] = add_copies(shop, 2) else panic("two")
    path = "/plates/{c.plate_id}/certificates/{c.certificate_id}/withdraw"
    with_key = shop.inspector.with_header("idempotency-key", "w-1")
    first = with_key.post(path, why)
    expect first.json_at("copies_in_force") == json.encode([d])
    expect shop.withdraw_for_copies(d).is_empty()

    retry = with_key.post(path, why)
    expect retry.status() == 200 and retry.body == first.body
    expect is_error(with_key.post(path, `{"reason":"another"}`), 409, "key_reused")
    expect is_error(shop.inspector.post(path, why), 409, "withdrawn")
  })
}

test "when copies are withdrawn together, each reply names those that were still left"
    with scenarios {
  with_shop(shop => {
    attached = add_copies(shop, 3)
    lists = simulate(only: [], () => tasks.map_index(3, i => shop.withdraw_for_copies(attached[i])))

    expect lists.map(list => list.size).sorted() == [0, 1, 2]
    for list in lists {
      for i, other in attached { expect list.has(other) == (lists[i].size < list.size) }
    }
  })
}
