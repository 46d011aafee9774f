import server/scenarios { anonymous, wait }
import ./shop { is_error, plate_json, why, with_shop }

test "a clerk registers a plate, and anyone who is signed in sees it" with scenarios {
  with_shop(shop => {
    added = shop.clerk.post("/plates", `{"heat":"h-71a","weight_kg":942.5,"label":"S355, 20 mm"}`)
    expect added.status() == 201

    path = "/plates/{added.text_at("id")}"
    plate = shop.operator.get(path)
    expect plate.body == added.body
    expect plate.text_at("heat") == "H-71A" and plate.json_at("weight_kg") == "942.500"
    expect plate.text_at("label") == "S355, 20 mm" and plate.text_at("registered.by") == "cleo"
    expect anonymous().get(path).status() == 401
    expect shop.operator.get("/plates/nothing").status() == 404
  })
}

test "only a clerk registers a plate" with scenarios {
  with_shop(shop => {
    for person in [shop.admin, shop.operator, shop.inspector] {
      expect person.post("/plates", plate_json("H1", "10")).status() == 403
    }
  })
}

test "a retry with the same key registers no second plate, for a day" with scenarios {
  with_shop(shop => {
    clerk = shop.clerk.with_header("idempotency-key", "delivery-1")
    first = clerk.post("/plates", plate_json("H1", "10")).text_at("id")
    wait(23h)
    expect clerk.post("/plates", plate_json("H1", "10")).text_at("id") == first
    wait(2h)
    second = clerk.post("/plates", plate_json("H1", "10")).text_at("id")
    expect shop.all_pages("/pieces?heat=H1") == [first, second]
  })
}

test "a weight is exact to the gram, and is never rounded" with scenarios {
  with_shop(shop => {
    for kg in ["0.001", "1000000"] {
      expect shop.clerk.post("/plates", plate_json("H1", kg)).status() == 201
    }

    for kg in ["0", "-1", "0.0001", "1.0005", "1000000.001", "1e30", "null"] {
      expect shop.clerk.post("/plates", plate_json("H1", kg)).status() == 400
    }
  })
}

test "a heat number that a search could miss is refused" with scenarios {
  with_shop(shop => {
    // The fourth begins with a Cyrillic letter.
    for heat in ["", "H1 ", "H 1", "Н1", "H\n1", "H".repeat(41)[..]] {
      expect shop.clerk.post("/plates", plate_json(heat, "10")).status() == 400
    }
  })
}

test "a plate shows where its weight has gone" with scenarios {
  with_shop(shop => {
    plate = shop.plate("H1", "100")
    expect shop.clerk.get("/plates/{plate}").json_at("balance.uncut_plate_kg") == "100.000"

    remnant = shop.cut(plate, "remnant 40, part 59, scrap 1").text_at("pieces.0.id")
    _ = shop.cut(remnant, "part 30, remnant 9.5, scrap 0.5")
    expect shop.clerk.get("/plates/{plate}").json_at("balance")
      == `{"uncut_plate_kg":0.000,"parts_kg":89.000,"remnants_kg":9.500,"scrap_kg":1.500,"shipped_kg":0.000}`
  })
}

test "a mistaken plate is voided once its cuts are, and then can't be used" with scenarios {
  with_shop(shop => {
    plate = shop.plate("H1", "10")
    cut = shop.cut(plate, "part 10").text_at("id")
    expect is_error(shop.void_plate(plate), 409, "has_later_cuts")
    expect shop.void_cut(cut).status() == 200
    expect shop.clerk.post("/plates/{plate}/void", why).status() == 403

    voided = shop.void_plate(plate)
    expect voided.text_at("voided.by") == "ines"
      and voided.json_at("balance.uncut_plate_kg") == "0.000"
    expect shop.clerk.get("/pieces/{plate}").text_at("status") == "voided"
    for reply in [
      shop.void_plate(plate),
      shop.cut(plate, "part 10"),
      shop.certify(plate, "H1", "MC-1"),
      shop.correct_heat(plate, "H2"),
    ] {
      expect is_error(reply, 409, "voided")
    }
  })
}

test "a corrected heat reaches every descendant, and the search" with scenarios {
  with_shop(shop => {
    plate = shop.plate("H1", "10")
    part = shop.cut(plate, "part 10").text_at("pieces.0.id")
    certificate = shop.certify(plate, "H1", "MC-1").text_at("id")
    expect is_error(shop.correct_heat(plate, "H7"), 409, "has_certificates")
    expect shop.withdraw(plate, certificate).status() == 200
    expect is_error(shop.correct_heat(plate, "h1"), 409, "same_heat")
    expect shop.clerk.post("/plates/{plate}/heat", `{"heat":"H7","reason":"a typo"}`).status()
      == 403

    corrected = shop.correct_heat(plate, "h7")
    expect corrected.text_at("former_heats.0.heat") == "H1"
    expect corrected.text_at("former_heats.0.corrected.reason") == "a typo"
    expect shop.operator.get("/pieces/{part}").text_at("heat") == "H7"
    expect shop.all_pages("/pieces?heat=H7") == [plate, part]
    expect shop.all_pages("/pieces?heat=H1").is_empty()
  })
}
