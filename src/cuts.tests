import tasks
import server/scenarios
import ./shop { cut_json, hire, ids_in, is_error, why, with_shop }

test "a cut makes parts, remnants and scrap, and a remnant is cut again" with scenarios {
  with_shop(shop => {
    plate = shop.plate("H1", "100")
    cut = shop.cut(plate, "part 60, remnant 39.7, scrap 0.3")
    expect cut.status() == 201 and cut.text_at("parent_id") == plate
    expect cut.text_at("recorded.by") == "otto" and cut.int_at("pieces.size") == 3
    expect cut.text_at("pieces.1.kind") == "remnant"
      and cut.json_at("pieces.1.weight_kg") == "39.700"
    expect shop.clerk.get("/cuts/{cut.text_at("id")}").body == cut.body

    again = shop.cut(cut.text_at("pieces.1.id"), "part 39.7")
    expect again.text_at("pieces.0.heat") == "H1" and again.text_at("pieces.0.plate_id") == plate
  })
}

test "a cut that's off by a gram is refused, and leaves its parent uncut" with scenarios {
  with_shop(shop => {
    plate = shop.plate("H1", "0.3")
    expect is_error(shop.cut(plate, "part 0.1, scrap 0.199"), 422, "unbalanced")
    over = shop.cut(plate, "part 0.1, scrap 0.201")
    expect over.text_at("message") == "the pieces weigh 0.301 kg, and their parent 0.300 kg"
    expect is_error(shop.operator.post("/pieces/{plate}/cut", `{"pieces":[]}`), 422, "unbalanced")

    // These do add up.
    for pieces in ["part 0.4, scrap -0.1", "part 0.3, scrap 0", "plate 0.3"] {
      expect shop.cut(plate, pieces).status() == 400
    }

    expect shop.cut(plate, "part 0.1, scrap 0.2").status() == 201
  })
}

test "only an operator cuts, and only a plate or a remnant that's uncut" with scenarios {
  with_shop(shop => {
    plate = shop.plate("H1", "3")
    for person in [shop.admin, shop.clerk, shop.inspector] {
      expect is_error(person.post("/pieces/{plate}/cut", cut_json("part 3")), 403, "wrong_job")
    }

    cut = shop.cut(plate, "part 2, scrap 1")
    expect is_error(shop.cut(plate, "part 3"), 409, "already_cut")
    expect is_error(shop.cut(cut.text_at("pieces.0.id"), "part 2"), 409, "not_cuttable")
    expect is_error(shop.cut(cut.text_at("pieces.1.id"), "part 1"), 409, "not_cuttable")
    expect shop.cut("nothing", "part 3").status() == 404
  })
}

test "when operators cut the same piece together, only one succeeds" with scenarios {
  with_shop(shop => {
    operators = [shop.operator, hire(shop.admin, "olga", ["operator"]), shop.operator]
    plate = shop.plate("H1", "10")
    replies = simulate(only: [], () => {
      tasks.map_index(3, i => operators[i].post("/pieces/{plate}/cut", cut_json("part 10")))
    })

    expect replies.count(reply => reply.status() == 201) == 1
    expect replies.count(reply => is_error(reply, 409, "already_cut")) == 2
  })
}

test "voiding a cut frees its parent, and keeps the mistake on record" with scenarios {
  with_shop(shop => {
    plate = shop.plate("H1", "10")
    wrong = shop.cut(plate, "remnant 7, scrap 3")
    id = wrong.text_at("id")
    expect shop.operator.post("/cuts/{id}/void", why).status() == 403
    expect shop.inspector.post("/cuts/{id}/void", `{"reason":""}`).status() == 400
    expect shop.void_cut("nothing").status() == 404
    expect shop.void_cut(id).status() == 200
    expect is_error(shop.cut(wrong.text_at("pieces.0.id"), "part 7"), 409, "voided")

    // Voiding it again mustn't free the parent from its new cut.
    expect shop.cut(plate, "remnant 3, scrap 7").status() == 201
    expect is_error(shop.void_cut(id), 409, "voided")

    kept = shop.clerk.get("/cuts/{id}")
    expect kept.text_at("voided.by") == "ines" and kept.text_at("voided.reason") == "a mistake"
    expect kept.text_at("pieces.0.status") == "voided"
      and kept.text_at("pieces.1.status") == "voided"
    expect shop.clerk.get("/plates/{plate}").json_at("balance.remnants_kg") == "3.000"
  })
}

test "cuts are voided from the latest back" with scenarios {
  with_shop(shop => {
    first = shop.cut(shop.plate("H1", "10"), "part 3, remnant 7")
    second = shop.cut(first.text_at("pieces.1.id"), "part 7")
    expect is_error(shop.void_cut(first.text_at("id")), 409, "has_later_cuts")
    expect shop.clerk.get("/pieces/{ids_in(first)[0]}").text_at("status") == "uncut"

    expect shop.void_cut(second.text_at("id")).status() == 200
    expect shop.void_cut(first.text_at("id")).status() == 200
  })
}

test "when a cut is voided as its remnant is cut, only one succeeds" with scenarios {
  with_shop(shop => {
    first = shop.cut(shop.plate("H1", "10"), "remnant 10")
    statuses = simulate(only: [], () => tasks.map_index(2, i => {
      if i == 0 {
        shop.void_cut(first.text_at("id")).status()
      } else {
        shop.cut(ids_in(first)[0], "part 10").status()
      }
    }))

    expect statuses == [200, 409] or statuses == [409, 201]
  })
}
