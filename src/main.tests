// Tests of the whole server: failures, who may call each route, and generated requests.
import json
import tasks
import server/access_test { Customer }
import server/request_search
import server/scenarios { Reply, stored_rows }
import ./shop {
  Shop, cut_json, hire, ids_in, new_person, shipment_json, signed_in, with_server, with_shop,
}

fn cut_with_key(shop: Shop, plate_id: Str) -> Reply {
  shop.operator.with_header("idempotency-key", "cut-{plate_id}")
    .post("/pieces/{plate_id}/cut", cut_json("part 6, remnant 3, scrap 1"))
}

// This runs many times, with a crash, a power loss, a full disk or a failed sync at each write.
test "whatever fails, a cut is saved whole or not at all, and a retry doesn't repeat it"
    with scenarios {
  with_shop(shop => {
    plates = [shop.plate("H1", "10"), shop.plate("H1", "10")]
    replies = simulate(() => tasks.map_index(2, i => cut_with_key(shop, plates[i])))

    for i, plate in plates {
      saved = shop.all_pages("/plates/{plate}/pieces?limit=9")
      is_cut = shop.inspector.get("/pieces/{plate}").text_at("status") == "cut"
      expect saved.size == if is_cut { 4 } else { 1 }
      if replies[i].end is :status(201) { expect saved == [plate] + ids_in(replies[i]) }

      // An operator who got no reply can't tell if the cut was saved, and so sends it again.
      retry = cut_with_key(shop, plate)
      expect retry.status() == 201
      expect shop.all_pages("/plates/{plate}/pieces?limit=9") == [plate] + ids_in(retry)
    }
  })
}

fn ship_with_key(shop: Shop, piece_ids: List<Text>) -> Reply {
  shop.clerk.with_header("idempotency-key", "truck-1").post("/shipments", shipment_json(piece_ids))
}

test "whatever fails, all of a shipment is saved or none, and a retry doesn't repeat it"
    with scenarios {
  with_shop(shop => {
    plates = [shop.plate("H1", "10"), shop.plate("H2", "10")]
    for i, heat in ["H1", "H2"] { expect shop.certify(plates[i], heat, "MC-1").status() == 201 }
    reply = simulate(() => ship_with_key(shop, plates))

    statuses = plates.map(plate => shop.clerk.get("/pieces/{plate}").text_at("status"))
    expect statuses[0] == statuses[1]
    if reply.end is :status(201) { expect statuses[0] == "shipped" }

    retry = ship_with_key(shop, plates)
    expect retry.status() == 201 and stored_rows("shipments").size == 1
    if reply.end is :status(201) { expect retry.body == reply.body }
    for plate in plates {
      expect shop.clerk.get("/pieces/{plate}").text_at("shipment_id") == retry.text_at("id")
    }
  })
}

test "a token stops working for a job that's lost, and for everything once it's disabled"
    with scenarios {
  with_shop(shop => {
    id = shop.admin.post("/people", new_person("olga", ["operator"])).text_at("id")
    olga = signed_in("olga")
    plate = shop.plate("H1", "10")
    expect shop.admin.put("/people/{id}/jobs", `{"jobs":["clerk"]}`).status() == 204
    expect olga.post("/pieces/{plate}/cut", cut_json("part 10")).status() == 403
    expect olga.get("/pieces/{plate}").status() == 200
    expect shop.admin.post("/people/{id}/disable", "").status() == 204
    expect olga.get("/pieces/{plate}").status() == 401
  })
}

// Adds a crew, who send each write once. The next two tests copy those requests, and find the other
// routes by themselves.
fn set_up_crew(name: Str) -> Customer {
  admin = signed_in("admin")
  shop = Shop {
    admin,
    clerk: hire(admin, "{name}-clerk", ["clerk"]),
    operator: hire(admin, "{name}-operator", ["operator"]),
    inspector: hire(admin, "{name}-inspector", ["inspector"]),
  }

  plate = shop.plate("H1", "2")
  _ = shop.withdraw(plate, shop.certify(plate, "H1", name).text_at("id"))
  _ = shop.correct_heat(plate, "H2")
  _ = shop.correct_label(plate, name)
  _ = shop.certify(plate, "H2", name)
  _ = shop.void_cut(shop.cut(plate, "part 1, scrap 1").text_at("id"))
  _ = shop.cut(ids_in(shop.cut(plate, "remnant 2"))[0], "remnant 2")
  _ = shop.void_plate(shop.plate("H1", "2"))
  _ = shop.plate("H1", "2")
  _ = shop.inspector.get("/pieces?heat=H2")

  parts = ids_in(shop.cut(shop.certified_plate("H1", "2"), "part 1, remnant 1"))
  _ = shop.void_shipment(shop.ship(parts, name).text_at("id"))
  _ = shop.ship([shop.certified_plate("H1", "2")], name)

  password = "{name}-guest password"
  change = json.object().put("old_password", password).put("password", "a new {password}").finish()
  expect hire(admin, "{name}-guest", []).put("/me/password", change).status() == 200

  Customer {
    people: [shop.inspector, shop.operator, shop.clerk],
    staff: [admin],
    staff_only: ["/people/*"],
    refused: [
      (shop.clerk, "POST /* except /plates /shipments /login /logout"),
      (shop.operator, "POST /* except /pieces/:id/cut /login /logout"),
      (shop.inspector, "POST /plates"),
      (shop.inspector, "POST /shipments"),
      (shop.inspector, "POST /pieces/:id/cut"),
    ],
  }
}

test "each route refuses strangers, and those without the job" with scenarios {
  set_time_limit(5m)
  access_test.run(with_server, set_up_crew, [:shared("/*")])
}

test "no sequence of requests breaks a rule" (seed: request_search.Seed) with scenarios {
  set_time_limit(5m)
  request_search.run(with_server, seed, set_up_crew, requests: 250)
}
