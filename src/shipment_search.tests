import tasks
import server/scenarios { anonymous }
import ./shop { Typed, ids_in, with_shop }

test "a search by heat goes by the heat that was shipped and the present one, and no other"
    with scenarios {
  with_shop(shop => {
    plate = shop.plate("H0", "2")
    parts = ids_in(shop.cut(plate, "part 1, part 1"))
    var sent = List<Text>()
    for heat in ["H1", "H2", "H3", "H4"] {
      expect shop.correct_heat(plate, heat).status() == 200
      certificate = shop.certify(plate, heat, "MC-1").text_at("id")
      if heat is "H1" | "H3" { sent.push(shop.ship([parts[sent.size]]).text_at("id")) }
      _ = shop.withdraw(plate, certificate)
    }

    // This one is found through each of its plates, and is listed once.
    twice = shop.ship([shop.certified_plate("H1", "1"), shop.certified_plate("H1", "1")])
    for limit in 1..=3 {
      expect shop.all_pages("/shipments?limit={limit}&heat=h1") == [sent[0], twice.text_at("id")]
      expect shop.all_pages("/shipments?limit={limit}&heat=H3") == [sent[1]]
      expect shop.all_pages("/shipments?limit={limit}&heat=H4") == sent
      expect shop.all_pages("/shipments?limit={limit}&outdated=true") == sent
    }

    for heat in ["H0", "H2", "H"] { expect shop.all_pages("/shipments?heat={heat}").is_empty() }
  })
}

test "any shipment serves as a cursor, and only the last page has no next" with scenarios {
  with_shop(shop => {
    ids = ["Acme", "Brill", "Acme", "Brill"].map(customer => {
      shop.ship([shop.certified_plate("H1", "1")], customer).text_at("id")
    })

    page = shop.clerk.get("/shipments?customer=Acme&limit=1&after={ids[1]}")
    expect page.text_at("shipments.0.id") == ids[2] and page.json_at("next") == "null"
    expect shop.clerk.get("/shipments?limit=3").text_at("next") == ids[2]
    expect shop.clerk.get("/shipments?after={ids[3]}").body == `{"shipments":[],"next":null}`
    expect shop.clerk.get("/shipments").int_at("shipments.size") == 4
    expect anonymous().get("/shipments").status() == 401
  })
}

test "a search of shipments that can't be right is refused" with scenarios {
  with_shop(shop => {
    plate = shop.certified_plate("H1", "1")
    _ = shop.ship([plate])
    queries = "after=nothing after={plate} limit=0 limit=1001 heat= heat=H1%20 customer= order=%20"
    for query in "{queries} outdated= outdated=maybe outdated=1 outdated=TRUE".words() {
      expect shop.inspector.get("/shipments?{query}").status() == 400
    }
  })
}

test "a search finds each shipment once while others ship, void and withdraw" with scenarios {
  with_shop(shop => {
    plate = shop.plate("H1", "3")
    certificate = shop.certify(plate, "H1", "MC-1").text_at("id")
    existing = ids_in(shop.cut(plate, "part 1, part 2")).map(id => shop.ship([id]).text_at("id"))
    other = shop.certified_plate("H1", "1")

    lists = simulate(only: [], () => tasks.map_index(4, i => match i {
      0 => shop.all_pages("/shipments?heat=H1&limit=1")
      1 => [shop.ship([other]).text_at("id")]
      2 => [shop.take_back(existing[0]).text_at("id")]
      else => [shop.withdraw(plate, certificate).text_at("id")]
    }))

    expect lists[0] == existing or lists[0] == existing + lists[1]
  })
}

test "a stray space doesn't hide a customer or an order" with scenarios {
  with_shop(shop => {
    id = shop.ship([shop.certified_plate("H1", "1")], "Brill ", " PO-2").text_at("id")
    for query in [
      "customer=Brill", "customer=%09Brill%C2%A0", "order=PO-2", "heat=H1&customer=Brill",
    ] {
      expect shop.all_pages("/shipments?{query}") == [id]
    }

    found = shop.clerk.get("/shipments?customer=Brill")
    expect found.text_at("shipments.0.customer") == "Brill "
    expect found.text_at("shipments.0.order") == " PO-2"
  })
}

test "white space around a filter doesn't count toward its 200 bytes" with scenarios {
  with_shop(shop => {
    longest = "x".repeat(200)
    id = shop.ship([shop.certified_plate("H1", "1")], longest, longest).text_at("id")
    for name in ["customer", "order"] {
      expect shop.clerk.get("/shipments?{name}=%20{longest}%C2%A0").text_at("shipments.0.id") == id
      expect shop.clerk.get("/shipments?{name}={longest}x").status() == 400
      expect shop.clerk.get("/shipments?{name}=%20%E2%80%8B").status() == 400
    }
  })
}

data Address { customer: Typed, order: Typed }
type Addresses = List<Address> where 2 <= it.size <= 6

test "a search finds the same customers and orders however they were typed" (sent: Addresses)
    with scenarios {
  set_time_limit(2m)
  with_shop(shop => {
    shipments = sent.map(to => {
      plate = shop.certified_plate("H1", "1")
      (shop.ship([plate], to.customer.sent(), to.order.sent()).text_at("id"), to)
    })

    for wanted in sent {
      customer = "customer={wanted.customer.sent().percent_encode()}"
      order = "order={wanted.order.sent().percent_encode()}"
      to_customer =
        shipments.filter(it => it.1.customer.word == wanted.customer.word).map(it => it.0)
      on_order = shipments.filter(it => it.1.order.word == wanted.order.word).map(it => it.0)
      expect shop.all_pages("/shipments?{customer}&limit=2") == to_customer
      expect shop.all_pages("/shipments?{customer}&heat=H1") == to_customer
      expect shop.all_pages("/shipments?{order}&limit=2") == on_order
      expect shop.all_pages("/shipments?{customer}&{order}")
        == to_customer.filter(id => on_order.has(id))
    }
  })
}
