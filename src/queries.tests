import server/scenarios { TestClient, anonymous }
import ./shop { is_error, with_shop }

test "a misspelled filter is refused, and doesn't list everything" with scenarios {
  with_shop(shop => {
    plate = shop.certified_plate("H2")
    shipment = shop.ship([plate]).text_at("id")
    _ = shop.ship([shop.certified_plate("H1")])
    mistakes: List<(TestClient, Text, Text)> = [
      (shop.inspector, "/shipments?Heat=H1", "Heat"),
      (shop.admin, "/shipments?heat=H1&outdate", "outdate"),
      (shop.inspector, "/pieces?heat=H1&kind=remnant", "kind"),
      (shop.admin, "/plates/{plate}/pieces?heat=H1", "heat"),
      (shop.admin, "/people?job=clerk", "job"),
    ]
    for (client, path, name) in mistakes {
      reply = client.get(path)
      expect is_error(reply, 400, "unknown_name") and reply.text_at("field") == name
      expect anonymous().get(path).status() == 401
    }

    expect shop.all_pages("/shipments?heat=H2&limit=5&") == [shipment]
  })
}

// Each list, with the names that it takes and a value that's valid for each.
fn lists(plate_id: Str) -> List<(Text, Text)> {
  [
    ("/shipments", "heat=H1&customer=Acme&order=PO-7&outdated=true&after=&limit=5"),
    ("/pieces", "heat=H1&after=&limit=5"),
    ("/plates/{plate_id}/pieces", "after=&limit=5"),
    ("/people", ""),
  ]
}

type Name = Text where 1 <= it.size <= 200

test "each list takes its own names, and refuses any other" (drawn: Name) with scenarios {
  set_time_limit(2m)
  with_shop(shop => {
    all_lists = lists(shop.plate("H1", "1"))
    near_misses =
      "heat customer order outdated after limit Heat heat[] limit;heat ?heat a=b".words()
    for name in near_misses.list() + [drawn[..]] {
      spelled = name.percent_encode()
      for (path, valid) in all_lists {
        if valid.split('&').any(pair => pair.starts_with("{spelled}=")) { continue }
        reply = shop.admin.get("{path}?{spelled}=1&{valid}")
        expect is_error(reply, 400, "unknown_name") and reply.text_at("field") == name
        expect shop.admin.get("{path}?{valid}&{spelled}").body == reply.body
      }
    }

    for (path, valid) in all_lists {
      expect is_error(shop.admin.get("{path}?{valid}&=H1"), 400, "unknown_name")
      for query in [valid, "&{valid}&&", valid.replace("limit", "l%69mit")] {
        expect shop.admin.get("{path}?{query}").status() == 200
      }
    }
  })
}

test "other routes ignore their queries" with scenarios {
  with_shop(shop => {
    plate = shop.plate("H1", "1")
    for path in ["/healthz", "/plates/{plate}", "/pieces/{plate}", "/pieces/{plate}/trace"] {
      expect shop.clerk.get("{path}?x=1").status() == 200
    }

    expect anonymous().get("/healthz?x=1").status() == 200
  })
}
