import server/scenarios
import ./shop { is_error, with_shop }

test "a shipment is outdated only by a certificate that went with it, and only until it's void"
    with scenarios {
  with_shop(shop => {
    plate = shop.certified_plate("H1", "1")
    [earlier, sent] = ["MC-2", "MC-3"].map(
      number => shop.certify(plate, "H1", number).text_at("id")
    ) else panic("two")
    _ = shop.withdraw(plate, earlier)
    shipped = shop.ship([shop.certified_plate("H2", "1"), plate])
    path = "/shipments/{shipped.text_at("id")}"
    expect shipped.int_at("plates.1.certificates.size") == 2

    _ = shop.withdraw(plate, shop.certify(plate, "H1", "MC-4").text_at("id"))
    expect shop.clerk.get(path).body == shipped.body and shipped.json_at("outdated") == "false"

    _ = shop.withdraw(plate, sent)
    shown = shop.clerk.get(path)
    expect shown.json_at("outdated") == "true"
    expect shown.text_at("plates.1.certificates.1.withdrawn.by") == "ines"
    expect shop.void_shipment(shipped.text_at("id")).json_at("outdated") == "false"
  })
}

// test/largest.py sends the largest package, which has 5,000 parts as well.
test "a package has at most 200 certificates" with scenarios {
  set_time_limit(2m)
  with_shop(shop => {
    plates = List.filled_by(201, _ => shop.certified_plate("H1", "1"))
    expect is_error(shop.ship(plates), 409, "too_many_certificates")
    expect is_error(shop.ship(plates + [shop.plate("H1", "1")]), 409, "no_certificate")

    // A plate's second certificate counts too, until it's withdrawn.
    second = shop.certify(plates[0], "H1", "MC-2").text_at("id")
    expect is_error(shop.ship(copy plates[..200]), 409, "too_many_certificates")
    _ = shop.withdraw(plates[0], second)
    shipped = shop.ship(copy plates[..200])
    expect shipped.status() == 201 and shipped.int_at("plates.size") == 200
  })
}

test "pieces that shipped together take two packages once they have 201 certificates"
    with scenarios {
  set_time_limit(2m)
  with_shop(shop => {
    plates = List.filled_by(2, _ => shop.certified_plate("H6"))
    id = shop.ship(plates).text_at("id")
    for i in 2..=200 {
      expect shop.certify(plates[0], "H6", "MC-{i}").status() == 201
    }

    expect shop.void_shipment(id).status() == 200

    expect is_error(shop.ship(plates), 409, "too_many_certificates")
    for (plate, count) in [(plates[0], 200), (plates[1], 1)] {
      alone = shop.ship([plate])
      expect alone.status() == 201 and alone.int_at("plates.0.certificates.size") == count
    }
  })
}
