// Opens records that earlier versions of the program saved.
import server/scenarios { TestClient }
import ./shop { hire, ids_in, label_json, signed_in, why }
import ./main

// The program of commit e279c07 saved two plates of heat H1, with the certificate "MC-1" from
// "North" and from "North ". The first went to "Brill " on " PO-2".
const stray_spaces = embed "old_records/stray_spaces/"

// What that program showed of the shipment.
const package_for_brill = `{"id":"0664690bcb5aa05e31a892230ba2d308","customer":"Brill ","order":" PO-2","shipped":{"by":"admin","at":"2027-01-06T16:16:32.484Z"},"weight_kg":10.000,"outdated":false,"plates":[{"plate_id":"0664690bc9725838463d11af4b1a0701","heat":"H1","certificates":[{"id":"0664690bc97259bf576e061c65bb4c79","heat":"H1","number":"MC-1","issuer":"North","results":[{"name":"yield","value":"372 MPa"}],"attached":{"by":"admin","at":"2027-01-06T16:16:32.359Z"}}],"pieces":[{"id":"0664690bc9725838463d11af4b1a0701","kind":"plate","label":"","weight_kg":10.000}]}]}`

// The program of commit 78f81d0 saved a plate of heat H1 that was cut into the parts "P-1" and
// "Q-1". The second was corrected to "Q-2", both were shipped, and they were then corrected to
// "P-2" and "Q-3".
const corrected_labels = embed "old_records/corrected_labels/"

// What that program showed of the shipment.
const package_for_acme = `{"id":"06647255ba25c0969ec7285140125dd5","customer":"Acme","order":"PO-7","shipped":{"by":"admin","at":"2027-01-07T03:21:27.576Z"},"weight_kg":10.000,"outdated":false,"plates":[{"plate_id":"06647255ba1620e64fc5f5f2190f5a8d","heat":"H1","certificates":[{"id":"06647255ba162144a5b2b2779261c9f5","heat":"H1","number":"MC-1","issuer":"North","results":[{"name":"yield","value":"372 MPa"}],"attached":{"by":"admin","at":"2027-01-07T03:21:27.572Z"}}],"pieces":[{"id":"06647255ba1a092c864009387dd74de4","kind":"part","label":"P-1","weight_kg":6.000},{"id":"06647255ba1a0a762439015f43c9b16e","kind":"part","label":"Q-2","weight_kg":4.000}]}]}`

// The scene gets a new admin, since no password matches a real hash in a test.
fn with_old_records(saved: [(Str, [u8])], scene: fn(TestClient)) {
  paths = saved.map(((name, _)) => "data/{name}")
  files = List.filled_by(saved.size, i => (paths[i][..], saved[i].1))
  settings = ["ADMIN_NAME=ada", "ADMIN_PASSWORD=ada password"]
  scenarios.run(main.main, settings: settings, files: files, () => scene(signed_in("ada")))
}

test "a shipment that was stored with stray spaces is found, and reads as before" with scenarios {
  with_old_records(stray_spaces, admin => {
    for query in ["", "customer=Brill&order=PO-2", "customer=Brill"] {
      found = admin.get("/shipments?{query}")
      expect found.int_at("shipments.size") == 1
      expect admin.get("/shipments/{found.text_at("shipments.0.id")}").body == package_for_brill
    }
  })
}

test "a withdrawal finds a copy that was stored with a stray space" with scenarios {
  with_old_records(stray_spaces, admin => {
    inspector = hire(admin, "ines", ["inspector"])
    [first, second] = ids_in(admin.get("/pieces?heat=H1")) else panic("two")
    id = admin.get("/plates/{first}").text_at("certificates.0.id")
    reply = inspector.post("/plates/{first}/certificates/{id}/withdraw", why)
    expect reply.int_at("copies_in_force.size") == 1
    expect reply.text_at("copies_in_force.0.plate_id") == second
  })
}

test "a stored package keeps its labels, whether they were corrected before or after it left"
    with scenarios {
  with_old_records(corrected_labels, admin => {
    path = "/shipments/{admin.get("/shipments").text_at("shipments.0.id")}"
    [_, p, q] = ids_in(admin.get("/pieces?heat=H1")) else panic("three")
    expect admin.get(path).body == package_for_acme
    expect admin.get("/pieces/{p}").text_at("label") == "P-2"
    expect admin.get("/pieces/{q}").text_at("label") == "Q-3"

    inspector = hire(admin, "ines", ["inspector"])
    expect inspector.post("/pieces/{p}/label", label_json("P-3")).text_at("label") == "P-3"
    expect admin.get(path).body == package_for_acme
  })
}
