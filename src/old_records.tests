// Opens records that the program of commit e279c07 saved. They have two plates of heat H1, with the
// certificate "MC-1" from "North" and from "North ". The first went to "Brill " on " PO-2".
import server/scenarios { TestClient }
import ./shop { hire, ids_in, signed_in, why }
import ./main

const saved = embed "old_records/"

// What that program showed of the shipment.
const package = `{"id":"0664690bcb5aa05e31a892230ba2d308","customer":"Brill ","order":" PO-2","shipped":{"by":"admin","at":"2027-01-06T16:16:32.484Z"},"weight_kg":10.000,"outdated":false,"plates":[{"plate_id":"0664690bc9725838463d11af4b1a0701","heat":"H1","certificates":[{"id":"0664690bc97259bf576e061c65bb4c79","heat":"H1","number":"MC-1","issuer":"North","results":[{"name":"yield","value":"372 MPa"}],"attached":{"by":"admin","at":"2027-01-06T16:16:32.359Z"}}],"pieces":[{"id":"0664690bc9725838463d11af4b1a0701","kind":"plate","label":"","weight_kg":10.000}]}]}`

// The scene gets a new admin, since no password matches a real hash in a test.
fn with_old_records(scene: fn(TestClient)) {
  paths = saved.map(((name, _)) => "data/{name}")
  files = List.filled_by(saved.size, i => (paths[i][..], saved[i].1))
  settings = ["ADMIN_NAME=ada", "ADMIN_PASSWORD=ada password"]
  scenarios.run(main.main, settings: settings, files: files, () => scene(signed_in("ada")))
}

test "a shipment that was stored with stray spaces is found, and reads as before" with scenarios {
  with_old_records(admin => {
    for query in ["", "customer=Brill&order=PO-2", "customer=Brill"] {
      found = admin.get("/shipments?{query}")
      expect found.int_at("shipments.size") == 1
      expect admin.get("/shipments/{found.text_at("shipments.0.id")}").body == package
    }
  })
}

test "a withdrawal finds a copy that was stored with a stray space" with scenarios {
  with_old_records(admin => {
    inspector = hire(admin, "ines", ["inspector"])
    [first, second] = ids_in(admin.get("/pieces?heat=H1")) else panic("two")
    id = admin.get("/plates/{first}").text_at("certificates.0.id")
    reply = inspector.post("/plates/{first}/certificates/{id}/withdraw", why)
    expect reply.int_at("copies_in_force.size") == 1
    expect reply.text_at("copies_in_force.0.plate_id") == second
  })
}
