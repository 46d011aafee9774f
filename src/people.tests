import server/scenarios { TestClient, anonymous, kill, start }
import ./shop { hire, signed_in, new_person, with_server }

test "an admin adds a person, who can log in after a crash" with scenarios {
  with_server(() => {
    added = signed_in("admin").post("/people", new_person("ann", ["inspector", "clerk", "clerk"]))
    expect added.status() == 201 and added.json_at("jobs") == `["clerk","inspector"]`

    kill()
    start([])
    expect anonymous().post("/login", `{"name":"ann","password":"ann password"}`).status() == 200
    expect anonymous().post("/login", `{"name":"ann","password":"a bad guess"}`).status() == 401
  })
}

test "nobody else adds people, and a name is used once" with scenarios {
  with_server(() => {
    admin = signed_in("admin")
    expect admin.post("/people", new_person("ann", ["inspector"])).status() == 201
    expect admin.post("/people", new_person("ann", [])).status() == 409
    expect admin.post("/people", new_person("bo", ["welder"])).status() == 400
    expect signed_in("ann").post("/people", new_person("bo", [])).status() == 403
    expect anonymous().post("/people", new_person("bo", [])).status() == 401
  })
}

test "an admin changes a person's jobs" with scenarios {
  with_server(() => {
    admin = signed_in("admin")
    id = admin.post("/people", new_person("ann", ["clerk"])).text_at("id")
    expect signed_in("ann").put("/people/{id}/jobs", `{"jobs":["inspector"]}`).status() == 403
    expect admin.put("/people/nobody/jobs", `{"jobs":[]}`).status() == 404
    expect admin.put("/people/{id}/jobs", `{"jobs":["operator"]}`).status() == 204

    listed = admin.get("/people")
    expect listed.text_at("people.0.name") == "admin" and listed.text_at("people.1.id") == id
    expect listed.json_at("people.1.jobs") == `["operator"]`
  })
}

fn login_status(name: Str, password: Str) -> Int {
  anonymous()
    .post("/login", json.object().put("name", name).put("password", password).finish())
    .status()
}

test "a disabled person is shut out until they're enabled" with scenarios {
  with_server(() => {
    admin = signed_in("admin")
    id = admin.post("/people", new_person("ann", ["clerk"])).text_at("id")
    ann = signed_in("ann")
    expect admin.post("/people/{id}/disable", "").status() == 204
    expect admin.get("/people").json_at("people.1.disabled") == "true"
    expect ann.post("/logout", "").status() == 401
    expect login_status("ann", "ann password") == 403

    expect admin.post("/people/{id}/enable", "").status() == 204
    back = signed_in("ann")
    expect back.post("/logout", "").status() == 204
    expect back.post("/logout", "").status() == 401
  })
}

test "a person changes their password, and an admin resets it" with scenarios {
  with_server(() => {
    admin = signed_in("admin")
    id = admin.post("/people", new_person("ann", [])).text_at("id")
    change = `{"old_password":"ann password","password":"only ann knows"}`
    expect signed_in("ann").put("/me/password", change).status() == 200
    expect login_status("ann", "ann password") == 401
    expect login_status("ann", "only ann knows") == 200

    expect admin.put("/people/{id}/password", `{"password":"a fresh start"}`).status() == 204
    expect login_status("ann", "only ann knows") == 401
    expect login_status("ann", "a fresh start") == 200
  })
}

// Restarts the server with the settings that add an admin, who then logs in.
fn start_with_admin(name: Str) -> TestClient {
  start(["ADMIN_NAME={name}", "ADMIN_PASSWORD={name} password"])
  signed_in(name)
}

test "an admin who has left is shut out by a new one" with scenarios {
  with_server(() => {
    gone = signed_in("admin")
    id = gone.get("/people").text_at("people.0.id")
    expect start_with_admin("bea").post("/people/{id}/disable", "").status() == 204
    expect gone.put("/people/{id}/jobs", `{"jobs":["inspector"]}`).status() == 401
    expect login_status("admin", "admin password") == 403
  })
}

// The server is restarted with one of a few admins' names, or the newest admin adds a person.
type Arrival = admin(Int) | person
type Arrivals = List<Arrival> where it.size <= 6

test "the newest admin can shut out anyone else, and nobody can shut them out" (arrivals: Arrivals)
    with scenarios {
  with_server(() => {
    var names: List<Text> = ["admin"], newest: Text = "admin"
    for i, arrival in arrivals {
      match arrival {
        :admin(n) => {
          name = "admin{n.floor_mod(3)}"
          _ = start_with_admin(name)
          if not names.has(name) { newest = name }
          names.push_unique(name)
        }
        :person => {
          _ = hire(signed_in(newest), "person{i}", ["inspector"])
          names.push("person{i}")
        }
      }
    }

    admin = signed_in(newest)
    people = json.decode<PeopleReply>(admin.get("/people").body).people
    ids = Map.of(people, person => (person.name, person.id))
    password = `{"password":"a fresh start"}`
    for name in names.filter(it => it != newest) {
      other = signed_in(name)
      expect other.post("/people/{ids[newest]}/disable", "").status() == 403
      expect other.put("/people/{ids[newest]}/password", password).status() == 403

      expect admin.put("/people/{ids[name]}/password", password).status() == 204
      expect admin.post("/people/{ids[name]}/disable", "").status() == 204
      expect other.get("/pieces?heat=H1").status() == 401
      expect login_status(name, "a fresh start") == 403
    }
  })
}
