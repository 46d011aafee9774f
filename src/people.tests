import server/scenarios { anonymous, kill, start }
import ./shop { signed_in, new_person, with_server }

test "an admin adds a person, who can log in after a crash" with scenarios {
  with_server(() => {
    added = signed_in("admin").post("/people", new_person("ann", ["inspector", "clerk", "clerk"]))
    expect added.status() == 201 and added.json_at("jobs") == `["clerk","inspector"]`

    kill()
    start([])
    expect anonymous().post("/login", `{"name":"ann","password":"ann password"}`).status() == 200
    expect anonymous().post("/login", `{"name":"ann","password":"a bad guess"}`).status() == 401
  })
}

test "nobody else adds people, and a name is used once" with scenarios {
  with_server(() => {
    admin = signed_in("admin")
    expect admin.post("/people", new_person("ann", ["inspector"])).status() == 201
    expect admin.post("/people", new_person("ann", [])).status() == 409
    expect admin.post("/people", new_person("bo", ["welder"])).status() == 400
    expect signed_in("ann").post("/people", new_person("bo", [])).status() == 403
    expect anonymous().post("/people", new_person("bo", [])).status() == 401
  })
}
