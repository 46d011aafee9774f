// These tests break each rule in `State.rules` on purpose. The routes never do, so nothing else
// would notice if a rule were weakened or removed.

// Returns the name of the first rule that the edit breaks, or "" if it's allowed.
fn broken_rule(before: State, user_id: Str, role: Int = 0, make_edit: fn(edit State)) -> Text {
  var after = copy before, tx = saved_state.fake_tx(user_id, Moment.epoch(), role)
  make_edit(edit after)
  saved_state.run_rules(before, after, edit tx)
  if tx.broken_rule is some(broken) { "{broken.text()}" } else { "" }
}

test "only an admin gives out jobs" {
  ann = Person { name: "ann", jobs: [:inspector] }
  expect broken_rule(State {}, "admin", admin_role, state => state.people.put("ann", ann)) == ""
  expect broken_rule(State {}, "ann", state => state.people.put("ann", ann))
    == "only an admin gives out jobs"
}

fn stamp() -> records.Stamp {
  records.Stamp { user_id: "all", name: "all", at: Moment.epoch() }
}

fn add_plate(edit state: State, id: Str, weight: records.Weight) {
  state.plates.put(id, Plate { heat: "H1", weight, registered: stamp() })
  state.pieces.put(id, Piece { plate_id: id, kind: :plate, weight, label: "" })
}

// Has the plate "p" of 10 kg, and people who are named for their jobs.
fn one_plate() -> State {
  var state = State {}
  for job in Job.all {
    state.people.put(job.name, Person { name: job.name, jobs: [job] })
  }

  state.people.put("all", Person { name: "all", jobs: [:clerk, :operator, :inspector] })
  add_plate(edit state, "p", 10)
  state
}

test "only a clerk registers a plate" {
  expect broken_rule(one_plate(), "clerk", state => add_plate(edit state, "q", 5)) == ""
  expect broken_rule(
    one_plate(),
    each("operator", "inspector", ""),
    state => add_plate(edit state, "q", 5),
  ) == "only a clerk registers a plate"
}

test "plates and pieces are never removed or rewritten" {
  expect broken_rule(one_plate(), "all", state => add_plate(edit state, "p", 9))
    == "a plate is never removed or rewritten"
  expect broken_rule(one_plate(), "all", state => state.pieces.remove("p"))
    == "a piece is never removed or rewritten"
}
