// These tests break each rule in `State.rules` on purpose. The routes never do, so nothing else
// would notice if a rule were weakened or removed.

// Returns the name of the first rule that the edit breaks, or "" if it's allowed.
fn broken_rule(before: State, user_id: Str, role: Int = 0, make_edit: fn(edit State)) -> Text {
  var after = copy before, tx = saved_state.fake_tx(user_id, Moment.epoch(), role)
  make_edit(edit after)
  saved_state.run_rules(before, after, edit tx)
  if tx.broken_rule is some(broken) { "{broken.text()}" } else { "" }
}

test "only an admin gives out jobs" {
  ann = Person { name: "ann", jobs: [:inspector] }
  expect broken_rule(State {}, "admin", admin_role, state => state.people.put("ann", ann)) == ""
  expect broken_rule(State {}, "ann", state => state.people.put("ann", ann))
    == "only an admin gives out jobs"
}

fn stamp(by: Str = "all") -> Stamp { Stamp { user_id: by, name: by, at: Moment.epoch() } }

fn add_plate(edit state: State, id: Str, weight: records.Weight, by: Stamp = stamp()) {
  state.plates.put(id, Plate { heat: "H1", weight, registered: by })
  state.pieces.put(id, Piece { plate_id: id, kind: :plate, weight, label: "" })
}

// Has the plate "p" of 10 kg, and people who are named for their jobs.
fn one_plate() -> State {
  var state = State {}
  for job in Job.all {
    state.people.put(job.name, Person { name: job.name, jobs: [job] })
  }

  state.people.put("all", Person { name: "all", jobs: [:clerk, :operator, :inspector] })
  add_plate(edit state, "p", 10)
  state
}

test "only a clerk registers a plate" {
  expect broken_rule(one_plate(), "clerk", state => add_plate(edit state, "q", 5, stamp("clerk")))
    == ""
  expect broken_rule(
    one_plate(),
    each("operator", "inspector", ""),
    state => add_plate(edit state, "q", 5),
  ) == "a clerk registers a plate, and an inspector corrects it"
}

test "plates and pieces are never removed or rewritten" {
  expect broken_rule(one_plate(), "all", state => add_plate(edit state, "p", 9))
    == "a plate is never removed or rewritten"
  expect broken_rule(one_plate(), "all", state => state.pieces.remove("p"))
    == "a piece is never removed or rewritten"
}

fn add_output(
  edit state: State,
  id: Str,
  cut_id: Str,
  weight: records.Weight,
  plate_id: Str = "p",
) {
  state.pieces.put(id, Piece { plate_id, made_by: cut_id, kind: :remnant, weight, label: "" })
}

fn set_status(edit state: State, id: Str, status: records.Status) {
  expect state.pieces.update(id, piece => { piece.status = status })
}

// Cuts a parent of 10 kg into two remnants, whose ids are the cut's with 1 and 2 after it.
fn add_cut(edit state: State, id: Str, parent_id: Str = "p", by: Stamp = stamp()) {
  state.cuts.put(id, Cut { parent_id, weight: 10, recorded: by })
  set_status(edit state, parent_id, :cut(id))
  add_output(edit state, "{id}1", id, 6)
  add_output(edit state, "{id}2", id, 4)
}

fn one_cut() -> State {
  var state = one_plate()
  add_cut(edit state, "c")
  state
}

test "only an operator records a cut, and it's never removed" {
  expect broken_rule(
    one_plate(),
    "operator",
    state => add_cut(edit state, "c", by: stamp("operator")),
  ) == ""
  expect broken_rule(one_plate(), each("clerk", "inspector"), state => add_cut(edit state, "c"))
    == "an operator records a cut, and an inspector voids it"
  expect broken_rule(one_cut(), "all", state => state.cuts.remove("c"))
    == "a cut is never removed or rewritten"
}

test "no piece is cut twice" {
  uses_up = "a cut uses up the whole of an uncut plate or remnant"
  expect broken_rule(one_cut(), "all", state => add_cut(edit state, "d")) == uses_up
  expect broken_rule(one_cut(), "all", state => add_cut(edit state, "d", "c1")) == uses_up
  expect broken_rule(one_plate(), "all", state => {
    add_cut(edit state, "c")
    add_cut(edit state, "d")
  }) == uses_up

  expect broken_rule(
    one_cut(),
    "all",
    state => set_status(edit state, "c1", each(:voided, :cut("c"), :cut("nothing"))),
  ) == "a piece's status follows its cuts and shipments"
  expect broken_rule(one_cut(), "all", state => set_status(edit state, "p", :uncut))
    == "a piece's status follows its cuts and shipments"
}

test "no steel appears or vanishes" {
  expect broken_rule(one_plate(), "all", state => {
    add_cut(edit state, "c")
    add_output(edit state, "c2", "c", each(3.999, 4.001))
  }) == "a cut's pieces add up to its weight"

  expect broken_rule(one_cut(), "all", state => state.plates.put("q", Plate {
    heat: "H1",
    weight: 1,
    registered: stamp(),
  })) == "the intact pieces add up to the plates' weight"
}

// Cuts two plates alike, and then files the first pieces of each cut under the given plates.
fn rule_broken_by_filing(plate_of_c1: Str, plate_of_d1: Str) -> Text {
  var before = one_plate()
  add_plate(edit before, "q", 10)
  broken_rule(before, "all", state => {
    add_cut(edit state, "c")
    add_cut(edit state, "d", "q")
    add_output(edit state, "c1", "c", 6, plate_of_c1)
    add_output(edit state, "d1", "d", 6, plate_of_d1)
    add_output(edit state, "d2", "d", 4, "q")
  })
}

test "steel can't be moved or swapped between plates" {
  expect rule_broken_by_filing("p", "q") == ""
  expect rule_broken_by_filing("q", "q") == "a plate's intact pieces add up to its weight"
  expect rule_broken_by_filing("q", "p")
    == "a piece comes with its cut, and belongs to its parent's plate"
}

fn add_certificate(edit state: State, plate_id: Str, heat: records.Heat, by: Stamp = stamp()) {
  results: records.TestResults = [records.TestResult { name: "yield", value: "372 MPa" }]
  state.certificates.put((plate_id, "m"), Certificate {
    heat,
    number: "1",
    issuer: "mill",
    results,
    attached: by,
  })
}

test "a clerk attaches a certificate only as a plate arrives" {
  expect broken_rule(one_plate(), "clerk", state => {
    add_plate(edit state, "q", 5, stamp("clerk"))
    add_certificate(edit state, "q", "H1", stamp("clerk"))
  }) == ""

  expect broken_rule(
    one_plate(),
    "inspector",
    state => add_certificate(edit state, "p", "H1", stamp("inspector")),
  ) == ""
  expect broken_rule(
    one_plate(),
    each("clerk", "operator"),
    state => add_certificate(edit state, "p", "H1"),
  ) == "only an inspector changes a registered plate's certificates"
}

test "a certificate is for its plate's heat, and is never removed" {
  var before = one_plate()
  expect broken_rule(before, "all", state => add_certificate(edit state, "p", "H2"))
    == "a certificate in force is for its plate's heat"

  add_certificate(edit before, "p", "H1")
  expect broken_rule(before, "all", state => state.certificates.remove(("p", "m")))
    == "a certificate is never removed or rewritten"
}

fn mistake(by: Stamp = stamp()) -> Correction { Correction { reason: "a mistake", made: by } }

fn void_cut(edit state: State, piece_ids: [Str], by: Stamp = stamp()) {
  expect state.cuts.update("c", cut => { cut.voided = mistake(by) })
  set_status(edit state, "p", :uncut)
  for id in piece_ids { set_status(edit state, id, :voided) }
}

test "an inspector voids the whole of a cut, for good" {
  var before = one_cut()
  expect broken_rule(
    before,
    "inspector",
    state => void_cut(edit state, ["c1", "c2"], stamp("inspector")),
  ) == ""
  expect broken_rule(before, "operator", state => void_cut(edit state, ["c1", "c2"]))
    == "an operator records a cut, and an inspector voids it"
  expect broken_rule(before, "all", state => void_cut(edit state, ["c1"]))
    == "a void cut's pieces are all void"

  void_cut(edit before, ["c1", "c2"])
  expect broken_rule(before, "all", state => add_cut(edit state, "c"))
    == "a cut is never removed or rewritten"
  expect broken_rule(before, "all", state => set_status(edit state, "c1", :uncut))
    == "a piece's status follows its cuts and shipments"
}

fn withdraw_certificate(edit state: State, by: Stamp = stamp()) {
  expect state.certificates.update(("p", "m"), certificate => {
    certificate.withdrawn = mistake(by)
  })
}

test "a certificate is withdrawn for good" {
  var before = one_plate()
  add_certificate(edit before, "p", "H1")
  expect broken_rule(
    before,
    "inspector",
    state => withdraw_certificate(edit state, stamp("inspector")),
  ) == ""

  withdraw_certificate(edit before)
  expect broken_rule(before, "all", state => add_certificate(edit state, "p", "H1"))
    == "a certificate is never removed or rewritten"
}

fn void_plate(edit state: State, by: Stamp = stamp()) {
  expect state.plates.update("p", plate => { plate.voided = mistake(by) })
}

test "a plate is voided only while it's whole" {
  expect broken_rule(one_plate(), "inspector", state => {
    void_plate(edit state, stamp("inspector"))
    set_status(edit state, "p", :voided)
  }) == ""

  expect broken_rule(one_plate(), "all", state => set_status(edit state, "p", :voided))
    == "a piece's status follows its cuts and shipments"
  expect broken_rule(one_cut(), "all", state => void_plate(edit state))
    == "the intact pieces add up to the plates' weight"
}

fn correct_heat(edit state: State, former: records.Heat = "H1", by: Stamp = stamp()) {
  expect state.plates.update("p", plate => {
    plate.former_heats.push(records.FormerHeat { heat: former, corrected: mistake(by) })
    plate.heat = "H2"
  })
}

test "an inspector corrects a heat, on the record and once its certificates are withdrawn" {
  var before = one_plate()
  expect broken_rule(before, "inspector", state => correct_heat(edit state, by: stamp("inspector")))
    == ""
  expect broken_rule(before, "clerk", state => correct_heat(edit state))
    == "a clerk registers a plate, and an inspector corrects it"
  expect broken_rule(before, "all", state => correct_heat(edit state, "H0"))
    == "a plate is never removed or rewritten"

  add_certificate(edit before, "p", "H1")
  expect broken_rule(before, "all", state => correct_heat(edit state))
    == "a heat isn't corrected under a certificate in force"
}

fn set_label(edit state: State, id: Str, label: records.Label) {
  expect state.pieces.update(id, piece => { piece.label = label })
}

fn former_label(label: records.Label, by: Stamp = stamp()) -> FormerLabel {
  FormerLabel { label, corrected: mistake(by) }
}

fn correct_label(edit state: State, id: Str, label: records.Label, by: Stamp = stamp()) {
  former = former_label(state.piece(id).label, by)
  state.former_labels.put(id, state.former_labels_of(id) + [former])
  set_label(edit state, id, label)
}

// The remnant "c1" had no label, and now has "A".
fn one_corrected_label() -> State {
  var state = one_cut()
  correct_label(edit state, "c1", "A")
  state
}

test "only an inspector corrects a label, under their own stamp" {
  id = each("p", "c1")
  for job in Job.all {
    expect broken_rule(
      one_corrected_label(),
      job.name,
      state => correct_label(edit state, id, "B", stamp(job.name)),
    ) == if job is :inspector { "" } else { "only an inspector corrects a label" }
  }

  for by in false_stamps() {
    expect broken_rule(
      one_corrected_label(),
      "all",
      state => correct_label(edit state, id, "B", by),
    ) == "a correction has its caller and the time of its change"
  }
}

test "a label changes only on the record, and nothing else about its piece changes with it" {
  stays = "a piece is never removed or rewritten"
  before = one_corrected_label()
  expect broken_rule(before, "all", state => set_label(edit state, each("p", "c1"), "B")) == stays

  piece = Piece { ..before.piece("c1"), label: "B" }
  for rewritten in [
    Piece { ..piece, kind: :part },
    Piece { ..piece, weight: 5 },
    Piece { ..piece, plate_id: "q" },
    Piece { ..piece, status: :voided },
  ] {
    expect broken_rule(before, "all", state => {
      correct_label(edit state, "c1", "B")
      state.pieces.put("c1", rewritten)
    }) == stays
  }
}

test "former labels are never lost or made up, and a void piece gets no more" {
  stay = "former labels gain only what a piece in force has just lost"
  var before = one_corrected_label()
  expect broken_rule(before, "all", state => state.former_labels.remove("c1")) == stay
  expect broken_rule(before, "all", state => correct_label(edit state, "c1", "A")) == stay
  expect broken_rule(before, "all", state => {
    correct_label(edit state, "c1", "B")
    labels = each(["", "X"], ["X", "A"])
    state.former_labels.put("c1", labels.map(label => former_label(label)))
  }) == stay

  expect broken_rule(before, "all", state => {
    add_plate(edit state, "q", 5)
    correct_label(edit state, "q", "B")
  }) == stay

  void_cut(edit before, ["c1", "c2"])
  expect broken_rule(before, "all", state => correct_label(edit state, "c1", "B")) == stay
}

test "a person is never removed or renamed" {
  stays = "a person is never removed or renamed"
  expect broken_rule(one_plate(), "all", admin_role, state => state.people.remove("clerk")) == stays
  expect broken_rule(one_plate(), "all", admin_role, state => {
    state.people.put("clerk", Person { name: "inspector", jobs: [:clerk] })
  }) == stays
}

// Each of these differs from the stamp of a change by "all" in one way.
fn false_stamps() -> List<Stamp> {
  [
    Stamp { ..stamp(), user_id: "inspector" },
    Stamp { ..stamp(), name: "inspector" },
    Stamp { ..stamp(), at: Moment.epoch() - 1ms },
    Stamp { ..stamp(), at: Moment.epoch() + 1ms },
  ]
}

test "an entry can't name another person or time" {
  stamped = "an entry has its caller and the time of its change"
  for by in false_stamps() {
    expect broken_rule(one_plate(), "all", state => add_plate(edit state, "q", 5, by)) == stamped
    expect broken_rule(one_plate(), "all", state => add_cut(edit state, "c", "p", by)) == stamped
    expect broken_rule(one_plate(), "all", state => add_certificate(edit state, "p", "H1", by))
      == stamped
  }
}

test "a correction can't name another person or time" {
  stamped = "a correction has its caller and the time of its change"
  var certified = one_plate(), corrected_once = one_plate()
  add_certificate(edit certified, "p", "H1")
  correct_heat(edit corrected_once)
  for by in false_stamps() {
    expect broken_rule(one_plate(), "all", state => void_plate(edit state, by)) == stamped
    expect broken_rule(one_cut(), "all", state => void_cut(edit state, ["c1", "c2"], by)) == stamped
    expect broken_rule(certified, "all", state => withdraw_certificate(edit state, by)) == stamped
    expect broken_rule(one_plate(), "all", state => correct_heat(edit state, "H1", by)) == stamped
    expect broken_rule(corrected_once, "all", state => correct_heat(edit state, "H2", by))
      == stamped
  }
}

test "an entry can't arrive with a correction" {
  var no_plate = State {}
  no_plate.people.put("all", Person { name: "all", jobs: [:clerk] })
  uncorrected = "a new entry has no corrections"
  expect broken_rule(no_plate, "all", state => {
    add_plate(edit state, "p", 10)
    if each(true, false) { void_plate(edit state) } else { correct_heat(edit state) }
  }) == uncorrected

  expect broken_rule(no_plate, "all", state => {
    add_plate(edit state, "p", 10)
    add_certificate(edit state, "p", "H1")
    withdraw_certificate(edit state)
  }) == uncorrected

  expect broken_rule(one_plate(), "all", state => {
    add_cut(edit state, "c")
    void_cut(edit state, ["c1", "c2"])
  }) == uncorrected
}

// Has the remnants "c1" and "c2" of the plate "p", and the whole plate "q". Each plate has the
// certificate "m".
fn ready_to_ship() -> State {
  var state = one_cut()
  add_plate(edit state, "q", 5)
  for plate_id in ["p", "q"] { add_certificate(edit state, plate_id, "H1") }
  state
}

fn as_shipped(plate_id: Str) -> records.ShippedPlate {
  records.ShippedPlate { plate_id, heat: "H1", certificate_ids: ["m"] }
}

fn shipment_of(piece_ids: List<Text>, by: Stamp = stamp()) -> Shipment {
  Shipment {
    customer: "Acme",
    order: "1",
    piece_ids,
    plates: [as_shipped("p")],
    weight: 10,
    shipped: by,
  }
}

fn ship(edit state: State, id: Str, shipment: Shipment) {
  state.shipments.put(id, shipment)
  for piece_id in shipment.piece_ids { set_status(edit state, piece_id, :shipped(id)) }
}

fn rule_broken_by_shipping(before: State, shipment: Shipment, user_id: Str = "all") -> Text {
  broken_rule(before, user_id, state => ship(edit state, "t", shipment))
}

fn one_shipment() -> State {
  var state = ready_to_ship()
  ship(edit state, "s", shipment_of(["c1", "c2"]))
  state
}

fn void_shipment(edit state: State, piece_ids: [Str], by: Stamp = stamp()) {
  expect state.shipments.update("s", shipment => { shipment.voided = mistake(by) })
  for id in piece_ids { set_status(edit state, id, :uncut) }
}

test "a clerk ships and an inspector voids, each under their own stamp" {
  by_job = "a clerk makes a shipment, and an inspector voids it"
  for job in Job.all {
    by = stamp(job.name)
    expect rule_broken_by_shipping(ready_to_ship(), shipment_of(["c1"], by), job.name)
      == if job is :clerk { "" } else { by_job }
    expect broken_rule(
      one_shipment(),
      job.name,
      state => void_shipment(edit state, ["c1", "c2"], by),
    ) == if job is :inspector { "" } else { by_job }
  }

  for by in false_stamps() {
    expect rule_broken_by_shipping(ready_to_ship(), shipment_of(["c1"], by))
      == "an entry has its caller and the time of its change"
    expect broken_rule(one_shipment(), "all", state => void_shipment(edit state, ["c1", "c2"], by))
      == "a correction has its caller and the time of its change"
  }

  expect rule_broken_by_shipping(ready_to_ship(), Shipment {
    ..shipment_of(["c1"]),
    voided: mistake(),
  }) == "a new entry has no corrections"
}

test "what a shipment went with never changes, and it's voided whole and for good" {
  stays = "a shipment is never removed or rewritten"
  var before = one_shipment()
  sent = shipment_of(["c1", "c2"])
  for rewritten in [
    Shipment { ..sent, piece_ids: ["c1"] },
    Shipment { ..sent, plates: [records.ShippedPlate { ..as_shipped("p"), heat: "H2" }] },
    Shipment { ..sent, plates: [records.ShippedPlate { ..as_shipped("p"), certificate_ids: [] }] },
  ] {
    expect broken_rule(before, "all", state => state.shipments.put("s", rewritten)) == stays
  }

  expect broken_rule(before, "all", state => state.shipments.remove("s")) == stays
  expect broken_rule(before, "all", state => void_shipment(edit state, ["c1"]))
    == "voiding a shipment frees all of its pieces"

  void_shipment(edit before, ["c1", "c2"])
  expect broken_rule(before, "all", state => ship(edit state, "s", sent)) == stays
}

test "no piece is in two shipments, or is both shipped and cut" {
  takes = "a shipment takes uncut pieces, and no scrap"
  follows = "a piece's status follows its cuts and shipments"
  expect rule_broken_by_shipping(one_shipment(), shipment_of([each("c1", "p")])) == follows
  expect broken_rule(one_shipment(), "all", state => {
    state.shipments.put("t", shipment_of([each("c1", "p", "q", "nothing")]))
  }) == takes

  expect broken_rule(ready_to_ship(), "all", state => {
    for id in ["s", "t"] { ship(edit state, id, shipment_of(["c1"])) }
  }) == takes

  expect broken_rule(one_shipment(), "all", state => {
    set_status(edit state, "c1", each(:uncut, :voided, :cut("c")))
  }) == follows

  expect broken_rule(one_shipment(), "all", state => {
    set_status(edit state, "q", :shipped(each("s", "nothing")))
  }) == follows

  var before = ready_to_ship()
  expect before.pieces.update("c2", piece => { piece.kind = :scrap })
  expect rule_broken_by_shipping(before, shipment_of(["c1", "c2"])) == takes
}

test "a shipment has its pieces' plates, with their heats and certificates in force" {
  var before = ready_to_ship()
  sent = shipment_of(["c1"])
  for wrong in [
    shipment_of(["c1", "q"]),
    Shipment { ..sent, plates: [as_shipped("p"), as_shipped("q")] },
  ] {
    expect rule_broken_by_shipping(before, wrong) == "a shipment lists just its pieces' plates"
  }

  certified = "steel ships with its heat, and with its certificates in force"
  bare = records.ShippedPlate { ..as_shipped("p"), certificate_ids: [] }
  for plate in [
    bare,
    records.ShippedPlate { ..bare, certificate_ids: ["m", "other"] },
    records.ShippedPlate { ..as_shipped("p"), heat: "H2" },
  ] {
    expect rule_broken_by_shipping(before, Shipment { ..sent, plates: [plate] }) == certified
  }

  var with_two = copy before
  with_two.certificates.put(
    ("p", "n"),
    before.certificates.get(("p", "m")) else panic("it has one"),
  )
  expect rule_broken_by_shipping(with_two, sent) == certified

  withdraw_certificate(edit before)
  expect rule_broken_by_shipping(before, sent) == certified
  expect rule_broken_by_shipping(before, Shipment { ..sent, plates: [bare] }) == certified
}

test "a piece ships with the label that it has, which later corrections leave on the record" {
  var before = ready_to_ship()
  correct_label(edit before, "c1", "A")
  sent = Shipment { ..shipment_of(["c1", "c2"]), corrected_labels: Map.of_pairs([("c1", "A")]) }
  expect rule_broken_by_shipping(before, sent) == ""
  for wrong in [
    shipment_of(["c1"]),
    Shipment { ..sent, corrected_labels: Map.of_pairs([("c1", "B")]) },
    Shipment { ..sent, corrected_labels: Map.of_pairs([("c1", "A"), ("c2", "A")]) },
  ] {
    expect rule_broken_by_shipping(before, wrong) == "a piece ships with the label that it has"
  }

  for label in ["B", "C"] {
    for id in sent.piece_ids { correct_label(edit before, id, label) }
    expect sent.piece_ids.map(id => label_as_shipped(before, sent, id, before.piece(id)))
      == ["A", ""]
  }
}
