// The stored data: its tables, their indexes, and the rules that every change has to follow. Rows
// are kept in memory, and each change is synced to disk before its response is sent.
part lookups, state_spec
part rules/jobs
part rules/history
part rules/stamps
part rules/single_use
part rules/shipping
part rules/weights
part rules/lineage

import error
import server/saved_state { Tx }
import server/store
import ./records {
  Certificate, Correction, Cut, FormerLabel, Piece, Plate, Shipment, Stamp, trimmed,
}
import ./shipped_labels { label_as_shipped }

// The sign-in library's lowest role for someone who manages accounts. It allows no work on steel.
pub const admin_role = 1

// A person may hold any number of these, and none of them includes another.
pub type Job = clerk | operator | inspector

pub data Person { name: Text, jobs: List<Job> }

pub data PlateIndexes { heat: store.Index<Text> }

pub PlateIndexes is store.Indexes<Text, Plate> {
  fn add_keys(edit self, _id: Text, plate: Plate) { @heat.add(plate.heat) }
}

pub data PieceIndexes { plate_id: store.Index<Text>, made_by: store.Index<Text> }

pub PieceIndexes is store.Indexes<Text, Piece> {
  fn add_keys(edit self, _id: Text, piece: Piece) {
    @plate_id.add(piece.plate_id)
    if piece.made_by is some(cut_id) { @made_by.add(cut_id) }
  }
}

pub type Pieces = store.Table<Text, Piece, store.InMemory, PieceIndexes>

// A certificate may be large, and these find them without reading any.
pub data CertificateIndexes {
  in_force: store.Index<Text>,   // by plate
  withdrawn: store.Index<Text>,  // by plate
  paper_in_force: store.Index<(Text, Text, Text)>,
}

pub CertificateIndexes is store.Indexes<(Text, Text), Certificate> {
  fn add_keys(edit self, id: (Text, Text), certificate: Certificate) {
    if certificate.withdrawn is none {
      @in_force.add(id.0)
      @paper_in_force.add(certificate.paper())
    } else {
      @withdrawn.add(id.0)
    }
  }
}

// By plate and id.
pub type Certificates = store.Table<(Text, Text), Certificate, store.InMemory, CertificateIndexes>

// `heat` has those that the plates were shipped under.
pub data ShipmentIndexes {
  customer: store.Index<Text>,
  order: store.Index<Text>,
  plate_id: store.Index<Text>,
  heat: store.Index<Text>,
}

pub ShipmentIndexes is store.Indexes<Text, Shipment> {
  fn add_keys(edit self, _id: Text, shipment: Shipment) {
    claim every key: Text {
      @customer.has(key) == ((old @customer).has(key) or key == trimmed(shipment.customer))
        and @order.has(key) == ((old @order).has(key) or key == trimmed(shipment.order))
        and @plate_id.has(key)
          == ((old @plate_id).has(key) or shipment.plates.any(plate => plate.plate_id == key))
        and @heat.has(key)
          == ((old @heat).has(key) or shipment.plates.any(plate => plate.heat == key))
    }

    @customer.add(trimmed(shipment.customer))
    @order.add(trimmed(shipment.order))
    for plate in shipment.plates {
      @plate_id.add(plate.plate_id)
      @heat.add(plate.heat)
    }
  }
}

pub type State {
  pub people: store.Table<Text, Person> = store.Table(),  // by account id
  pub plates: store.Table<Text, Plate, store.InMemory, PlateIndexes> = store.Table(),
  pub pieces: Pieces = store.Table(),
  pub cuts: store.Table<Text, Cut> = store.Table(),
  pub certificates: Certificates = store.Table(),
  pub shipments: store.Table<Text, Shipment, store.InMemory, ShipmentIndexes> = store.Table(),

  // By piece, and oldest first. They have no limit, so they're kept out of the pieces' own rows,
  // which are read and written by the thousand.
  pub former_labels: store.Table<Text, List<FormerLabel>> = store.Table(),
}

pub State is store.Tables

pub const database = saved_state.Database<State>.new()

pub State is saved_state.Stored {
  keeps_members = true

  // This runs after every change. If a rule is broken, nothing is saved. Each call below checks
  // the rule of that name in NOTES.md, and is in the file of that name in rules/. The last three
  // rules there aren't about what may be stored, so they're claims on the code that answers:
  // - Searches: search_spec.stet and shipment_search_spec.stet
  // - Copies: `are_first_copies` in copies.stet
  // - Returns: `void_shipment` in shipments.stet
  //
  // A check has up to three kinds of line:
  // - `tx.keeps_rule` and `tx.guard_rule` test the rows that changed, as the server runs.
  // - `proved require` never runs. `stet prove` has to show that it's true of every route's change.
  // - An `if not tx.skips_proof` block has the facts that are only proved, mostly because they're
  //   about whole tables. The `if` lets off state.tests, which breaks the rules on purpose. It lets
  //   off no route, since package.stet forbids `skip_proof`.
  fn rules(before: State, after: State, edit tx: Tx) {
    check_jobs(before, after, edit tx)
    check_history(before, after, edit tx)
    check_stamps(before, after, edit tx)
    check_single_use(before, after, edit tx)
    check_shipping(before, after, edit tx)
    check_weights(before, after, edit tx)
    check_lineage(before, after, edit tx)

    // What was true of all the records is still true. The checks' own `proved require` lines get
    // through to the routes only because this function has some too.
    if not tx.skips_proof {
      proved require if before.cuts_hold_their_parents() { after.cuts_hold_their_parents() }
      proved require if before.shipments_hold_their_pieces() { after.shipments_hold_their_pieces() }
      proved require if before.shipments_list_their_plates() { after.shipments_list_their_plates() }
      proved require if before.pieces_lead_to_plates() { after.pieces_lead_to_plates() }
    }
  }
}
