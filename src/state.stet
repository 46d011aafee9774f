// The stored data, and the rules that every change to it has to follow. Rows are kept in memory,
// and each change is synced to disk before its response is sent.
part lookups, state_spec
part rules/jobs, rules/history, rules/stamps, rules/single_use, rules/shipping

import error
import server/saved_state { Tx }
import server/store
import ./records {
  Certificate, Correction, Cut, FormerLabel, Label, Piece, Plate, Shipment, Stamp, trimmed,
}

// The sign-in library's lowest role for someone who manages accounts. It allows no work on steel.
pub const admin_role = 1

// A person may hold any number of these, and none of them includes another.
pub type Job = clerk | operator | inspector

pub data Person { name: Text, jobs: List<Job> }

pub data PlateIndexes { heat: store.Index<Text> }

pub PlateIndexes is store.Indexes<Text, Plate> {
  fn add_keys(edit self, _id: Text, plate: Plate) { @heat.add(plate.heat) }
}

pub data PieceIndexes { plate_id: store.Index<Text>, made_by: store.Index<Text> }

pub PieceIndexes is store.Indexes<Text, Piece> {
  fn add_keys(edit self, _id: Text, piece: Piece) {
    @plate_id.add(piece.plate_id)
    if piece.made_by is some(cut_id) { @made_by.add(cut_id) }
  }
}

pub type Pieces = store.Table<Text, Piece, store.InMemory, PieceIndexes>

// A certificate may be large, and these find them without reading any.
pub data CertificateIndexes {
  in_force: store.Index<Text>,   // by plate
  withdrawn: store.Index<Text>,  // by plate
  paper_in_force: store.Index<(Text, Text, Text)>,
}

pub CertificateIndexes is store.Indexes<(Text, Text), Certificate> {
  fn add_keys(edit self, id: (Text, Text), certificate: Certificate) {
    if certificate.withdrawn is none {
      @in_force.add(id.0)
      @paper_in_force.add(certificate.paper())
    } else {
      @withdrawn.add(id.0)
    }
  }
}

// By plate and id.
pub type Certificates = store.Table<(Text, Text), Certificate, store.InMemory, CertificateIndexes>

// `heat` has those that the plates were shipped under.
pub data ShipmentIndexes {
  customer: store.Index<Text>,
  order: store.Index<Text>,
  plate_id: store.Index<Text>,
  heat: store.Index<Text>,
}

pub ShipmentIndexes is store.Indexes<Text, Shipment> {
  fn add_keys(edit self, _id: Text, shipment: Shipment) {
    claim every key: Text {
      @customer.has(key) == ((old @customer).has(key) or key == trimmed(shipment.customer))
        and @order.has(key) == ((old @order).has(key) or key == trimmed(shipment.order))
        and @plate_id.has(key)
          == ((old @plate_id).has(key) or shipment.plates.any(plate => plate.plate_id == key))
        and @heat.has(key)
          == ((old @heat).has(key) or shipment.plates.any(plate => plate.heat == key))
    }

    @customer.add(trimmed(shipment.customer))
    @order.add(trimmed(shipment.order))
    for plate in shipment.plates {
      @plate_id.add(plate.plate_id)
      @heat.add(plate.heat)
    }
  }
}

pub type State {
  pub people: store.Table<Text, Person> = store.Table(),  // by account id
  pub plates: store.Table<Text, Plate, store.InMemory, PlateIndexes> = store.Table(),
  pub pieces: Pieces = store.Table(),
  pub cuts: store.Table<Text, Cut> = store.Table(),
  pub certificates: Certificates = store.Table(),
  pub shipments: store.Table<Text, Shipment, store.InMemory, ShipmentIndexes> = store.Table(),

  // By piece, and oldest first. They have no limit, so they're kept out of the pieces' own rows,
  // which are read and written by the thousand.
  pub former_labels: store.Table<Text, List<FormerLabel>> = store.Table(),
}

pub State is store.Tables

pub const database = saved_state.Database<State>.new()

pub State is saved_state.Stored {
  keeps_members = true

  // This runs after every change. If a rule is broken, nothing is saved.
  fn rules(before: State, after: State, edit tx: Tx) {
    State { plates, pieces, cuts, certificates, .. } = after

    check_jobs(before, after, edit tx)
    check_history(before, after, edit tx)
    check_stamps(before, after, edit tx)
    check_single_use(before, after, edit tx)
    check_shipping(before, after, edit tx)
    if not tx.skips_proof {
      proved require if before.cuts_hold_their_parents() { after.cuts_hold_their_parents() }
      proved require if before.shipments_hold_their_pieces() { after.shipments_hold_their_pieces() }
      proved require if before.shipments_list_their_plates() { after.shipments_list_their_plates() }
    }

    // No steel appears or vanishes.

    cuts_balance = cuts.all_changes(before.cuts, (id, old_cut, new_cut) => {
      (none, some(cut)) = (old_cut, new_cut) else return true
      grams_added_by(id, before.pieces, pieces) == cut.weight.units
    })

    kept_cuts_balance = tx.keeps_rule("a cut's pieces add up to its weight", cuts_balance)
    proved require kept_cuts_balance

    shop_balances = pieces.total_change(before.pieces, piece => piece.intact_grams())
      == plates.total_change(before.plates, plate => plate.grams())
    kept_shop_balances =
      tx.keeps_rule("the intact pieces add up to the plates' weight", shop_balances)
    proved require kept_shop_balances

    // The same for each plate by itself. No proof was found for `totals_match` across a loop, so
    // the rule is stated twice: once to be checked on every change, and once to be proved.
    plates_balance = pieces.totals_match(
      before.pieces,
      key: piece => piece.plate_id,
      amount: piece => piece.intact_grams(),
      totals: plates,
      totals_before: before.plates,
      total: plate => plate.grams(),
    )
    tx.guard_rule("a plate's intact pieces add up to its weight", plates_balance)
    if not tx.skips_proof {
      proved require if before.pieces_lead_to_plates() { after.balances_each_plate_since(before) }
    }

    // Every piece leads back to its plate.

    same_plate = pieces.all_changes(before.pieces, (id, old_piece, new_piece) => {
      (none, some(piece)) = (old_piece, new_piece) else return true
      cut_id = piece.made_by else return piece.plate_id == id and plates.has(id)
      not before.cuts.has(cut_id)
        and cuts.get(cut_id) is some(cut)
        and before.pieces.get(cut.parent_id)?.plate_id == piece.plate_id
    })

    kept_same_plate =
      tx.keeps_rule("a piece comes with its cut, and belongs to its parent's plate", same_plate)
    proved require kept_same_plate

    if not tx.skips_proof {
      proved require if before.pieces_lead_to_plates() { after.pieces_lead_to_plates() }
    }

    // No piece carries a certificate for another heat.

    heats_match = certificates.all_changes(
      before.certificates,
      ((plate_id, _), _, new_certificate) => {
        certificate = new_certificate else return true
        certificate.withdrawn is not none or plates.get(plate_id)?.heat == certificate.heat
      },
    )

    kept_heats_match = tx.keeps_rule("a certificate in force is for its plate's heat", heats_match)
    proved require kept_heats_match

    heats_still_match = plates.all_changes(before.plates, (id, old_plate, new_plate) => {
      (some(was), some(plate)) = (old_plate, new_plate) else return true
      plate.heat == was.heat or not after.has_certificate_in_force(id)
    })

    kept_heats_still_match =
      tx.keeps_rule("a heat isn't corrected under a certificate in force", heats_still_match)
    proved require kept_heats_still_match
  }
}

// A cut's loop states its progress by this same function, which is how the rule gets proved.
pub fn grams_added_by(cut_id: Str, before: Pieces, after: Pieces) -> i128 {
  after.total_change(before, piece => piece.grams_from(cut_id))
}
