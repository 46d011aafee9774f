// "Weights" in NOTES.md: no steel appears or vanishes.
part of state

fn check_weights(before: State, after: State, edit tx: Tx) {
  State { plates, pieces, cuts, .. } = after

  each_cut_balances = tx.keeps_rule(
    "a cut's pieces add up to its weight",
    cuts.all_changes(before.cuts, (id, old_cut, new_cut) => {
      (none, some(cut)) = (old_cut, new_cut) else return true
      grams_added_by(id, before.pieces, pieces) == cut.weight.units
    }),
  )
  proved require each_cut_balances

  whole_shop_balances = tx.keeps_rule(
    "the intact pieces add up to the plates' weight",
    pieces.total_change(before.pieces, piece => piece.intact_grams())
      == plates.total_change(before.plates, plate => plate.grams()),
  )
  proved require whole_shop_balances

  each_plate_balances = pieces.totals_match(
    before.pieces,
    key: piece => piece.plate_id,
    amount: piece => piece.intact_grams(),
    totals: plates,
    totals_before: before.plates,
    total: plate => plate.grams(),
  )
  tx.guard_rule("a plate's intact pieces add up to its weight", each_plate_balances)

  // Only proved: that last rule in other words, since no proof was found for `totals_match` across
  // a loop.
  if not tx.skips_proof {
    proved require if before.pieces_lead_to_plates() { after.balances_each_plate_since(before) }
  }
}

// A cut's loop states its progress by this same function, which is how the rule gets proved.
pub fn grams_added_by(cut_id: Str, before: Pieces, after: Pieces) -> i128 {
  after.total_change(before, piece => piece.grams_from(cut_id))
}
