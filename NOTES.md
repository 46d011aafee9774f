# Notes

## Open questions
None.

## Rules that must always hold
1. A cut's parts, remnants and scrap weigh exactly what its parent did, so no steel appears or vanishes.
2. No piece is cut twice, even if two operators submit together. Only voiding a mistaken cut frees its parent.
3. Every piece shows the heat number and certificates of the plate that it came from, including those attached later. Only a shipment's package shows them as they were when it left.
4. A search by heat finds every piece of that heat, and no other.
5. No piece carries a certificate in force for another heat.
6. Nothing that was recorded is lost, and every entry says who made it and when. A mistake is corrected by an entry that says who, when and why.
7. Only clerks register plates or ship pieces, only operators record cuts, and only inspectors attach certificates later or correct entries, which includes correcting a label and voiding a shipment.
8. No piece is in two shipments that aren't void, or is both shipped and cut, even if two people submit together.
9. Nothing ships without a certificate in force, and the pieces, heats and certificates that a shipment went with never change. That includes the pieces' labels.
10. A search of shipments by heat finds every one that has steel of that heat, or was sent as having it, and no other.
11. Correcting a label changes no piece's id, kind, weight, heat or status.
12. A search by customer or order finds every shipment that matches, and no other.
13. A withdrawal names every copy that's still in force, up to 200, and nothing else.
14. No shipment of steel that now lacks a certificate is voided unless the inspector says that it's back in stock.

## Other rules
- A certificate belongs to one plate and not to a whole heat, since two mills can use the same heat number. It has to be attached to each plate that it covers.
- A withdrawal withdraws just one certificate. A copy of it is a certificate in force with the same heat, number and issuer, on any plate that isn't void, including its own. Numbers and issuers are compared as a search compares customers, and results are ignored. Copies are listed oldest plate first, and oldest first within a plate.
- A plate can be registered and cut before it has a certificate. A clerk may enter the one that came with it, or leave that to an inspector.
- Parts and scrap can't be cut again.
- Everyone who is signed in may read, trace and search.
- A heat number is 1 to 40 ASCII characters with no spaces. Case is ignored, and it's shown in upper case.
- A cut has at most 5,000 pieces. It needn't have one of each kind, and no piece may weigh nothing.
- A plate has at most 200 certificates, counting withdrawn ones. One that has had 200 can never get another, even after its heat is corrected, and has to be voided and entered again.
- A certificate has 1 to 100 results. It's stored as data, with no scan of the paper.
- A label, a reason, a customer, an order and each text of a certificate take at most 200 bytes.
- Searches and lists include pieces that were cut, shipped or voided, and show that in `status`. A piece that's made while a client is paging, or whose plate is corrected to that heat meanwhile, may be missing if its plate was already passed. So repeat a recall's search once cutting has stopped.
- A plate's list refuses an `after` from another plate, and a search for pieces refuses one from a plate that never had its heat. Any other piece's id is taken as a place in the list, whichever reply it came from.
- A wrong weight is corrected by voiding the entry and making it again, which gives its pieces new ids. Voiding and withdrawing can't be undone.
- Any piece that isn't void may have its label corrected or cleared, as often as needed, even once it's cut or shipped. Pieces that were cut from it keep their own labels, and a piece that's voided later keeps its former ones.
- Correcting a void piece's label is refused with `voided`, and otherwise sending the label that it has is refused with `same_label`. Labels are compared exactly, so case and spaces matter. Two pieces may have the same label.
- Nothing notices a plate or a certificate that's entered twice, unless one person sends both within a day, with the same idempotency key. A second entry of a plate counts as more steel until an inspector voids it.
- A shipment has 1 to 5,000 different pieces, each an uncut part, remnant or whole plate. All of them ship or none, and their plates may have at most 200 certificates in force between them.
- A refused shipment names its first piece at fault, in the order sent: 404 if it's unknown, or else the first that applies of `voided`, `already_cut`, `already_shipped`, `not_shippable` and `no_certificate`. `too_many_certificates` comes only once every piece has passed.
- A shipped piece can't be cut, and neither its cut nor, if it's a whole plate, its plate can be voided. That's `already_shipped`, unless `has_later_cuts` applies too. Its weight counts in its plate's `shipped_kg` alone.
- A shipment is outdated just when it isn't void and a certificate that went with it has since been withdrawn. A certificate that's attached later doesn't make it so, and nor does a corrected label.
- Voiding a shipment makes its pieces uncut again, and keeps its package. It's refused with `no_certificate` if any of its plates now has none in force, unless `back_in_stock` is true. That refusal comes after all others, and names the first such plate. `back_in_stock` isn't recorded.
- A search of shipments by heat goes by the heat that each plate was shipped under and the one that it has now, and not by any that it had before or in between. Void shipments are found too.
- A search by customer or order ignores white space at either end, in the filter and in the shipment, and that doesn't count toward a filter's 200 bytes. White space is whatever counts as blank: Unicode's spaces, tabs and line breaks, U+200B to U+200D, U+2060 and U+FEFF. Case and inner spaces matter, and replies show the text as it was sent.
- A filter of shipments that's blank, or that no shipment could match, such as a heat with a space, gets 400. Any shipment's id serves as `after`, and an empty one asks for the first page. A shipment that comes to match while a client is paging is missing if it was already passed.
- A list refuses an unknown query name even if it has no value, and refuses a value that has no name. A stray `&` is harmless. Routes other than the four lists ignore their queries.
- An admin has no job until one is given, and may give themselves any.
- An admin sets and resets passwords, so can act as someone else. The records don't show resets or changes of jobs.
- An admin can't disable themselves or a later admin, or reset those passwords. Adding an admin leaves the earlier ones in place until they're disabled.
- People are disabled and never removed, so their names stay on their entries.
