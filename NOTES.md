# Notes

## Open questions
None.

## Rules that must always hold
`State.rules` in src/state.stet leads from each of these names to its checks.

- **Jobs.** Only clerks register plates or ship pieces, and only operators record cuts. Only inspectors attach certificates later or correct entries, which includes correcting a label and voiding a shipment.
- **History.** Nothing that was recorded is lost. A mistake is corrected by another entry, which says why. Correcting a label changes no piece's id, kind, weight, heat or status.
- **Stamps.** Every entry, including a correction, says who made it and when.
- **Single use.** No piece is cut twice, is in two shipments that aren't void, or is both shipped and cut, even if two people submit together. Only voiding its cut or its shipment frees it.
- **Shipping.** Nothing ships without a certificate in force. The pieces, labels, heats and certificates that a shipment went with never change.
- **Weights.** A cut's parts, remnants and scrap weigh exactly what its parent did, so no steel appears or vanishes.
- **Lineage.** Every piece shows the heat and the certificates of the plate that it came from, including those attached later, and never a certificate in force for another heat. Only a shipment's package shows them as they were when it left.
- **Searches.** A search finds everything that matches and nothing else, whether it's for pieces by heat, or for shipments by heat, customer or order. A shipment matches a heat if it has steel of that heat, or was sent as having it.
- **Copies.** A withdrawal names every copy that's still in force, up to 200, and nothing else.
- **Returns.** No shipment of steel that now lacks a certificate is voided unless the inspector says that it's back in stock.

## Other rules

### Entries
- A heat number is 1 to 40 ASCII characters with no spaces. Case is ignored, and it's shown in upper case.
- A label, a reason, a customer, an order and each text of a certificate take at most 200 bytes.
- A plate can be registered and cut before it has a certificate.
- A cut has at most 5,000 pieces, and needn't have one of each kind.
- A certificate belongs to one plate and not to a whole heat, since two mills can use the same heat number. It has 1 to 100 results, and is stored as data, with no scan of the paper.
- A plate has at most 200 certificates, counting withdrawn ones. One that has had 200 can never get another, even after its heat is corrected, and has to be voided and entered again.
- Nothing notices a plate or a certificate that's entered twice, unless it's a retry with an idempotency key. A second entry of a plate counts as more steel until an inspector voids it.

### Corrections
- A wrong weight is corrected by voiding the entry and making it again, which gives its pieces new ids. Voiding and withdrawing can't be undone.
- A label may be corrected as often as needed, and the pieces that were cut from that piece keep their own. A void piece is refused with `voided`, and otherwise the label that it already has is refused with `same_label`. Labels are compared exactly, so case and spaces matter, and two pieces may have the same one.

### Shipments
- All of a shipment's pieces ship, or none. A refusal names the first piece at fault, in the order sent: 404 if it's unknown, or else the first that applies of `voided`, `already_cut`, `already_shipped`, `not_shippable` and `no_certificate`. `too_many_certificates` comes only once every piece has passed.
- Cutting a shipped piece, or voiding the cut or the registration that made it, is refused with `already_shipped`, unless `has_later_cuts` applies too. Its weight counts in its plate's `shipped_kg` alone.
- When a shipment is voided, `no_certificate` comes after all other refusals, and names the first such plate in the package. `back_in_stock` isn't recorded.

### Searches and lists
- They include pieces that were cut, shipped or voided, and shipments that were voided. A shipment isn't found by a heat that its plate had only before it left, or only between then and now.
- Customers, orders, and the numbers and issuers of copies are compared without the white space at either end, which doesn't count toward a filter's 200 bytes. White space is whatever counts as blank: Unicode's spaces, tabs and line breaks, U+200B to U+200D, U+2060 and U+FEFF. Case and inner spaces matter, and replies show the text as it was sent.
- A filter that's blank, or that nothing could match, such as a heat with a space, gets 400.
- An empty `after` asks for the first page, and an id that a list accepts is taken as a place in it, whichever reply it came from. A piece or a shipment that comes to match while a client is paging is missing if its place was already passed, so repeat a recall's search once work has stopped.
- A list refuses an unknown query name even if it has no value, and refuses a value that has no name, but not a stray `&`. No other route reads its query.

### Admins
- An admin has no job until one is given, and may give themselves any. They also set and reset passwords, so they can act as someone else. The records don't show resets or changes of jobs.
- An admin can't disable themselves or a later admin, or reset those passwords. Adding an admin leaves the earlier ones in place until they're disabled.
