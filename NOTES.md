# Notes

## Open questions
- **Does a certificate belong to a plate or to a whole heat?** SPEC.md says "its plate's certificates", and two mills can use the same heat number. So it belongs to one plate, and has to be attached to each plate that it covers.
- **Can a plate be registered before its certificate is at hand?** SPEC.md has plates arrive with one, and has inspectors attach them. A clerk may enter the one that came with the plate, or leave it to an inspector. A plate that has none can still be cut.
- **Can a part be cut again?** SPEC.md says so only of remnants, so parts and scrap can't be.
- **Is tracing for inspectors alone?** An operator has to look up a piece to cut it, so everyone who is signed in may read, trace and search.
- **Should a plate that's entered twice be refused?** Plates of one heat often weigh the same, and SPEC.md gives them no serial number. So a second entry counts as more steel until an inspector voids it. To refuse it, clerks would have to enter a number that's unique to each plate.
- **Must a search include what's recorded while its pages are read?** It may miss those pieces, so repeat a recall's search once cutting has stopped. The alternative is to refuse the next page whenever the heat's pieces have changed.
- **Should withdrawn certificates count toward a plate's 200?** They do, to bound its reply. So a plate that has had 200 can never get another, even after its heat is corrected, and has to be voided and entered again.
- **Should an admin be able to act as someone else?** An admin sets and resets passwords, so could make entries in another person's name, and the records don't show resets or changes of jobs. Preventing it takes a way to reach people directly, such as mail.

## Rules that must always hold
1. A cut's parts, remnants and scrap weigh exactly what its parent did, so no steel appears or vanishes.
2. No piece is cut twice, even if two operators submit together. Only voiding a mistaken cut frees its parent.
3. Every piece shows the heat number and certificates of the plate that it came from, including those attached later.
4. A search by heat finds every piece of that heat, and no other.
5. No piece carries a certificate in force for another heat.
6. Nothing that was recorded is lost, and every entry says who made it and when. A mistake is corrected by an entry that says who, when and why.
7. Only clerks register plates, only operators record cuts, and only inspectors attach certificates later or correct entries.

## Other rules
- A heat number is 1 to 40 ASCII characters with no spaces. Case is ignored, and it's shown in upper case.
- A cut has at most 5,000 pieces. It needn't have one of each kind, and no piece may weigh nothing.
- A plate has at most 200 certificates, counting withdrawn ones, and a certificate has 1 to 100 results. It's stored as data, with no scan of the paper.
- A label, a reason and each text of a certificate take at most 200 bytes.
- Searches and lists include pieces that were cut or voided, and show that in `status`. A piece that's made while a client is paging, or whose plate is corrected to that heat meanwhile, may be missing if its plate was already passed.
- A plate's list refuses an `after` from another plate, and a search refuses one from a plate that never had its heat. Any other piece's id is taken as a place in the list, whichever reply it came from.
- A wrong weight or label is corrected by voiding the entry and making it again, which gives its pieces new ids. Voiding and withdrawing can't be undone.
- Nothing notices a plate or a certificate that's entered twice, unless one person sends both within a day, with the same idempotency key.
- An admin has no job until one is given, and may give themselves any.
- An admin can't disable themselves or a later admin, or reset those passwords. Adding an admin leaves the earlier ones in place until they're disabled.
- People are disabled and never removed, so their names stay on their entries.
