# Notes

## Open questions
- **Does a certificate belong to a plate or to a whole heat?** SPEC.md says "its plate's certificates", and two mills can use the same heat number. So it belongs to one plate, and has to be attached to each plate that it covers.
- **Can a plate be registered before its certificate is at hand?** SPEC.md has plates arrive with one, and has inspectors attach them. A clerk may enter the one that came with the plate, or leave it to an inspector. A plate that has none can still be cut.
- **Can a part be cut again?** SPEC.md says so only of remnants, so parts and scrap can't be.
- **Is tracing for inspectors alone?** An operator has to look up a piece to cut it, so everyone who is signed in may read, trace and search.

## Rules that must always hold
1. A cut's parts, remnants and scrap weigh exactly what its parent did, so no steel appears or vanishes.
2. No piece is cut twice, even if two operators submit together. Only voiding a mistaken cut frees its parent.
3. Every piece shows the heat number and certificates of the plate that it came from, including those attached later.
4. A search by heat finds every piece of that heat, and no other.
5. No piece carries a certificate in force for another heat.
6. Nothing that was recorded is lost. A mistake is corrected by an entry that says who, when and why.
7. Only clerks register plates, only operators record cuts, and only inspectors attach certificates later or correct entries.
