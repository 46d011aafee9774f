# Reviews

## 2027-01-06, of commit a1aaa22

**No bug found.**

### What was tried
All of the program's code was read, and these were sent to the built server:
- **Input:** weights at their limits, with exponents and with too many decimals. Repeated, unknown and null fields. Heats and customers such as `null`, `a%41` and `a&b=c`, and customers with control characters or emoji, each found again by a search. Blank filters and bad cursors.
- **Strangers:** each route for steel or for managing people with no token, a false one, and each wrong job. Tokens after a logout, a new password and being disabled. An old admin against a new one.
- **Rules that meet:** a label corrected and cleared between four shipments of one piece. A certificate withdrawn and a heat corrected after shipping.
- **Repeats and races:** one key sent 16 times at once, by another person, and with another body. 150 races of a cut, a shipment and a void, with a label's correction and a withdrawal among them. Just one of the three won each time, and the plate balanced.
- **Restarts:** four kills while busy, and then retries, which lost and doubled nothing. A store that's in use, cut short, damaged or missing its log is refused. One behind a link opens.
- **Size:** a plate of 300,000 pieces, 5,000 plates of one heat, 4,800 shipments, and a shipment of 5,000 pieces. No request that was timed took over 0.3 s.

### For the owner to decide
Each of these was seen. None breaks a written rule, and NOTES.md names most of them, but they could hurt a user. The worst come first.

1. **A withdrawn certificate stays in force on other plates.** Two plates of a heat have certificates with the same number and issuer, and an inspector withdraws one. The other plate still ships with it, and that plate's earlier shipments aren't `outdated`. Likewise, a certificate that was attached twice to one plate has to be withdrawn twice. Should a withdrawal name the other copies?
2. **Voiding a shipment to correct its package puts the customer's steel back in stock.** Ship a plate, withdraw its only certificate, and void the shipment. Shipping it again is 409 `no_certificate`. Until a new one comes, the customer is missing from `outdated=true`, and the plate reads as uncut and can be cut. Should a correction be told apart from a return? For now, attach the new certificate before voiding.
3. **A plate that's entered twice counts twice.** The same registration, sent twice with no idempotency key, made two plates of 10 kg, which shipped as 20 kg of certified steel. Should the clerk be warned?
4. **A recall's search can miss a piece without saying so.** Read the first page of a heat, cut its first plate, and follow `next` to the end. The new part is on no page. Is it enough to repeat the search once cutting has stopped, as NOTES.md says?
5. **An admin can sign as an inspector.** An admin reset an inspector's password, logged in as her and attached a certificate, which bears her name. Only the server's log shows the reset. Should the records show it?
6. **A misspelled filter is ignored.** `GET /shipments?Heat=zz` lists shipments of every heat with 200, so a recall could reach the wrong customers. A blank `heat` gets 400. Should an unknown name get that too?
7. **A plate that has had 200 certificates can be left unable to ship.** With all of them withdrawn, another is 409 `too_many_certificates`, and shipping is 409 `no_certificate`. The only cure is to void its shipments, its cuts and the plate. Should withdrawn ones count?
8. **Correcting many labels with idempotency keys can take a lot of memory.** Each reply has all of the plate's certificates, and is kept for retries. On a plate with 20 certificates of the largest size, 2,000 corrections left the server with 1.7 GB in memory and 2.4 GB on disk. Every retry still worked. Will certificates ever be near that size?

## 2027-01-06, a second review, of commit 2eb3f0c

**No bug found.** The code is the same as above, so this review looked where that one didn't.

### What was tried
- **Upgrades:** one store was carried from the first version (0658a9a), through the one with shipments (bdb0dac), to this one, with 8,620 random writes on the way. Every refusal, piece, balance, package and paged search matched a model written for this review, with heats such as `H`, `H1` and `H10`. Retries from before each upgrade got their first replies. Both older builds refuse the newer store, and leave it whole.
- **Accounts:** names that differ in case, accents, spaces or invisible characters, and odd passwords. Restarts with an `ADMIN_NAME` that's unset, or is a worker's or a disabled admin's, which promoted and enabled nobody. 40 wrong passwords, which were slowed and locked nobody out. The log had no password or token.
- **Retries:** after a logout, a new password, a reset, being disabled and enabled, and losing the job. One key on two pieces, and empty or very long keys. A cut of 5,000 pieces, whose retry is `already_done`, and whose id is then in its parent's `used_by_cut`.
- **Input:** invisible customers and reasons, broken UTF-8, half a surrogate pair, a filter sent twice, and piece ids that are empty or 1 MB long.
- **Storage:** a file that can't grow, and memory that's full, each gave 507 and lost nothing. Eight copies of a busy store all opened, with every plate that had been confirmed before the copy. The store was also deleted, replaced and written over while in use (see 12 and 13).
- **Size:** 32 cuts of 5,000 pieces at once, and then as many shipments and voids, each batch in under 2 s. With 150,000 shipments, each search took under 0.2 s, paging a whole heat 5 s, and a restart 1 s. A trace through 20,000 cuts took 0.14 s.

Setting the machine's clock back wasn't tried.

### For the owner to decide
These add to the eight above. Each was seen, and none breaks a written rule. The worst come first.

9. **Nothing shows that a customer's package has a wrong label.** Ship a part as "BP-1", and correct it to "BP-2". The package reads exactly as before, and isn't `outdated`, so only comparing it with each of its pieces finds whom to call. This is the open question in NOTES.md. Should the package keep its label, and show the correction beside it, as it does a withdrawal?
10. **A voided piece still shows certificates, and doesn't lead to its replacement.** Record a cut against the wrong plate (H1), ship a part, void both, and enter them again on the right plate (H2). The id in the customer's first package reads as `voided`, but with heat H1 and H1's certificate in force. Nothing links it to the new id. Should a new entry name the one that it replaces?
11. **A search that's slightly off finds nobody, with 200.** `heat=H1,H2` is read as one heat, so it finds no piece or shipment though both heats have some. A shipment to "Brill ", with a space at the end, is missing from `customer=Brill`. The ticket asked for the exact text. Should a customer or an order with a space at either end be refused? For now, search one heat at a time.
12. **`/healthz` says 200 while nothing can be saved.** With the `DATA` folder deleted or replaced under the server, every write got 503, and `/healthz` stayed 200. Should it report that, so that a monitor notices?
13. **README.md doesn't say to stop the server before restoring a backup.** Copying one over a running store makes writes fail with 503. But writes sent straight after the copy sometimes got 201, and the next start then refused the store as damaged, so they were lost. The storage library says that it takes up to 10 ms to notice, and that the program has to be stopped first (`stet doc wal.open`).
14. **Full memory stops withdrawals too.** With `STET_MEMORY=128M`, the store filled after 8,843 plates that each had a certificate of 100 results. Logins and searches still worked, but withdrawing a certificate was 507 `memory`, even after a restart. README.md doesn't say that all records are kept in memory. Should a withdrawal get through then?
