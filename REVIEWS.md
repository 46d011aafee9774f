# Reviews

## 2027-01-06, of commit a1aaa22

**No bug found.**

### What was tried
All of the program's code was read, and these were sent to the built server:
- **Input:** weights at their limits, with exponents and with too many decimals. Repeated, unknown and null fields. Heats and customers such as `null`, `a%41` and `a&b=c`, and customers with control characters or emoji, each found again by a search. Blank filters and bad cursors.
- **Strangers:** each route for steel or for managing people with no token, a false one, and each wrong job. Tokens after a logout, a new password and being disabled. An old admin against a new one.
- **Rules that meet:** a label corrected and cleared between four shipments of one piece. A certificate withdrawn and a heat corrected after shipping.
- **Repeats and races:** one key sent 16 times at once, by another person, and with another body. 150 races of a cut, a shipment and a void, with a label's correction and a withdrawal among them. Just one of the three won each time, and the plate balanced.
- **Restarts:** four kills while busy, and then retries, which lost and doubled nothing. A store that's in use, cut short, damaged or missing its log is refused. One behind a link opens.
- **Size:** a plate of 300,000 pieces, 5,000 plates of one heat, 4,800 shipments, and a shipment of 5,000 pieces. No request that was timed took over 0.3 s.

### For the owner to decide
Each of these was seen. None breaks a written rule, and NOTES.md names most of them, but they could hurt a user. The worst come first.

1. **A withdrawn certificate stays in force on other plates.** Two plates of a heat have certificates with the same number and issuer, and an inspector withdraws one. The other plate still ships with it, and that plate's earlier shipments aren't `outdated`. Likewise, a certificate that was attached twice to one plate has to be withdrawn twice. Should a withdrawal name the other copies?
2. **Voiding a shipment to correct its package puts the customer's steel back in stock.** Ship a plate, withdraw its only certificate, and void the shipment. Shipping it again is 409 `no_certificate`. Until a new one comes, the customer is missing from `outdated=true`, and the plate reads as uncut and can be cut. Should a correction be told apart from a return? For now, attach the new certificate before voiding.
3. **A plate that's entered twice counts twice.** The same registration, sent twice with no idempotency key, made two plates of 10 kg, which shipped as 20 kg of certified steel. Should the clerk be warned?
4. **A recall's search can miss a piece without saying so.** Read the first page of a heat, cut its first plate, and follow `next` to the end. The new part is on no page. Is it enough to repeat the search once cutting has stopped, as NOTES.md says?
5. **An admin can sign as an inspector.** An admin reset an inspector's password, logged in as her and attached a certificate, which bears her name. Only the server's log shows the reset. Should the records show it?
6. **A misspelled filter is ignored.** `GET /shipments?Heat=zz` lists shipments of every heat with 200, so a recall could reach the wrong customers. A blank `heat` gets 400. Should an unknown name get that too?
7. **A plate that has had 200 certificates can be left unable to ship.** With all of them withdrawn, another is 409 `too_many_certificates`, and shipping is 409 `no_certificate`. The only cure is to void its shipments, its cuts and the plate. Should withdrawn ones count?
8. **Correcting many labels with idempotency keys can take a lot of memory.** Each reply has all of the plate's certificates, and is kept for retries. On a plate with 20 certificates of the largest size, 2,000 corrections left the server with 1.7 GB in memory and 2.4 GB on disk. Every retry still worked. Will certificates ever be near that size?
