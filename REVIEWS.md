# Reviews

## 2027-01-09, at 836efd0

**No bug found.**

### What was tried
All of it ran against the built server on Postgres.

- README.md's example, and 600 random events of 70 steps each, beside a model written for this review.
  They mixed moves, orders, swaps, voids, extras, discounts, deposits, rates and weights. After each
  step one host's bill was compared to the cent, and every bill agreed.
- Odd names, amounts, ids and page cursors, and times at the edges: the years 0 and 9999, leap
  seconds, offsets and fractions of a millisecond.
- Cutoffs and starts that really passed between two moves, and 300 races of a move and a signing at
  the cutoff. Statements that were read during writes, and 6,000 mixed requests through two copies.
- A stranger on each route that reads an event, and one family's ids under another's event.
- 1,600 writes with an `Idempotency-Key`, while the server was killed and its database connections
  were cut. Each was recorded once.
- An event that the last release stored, moved while that release was still running.
- One event with 200 items, 1,000 versions, 3,000 swaps and 1,990 extras for bottles, among 10,000
  other events. Its statement took 12 ms.

### For the owner to decide
Each of these was seen, and looks deliberate, but could hurt someone. The amounts are for the
ticket's event: a minimum spend of 2,500.00, service of 20, tax of 10 and Beef at 60.00.

1. **A mistyped move fixes the guarantee for good, and nothing shows it.** Ann signs for 100 Beef,
   long before a cutoff in 2099. Staff move the cutoff to 2026 by mistake, and at once move it back.
   The event and the statement read exactly as before, with the stage `planning`. But Ann's order for
   30 gets 409 `guaranteed`, so the total stays at 7,920.00 and not 3,146.00. Staff can only offer a
   discount. This is the open question in NOTES.md, and the ticket gives a wrong month as a reason
   to move. Should staff be able to release such a guarantee, and should the event show it?
2. **A dish that nobody ordered can be billed at any price, with no approval,** if it was on the menu
   at the last signing. Ann signs for 30 Beef, and staff record 30 of a dish at 500.00: the total is
   19,800.00. A dish that was refused with `unsigned_price` is also accepted once Ann signs again,
   even if she only adds one Beef. Should the limit on late dishes cover every dish not ordered?
3. **Cheaper plates wipe out the guarantee's value.** With 30 Beef guaranteed, staff record 30 of a
   free dish, such as a child's plate. The meals come to 0.00 and not 1,800.00, so only the minimum
   spend protects the hall. Should a guaranteed meal cost at least what was ordered?
4. **A postponed event keeps the first evening's servings.** With 27 Beef on record, staff move the
   event into the future and get 204. Its stage is `planning`, but any order gets 409 `order_closed`.
   If nobody voids the 27, and 30 are served on the new date, 57 meals are billed, at 4,514.40.
   Should such a move be refused until the servings are voided?
5. **`/healthz` says 200 while the database can't be reached.** It did so through 15 s in which every
   other request got 503. README.md says that it tells whether the server is ready. Should it look
   at the database?
6. **`POST /accounts/:id/token` ignores `Idempotency-Key`,** though README.md gives no exception. The
   same key twice makes two tokens, and the first then gets 401. So a retry that arrives late ends
   the token that was just handed out.
