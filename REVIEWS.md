# Reviews

The owner has answered questions 1 to 11 below. The behavior in 1, 3, 4, 5 and 11 has been changed,
and the rest stands. NOTES.md and README.md have today's rules.

## 2027-01-09, at 836efd0

**No bug found.**

### What was tried
All of it ran against the built server on Postgres.

- README.md's example, and 600 random events of 70 steps each, beside a model written for this review.
  They mixed moves, orders, swaps, voids, extras, discounts, deposits, rates and weights. After each
  step one host's bill was compared to the cent, and every bill agreed.
- Odd names, amounts, ids and page cursors, and times at the edges: the years 0 and 9999, leap
  seconds, offsets and fractions of a millisecond.
- Cutoffs and starts that really passed between two moves, and 300 races of a move and a signing at
  the cutoff. Statements that were read during writes, and 6,000 mixed requests through two copies.
- A stranger on each route that reads an event, and one family's ids under another's event.
- 1,600 writes with an `Idempotency-Key`, while the server was killed and its database connections
  were cut. Each was recorded once.
- An event that the last release stored, moved while that release was still running.
- One event with 200 items, 1,000 versions, 3,000 swaps and 1,990 extras for bottles, among 10,000
  other events. Its statement took 12 ms.

### For the owner to decide
Each of these was seen, and looks deliberate, but could hurt someone. The amounts are for the
ticket's event: a minimum spend of 2,500.00, service of 20, tax of 10 and Beef at 60.00.

1. **A mistyped move fixes the guarantee for good, and nothing shows it.** Ann signs for 100 Beef,
   long before a cutoff in 2099. Staff move the cutoff to 2026 by mistake, and at once move it back.
   The event and the statement read exactly as before, with the stage `planning`. But Ann's order for
   30 gets 409 `guaranteed`, so the total stays at 7,920.00 and not 3,146.00. Staff can only offer a
   discount. This is the open question in NOTES.md, and the ticket gives a wrong month as a reason
   to move. Should staff be able to release such a guarantee, and should the event show it?
2. **A dish that nobody ordered can be billed at any price, with no approval,** if it was on the menu
   at the last signing. Ann signs for 30 Beef, and staff record 30 of a dish at 500.00: the total is
   19,800.00. A dish that was refused with `unsigned_price` is also accepted once Ann signs again,
   even if she only adds one Beef. Should the limit on late dishes cover every dish not ordered?
3. **Cheaper plates wipe out the guarantee's value.** With 30 Beef guaranteed, staff record 30 of a
   free dish, such as a child's plate. The meals come to 0.00 and not 1,800.00, so only the minimum
   spend protects the hall. Should a guaranteed meal cost at least what was ordered?
4. **A postponed event keeps the first evening's servings.** With 27 Beef on record, staff move the
   event into the future and get 204. Its stage is `planning`, but any order gets 409 `order_closed`.
   If nobody voids the 27, and 30 are served on the new date, 57 meals are billed, at 4,514.40.
   Should such a move be refused until the servings are voided?
5. **`/healthz` says 200 while the database can't be reached.** It did so through 15 s in which every
   other request got 503. README.md says that it tells whether the server is ready. Should it look
   at the database?
6. **`POST /accounts/:id/token` ignores `Idempotency-Key`,** though README.md gives no exception. The
   same key twice makes two tokens, and the first then gets 401. So a retry that arrives late ends
   the token that was just handed out.

## 2027-01-09, at 0e69ec3

**No bug found.** This review looked where the one above didn't, and its six questions still stand.

### What was tried
All of it ran against the built server on Postgres.

- 200 random events that the first release (721fbe5) stored, half of them settled, upgraded by three
  copies that started at once. All 800 bills and statements kept every amount. They did so again
  after a dump and a restore, with the database set to another time zone, date style and isolation.
  The unsettled events could still be moved, lose hosts, and have their old records voided.
- 200 rounds of races: dropping a host against their deposit and a new token, removing a dish against
  signing for it, approving against declining and voiding, swaps against a void, bottles from three
  staff, and settling against six other writes. Also two staff who replace each other's token.
- An `Idempotency-Key` on 30 requests at once, with another body, event, caller or token, and again
  after a void, a later move and the settlement.
- Misspelled and repeated fields, bad UTF-8, bodies that are cut short or stall, other methods, and
  paths and queries that name another host's bill.
- 150 random evenings of swaps, bottles and voids. Each could be voided back to nothing.
- 20,000 other events with rows in each of an event's tables. No request that was timed took over
  0.1 s. While one event was locked for 12 s, it could still be read, and other staff could write to
  other events.

### For the owner to decide
Each of these was seen, and follows a rule in NOTES.md, but could hurt someone. The amounts are for
the ticket's event, whose total is 3,146.00.

7. **An event can be settled with no serving on record, and that's final.** Staff settle an event
   that has started, perhaps the wrong one, and get 204. Its 45 Beef then get 409 `settled`, so the
   bill stays at 3,146.00 and not 3,564.00. Should settling with no servings need a confirmation?
8. **After the cutoff, a typing mistake in an order can't be taken back.** Ann signs for 310 Beef in
   place of 31, and her correction a moment later gets 409 `guaranteed`: the total is 24,552.00.
   A wrong price sticks too, though NOTES.md says to add another item. With 30 Beef signed for at
   600.00 and 27 served as a new item at 60.00, the 3 absent guests cost 600.00 each, for 4,514.40.
   As in question 1, only a discount helps. Should staff be able to release a guarantee?
9. **A host can be charged for what they never agreed to share.** Staff change the weights after the
   signing, and Bo's share goes from 1,573.00 to 3,146.00 with no signature. And with an
   `extras_weight` of 0, Ann approves a band at 900.00: her share stays the same, Bo's rises by
   1,188.00, and he gets 403 if he declines it. Should a host who pays have a say in either?
10. **With no signed order, service can be raised after the meal.** With 30 Beef served, staff change
    it from 20 to 50, and the total goes to 3,740.00. Ann can't sign by then (409 `order_closed`).
    Should the rate be held from the first serving?
11. **A bill can list a discount that takes nothing off.** Staff give 500.00 off the `top_up`, and the
    total falls to 2,596.00. Then 42 Beef are served, which meets the minimum. The statement still
    lists 500.00, but its `discount` is 0.00. Should each discount show what it really took off?
