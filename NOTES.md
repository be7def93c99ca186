# Notes

## Rules that must always hold
1. We pay for the meals we guaranteed or the meals served, whichever is more, and a guest who swaps
   a dish is still one meal.
2. Before any discount, our meals never come to less than the dishes that we last signed for, unless
   we were settled before there were shortfalls. A cheaper plate may lower meals that are above that
   value, as far as that value and no further.
3. From the very moment of the cutoff, no dish's count on our order goes down, and from that of the
   start, no bottle's does. Postponing doesn't release them, nor does voiding every serving, and
   staff can't. They put a mistaken count or price right with a discount.
4. We're never charged for an extra, or for a bottle beyond our order, unless one of our authorized
   hosts approved it.
5. A dish that was added after we last signed is never billed as a meal if it costs more than the
   dearest dish of which we ordered at least one, or more than 0.00 if we ordered none. Serving it
   gets 409 `unsigned_price`, and the difference can be asked for as an extra.
6. Before discounts, service and tax, the total is what we spent or the minimum spend, whichever is
   more.
7. We're never billed service at a higher rate than the one on the order that we last signed.
8. Our shares of the discount, the service, the tax and the total each add up to the event's, to the
   cent, and what the listed discounts took off adds up to its discount. Nobody's share is below 0,
   and my deposits come off my bill alone.
9. Moving our event changes no amount on anybody's bill, and a move that's refused changes neither
   date. A move never puts a future date into the past unless staff allow it, nor leaves the start
   in the future while a serving is on record.
10. A settled bill never changes. It's worked out from the frozen records on each read, so a release
    that changes how bills are worked out has to keep the old way for settled events.
11. A host who has a deposit that stands is never dropped.
12. No other family sees or changes our event, and no other host sees my deposits, or can tell from
    any reply that I've paid one.
13. Once a token has been replaced, nothing more is changed with it. A write that's on its way either
    finishes first or gets 401, though a read that has already begun may still be answered.

## Other rules

### Events and hosts
- An event may be booked with dates in the past. Its cutoff can't be after its start, and both have
  to be in the years 0 to 9999, in UTC. A move's dates are checked in the same way.
- An event can't be canceled, and its minimum spend is fixed when it's booked.
- A move keeps all of the event's records, and needs no new signature. A host who tries one gets 403,
  and any other customer 404. Its 400s come first, and then the 409s `settled`, `past_date` and
  `servings_recorded`. The present counts as the past, and a date that has already passed needs no
  `allow_past`.
- An event needs a host who pays for each part. Staff can't be hosts.
- New weights apply to the whole event, and need no signature. An authorized host may approve an
  extra even if they pay no share of it.
- A host can't be dropped once they've signed an order or decided on an extra, even one that's since
  been voided, but can be given weights of 0. A host who's dropped is a stranger to the event, and
  their voided deposits stay void if they're added again.

### Orders
- One authorized host's signature is enough. A new order has to name the version that it replaces,
  and an item that it leaves out counts as 0.
- An order with several faults gets the first of these: 400 `bad_item`, and then the 409s
  `order_closed` (a serving is on record), `stale_order`, `too_many`, `guaranteed` (too few of a
  dish) and `bottles_held` (too few of a bottle).
- With no signed order, the guarantee is 0, every bottle is an extra, and no dish counts as added
  after the signing.
- If the cutoff is moved into the past, the latest order is the guarantee, whenever it was signed.
  If it's moved into the future, the stage is `planning` until then, and meals that are added after
  the move may be taken off again.
- The statement's `meal_counts.guaranteed` is all of the latest order's meals from the cutoff. Before
  it, it's those that an earlier move holds, or 0.
- A menu item's price never changes, so to correct one, staff add another item. Even a line of 0 or
  a voided serving keeps an item from being removed.

### The evening
- Servings and the settlement are refused until the event starts. The settlement needs no serving.
  Extras, discounts and deposits may be recorded at any time before it.
- A swap names a dish whose plates are already on record. If the first dish never reached the table,
  staff just record the one that did.
- Meals beyond the guarantee need no approval, and nor does a dish that wasn't ordered, or a
  discount.
- The first decision on an extra stands, even if that host later loses their authority. Staff can
  still void the extra. Voiding the extra for bottles beyond the order gives them away.
- A serving can't be voided while a later swap, or later bottles beyond the order, depend on it.
  A swap can stand on plates that are recorded after it, but not on those from a later swap.
- Voided records aren't shown.

### Bills
- Statements and bills can be read at any stage, and pending extras are in none of their amounts.
- Bottles beyond the order are shared as the extras are, even if one host pays for the other wine.
- A discount doesn't lower what counts toward the minimum spend. What it can't take off its own part
  never moves to another.
- Service and tax are each rounded once, for the whole event. Replies show a rate with three decimal
  places.
- Odd cents go to the hosts whose shares were rounded down most, and then to the oldest account.
  Each part is rounded by itself, and so are its discount, the service and the tax. So three equal
  shares of a minimum spend of 3,000.00 can be 1,000.01, 1,000.00 and 999.99.
- A balance below 0 is a refund that the hall owes. Paying balances and refunds isn't recorded.
- A bill lists deposits in the order that they were recorded.

### Accounts, ids and limits
- Staff are trusted. Any of them can add staff, make a token for a host, or add an authorized host,
  and so approve an extra. Replacing a person's token doesn't end any others that they made, so
  staff look for those accounts in `GET /accounts`. Any `?role=` but `staff` or `customer` gets 400,
  even an empty one.
- A deposit's id is a random number of 15 digits. Other ids count up across all events, so their gaps
  show how many records other families have, though nothing that's in them.
- An event has at most 50 hosts, 200 menu items, 1,000 versions of its order, 5,000 servings, 2,000
  extras, 100 discounts and 1,000 deposits, not counting any that are voided. A price is at most
  100,000, a quantity or a weight 10,000, and a name 100 characters. A deposit, a discount or a
  minimum spend is at most 100,000,000, and only the last may be 0. A rate is from 0 to 50.

### Records from earlier releases
- Events and orders from before there were rates have rates of 0, so such an order is billed no
  service until a host signs again.
- A dish that was stored before the limit on late dishes never counts as added after the signing.
- Deposits from the first release have serial numbers as ids, whose gaps can show that another host
  has paid.
