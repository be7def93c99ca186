# Notes

## Rules that must always hold
1. We pay for the meals we guaranteed or the meals served, whichever is more, and a guest who swaps
   a dish is still one meal.
2. Once the cutoff has passed, the guarantee never goes down. Postponing doesn't release it, and
   staff can't. They put a mistaken count or price right with a discount.
3. We're never charged for an extra, or for a bottle beyond our order, unless one of our authorized
   hosts approved it.
4. Before discounts, service and tax, the total is what we spent or the minimum spend, whichever is
   more.
5. Our shares of the discount, the service, the tax and the total each add up to the event's, to the
   cent. Nobody's share is below 0, and my deposits come off my bill alone.
6. A settled bill never changes. One from before service, tax and discounts keeps every amount.
7. No other family sees or changes our event, and no other host sees my deposits, or can tell from
   any reply that I've paid one.
8. Once a token has been replaced, nothing more is changed with it.
9. Once the event has started, no bottle's count on our order goes down.
10. A dish that was added after we last signed is never billed as a meal if it costs more than the
    dearest dish that we ordered.
11. A host who has a deposit that stands is never dropped.
12. We're never billed service at a higher rate than the one on the order that we last signed.
13. Moving our event changes no amount on anybody's bill.
14. A move that's refused changes neither date.
15. Before any discount, our meals never come to less than the dishes that we last signed for, unless
    we were settled before this rule.
16. A move never puts a future date into the past unless staff allow it, nor a start into the future
    while a serving is on record.
17. What the listed discounts took off adds up to the event's discount, to the cent.

## Other rules
- The order in force at the cutoff is the guarantee, from that very moment. If the cutoff is moved
  into the past, it's the latest order, whenever that was signed. With no signed order, the guarantee
  is 0 and every bottle is an extra.
- After the cutoff, meals may be added, which raises the guarantee, but no dish's count may fall.
- From the very moment that the event starts, an order with fewer of any bottle than the last gets 409
  `bottles_held`, even if every serving has been voided. A line that's left out counts as 0. If it
  also lowers a dish it gets `guaranteed`, and while a serving is on record, `order_closed`.
- A swap is billed on the line of the dish that the guest ended up with, whether that's dearer or not.
- A guaranteed meal that nobody ate costs the price of a dish that was ordered and not served. If
  swaps leave a choice of those, the cheapest are billed first.
- What the lines of meals fall short of the latest order's dishes, at their prices, is the statement's
  `guarantee_shortfall`. It's part of `meals`, and so of the minimum spend, the shares, the discounts,
  the service and the tax. It's 0.00 on an event that was settled by a build which billed none.
- A cheaper plate may lower meals that are above the order's value, as far as that value and no
  further.
- The order says how many bottles may be opened, and only those that are opened are charged. Any
  beyond it are an extra, and are shared as the extras are, even if one host pays for the other wine.
- Meals, bottles and approved extras count toward the minimum spend, and the top-up is shared as
  the meals are. Service and tax don't count toward it, and a discount doesn't lower what does.
- An event's `service_percent` and `tax_percent` are 0 unless they're given at booking. Staff may
  change them until the settlement, and have to give both. Replies show three decimal places.
- A host needn't name the service rate when they sign. The order takes the event's rate at that
  moment, and the reply shows it.
- Each version of the order keeps the service rate that the event had when it was signed. Service is
  billed at the lower of the event's rate and the latest order's, or at the event's if there's no
  order. So a raise counts once a host signs again, which they can't while a serving is on record.
  Tax is always at the event's rate. Events and orders from before there were rates have rates of 0.
- A discount comes off one part: `meals`, `bottles`, `extras` or `top_up`. It needs no approval. A
  part's discounts together take off no more than that part comes to when it's read, and the rest
  never moves to another part. Those that stand are listed oldest first, with their recorded `amount`
  and what they've `taken_off` the whole event. A part's are used oldest first, until it runs out.
- Service is on the meals, bottles and approved extras, after their discounts. Tax is on all four
  parts after their discounts, plus the service. Each is rounded once for the whole event, to the
  nearest cent, and half a cent goes up. The total is the four parts, less the discount, plus both.
- What comes off a part is shared in proportion to the hosts' shares of that part, in cents. Service
  and tax are each shared in proportion to the hosts' own amounts that bear it.
- One authorized host's signature is enough. A new order has to name the version that it replaces.
- An event may be booked with dates in the past. Its cutoff can't be after its start, and both have
  to be in the years 0 to 9999, in UTC.
- Staff may move an event until the settlement, and have to give both dates, which are checked as at
  booking. It keeps all of its records, and needs no new signature. A host who tries gets 403, and
  any other customer 404.
- A move that takes either date from the future to the present or the past gets 409 `past_date`,
  unless it gives `"allow_past": true`. A date that has already passed needs no such word.
- While any serving is on record, a move whose start is in the future gets 409 `servings_recorded`,
  even if the start was there already. A move's 400s come first, then `settled`, then `past_date`.
- The statement's `meal_counts.guaranteed` is all of the latest order's meals from the cutoff. Before
  it, it's those that an earlier move holds, or 0.
- If the cutoff has passed when an event is moved, no later order may have fewer of any dish than the
  one that was then the latest (409 `guaranteed`). If the start has passed, nor may it have fewer of
  any bottle (409 `bottles_held`). Otherwise the event goes by its new dates. So until the new
  cutoff its stage is `planning`, and meals that are added after the move may be taken off again.
- An event can't be canceled, and its minimum spend is fixed when it's booked.
- Servings and the settlement are refused until the event starts. The order can't change while any
  serving is on record. Extras, discounts and deposits may be recorded at any time before the
  settlement.
- A swap names a dish whose plates are already on record. If the first dish never reached the
  table, staff just record the one that did. Meals beyond the guarantee need no approval.
- A dish is late if it was put on the menu after the latest order was signed, until a host signs
  again. It may be served or swapped to only if it costs no more than the dearest dish of which that
  order has at least one, or 0.00 if it has none. Otherwise it gets 409 `unsigned_price`, and the
  difference can be asked for as an extra. Any other dish needs no approval, even if it wasn't
  ordered. No dish is late while there's no signed order, and nor is one stored before this rule.
- A menu item's price never changes. To correct one, staff add another item, or give a discount if
  the dish is already guaranteed.
- The first decision on an extra stands, even if that host later loses their authority. Staff can
  still void the extra. Voiding the extra for bottles beyond the order gives them away.
- A serving can't be voided while a later swap, or later bottles beyond the order, depend on it.
  A swap can stand on plates that are recorded after it, but not on those from a later swap. Voiding
  a serving also voids its extra. Voided records stay in the database, but aren't shown.
- A deposit's id is a random number of 15 digits, except that those from the first release keep
  their serial numbers, whose gaps can show that another host has paid. A bill lists deposits in the
  order that they were recorded.
- Other ids count up across all events, so their gaps show how many records other families have,
  though nothing that's in them.
- Statements and bills can be read at any stage, and pending extras are in none of their amounts.
  The settlement is refused while an extra is pending. Nothing can be changed after it.
- A settled bill isn't stored, but is worked out from the frozen records on each read. So a release
  that changes how bills are worked out has to keep the old way for settled events.
- A balance below 0 is a refund that the hall owes. Paying balances and refunds isn't recorded.
- Each part's odd cents go to the hosts whose shares were rounded down most, and then to the oldest
  account. So do those of each part's discount, the service and the tax.
  Hosts see each other's shares.
- Each part is rounded by itself, so three equal shares of a minimum spend of 3,000.00 can be
  1,000.01, 1,000.00 and 999.99.
- Staff are trusted. Any of them can add staff, make a token for a host, or add an authorized host,
  and so approve an extra. Replacing a person's token doesn't end any others that they made, so
  staff look for those accounts in `GET /accounts`. Any `?role=` but `staff` or `customer` gets 400,
  even an empty one.
- An event needs an authorized host, and a host who pays for each part. Staff can't be hosts.
- A write that's on its way when its token is replaced either finishes first or gets 401. A read
  that has already begun may still be answered.
- New weights apply to the whole event. A host can't be dropped once they've signed an order or
  decided on an extra, even one that's since been voided, but can be given weights of 0.
- Any other host can be dropped once all of their deposits are voided. They're then a stranger to the
  event. Those deposits stay in the database, and stay void if the host is added again.
- An event has at most 50 hosts, 200 menu items, 1,000 versions of its order, 5,000 servings, 2,000
  extras, 100 discounts and 1,000 deposits, not counting any that are voided. A price is at most
  100,000, a quantity or a weight 10,000, and a name 100 characters. A deposit, a discount or a
  minimum spend is at most 100,000,000, and only the last may be 0. A rate is from 0 to 50, with at
  most three decimal places.
