# Banquet guarantees and extras

This is an HTTP service for a banquet hall. It works out what a family owes for a celebration, and
gives a bill to each of the relatives who pay for it. It keeps its data in Postgres.

## How an event goes

1. **Staff book the event** and price its menu. The relatives who pay are its *hosts*, and at least
   one of them is *authorized* to sign and approve for the family. The booking has a start, a
   *minimum spend* and a *cutoff*, which is the deadline for lowering the number of meals.
2. **An authorized host signs an order** for dishes and bottles, and may keep changing it. From the
   cutoff, its meals are a *guarantee*: more may be added, but none taken off, and the family pays
   for them even if fewer guests come. From the start, no bottle may be taken off either.
3. **Staff record the evening.** A *serving* is some plates or bottles, and a *swap* is a serving
   that replaces a dish which a guest already had. Anything else that's asked for is an *extra*,
   and so is any bottle beyond the order. An authorized host approves or declines each extra.
4. **Staff settle the event,** which makes its bills final. The *statement* shows the whole event's
   cost, and each host's *bill* shows their share, less the deposits that they've paid.

The cost has four *parts*:

- The **meals** are billed for the number ordered or the number served, whichever is more. A guest
  who swaps is one meal, at the price of the dish that they ended up with. If cheaper plates bring
  the meals below what the ordered dishes cost, the difference is added back as a *shortfall*.
- The **bottles** are those that were both ordered and opened.
- The **extras** are those that were approved.
- The **top-up** is whatever it takes to bring the other three up to the minimum spend.

Staff may give a discount on any one part. A service charge and tax are then added. Each host has a
*weight* for the meals, the bottles and the extras, and pays in proportion to it. The top-up is
shared as the meals are. [NOTES.md](NOTES.md) has the rules that must always hold, and the
details that this page leaves out.

## Running it

You need Postgres 14 or later, and an empty database, where the server creates its own tables. Put
that database's address in the second line. The server listens on `HOST` and `PORT`, which are
127.0.0.1 and 8080 by default.

```sh
stet release                                  # builds out/main
export DATABASE_URL=postgres://user:password@localhost/banquets
export ADMIN_TOKEN=$(openssl rand -hex 16)    # signs in the first member of staff
out/main &
until curl -sf 127.0.0.1:8080/healthz; do sleep 1; done
```

In the same shell, this books and settles a dinner that has already taken place. It needs curl 7.82
or later, and its ids are those that an empty database hands out.

```sh
as() { token=$1 path=$2; shift 2; curl -s "127.0.0.1:8080$path" -H "Authorization: Bearer $token" "$@"; echo; }

as $ADMIN_TOKEN /accounts --json '{"name": "Ann", "role": "customer"}'
as $ADMIN_TOKEN /accounts --json '{"name": "Bo", "role": "customer"}'
ANN=$(as $ADMIN_TOKEN /accounts/2/token -X POST | cut -d'"' -f4)

# Ann and Bo share the meals and extras, and Ann pays for the wine.
as $ADMIN_TOKEN /events --json '{"name": "Golden anniversary", "minimum_spend": 2500,
  "cutoff_at": "2026-06-06T17:00:00-04:00", "starts_at": "2026-06-13T18:00:00-04:00", "hosts": [
  {"account_id": 2, "is_authorized": true, "meals_weight": 1, "bottles_weight": 1, "extras_weight": 1},
  {"account_id": 3, "is_authorized": false, "meals_weight": 1, "bottles_weight": 0, "extras_weight": 1}]}'
as $ADMIN_TOKEN /events/1/menu --json '{"kind": "meal", "name": "Beef", "price": 60}'
as $ADMIN_TOKEN /events/1/menu --json '{"kind": "meal", "name": "Fish", "price": 50}'
as $ADMIN_TOKEN /events/1/menu --json '{"kind": "bottle", "name": "Rioja", "price": 35.50}'
as $ANN /events/1/orders --json '{"replaces_version": 0,
  "lines": [{"item_id": 1, "quantity": 30}, {"item_id": 3, "quantity": 6}]}'
as $ADMIN_TOKEN /events/1/deposits --json '{"account_id": 2, "amount": 500}'

# 27 guests come, and 2 of them swap for fish. 8 bottles are opened, and someone asks for a cake.
as $ADMIN_TOKEN /events/1/servings --json '{"item_id": 1, "quantity": 27}'
as $ADMIN_TOKEN /events/1/servings --json '{"item_id": 2, "quantity": 2, "replaces_item_id": 1}'
as $ADMIN_TOKEN /events/1/servings --json '{"item_id": 3, "quantity": 8}'
as $ADMIN_TOKEN /events/1/extras --json '{"name": "Cake", "price": 120}'
as $ANN /events/1/extras/2/approve -X POST

# Ann's share of 2500.00 is 1356.50, so she owes 856.50. Two bottles await approval.
as $ANN /events/1/bills/2

as $ANN /events/1/extras/1/approve -X POST
as $ADMIN_TOKEN /events/1/settle -X POST
as $ANN /events/1/statement
```

The last reply is the final statement. Its meals are 1,800.00, of which 20.00 is the shortfall from
the two swaps. Its bottles are 213.00 and its extras 191.00, so a top-up of 296.00 brings the total
to the minimum spend of 2,500.00.

## Routes

A path that starts with `…` is under `/events/:event`. Anyone who isn't staff or one of that event's
hosts is refused there.

| Route | Who | What it does |
|-|-|-|
| `POST /accounts` | Staff | Adds an account, whose `role` is `customer` or `staff` |
| `GET /accounts` | Staff | Lists each account's `id`, `name` and `role`, oldest first. `?role=staff` or `?role=customer` lists just those |
| `POST /accounts/:id/token` | Staff | Makes a bearer token, and ends the account's last one. Account 1 only has `ADMIN_TOKEN` |
| `POST /events` | Staff | Books an event, whose `service_percent` and `tax_percent` are 0 by default |
| `GET /events`, `GET …` | Staff, hosts | Lists the caller's events, or shows one with its hosts |
| `PUT …/hosts` | Staff | Replaces the `hosts`, with their weights and authority |
| `PUT …/dates` | Staff | Moves the event, and needs both `starts_at` and `cutoff_at`. What couldn't be taken off the order still can't. To take a future date into the past, it also needs `"allow_past": true`. Any servings have to be voided before it can start in the future |
| `PUT …/rates` | Staff | Changes the `service_percent` and the `tax_percent`, and needs both |
| `POST …/menu`, `DELETE …/menu/:id` | Staff | Adds a dish or a bottle, or removes one that no order or serving has ever named |
| `POST …/orders` | Authorized hosts | Signs a new version of the whole order |
| `GET …/orders/latest`, `GET …/orders/:version` | Staff, hosts | Shows a version, who signed it, and its `service_percent` |
| `POST …/servings`, `DELETE …/servings/:id` | Staff | Records or voids meals, a swap or bottles. A dish that was added after the signing can't cost more than the dearest that was ordered |
| `POST …/extras`, `DELETE …/extras/:id` | Staff | Records or voids an extra, whose `quantity` is 1 by default |
| `POST …/extras/:id/approve`, `POST …/extras/:id/decline` | Authorized hosts | Decides on an extra |
| `POST …/deposits`, `DELETE …/deposits/:id` | Staff | Records or voids a deposit |
| `POST …/discounts`, `DELETE …/discounts/:id` | Staff | Records or voids a discount, which has a `name`, an `amount` and the `part` that it comes off: `meals`, `bottles`, `extras` or `top_up` |
| `GET …/menu`, `GET …/servings`, `GET …/extras` | Staff, hosts | Lists them |
| `GET …/statement` | Staff, hosts | Compares the evening with the order, and shows every share |
| `GET …/bills/:account_id` | Staff, that host | Shows one host's bill |
| `POST …/settle` | Staff | Makes the bills final |
| `GET /healthz` | Anyone | Says whether the server is ready. It's 503 while the database can't be reached, or takes over 2 s to answer |

The event's charges and each share have `meals`, `bottles`, `extras`, `top_up`, `discount`, `service`,
`tax` and `total`. The statement and each bill also show the rates that were billed, and list the
`discounts` that stand, each with its `amount` and what it has really `taken_off`. The statement's
`guarantee_shortfall` is the part of `meals` that's on no line.

Money has at most two decimal places, a rate at most three, and times are RFC 3339. Accounts, events,
servings and extras come in pages: pass a reply's `next` as `?after=`. A refusal is
`{"error": "why"}`, usually with a `code`. Send an `Idempotency-Key` header with a write, and a retry
within a day won't record it twice. Making a token is the exception: each retry makes a new one.

## Upgrading

Several copies of the server can share one database. While one of them is an old build, take care:

- A build from before there were rates and discounts leaves them off its bills, so stop any such
  copy before staff enter one.
- One from before events could be moved answers 500, and not 409, to an order that's below what was
  held at a move.
- One from before there were shortfalls leaves them off too, and an event that it settles is never
  billed one.

## What's proved and what's tested

`stet prove` checks the proofs, which cover every input, and `stet test --scripts` runs the tests.

A proof knows which functions are called and with what, but not what a SQL statement reads or
writes. So each proof below is about the values that some function is given and hands on. The code
that reads those from the database, and that saves or sends the answer, is only tested. No proof
rules out a panic.

The rules about saving an order, recording a serving, moving an event and refusing a settled one are
proved of the functions that do those jobs today. It isn't proved that there's no way around those
functions. The tests try today's routes, and the database makes the checks that are listed below.

### Proved

- **Every statement adds up.** The meals billed are the greater of the number ordered and the number
  served. Each line's amount is its price times its count. The meals, the bottles and the extras are
  each the sum of their lines, plus any shortfall for the meals. The top-up is what those three lack
  of the minimum spend. The extras that are charged are exactly those marked approved. The total is
  the four parts, less the discount, plus service and tax.
- **The guarantee keeps its value.** Before discounts, the meals come to at least the latest order's
  dishes at their prices, and to exactly that if there's a shortfall. The exception is an event
  that an earlier build settled, which has no shortfall. Telling those apart, by a mark that the
  settlement now leaves, is only tested.
- **A discount stays in its part.** Each part loses what its own discounts come to, or all that it
  costs if that's less.
- **Each discount shows what it took off,** which is all that it can of what those before it have
  left of its part. Together they come to the event's discount. That they're read oldest first is
  only tested.
- **Service and tax are at the rates shown,** to the nearest cent, with half a cent going up. Service
  is on the meals, bottles and extras after their discounts. Tax is on all four parts after theirs,
  plus the service. With rates of 0 and no discounts, the event and each host pay just their parts.
- **Service is never above the rate that was last signed.** It's at the lower of the event's rate and
  the latest order's, or the event's if there's no order, and tax is at the event's. A new order
  takes the event's rate.
- **Meals are billed at the right price.** Each plate counts toward its own dish, at the menu's
  price, and a guest who swaps is one meal. A dish is billed for at least its plates, and never for
  more than were ordered or served. Absent guests get the cheapest dishes that were left. This
  assumes that menu ids are distinct, as a primary key ensures. That a new swap is of one dish for
  another, and replaces no more plates than were served, is only tested.
- **The shares add up exactly,** to the total, each part, the discount, the service and the tax. Each
  host gets one, and each part of it is less than a cent from what their weight calls for. What comes
  off each part, their service and their tax are each less than a cent from what their own amounts
  call for. Who gets an odd cent is only tested.
- **Nobody's share is below 0,** since no host's discount on a part is more than their share of it.
  That no part, service or tax is itself below 0 is checked on every call.
- **A bill** has the host's share, the event's total, and the statement's rates and discounts. It
  lists all of their deposits and nobody else's, and its balance is the share less those. The other
  hosts' deposits make no difference to it.
- **The guarantee never goes down.** A new order is the version after the latest. From the cutoff, by
  the server's clock, it has no fewer of any dish than that one.
- **The bottles are held.** From the event's start, it has no fewer of any bottle either.
- **A move releases neither.** If the cutoff has passed when the event is moved, the latest order
  becomes the *floor* for dishes, and if the start has passed, for bottles. Otherwise the floor stays
  as it was. No new order has fewer of any item than its floor, whatever the dates are.
- **A date only moves into the past if staff allow it.** Without `allow_past`, a cutoff or a start
  that's still to come, by the server's clock, is still to come after the move.
- **A postponed event has no servings.** A move only sets a start in the future after it has looked
  for the event's servings and found none. Finding them is only tested.
- **A move changes no amount.** The same records give the same charges and shares, whatever the dates,
  the floors and the stage are. That a move writes nothing else, and that one which is refused
  writes nothing, are only tested.
- **A late dish is no dearer than the order's.** A dish that's marked as added after the latest order
  is only recorded if it's free, or if that order has at least one of a dish that costs as much.
  The database does the marking, which is only tested.
- **Each bottle is counted once,** under the order or as an extra, and never both. Newly opened bottles
  beyond the order become one extra at the menu's price, and the order can't change while a serving
  is on record. Every void is checked, and is refused if it would leave a bottle miscounted or its
  dish below 0 plates. Counting the bottles that are already on record is only tested, and so is that
  a void also voids its extra.
- **A settled event is refused** by the functions that change its rates and its dates, and by the one
  that lets a route write its other records. For the dates and those records, the event is locked
  first, so it can't be settled in between.
- **A host is refused another's deposits** by the function that reads them for a bill. Working out who
  the caller is, and whether they're staff, is only tested.

### Checked by the database, on every write

- Once an event is settled, its row can't be updated, and none of its hosts, menu items, orders,
  servings, extras, discounts or deposits can be added, changed or removed. It can't be settled while
  an extra is pending.
- An order names a signer who is then an authorized host, has the service rate that its event then
  has, and follows the last version. If it's dated at or after the cutoff, it has no fewer of any
  dish, and at or after the start, of any bottle. It and its lines are never updated or removed.
- A cutoff or a start that has passed, by the database's clock, can only be changed if the latest
  order becomes its floor. A floor never goes back to an earlier version, and no order is below one.
- When a serving is recorded, its dish isn't both late and dearer than any on the latest order.
- An extra is decided once, in the name of a host who is then authorized, and keeps its price and
  quantity.
- A menu item never changes. A serving, a discount or a deposit can only be voided, a void is never
  undone, and no serving, extra, discount or deposit is removed.
- A deposit that isn't voided belongs to one of its event's hosts, so that host can't be dropped.
- The admin's account has no stored token.

### Only tested

The tests run the real server on Postgres. They check these things, which no proof covers:

- The SQL that reads and saves the records, the JSON that's sent, and that valid requests are
  accepted. src/main.tests plays generated evenings and moves beside a plain model, and compares the
  bills, the dates, the meals that are shown as guaranteed, and which orders and moves are refused.
- Who may call each route, and that families are kept apart (src/access.tests). That includes that
  the host who's named on an order or an approval is the one who sent it.
- That a host whose deposits are all voided can be dropped, and then can't see the event
  (src/hosts.tests), and that the list of accounts shows nothing of tokens (src/accounts.tests).
- That no route which writes accepts a token that's replaced while the request is on its way
  (src/accounts.tests).
- That nothing which another host is sent, refusals included, depends on a host's deposit.
  src/deposits.tests plays a scene with and without one, and tries every route. It doesn't compare
  how long replies take.
- That a new release doesn't change a settled bill. Bills are worked out on each read, so
  src/database.tests pins one that the first release stored, and one from just before shortfalls.
- That `/healthz` fails while the database is stopped, silent or dropping connections, and passes
  once it's back (src/health.tests).
- Requests that race or are retried. `test/largest_event.py` fills an event to every quota through
  two copies of the server, and checks that each host's discount, service and tax are exact.
