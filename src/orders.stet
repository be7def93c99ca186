// The hosts sign an order, and keep changing it. Each change is a new version, and the latest is
// the one that's billed.
import error
import format
import json { Json }
import sql { Row }
import server/db { Tx }
import server/http { Created }
import server/verbs { Verbs }
import ./access { AuthorizedHost, Scope, User, Viewer }
import ./common { check_room }
import ./guarantee { Revision, lowers_none, may_revise }
import ./menu { Item, Kind }
import ./units { Count, Percent, Price }

pub fn add_routes(edit router: http.Router<User>) {
  router.change("POST /events/:event/orders", sign)
  router.query("GET /events/:event/orders/latest", show_latest)
  router.query("GET /events/:event/orders/:version", show)
}

const max_versions = 1_000

pub data Line is Json, Row { item_id: Int, quantity: Count }

// Before the hosts have signed anything, the order is version 0, which has no lines.
// `service_percent` is the rate that the event had at the signing.
pub data Order { version: Int, service_percent: Percent, lines: List<Line> }

pub fn Order.quantity_of(self, item: Item) -> Count {
  claim if @lines.any(line => line.item_id == item.id) {
    @lines.any(line => line.item_id == item.id and line.quantity == result)
  } else {
    result == 0
  }

  @lines.first_where(line => line.item_id == item.id)?.quantity else 0
}

pub fn Order.guests(self, items: [Item]) -> Int {
  items.filter(item => item.kind == :meal).sum(dish => @quantity_of(dish))
}

// Returns the price of the dearest dish of which the order has at least one, or else 0.
pub fn Order.dearest_dish(self, items: [Item]) -> Price {
  claim every item in items {
    if item.kind == :meal and @quantity_of(item) > 0 { item.price <= result }
  }

  // Neither a bottle nor a line of 0 can raise it.
  claim result == 0 or any item in items {
    item.kind == :meal and @quantity_of(item) > 0 and item.price == result
  }

  dishes = items.filter(item => item.kind == :meal and @quantity_of(item) > 0)
  dishes.map(dish => dish.price).max() else 0
}

data Signature is Json, Row {
  version: Int,
  signed_by: Int,
  signed_at: Moment,
  service_percent: Percent,
}

fn read_signed(edit tx: Tx, scope: Scope, signature: Signature) -> Order {
  version = signature.version
  lines =
    tx.all<Line>("select * from {scope.order_lines()} where version = {version} order by item_id")
  Order { version, service_percent: signature.service_percent, lines }
}

const unsigned = Order { version: 0, service_percent: 0, lines: [] }

pub fn latest(edit tx: Tx, scope: Scope) -> Order {
  signature = tx.one<Signature>("select * from {scope.orders()} order by version desc limit 1")
    else return unsigned
  read_signed(edit tx, scope, signature)
}

pub fn read_version(edit tx: Tx, scope: Scope, version: Int) -> Order {
  if version == 0 { return unsigned }
  signature = tx.one<Signature>("select * from {scope.orders()} where version = {version}")
    else panic("an order is never removed")
  read_signed(edit tx, scope, signature)
}

// A host says which version they're replacing, so they can't undo a change that they haven't seen.
data NewOrder is Json { replaces_version: Int, lines: List<Line> }
data StoredLine is Row { version: Int, line: Line }

fn sign(host: AuthorizedHost, edit tx: Tx, new: NewOrder) -> Created<Signature> {
  items = menu.items(edit tx, host.scope)
  on_menu = items.count(item => new.lines.any(line => line.item_id == item.id))
  error.check(
    on_menu == new.lines.size,
    "each line has to be a different item on this event's menu",
    code: "bad_item",
  )

  // Bottles are compared with the order as they're opened, so it can't change after that.
  if has_begun_serving(edit tx, host.scope) {
    fail error.conflict("staff have begun to serve", code: "order_closed")
  }

  signed = latest(edit tx, host.scope)
  if new.replaces_version != signed.version {
    fail error.conflict("the latest order is version {signed.version}", code: "stale_order")
  }

  check_room(edit tx, host.scope.orders(), max_versions)
  wanted = Order {
    version: signed.version + 1,
    service_percent: host.scope.event.service_percent,
    lines: new.lines,
  }

  now = Clock.now()
  if not may_revise(revisions(items, :meal, signed, wanted), now, host.scope.event.cutoff_at) {
    fail error.conflict("after the cutoff, no dish's count can go down", code: "guaranteed")
  }

  dishes_floor = read_version(edit tx, host.scope, host.scope.event.dishes_floor_version)
  if not lowers_none(revisions(items, :meal, dishes_floor, wanted)) {
    fail error.conflict(
      "the event was moved after its cutoff, so no dish's count can go below version {dishes_floor.version}'s",
      code: "guaranteed",
    )
  }

  // Bottles may have been drunk that aren't on record yet, or whose record was voided.
  if not may_revise(revisions(items, :bottle, signed, wanted), now, host.scope.event.starts_at) {
    fail error.conflict(
      "once the event has started, no bottle's count can go down",
      code: "bottles_held",
    )
  }

  bottles_floor = read_version(edit tx, host.scope, host.scope.event.bottles_floor_version)
  if not lowers_none(revisions(items, :bottle, bottles_floor, wanted)) {
    fail error.conflict(
      "the event was moved after its start, so no bottle's count can go below version {bottles_floor.version}'s",
      code: "bottles_held",
    )
  }

  Created(save(edit tx, host, wanted, now))
}

fn revisions(items: [Item], kind: Kind, signed: Order, wanted: Order) -> List<Revision> {
  items
    .filter(item => item.kind == kind)
    .map(item => Revision { signed: signed.quantity_of(item), wanted: wanted.quantity_of(item) })
}

pub fn has_begun_serving(edit tx: Tx, scope: Scope) -> Bool {
  tx.one<Int>("select id from {scope.servings()} limit 1") is not none
}

// The rules in main.stet say which orders may be saved.
fn save(edit tx: Tx, host: AuthorizedHost, order: Order, signed_at: Moment) -> Signature {
  signature = Signature {
    version: order.version,
    signed_by: host.account_id,
    signed_at,
    service_percent: order.service_percent,
  }

  tx.insert(host.orders(), signature)
  _ = tx.insert_all(
    host.order_lines(),
    order.lines.map(line => StoredLine { version: order.version, line }),
  )
  signature
}

data SignedOrder is Json { signature: format.Flat<Signature>, guests: Int, lines: List<Line> }

fn show(viewer: Viewer, edit tx: Tx, version: Int) -> SignedOrder {
  signature = error.found(
    tx.one<Signature>("select * from {viewer.scope.orders()} where version = {version}")
  )
  order = read_signed(edit tx, viewer.scope, signature)
  guests = order.guests(menu.items(edit tx, viewer.scope))
  SignedOrder { signature: format.Flat(signature), guests, lines: order.lines }
}

fn show_latest(viewer: Viewer, edit tx: Tx) -> SignedOrder {
  version = latest(edit tx, viewer.scope).version
  show(viewer, edit tx, version)
}
