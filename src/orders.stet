// An event's order, and how it's read. It has a version for each time that a host signed it, and
// the latest is the one that's billed.
import error
import format
import json { Json }
import sql { Row }
import server/db { Tx }
import server/http
import server/verbs { Verbs }
import ./access { Scope, User, Viewer }
import ./menu { Item }
import ./units { Count, Percent, Price }

pub fn add_routes(edit router: http.Router<User>) {
  router.query("GET /events/:event/orders/latest", show_latest)
  router.query("GET /events/:event/orders/:version", show)
}

pub data OrderLine is Json, Row { item_id: Int, quantity: Count }

// Before the hosts have signed anything, the order is version 0, which has no lines.
// `service_percent` is the rate that the event had at the signing.
pub data Order { version: Int, service_percent: Percent, lines: List<OrderLine> }

pub fn Order.quantity_of(self, item: Item) -> Count {
  claim if @lines.any(line => line.item_id == item.id) {
    @lines.any(line => line.item_id == item.id and line.quantity == result)
  } else {
    result == 0
  }

  @lines.first_where(line => line.item_id == item.id)?.quantity else 0
}

pub fn Order.meals_ordered(self, items: [Item]) -> Int {
  items.filter(item => item.kind == :meal).sum(dish => @quantity_of(dish))
}

// Returns the price of the dearest dish of which the order has at least one, or else 0.
pub fn Order.dearest_dish(self, items: [Item]) -> Price {
  claim every item in items {
    if item.kind == :meal and @quantity_of(item) > 0 { item.price <= result }
  }

  // Neither a bottle nor a line of 0 can raise it.
  claim result == 0 or any item in items {
    item.kind == :meal and @quantity_of(item) > 0 and item.price == result
  }

  dishes = items.filter(item => item.kind == :meal and @quantity_of(item) > 0)
  dishes.map(dish => dish.price).max() else 0
}

pub data Signature is Json, Row {
  version: Int,
  signed_by: Int,
  signed_at: Moment,
  service_percent: Percent,
}

fn read_signed(edit tx: Tx, scope: Scope, signature: Signature) -> Order {
  version = signature.version
  lines = tx.all<OrderLine>(
    "select * from {scope.order_lines()} where version = {version} order by item_id"
  )
  Order { version, service_percent: signature.service_percent, lines }
}

const unsigned = Order { version: 0, service_percent: 0, lines: [] }

pub fn latest(edit tx: Tx, scope: Scope) -> Order {
  signature = tx.one<Signature>("select * from {scope.orders()} order by version desc limit 1")
    else return unsigned
  read_signed(edit tx, scope, signature)
}

pub fn read_version(edit tx: Tx, scope: Scope, version: Int) -> Order {
  if version == 0 { return unsigned }
  signature = tx.one<Signature>("select * from {scope.orders()} where version = {version}")
    else panic("an order is never removed")
  read_signed(edit tx, scope, signature)
}

data SignedOrder is Json { signature: format.Flat<Signature>, guests: Int, lines: List<OrderLine> }

fn show(viewer: Viewer, edit tx: Tx, version: Int) -> SignedOrder {
  signature = error.found(
    tx.one<Signature>("select * from {viewer.scope.orders()} where version = {version}")
  )
  order = read_signed(edit tx, viewer.scope, signature)
  guests = order.meals_ordered(menu.items(edit tx, viewer.scope))
  SignedOrder { signature: format.Flat(signature), guests, lines: order.lines }
}

fn show_latest(viewer: Viewer, edit tx: Tx) -> SignedOrder {
  version = latest(edit tx, viewer.scope).version
  show(viewer, edit tx, version)
}
