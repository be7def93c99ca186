// An authorized host signs the order, and may keep changing it. Each change is a new version.
import error
import json { Json }
import sql { Row }
import server/db { Tx }
import server/http { Created }
import server/verbs { Verbs }
import ./access { AuthorizedHost, User }
import ./common { check_room }
import ./holds
import ./menu
import ./orders { Order, OrderLine, Signature }
import ./servings { has_begun_serving }

pub fn add_routes(edit router: http.Router<User>) {
  router.change("POST /events/:event/orders", sign)
}

const max_versions = 1_000

// A host says which version they're replacing, so they can't undo a change that they haven't seen.
data NewOrder is Json { replaces_version: Int, lines: List<OrderLine> }
data StoredLine is Row { version: Int, line: OrderLine }

fn sign(host: AuthorizedHost, edit tx: Tx, new: NewOrder) -> Created<Signature> {
  items = menu.items(edit tx, host.scope)
  on_menu = items.count(item => new.lines.any(line => line.item_id == item.id))
  error.check(
    on_menu == new.lines.size,
    "each line has to be a different item on this event's menu",
    code: "bad_item",
  )

  // Bottles are compared with the order as they're opened, so it can't change after that.
  if has_begun_serving(edit tx, host.scope) {
    fail error.conflict("staff have begun to serve", code: "order_closed")
  }

  signed = orders.latest(edit tx, host.scope)
  if new.replaces_version != signed.version {
    fail error.conflict("the latest order is version {signed.version}", code: "stale_order")
  }

  check_room(edit tx, host.scope.orders(), max_versions)
  wanted = Order {
    version: signed.version + 1,
    service_percent: host.scope.event.service_percent,
    lines: new.lines,
  }

  now = Clock.now()
  holds.on_dishes(host.scope.event).check_order(edit tx, host.scope, items, signed, wanted, now)
  holds.on_bottles(host.scope.event).check_order(edit tx, host.scope, items, signed, wanted, now)
  Created(save(edit tx, host, wanted, now))
}

// The rules in main.stet say which orders may be saved.
fn save(edit tx: Tx, host: AuthorizedHost, order: Order, signed_at: Moment) -> Signature {
  signature = Signature {
    version: order.version,
    signed_by: host.account_id,
    signed_at,
    service_percent: order.service_percent,
  }

  tx.insert(host.orders(), signature)
  _ = tx.insert_all(
    host.order_lines(),
    order.lines.map(line => StoredLine { version: order.version, line }),
  )
  signature
}
