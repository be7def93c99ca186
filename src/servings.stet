// Staff record the meals that are served and the bottles that are opened.
import error
import format
import json { Json }
import sql { Row }
import server/db { Page, Tx }
import server/http { Created }
import server/row
import server/verbs { Verbs }
import ./access { Clerk, Scope, User, Viewer }
import ./common { Paging, check_room }
import ./extras
import ./menu { Item, Kind }
import ./orders
import ./tallies {
  Serving, Tally, bottles_beyond_order, count_servings, is_each_billed_once, may_void_bottles,
  net_served, swaps_have_plates,
}
import ./units { Quantity }

pub fn add_routes(edit router: http.Router<User>) {
  router.change("POST /events/:event/servings", record)
  router.query("GET /events/:event/servings", list)
  router.change("DELETE /events/:event/servings/:id", void)
}

const max_servings = 5_000

pub fn has_begun_serving(edit tx: Tx, scope: Scope) -> Bool {
  tx.one<Int>("select id from {scope.servings()} limit 1") is not none
}

// Returns a tally for each of the menu's items of one kind.
fn read_tallies(edit tx: Tx, scope: Scope, kind: Kind) -> List<Tally> {
  order = orders.latest(edit tx, scope)
  items = menu.items(edit tx, scope).filter(item => item.kind == kind)
  servings = tx.all<Serving>("""
    select item_id, quantity, replaces_item_id from {scope.servings()}
    where item_id = any({items.map(item => item.id)})
    """)

  var all = items.map(item => Tally { item, ordered: order.quantity_of(item) })
  count_servings(edit all, servings)
  all
}

fn read_item(edit tx: Tx, scope: Scope, id: Int) -> Item {
  tx.find<Item>(scope.menu(), id)
    else fail error.bad_request("that item isn't on this event's menu", code: "bad_item")
}

fn read_tally(edit tx: Tx, scope: Scope, item_id: Int) -> Tally {
  kind = read_item(edit tx, scope, item_id).kind
  read_tallies(edit tx, scope, kind).first_where(tally => tally.item.id == item_id)
    else panic("it was on the menu, and the event is locked")
}

// `extra_id` names the extra that was made for any bottles beyond the order.
data Recorded is Json { id: Int, extra_id: Int? = none }

fn record(clerk: Clerk, edit tx: Tx, serving: Serving) -> Created<Recorded> {
  // If each bottle was billed once by the tally that's just been read, it still is.
  claim before save(_, _, saved, beyond) {
    saved == serving and any read_item(_, _, id) returned item {
      id == serving.item_id and match item.kind {
        :meal => beyond == 0
        :bottle => last read_tally(item_id: serving.item_id) returned was and every set_aside: Int {
          if is_each_billed_once(was.ordered, was.served, set_aside) {
            is_each_billed_once(was.ordered, was.served + serving.quantity, set_aside + beyond)
          }
        }
      }
    }
  }

  // Those that are set aside become one extra at the menu's price, and no others do.
  claim save.calls.size <= 1 and extras.add.calls.size <= 1
  claim if succeeds {
    last save(_, _, _, beyond) returned _ and (beyond == 0 or extras.add returned _)
  }

  claim before extras.add(_, _, _, price, quantity, serving_id) {
    last save(_, _, _, beyond) returned saved_id
      and quantity == beyond
      and serving_id == saved_id
      and any read_item(_, _, id) returned item { id == serving.item_id and price == item.price }
  }

  clerk.scope.event.check_started()
  check_room(edit tx, clerk.scope.servings(), max_servings)
  item = read_item(edit tx, clerk.scope, serving.item_id)
  if serving.replaces_item_id is some(replaced_id) {
    check_swap(item, read_tally(edit tx, clerk.scope, replaced_id), serving.quantity)
  }

  if item.kind == :meal { check_price_is_signed(edit tx, clerk.scope, item) }
  beyond_order = match item.kind {
    :meal => 0
    :bottle =>
      bottles_beyond_order(read_tally(edit tx, clerk.scope, serving.item_id), serving.quantity)
  }

  id = save(edit tx, clerk, serving, beyond_order)
  quantity = Quantity.of(beyond_order) else return Created(Recorded { id })
  extra = extras.add(edit tx, clerk, item.name, item.price, quantity, serving_id: id)
  Created(Recorded { id, extra_id: extra.id })
}

fn save(edit tx: Tx, clerk: Clerk, serving: Serving, beyond_order: Int) -> Int {
  row.required(tx.execute_one<Int>("""
    insert into {clerk.servings()} (item_id, quantity, replaces_item_id, beyond_order)
    values ({serving.item_id}, {serving.quantity}, {serving.replaces_item_id}, {beyond_order})
    returning id
    """))
}

fn check_swap(given: Item, replaced: Tally, quantity: Quantity) {
  error.check(
    given.kind == :meal and replaced.item.kind == :meal and given.id != replaced.item.id,
    "a swap is of one dish for another",
    code: "bad_swap",
  )

  if replaced.served < quantity {
    fail error.conflict("only {replaced.served} of that dish were served", code: "not_served")
  }
}

// A dish is late if it was put on the menu after the latest order was signed, so no host has agreed
// to its price. The order can't change while a serving is on record, so one check is enough.
fn check_price_is_signed(edit tx: Tx, scope: Scope, dish: Item) {
  added_after = dish.added_after_version else return
  order = orders.latest(edit tx, scope)
  dearest = order.dearest_dish(menu.items(edit tx, scope))
  if added_after == order.version and dish.price > dearest {
    fail error.conflict(
      "that dish was added after the signing, so it can cost at most {dearest}, but the difference can be asked for as an extra",
      code: "unsigned_price",
    )
  }
}

data Listed is Json, Row {
  id: Int,
  serving: format.Flat<Serving>,
  beyond_order: Int,
  recorded_at: Moment,
}

fn list(viewer: Viewer, edit tx: Tx, paging: Paging) -> Page<Listed> {
  tx.page<Listed>(viewer.scope.servings(), "id", paging.page())
}

// Takes back a mistake, along with the extra that it made. That's refused if a later record was
// built on this one: a swap of its plates, or bottles that are only beyond the order because of it.
fn void(clerk: Clerk, edit tx: Tx, id: Int) {
  // By what's read after the void, the dish isn't below 0, or each bottle is still billed once.
  claim mark_voided.calls.size <= 1
  claim after mark_voided(_, _, _) returned item_id {
    fails or any read_item(_, _, read_id) returned item {
      read_id == item_id and match item.kind {
        :meal =>
          last read_history(dish_id: item_id) returned left and net_served(item_id, left) >= 0
        :bottle => last read_tally(item_id: item_id) returned left
          and last read_set_aside(bottle_id: item_id) returned set_aside
          and is_each_billed_once(left.ordered, left.served, set_aside)
      }
    }
  }

  item_id = mark_voided(edit tx, clerk, id)
  is_allowed = match read_item(edit tx, clerk.scope, item_id).kind {
    :meal => swaps_have_plates(item_id, read_history(edit tx, clerk.scope, item_id))
    :bottle => may_void_bottles(
      read_tally(edit tx, clerk.scope, item_id),
      read_set_aside(edit tx, clerk.scope, item_id),
    )
  }

  if not is_allowed {
    fail error.conflict("first void the later records that depend on this one", code: "depended_on")
  }
}

// Returns the id of the item that was served.
fn mark_voided(edit tx: Tx, clerk: Clerk, id: Int) -> Int {
  item_id = error.found(
    tx.execute_one<Int>(
      "update {clerk.servings()} set voided_at = now() where id = {id} returning item_id"
    )
  )
  tx.execute("update {clerk.extras()} set voided_at = now() where serving_id = {id}")
  item_id
}

fn read_history(edit tx: Tx, scope: Scope, dish_id: Int) -> List<Serving> {
  tx.all<Serving>("""
    select item_id, quantity, replaces_item_id from {scope.servings()}
    where item_id = {dish_id} or replaces_item_id = {dish_id} order by id
    """)
}

fn read_set_aside(edit tx: Tx, scope: Scope, bottle_id: Int) -> Int {
  row.required(tx.one<Int>("""
    select coalesce(sum(beyond_order), 0) from {scope.servings()} where item_id = {bottle_id}
    """))
}
