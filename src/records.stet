// All that an event's statement is worked out from, and what those records come to.
part proofs/records

import server/db { Tx }
import ./access { Event, Scope }
import ./discounts { Discount }
import ./extras { Extra }
import ./holds
import ./hosts { Host }
import ./menu { Item }
import ./orders { Order }
import ./tallies { Serving, Tally, cost_within_order, count_servings, guests_fed, net_served }
import ./units { Money }

// Every host may read all of this, so it has no deposits. `order` is the latest, which is the one
// that's billed. `guaranteed_order` is only shown, and may be an earlier one before the cutoff.
pub data Records {
  event: Event,
  hosts: List<Host>,
  menu: List<Item>,
  order: Order,
  guaranteed_order: Order,
  servings: List<Serving>,
  extras: List<Extra>,
  discounts: List<Discount>,
}

pub fn read_all(edit tx: Tx, scope: Scope, now: Moment) -> Records {
  order = orders.latest(edit tx, scope)
  Records {
    event: scope.event,
    hosts: tx.all<Host>("select * from {scope.hosts()} order by account_id"),
    menu: menu.items(edit tx, scope),
    order,
    guaranteed_order: holds.guaranteed_order(edit tx, scope, order, now),
    servings: tx.all<Serving>("select item_id, quantity, replaces_item_id from {scope.servings()}"),
    extras: tx.all<Extra>("select * from {scope.extras()} order by id"),
    discounts: tx.all<Discount>("select * from {scope.discounts()} order by id"),
  }
}

spec fn is_dish(items: [Item], id: Int) -> Bool {
  items.any(item => item.id == id and item.kind == :meal)
}

spec fn have_distinct_ids(items: [Item]) -> Bool {
  every j in 0..items.size {
    every i in 0..j { items[i].id != items[j].id }
  }
}

spec fn swap_only_dishes(items: [Item], servings: [Serving]) -> Bool {
  every serving in servings {
    if serving.replaces_item_id is some(replaced) {
      is_dish(items, serving.item_id) and is_dish(items, replaced)
    }
  }
}

// No two items share an id, and each swap is of one dish for another.
pub spec fn Records.are_valid(self) -> Bool {
  have_distinct_ids(@menu) and swap_only_dishes(@menu, @servings)
}

pub spec fn Records.meals_ordered(self) -> Int {
  @menu.sum(item => if item.kind == :meal { @order.quantity_of(item) } else { 0 })
}

// What the latest order's dishes come to at their prices.
pub spec fn Records.cost_of_meals_ordered(self) -> Money {
  @menu.sum(item => if item.kind == :meal { item.price * @order.quantity_of(item) } else { 0 })
}

pub spec fn Records.meals_served(self) -> Int {
  @servings.sum(serving => if is_dish(@menu, serving.item_id) { guests_fed(serving) } else { 0 })
}

// What the bottles cost that were both ordered and opened.
pub spec fn Records.cost_of_bottles(self) -> Money {
  @menu.sum(item => if item.kind == :bottle {
    cost_within_order(item, @order.quantity_of(item), net_served(item.id, @servings))
  } else {
    0
  })
}

// Whether there's a tally for each item on the menu, with that item's counts.
pub spec fn Records.add_up_to(self, all: [Tally]) -> Bool {
  all.size == @menu.size and every i, item in @menu {
    all[i].item == item
      and all[i].ordered == @order.quantity_of(item)
      and all[i].served == net_served(item.id, @servings)
  }
}

pub fn Records.tallies(self) -> List<Tally> {
  claim if @are_valid() { @add_up_to(result) }
  claim result.filter(tally => tally.item.kind == :meal).sum(dish => dish.ordered)
    == @meals_ordered()
  claim result.filter(tally => tally.item.kind == :meal).sum(dish => dish.item.price * dish.ordered)
    == @cost_of_meals_ordered()
  claim if @are_valid() {
    result.filter(tally => tally.item.kind == :meal).sum(dish => dish.served) == @meals_served()
  }

  claim if @are_valid() {
    result
        .filter(tally => tally.item.kind == :bottle)
        .sum(tally => cost_within_order(tally.item, tally.ordered, tally.served))
      == @cost_of_bottles()
  }

  var all = @menu.map(item => Tally { item, ordered: @order.quantity_of(item) })
  count_servings(edit all, @servings)
  proof if @are_valid() { swaps_cancel_out(@menu, @servings) }
  all
}
