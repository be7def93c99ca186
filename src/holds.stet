// What a family may no longer take off its order.
//
// An event has two holds. The one on its dishes begins at the cutoff, and is what the API calls the
// guarantee. The one on its bottles begins at the start, since some may then have been drunk that
// aren't on record. Once a hold has begun, no order may have fewer of any such item than the
// latest.
//
// A move can put that date back in the future, and mustn't release anything. So it keeps the
// version that was held as the hold's floor, and no order may go below that, whatever the dates
// are.
import error
import server/db { Tx }
import ./access { Event, Scope }
import ./menu { Item, Kind }
import ./orders { Order }

// `floor_version` is 0, the order with no lines, until a move sets it.
pub type Hold { kind: Kind, begins_at: Moment, floor_version: Int }

pub fn on_dishes(event: Event) -> Hold {
  Hold { kind: :meal, begins_at: event.cutoff_at, floor_version: event.dishes_floor_version }
}

pub fn on_bottles(event: Event) -> Hold {
  Hold { kind: :bottle, begins_at: event.starts_at, floor_version: event.bottles_floor_version }
}

pub fn Hold.has_begun(self, now: Moment) -> Bool { now >= @begins_at }

// Returns the version of the order that's held at this moment.
pub fn Hold.held_version(self, latest_version: Int, now: Moment) -> Int {
  if @has_begun(now) { latest_version } else { @floor_version }
}

// Returns the order whose dishes are guaranteed. Nothing comes off a settled event's order,
// whatever the clock says.
pub fn guaranteed_order(edit tx: Tx, scope: Scope, latest: Order, now: Moment) -> Order {
  version = on_dishes(scope.event).held_version(latest.version, now)
  if version == latest.version or scope.event.settled_at is not none { return latest }
  orders.read_version(edit tx, scope, version)
}

// Each item is held and not just their sum, or the guests who drop out could all be moved to the
// cheapest dish.
fn Hold.lowers_none(self, items: [Item], held: Order, wanted: Order) -> Bool {
  items.all(item => item.kind != @kind or wanted.quantity_of(item) >= held.quantity_of(item))
}

fn Hold.may_revise(self, items: [Item], latest: Order, wanted: Order, now: Moment) -> Bool {
  claim result
    == (now < @begins_at or every item in items {
      if item.kind == @kind { wanted.quantity_of(item) >= latest.quantity_of(item) }
    })

  not @has_begun(now) or @lowers_none(items, latest, wanted)
}

// Refuses a new order that takes off anything that's held. `items` are the event's menu.
pub fn Hold.check_order(
  self,
  edit tx: Tx,
  scope: Scope,
  items: [Item],
  latest: Order,
  wanted: Order,
  now: Moment,
) {
  if not @may_revise(items, latest, wanted, now) { fail below_latest(@kind) }
  floor = orders.read_version(edit tx, scope, @floor_version)
  if not @lowers_none(items, floor, wanted) { fail below_floor(@kind, floor.version) }
}

fn below_latest(kind: Kind) -> error.Error {
  match kind {
    :meal => error.conflict("after the cutoff, no dish's count can go down", code: "guaranteed")
    :bottle => error.conflict(
      "once the event has started, no bottle's count can go down",
      code: "bottles_held",
    )
  }
}

fn below_floor(kind: Kind, version: Int) -> error.Error {
  match kind {
    :meal => error.conflict(
      "the event was moved after its cutoff, so no dish's count can go below version {version}'s",
      code: "guaranteed",
    )
    :bottle => error.conflict(
      "the event was moved after its start, so no bottle's count can go below version {version}'s",
      code: "bottles_held",
    )
  }
}
