// An event's statement sets the evening's records beside the signed order, and totals and shares
// the cost. It's worked out from the records each time, so it can be read at any stage.
import json { Json }
import server/db { Tx }
import server/http
import server/verbs { Verbs }
import ./access { Event, Scope, Viewer }
import ./charges { Charges }
import ./extras { Extra }
import ./guarantee { is_guaranteed }
import ./hosts { Host }
import ./menu { Item }
import ./orders { Order }
import ./tallies { Line, Serving, Tally, bill_bottles, bill_meals, count_servings }
import ./units { Amount, Money, Price }

pub fn add_routes(edit router: http.Router<Text>) {
  router.query("GET /events/:event/statement", show)
}

pub type Stage = planning | guaranteed | settled
pub Stage is Json

fn stage_of(event: Event, now: Moment) -> Stage {
  if event.settled_at is not none { return :settled }
  if is_guaranteed(now, event.cutoff_at) { :guaranteed } else { :planning }
}

pub data ItemLine is Json {
  item_id: Int,
  name: Text,
  price: Price,
  ordered: Int,
  served: Int,
  billed: Int,
  amount: Money,
}

// Leaves out the items that were neither ordered nor served.
fn item_lines(lines: [Line]) -> List<ItemLine> {
  lines.filter(line => line.tally.ordered > 0 or line.tally.served != 0).map(line => ItemLine {
    item_id: line.tally.item.id,
    name: line.tally.item.name,
    price: line.tally.item.price,
    ordered: line.tally.ordered,
    served: line.tally.served,
    billed: line.billed,
    amount: line.amount,
  })
}

pub data MealCounts is Json { ordered: Int, served: Int, billed: Int }
pub data Share is Json { account_id: Int, charges: Charges }

// These claims say that a statement adds up, so they hold for any that's sent.
pub type Statement {
  pub readonly stage: Stage,
  meal_counts: MealCounts,
  meals: List<ItemLine>,
  bottles: List<ItemLine>,
  approved_extras: List<Extra>,
  pub readonly pending_extras: List<Extra>,
  minimum_spend: Amount,
  pub readonly charges: Charges,
  pub readonly shares: List<Share>,
}
  // Meals are billed at the greater of the guarantee and the number served.
  claim @meal_counts.billed == max(@meal_counts.ordered, @meal_counts.served)
  claim @meal_counts.ordered == @meals.sum(line => line.ordered)
  claim @meal_counts.served == @meals.sum(line => line.served)
  claim @meal_counts.billed == @meals.sum(line => line.billed)
  claim every line in @meals {
    line.served <= line.billed <= max(line.ordered, line.served)
      and line.amount == line.price * line.billed
  }
  claim every line in @bottles {
    line.billed == min(line.ordered, line.served) and line.amount == line.price * line.billed
  }
  // Nothing is charged that isn't on a line, apart from what it takes to reach the minimum spend.
  claim @charges.meals == @meals.sum(line => line.amount)
  claim @charges.bottles == @bottles.sum(line => line.amount)
  claim @charges.extras == @approved_extras.sum(extra => extra.price * extra.quantity)
  claim every extra in @approved_extras { extra.status == :approved }
  claim @charges.total == max(@charges.meals + @charges.bottles + @charges.extras, @minimum_spend)
  // The shares add up to the total, and so does each part of them.
  claim @shares.sum(share => share.charges.total) == @charges.total
  claim @shares.sum(share => share.charges.meals) == @charges.meals
  claim @shares.sum(share => share.charges.bottles) == @charges.bottles
  claim @shares.sum(share => share.charges.extras) == @charges.extras
  claim @shares.sum(share => share.charges.top_up) == @charges.top_up

pub Statement is Json

// All that a statement is worked out from. Every host may read all of it.
data Records {
  event: Event,
  hosts: List<Host>,
  menu: List<Item>,
  order: Order,
  servings: List<Serving>,
  extras: List<Extra>,
}

fn draw_up(records: Records, now: Moment) -> Statement {
  var all = records.menu.map(item => Tally { item, ordered: records.order.quantity_of(item) })
  count_servings(edit all, records.servings)
  meals = bill_meals(all.filter(tally => tally.item.kind == :meal))
  bottles = bill_bottles(all.filter(tally => tally.item.kind == :bottle))

  whole = charges.for_event(meals, bottles, records.extras, records.event.minimum_spend)
  shares = charges.share_out(whole, records.hosts)
  Statement {
    stage: stage_of(records.event, now),
    meal_counts: MealCounts {
      ordered: meals.sum(line => line.tally.ordered),
      served: meals.sum(line => line.tally.served),
      billed: meals.sum(line => line.billed),
    },
    meals: item_lines(meals),
    bottles: item_lines(bottles),
    approved_extras: records.extras.filter(extra => extra.status == :approved),
    pending_extras: records.extras.filter(extra => extra.status == :pending),
    minimum_spend: records.event.minimum_spend,
    charges: whole,
    shares: List.filled_by(records.hosts.size, i => Share {
      account_id: records.hosts[i].account_id,
      charges: shares[i],
    }),
  }
}

pub fn work_out(edit tx: Tx, scope: Scope) -> Statement {
  records = Records {
    event: scope.event,
    hosts: tx.all<Host>("select * from {scope.hosts()} order by account_id"),
    menu: menu.items(edit tx, scope),
    order: orders.latest(edit tx, scope),
    servings: tx.all<Serving>("select item_id, quantity, replaces_item_id from {scope.servings()}"),
    extras: tx.all<Extra>("select * from {scope.extras()} order by id"),
  }

  draw_up(records, Clock.now())
}

fn show(viewer: Viewer, edit tx: Tx) -> Statement { work_out(edit tx, viewer.scope) }
