// An event's statement sets the evening's records beside the signed order, and totals and shares
// the cost. It's worked out from the records each time, so it can be read at any stage.
import json { Json }
import server/db { Tx }
import server/http
import server/verbs { Verbs }
import ./access { Event, Scope, User, Viewer }
import ./charges { Charges }
import ./discounts { ListedDiscount, are_used_in_order, is_discount_by_part }
import ./extras { Extra }
import ./holds
import ./menu { Kind }
import ./orders { Order }
import ./parts { is_fair_share }
import ./rates { Rates }
import ./records { Records, read_all }
import ./tallies { BilledLine, Tally, bill_bottles, bill_meals, net_served, shortfall_of }
import ./units { Amount, Cost, Money, Percent, Price }

pub fn add_routes(edit router: http.Router<User>) {
  router.query("GET /events/:event/statement", show)
}

pub type Stage = planning | guaranteed | settled
pub Stage is Json

fn stage_of(event: Event, now: Moment) -> Stage {
  claim (result == :settled) == (event.settled_at is not none)

  if event.settled_at is not none { return :settled }
  if holds.on_dishes(event).has_begun(now) { :guaranteed } else { :planning }
}

pub data ItemLine is Json {
  item_id: Int,
  name: Text,
  price: Price,
  ordered: Int,
  served: Int,
  billed: Int,
  amount: Money,
}

// Leaves out the items that were neither ordered nor served.
fn item_lines(lines: [BilledLine]) -> List<ItemLine> {
  lines.filter(line => line.tally.ordered > 0 or line.tally.served != 0).map(line => ItemLine {
    item_id: line.tally.item.id,
    name: line.tally.item.name,
    price: line.tally.item.price,
    ordered: line.tally.ordered,
    served: line.tally.served,
    billed: line.billed,
    amount: line.amount,
  })
}

// `guaranteed` is the meals that no later order may take off.
pub data MealCounts is Json { ordered: Int, guaranteed: Int, served: Int, billed: Int }
pub data Share is Json { account_id: Int, charges: Charges }

// These claims say that a statement adds up, so they hold for any that's sent.
pub type Statement {
  pub readonly stage: Stage,
  meal_counts: MealCounts,
  meals: List<ItemLine>,
  guarantee_shortfall: Cost,
  bottles: List<ItemLine>,
  approved_extras: List<Extra>,
  pub readonly pending_extras: List<Extra>,
  minimum_spend: Amount,
  pub readonly discounts: List<ListedDiscount>,
  pub readonly service_percent: Percent,
  pub readonly tax_percent: Percent,
  pub readonly charges: Charges,
  pub readonly shares: List<Share>,
}
  // Meals are billed at the greater of the guarantee and the number served.
  claim @meal_counts.billed == max(@meal_counts.ordered, @meal_counts.served)
  claim @meal_counts.ordered == @meals.sum(line => line.ordered)
  claim @meal_counts.served == @meals.sum(line => line.served)
  claim @meal_counts.billed == @meals.sum(line => line.billed)
  claim every line in @meals {
    line.served <= line.billed <= max(line.ordered, line.served)
      and line.amount == line.price * line.billed
  }
  claim every line in @bottles {
    line.billed == min(line.ordered, line.served) and line.amount == line.price * line.billed
  }
  // The parts have nothing that isn't on a line, apart from what it takes to reach the guarantee's
  // cost and the minimum spend.
  claim @charges.meals == @meals.sum(line => line.amount) + @guarantee_shortfall
  claim @charges.bottles == @bottles.sum(line => line.amount)
  claim @charges.extras == @approved_extras.sum(extra => extra.price * extra.quantity)
  claim every extra in @approved_extras { extra.status == :approved }
  claim @charges.meals + @charges.bottles + @charges.extras + @charges.top_up
    == max(@charges.meals + @charges.bottles + @charges.extras, @minimum_spend)
  // What the listed discounts say that they took off is what came off.
  claim @discounts.sum(listed => listed.taken_off) == @charges.discount
  // The shares add up to the total, and so does each part of them.
  claim @shares.sum(share => share.charges.total) == @charges.total
  claim @shares.sum(share => share.charges.meals) == @charges.meals
  claim @shares.sum(share => share.charges.bottles) == @charges.bottles
  claim @shares.sum(share => share.charges.extras) == @charges.extras
  claim @shares.sum(share => share.charges.top_up) == @charges.top_up
  claim @shares.sum(share => share.charges.discount) == @charges.discount
  claim @shares.sum(share => share.charges.service) == @charges.service
  claim @shares.sum(share => share.charges.tax) == @charges.tax

pub Statement is Json

// Whether each line is about a menu item of this kind, and has its price and its counts, and
// whether each such item that was ordered or served has a line.
spec fn agree_with(records: Records, lines: [ItemLine], kind: Kind) -> Bool {
  opaque
  are_true = every line in lines {
    any item in records.menu {
      item.kind == kind
        and (line.item_id, line.price) == (item.id, item.price)
        and line.name == item.name
        and line.ordered == records.order.quantity_of(item)
        and line.served == net_served(item.id, records.servings)
    }
  }

  are_complete = every item in records.menu {
    if item.kind == kind
        and (records.order.quantity_of(item) > 0 or net_served(item.id, records.servings) != 0) {
      any line in lines { line.item_id == item.id }
    }
  }

  are_true and are_complete
}

proof fn lines_agree(records: Records, all: [Tally], lines: [BilledLine], kind: Kind) {
  require records.add_up_to(all)
  require is_permutation(
    lines.map(line => line.tally),
    all.filter(tally => tally.item.kind == kind),
  )
  claim agree_with(records, item_lines(lines), kind)

  prove every line in lines { all.has(line.tally) and line.tally.item.kind == kind }
  prove every tally in all {
    if tally.item.kind == kind { lines.any(line => line.tally == tally) }
  }
}

// An event that was settled before there were shortfalls keeps its amounts.
fn bills_shortfall(event: Event) -> Bool {
  event.settled_at is none or event.settled_by_shortfall_rule
}

// This reads no clock, so a statement only changes when its records or its stage do.
fn draw_up(records: Records, stage: Stage) -> Statement uses nothing {
  claim result.stage == stage
  claim result.minimum_spend == records.event.minimum_spend
  claim are_used_in_order(result.discounts, result.charges.parts(), records.discounts)
  claim is_discount_by_part(
    result.charges.discount_by_part,
    result.charges.parts(),
    records.discounts,
  )
  claim result.approved_extras == records.extras.filter(extra => extra.status == :approved)
  claim result.pending_extras == records.extras.filter(extra => extra.status == :pending)

  // The lines follow the menu, the signed order and the servings that are on record.
  claim if records.are_valid() { agree_with(records, result.meals, :meal) }
  claim if records.are_valid() { agree_with(records, result.bottles, :bottle) }

  // No item is counted twice, and nor is a guest who swaps a dish.
  claim result.meal_counts.ordered == records.meals_ordered()
  claim if records.are_valid() { result.meal_counts.served == records.meals_served() }

  // Whatever is served or swapped, the hall gets what the dishes that were signed for come to.
  claim if records.event.settled_at is none or records.event.settled_by_shortfall_rule {
    result.charges.meals >= records.cost_of_meals_ordered()
  } else {
    result.guarantee_shortfall == 0
  }

  // A shortfall never takes the family past that.
  claim result.guarantee_shortfall == 0 or result.charges.meals == records.cost_of_meals_ordered()

  claim if records.are_valid() { result.charges.bottles == records.cost_of_bottles() }

  // No absent guest is billed for a dish while a cheaper one was left over.
  claim every line in result.meals {
    every other in result.meals {
      if line.billed > line.served and other.price < line.price { other.billed >= other.ordered }
    }
  }

  // Service and tax are charged at the rates that are shown.
  claim result.charges.are_at(Rates {
    service_percent: result.service_percent,
    tax_percent: result.tax_percent,
  })

  claim result.tax_percent == records.event.tax_percent
  claim result.service_percent == records.event.service_percent
    or (records.order.version != 0 and result.service_percent == records.order.service_percent)

  // A family never pays a higher rate than it last signed for, or than the hall is asking.
  claim if records.order.version != 0 { result.service_percent <= records.order.service_percent }
  claim result.service_percent <= records.event.service_percent

  // With no rates and no discounts, as on an event from before there were any, the event and each
  // host pay just their four parts.
  claim if records.event.service_percent == 0
      and records.event.tax_percent == 0
      and records.discounts.is_empty() {
    result.charges.are_just_parts()
      and every share in result.shares { share.charges.are_just_parts() }
  }

  // Each host gets one share, by their own weights.
  claim every share in result.shares { share.charges.are_prorated_from(result.charges) }
  claim result.shares.size == records.hosts.size
  claim every i, host in records.hosts {
    result.shares[i].account_id == host.account_id
      and is_fair_share(
        result.shares[i].charges.parts(),
        result.charges.parts(),
        host,
        records.hosts,
      )
  }

  all = records.tallies()
  dishes = all.filter(tally => tally.item.kind == :meal)
  meals = bill_meals(dishes)
  bottles = bill_bottles(all.filter(tally => tally.item.kind == :bottle))
  proof if records.are_valid() {
    lines_agree(records, all, meals, :meal)
    lines_agree(records, all, bottles, :bottle)
  }

  shortfall: Cost = if bills_shortfall(records.event) { shortfall_of(meals, dishes) } else { 0 }
  costs = parts.for_event(meals, shortfall, bottles, records.extras, records.event.minimum_spend)
  billed = rates.to_bill(records.event, records.order)
  listed = discounts.itemize(costs, records.discounts)
  whole = charges.for_event(costs, discounts.by_part(listed), billed)
  shares = charges.share_out(whole, records.hosts)
  Statement {
    stage,
    meal_counts: MealCounts {
      ordered: meals.sum(line => line.tally.ordered),
      guaranteed: records.guaranteed_order.meals_ordered(records.menu),
      served: meals.sum(line => line.tally.served),
      billed: meals.sum(line => line.billed),
    },
    meals: item_lines(meals),
    guarantee_shortfall: shortfall,
    bottles: item_lines(bottles),
    approved_extras: records.extras.filter(extra => extra.status == :approved),
    pending_extras: records.extras.filter(extra => extra.status == :pending),
    minimum_spend: records.event.minimum_spend,
    discounts: listed,
    service_percent: billed.service_percent,
    tax_percent: billed.tax_percent,
    charges: whole,
    shares: List.filled_by(records.hosts.size, i => Share {
      account_id: records.hosts[i].account_id,
      charges: shares[i],
    }),
  }
}

// Nothing that a move changes, the stage included, makes a difference to anybody's amounts.
pub proof fn moving_changes_no_amount(
  records: Records,
  moved: Event,
  guaranteed_order: Order,
  was: Stage,
  stage: Stage,
) {
  require moved.minimum_spend == records.event.minimum_spend
  require moved.service_percent == records.event.service_percent
  require moved.tax_percent == records.event.tax_percent
  require bills_shortfall(moved) == bills_shortfall(records.event)
  claim if draw_up(records, was) returns one
      and draw_up(Records { ..records, event: moved, guaranteed_order }, stage) returns other {
    one.charges == other.charges and one.shares == other.shares
  }
}

pub fn work_out(edit tx: Tx, scope: Scope) -> Statement {
  now = Clock.now()
  draw_up(read_all(edit tx, scope, now), stage_of(scope.event, now))
}

fn show(viewer: Viewer, edit tx: Tx) -> Statement { work_out(edit tx, viewer.scope) }
