// An event's statement sets the evening's records beside the signed order, and totals and shares
// the cost. It's worked out from the records each time, so it can be read at any stage.
import json { Json }
import server/db { Tx }
import server/http
import server/verbs { Verbs }
import ./access { Event, Scope, Viewer }
import ./charges { Charges }
import ./extras { Extra }
import ./guarantee { is_guaranteed }
import ./hosts { Host }
import ./servings { read_tallies }
import ./tallies { Line, bill_bottles, bill_meals }
import ./units { Amount, Money, Price }

pub fn add_routes(edit router: http.Router<Text>) {
  router.query("GET /events/:event/statement", show)
}

pub type Stage = planning | guaranteed | settled
pub Stage is Json

fn stage_of(event: Event) -> Stage {
  if event.settled_at is not none { return :settled }
  if is_guaranteed(Clock.now(), event.cutoff_at) { :guaranteed } else { :planning }
}

pub data ItemLine is Json {
  item_id: Int,
  name: Text,
  price: Price,
  ordered: Int,
  served: Int,
  billed: Int,
  amount: Money,
}

// Leaves out the items that were neither ordered nor served.
fn item_lines(lines: [Line]) -> List<ItemLine> {
  lines.filter(line => line.tally.ordered > 0 or line.tally.served > 0).map(line => ItemLine {
    item_id: line.tally.item.id,
    name: line.tally.item.name,
    price: line.tally.item.price,
    ordered: line.tally.ordered,
    served: line.tally.served,
    billed: line.billed,
    amount: line.amount,
  })
}

pub data MealCounts is Json { ordered: Int, served: Int, billed: Int }
pub data Share is Json { account_id: Int, charges: Charges }

pub data Statement is Json {
  stage: Stage,
  meal_counts: MealCounts,
  meals: List<ItemLine>,
  bottles: List<ItemLine>,
  approved_extras: List<Extra>,
  pending_extras: List<Extra>,
  minimum_spend: Amount,
  charges: Charges,
  shares: List<Share>,
}

pub fn work_out(edit tx: Tx, scope: Scope) -> Statement {
  meals = bill_meals(read_tallies(edit tx, scope, :meal))
  bottles = bill_bottles(read_tallies(edit tx, scope, :bottle))
  all_extras = tx.all<Extra>("select * from {scope.extras()} order by id")
  payers = tx.all<Host>("select * from {scope.hosts()} order by account_id")

  whole = charges.for_event(meals, bottles, all_extras, scope.event.minimum_spend)
  shares = charges.share_out(whole, payers)
  Statement {
    stage: stage_of(scope.event),
    meal_counts: MealCounts {
      ordered: meals.sum(line => line.tally.ordered),
      served: meals.sum(line => line.tally.served),
      billed: meals.sum(line => line.billed),
    },
    meals: item_lines(meals),
    bottles: item_lines(bottles),
    approved_extras: all_extras.filter(extra => extra.status == :approved),
    pending_extras: all_extras.filter(extra => extra.status == :pending),
    minimum_spend: scope.event.minimum_spend,
    charges: whole,
    shares: List.filled_by(payers.size, i => Share {
      account_id: payers[i].account_id,
      charges: shares[i],
    }),
  }
}

fn show(viewer: Viewer, edit tx: Tx) -> Statement { work_out(edit tx, viewer.scope) }
