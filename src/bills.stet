// Each host's own bill.
import error
import json { Json }
import server/db { Tx }
import server/http
import server/verbs { Verbs }
import ./access { User, Viewer }
import ./charges { Charges }
import ./deposits { Deposit }
import ./discounts { ListedDiscount }
import ./extras { Extra }
import ./statements { Stage, Statement }
import ./units { Money, Percent }

pub fn add_routes(edit router: http.Router<User>) {
  router.query("GET /events/:event/bills/:account_id", show)
}

// `balance_due` is below 0 if the hall owes the host a refund. `discounts` are the whole event's.
// So are `pending_extras`, which aren't in any of the amounts.
data Bill is Json {
  account_id: Int,
  stage: Stage,
  discounts: List<ListedDiscount>,
  service_percent: Percent,
  tax_percent: Percent,
  event_total: Money,
  share: Charges,
  deposits: List<Deposit>,
  balance_due: Money,
  pending_extras: List<Extra>,
}

// Returns none if the account isn't one of the hosts'.
fn bill_for(account_id: Int, statement: Statement, deposits: [Deposit]) -> Bill? {
  claim (result is not none) == statement.shares.any(share => share.account_id == account_id)
  claim if result is some(bill) {
    statement.shares.any(share => share.account_id == account_id and share.charges == bill.share)
      and bill.pending_extras == statement.pending_extras
  }

  claim if result is some(bill) {
    bill.account_id == account_id
      and bill.stage == statement.stage
      and bill.discounts == statement.discounts
      and bill.service_percent == statement.service_percent
      and bill.tax_percent == statement.tax_percent
      and bill.event_total == statement.charges.total
  }

  // A host is shown each of their own deposits once, and nobody else's, and is credited with those.
  claim if result is some(bill) {
    bill.deposits == deposits.filter(deposit => deposit.account_id == account_id)
      and bill.balance_due == bill.share.total - bill.deposits.sum(deposit => deposit.amount)
  }

  share = try statement.shares.first_where(each => each.account_id == account_id)
  own = deposits.filter(deposit => deposit.account_id == account_id)
  paid = own.sum(deposit => deposit.amount)
  Bill {
    account_id,
    stage: statement.stage,
    discounts: statement.discounts,
    service_percent: statement.service_percent,
    tax_percent: statement.tax_percent,
    event_total: statement.charges.total,
    share: share.charges,
    deposits: own,
    balance_due: share.charges.total - paid,
    pending_extras: statement.pending_extras,
  }
}

// Nothing on a host's bill depends on what the other hosts have paid.
pub proof fn other_deposits_change_nothing(
  account_id: Int,
  statement: Statement,
  these: [Deposit],
  those: [Deposit],
) {
  require these.filter(deposit => deposit.account_id == account_id)
    == those.filter(deposit => deposit.account_id == account_id)
  claim if bill_for(account_id, statement, these) returns one
      and bill_for(account_id, statement, those) returns other {
    one == other
  }
}

fn show(viewer: Viewer, edit tx: Tx, account_id: Int) -> Bill {
  paid = deposits.paid_by(edit tx, viewer, account_id)
  error.found(bill_for(account_id, statements.work_out(edit tx, viewer.scope), paid))
}
