// Staff record what each host has paid in advance.
import clock { random_id }
import error
import json { Json }
import sql { Row }
import server/db { Tx }
import server/http { Created }
import server/row
import server/verbs { Verbs }
import ./access { Clerk, User, Viewer }
import ./common { Added, check_room }
import ./units { Amount, Payment }

pub fn add_routes(edit router: http.Router<User>) {
  router.change("POST /events/:event/deposits", record)
  router.change("DELETE /events/:event/deposits/:id", void)
}

const max_deposits = 1_000

pub data Deposit is Json, Row { id: Int, account_id: Int, amount: Amount, recorded_at: Moment }

// Returns them in the order that they were recorded.
pub fn paid_by(edit tx: Tx, viewer: Viewer, payer: Int) -> List<Deposit> {
  tx.all<Deposit>("""
    select coalesce(public_id, id) as id, account_id, amount, recorded_at
    from {viewer.deposits_of(payer)} order by deposit.id
    """)
}

// If deposits were numbered in order, the gaps in a host's own would count the other hosts'. These
// all have 15 digits, so a client that reads them as floats loses none.
fn new_public_id() -> Int { 100_000_000_000_000 + random_id(900_000_000_000_000) }

data NewDeposit is Json { account_id: Int, amount: Payment }

fn record(clerk: Clerk, edit tx: Tx, new: NewDeposit) -> Created<Added> {
  payer =
    tx.one<Int>("select account_id from {clerk.scope.hosts()} where account_id = {new.account_id}")
  error.check(payer is not none, "that isn't one of this event's hosts", code: "bad_host")
  check_room(edit tx, clerk.deposits().read_only(), max_deposits)
  Created(row.required(tx.execute_one<Added>("""
    insert into {clerk.deposits()} (public_id, account_id, amount)
    values ({new_public_id()}, {new.account_id}, {new.amount}) returning public_id as id
    """)))
}

// This is for a deposit that was a mistake, or that was handed back.
fn void(clerk: Clerk, edit tx: Tx, id: Int) {
  tx.must_change(
    "update {clerk.deposits()} set voided_at = now() where coalesce(public_id, id) = {id}"
  )
}
