// The relatives who pay for an event. Staff name them at the booking, and may replace them later.
import error
import json { Json }
import sql { Row }
import server/db { Tx }
import server/http
import server/row
import server/verbs { Verbs }
import ./access { Accounts, Clerk, User }
import ./units { Weight }

pub fn add_routes(edit router: http.Router<User>) {
  router.change("PUT /events/:event/hosts", replace_hosts)
}

const max_hosts = 50

// Each part of the cost has its own weights, so one host can pay for the wine alone while all of
// them share the meals. Only an authorized host signs the order and approves extras.
pub data Host is Json {
  account_id: Int,
  is_authorized: Bool,
  meals_weight: Weight,
  bottles_weight: Weight,
  extras_weight: Weight,
}

pub Host is Row { keyed_by = ["account_id"] }

pub fn every_part_has_a_payer(hosts: [Host]) -> Bool {
  hosts.any(host => host.meals_weight > 0)
    and hosts.any(host => host.bottles_weight > 0)
    and hosts.any(host => host.extras_weight > 0)
}

pub fn check_hosts(edit tx: Tx, accounts: sql.Rows<Accounts>, all: [Host]) {
  error.check(all.size <= max_hosts, "an event has at most {max_hosts} hosts", code: "too_many")
  error.check(
    all.any(host => host.is_authorized),
    "at least one host has to be authorized",
    code: "nobody_authorized",
  )
  error.check(
    every_part_has_a_payer(all),
    "meals, bottles and extras each need a host whose weight is above 0",
    code: "part_unpaid",
  )

  // Staff can't be hosts, or they could approve the extras that they record.
  ids = all.map(host => host.account_id)
  customers = row.required(tx.one<Int>("""
    select count(*) from {accounts} where id = any({ids}) and role = 'customer'
    """))
  error.check(
    customers == all.size,
    "each host has to be a different customer's account",
    code: "bad_host",
  )
}

data NewHosts is Json { hosts: List<Host> }

// Changes who pays what, and who's authorized. What a host has already signed or approved stands,
// and the database refuses with 409 to drop one who has done that, or whose deposit isn't voided.
fn replace_hosts(clerk: Clerk, edit tx: Tx, new: NewHosts) {
  check_hosts(edit tx, clerk.accounts(), new.hosts)
  ids = new.hosts.map(host => host.account_id)
  tx.execute("delete from {clerk.hosts()} where account_id <> all({ids})")

  kept = tx.all<Host>("select * from {clerk.scope.hosts()}")
  for host in new.hosts {
    match kept.first_where(each => each.account_id == host.account_id) {
      some(before) => tx.save(clerk.hosts(), before, host)
      none => tx.insert(clerk.hosts(), host)
    }
  }
}
