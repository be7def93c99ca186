// Staff book an event for its hosts.
import error
import format
import json { Json }
import sql { Row }
import server/db { Page, Tx }
import server/http { Created, MaybeStaff }
import server/row
import server/verbs { Verbs }
import ./access { Accounts, Clerk, Event, Registrar, User, Viewer }
import ./hosts { Host, every_part_has_a_payer, max_hosts }
import ./units { Amount, Name, Percent, Time }
import ./common { Added, Paging }

pub fn add_routes(edit router: http.Router<User>) {
  router.change("POST /events", book)
  router.read("GET /events", list)
  router.query("GET /events/:event", show)
  router.change("PUT /events/:event/hosts", replace_hosts)
  router.change("PUT /events/:event/rates", change_rates)
}

data Booking is Json {
  name: Name,
  starts_at: Time,
  cutoff_at: Time,
  minimum_spend: Amount,
  service_percent: Percent = 0,
  tax_percent: Percent = 0,
  hosts: List<Host>,
}

fn book(registrar: Registrar, edit tx: Tx, booking: Booking) -> Created<Added> {
  check_dates(booking.cutoff_at, booking.starts_at)
  check_hosts(edit tx, registrar.accounts().read_only(), booking.hosts)

  event = row.required(tx.execute_one<Added>("""
    insert into {registrar.events()}
      (name, starts_at, cutoff_at, minimum_spend, service_percent, tax_percent)
    values ({booking.name}, {booking.starts_at}, {booking.cutoff_at}, {booking.minimum_spend},
      {booking.service_percent}, {booking.tax_percent})
    returning id
    """))
  _ = tx.insert_all(registrar.hosts_of_new_event(event.id), booking.hosts)
  Created(event)
}

pub fn check_dates(cutoff_at: Time, starts_at: Time) {
  error.check(
    cutoff_at <= starts_at,
    "the cutoff can't be after the event starts",
    code: "cutoff_after_start",
  )
}

fn check_hosts(edit tx: Tx, accounts: sql.Rows<Accounts>, all: [Host]) {
  error.check(all.size <= max_hosts, "an event has at most {max_hosts} hosts", code: "too_many")
  error.check(
    all.any(host => host.is_authorized),
    "at least one host has to be authorized",
    code: "nobody_authorized",
  )
  error.check(
    every_part_has_a_payer(all),
    "meals, bottles and extras each need a host whose weight is above 0",
    code: "part_unpaid",
  )

  // Staff can't be hosts, or they could approve the extras that they record.
  ids = all.map(host => host.account_id)
  customers = row.required(tx.one<Int>("""
    select count(*) from {accounts} where id = any({ids}) and role = 'customer'
    """))
  error.check(
    customers == all.size,
    "each host has to be a different customer's account",
    code: "bad_host",
  )
}

fn list(user: MaybeStaff<User>, paging: Paging) -> Page<Event> {
  db.page<Event>(access.visible_events(user), "id", paging.page())
}

data NamedHost is Json, Row { name: Text, host: format.Flat<Host> }
data EventWithHosts is Json { event: format.Flat<Event>, hosts: List<NamedHost> }

fn show(viewer: Viewer, edit tx: Tx) -> EventWithHosts {
  named = tx.all<NamedHost>("""
    select host.*, account.name from {viewer.scope.hosts()}
    join {viewer.scope.host_names()} account on account.id = host.account_id
    order by host.account_id
    """)
  EventWithHosts { event: format.Flat(viewer.scope.event), hosts: named }
}

data NewHosts is Json { hosts: List<Host> }

// Changes who pays what, and who's authorized. What a host has already signed or approved stands,
// and the database refuses with 409 to drop one who has done that, or whose deposit isn't voided.
fn replace_hosts(clerk: Clerk, edit tx: Tx, new: NewHosts) {
  check_hosts(edit tx, clerk.accounts(), new.hosts)
  ids = new.hosts.map(host => host.account_id)
  tx.execute("delete from {clerk.hosts()} where account_id <> all({ids})")

  kept = tx.all<Host>("select * from {clerk.scope.hosts()}")
  for host in new.hosts {
    match kept.first_where(each => each.account_id == host.account_id) {
      some(before) => tx.save(clerk.hosts(), before, host)
      none => tx.insert(clerk.hosts(), host)
    }
  }
}

data NewRates is Json { service_percent: Percent, tax_percent: Percent }

fn change_rates(clerk: Clerk, edit tx: Tx, new: NewRates) {
  tx.must_change(clerk.set_rates(new.service_percent, new.tax_percent))
}
