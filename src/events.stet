// Staff book an event for its hosts, and both can look it up.
import error
import format
import json { Json }
import sql { Row }
import server/db { Page, Tx }
import server/http { Created, MaybeStaff }
import server/row
import server/verbs { Verbs }
import ./access { Event, Registrar, User, Viewer }
import ./hosts { Host, check_hosts }
import ./units { Amount, Name, Percent, Time }
import ./common { Added, Paging }

pub fn add_routes(edit router: http.Router<User>) {
  router.change("POST /events", book)
  router.read("GET /events", list)
  router.query("GET /events/:event", show)
}

data Booking is Json {
  name: Name,
  starts_at: Time,
  cutoff_at: Time,
  minimum_spend: Amount,
  service_percent: Percent = 0,
  tax_percent: Percent = 0,
  hosts: List<Host>,
}

fn book(registrar: Registrar, edit tx: Tx, booking: Booking) -> Created<Added> {
  check_dates(booking.cutoff_at, booking.starts_at)
  check_hosts(edit tx, registrar.accounts().read_only(), booking.hosts)

  event = row.required(tx.execute_one<Added>("""
    insert into {registrar.events()}
      (name, starts_at, cutoff_at, minimum_spend, service_percent, tax_percent)
    values ({booking.name}, {booking.starts_at}, {booking.cutoff_at}, {booking.minimum_spend},
      {booking.service_percent}, {booking.tax_percent})
    returning id
    """))
  _ = tx.insert_all(registrar.hosts_of_new_event(event.id), booking.hosts)
  Created(event)
}

pub fn check_dates(cutoff_at: Time, starts_at: Time) {
  error.check(
    cutoff_at <= starts_at,
    "the cutoff can't be after the event starts",
    code: "cutoff_after_start",
  )
}

fn list(user: MaybeStaff<User>, paging: Paging) -> Page<Event> {
  db.page<Event>(access.visible_events(user), "id", paging.page())
}

data NamedHost is Json, Row { name: Text, host: format.Flat<Host> }
data EventWithHosts is Json { event: format.Flat<Event>, hosts: List<NamedHost> }

fn show(viewer: Viewer, edit tx: Tx) -> EventWithHosts {
  named = tx.all<NamedHost>("""
    select host.*, account.name from {viewer.scope.hosts()}
    join {viewer.scope.host_names()} account on account.id = host.account_id
    order by host.account_id
    """)
  EventWithHosts { event: format.Flat(viewer.scope.event), hosts: named }
}
