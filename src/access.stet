// Who is calling, and which rows they may reach. A statement takes each table from one of these
// functions, which narrows it to the caller's rows, so a handler can't forget to.

import error
import json { Json }
import keys
import sql { Row }
import server/auth
import server/db { Tx }
import server/http { MaybeStaff, SignedIn, Staff }
import server/tables
import server/verbs
import ./units { Amount, Percent }

// ## Signing in

// In order of rank, since the library knows a role by its number.
pub type Role = customer | staff
pub Role is Json
pub Role is Row

// The first migration adds this account, which is staff.
pub const admin_id = 1

// Who signed in, and with which stored token. The admin's token isn't stored.
pub type User { account_id: Int, token_hash: [u8; 32]? }

fn User.name(self) -> Text { "{@account_id}" }

data TokenOwner is Row { id: Int, role: Role }

// The admin's token is a setting. Every other is stored, as its hash.
pub fn sign_in(request: http.SignInRequest, admin_token: keys.Key) -> auth.SignIn<User> {
  proof = auth.verify_key("ADMIN_TOKEN", request.bearer(), admin_token) catch e {
    return auth.key_unavailable(e)
  }

  if proof is not none {
    admin = User { account_id: admin_id, token_hash: none }
    return auth.by_proof_lookup_with_id(proof, _ => :found(admin, Int(Role.staff)), User.name)
  }

  auth.by_hash_with_id(request.bearer(), find_user, User.name)
}

fn find_user(take hash: [u8; 32]) -> auth.LookupResult<User> {
  owner = Accounts.whole().find_by_token<TokenOwner>("token_hash", hash) else return :unknown
  :found(User { account_id: owner.id, token_hash: hash }, Int(owner.role))
}

// A request is signed in before its body has come, and its token may have been ended since. So a
// change looks again, and keeps the account locked until it commits. The lock isn't a shared one,
// or a stream of overlapping writes could keep the token from being replaced.
fn hold_token(edit tx: Tx, user: User) {
  hash = user.token_hash else return
  held = tx.one<Int>("""
    select id from {Accounts.rows()} where id = {user.account_id} and token_hash = {hash}
    for no key update
    """)
  if held is none {
    fail error.new(401, "that token has been ended", code: "token_ended")
  }
}

// ## Accounts

pub type Accounts {}

Accounts is tables.Shared {
  name = "account"
  fixed = ["role"]
}

// A member of staff, who adds accounts and books events.
pub check Registrar {}

pub Registrar is verbs.Caller<User> {
  checks = ["staff"]

  fn admit(take by: Staff<User>, _given: (), edit tx: Tx) -> Registrar {
    hold_token(edit tx, by.id)
    Registrar {}
  }
}

pub fn Registrar.accounts(self) -> sql.Writable<Accounts, sql.Everyone> { Accounts.rows() }

pub data Account is Json, Row { id: Int, name: Text, role: Role }

// These rows have no column for a token.
pub fn all_accounts(_: Staff<User>) -> sql.Rows<Account> {
  "select id, name, role from {Accounts.rows()}"
}

// ## Events
// Staff see every event, and a customer those that they host. Every other table's rows belong to
// an event.

pub type Events {}

Events is tables.Shared {
  name = "event"
  fixed = ["minimum_spend"]
}

// holds.stet says what the two floors are.
pub data Event is Row {
  id: Int,
  name: Text,
  starts_at: Moment,
  cutoff_at: Moment,
  minimum_spend: Amount,
  service_percent: Percent,
  tax_percent: Percent,
  settled_at: Moment?,
  dishes_floor_version: Int = 0,
  bottles_floor_version: Int = 0,
  settled_by_shortfall_rule: Bool = false,
}

pub Event is Json {
  skip dishes_floor_version
  skip bottles_floor_version
  skip settled_by_shortfall_rule
}

pub fn Event.check_started(self) {
  if Clock.now() < @starts_at {
    fail error.conflict("the event hasn't started", code: "not_started")
  }
}

pub type Hosts {}

Hosts is tables.OfParent {
  Parent = Events
  name = "host"
  parent_column = "event_id"
}

pub type MenuItems {}

MenuItems is tables.OfParent {
  Parent = Events
  name = "menu_item"
  parent_column = "event_id"
  fixed = ["kind", "name", "price"]
}

pub type Orders {}

Orders is tables.OfParent {
  Parent = Events
  name = "signed_order"
  mentions = ["signed_by"]
  parent_column = "event_id"
}

pub type OrderLines {}

OrderLines is tables.OfParent {
  Parent = Events
  name = "order_line"
  mentions = ["version", "item_id"]
  parent_column = "event_id"
}

pub type Extras {}

// A record that's been voided is kept, but no statement sees it.
Extras is tables.OfParent {
  Parent = Events
  name = "extra"
  parent_column = "event_id"
  shown_if = "extra.voided_at is null"
  mentions = ["decided_by", "serving_id"]
  outlives = ["serving_id"]  // The route that voids a serving voids its extra too.
}

pub type Servings {}

Servings is tables.OfParent {
  Parent = Events
  name = "serving"
  parent_column = "event_id"
  shown_if = "serving.voided_at is null"
  mentions = ["item_id", "replaces_item_id"]
}

pub type Deposits {}

Deposits is tables.OfParent {
  Parent = Events
  name = "deposit"
  parent_column = "event_id"
  shown_if = "deposit.voided_at is null"
  mentions = ["account_id"]
}

pub type Discounts {}

Discounts is tables.OfParent {
  Parent = Events
  name = "discount"
  parent_column = "event_id"
  shown_if = "discount.voided_at is null"
}

fn hosted_by(user: SignedIn<User>) -> sql.Writable<Events, sql.Everyone> {
  all_hosts = Hosts.under(Events.rows().as_parents()).readable()
  Events.rows().where(
    "id in (select host.event_id from {all_hosts} where host.account_id = {user.id.account_id})"
  )
}

pub fn visible_events(user: MaybeStaff<User>) -> sql.Rows<Events> {
  if user.staff is none { hosted_by(user.caller).read_only() } else { Events.rows().read_only() }
}

pub fn Registrar.events(self) -> sql.Writable<Events, sql.Everyone> { Events.rows() }

pub fn Registrar.hosts_of_new_event(self, id: Int) -> sql.Writable<Hosts> {
  Hosts.under(Events.rows().as_parents()).writable().under_parent(id)
}

// ## Reading an event

// The event that a caller has been let into.
pub check Scope { pub readonly event: Event }

fn Scope.parent(self) -> sql.Parents<Events> {
  Events.rows().where("id = {@event.id}").as_parents()
}

pub fn Scope.hosts(self) -> sql.Rows<Hosts> { Hosts.under(@parent()).readable() }

pub fn Scope.menu(self) -> sql.Rows<MenuItems> { MenuItems.under(@parent()).readable() }

pub fn Scope.orders(self) -> sql.Rows<Orders> { Orders.under(@parent()).readable() }

pub fn Scope.order_lines(self) -> sql.Rows<OrderLines> { OrderLines.under(@parent()).readable() }

pub fn Scope.extras(self) -> sql.Rows<Extras> { Extras.under(@parent()).readable() }

pub fn Scope.servings(self) -> sql.Rows<Servings> { Servings.under(@parent()).readable() }

pub fn Scope.discounts(self) -> sql.Rows<Discounts> { Discounts.under(@parent()).readable() }

pub data AccountName is Row { id: Int, name: Text }

pub fn Scope.host_names(self) -> sql.Rows<AccountName> {
  "select id, name from {Accounts.rows()} where id in (select host.account_id from {@hosts()})"
}

pub data InEvent { event: Int }

// Staff, or one of the event's hosts. Anyone else gets 404, as if the event didn't exist.
pub check Viewer { pub readonly scope: Scope, account_id: Int, is_staff: Bool }

pub Viewer is verbs.Caller<User> {
  checks = ["staff or host"]
  may_write = false

  fn admit(take by: MaybeStaff<User>, given: InEvent, edit tx: Tx) -> Viewer {
    event = error.found(tx.find<Event>(visible_events(by), given.event))
    Viewer {
      scope: Scope { event },
      account_id: by.caller.id.account_id,
      is_staff: by.staff is not none,
    }
  }
}

// Staff see every host's deposits, and a host only their own.
pub fn Viewer.deposits_of(self, payer: Int) -> sql.Rows<Deposits> {
  claim fails == not (@is_staff or payer == @account_id)

  if not @is_staff and payer != @account_id { fail error.forbidden("that's another host's") }
  Deposits.under(@scope.parent()).readable().where("account_id = {payer}")
}

// ## Changing an event
// Each caller below locks the event's row before its handler runs. So the changes to one event take
// turns, and what a handler has read is still true when it commits.

fn lock(edit tx: Tx, events: sql.Writable<Events, sql.Everyone>, id: Int) -> Scope {
  Scope { event: error.found(tx.one<Event>("select * from {events} where id = {id} for update")) }
}

pub fn Scope.check_unsettled(self) {
  if @event.settled_at is not none { fail error.conflict("the event is settled", code: "settled") }
}

// Every change to an event's records comes through here, so none can follow the settlement. That
// isn't tested in `admit`, so that a retry of an earlier change still gets its first reply.
fn Scope.writable<T: tables.OfParent of Events>(self) -> sql.Writable<T> {
  claim if @event.settled_at is not none { fails }

  @check_unsettled()
  T.under(@parent()).writable().under_parent(@event.id)
}

// A member of staff, who keeps the event's records.
pub check Clerk { pub readonly scope: Scope }

pub Clerk is verbs.Caller<User> {
  checks = ["staff"]

  fn admit(take by: Staff<User>, given: InEvent, edit tx: Tx) -> Clerk {
    hold_token(edit tx, by.id)
    Clerk { scope: lock(edit tx, Events.rows(), given.event) }
  }
}

pub fn Clerk.accounts(self) -> sql.Rows<Accounts> { Accounts.rows().read_only() }

pub fn Clerk.hosts(self) -> sql.Writable<Hosts> { @scope.writable<Hosts>() }

pub fn Clerk.menu(self) -> sql.Writable<MenuItems> { @scope.writable<MenuItems>() }

pub fn Clerk.extras(self) -> sql.Writable<Extras> { @scope.writable<Extras>() }

pub fn Clerk.servings(self) -> sql.Writable<Servings> { @scope.writable<Servings>() }

pub fn Clerk.deposits(self) -> sql.Writable<Deposits> { @scope.writable<Deposits>() }

pub fn Clerk.discounts(self) -> sql.Writable<Discounts> { @scope.writable<Discounts>() }

pub fn Clerk.set_rates(self, service_percent: Percent, tax_percent: Percent) -> sql.Statement {
  claim fails == (@scope.event.settled_at is not none)

  @scope.check_unsettled()
  """
    update {Events.rows()} set service_percent = {service_percent}, tax_percent = {tax_percent}
    where id = {@scope.event.id}
    """
}

pub fn Clerk.mark_settled(self) -> sql.Statement {
  @scope.check_unsettled()
  """
    update {Events.rows()} set settled_at = now(), settled_by_shortfall_rule = true
    where id = {@scope.event.id}
    """
}

// A member of staff, who moves the event. Its hosts get 403, as they do from a Clerk's routes, but
// any other customer gets 404.
pub check Scheduler { pub readonly scope: Scope }

pub Scheduler is verbs.Caller<User> {
  checks = ["staff"]

  fn admit(take by: MaybeStaff<User>, given: InEvent, edit tx: Tx) -> Scheduler {
    hold_token(edit tx, by.caller.id)
    if by.staff is none {
      _ = error.found(tx.find<Event>(visible_events(by), given.event))
      fail error.forbidden("only staff may move an event")
    }

    Scheduler { scope: lock(edit tx, Events.rows(), given.event) }
  }
}

pub fn Scheduler.set_dates(self, moved: Event) -> sql.Statement {
  claim fails == (@scope.event.settled_at is not none)

  @scope.check_unsettled()
  """
    update {Events.rows()} set starts_at = {moved.starts_at}, cutoff_at = {moved.cutoff_at},
      dishes_floor_version = {moved.dishes_floor_version},
      bottles_floor_version = {moved.bottles_floor_version}
    where id = {@scope.event.id}
    """
}

// A host who may sign the order and approve extras. Staff and the other hosts get 403.
pub check AuthorizedHost { pub readonly scope: Scope, pub readonly account_id: Int }

pub AuthorizedHost is verbs.Caller<User> {
  checks = ["host", "authorized"]

  fn admit(take by: MaybeStaff<User>, given: InEvent, edit tx: Tx) -> AuthorizedHost {
    hold_token(edit tx, by.caller.id)
    if by.staff is not none { fail not_authorized() }
    scope = lock(edit tx, hosted_by(by.caller), given.event)

    // This is read under the lock, so it's still true at the commit.
    id = by.caller.id.account_id
    is_authorized =
      tx.one<Bool>("select is_authorized from {scope.hosts()} where account_id = {id}")
    if is_authorized != true { fail not_authorized() }
    AuthorizedHost { scope, account_id: id }
  }
}

fn not_authorized() -> error.Error {
  error.forbidden("only an authorized host may do that", code: "not_authorized")
}

pub fn AuthorizedHost.orders(self) -> sql.Writable<Orders> { @scope.writable<Orders>() }

pub fn AuthorizedHost.order_lines(self) -> sql.Writable<OrderLines> {
  @scope.writable<OrderLines>()
}

pub fn AuthorizedHost.extras(self) -> sql.Writable<Extras> { @scope.writable<Extras>() }
