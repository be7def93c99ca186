// Staff record what's requested beyond the order, and an authorized host approves or declines it.
import error
import json { Json }
import sql { Row }
import server/db { Page, Tx }
import server/http { Created }
import server/row
import server/verbs { Verbs }
import ./access { AuthorizedHost, Clerk, User, Viewer }
import ./common { Added, Paging, check_room }
import ./units { Money, Name, Price, Quantity }

pub fn add_routes(edit router: http.Router<User>) {
  router.change("POST /events/:event/extras", request)
  router.query("GET /events/:event/extras", list)
  router.change("POST /events/:event/extras/:id/approve", approve)
  router.change("POST /events/:event/extras/:id/decline", decline)
  router.change("DELETE /events/:event/extras/:id", void)
}

const max_extras = 2_000

pub type Status = pending | approved | declined
pub Status is Json
pub Status is Row

// `price` is for each one.
pub data Extra is Json, Row {
  id: Int,
  name: Text,
  price: Price,
  quantity: Quantity,
  status: Status,
  decided_by: Int?,
  decided_at: Moment?,
}

pub fn Extra.amount(self) -> Money { @price * @quantity }

data NewExtra is Json { name: Name, price: Price, quantity: Quantity = 1 }

fn request(clerk: Clerk, edit tx: Tx, new: NewExtra) -> Created<Added> {
  Created(add(edit tx, clerk, new.name, new.price, new.quantity))
}

// Bottles beyond the order name the serving that opened them.
pub fn add(
  edit tx: Tx,
  clerk: Clerk,
  name: Str,
  price: Price,
  quantity: Quantity,
  serving_id: Int? = none,
) -> Added {
  check_room(edit tx, clerk.scope.extras(), max_extras)
  row.required(tx.execute_one<Added>("""
    insert into {clerk.extras()} (name, price, quantity, serving_id)
    values ({name}, {price}, {quantity}, {serving_id}) returning id
    """))
}

fn list(viewer: Viewer, edit tx: Tx, paging: Paging) -> Page<Extra> {
  tx.page<Extra>(viewer.scope.extras(), "id", paging.page())
}

fn approve(host: AuthorizedHost, edit tx: Tx, id: Int) { decide(edit tx, host, id, :approved) }

fn decline(host: AuthorizedHost, edit tx: Tx, id: Int) { decide(edit tx, host, id, :declined) }

// The first decision stands, since staff may already have acted on it.
fn decide(edit tx: Tx, host: AuthorizedHost, id: Int, decision: Status) {
  extra = error.found(tx.find<Extra>(host.scope.extras(), id))
  if extra.status != :pending {
    fail error.conflict("that's already been {extra.status}", code: "already_decided")
  }

  tx.must_change("""
    update {host.extras()}
    set status = {decision}, decided_by = {host.account_id}, decided_at = now() where id = {id}
    """)
}

// This is for an extra that was a mistake, wasn't delivered or is on the house.
fn void(clerk: Clerk, edit tx: Tx, id: Int) {
  tx.must_change("update {clerk.extras()} set voided_at = now() where id = {id}")
}
