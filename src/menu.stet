// Staff price the dishes and bottles that an event's hosts can order. A price never changes, so an
// order that's signed keeps its value.
import json { Json }
import sql { Row }
import server/db { Tx }
import server/http { Created }
import server/row
import server/verbs { Verbs }
import ./access { Clerk, Scope, User, Viewer }
import ./common { Added, check_room }
import ./units { Name, Price }

pub fn add_routes(edit router: http.Router<User>) {
  router.change("POST /events/:event/menu", add_item)
  router.query("GET /events/:event/menu", show)
  router.change("DELETE /events/:event/menu/:id", remove_item)
}

const max_items = 200

pub type Kind = meal | bottle
pub Kind is Json
pub Kind is Row

// `added_after_version` is the order that was the latest when the item was put on the menu. It's
// none if no order had been signed, or if the item is older than that column.
pub data Item is Row {
  id: Int,
  kind: Kind,
  name: Text,
  price: Price,
  added_after_version: Int? = none,
}

pub Item is Json { skip added_after_version }

pub fn items(edit tx: Tx, scope: Scope) -> List<Item> {
  tx.all<Item>("select * from {scope.menu()} order by id")
}

data NewItem is Json { kind: Kind, name: Name, price: Price }

fn add_item(clerk: Clerk, edit tx: Tx, new: NewItem) -> Created<Added> {
  check_room(edit tx, clerk.scope.menu(), max_items)
  Created(row.required(tx.execute_one<Added>("""
    insert into {clerk.menu()} (kind, name, price) values ({new.kind}, {new.name}, {new.price})
    returning id
    """)))
}

// A foreign key refuses this with 409 if anything refers to the item.
fn remove_item(clerk: Clerk, edit tx: Tx, id: Int) {
  tx.must_change("delete from {clerk.menu()} where id = {id}")
}

data Menu is Json { items: List<Item> }

fn show(viewer: Viewer, edit tx: Tx) -> Menu { Menu { items: items(edit tx, viewer.scope) } }
