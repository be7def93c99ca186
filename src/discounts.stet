// Staff take an amount off one part of an event's cost.
import json { Json }
import sql { Row }
import server/db { Tx }
import server/http { Created }
import server/row
import server/verbs { Verbs }
import ./access { Clerk, User }
import ./common { Added, check_room }
import ./units { Name, Payment }

pub fn add_routes(edit router: http.Router<User>) {
  router.change("POST /events/:event/discounts", record)
  router.change("DELETE /events/:event/discounts/:id", void)
}

const max_discounts = 100

pub type Part = meals | bottles | extras | top_up
pub Part is Json
pub Part is Row

// `amount` is what staff recorded, which may be more than there is to take off.
pub data Discount is Json, Row { id: Int, name: Text, part: Part, amount: Payment }

data NewDiscount is Json { name: Name, part: Part, amount: Payment }

fn record(clerk: Clerk, edit tx: Tx, new: NewDiscount) -> Created<Added> {
  check_room(edit tx, clerk.discounts().read_only(), max_discounts)
  Created(row.required(tx.execute_one<Added>("""
    insert into {clerk.discounts()} (name, part, amount)
    values ({new.name}, {new.part}, {new.amount}) returning id
    """)))
}

fn void(clerk: Clerk, edit tx: Tx, id: Int) {
  tx.must_change("update {clerk.discounts()} set voided_at = now() where id = {id}")
}
