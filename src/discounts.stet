// Staff take an amount off one part of an event's cost.
import format
import json { Json }
import sql { Row }
import server/db { Tx }
import server/http { Created }
import server/row
import server/verbs { Verbs }
import ./access { Clerk, User }
import ./common { Added, check_room }
import ./parts { Parts }
import ./units { Cost, DiscountAmount, Money, Name }

pub fn add_routes(edit router: http.Router<User>) {
  router.change("POST /events/:event/discounts", record)
  router.change("DELETE /events/:event/discounts/:id", void)
}

const max_discounts = 100

pub type Part = meals | bottles | extras | top_up
pub Part is Json
pub Part is Row

// `amount` is what staff recorded, which may be more than there is to take off.
pub data Discount is Json, Row { id: Int, name: Text, part: Part, amount: DiscountAmount }

spec fn offered(discounts: [Discount], part: Part) -> Money {
  discounts.sum(discount => if discount.part == part { discount.amount } else { 0 })
}

// Whether each part loses what its own discounts come to, or all that it costs if that's less.
pub spec fn is_taken_off(off: Parts, costs: Parts, discounts: [Discount]) -> Bool {
  off.meals == min(costs.meals, offered(discounts, :meals))
    and off.bottles == min(costs.bottles, offered(discounts, :bottles))
    and off.extras == min(costs.extras, offered(discounts, :extras))
    and off.top_up == min(costs.top_up, offered(discounts, :top_up))
}

fn off_part(cost: Cost, part: Part, discounts: [Discount]) -> Cost {
  min(cost, discounts.filter(discount => discount.part == part).sum(discount => discount.amount))
}

// Returns what the discounts really take off each part.
pub fn taken_off(costs: Parts, discounts: [Discount]) -> Parts {
  claim is_taken_off(result, costs, discounts)

  Parts {
    meals: off_part(costs.meals, :meals, discounts),
    bottles: off_part(costs.bottles, :bottles, discounts),
    extras: off_part(costs.extras, :extras, discounts),
    top_up: off_part(costs.top_up, :top_up, discounts),
  }
}

// A discount as it's listed, with what it really took off the whole event.
pub data Applied is Json { discount: format.Flat<Discount>, taken_off: Cost }

fn cost_of(costs: Parts, part: Part) -> Cost {
  match part {
    :meals => costs.meals
    :bottles => costs.bottles
    :extras => costs.extras
    :top_up => costs.top_up
  }
}

// Whether each discount is listed, and takes off all that it can of what the older ones have left.
pub spec fn are_used_in_order(listed: [Applied], costs: Parts, discounts: [Discount]) -> Bool {
  listed.size == discounts.size and every i, discount in discounts {
    left = max(cost_of(costs, discount.part) - offered(discounts[..i], discount.part), 0)
    listed[i].discount.value == discount and listed[i].taken_off == min(discount.amount, left)
  }
}

spec fn all_taken_off(costs: Parts, discounts: [Discount]) -> Money {
  min(costs.meals, offered(discounts, :meals))
    + min(costs.bottles, offered(discounts, :bottles))
    + min(costs.extras, offered(discounts, :extras))
    + min(costs.top_up, offered(discounts, :top_up))
}

pub fn itemize(costs: Parts, discounts: [Discount]) -> List<Applied> {
  claim are_used_in_order(result, costs, discounts)
  claim result.sum(applied => applied.taken_off) == all_taken_off(costs, discounts)

  var listed = List<Applied>()
  for at, discount in discounts {
    invariant listed.sum(applied => applied.taken_off) == all_taken_off(costs, discounts[..at])

    cost = cost_of(costs, discount.part)
    left = cost - off_part(cost, discount.part, discounts[..at])
    listed.push(Applied { discount: format.Flat(discount), taken_off: min(discount.amount, left) })
  }

  listed
}

data NewDiscount is Json { name: Name, part: Part, amount: DiscountAmount }

fn record(clerk: Clerk, edit tx: Tx, new: NewDiscount) -> Created<Added> {
  check_room(edit tx, clerk.discounts().read_only(), max_discounts)
  Created(row.required(tx.execute_one<Added>("""
    insert into {clerk.discounts()} (name, part, amount)
    values ({new.name}, {new.part}, {new.amount}) returning id
    """)))
}

fn void(clerk: Clerk, edit tx: Tx, id: Int) {
  tx.must_change("update {clerk.discounts()} set voided_at = now() where id = {id}")
}
