// Staff take an amount off one part of an event's cost.
import format
import json { Json }
import sql { Row }
import server/db { Tx }
import server/http { Created }
import server/row
import server/verbs { Verbs }
import ./access { Clerk, User }
import ./common { Added, check_room }
import ./parts { Part, Parts }
import ./units { Cost, DiscountAmount, Money, Name }

pub fn add_routes(edit router: http.Router<User>) {
  router.change("POST /events/:event/discounts", record)
  router.change("DELETE /events/:event/discounts/:id", void)
}

const max_discounts = 100

// `amount` is what staff recorded, which may be more than there is to take off.
pub data Discount is Json, Row { id: Int, name: Text, part: Part, amount: DiscountAmount }

spec fn offered(discounts: [Discount], part: Part) -> Money {
  discounts.sum(discount => if discount.part == part { discount.amount } else { 0 })
}

// Whether each part loses what its own discounts come to, or all that it costs if that's less.
pub spec fn is_discount_by_part(lost: Parts, costs: Parts, discounts: [Discount]) -> Bool {
  lost.meals == min(costs.meals, offered(discounts, :meals))
    and lost.bottles == min(costs.bottles, offered(discounts, :bottles))
    and lost.extras == min(costs.extras, offered(discounts, :extras))
    and lost.top_up == min(costs.top_up, offered(discounts, :top_up))
}

// A discount as it's listed, with what it really took off the whole event.
pub data ListedDiscount is Json { discount: format.Flat<Discount>, taken_off: Cost }

// Whether each discount is listed, and takes off all that it can of what the older ones have left.
pub spec fn are_used_in_order(
  listed: [ListedDiscount],
  costs: Parts,
  discounts: [Discount],
) -> Bool {
  listed.size == discounts.size and every i, discount in discounts {
    left = max(costs.get(discount.part) - offered(discounts[..i], discount.part), 0)
    listed[i].discount.value == discount and listed[i].taken_off == min(discount.amount, left)
  }
}

spec fn taken_off_part(listed: [ListedDiscount], part: Part) -> Money {
  listed.sum(each => if each.discount.value.part == part { each.taken_off } else { 0 })
}

// Works out what each discount takes off. Every other amount of discount is a sum of these.
pub fn itemize(costs: Parts, discounts: [Discount]) -> List<ListedDiscount> {
  claim are_used_in_order(result, costs, discounts)
  claim every part: Part {
    taken_off_part(result, part) == min(costs.get(part), offered(discounts, part))
  }

  var listed = List<ListedDiscount>()
  for at, discount in discounts {
    invariant every part: Part {
      taken_off_part(listed, part) == min(costs.get(part), offered(discounts[..at], part))
    }

    left = costs.get(discount.part) - sum_for(discount.part, listed)
    listed.push(ListedDiscount {
      discount: format.Flat(discount),
      taken_off: min(discount.amount, left),
    })
  }

  listed
}

pub fn by_part(listed: [ListedDiscount]) -> Parts {
  claim result.meals + result.bottles + result.extras + result.top_up
    == listed.sum(each => each.taken_off)

  Parts {
    meals: sum_for(:meals, listed),
    bottles: sum_for(:bottles, listed),
    extras: sum_for(:extras, listed),
    top_up: sum_for(:top_up, listed),
  }
}

fn sum_for(part: Part, listed: [ListedDiscount]) -> Cost {
  claim result == taken_off_part(listed, part)

  listed.sum(each => if each.discount.value.part == part { Money(each.taken_off) } else { 0 })
}

data NewDiscount is Json { name: Name, part: Part, amount: DiscountAmount }

fn record(clerk: Clerk, edit tx: Tx, new: NewDiscount) -> Created<Added> {
  check_room(edit tx, clerk.discounts().read_only(), max_discounts)
  Created(row.required(tx.execute_one<Added>("""
    insert into {clerk.discounts()} (name, part, amount)
    values ({new.name}, {new.part}, {new.amount}) returning id
    """)))
}

fn void(clerk: Clerk, edit tx: Tx, id: Int) {
  tx.must_change("update {clerk.discounts()} set voided_at = now() where id = {id}")
}
