// Compares what was served with what was ordered, and decides how many of each item are billed.
import json { Json }
import sql { Row }
import ./menu { Item }
import ./units { Cost, Count, Money, Quantity }

// Some plates or bottles of one item. In a swap, they take the place of as many plates of the dish
// that `replaces_item_id` names, which have already been recorded.
pub data Serving is Json, Row { item_id: Int, quantity: Quantity, replaces_item_id: Int? = none }

pub data Tally { item: Item, ordered: Count, served: Int = 0 }

// How many more guests were fed, which for a swap is none.
pub spec fn guests_fed(serving: Serving) -> Int {
  if serving.replaces_item_id is none { serving.quantity } else { 0 }
}

// What the servings leave on the tables of one item: those that were brought, less those that were
// swapped for something else.
pub spec fn net_served(item_id: Int, servings: [Serving]) -> Int {
  servings.sum(serving => if serving.item_id == item_id { serving.quantity } else { 0 })
    - servings.sum(serving => if serving.replaces_item_id == item_id {
      serving.quantity
    } else {
      0
    })
}

pub spec fn has_distinct_items(tallies: [Tally]) -> Bool {
  every j in 0..tallies.size {
    every i in 0..j { tallies[i].item.id != tallies[j].item.id }
  }
}

// Adds the servings to their items' tallies. A dish's count ends up below 0 if more of it was
// swapped than was served.
pub fn count_servings(edit tallies: List<Tally>, servings: [Serving]) {
  // A guest who swaps a dish is counted once.
  claim tallies.sum(tally => tally.served)
    == (old tallies).sum(tally => tally.served) + servings.sum(serving => guests_fed(serving))
  claim tallies.sum(tally => tally.ordered) == (old tallies).sum(tally => tally.ordered)

  // Each plate counts toward its own dish, and nothing else about a tally changes.
  claim tallies.size == old tallies.size
  claim every i, was in old tallies {
    tallies[i].item == was.item and tallies[i].ordered == was.ordered
  }

  claim if has_distinct_items(old tallies) {
    every i, was in old tallies {
      tallies[i].served == was.served + net_served(was.item.id, servings)
    }
  }

  for at, serving in servings {
    invariant if has_distinct_items(old tallies) {
      every i, was in old tallies {
        tallies[i].served == was.served + net_served(was.item.id, servings[..at])
      }
    }

    tallies[position_of(tallies, serving.item_id)].served += serving.quantity
    if serving.replaces_item_id is some(replaced) {
      tallies[position_of(tallies, replaced)].served -= serving.quantity
    }
  }
}

fn position_of(tallies: [Tally], item_id: Int) -> Int {
  tallies.find_where(tally => tally.item.id == item_id) else panic("a foreign key has its item")
}

// Whether each swap of this dish, in the order they were recorded, has plates to replace. Those
// can't come from a later swap, or two swaps could each stand on the other and neither be voided.
// They can come from a later serving, so staff can record a correction and then void the mistake.
pub fn swaps_have_plates(dish_id: Int, servings: [Serving]) -> Bool {
  // No dish is left with fewer than 0 plates, which would take money off the bill.
  claim if result { net_served(dish_id, servings) >= 0 }

  // A dish that no guest swapped away is never refused.
  claim result or servings.any(serving => serving.replaces_item_id == dish_id)

  var plates = servings.sum(
    serving => if serving.item_id == dish_id and serving.replaces_item_id is none {
      Int(serving.quantity)
    } else {
      0
    }
  )
  for at, serving in servings {
    invariant plates >= 0
    invariant plates
      == net_served(dish_id, servings[..at])
        + servings[at..].sum(each => if each.item_id == dish_id and each.replaces_item_id is none {
          Int(each.quantity)
        } else {
          0
        })

    replaced = serving.replaces_item_id else continue
    if serving.item_id == dish_id { plates += serving.quantity }
    if replaced == dish_id { plates -= serving.quantity }
    if plates < 0 { return false }
  }

  true
}

// How many of an item are billed, and what they come to.
pub data BilledLine { tally: Tally, billed: Int, amount: Money }

fn line_for(tally: Tally, billed: Int) -> BilledLine {
  BilledLine { tally, billed, amount: tally.item.price * billed }
}

// Returns a line for each dish, cheapest first. What's left of the guarantee once the served meals
// are counted is billed as dishes that were ordered and not served. The meals cost what these lines
// come to, plus any `shortfall_of` them.
pub fn bill_meals(dishes: [Tally]) -> List<BilledLine> {
  claim result.sum(line => line.billed)
    == max(dishes.sum(dish => dish.ordered), dishes.sum(dish => dish.served))
  claim is_permutation(result.map(line => line.tally), dishes)
  claim result.sum(line => line.tally.ordered) == dishes.sum(dish => dish.ordered)
  claim result.sum(line => line.tally.served) == dishes.sum(dish => dish.served)
  claim every line in result { line.amount == line.tally.item.price * line.billed }

  // The hall is paid for each plate, and nobody pays for one that was neither ordered nor served.
  claim every line in result {
    line.tally.served <= line.billed <= max(line.tally.ordered, line.tally.served)
  }

  // No absent guest is billed for a dish while a cheaper one was left over. With the claims above,
  // that allows only one price for the lines.
  claim every line in result {
    every other in result {
      if line.billed > line.tally.served and other.tally.item.price < line.tally.item.price {
        other.billed >= other.tally.ordered
      }
    }
  }

  // A family that had nothing but what it ordered pays for that order, however few came.
  claim if every dish in dishes { dish.served <= dish.ordered } {
    every line in result { line.billed == line.tally.ordered }
  }

  // If a family met its guarantee, no line bills a plate that it didn't get.
  claim if dishes.sum(dish => dish.served) >= dishes.sum(dish => dish.ordered) {
    every line in result { line.billed == line.tally.served }
  }

  absent_guests = max(dishes.sum(dish => dish.ordered) - dishes.sum(dish => dish.served), 0)
  var unbilled = absent_guests, lines = List<BilledLine>()
  by_price = dishes.sorted_by(dish => dish.item.price)
  for at, dish in by_price {
    invariant lines.map(line => line.tally) == by_price[..at]
    invariant 0 <= unbilled <= by_price[at..].sum(each => max(each.ordered - each.served, 0))
    invariant lines.sum(line => line.billed) + unbilled
      == by_price[..at].sum(each => each.served) + absent_guests
    invariant unbilled == 0 or every line in lines { line.billed >= line.tally.ordered }
    invariant if every each in dishes { each.served <= each.ordered } {
      unbilled == by_price[at..].sum(each => each.ordered - each.served)
        and every line in lines { line.billed == line.tally.ordered }
    }

    uneaten = min(unbilled, max(dish.ordered - dish.served, 0))
    unbilled -= uneaten
    lines.push(line_for(dish, dish.served + uneaten))
  }

  lines
}

// Returns how far the lines fall short of the dishes that were ordered, at their prices.
pub fn shortfall_of(lines: [BilledLine], dishes: [Tally]) -> Cost {
  max(dishes.sum(dish => dish.item.price * dish.ordered) - lines.sum(line => line.amount), 0)
}

// Whether the bottles that were opened are exactly those that `bill_bottles` bills under the order,
// and those that were set aside as extras.
pub spec fn is_each_billed_once(ordered: Int, opened: Int, set_aside: Int) -> Bool {
  min(ordered, opened) + set_aside == opened
}

// Returns how many of some newly opened bottles the order doesn't cover. Those become an extra.
pub fn bottles_beyond_order(before: Tally, opened: Quantity) -> Int {
  claim 0 <= result <= opened

  // Each bottle is billed under the order or becomes an extra, and never both. This is in the words
  // that the proof of `servings.record` needs.
  claim every set_aside: Int {
    if is_each_billed_once(before.ordered, before.served, set_aside) {
      is_each_billed_once(before.ordered, before.served + opened, set_aside + result)
    }
  }

  max(opened - max(before.ordered - before.served, 0), 0)
}

// Whether a record of bottles may be voided, given what the other records opened and set aside.
pub fn may_void_bottles(after: Tally, set_aside: Int) -> Bool {
  claim result == is_each_billed_once(after.ordered, after.served, set_aside)

  set_aside == max(after.served - after.ordered, 0)
}

pub spec fn cost_within_order(bottle: Item, ordered: Int, opened: Int) -> Money {
  bottle.price * min(ordered, opened)
}

// Only the bottles that were both ordered and opened are billed here.
pub fn bill_bottles(bottles: [Tally]) -> List<BilledLine> {
  claim result.map(line => line.tally) == bottles
  claim every line in result {
    line.billed == min(line.tally.ordered, line.tally.served)
      and line.amount == line.tally.item.price * line.billed
  }

  claim result.sum(line => line.amount)
    == bottles.sum(tally => cost_within_order(tally.item, tally.ordered, tally.served))

  bottles.map(tally => line_for(tally, min(tally.ordered, tally.served)))
}
