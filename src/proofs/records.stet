part of records

// Only the item with that id adds anything to the sum.
proof fn counts_for_one_dish(items: [Item], id: Int, quantity: Int) {
  require have_distinct_ids(items)
  claim items.sum(item => if item.kind == :meal and item.id == id { quantity } else { 0 })
    == if is_dish(items, id) { quantity } else { 0 }

  if items.size > 0 { counts_for_one_dish(items[..items.size - 1], id, quantity) }
}

// A swap adds to one dish what it takes from another, so the dishes add up to the guests.
proof fn swaps_cancel_out(items: [Item], servings: [Serving]) {
  require have_distinct_ids(items), swap_only_dishes(items, servings)
  claim items.sum(item => if item.kind == :meal { net_served(item.id, servings) } else { 0 })
    == servings.sum(serving => if is_dish(items, serving.item_id) {
      guests_fed(serving)
    } else {
      0
    })

  if servings.last() is some(last) {
    earlier = servings[..servings.size - 1]
    swaps_cancel_out(items, earlier)

    // The last serving adds to one dish, and if it's a swap, takes from another.
    counts_for_one_dish(items, last.item_id, last.quantity)
    if last.replaces_item_id is some(replaced) {
      counts_for_one_dish(items, replaced, last.quantity)
    }
  }
}
