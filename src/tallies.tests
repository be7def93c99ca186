import ./units { Price }

const beef = 0
const fish = 1
const pasta = 2
const prices: [Price; 3] = [60, 50, 40]

// Returns how many of the beef, the fish and the pasta are billed, and what they cost in all.
fn billed(ordered: [Count; 3], servings: [Serving]) -> (List<Int>, Money) {
  var dishes = List.filled_by(3, id => Tally {
    item: Item { id, kind: :meal, name: "dish", price: prices[id] },
    ordered: ordered[id],
  })

  count_servings(edit dishes, servings)
  lines = bill_meals(dishes).sorted_by(line => line.tally.item.id)
  (lines.map(line => line.billed), lines.sum(line => line.amount))
}

fn plates(item_id: Int, quantity: Quantity, instead_of: Int? = none) -> Serving {
  Serving { item_id, quantity, replaces_item_id: instead_of }
}

test "the guarantee is billed if fewer come, and the plates if more do" {
  expect billed([10, 10, 0], []) == ([10, 10, 0], 1100)
  expect billed([10, 10, 0], [plates(beef, 7), plates(fish, 9)]) == ([10, 10, 0], 1100)
  expect billed([10, 10, 0], [plates(beef, 12), plates(fish, 10)]) == ([12, 10, 0], 1220)
  expect billed([0, 0, 0], []) == ([0, 0, 0], 0)
}

test "a swap is one meal, whether or not the first dish reached the table" {
  expect billed([10, 0, 0], [plates(beef, 10), plates(fish, 2, beef)]) == ([8, 2, 0], 580)
  expect billed([10, 0, 0], [plates(beef, 8), plates(fish, 2)]) == ([8, 2, 0], 580)
  twice = [plates(beef, 10), plates(fish, 2, beef), plates(pasta, 1, fish)]
  expect billed([10, 0, 0], twice) == ([8, 1, 1], 570)
}

test "absent guests are billed for the cheapest dishes that were left" {
  expect billed([10, 10, 0], [plates(beef, 8), plates(fish, 8), plates(pasta, 1)])
    == ([9, 10, 1], 1080)
}

type Dish = Int where 0 <= it <= 2
type Few = Int where 0 <= it <= 6

// The model follows each guest, who eats the last dish that they're given.
test "matches a model with a plate for each guest" (
  ordered: [Few; 3],
  guests: List<(Dish, List<Dish>)>,
) {
  var servings = List<Serving>(), charged = List<Int>()
  var left = List<Int>()
  for dish in [pasta, fish, beef] { left.grow_by(ordered[dish], dish) }
  guarantee = left.size

  for (first, swaps) in guests {
    var eaten = first
    servings.push(plates(first, 1))
    for next in swaps {
      servings.push(plates(next, 1, eaten))
      eaten = next
    }

    charged.push(eaten)
    if left.find(eaten) is some(at) { _ = left.remove(at) }
  }

  while charged.size < guarantee { charged.push(left.remove(0)) }

  counts = List.filled_by(3, dish => charged.count(each => each == dish))
  expect billed([ordered[0], ordered[1], ordered[2]], servings)
    == (counts, charged.sum(dish => prices[dish]))
}
