// How the cutoff limits changes to an order.
import ./units { Count }

// How many of one dish the signed order has, and how many a new one asks for.
pub data Revision { signed: Count, wanted: Count }

pub fn is_guaranteed(now: Moment, cutoff_at: Moment) -> Bool { now >= cutoff_at }

// Each dish is held and not just their sum, or the guests who drop out could all be moved to the
// cheapest dish.
pub fn may_revise(dishes: [Revision], now: Moment, cutoff_at: Moment) -> Bool {
  claim result == (now < cutoff_at or every dish in dishes { dish.wanted >= dish.signed })

  // The hall is never left with fewer guests than it was promised.
  claim if result and now >= cutoff_at {
    dishes.sum(dish => dish.wanted) >= dishes.sum(dish => dish.signed)
  }

  not is_guaranteed(now, cutoff_at) or dishes.all(dish => dish.wanted >= dish.signed)
}

test "the guarantee begins at the cutoff itself" {
  (fewer, cutoff_at) = ([Revision { signed: 2, wanted: 1 }], Moment.epoch() + 1h)
  expect may_revise(fewer, cutoff_at - 1ms, cutoff_at)
  expect not may_revise(fewer, cutoff_at, cutoff_at)
}
