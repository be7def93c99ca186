// How changes to an order are limited. Its dishes are held from the cutoff, and its bottles from
// the start of the event.
import ./units { Count }

// How many of one item the signed order has, and how many a new one asks for.
pub data Revision { signed: Count, wanted: Count }

pub fn is_guaranteed(now: Moment, cutoff_at: Moment) -> Bool { now >= cutoff_at }

// Each item is held and not just their sum, or the guests who drop out could all be moved to the
// cheapest dish.
pub fn may_revise(items: [Revision], now: Moment, held_from: Moment) -> Bool {
  claim result == (now < held_from or every item in items { item.wanted >= item.signed })

  // The hall is never left with fewer guests than it was promised.
  claim if result and now >= held_from {
    items.sum(item => item.wanted) >= items.sum(item => item.signed)
  }

  // However many bottles have been drunk, none that the order covered is left without it.
  claim every opened: Int {
    if result and now >= held_from {
      every item in items { min(item.wanted, opened) >= min(item.signed, opened) }
    }
  }

  now < held_from or lowers_none(items)
}

pub fn lowers_none(items: [Revision]) -> Bool { items.all(item => item.wanted >= item.signed) }

test "the guarantee begins at the cutoff itself" {
  cutoff_at = Moment.epoch() + 1h
  expect not is_guaranteed(cutoff_at - 1ms, cutoff_at) and is_guaranteed(cutoff_at, cutoff_at)
}

test "a count is held from that very moment" {
  (fewer, held_from) = ([Revision { signed: 2, wanted: 1 }], Moment.epoch() + 1h)
  expect may_revise(fewer, held_from - 1ms, held_from)
  expect not may_revise(fewer, held_from, held_from)
}
