// The values that requests carry. Their limits are generous for a banquet, and keep every total
// under 2^46, so that a client which reads JSON numbers as floats loses no cent.
import time

pub type Money = Decimal(2)

// What's billed, or taken off a bill.
pub type Cost = Money where it >= 0

// What one meal, bottle or extra costs.
pub type Price = Money where 0 <= it <= 100_000

// A minimum spend, a deposit or a discount.
pub type Amount = Money where 0 <= it <= 100_000_000

// A new deposit.
pub type Payment = Amount where it > 0

// The most that a discount may take off.
pub type DiscountAmount = Amount where it > 0

// How many of an item are ordered.
pub type Count = Int where 0 <= it <= 10_000

// How many of something are served or requested at once.
pub type Quantity = Int where 1 <= it <= 10_000

pub type Name = Text where 1 <= it.char_count() <= 100 and not it.is_blank()

// RFC 3339 has no way to write any other, so a reply couldn't show it.
pub type Time = Moment
  where time.min_millis <= it.ms() <= time.max_millis, "must be in the years 0 to 9999, in UTC"

// A host's share of a cost, relative to the other hosts'.
pub type Weight = Int where 0 <= it <= 10_000

// The rate of a service charge or a sales tax.
pub type Percent = Decimal(3) where 0 <= it <= 50
