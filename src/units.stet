// The values that requests carry. Their limits are generous for a banquet, and keep every total
// under 16 digits, so that a client which reads JSON numbers as floats loses no cent.

pub type Money = Decimal(2)

// What one meal, bottle or extra costs.
pub type Price = Money where 0 <= it <= 100_000

// A minimum spend or a deposit.
pub type Amount = Money where 0 <= it <= 100_000_000

// How many of an item are ordered.
pub type Count = Int where 0 <= it <= 10_000

// How many of something are served or requested at once.
pub type Quantity = Int where 1 <= it <= 10_000

pub type Name = Text where 1 <= it.char_count() <= 100 and not it.is_blank()

// A host's share of a cost, relative to the other hosts'.
pub type Weight = Int where 0 <= it <= 10_000
