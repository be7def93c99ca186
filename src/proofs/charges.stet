part of charges

proof fn sums_add(all: [Money], a: [Money], b: [Money], c: [Money]) {
  require a.size == all.size and b.size == all.size and c.size == all.size
  require every i, each in all { each == a[i] + b[i] + c[i] }
  claim all.sum() == a.sum() + b.sum() + c.sum()
}

// What each share's discount and total are made of is also what their sums are made of.
proof fn totals_add_up(shares: [Charges]) {
  claim shares.sum(share => share.discount)
    == shares.sum(share => share.off.meals)
      + shares.sum(share => share.off.bottles)
      + shares.sum(share => share.off.extras)
      + shares.sum(share => share.off.top_up)
  claim shares.sum(share => share.total)
    == shares.sum(share => share.meals)
      + shares.sum(share => share.bottles)
      + shares.sum(share => share.extras)
      + shares.sum(share => share.top_up)
      - shares.sum(share => share.discount)
      + shares.sum(share => share.service)
      + shares.sum(share => share.tax)
}
