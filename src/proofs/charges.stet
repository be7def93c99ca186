part of charges

proof fn sums_add(all: [Money], a: [Money], b: [Money], c: [Money]) {
  require a.size == all.size and b.size == all.size and c.size == all.size
  require every i, each in all { each == a[i] + b[i] + c[i] }
  claim all.sum() == a.sum() + b.sum() + c.sum()
}

proof fn shares_add_up(
  shares: [Charges],
  event: Charges,
  costs: [Parts],
  discounts: [Parts],
  services: [Money],
  taxes: [Money],
) {
  require costs.size == shares.size and add_up_to(costs, event.parts())
  require discounts.size == shares.size and add_up_to(discounts, event.discount_by_part)
  require services.size == shares.size and services.sum() == event.service
  require taxes.size == shares.size and taxes.sum() == event.tax
  require every i, share in shares {
    share.parts() == costs[i] and share.discount_by_part == discounts[i]
  }

  require every i, share in shares { share.service == services[i] and share.tax == taxes[i] }
  claim shares.sum(share => share.meals) == event.meals
  claim shares.sum(share => share.bottles) == event.bottles
  claim shares.sum(share => share.extras) == event.extras
  claim shares.sum(share => share.top_up) == event.top_up
  claim shares.sum(share => share.service) == event.service
  claim shares.sum(share => share.tax) == event.tax
  claim shares.sum(share => share.discount) == event.discount
  claim shares.sum(share => share.total) == event.total

  prove shares.sum(share => share.discount_by_part.meals) == event.discount_by_part.meals
  prove shares.sum(share => share.discount_by_part.bottles) == event.discount_by_part.bottles
  prove shares.sum(share => share.discount_by_part.extras) == event.discount_by_part.extras
  prove shares.sum(share => share.discount_by_part.top_up) == event.discount_by_part.top_up
}
