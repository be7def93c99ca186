part of charges

proof fn sums_add(all: [Money], a: [Money], b: [Money], c: [Money]) {
  require a.size == all.size and b.size == all.size and c.size == all.size
  require every i, each in all { each == a[i] + b[i] + c[i] }
  claim all.sum() == a.sum() + b.sum() + c.sum()
}

proof fn shares_add_up(
  shares: [Charges],
  event: Charges,
  costs: [Parts],
  offs: [Parts],
  services: [Money],
  taxes: [Money],
) {
  require costs.size == shares.size and add_up_to(costs, event.parts())
  require offs.size == shares.size and add_up_to(offs, event.off)
  require services.size == shares.size and services.sum() == event.service
  require taxes.size == shares.size and taxes.sum() == event.tax
  require every i, share in shares { share.parts() == costs[i] and share.off == offs[i] }
  require every i, share in shares { share.service == services[i] and share.tax == taxes[i] }
  claim shares.sum(share => share.meals) == event.meals
  claim shares.sum(share => share.bottles) == event.bottles
  claim shares.sum(share => share.extras) == event.extras
  claim shares.sum(share => share.top_up) == event.top_up
  claim shares.sum(share => share.service) == event.service
  claim shares.sum(share => share.tax) == event.tax
  claim shares.sum(share => share.discount) == event.discount
  claim shares.sum(share => share.total) == event.total

  prove shares.sum(share => share.off.meals) == event.off.meals
  prove shares.sum(share => share.off.bottles) == event.off.bottles
  prove shares.sum(share => share.off.extras) == event.off.extras
  prove shares.sum(share => share.off.top_up) == event.off.top_up
}
