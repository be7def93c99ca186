// What a family pays for an event, and each host's share of that.
part proofs/charges

import json { Json }
import ./hosts { Host, every_part_has_a_payer }
import ./parts { Parts, add_up_to, is_fair, is_fair_share, split }
import ./rates { Rates, is_percent_of, percent_of }
import ./units { Cost, Money }

// The whole event's charges, or one host's share of them. `discount_by_part` isn't sent.
pub type Charges {
  pub readonly meals: Cost,
  pub readonly bottles: Cost,
  pub readonly extras: Cost,
  pub readonly top_up: Cost,
  pub readonly discount_by_part: Parts = Parts(0, 0, 0, 0),
  pub readonly discount: Cost,
  pub readonly service: Cost,
  pub readonly tax: Cost,
  pub readonly total: Money,
}
  claim @total == @meals + @bottles + @extras + @top_up - @discount + @service + @tax
  claim @discount
    == @discount_by_part.meals
      + @discount_by_part.bottles
      + @discount_by_part.extras
      + @discount_by_part.top_up

  // No discount takes a part below 0, so the hall never pays anyone to dine.
  claim @discount_by_part.meals <= @meals
    and @discount_by_part.bottles <= @bottles
    and @discount_by_part.extras <= @extras
    and @discount_by_part.top_up <= @top_up
  claim @total >= 0

pub Charges is Json { skip discount_by_part }

fn Charges.new(costs: Parts, discount_by_part: Parts, service: Cost, tax: Cost) -> Charges {
  proved require discount_by_part.fit_in(costs)

  Parts { meals, bottles, extras, top_up } = costs
  discount = discount_by_part.total()
  total = costs.total() - discount + service + tax
  Charges { meals, bottles, extras, top_up, discount_by_part, discount, service, tax, total }
}

pub fn Charges.parts(self) -> Parts { Parts(@meals, @bottles, @extras, @top_up) }

pub spec fn Charges.are_just_parts(self) -> Bool { @discount == 0 and @service == 0 and @tax == 0 }

spec fn Charges.bearing_service(self) -> Money {
  @meals + @bottles + @extras - (@discount - @discount_by_part.top_up)
}

spec fn Charges.bearing_tax(self) -> Money { @total - @tax }

// Whether the service and the tax are what these rates call for.
pub spec fn Charges.are_at(self, rates: Rates) -> Bool {
  is_percent_of(@service, rates.service_percent, @bearing_service())
    and is_percent_of(@tax, rates.tax_percent, @bearing_tax())
}

pub fn for_event(costs: Parts, discount_by_part: Parts, rates: Rates) -> Charges {
  proved require discount_by_part.fit_in(costs)
  claim result.parts() == costs and result.are_at(rates)
  claim result.discount_by_part == discount_by_part

  left = costs.less(discount_by_part)
  service = percent_of(rates.service_percent, left.without_top_up())
  Charges(costs, discount_by_part, service, percent_of(rates.tax_percent, left.total() + service))
}

// Whether `share` is less than a cent from what `own`, out of `all`, calls for.
spec fn is_in_proportion(share: Money, whole: Money, own: Money, all: Money) -> Bool {
  opaque
  if whole == 0 { share == 0 } else { is_fair(share, whole, own.units, all.units) }
}

// Splits `whole` in proportion to the amounts. They can only all be 0 if it's 0 too.
fn prorate(whole: Cost, amounts: [Money]) -> List<Money> {
  require every amount in amounts { amount >= 0 }
  claim result.size == amounts.size and result.sum() == whole
  claim every i, amount in amounts { is_in_proportion(result[i], whole, amount, amounts.sum()) }

  // Rounding up never gives anyone a discount of more than they owe.
  claim if whole <= amounts.sum() {
    every i, amount in amounts { result[i] <= amount }
  }

  if whole == 0 { return List.filled(amounts.size, 0) }
  split(whole, amounts.map(amount => amount.units))
}

spec fn is_discount_prorated(own_discount: Parts, discount: Parts, own: Parts, all: Parts) -> Bool {
  opaque
  is_in_proportion(own_discount.meals, discount.meals, own.meals, all.meals)
    and is_in_proportion(own_discount.bottles, discount.bottles, own.bottles, all.bottles)
    and is_in_proportion(own_discount.extras, discount.extras, own.extras, all.extras)
    and is_in_proportion(own_discount.top_up, discount.top_up, own.top_up, all.top_up)
}

fn share_part_discount(discount: Cost, cost: Cost, shares: [Money]) -> List<Money> {
  proved require discount <= cost and shares.sum() == cost
  claim result.size == shares.size and result.sum() == discount
  claim every i, share in shares { result[i] <= share }
  claim every i, share in shares { is_in_proportion(result[i], discount, share, cost) }

  prorate(discount, shares)
}

// Shares what comes off each part in proportion to the hosts' shares of that part.
fn share_discount(event: Charges, costs: [Parts]) -> List<Parts> {
  proved require add_up_to(costs, event.parts())
  claim result.size == costs.size and add_up_to(result, event.discount_by_part)
  claim every i, own in costs { result[i].fit_in(own) }
  claim every i, own in costs {
    is_discount_prorated(result[i], event.discount_by_part, own, event.parts())
  }

  whole = event.discount_by_part
  meals = share_part_discount(whole.meals, event.meals, costs.map(own => Money(own.meals)))
  bottles = share_part_discount(whole.bottles, event.bottles, costs.map(own => Money(own.bottles)))
  extras = share_part_discount(whole.extras, event.extras, costs.map(own => Money(own.extras)))
  top_ups = share_part_discount(whole.top_up, event.top_up, costs.map(own => Money(own.top_up)))
  List.filled_by(costs.size, i => Parts(meals[i], bottles[i], extras[i], top_ups[i]))
}

// Whether a host's discount, service and tax are in proportion to their own amounts that bear them.
pub spec fn Charges.are_prorated_from(self, event: Charges) -> Bool {
  is_discount_prorated(@discount_by_part, event.discount_by_part, @parts(), event.parts())
    and is_in_proportion(@service, event.service, @bearing_service(), event.bearing_service())
    and is_in_proportion(@tax, event.tax, @bearing_tax(), event.bearing_tax())
}

// Returns the hosts' shares, in the same order as the hosts.
pub fn share_out(event: Charges, hosts: [Host]) -> List<Charges> {
  require every_part_has_a_payer(hosts)
  claim result.size == hosts.size
  claim result.sum(share => share.total) == event.total

  // No cent moves from one amount to another.
  claim result.sum(share => share.meals) == event.meals
  claim result.sum(share => share.bottles) == event.bottles
  claim result.sum(share => share.extras) == event.extras
  claim result.sum(share => share.top_up) == event.top_up
  claim result.sum(share => share.discount) == event.discount
  claim result.sum(share => share.service) == event.service
  claim result.sum(share => share.tax) == event.tax

  claim every i, host in hosts { is_fair_share(result[i].parts(), event.parts(), host, hosts) }
  claim every share in result { share.are_prorated_from(event) }

  costs = parts.share_out(event.parts(), hosts)
  discounts = share_discount(event, costs)
  left = List.filled_by(hosts.size, i => costs[i].less(discounts[i]))
  prove add_up_to(left, event.parts().less(event.discount_by_part))
  for_service = left.map(own => own.without_top_up())
  prove for_service.sum() == event.bearing_service()
  services = prorate(event.service, for_service)
  for_tax = List.filled_by(hosts.size, i => left[i].total() + services[i])
  prove for_tax.sum() == for_service.sum() + left.sum(own => own.top_up) + services.sum() by {
    sums_add(for_tax, for_service, left.map(own => Money(own.top_up)), services)
  }

  prove for_tax.sum() == event.bearing_tax()
  taxes = prorate(event.tax, for_tax)
  shares = List.filled_by(hosts.size, i => Charges(costs[i], discounts[i], services[i], taxes[i]))
  prove every i, share in shares {
    share.parts() == costs[i] and share.discount_by_part == discounts[i]
  }

  prove every i, share in shares { share.service == services[i] and share.tax == taxes[i] }
  prove every i, share in shares { share.bearing_service() == for_service[i] }
  proof shares_add_up(shares, event, costs, discounts, services, taxes)
  shares
}
