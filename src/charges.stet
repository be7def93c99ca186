// What a family pays for an event, and each host's share of that.
import json { Json }
import ./hosts { Host, every_part_has_a_payer }
import ./parts { Parts, is_fair, is_fair_share, split }
import ./rates { Rates, is_percent_of, percent_of }
import ./units { Cost, Money }

// The whole event's charges, or one host's share of them.
pub type Charges {
  pub readonly meals: Cost,
  pub readonly bottles: Cost,
  pub readonly extras: Cost,
  pub readonly top_up: Cost,
  pub readonly service: Cost,
  pub readonly tax: Cost,
  pub readonly total: Money,
}
  claim @total == @meals + @bottles + @extras + @top_up + @service + @tax

  // The hall never pays anyone to dine.
  claim @total >= 0

pub Charges is Json

fn Charges.new(costs: Parts, service: Cost, tax: Cost) -> Charges {
  Parts { meals, bottles, extras, top_up } = costs
  Charges { meals, bottles, extras, top_up, service, tax, total: costs.total() + service + tax }
}

pub fn Charges.parts(self) -> Parts { Parts(@meals, @bottles, @extras, @top_up) }

spec fn Charges.bearing_service(self) -> Money { @meals + @bottles + @extras }

spec fn Charges.bearing_tax(self) -> Money { @total - @tax }

// Whether the service and the tax are what these rates call for.
pub spec fn Charges.are_at(self, rates: Rates) -> Bool {
  is_percent_of(@service, rates.service_percent, @bearing_service())
    and is_percent_of(@tax, rates.tax_percent, @bearing_tax())
}

pub fn for_event(costs: Parts, rates: Rates) -> Charges {
  claim result.parts() == costs and result.are_at(rates)

  // An event from before there were rates keeps its total.
  claim if rates.service_percent == 0 and rates.tax_percent == 0 { result.total == costs.total() }

  service = percent_of(rates.service_percent, costs.without_top_up())
  Charges(costs, service, percent_of(rates.tax_percent, costs.total() + service))
}

// Whether `share` is less than a cent from what `own`, out of `all`, calls for.
spec fn is_in_proportion(share: Money, whole: Money, own: Money, all: Money) -> Bool {
  if whole == 0 { share == 0 } else { is_fair(share, whole, own.units, all.units) }
}

// Splits `whole` in proportion to the amounts. They can only all be 0 if it's 0 too.
fn prorate(whole: Cost, amounts: [Money]) -> List<Money> {
  require every amount in amounts { amount >= 0 }
  claim result.size == amounts.size and result.sum() == whole
  claim every i, amount in amounts { is_in_proportion(result[i], whole, amount, amounts.sum()) }

  if whole == 0 { return List.filled(amounts.size, 0) }
  split(whole, amounts.map(amount => amount.units))
}

// Whether a host's service and tax are in proportion to their own amounts that bear them.
pub spec fn Charges.are_prorated_from(self, event: Charges) -> Bool {
  is_in_proportion(@service, event.service, @bearing_service(), event.bearing_service())
    and is_in_proportion(@tax, event.tax, @bearing_tax(), event.bearing_tax())
}

// Returns the hosts' shares, in the same order as the hosts.
pub fn share_out(event: Charges, hosts: [Host]) -> List<Charges> {
  require every_part_has_a_payer(hosts)
  claim result.size == hosts.size
  claim result.sum(share => share.total) == event.total

  // No cent moves from one amount to another.
  claim result.sum(share => share.meals) == event.meals
  claim result.sum(share => share.bottles) == event.bottles
  claim result.sum(share => share.extras) == event.extras
  claim result.sum(share => share.top_up) == event.top_up
  claim result.sum(share => share.service) == event.service
  claim result.sum(share => share.tax) == event.tax

  claim every i, host in hosts { is_fair_share(result[i].parts(), event.parts(), host, hosts) }
  claim every share in result { share.are_prorated_from(event) }

  costs = parts.share_out(event.parts(), hosts)
  services = prorate(event.service, costs.map(own => own.without_top_up()))
  taxes = prorate(event.tax, List.filled_by(hosts.size, i => costs[i].total() + services[i]))
  List.filled_by(hosts.size, i => Charges(costs[i], services[i], taxes[i]))
}
