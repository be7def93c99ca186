// What a family pays for an event, and each host's share of that.
import json { Json }
import ./hosts { Host, every_part_has_a_payer }
import ./parts { Parts }
import ./units { Cost, Money }

// The whole event's charges, or one host's share of them.
pub type Charges {
  pub readonly meals: Cost,
  pub readonly bottles: Cost,
  pub readonly extras: Cost,
  pub readonly top_up: Cost,
  pub readonly total: Money,
}
  claim @total == @meals + @bottles + @extras + @top_up

pub Charges is Json

fn Charges.new(costs: Parts) -> Charges {
  Parts { meals, bottles, extras, top_up } = costs
  Charges { meals, bottles, extras, top_up, total: costs.total() }
}

pub fn Charges.parts(self) -> Parts { Parts(@meals, @bottles, @extras, @top_up) }

pub fn for_event(costs: Parts) -> Charges {
  claim result.parts() == costs

  Charges(costs)
}

// Returns the hosts' shares, in the same order as the hosts.
pub fn share_out(event: Charges, hosts: [Host]) -> List<Charges> {
  require every_part_has_a_payer(hosts)
  claim result.size == hosts.size
  claim result.sum(share => share.total) == event.total

  // No cent moves from one part to another.
  claim result.sum(share => share.meals) == event.meals
  claim result.sum(share => share.bottles) == event.bottles
  claim result.sum(share => share.extras) == event.extras
  claim result.sum(share => share.top_up) == event.top_up

  claim every i, host in hosts {
    parts.is_fair_share(result[i].parts(), event.parts(), host, hosts)
  }

  parts.share_out(event.parts(), hosts).map(costs => Charges(costs))
}
