// The four parts of an event's cost, and each host's share of them.
import json { Json }
import sql { Row }
import ./extras { Extra }
import ./hosts { Host, every_part_has_a_payer }
import ./tallies { BilledLine }
import ./units { Amount, Cost, Money, Weight }

pub type Part = meals | bottles | extras | top_up
pub Part is Json
pub Part is Row

// An amount for each part. `top_up` is what it takes to reach the minimum spend.
pub data Parts { meals: Cost, bottles: Cost, extras: Cost, top_up: Cost }

pub fn Parts.new(meals: Cost, bottles: Cost, extras: Cost, top_up: Cost) -> Parts {
  Parts { meals, bottles, extras, top_up }
}

pub fn Parts.get(self, part: Part) -> Cost {
  match part {
    :meals => @meals
    :bottles => @bottles
    :extras => @extras
    :top_up => @top_up
  }
}

pub fn Parts.total(self) -> Money { @meals + @bottles + @extras + @top_up }

pub fn Parts.without_top_up(self) -> Money { @meals + @bottles + @extras }

pub spec fn Parts.fit_in(self, other: Parts) -> Bool {
  @meals <= other.meals
    and @bottles <= other.bottles
    and @extras <= other.extras
    and @top_up <= other.top_up
}

pub fn Parts.less(self, other: Parts) -> Parts {
  Parts(
    @meals - other.meals,
    @bottles - other.bottles,
    @extras - other.extras,
    @top_up - other.top_up,
  )
}

pub fn for_event(
  meals: [BilledLine],
  shortfall: Cost,
  bottles: [BilledLine],
  extras: [Extra],
  minimum_spend: Amount,
) -> Parts {
  claim result.meals == meals.sum(line => line.amount) + shortfall
  claim result.bottles == bottles.sum(line => line.amount)
  claim result.extras
    == extras.sum(extra => if extra.status == :approved { extra.price * extra.quantity } else { 0 })
  claim result.total() == max(result.meals + result.bottles + result.extras, minimum_spend)

  for_meals = meals.sum(line => line.amount) + shortfall
  for_bottles = bottles.sum(line => line.amount)
  for_extras = extras.filter(extra => extra.status == :approved).sum(extra => extra.amount())
  top_up = max(minimum_spend - (for_meals + for_bottles + for_extras), 0)
  Parts(for_meals, for_bottles, for_extras, top_up)
}

// Whether `share` is less than a cent away from `weight` parts in `all_weights` of `whole`. So a
// host whose weight is 0 pays nothing, and one who has all of the weight pays the whole.
pub spec fn is_fair(share: Money, whole: Money, weight: Int, all_weights: Int) -> Bool {
  -all_weights < share.units * all_weights - whole.units * weight < all_weights
}

// Whether each part of `share` is what the host's weights call for.
pub spec fn is_fair_share(share: Parts, event: Parts, host: Host, hosts: [Host]) -> Bool {
  all_meals = hosts.sum(each => each.meals_weight)
  all_bottles = hosts.sum(each => each.bottles_weight)
  all_extras = hosts.sum(each => each.extras_weight)
  is_fair(share.meals, event.meals, host.meals_weight, all_meals)
    and is_fair(share.top_up, event.top_up, host.meals_weight, all_meals)
    and is_fair(share.bottles, event.bottles, host.bottles_weight, all_bottles)
    and is_fair(share.extras, event.extras, host.extras_weight, all_extras)
}

// Whether the shares add up to each part, so that no cent moves from one part to another.
pub spec fn add_up_to(shares: [Parts], whole: Parts) -> Bool {
  shares.sum(share => share.meals) == whole.meals
    and shares.sum(share => share.bottles) == whole.bottles
    and shares.sum(share => share.extras) == whole.extras
    and shares.sum(share => share.top_up) == whole.top_up
}

// Any cents left over go to those whose shares were rounded down most, and then to the earliest.
pub fn split(whole: Money, weights: [Int]) -> List<Money> {
  require every weight in weights { weight >= 0 }, any weight in weights { weight > 0 }
  claim result.size == weights.size and result.sum() == whole
  claim every i in 0..weights.size { is_fair(result[i], whole, weights[i], weights.sum()) }

  whole.split_by_weights(weights) else panic("some weight is above 0")
}

// Returns the hosts' shares, in the same order as the hosts.
pub fn share_out(event: Parts, hosts: [Host]) -> List<Parts> {
  require every_part_has_a_payer(hosts)
  claim result.size == hosts.size
  claim add_up_to(result, event)
  claim every i, host in hosts { is_fair_share(result[i], event, host, hosts) }

  meals_weights = hosts.map(host => Int(host.meals_weight))
  meals = split(event.meals, meals_weights)
  top_ups = split(event.top_up, meals_weights)
  bottles = split(event.bottles, hosts.map(host => Int(host.bottles_weight)))
  extras = split(event.extras, hosts.map(host => Int(host.extras_weight)))
  List.filled_by(hosts.size, i => Parts(meals[i], bottles[i], extras[i], top_ups[i]))
}
