// The rates of service and tax: how staff change them, which are billed, and what a rate comes to.
import json { Json }
import server/db { Tx }
import server/http
import server/verbs { Verbs }
import ./access { Clerk, Event, User }
import ./orders { Order }
import ./units { Cost, Money, Percent }

pub fn add_routes(edit router: http.Router<User>) {
  router.change("PUT /events/:event/rates", change_rates)
}

data NewRates is Json { service_percent: Percent, tax_percent: Percent }

fn change_rates(clerk: Clerk, edit tx: Tx, new: NewRates) {
  tx.must_change(clerk.set_rates(new.service_percent, new.tax_percent))
}

pub data Rates { service_percent: Percent, tax_percent: Percent }

// Service is at the lower of the event's rate and the latest order's, so a raise needs a signature.
pub fn to_bill(event: Event, latest: Order) -> Rates {
  claim result.tax_percent == event.tax_percent
  claim if latest.version == 0 {
    result.service_percent == event.service_percent
  } else {
    result.service_percent == min(event.service_percent, latest.service_percent)
  }

  is_unsigned_raise = latest.version != 0 and event.service_percent > latest.service_percent
  Rates {
    service_percent: if is_unsigned_raise { latest.service_percent } else { event.service_percent },
    tax_percent: event.tax_percent,
  }
}

// Whether `charge` is `rate` percent of `amount` to the nearest cent, with half a cent going up.
// A rate's units are thousandths of a percent.
pub spec fn is_percent_of(charge: Money, rate: Percent, amount: Money) -> Bool {
  -50_000 < charge.units * 100_000 - amount.units * rate.units <= 50_000
}

pub fn percent_of(rate: Percent, amount: Cost) -> Cost {
  claim is_percent_of(result, rate, amount)

  amount.mul_div(rate.units, 100_000, :half_up) else panic("it's less than the amount")
}

test "half a cent goes up, and any less goes down" {
  expect percent_of(5, 100.10) == 5.01 and percent_of(5, 100.30) == 5.02
  expect percent_of(50, 0.01) == 0.01 and percent_of(49.999, 0.01) == 0
}
