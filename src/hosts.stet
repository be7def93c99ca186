// The relatives who pay for an event.
import json { Json }
import sql { Row }
import ./units { Weight }

pub const max_hosts = 50

// Each part of the cost has its own weights, so one host can pay for the wine alone while all of
// them share the meals. Only an authorized host signs the order and approves extras.
pub data Host is Json {
  account_id: Int,
  is_authorized: Bool,
  meals_weight: Weight,
  bottles_weight: Weight,
  extras_weight: Weight,
}

pub Host is Row { keyed_by = ["account_id"] }

pub fn every_part_has_a_payer(hosts: [Host]) -> Bool {
  hosts.any(host => host.meals_weight > 0)
    and hosts.any(host => host.bottles_weight > 0)
    and hosts.any(host => host.extras_weight > 0)
}
