import keys
import tasks
import server/scenarios { wait }
import ./helpers { Party, Terms, book, rates_in, staff, test_keys, with_server }
import ./units { Weight }

with scenarios
with Keys, keys.KeyChecks = test_keys()

fn started(weights: [[Weight; 3]], minimum_spend: Str, service: Str, tax: Str) -> Party {
  party = book(weights, Terms { minimum_spend, service_percent: service, tax_percent: tax })
  wait(2h)
  party
}

// Meals are 4,200.00, bottles 1,065.00 and the top-up 735.00.
fn the_dinner() -> Party {
  party = started([[1, 1, 1], [1, 0, 1], [1, 0, 1]], "6000", "20", "8.875")
  expect party.sign(party.ann, 0, [(party.beef, 70), (party.wine, 30)]).status() == 201
  expect party.serve(party.beef, 68).status() == 201 and party.serve(party.wine, 30).status() == 201
  party
}

fn Party.approve(self, extra: Str) {
  expect @ann.client.post("{extra}/approve", "").status() == 204
}

test "service isn't on the top-up, tax is on everything, and neither counts toward the minimum" {
  with_server(() => {
    party = the_dinner()
    expect party.charged(["meals", "bottles", "top_up"]) == ["4200.00", "1065.00", "735.00"]
    expect party.charged(["service", "tax", "total"]) == ["1053.00", "625.95", "7678.95"]
    expect party.shares_of("service") == ["493.00", "280.00", "280.00"]
    expect party.shares_of("tax") == ["284.27", "170.84", "170.84"]
    expect party.shares_of("total") == ["3487.27", "2095.84", "2095.84"]

    _ = party.deposit(party.bo, "500")
    bill = party.bill(party.bo)
    expect bill.json_at("balance_due") == "1595.84" and bill.json_at("event_total") == "7678.95"
    expect rates_in(bill) == "20.000 8.875" and rates_in(party.statement()) == "20.000 8.875"
  })
}

test "a raise in service only counts once a host signs again, but a cut or a tax counts at once" {
  with_server(() => {
    party = started([[1, 1, 1]], "0", "20", "0")
    _ = party.sign(party.ann, 0, [(party.beef, 30)])
    for (asked, billed, total) in [
      ("22.000", "20.000", "2376.00"),
      ("18.000", "18.000", "2336.40"),
      ("22.000", "20.000", "2376.00"),
    ] {
      _ = party.set_rates(asked, "10")
      expect rates_in(staff().get(party.path)) == "{asked} 10.000"
      expect rates_in(staff().get("{party.path}/statement")) == "{billed} 10.000"
      expect rates_in(party.bill(party.ann)) == "{billed} 10.000"
      expect party.total() == total
    }

    _ = party.sign(party.ann, 1, [(party.beef, 30)])
    expect party.total() == "2415.60"
    expect staff().get("{party.path}/orders/1").json_at("service_percent") == "20.000"
    expect staff().get("{party.path}/orders/2").json_at("service_percent") == "22.000"
  })
}

test "an order that races with a raise is billed at the rate that its signer was sent" {
  with_server(() => {
    party = started([[1, 1, 1]], "0", "20", "0")
    signer = each(0..2)
    replies = tasks.map_index(2, i => if i == signer {
      party.sign(party.ann, 0, [(party.beef, 30)])
    } else {
      party.set_rates("22", "0")
    })

    expect replies[1 - signer].status() == 204
    outcome = (replies[signer].json_at("service_percent"), party.charged(["service"])[0])
    expect outcome == ("20.000", "360.00") or outcome == ("22.000", "396.00")
  })
}

test "service and tax are rounded once for the event, and only approved extras bear them" {
  with_server(() => {
    party = started([[1, 1, 1], [1, 1, 1], [1, 1, 1]], "0", "5", "5")
    cake = party.request_extra("Cake", "100.10")
    _ = party.ann.client.post("{party.request_extra("Band", "900")}/decline", "")
    expect party.shares_of("total") == ["0.00", "0.00", "0.00"]

    party.approve(cake)
    expect party.charged(["service", "tax", "total"]) == ["5.01", "5.26", "110.37"]
    expect party.shares_of("tax") == ["1.76", "1.75", "1.75"]
    expect party.shares_of("total") == ["36.80", "36.79", "36.78"]
  })
}

test "discounts lower the service and the tax but don't raise the top-up, until they're voided" {
  with_server(() => {
    party = the_dinner()
    before = party.statement().body
    recorded = [party.discount("meals", "300"), party.discount("bottles", "71")]
    expect party.charged(["top_up", "discount", "service", "tax", "total"])
      == ["735.00", "371.00", "978.80", "586.44", "7194.24"]
    expect party.shares_of("discount") == ["171.00", "100.00", "100.00"]
    expect party.shares_of("total") == ["3263.86", "1965.19", "1965.19"]

    for each in recorded { _ = party.void_discount(each) }
    expect party.statement().json_at("discounts") == "[]" and party.statement().body == before
  })
}

test "a discount takes off no more than its part comes to when it's read" {
  with_server(() => {
    party = the_dinner()
    names: [Str; 5] = ["top_up", "discount", "service", "tax", "total"]
    _ = party.discount("top_up", "1000")
    expect party.charged(names) == ["735.00", "735.00", "1053.00", "560.72", "6878.72"]
    cake = party.request_extra("Cake", "120")
    expect party.charged(names) == ["735.00", "735.00", "1053.00", "560.72", "6878.72"]

    party.approve(cake)
    expect party.charged(names) == ["615.00", "615.00", "1077.00", "573.50", "7035.50"]
    expect party.statement().json_at("discounts.0.amount") == "1000.00"
  })
}

test "a family whose discounts cover everything owes nothing, and is owed nothing" {
  with_server(() => {
    party = the_dinner()
    for part in ["meals", "meals", "bottles", "extras", "top_up"] {
      _ = party.discount(part, "4000")
    }

    expect party.charged(["discount", "service", "tax", "total"])
      == ["6000.00", "0.00", "0.00", "0.00"]
    expect party.shares_of("total") == ["0.00", "0.00", "0.00"]
  })
}

test "the shares are exact when an amount times a share is too large for 64 bits" {
  with_server(() => {
    party = started([[1, 1, 1], [2, 2, 2]], "0", "50", "8.875")
    party.approve(party.request_extra("Fireworks", "100000", 10_000))
    _ = party.discount("extras", "100000000")
    expect party.charged(["service", "tax", "total"])
      == ["450000000.00", "119812500.00", "1469812500.00"]
    expect party.shares_of("total") == ["489937500.00", "979875000.00"]
  })
}
