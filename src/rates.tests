import keys
import server/scenarios
import ./helpers { Terms, book_party, booking, rates_in, staff, test_keys, with_server }

with scenarios
with Keys, keys.KeyChecks = test_keys()

test "an event's rates are given at booking or are 0, and staff change them" {
  with_server(() => {
    party = book_party()
    body = booking(party.hosts, Terms { service_percent: "20", tax_percent: "8.875" })
    other = "/events/{staff().post("/events", body).int_at("id")}"
    expect rates_in(party.cy.client.get(party.path)) == "0.000 0.000"
    expect party.set_rates("0.001", "50").status() == 204
    expect rates_in(party.cy.client.get(party.path)) == "0.001 50.000"
    expect rates_in(staff().get(other)) == "20.000 8.875"
    expect staff().get("/events").json_at("items.1.tax_percent") == "8.875"

    just_tax = booking(party.hosts, Terms { tax_percent: "7" })
    expect rates_in(staff().get("/events/{staff().post("/events", just_tax).int_at("id")}"))
      == "0.000 7.000"
  })
}

test "a rate is from 0 to 50 with three decimal places, and a change needs staff and both rates" {
  with_server(() => {
    party = book_party()
    for bad in ["50.001", "-1", "8.8755", "null"] {
      for (service, tax) in [(bad, "5"), ("5", bad)] {
        body = booking(party.hosts, Terms { service_percent: service, tax_percent: tax })
        expect staff().post("/events", body).status() == 400
        expect party.set_rates(service, tax).status() == 400
      }
    }

    for partial in [`{"service_percent":20}`, `{"tax_percent":5}`, `{}`] {
      expect staff().put("{party.path}/rates", partial).status() == 400
    }

    expect party.set_rates("5", "5", party.ann.client).status() == 403
    expect rates_in(staff().get(party.path)) == "0.000 0.000"
    expect staff().get("/events").int_at("items.size") == 1
  })
}
