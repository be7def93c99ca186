import keys
import server/access_test { Customer }
import server/request_search
import server/scenarios
import server/test_db
import ./helpers { Party, Terms, book, booking, staff, test_keys, with_server }

with scenarios
with Keys, keys.KeyChecks = test_keys()

// Books an event that has already started. Only Ann is authorized.
fn set_up_family(name: Str) -> Customer {
  terms = Terms {
    name,
    cutoff_at: "2027-02-28T10:00:00Z",
    starts_at: "2027-02-28T11:00:00Z",
    minimum_spend: "100",
  }

  party = book([[1, 1, 1], [1, 0, 1], [1, 0, 1]], terms, prefix: "{name} ")
  Party { path, hosts, ann, cy, beef, fish, wine, .. } = party

  _ = party.replace_hosts(hosts)
  _ = party.set_rates("20", "8.875")
  _ = party.move("2027-02-27T10:00:00Z", "2027-02-27T11:00:00Z")

  // The search can't follow the ids in an order's lines, so it needs an example that has none.
  _ = party.sign(ann, 0, [])
  _ = party.sign(ann, 1, [(beef, 2), (wine, 1)])
  _ = party.serve(beef, 2)
  _ = party.serve(fish, 1, beef)
  _ = party.serve(wine, 2)
  _ = ann.client.post("{party.request_extra("{name} cake", "120")}/approve", "")
  _ = ann.client.post("{party.request_extra("{name} band", "900")}/decline", "")
  _ = party.request_extra("{name} flowers", "80")
  _ = party.deposit(ann, "12345.67")
  _ = staff()
    .post("{path}/discounts", "\{\"name\":\"{name} gift\",\"part\":\"meals\",\"amount\":5}")
  _ = party.bill(ann)

  // The test can't always guess where a page ends. A second page of events needs a second event.
  _ = staff().post("/events", booking(hosts, terms))
  for list in ["/events", "{path}/servings"] {
    _ = ann.client.get("{list}?after={ann.client.get("{list}?limit=1").text_at("next")}")
  }

  Customer {
    people: [ann.client, cy.client],
    staff: [staff()],
    never_changes: [
      ([cy.client], "select * from extra"),
      ([cy.client], "select * from signed_order"),
      ([ann.client, cy.client], "select * from event"),
      ([ann.client, cy.client], "select * from host"),
      ([ann.client, cy.client], "select * from menu_item"),
      ([ann.client, cy.client], "select * from serving"),
      ([ann.client, cy.client], "select * from deposit"),
      ([ann.client, cy.client], "select * from discount"),
    ],
    never_sees: [([cy.client], "select amount from deposit")],
    staff_only: [
      "/accounts/*",
      "POST /events",
      "PUT /events/:event/hosts",
      "PUT /events/:event/rates",
      "PUT /events/:event/dates",
      "POST DELETE /events/:event/menu/*",
      "POST DELETE /events/:event/servings/*",
      "POST /events/:event/extras",
      "DELETE /events/:event/extras/:id",
      "/events/:event/deposits/*",
      "/events/:event/discounts/*",
      "/events/:event/settle",
    ],
  }
}

// These two find each route by themselves, including any that are added later.
test "each route keeps families apart, and hosts out of the staff's records" {
  set_time_limit(5m)
  access_test.run(with_server, set_up_family, read_rows: test_db.rows)
}

test "no sequence of requests panics or breaks one of the database's rules" (
  seed: request_search.Seed,
) {
  set_time_limit(5m)
  request_search.run(with_server, seed, set_up_family, requests: 200)
}
