import keys
import sql
import tasks
import time
import server/scenarios
import server/test_db
import ./helpers {
  Person, Terms, add_person, book_party, booking, broken_rule, host, rates_in, refusal, staff,
  test_keys, with_server,
}

with scenarios
with Keys, keys.KeyChecks = test_keys()

test "an event is shown to staff and to its hosts, and to nobody else" {
  with_server(() => {
    party = book_party("2500.50")
    shown = party.cy.client.get(party.path)
    expect shown.json_at("minimum_spend") == "2500.50"
    expect shown.text_at("hosts.1.name") == "bo" and shown.int_at("hosts.1.bottles_weight") == 0
    expect staff().get(party.path).body == shown.body
    expect party.cy.client.get("/events").int_at("items.size") == 1

    stranger = add_person("dee").client
    expect stranger.get(party.path).status() == 404
    expect stranger.get("/events").int_at("items.size") == 0
  })
}

test "a booking is refused unless its terms make sense" {
  with_server(() => {
    (ann, waiter) = (add_person("ann"), add_person("waiter", "staff"))
    pays_all = host(ann, true, [1, 1, 1])
    for (body, code) in [
      (booking([]), "nobody_authorized"),
      (booking([host(ann, false, [1, 1, 1])]), "nobody_authorized"),
      (booking([host(ann, true, [0, 1, 1])]), "part_unpaid"),
      (booking([host(ann, true, [1, 0, 1])]), "part_unpaid"),
      (booking([host(ann, true, [1, 1, 0])]), "part_unpaid"),
      (booking([pays_all, pays_all]), "bad_host"),
      (booking([pays_all, host(waiter, true, [0, 0, 0])]), "bad_host"),
      (booking([Host { ..pays_all, account_id: 99 }]), "bad_host"),
      (booking(List.filled(51, pays_all)), "too_many"),
      (booking([pays_all], Terms { cutoff_at: "2027-03-01T12:00:00Z" }), "cutoff_after_start"),
    ] {
      expect refusal(staff().post("/events", body)) == "400 {code}"
    }

    for minimum_spend in ["-1", "0.001", "100000000.01"] {
      expect staff().post("/events", booking([pays_all], Terms { minimum_spend })).status() == 400
    }

    expect ann.client.post("/events", booking([pays_all])).status() == 403
    expect staff().get("/events").int_at("items.size") == 0
  })
}

test "staff change the shares and who's authorized, and earlier approvals stand" {
  with_server(() => {
    (party, dee) = (book_party(), add_person("dee"))
    (cake, band) = (party.request_extra("Cake", "120"), party.request_extra("Band", "900"))
    expect party.ann.client.post("{cake}/approve", "").status() == 204

    (ann, bo) = (host(party.ann, false, [1, 1, 0]), host(party.bo, true, [1, 0, 1]))
    expect party.replace_hosts([ann, bo, host(dee, true, [0, 0, 2])]).status() == 204
    expect refusal(party.ann.client.post("{band}/approve", "")) == "403 not_authorized"
    expect party.cy.client.get(party.path).status() == 404
    expect party.bill(party.ann).json_at("share.total") == "0.00"
    expect party.bill(dee).json_at("share.total") == "80.00"
  })
}

test "a change of hosts can't leave a part unpaid, or lose a deposit" {
  with_server(() => {
    party = book_party()
    _ = party.deposit(party.cy, "10")
    before = staff().get(party.path).body
    expect refusal(party.replace_hosts([host(party.cy, true, [1, 0, 1])])) == "400 part_unpaid"
    expect party.replace_hosts([host(party.ann, true, [1, 1, 1])]).status() == 409
    expect party.ann.client.put("{party.path}/hosts", `{"hosts":[]}`).status() == 403
    expect staff().get(party.path).body == before
  })
}

test "a host who was added by mistake can be dropped once their deposits are all voided" {
  with_server(() => {
    party = book_party()
    (ann, cy) = (host(party.ann, true, [1, 1, 1]), party.cy)
    for id in ["500", "100"].map(amount => party.deposit(cy, amount).int_at("id")) {
      expect party.replace_hosts([ann]).status() == 409
      expect staff().delete("{party.path}/deposits/{id}").status() == 204
    }

    expect party.replace_hosts([ann]).status() == 204
    expect cy.client.get(party.path).status() == 404 and party.statement().status() == 404
    expect cy.client.get("/events").int_at("items.size") == 0

    expect party.replace_hosts([ann, host(cy, false, [1, 0, 1])]).status() == 204
    expect party.bill(cy).int_at("deposits.size") == 0
    expect test_db.rows("select id from deposit where voided_at is not null").size == 2
  })
}

type Agreed = nothing | order | extra | voided_extra

test "a host can be dropped just if no deposit of theirs stands, and they've agreed to nothing" {
  set_time_limit(120s)
  with_server(() => {
    (party, other) = (book_party(), book_party())
    (ann, bo) = (host(party.ann, true, [1, 1, 1]), host(party.bo, true, [1, 0, 1]))

    // Neither another host's deposit nor Bo's at another event may hold Bo here.
    _ = party.deposit(party.ann, "7")
    _ = other.replace_hosts([host(party.bo, true, [1, 1, 1])])
    _ = other.deposit(party.bo, "8")

    (voided, standing, agreed) = (each(0..3), each(0..2), each(Agreed.all))
    ids = List.filled_by(voided + standing, _ => party.deposit(party.bo, "10").int_at("id"))
    for id in ids[..voided] { _ = staff().delete("{party.path}/deposits/{id}") }
    if agreed == :order { _ = party.sign(party.bo, 0, []) }
    if agreed is :extra | :voided_extra {
      cake = party.request_extra("Cake", "120")
      _ = party.bo.client.post("{cake}/decline", "")
      if agreed == :voided_extra { _ = staff().delete(cake) }
    }

    may_drop = standing == 0 and agreed == :nothing
    expect party.replace_hosts([ann]).status() == if may_drop { 204 } else { 409 }
    expect party.bo.client.get(party.path).status() == if may_drop { 404 } else { 200 }
    expect party.bo.client.get("/events").int_at("items.size") == if may_drop { 1 } else { 2 }
    expect party.replace_hosts([ann, bo]).status() == 204
    expect party.bill(party.bo).int_at("deposits.size") == standing
  })
}

test "a deposit that races with dropping its host either keeps them or is refused" {
  with_server(() => {
    party = book_party()
    dropper = each(0..2)
    statuses = tasks.map_index(2, i => if i == dropper {
      party.replace_hosts([host(party.ann, true, [1, 1, 1])]).status()
    } else {
      party.deposit(party.cy, "10").status()
    })

    outcome = (statuses[dropper], statuses[1 - dropper], party.bill(party.cy).status())
    expect outcome == (204, 400, 404) or outcome == (409, 201, 200)
  })
}

test "the database itself refuses a deposit that stands without its host, and no other" {
  with_server(() => {
    (party, other) = (book_party(), book_party())
    _ = party.deposit(party.cy, "10")
    parting: sql.Statement = each(
      "delete from host where account_id = {party.cy.id}",
      "update host set event_id = 2 where account_id = {party.cy.id}",
      "update host set account_id = {other.cy.id} where account_id = {party.cy.id}",
    )
    expect broken_rule([parting]) != ""
    expect broken_rule(["update deposit set voided_at = now()", parting]) == ""
    expect broken_rule([
      "insert into deposit (event_id, account_id, amount) values (1, {party.cy.id}, 5)",
    ]) != ""
  })
}

fn booking_at(payer: Person, cutoff_at: Str, starts_at: Str) -> Text {
  booking([host(payer, true, [1, 1, 1])], Terms { cutoff_at, starts_at })
}

test "a time that an offset moves past the year 9999 is refused" {
  with_server(() => {
    body = booking_at(add_person("ann"), "2027-03-01T10:00:00Z", "9999-12-31T23:00:00-05:00")
    expect staff().post("/events", body).status() == 400
  })
}

const first_moment = Moment.from_ms(time.min_millis)
const last_moment = Moment.from_ms(time.max_millis) + 999us

test "a booking is accepted just if its times can be sent back in RFC 3339" (drawn: Moment) {
  set_time_limit(120s)
  with_server(() => {
    ann = add_person("ann")
    for moment in [drawn, first_moment - 1us, first_moment, last_moment, last_moment + 1us] {
      (cutoff_at, starts_at) = (min(moment, Moment.epoch()), max(moment, Moment.epoch()))
      reply = staff().post("/events", booking_at(ann, "{cutoff_at}", "{starts_at}"))
      expect reply.status() == if time.parse("{moment}") is none { 400 } else { 201 }
      if reply.status() != 201 { continue }

      shown = staff().get("/events/{reply.int_at("id")}")
      expect time.parse(shown.text_at("cutoff_at")) == cutoff_at
      expect time.parse(shown.text_at("starts_at")) == starts_at
    }
  })
}

test "an event's rates are given at booking or are 0, and staff change them" {
  with_server(() => {
    party = book_party()
    body = booking(party.hosts, Terms { service_percent: "20", tax_percent: "8.875" })
    other = "/events/{staff().post("/events", body).int_at("id")}"
    expect rates_in(party.cy.client.get(party.path)) == "0.000 0.000"
    expect party.set_rates("0.001", "50").status() == 204
    expect rates_in(party.cy.client.get(party.path)) == "0.001 50.000"
    expect rates_in(staff().get(other)) == "20.000 8.875"
    expect staff().get("/events").json_at("items.1.tax_percent") == "8.875"

    just_tax = booking(party.hosts, Terms { tax_percent: "7" })
    expect rates_in(staff().get("/events/{staff().post("/events", just_tax).int_at("id")}"))
      == "0.000 7.000"
  })
}

test "a rate is from 0 to 50 with three decimal places, and a change needs staff and both rates" {
  with_server(() => {
    party = book_party()
    for bad in ["50.001", "-1", "8.8755", "null"] {
      for (service, tax) in [(bad, "5"), ("5", bad)] {
        body = booking(party.hosts, Terms { service_percent: service, tax_percent: tax })
        expect staff().post("/events", body).status() == 400
        expect party.set_rates(service, tax).status() == 400
      }
    }

    for partial in [`{"service_percent":20}`, `{"tax_percent":5}`, `{}`] {
      expect staff().put("{party.path}/rates", partial).status() == 400
    }

    expect party.set_rates("5", "5", party.ann.client).status() == 403
    expect rates_in(staff().get(party.path)) == "0.000 0.000"
    expect staff().get("/events").int_at("items.size") == 1
  })
}
