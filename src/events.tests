import keys
import time
import server/scenarios
import ./helpers {
  Person, Terms, add_person, book_party, booking, host, refusal, staff, test_keys, with_server,
}

with scenarios
with Keys, keys.KeyChecks = test_keys()

test "an event is shown to staff and to its hosts, and to nobody else" {
  with_server(() => {
    party = book_party("2500.50")
    shown = party.cy.client.get(party.path)
    expect shown.json_at("minimum_spend") == "2500.50"
    expect shown.text_at("hosts.1.name") == "bo" and shown.int_at("hosts.1.bottles_weight") == 0
    expect staff().get(party.path).body == shown.body
    expect party.cy.client.get("/events").int_at("items.size") == 1

    stranger = add_person("dee").client
    expect stranger.get(party.path).status() == 404
    expect stranger.get("/events").int_at("items.size") == 0
  })
}

test "a booking is refused unless its terms make sense" {
  with_server(() => {
    (ann, waiter) = (add_person("ann"), add_person("waiter", "staff"))
    pays_all = host(ann, true, [1, 1, 1])
    for (body, code) in [
      (booking([]), "nobody_authorized"),
      (booking([host(ann, false, [1, 1, 1])]), "nobody_authorized"),
      (booking([host(ann, true, [0, 1, 1])]), "part_unpaid"),
      (booking([host(ann, true, [1, 0, 1])]), "part_unpaid"),
      (booking([host(ann, true, [1, 1, 0])]), "part_unpaid"),
      (booking([pays_all, pays_all]), "bad_host"),
      (booking([pays_all, host(waiter, true, [0, 0, 0])]), "bad_host"),
      (booking([Host { ..pays_all, account_id: 99 }]), "bad_host"),
      (booking(List.filled(51, pays_all)), "too_many"),
      (booking([pays_all], Terms { cutoff_at: "2027-03-01T12:00:00Z" }), "cutoff_after_start"),
    ] {
      expect refusal(staff().post("/events", body)) == "400 {code}"
    }

    for minimum_spend in ["-1", "0.001", "100000000.01"] {
      expect staff().post("/events", booking([pays_all], Terms { minimum_spend })).status() == 400
    }

    expect ann.client.post("/events", booking([pays_all])).status() == 403
    expect staff().get("/events").int_at("items.size") == 0
  })
}

fn booking_at(payer: Person, cutoff_at: Str, starts_at: Str) -> Text {
  booking([host(payer, true, [1, 1, 1])], Terms { cutoff_at, starts_at })
}

test "a time that an offset moves past the year 9999 is refused" {
  with_server(() => {
    body = booking_at(add_person("ann"), "2027-03-01T10:00:00Z", "9999-12-31T23:00:00-05:00")
    expect staff().post("/events", body).status() == 400
  })
}

const first_moment = Moment.from_ms(time.min_millis)
const last_moment = Moment.from_ms(time.max_millis) + 999us

test "a booking is accepted just if its times can be sent back in RFC 3339" (drawn: Moment) {
  set_time_limit(120s)
  with_server(() => {
    ann = add_person("ann")
    for moment in [drawn, first_moment - 1us, first_moment, last_moment, last_moment + 1us] {
      (cutoff_at, starts_at) = (min(moment, Moment.epoch()), max(moment, Moment.epoch()))
      reply = staff().post("/events", booking_at(ann, "{cutoff_at}", "{starts_at}"))
      expect reply.status() == if time.parse("{moment}") is none { 400 } else { 201 }
      if reply.status() != 201 { continue }

      shown = staff().get("/events/{reply.int_at("id")}")
      expect time.parse(shown.text_at("cutoff_at")) == cutoff_at
      expect time.parse(shown.text_at("starts_at")) == starts_at
    }
  })
}
