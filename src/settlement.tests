import keys
import tasks
import server/scenarios { Reply, kill, start, wait }
import ./helpers {
  Party, book_party, host, party_at_dinner, refusal, staff, test_keys, with_server,
}

with scenarios
with Keys, keys.KeyChecks = test_keys()

fn try_to_settle(party: Party) -> Reply { staff().post("{party.path}/settle", "") }

test "staff settle an event once it has started and no extra awaits approval" {
  with_server(() => {
    party = book_party()
    (cake, band) = (party.request_extra("Cake", "120"), party.request_extra("Band", "900"))
    expect refusal(try_to_settle(party)) == "409 not_started"
    wait(2h)
    _ = party.ann.client.post("{cake}/decline", "")
    expect refusal(try_to_settle(party)) == "409 extras_pending"
    _ = staff().delete(band)
    expect party.ann.client.post("{party.path}/settle", "").status() == 403
    expect try_to_settle(party).status() == 204
    expect party.bill(party.cy).text_at("stage") == "settled"
    expect refusal(party.sign(party.ann, 0, [(party.beef, 1)])) == "409 settled"
  })
}

test "nothing changes a settled bill" {
  with_server(() => {
    party = party_at_dinner()
    beef = party.serve(party.beef, 25)
    cake = party.request_extra("Cake", "120")
    _ = party.ann.client.post("{cake}/approve", "")
    deposit = party.deposit(party.ann, "100").int_at("id")
    expect try_to_settle(party).status() == 204
    before = party.bill(party.ann).body

    for reply in [
      party.serve(party.fish, 50),
      party.void_serving(beef),
      staff().post("{party.path}/extras", `{"name":"Band","price":900}`),
      staff().delete(cake),
      party.deposit(party.ann, "1"),
      staff().delete("{party.path}/deposits/{deposit}"),
      party.replace_hosts([host(party.ann, true, [1, 1, 1])]),
      staff().post("{party.path}/menu", `{"kind":"meal","name":"Soup","price":8}`),
      staff().delete("{party.path}/menu/{party.pasta}"),
      try_to_settle(party),
    ] {
      expect refusal(reply) == "409 settled"
    }

    kill()
    start([])
    expect party.bill(party.ann).body == before
  })
}

test "a record that races with the settlement is either on the final bill or refused" {
  with_server(() => {
    party = party_at_dinner()
    settler = each(0..3)
    statuses = tasks.map_index(3, i => match (i + 3 - settler) % 3 {
      0 => try_to_settle(party).status()
      1 => party.serve(party.wine, 7).status()
      else => party.serve(party.beef, 40).status()
    })

    // The seventh bottle awaits approval, so it and the settlement can't both get through.
    (settled, wine, beef) =
      (statuses[settler], statuses[(settler + 1) % 3], statuses[(settler + 2) % 3])
    expect (settled, wine) == (204, 409) or (settled, wine) == (409, 201)
    expect party.statement().int_at("meal_counts.billed") == if beef == 201 { 40 } else { 30 }
  })
}
