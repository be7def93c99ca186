import keys
import server/scenarios
import ./helpers { book_party, party_at_dinner, refusal, staff, test_keys, with_server }

with scenarios
with Keys, keys.KeyChecks = test_keys()

test "each sibling's bill has their own deposits, and the extras that await approval" {
  with_server(() => {
    party = party_at_dinner()
    _ = party.deposit(party.ann, "300")
    _ = party.deposit(party.ann, "50.25")
    _ = party.deposit(party.bo, "600")
    _ = party.serve(party.wine, 2)
    _ = party.request_extra("Cake", "120")

    ann = party.bill(party.ann)
    expect ann.json_at("event_total") == "1771.00" and ann.json_at("share.total") == "637.67"
    expect ann.int_at("deposits.size") == 2 and ann.json_at("balance_due") == "287.42"
    expect ann.json_at("deposits.0.amount") == "300.00"
    expect ann.text_at("pending_extras.0.name") == "Cake"
    expect party.bill(party.bo).json_at("balance_due") == "-33.33"
    expect party.bill(party.cy).json_at("balance_due") == "566.66"
  })
}

test "a bill is shown only to its host and to staff" {
  with_server(() => {
    (party, other) = (book_party(), book_party())
    path = "{party.path}/bills/{party.ann.id}"
    expect staff().get(path).body == party.bill(party.ann).body
    expect party.bo.client.get(path).status() == 403
    expect other.ann.client.get(path).status() == 404
    expect staff().get("{party.path}/bills/{other.ann.id}").status() == 404
  })
}

test "only staff record or void a deposit, which has to be a host's" {
  with_server(() => {
    (party, other) = (book_party("300"), book_party())
    expect party.deposit(party.ann, "10", party.ann.client).status() == 403
    expect refusal(party.deposit(other.ann, "10")) == "400 bad_host"
    expect party.deposit(party.ann, "0").status() == 400

    id = party.deposit(party.ann, "10").int_at("id")
    expect party.bill(party.ann).json_at("balance_due") == "90.00"
    expect party.bill(party.ann).int_at("deposits.0.id") == id
    expect staff().delete("{other.path}/deposits/{id}").status() == 404
    expect staff().delete("{party.path}/deposits/{id}").status() == 204
    expect party.bill(party.ann).json_at("balance_due") == "100.00"
  })
}

test "a retry records a deposit or a serving once, even if a reply is lost" {
  with_server(() => {
    party = party_at_dinner()
    cashier = staff().with_header("idempotency-key", "deposit")
    waiter = staff().with_header("idempotency-key", "wine")
    wine = "\{\"item_id\":{party.wine},\"quantity\":7}"
    simulate(only: [:lost_reply], () => {
      _ = party.deposit(party.ann, "10", cashier)
      _ = waiter.post("{party.path}/servings", wine)
    })

    expect party.deposit(party.ann, "10", cashier).status() == 201
    expect waiter.post("{party.path}/servings", wine).status() == 201
    bill = party.bill(party.ann)
    expect bill.int_at("deposits.size") == 1 and bill.int_at("pending_extras.size") == 1
    expect party.statement().int_at("bottles.0.served") == 7
  })
}
