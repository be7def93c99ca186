import keys
import tasks
import server/scenarios { wait }
import ./helpers { book_party, refusal, staff, test_keys, with_server }

with scenarios
with Keys, keys.KeyChecks = test_keys()

test "the statement and each bill list the discounts that stand, oldest first" {
  with_server(() => {
    (party, other) = (book_party(), book_party())
    expect party.discount("top_up", "100000000").status() == 201
    mistake = party.discount("meals", "30")
    _ = party.discount("bottles", "0.01")
    _ = other.discount("extras", "5")
    expect other.void_discount(mistake).status() == 404
    expect party.void_discount(mistake).status() == 204
    expect party.void_discount(mistake).status() == 404

    for reply in [party.statement(), party.bill(party.ann), party.bill(party.cy)] {
      expect reply.json_at("discounts")
        == `[{"id":1,"name":"Goodwill","part":"top_up","amount":100000000.00},`
          + `{"id":3,"name":"Goodwill","part":"bottles","amount":0.01}]`
    }
  })
}

test "only staff record or void a discount, which needs a name, a part and an amount" {
  with_server(() => {
    party = book_party()
    for amount in ["0", "-1", "0.001", "100000000.01"] {
      expect party.discount("meals", amount).status() == 400
    }

    for part in ["tax", "service", ""] { expect party.discount(part, "5").status() == 400 }
    for body in [`{"name":" ","part":"meals","amount":5}`, `{"name":"Gift","amount":5}`] {
      expect staff().post("{party.path}/discounts", body).status() == 400
    }

    expect party.discount("meals", "5", party.ann.client).status() == 403
    expect party.void_discount(party.discount("meals", "5"), party.ann.client).status() == 403
    expect party.statement().int_at("discounts.size") == 1
  })
}

test "an event has room for 100 discounts that stand, even if staff race for the last" {
  set_time_limit(120s)
  with_server(() => {
    (party, other) = (book_party(), book_party())
    first = party.discount("meals", "1")
    for _ in 1..99 { _ = party.discount("meals", "1") }
    expect tasks.map_index(3, _ => party.discount("extras", "1").status()).sorted()
      == [201, 409, 409]
    expect refusal(party.discount("bottles", "1")) == "409 too_many"
    expect other.discount("meals", "1").status() == 201

    _ = party.void_discount(first)
    expect party.discount("meals", "1").status() == 201
    wait(2h)
    _ = staff().post("{party.path}/settle", "")
    expect refusal(party.discount("meals", "1")) == "409 settled"
  })
}
