import keys
import tasks
import server/scenarios { wait }
import ./helpers { Party, book_for_two, book_party, refusal, staff, test_keys, with_server }

with scenarios
with Keys, keys.KeyChecks = test_keys()

test "the statement and each bill list the discounts that stand, oldest first" {
  with_server(() => {
    (party, other) = (book_party(), book_party())
    expect party.discount("top_up", "100000000").status() == 201
    mistake = party.discount("meals", "30")
    _ = party.discount("bottles", "0.01")
    _ = other.discount("extras", "5")
    expect other.void_discount(mistake).status() == 404
    expect party.void_discount(mistake).status() == 204
    expect party.void_discount(mistake).status() == 404

    for reply in [party.statement(), party.bill(party.ann), party.bill(party.cy)] {
      expect reply.json_at("discounts")
        == `[{"id":1,"name":"Goodwill","part":"top_up","amount":100000000.00,"taken_off":0.00},`
          + `{"id":3,"name":"Goodwill","part":"bottles","amount":0.01,"taken_off":0.00}]`
    }
  })
}

// Returns each discount's amount and what it took off, which the statement and Bo's bill agree on.
fn listed(party: Party) -> List<Text> {
  bill = party.bill(party.bo)
  expect party.statement().json_at("discounts") == bill.json_at("discounts")
  List.filled_by(bill.int_at("discounts.size"), i => {
    "{bill.json_at("discounts.{i}.taken_off")} of {bill.json_at("discounts.{i}.amount")}"
  })
}

test "each discount shows what it really took off, and a part's are used oldest first" {
  with_server(() => {
    party = book_for_two()
    _ = party.sign(party.ann, 0, [(party.beef, 30)])
    for amount in ["500", "300"] { _ = party.discount("top_up", amount) }
    expect listed(party) == ["500.00 of 500.00", "200.00 of 300.00"]
    expect party.charged(["discount", "total"]) == ["700.00", "2376.00"]

    _ = party.serve(party.beef, 42)
    expect listed(party) == ["0.00 of 500.00", "0.00 of 300.00"]
    expect party.total() == "3326.40"
  })
}

test "a discount can come off a shortfall, and a settled event shows that too" {
  with_server(() => {
    party = book_for_two()
    _ = party.sign(party.ann, 0, [(party.beef, 30)])
    _ = party.serve(party.fish, 30)
    mistake = party.discount("meals", "1000")
    for part in ["meals", "bottles", "meals"] { _ = party.discount(part, "1000") }
    _ = party.void_discount(mistake)
    expect party.settle().status() == 204
    expect listed(party) == ["1000.00 of 1000.00", "0.00 of 1000.00", "800.00 of 1000.00"]
  })
}

test "only staff record or void a discount, which needs a name, a part and an amount" {
  with_server(() => {
    party = book_party()
    for amount in ["0", "-1", "0.001", "100000000.01"] {
      expect party.discount("meals", amount).status() == 400
    }

    for part in ["tax", "service", ""] { expect party.discount(part, "5").status() == 400 }
    for body in [`{"name":" ","part":"meals","amount":5}`, `{"name":"Gift","amount":5}`] {
      expect staff().post("{party.path}/discounts", body).status() == 400
    }

    expect party.discount("meals", "5", party.ann.client).status() == 403
    expect party.void_discount(party.discount("meals", "5"), party.ann.client).status() == 403
    expect party.statement().int_at("discounts.size") == 1
  })
}

test "an event has room for 100 discounts that stand, even if staff race for the last" {
  set_time_limit(120s)
  with_server(() => {
    (party, other) = (book_party(), book_party())
    first = party.discount("meals", "1")
    for _ in 1..99 { _ = party.discount("meals", "1") }
    expect tasks.map_index(3, _ => party.discount("extras", "1").status()).sorted()
      == [201, 409, 409]
    expect refusal(party.discount("bottles", "1")) == "409 too_many"
    expect other.discount("meals", "1").status() == 201

    _ = party.void_discount(first)
    expect party.discount("meals", "1").status() == 201
    wait(2h)
    _ = party.settle()
    expect refusal(party.discount("meals", "1")) == "409 settled"
  })
}
