import keys
import server/scenarios { wait }
import ./helpers {
  Party, book_for_two, book_party, each_at, meal_amounts, party_at_dinner, staff, test_keys,
  with_server,
}

with scenarios
with Keys, keys.KeyChecks = test_keys()

test "before the evening, the statement follows the latest order" {
  with_server(() => {
    party = book_party("1000")
    expect party.statement().text_at("stage") == "planning" and party.total() == "1000.00"
    expect party.shares_of("total") == ["333.34", "333.33", "333.33"]

    _ = party.sign(party.ann, 0, [(party.beef, 50), (party.wine, 6)])
    _ = party.sign(party.bo, 1, [(party.fish, 30), (party.wine, 6)])
    wait(1h)
    expect party.statement().text_at("stage") == "guaranteed" and party.total() == "1500.00"
  })
}

test "fewer come than were guaranteed, some swap, and the minimum isn't reached" {
  with_server(() => {
    party = party_at_dinner("2000")
    _ = party.serve(party.beef, 18)
    _ = party.serve(party.fish, 8)
    _ = party.serve(party.pasta, 2, party.beef)
    _ = party.serve(party.wine, 5)

    // The 4 absent guests are billed for the 2 fish that were left, and then 2 beef.
    statement = party.statement()
    expect statement.json_at("meal_counts")
      == `{"ordered":30,"guaranteed":30,"served":26,"billed":30}`
    expect List.filled_by(3, i => statement.int_at("meals.{i}.billed")) == [2, 10, 18]
    expect statement.json_at("guarantee_shortfall") == "40.00"
    expect statement.json_at("bottles.0")
      == `{"item_id":4,"name":"Rioja","price":35.50,"ordered":6,"served":5,"billed":5,"amount":177.50}`
    expect statement.json_at("charges")
      == `{"meals":1700.00,"bottles":177.50,"extras":0.00,"top_up":122.50,`
        + `"discount":0.00,"service":0.00,"tax":0.00,"total":2000.00}`
    expect party.shares_of("total") == ["785.01", "607.50", "607.49"]
  })
}

test "more come than were guaranteed, and a mistake is voided" {
  with_server(() => {
    party = party_at_dinner()
    _ = party.serve(party.beef, 23)
    _ = party.serve(party.fish, 9)
    mistake = party.serve(party.fish, 90)
    expect party.void_serving(mistake).status() == 204
    expect party.statement().int_at("meal_counts.billed") == 32 and party.total() == "1830.00"
  })
}

test "extras and bottles beyond the order are charged only while they're approved" {
  with_server(() => {
    party = party_at_dinner()
    wine = "{party.path}/extras/{party.serve(party.wine, 8).int_at("extra_id")}"
    (cake, band) = (party.request_extra("Cake", "120"), party.request_extra("Band", "900"))
    expect party.statement().int_at("pending_extras.size") == 3 and party.total() == "1913.00"

    _ = party.ann.client.post("{band}/decline", "")
    _ = party.bo.client.post("{wine}/approve", "")
    expect party.statement().int_at("pending_extras.size") == 1 and party.total() == "1984.00"
    _ = party.bo.client.post("{cake}/approve", "")
    expect party.statement().int_at("approved_extras.size") == 2 and party.total() == "2104.00"

    _ = staff().delete(wine)
    expect party.total() == "2033.00"
  })
}

test "cheaper plates don't take the meals below what was ordered" {
  with_server(() => {
    party = book_for_two()
    childs_plate = party.add_dish("Child's plate", "15")
    _ = party.sign(party.ann, 0, [(party.beef, 100)])
    _ = party.serve(party.beef, 80)
    expect party.total() == "7920.00"

    _ = party.serve(childs_plate, 20)
    expect party.total() == "7920.00" and party.bill(party.bo).json_at("share.total") == "3960.00"
    expect party.statement().int_at("meal_counts.billed") == 100
    expect meal_amounts(party.statement()) == ["5100.00", "900.00", "6000.00", "7920.00"]

    _ = party.serve(party.beef, 20)
    expect meal_amounts(party.statement()) == ["6300.00", "0.00", "6300.00", "8316.00"]
  })
}

test "nor do swaps, and the shortfall counts toward the minimum spend" {
  with_server(() => {
    party = book_for_two()
    _ = party.sign(party.ann, 0, [(party.beef, 30)])
    _ = party.serve(party.beef, 30)
    _ = party.serve(party.fish, 2, party.beef)
    expect party.statement().json_at("charges.top_up") == "700.00"
    expect meal_amounts(party.statement()) == ["1780.00", "20.00", "1800.00", "3146.00"]

    _ = party.serve(party.fish, 1)
    expect meal_amounts(party.statement()) == ["1830.00", "0.00", "1830.00", "3152.60"]
  })
}

test "a cheaper plate may lower meals that are above the order's value, but only as far as that" {
  with_server(() => {
    party = book_for_two()
    (lobster, childs_plate) =
      (party.add_dish("Lobster", "100"), party.add_dish("Child's plate", "15"))
    _ = party.sign(party.ann, 0, [(party.beef, 100)])
    _ = party.serve(lobster, 10)
    expect meal_amounts(party.statement()) == ["6400.00", "0.00", "6400.00", "8448.00"]

    _ = party.serve(childs_plate, 20)
    statement = party.statement()
    expect each_at(statement, "meals", "name") == [`"Child's plate"`, `"Beef"`, `"Lobster"`]
    expect each_at(statement, "meals", "billed") == ["20", "70", "10"]
    expect meal_amounts(statement) == ["5500.00", "500.00", "6000.00", "7920.00"]
  })
}
