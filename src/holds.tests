import keys
import sql
import server/scenarios { wait }
import ./helpers {
  Party, add_item, book_for_two, book_party, broken_rule, evening, refusal, staff, test_keys,
  with_server,
}
import ./units { Count, Money }

with scenarios
with Keys, keys.KeyChecks = test_keys()

const hold = Hold { kind: :meal, begins_at: Moment.epoch() + 1h, floor_version: 0 }

test "a hold begins at its date itself" {
  expect not hold.has_begun(hold.begins_at - 1ms) and hold.has_begun(hold.begins_at)
}

fn order_for(quantity: Count) -> Order {
  Order { version: 1, service_percent: 0, lines: [orders.OrderLine { item_id: 1, quantity }] }
}

test "a count is held from that very moment" {
  items = [Item { id: 1, kind: :meal, name: "Beef", price: 60 }]
  expect hold.may_revise(items, order_for(2), order_for(1), hold.begins_at - 1ms)
  expect not hold.may_revise(items, order_for(2), order_for(1), hold.begins_at)
}

test "after the cutoff, meals can be added but not taken away" {
  with_server(() => {
    party = book_party()
    (ann, beef, pasta) = (party.ann, party.beef, party.pasta)
    _ = party.sign(ann, 0, [(beef, 40), (party.wine, 12)])
    wait(1h)
    expect refusal(party.sign(ann, 1, [(beef, 39)])) == "409 guaranteed"
    expect refusal(party.sign(ann, 1, [])) == "409 guaranteed"
    expect refusal(party.sign(ann, 1, [(beef, 30), (pasta, 10)])) == "409 guaranteed"

    // The wine isn't guaranteed, but the meals that are added are.
    expect party.sign(ann, 1, [(beef, 40), (pasta, 2)]).status() == 201
    expect refusal(party.sign(ann, 2, [(beef, 40)])) == "409 guaranteed"
  })
}

test "a family can't take its wine off the order once dinner has begun, and so pays for it" {
  with_server(() => {
    party = book_party()
    wait(2h)
    expect party.sign(party.ann, 0, [(party.beef, 30), (party.wine, 6)]).status() == 201
    expect refusal(party.sign(party.ann, 1, [(party.beef, 30)])) == "409 bottles_held"
    expect staff().get("{party.path}/orders/latest").int_at("version") == 1

    expect party.serve(party.wine, 6).status() == 201
    expect staff().get("{party.path}/extras").int_at("items.size") == 0
    expect party.statement().json_at("charges.bottles") == "213.00"
  })
}

test "the bottles are still held once every serving is voided, though more may be ordered" {
  with_server(() => {
    party = book_party()
    (ann, beef, wine) = (party.ann, party.beef, party.wine)
    wait(2h)
    _ = party.sign(ann, 0, [(beef, 30), (wine, 6)])
    expect party.void_serving(party.serve(wine, 6)).status() == 204
    expect refusal(party.sign(ann, 1, [(beef, 30), (wine, 5)])) == "409 bottles_held"
    expect party.sign(ann, 1, [(beef, 30), (wine, 8)]).status() == 201
  })
}

test "between the cutoff and the start, the wine can still be taken off the order" {
  with_server(() => {
    party = book_party()
    wait(1h)
    _ = party.sign(party.ann, 0, [(party.beef, 30), (party.wine, 6)])
    expect party.sign(party.ann, 1, [(party.beef, 30)]).status() == 201
  })
}

test "all of a settled event's meals are guaranteed, even if the clock is behind its cutoff" {
  with_server(() => {
    party = book_party()
    _ = party.sign(party.ann, 0, [(party.beef, 30)])
    expect party.statement().int_at("meal_counts.guaranteed") == 0
    expect broken_rule(["update event set settled_at = now()"]) == ""
    expect party.statement().int_at("meal_counts.guaranteed") == 30
  })
}

type Few = Int where 0 <= it <= 3

test "whatever is signed during dinner, the hall is paid for the most of each bottle that was ordered" (
  at_start: [Few; 2],
  later: [[Few; 2]; 3],
) {
  set_time_limit(120s)
  with_server(() => {
    party = book_party()
    bottles = [party.wine, add_item(party.path, "bottle", "Port", "80")]
    _ = party.sign(party.ann, 0, [(bottles[0], at_start[0]), (bottles[1], at_start[1])])
    wait(2h)

    var version = 1, most = at_start
    for counts in later {
      lines = List.filled_by(2, i => (bottles[i], Int(counts[i]))).filter(line => line.1 > 0)
      reply = party.sign(party.bo, version, lines)
      if counts[0] >= most[0] and counts[1] >= most[1] {
        version = reply.int_at("version")
        most = counts
      } else {
        expect refusal(reply) == "409 bottles_held"
      }
    }

    for bottle in bottles { _ = party.serve(bottle, 3) }
    prices: [Money; 2] = [35.50, 80]
    expect party.statement().json_at("charges.bottles")
      == (prices[0] * most[0] + prices[1] * most[1]).text()
  })
}

test "the database itself holds the bottles, from the very moment that the event starts" {
  with_server(() => {
    party = book_party()
    _ = party.sign(party.ann, 0, [(party.wine, 6)])
    (early_by, bottles) = (each(0us, 1us), each(0, 5, 6, 7))
    var statements: List<sql.Statement> = [
      "insert into signed_order select 1, 2, {party.ann.id}, starts_at - {early_by} from event",
    ]
    if bottles > 0 {
      statements.push("insert into order_line values (1, 2, {party.wine}, {bottles})")
    }

    expect broken_rule(statements)
      == if early_by == 0us and bottles < 6 { "bottles_are_held_from_the_start" } else { "" }
  })
}

// Version 1 has the fewest bottles that may be ordered, and version 2 the fewest dishes.
fn party_with_floors() -> Party {
  party = book_party()
  for version, (beef, wine) in [(40, 6), (30, 8), (35, 9)] {
    _ = party.sign(party.ann, version, [(party.beef, beef), (party.wine, wine)])
  }

  expect broken_rule(["update event set dishes_floor_version = 2, bottles_floor_version = 1"]) == ""
  party
}

// Returns why an order with one dish too few is refused, and then one with a bottle too few.
fn reasons_for_refusing(party: Party) -> List<Text> {
  [(29, 6), (30, 5)].map(((beef, wine)) => {
    party.sign(party.ann, 1, [(party.beef, beef), (party.wine, wine)]).text_at("error")
  })
}

test "a refusal says whether the order is held by a date or by a move" {
  with_server(() => {
    party = book_for_two()
    _ = party.sign(party.ann, 0, [(party.beef, 30), (party.wine, 6)])
    expect reasons_for_refusing(party) == [
      "after the cutoff, no dish's count can go down",
      "once the event has started, no bottle's count can go down",
    ]

    expect party.move(evening("2099-06-06"), evening("2099-06-13")).status() == 204
    expect reasons_for_refusing(party) == [
      "the event was moved after its cutoff, so no dish's count can go below version 1's",
      "the event was moved after its start, so no bottle's count can go below version 1's",
    ]
  })
}

test "even before the cutoff, an order can't go below its event's floors" {
  with_server(() => {
    party = party_with_floors()
    (ann, beef, wine) = (party.ann, party.beef, party.wine)
    for lines in [
      [(beef, 29), (wine, 6)],
      [(party.pasta, 30), (wine, 6)],
      [(beef, 29), (wine, 5)],
    ] {
      expect refusal(party.sign(ann, 3, lines)) == "409 guaranteed"
    }

    expect refusal(party.sign(ann, 3, [(beef, 30), (wine, 5)])) == "409 bottles_held"
    expect refusal(party.sign(ann, 3, [(beef, 30)])) == "409 bottles_held"
    expect party.sign(ann, 3, [(beef, 30), (wine, 6)]).status() == 201
    expect not party.ann.client.get(party.path).contains("floor")
  })
}

test "the database itself refuses an order below a floor, and never lets a floor go back" {
  with_server(() => {
    party = party_with_floors()
    for (beef, wine) in [(29, 6), (30, 5), (0, 6), (30, 0), (30, 6)] {
      var statements: List<sql.Statement> = [
        "insert into signed_order values (1, 4, {party.ann.id}, now())",
      ]
      for (item, count) in [(party.beef, beef), (party.wine, wine)].filter(line => line.1 > 0) {
        statements.push("insert into order_line values (1, 4, {item}, {count})")
      }

      expect broken_rule(statements) == if (beef, wine) == (30, 6) { "" } else { "it failed" }
    }

    expect broken_rule(["update event set dishes_floor_version = 1"]) == "floors_never_go_back"
    expect broken_rule(["update event set bottles_floor_version = 0"]) == "floors_never_go_back"
  })
}
