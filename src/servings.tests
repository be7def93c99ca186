import keys
import tasks
import server/scenarios { Reply, wait }
import ./helpers {
  Party, add_item, book_for_two, book_party, broken_rule, each_at, party_at_dinner, refusal, staff,
  test_keys, with_server,
}
import ./units { Money }

with scenarios
with Keys, keys.KeyChecks = test_keys()

fn extra_quantities(party: Party) -> List<Int> {
  listed = staff().get("{party.path}/extras")
  List.filled_by(listed.int_at("items.size"), i => listed.int_at("items.{i}.quantity"))
}

test "staff record servings once the event starts, and the first one closes the order" {
  with_server(() => {
    (party, other) = (book_party(), book_party())
    expect refusal(party.serve(party.beef, 1)) == "409 not_started"
    wait(2h)
    expect party.sign(party.ann, 0, [(party.beef, 5)]).status() == 201
    expect party.ann.client.post("{party.path}/servings", `{"item_id":1,"quantity":1}`).status()
      == 403
    expect refusal(party.serve(other.beef, 1)) == "400 bad_item"

    expect party.serve(party.beef, 7).body == `{"id":1}`
    expect party.cy.client.get("{party.path}/servings").int_at("items.0.quantity") == 7
    expect refusal(party.sign(party.ann, 1, [(party.beef, 7)])) == "409 order_closed"
  })
}

test "a swap replaces plates that were served, and they can't be voided from under it" {
  with_server(() => {
    party = party_at_dinner()
    beef = party.serve(party.beef, 3)
    _ = party.serve(party.wine, 1)
    expect refusal(party.serve(party.fish, 4, party.beef)) == "409 not_served"
    expect refusal(party.serve(party.beef, 1, party.beef)) == "400 bad_swap"
    expect refusal(party.serve(party.wine, 1, party.beef)) == "400 bad_swap"
    expect refusal(party.serve(party.beef, 1, party.wine)) == "400 bad_swap"

    swap = party.serve(party.fish, 3, party.beef)
    expect refusal(party.serve(party.pasta, 1, party.beef)) == "409 not_served"
    expect refusal(party.void_serving(beef)) == "409 depended_on"
    expect party.void_serving(swap).status() == 204
    expect party.void_serving(beef).status() == 204
    expect party.void_serving(beef).status() == 404
  })
}

test "a guest who swaps back still depends on their first plate" {
  with_server(() => {
    party = party_at_dinner()
    beef = party.serve(party.beef, 1)
    swap = party.serve(party.fish, 1, party.beef)
    back = party.serve(party.beef, 1, party.fish)
    expect refusal(party.void_serving(beef)) == "409 depended_on"
    expect refusal(party.void_serving(swap)) == "409 depended_on"
    for record in [back, swap, beef] { expect party.void_serving(record).status() == 204 }
  })
}

test "staff can correct the plates under a swap, by recording the right number first" {
  with_server(() => {
    party = party_at_dinner()
    mistake = party.serve(party.beef, 90)
    _ = party.serve(party.fish, 2, party.beef)
    _ = party.serve(party.beef, 9)
    expect party.void_serving(mistake).status() == 204
    expect party.statement().int_at("meal_counts.served") == 9
  })
}

test "a dish that's added after the signing can't cost more than the dearest that was ordered" {
  with_server(() => {
    party = book_party()
    wait(2h)
    _ = party.sign(party.ann, 0, [(party.beef, 30)])
    _ = party.serve(party.beef, 30)
    lobster = party.add_dish("Lobster", "900")
    (lamb, risotto) = (party.add_dish("Lamb", "60.01"), party.add_dish("Risotto", "60"))

    for reply in [
      party.serve(lobster, 1),
      party.serve(lobster, 1, party.beef),
      party.serve(lamb, 1),
    ] {
      expect refusal(reply) == "409 unsigned_price"
      expect reply.text_at("error").contains("the difference can be asked for as an extra")
    }

    expect party.serve(risotto, 2, party.beef).status() == 201
    expect party.statement().json_at("charges.meals") == "1800.00"
  })
}

test "a line of 0 doesn't raise what a late dish may cost, though its own dish may be served" {
  with_server(() => {
    party = book_party()
    wait(2h)
    _ = party.sign(party.ann, 0, [(party.fish, 30), (party.beef, 0)])
    _ = party.serve(party.fish, 30)
    expect refusal(party.serve(party.add_dish("Duck", "55"), 1)) == "409 unsigned_price"
    expect party.serve(party.beef, 2, party.fish).status() == 201
    expect party.statement().json_at("charges.meals") == "1520.00"
  })
}

test "a dish stops being late once a host signs again" {
  with_server(() => {
    party = book_party()
    wait(2h)
    _ = party.sign(party.ann, 0, [(party.beef, 30)])
    lobster = party.add_dish("Lobster", "900")
    _ = party.sign(party.ann, 1, [(party.beef, 30)])
    expect party.serve(lobster, 1).status() == 201
    expect party.statement().json_at("charges.meals") == "2640.00"
  })
}

type Choice = Int where 0 <= it <= 3
type MenuStep = add_dish(Choice) | add_bottle | sign(Choice) | sign_for_nothing

data Dish { id: Int, price: Money, is_late: Bool }

test "whatever is added and signed, no late dish is billed above the dearest that was ordered" (
  steps: [MenuStep; 6],
) {
  set_time_limit(120s)
  with_server(() => {
    party = book_party()
    prices: [Money; 4] = [0, 49.99, 50, 50.01]
    var dishes: List<Dish> = [Dish { id: party.fish, price: 50, is_late: false }]
    var bottles = List<Int>(), version = 0, dearest: Money = 0
    for step in steps {
      match step {
        :add_dish(at) => dishes.push(Dish {
          id: party.add_dish("Special", "{prices[at]}"),
          price: prices[at],
          is_late: version > 0,
        })
        :add_bottle => bottles.push(add_item(party.path, "bottle", "Champagne", "900"))
        :sign(_) | :sign_for_nothing => {
          chosen = if step is :sign(nth) { dishes.get(nth) } else { none }
          lines = dishes.map(dish => (dish.id, if dish.id == chosen?.id { 1 } else { 0 }))
          version =
            party.sign(party.ann, version, lines + bottles.map(id => (id, 1))).int_at("version")
          dearest = chosen?.price else 0
          for edit dish in dishes { dish.is_late = false }
        }
      }
    }

    // Each dish is tried as a serving and as a swap.
    wait(2h)
    _ = party.serve(party.pasta, 20)
    for dish in dishes {
      for reply in [party.serve(dish.id, 1), party.serve(dish.id, 1, party.pasta)] {
        if dish.is_late and dish.price > dearest {
          expect refusal(reply) == "409 unsigned_price"
        } else {
          expect reply.status() == 201
        }
      }
    }

    for bottle in bottles { expect party.serve(bottle, 1).status() == 201 }
    allowed = dishes.filter(dish => not dish.is_late or dish.price <= dearest)
    pasta: Money = 40
    expect party.statement().json_at("charges.meals")
      == (allowed.sum(dish => dish.price * 2) + pasta * (20 - allowed.size)).text()
  })
}

fn serve_in_sql(item_id: Int) -> Text {
  broken_rule([
    "insert into serving (event_id, item_id, quantity, beyond_order) values (1, {item_id}, 1, 0)",
  ])
}

test "the database itself refuses a late dish that's dearer than any on the order" {
  with_server(() => {
    party = book_party()
    champagne = add_item(party.path, "bottle", "Champagne", "900")
    _ = party.sign(party.ann, 0, [(party.beef, 1)])
    _ = party.sign(party.ann, 1, [(party.beef, 0), (party.fish, 1), (champagne, 1)])
    duck = party.add_dish("Duck", "50.01")
    expect serve_in_sql(duck) == "late_dish_is_no_dearer"
    _ = party.sign(party.ann, 2, [(party.fish, 1)])
    for item_id in [
      duck,
      party.beef,
      party.add_dish("Risotto", "50"),
      add_item(party.path, "bottle", "Port", "80"),
    ] {
      expect serve_in_sql(item_id) == ""
    }
  })
}

test "bottles beyond the order become an extra, which is voided with them" {
  with_server(() => {
    party = party_at_dinner()
    first = party.serve(party.wine, 4)
    expect extra_quantities(party) == []
    second = party.serve(party.wine, 5)
    extra = staff().get("{party.path}/extras")
    expect extra.int_at("items.0.id") == second.int_at("extra_id")
    expect extra.text_at("items.0.status") == "pending"
      and extra.json_at("items.0.price") == "35.50"
    third = party.serve(party.wine, 2)
    expect extra_quantities(party) == [3, 2]

    // Without the first four, the others would be within the order.
    expect refusal(party.void_serving(first)) == "409 depended_on"
    expect party.void_serving(third).status() == 204
    expect extra_quantities(party) == [3]
    expect party.void_serving(second).status() == 204
    expect party.void_serving(first).status() == 204
    expect extra_quantities(party) == []
  })
}

test "bottles whose extra is voided are given away, and the next one is an extra by itself" {
  with_server(() => {
    party = book_for_two()
    _ = party.sign(party.ann, 0, [(party.beef, 30), (party.wine, 6)])
    extra_id = party.serve(party.wine, 8).int_at("extra_id")
    expect staff().delete("{party.path}/extras/{extra_id}").status() == 204
    _ = party.serve(party.wine, 1)

    statement = party.statement()
    expect statement.int_at("bottles.0.served") == 9 and statement.int_at("bottles.0.billed") == 6
    expect each_at(statement, "pending_extras", "quantity") == ["1"]
    expect party.charged(["bottles", "total"]) == ["213.00", "3192.86"]
  })
}

test "each kind of bottle is compared with its own line of the order" {
  with_server(() => {
    party = party_at_dinner()
    port_wine = add_item(party.path, "bottle", "Port", "80")
    _ = party.serve(port_wine, 2)
    rioja = party.serve(party.wine, 6)
    expect extra_quantities(party) == [2]
    expect party.statement().json_at("pending_extras.0.price") == "80.00"
    expect party.statement().json_at("charges.bottles") == "213.00"
    expect party.void_serving(rioja).status() == 204
  })
}

test "waiters who record at once don't share the last bottle or swap the same plate" {
  with_server(() => {
    party = party_at_dinner()
    expect tasks.map_index(5, _ => party.serve(party.wine, 2).status()).all(status => status == 201)
    expect extra_quantities(party) == [2, 2]

    _ = party.serve(party.beef, 1)
    statuses = tasks.map_index(3, _ => party.serve(party.fish, 1, party.beef).status())
    expect statuses.sorted() == [201, 409, 409]
  })
}

test "an order that races with the first bottles is either what they're compared with or refused" {
  with_server(() => {
    party = party_at_dinner()
    signer = each(0..2)
    statuses = tasks.map_index(2, i => if i == signer {
      party.sign(party.bo, 1, [(party.beef, 20), (party.fish, 10), (party.wine, 8)]).status()
    } else {
      party.serve(party.wine, 9).status()
    })

    expect statuses[1 - signer] == 201
    outcome = (
      statuses[signer],
      party.statement().int_at("bottles.0.billed"),
      extra_quantities(party).sum(),
    )
    expect outcome == (201, 8, 1) or outcome == (409, 6, 3)
  })
}

type Few = Int where 1 <= it <= 5
type Step = open(Few) | void(Few) | approve(Few)

test "whatever is opened and voided, each bottle is billed once, or awaits approval" (
  steps: [Step; 10],
) {
  set_time_limit(120s)
  with_server(() => {
    party = party_at_dinner()
    var records = List<(Reply, Int)>()
    var approved = Map<Int, Int>()  // The bottles that were approved, by their serving's id.
    for step in steps {
      match step {
        :open(bottles) => records.push((party.serve(party.wine, bottles), bottles))
        :void(nth) => if records.get(nth - 1) is some((reply, _)) {
          id = reply.int_at("id")
          if party.void_serving(reply).status() == 204 {
            _ = approved.swap_remove(id)
            _ = records.remove(nth - 1)
          } else {
            expect nth < records.size  // The latest record can always be voided.
          }
        }
        :approve(nth) => if records.get(nth - 1) is some((reply, bottles))
            and reply.contains("extra_id") {
          _ = party.ann.client.post("{party.path}/extras/{reply.int_at("extra_id")}/approve", "")
          approved[reply.int_at("id")] = min(bottles, records[..nth].sum(each => each.1) - 6)
        }
      }
    }

    opened = records.sum(each => each.1)
    price: Money = 35.50
    expect extra_quantities(party).sum() == max(opened - 6, 0)
    expect party.total() == (price * (min(opened, 6) + approved.values().sum()) + 1700).text()
  })
}
