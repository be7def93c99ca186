import keys
import sql
import tasks
import server/scenarios { Reply, kill, start, wait }
import server/test_db
import ./helpers {
  Party, add_item, add_person, book_party, broken_rule, host, party_at_dinner, refusal, staff,
  test_keys, with_server,
}

with scenarios
with Keys, keys.KeyChecks = test_keys()

test "staff settle an event once it has started and no extra awaits approval" {
  with_server(() => {
    party = book_party()
    (cake, band) = (party.request_extra("Cake", "120"), party.request_extra("Band", "900"))
    expect refusal(party.settle()) == "409 not_started"
    wait(2h)
    _ = party.ann.client.post("{cake}/decline", "")
    expect refusal(party.settle()) == "409 extras_pending"
    _ = staff().delete(band)
    expect party.settle(party.ann.client).status() == 403
    expect party.settle().status() == 204
    expect party.bill(party.cy).text_at("stage") == "settled"
    expect refusal(party.sign(party.ann, 0, [(party.beef, 1)])) == "409 settled"
  })
}

test "nothing changes a settled bill" {
  with_server(() => {
    party = party_at_dinner()
    beef = party.serve(party.beef, 25)
    cake = party.request_extra("Cake", "120")
    _ = party.ann.client.post("{cake}/approve", "")
    deposit = party.deposit(party.ann, "100").int_at("id")
    discount = party.discount("meals", "50")
    expect party.settle().status() == 204
    before = party.bill(party.ann).body

    for reply in [
      party.serve(party.fish, 50),
      party.void_serving(beef),
      staff().post("{party.path}/extras", `{"name":"Band","price":900}`),
      staff().delete(cake),
      party.deposit(party.ann, "1"),
      staff().delete("{party.path}/deposits/{deposit}"),
      party.replace_hosts([host(party.ann, true, [1, 1, 1])]),
      party.set_rates("20", "10"),
      party.move("2099-06-06T18:00:00Z", "2099-06-13T18:00:00Z"),
      party.discount("meals", "1"),
      party.void_discount(discount),
      staff().post("{party.path}/menu", `{"kind":"meal","name":"Soup","price":8}`),
      staff().delete("{party.path}/menu/{party.pasta}"),
      party.settle(),
    ] {
      expect refusal(reply) == "409 settled"
    }

    kill()
    start([])
    expect party.bill(party.ann).body == before
  })
}

test "a record that races with the settlement is either on the final bill or refused" {
  with_server(() => {
    party = party_at_dinner()
    settler = each(0..3)
    statuses = tasks.map_index(3, i => match (i + 3 - settler) % 3 {
      0 => party.settle().status()
      1 => party.serve(party.wine, 7).status()
      else => party.serve(party.beef, 40).status()
    })

    // The seventh bottle awaits approval, so it and the settlement can't both get through.
    (settled, wine, beef) =
      (statuses[settler], statuses[(settler + 1) % 3], statuses[(settler + 2) % 3])
    expect (settled, wine) == (204, 409) or (settled, wine) == (409, 201)
    expect party.statement().int_at("meal_counts.billed") == if beef == 201 { 40 } else { 30 }
  })
}

// The event has a row in every table. Ann has paid a deposit, and Cy has left no trace.
fn party_with_records() -> Party {
  party = party_at_dinner()
  _ = party.serve(party.beef, 25)
  _ = party.ann.client.post("{party.request_extra("Cake", "120")}/approve", "")
  _ = party.deposit(party.ann, "100")
  _ = party.discount("meals", "50")
  party
}

test "the database itself refuses every write to an event's records, once it's settled" {
  with_server(() => {
    (party, dee) = (party_with_records(), add_person("dee"))
    soup = add_item(party.path, "meal", "Soup", "8")
    _ = book_party()
    writes: List<sql.Statement> = [
      "insert into host values (1, {dee.id}, false, 1, 1, 1)",
      "update host set meals_weight = 2 where event_id = 1",
      "update host set event_id = 2 where account_id = {party.cy.id}",
      "update host set event_id = 1 where event_id = 2 and is_authorized",
      "delete from host where account_id = {party.bo.id}",
      "insert into menu_item (event_id, kind, name, price) values (1, 'meal', 'Stew', 8)",
      "delete from menu_item where id = {party.pasta}",
      "insert into signed_order values (1, 2, {party.ann.id}, '2027-01-01')",
      "insert into order_line values (1, 1, {soup}, 5)",
      "insert into serving (event_id, item_id, quantity, beyond_order) values (1, 1, 9, 0)",
      "update serving set voided_at = now()",
      "insert into extra (event_id, name, price, quantity) values (1, 'Band', 900, 1)",
      "update extra set voided_at = now()",
      "insert into deposit (event_id, account_id, amount) values (1, {party.ann.id}, 5)",
      "update deposit set voided_at = now()",
      "insert into discount (event_id, name, part, amount) values (1, 'Gift', 'meals', 5)",
      "update discount set voided_at = now()",
    ]

    // The same writes are saved if it isn't settled, so nothing else is wrong with them.
    if each(true, false) {
      for write in writes { expect broken_rule([write]) == "" }
      return
    }

    expect party.settle().status() == 204
    before = party.bill(party.ann).body
    for write in writes { expect broken_rule([write]) == "it failed" }
    expect broken_rule(["update event set settled_at = null"]) == "settlement_is_final"
    expect broken_rule(["update event set tax_percent = 5"]) == "settlement_is_final"
    expect party.bill(party.ann).body == before
  })
}

test "every table of an event's records is frozen, including any that's added later" {
  with_server(() => {
    expect test_db.rows("""
      select table_name::text from information_schema.columns where column_name = 'event_id'
      except select tgrelid::regclass::text from pg_trigger where tgname = 'settled_is_frozen'
      """)
      .is_empty()
  })
}

test "the database itself refuses to settle while an extra is pending" {
  with_server(() => {
    cake = book_party().request_extra("Cake", "120")
    expect broken_rule(["update event set settled_at = now()"]) == "settled_leaves_no_extra_pending"
    _ = staff().delete(cake)
    expect broken_rule(["update event set settled_at = now()"]) == ""
  })
}

test "the database itself refuses to rewrite or remove a record, or to undo its void" {
  with_server(() => {
    _ = party_with_records()
    expect broken_rule(["update menu_item set price = 1"]) == "menu_item_never_changes"
    expect broken_rule(["update serving set quantity = 1"]) == "serving_is_only_voided"
    expect broken_rule(["update deposit set amount = 1"]) == "deposit_is_only_voided"
    expect broken_rule(["update deposit set account_id = account_id + 1"])
      == "deposit_is_only_voided"
    expect broken_rule(["update deposit set public_id = 1"]) == "deposit_keeps_its_public_id"
    expect broken_rule(["update discount set amount = 1"]) == "discount_is_only_voided"
    expect broken_rule(["update discount set part = 'extras'"]) == "discount_is_only_voided"
    expect broken_rule(["delete from discount"]) == "discount_is_kept"
    expect broken_rule(["delete from serving"]) == "serving_is_kept"
    expect broken_rule(["delete from extra"]) == "extra_is_kept"
    expect broken_rule(["delete from deposit"]) == "deposit_is_kept"

    expect broken_rule([
      "update serving set voided_at = now()",
      "update extra set voided_at = now()",
      "update deposit set voided_at = now()",
      "update discount set voided_at = now()",
    ]) == ""
    expect broken_rule(["update discount set voided_at = null"]) == "discount_is_only_voided"
    expect broken_rule(["update serving set voided_at = null"]) == "serving_is_only_voided"
    expect broken_rule(["update extra set voided_at = null"]) == "extra_stays_voided"
    expect broken_rule(["update deposit set voided_at = null"]) == "deposit_is_only_voided"
  })
}
