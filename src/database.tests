// Upgrades databases that earlier releases stored. Each of the database's rules is tested beside
// the routes that it guards.
import keys
import sql
import server/scenarios
import server/test_db
import ./helpers {
  add_item, meal_amounts, rates_in, refusal, staff, test_keys, with_new_token, with_token,
}
import ./main

with scenarios
with Keys, keys.KeyChecks = test_keys()

const steps_of_first_release = 14

// An event, as the first release stored it. It has a revised order, a swap, absent guests,
// bottles beyond the order, voided records of each kind, a top-up and odd cents.
const dinner: Sql = """
  insert into account (name, role) values ('Ann', 'customer'), ('Bo', 'customer');
  insert into event (name, starts_at, cutoff_at, minimum_spend)
    values ('Anniversary', '2026-06-13T18:00Z', '2026-06-06T18:00Z', 2000.01);
  insert into host values (1, 2, true, 2, 1, 1), (1, 3, false, 1, 0, 1);
  insert into menu_item (event_id, kind, name, price) values
    (1, 'meal', 'Beef', 60), (1, 'meal', 'Fish', 50), (1, 'meal', 'Pasta', 40),
    (1, 'bottle', 'Rioja', 35.50);
  insert into signed_order values (1, 1, 2, '2026-05-01T12:00Z'), (1, 2, 2, '2026-06-01T12:00Z');
  insert into order_line values (1, 1, 1, 50), (1, 2, 1, 20), (1, 2, 2, 10), (1, 2, 4, 6);
  insert into serving (event_id, item_id, quantity, replaces_item_id, beyond_order, voided_at) values
    (1, 1, 18, null, 0, null), (1, 2, 8, null, 0, null), (1, 3, 2, 1, 0, null),
    (1, 4, 8, null, 2, null), (1, 2, 90, null, 0, now());
  insert into extra (event_id, name, price, quantity, serving_id) values
    (1, 'Rioja', 35.50, 2, 4), (1, 'Cake', 20.01, 1, null), (1, 'Band', 900, 1, null),
    (1, 'Flowers', 80, 1, null);
  update extra set status = case name when 'Band' then 'declined' else 'approved' end,
    decided_by = 2, decided_at = '2026-06-13T20:00Z';
  update extra set voided_at = now() where name = 'Flowers';
  insert into deposit (event_id, account_id, amount, recorded_at, voided_at) values
    (1, 2, 500, '2026-05-01T12:00Z', null), (1, 3, 700, '2026-05-02T12:00Z', null),
    (1, 2, 99, '2026-05-03T12:00Z', now()), (1, 2, 25.25, '2026-05-04T12:00Z', null)
  """

// A bill isn't stored, so a change to the billing rules would change those that are settled. If
// this test fails, keep the old rules for settled events, and leave these amounts as they are.
test "a bill that the first release settled is still the same" {
  steps = Migrations.steps[..steps_of_first_release]
  inserts: [Sql; 2] = [dinner, "update event set settled_at = '2026-06-14T09:00Z'"]
  test_db.run(main.main, steps, inserts: inserts, () => {
    expect staff().get("/events/1/statement").json_at("charges")
      == `{"meals":1660.00,"bottles":213.00,"extras":91.01,"top_up":36.00,`
        + `"discount":0.00,"service":0.00,"tax":0.00,"total":2000.01}`
    expect staff().get("/events/1/bills/2").body
      == [
        `{"account_id":2,"stage":"settled","discounts":[],`,
        `"service_percent":0.000,"tax_percent":0.000,"event_total":2000.01,`,
        `"share":{"meals":1106.67,"bottles":213.00,"extras":45.51,"top_up":24.00,`,
        `"discount":0.00,"service":0.00,"tax":0.00,"total":1389.18},`,
        `"deposits":[{"id":1,"account_id":2,"amount":500.00,"recorded_at":"2026-05-01T12:00:00.000Z"},`,
        `{"id":4,"account_id":2,"amount":25.25,"recorded_at":"2026-05-04T12:00:00.000Z"}],`,
        `"balance_due":863.93,"pending_extras":[]}`,
      ].join("")
    expect staff().get("/events/1/bills/3").json_at("balance_due") == "-89.17"
    expect rates_in(staff().get("/events/1")) == "0.000 0.000"
    expect rates_in(staff().get("/events/1/statement")) == "0.000 0.000"
    expect staff().get("/events/1/statement").json_at("discounts") == "[]"
    expect staff().get("/events/1/orders/2").json_at("service_percent") == "0.000"
  })
}

test "a deposit from the first release is still voided by its id" {
  test_db.run(main.main, Migrations.steps[..steps_of_first_release], inserts: [dinner], () => {
    expect staff().delete("/events/1/deposits/1").status() == 204
    expect staff().get("/events/1/bills/2").json_at("balance_due") == "1366.59"
  })
}

test "a host from the first release is held by a deposit only until it's voided" {
  test_db.run(main.main, Migrations.steps[..steps_of_first_release], inserts: [dinner], () => {
    ann_alone = """
      \{"hosts":[\{"account_id":2,"is_authorized":true,
      "meals_weight":1,"bottles_weight":1,"extras_weight":1}]}
      """
    expect staff().put("/events/1/hosts", ann_alone).status() == 409
    expect staff().delete("/events/1/deposits/2").status() == 204
    expect staff().put("/events/1/hosts", ann_alone).status() == 204
  })
}

test "a dish that an earlier release stored is never late, but one that's added now is" {
  lobster: Sql =
    "insert into menu_item (event_id, kind, name, price) values (1, 'meal', 'Lobster', 900)"
  inserts: [Sql; 2] = [dinner, lobster]
  test_db.run(main.main, Migrations.steps[..steps_of_first_release], inserts: inserts, () => {
    expect staff().post("/events/1/servings", `{"item_id":5,"quantity":1}`).status() == 201
    expect add_item("/events/1", "meal", "Crab", "900") == 6
    expect refusal(staff().post("/events/1/servings", `{"item_id":6,"quantity":1}`))
      == "409 unsigned_price"
    expect staff().get("/events/1/menu").json_at("items.5")
      == `{"id":6,"kind":"meal","name":"Crab","price":900.00}`
  })
}

test "of the tokens that the first release stored, only the admin's second one is ended" {
  tokens: Sql = "update account set token_hash = sha256(convert_to('token of ' || name, 'UTF8'))"
  inserts: [Sql; 2] = [dinner, tokens]
  test_db.run(main.main, Migrations.steps[..steps_of_first_release], inserts: inserts, () => {
    expect with_token("ann", "token of Ann").get("/events").status() == 200
    expect with_token("second admin", "token of admin").get("/events").status() == 401
    expect staff().get("/events").status() == 200
  })
}

test "an order from before there were rates is billed tax, but no service until it's signed again" {
  inserts: [Sql; 2] = [dinner, "update serving set voided_at = now()"]
  test_db.run(main.main, Migrations.steps[..steps_of_first_release], inserts: inserts, () => {
    expect staff().put("/events/1/rates", `{"service_percent":20,"tax_percent":10}`).status() == 204
    before = staff().get("/events/1/statement")
    expect rates_in(before) == "0.000 10.000" and before.json_at("charges.service") == "0.00"
    expect before.json_at("charges.tax") == "200.00"

    order = """
      \{"replaces_version":2,"lines":[\{"item_id":1,"quantity":20},
      \{"item_id":2,"quantity":10},\{"item_id":4,"quantity":6}]}
      """
    expect with_new_token("ann", 2).client.post("/events/1/orders", order).status() == 201
    after = staff().get("/events/1/statement")
    expect rates_in(after) == "20.000 10.000" and after.json_at("charges.service") == "358.20"
    expect after.json_at("charges.tax") == "235.82"
  })
}

test "an event from the first release can be moved, and keeps its amounts and its guarantee" {
  inserts: [Sql; 2] = [dinner, "update serving set voided_at = now()"]
  test_db.run(main.main, Migrations.steps[..steps_of_first_release], inserts: inserts, () => {
    before = staff().get("/events/1/statement").json_at("shares")
    dates = `{"cutoff_at":"2099-09-05T18:00:00Z","starts_at":"2099-09-12T18:00:00Z"}`
    expect staff().put("/events/1/dates", dates).status() == 204
    expect staff().get("/events/1").text_at("starts_at") == "2099-09-12T18:00:00.000Z"
    expect staff().get("/events/1/statement").json_at("shares") == before

    nothing = `{"replaces_version":2,"lines":[]}`
    expect refusal(with_new_token("ann", 2).client.post("/events/1/orders", nothing))
      == "409 guaranteed"
  })
}

const steps_before_shortfalls = 48

// Two events, each with an order for 100 beef, and servings of 80 beef and 20 child's plates. The
// first is settled.
const cheap_dinners: Sql = """
  insert into account (name, role) values ('Ann', 'customer'), ('Bo', 'customer');
  insert into event (name, starts_at, cutoff_at, minimum_spend, service_percent, tax_percent)
    select 'Anniversary', '2020-06-13T18:00Z', '2020-06-06T18:00Z', 2500, 20, 10
    from generate_series(1, 2);
  insert into host values (1, 2, true, 1, 1, 1), (1, 3, false, 1, 1, 1),
    (2, 2, true, 1, 1, 1), (2, 3, false, 1, 1, 1);
  insert into menu_item (event_id, kind, name, price) values
    (1, 'meal', 'Beef', 60), (1, 'meal', 'Child''s plate', 15),
    (2, 'meal', 'Beef', 60), (2, 'meal', 'Child''s plate', 15);
  insert into signed_order values (1, 1, 2, '2020-05-01T12:00Z', 20), (2, 1, 2, '2020-05-01T12:00Z', 20);
  insert into order_line values (1, 1, 1, 100), (2, 1, 3, 100);
  insert into serving (event_id, item_id, quantity, beyond_order) values
    (1, 1, 80, 0), (1, 2, 20, 0), (2, 3, 80, 0), (2, 4, 20, 0);
  update event set settled_at = '2020-06-14T09:00Z' where id = 1
  """

test "an event from before there were shortfalls is billed one, unless it was already settled" {
  steps = Migrations.steps[..steps_before_shortfalls]
  test_db.run(main.main, steps, inserts: [cheap_dinners], () => {
    expect staff().get("/events/2/bills/3").json_at("event_total") == "7920.00"
    expect staff().post("/events/2/settle", "").status() == 204
    expect meal_amounts(staff().get("/events/2/statement"))
      == ["5100.00", "900.00", "6000.00", "7920.00"]

    expect refusal(staff().post("/events/1/settle", "")) == "409 settled"
    expect meal_amounts(staff().get("/events/1/statement"))
      == ["5100.00", "0.00", "5100.00", "6732.00"]
    expect staff().get("/events/1/bills/3").json_at("share.total") == "3366.00"
  })
}

test "an event that an earlier release postponed with its servings has to have them voided" {
  postponed: Sql = """
    update event set cutoff_at = '2099-06-06T18:00Z', starts_at = '2099-06-13T18:00Z',
      dishes_floor_version = 1, bottles_floor_version = 1
    where id = 2
    """
  inserts: [Sql; 2] = [cheap_dinners, postponed]
  test_db.run(main.main, Migrations.steps[..steps_before_shortfalls], inserts: inserts, () => {
    ann = with_new_token("ann", 2).client
    order = `{"replaces_version":1,"lines":[{"item_id":3,"quantity":101}]}`
    dates = `{"cutoff_at":"2099-06-07T18:00:00Z","starts_at":"2099-06-13T18:00:00Z"}`
    expect ann.get("/events/2/statement").int_at("meal_counts.guaranteed") == 100
    expect refusal(ann.post("/events/2/orders", order)) == "409 order_closed"
    expect refusal(staff().put("/events/2/dates", dates.replace("2099-06-07", "2020-06-07")))
      == "409 past_date"
    for id in [3, 4] {
      expect refusal(staff().put("/events/2/dates", dates)) == "409 servings_recorded"
      expect staff().delete("/events/2/servings/{id}").status() == 204
    }

    expect staff().put("/events/2/dates", dates).status() == 204
    expect ann.post("/events/2/orders", order).status() == 201
  })
}
