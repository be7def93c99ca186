import keys
import server/scenarios { wait }
import ./helpers { Person, book_party, broken_rule, staff, test_keys, with_server }

with scenarios
with Keys, keys.KeyChecks = test_keys()

test "the hosts change the count and the menu until the cutoff, and each version is kept" {
  with_server(() => {
    party = book_party()
    expect party.cy.client.get("{party.path}/orders/latest").status() == 404
    expect party.sign(party.ann, 0, [(party.beef, 60), (party.wine, 12)]).int_at("version") == 1
    expect party.sign(party.bo, 1, [(party.fish, 30), (party.pasta, 10)]).int_at("version") == 2

    last = party.cy.client.get("{party.path}/orders/latest")
    expect last.int_at("guests") == 40 and last.int_at("signed_by") == party.bo.id
    first = staff().get("{party.path}/orders/1")
    expect first.int_at("guests") == 60 and first.int_at("lines.1.quantity") == 12
  })
}

// Signs an order for some beef, as of this moment, without going through the server.
fn sign_in_sql(signer: Person, version: Int, beef: Int) -> Text {
  broken_rule([
    "insert into signed_order values (1, {version}, {signer.id}, now())",
    "insert into order_line values (1, {version}, 1, {beef})",
  ])
}

test "the database itself refuses to lower a guarantee, or to rewrite an order" {
  with_server(() => {
    party = book_party()
    _ = party.sign(party.ann, 0, [])
    expect broken_rule(["delete from signed_order"]) == "order_is_kept"
    expect sign_in_sql(party.cy, 2, 50) == "order_signed_by_authorized_host"
    expect sign_in_sql(party.ann, 3, 50) == "order_follows_the_last"
    expect sign_in_sql(party.ann, 2, 40) == ""

    wait(1h)
    expect sign_in_sql(party.ann, 3, 39) == "guarantee_never_falls"
    expect broken_rule(["insert into signed_order values (1, 3, {party.ann.id}, now())"])
      == "guarantee_never_falls"
    expect broken_rule([
      "insert into signed_order select 1, 3, {party.ann.id}, cutoff_at from event",
    ]) == "guarantee_never_falls"
    expect sign_in_sql(party.ann, 3, 40) == ""

    expect broken_rule(["update order_line set quantity = 1"]) == "order_line_never_changes"
    expect broken_rule(["delete from order_line"]) == "order_line_is_kept"
    expect broken_rule(["update signed_order set signed_by = {party.bo.id}"])
      == "order_never_changes"
  })
}

test "each version keeps the service rate that the event had when it was signed" {
  with_server(() => {
    party = book_party()
    for version, rate in ["0.000", "22.000", "18.125"] {
      _ = party.set_rates(rate, "10")
      expect party.sign(party.ann, version, [(party.beef, 30)]).json_at("service_percent") == rate
    }

    _ = party.set_rates("50", "10")
    shown =
      ["1", "2", "3", "latest"].map(version => party.cy.client.get("{party.path}/orders/{version}"))
    expect shown.map(order => order.json_at("service_percent"))
      == ["0.000", "22.000", "18.125", "18.125"]
  })
}

test "the database itself refuses an order at any service rate but the event's" {
  with_server(() => {
    party = book_party()
    _ = party.set_rates("20", "10")
    rate = each(0, 19, 20, 21)
    expect broken_rule([
      "insert into signed_order values (1, 1, {party.ann.id}, now(), {rate}::int)",
    ]) == if rate == 20 { "" } else { "order_has_the_events_service_rate" }
  })
}
