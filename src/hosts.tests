import keys
import sql
import tasks
import server/scenarios
import server/test_db
import ./helpers {
  add_person, book_party, broken_rule, host, refusal, staff, test_keys, with_server,
}

with scenarios
with Keys, keys.KeyChecks = test_keys()

test "staff change the shares and who's authorized, and earlier approvals stand" {
  with_server(() => {
    (party, dee) = (book_party(), add_person("dee"))
    (cake, band) = (party.request_extra("Cake", "120"), party.request_extra("Band", "900"))
    expect party.ann.client.post("{cake}/approve", "").status() == 204

    (ann, bo) = (host(party.ann, false, [1, 1, 0]), host(party.bo, true, [1, 0, 1]))
    expect party.replace_hosts([ann, bo, host(dee, true, [0, 0, 2])]).status() == 204
    expect refusal(party.ann.client.post("{band}/approve", "")) == "403 not_authorized"
    expect party.cy.client.get(party.path).status() == 404
    expect party.bill(party.ann).json_at("share.total") == "0.00"
    expect party.bill(dee).json_at("share.total") == "80.00"
  })
}

test "a change of hosts can't leave a part unpaid, or lose a deposit" {
  with_server(() => {
    party = book_party()
    _ = party.deposit(party.cy, "10")
    before = staff().get(party.path).body
    expect refusal(party.replace_hosts([host(party.cy, true, [1, 0, 1])])) == "400 part_unpaid"
    expect party.replace_hosts([host(party.ann, true, [1, 1, 1])]).status() == 409
    expect party.ann.client.put("{party.path}/hosts", `{"hosts":[]}`).status() == 403
    expect staff().get(party.path).body == before
  })
}

test "a host who was added by mistake can be dropped once their deposits are all voided" {
  with_server(() => {
    party = book_party()
    (ann, cy) = (host(party.ann, true, [1, 1, 1]), party.cy)
    for id in ["500", "100"].map(amount => party.deposit(cy, amount).int_at("id")) {
      expect party.replace_hosts([ann]).status() == 409
      expect staff().delete("{party.path}/deposits/{id}").status() == 204
    }

    expect party.replace_hosts([ann]).status() == 204
    expect cy.client.get(party.path).status() == 404 and party.statement().status() == 404
    expect cy.client.get("/events").int_at("items.size") == 0

    expect party.replace_hosts([ann, host(cy, false, [1, 0, 1])]).status() == 204
    expect party.bill(cy).int_at("deposits.size") == 0
    expect test_db.rows("select id from deposit where voided_at is not null").size == 2
  })
}

type Agreed = nothing | order | extra | voided_extra

test "a host can be dropped just if no deposit of theirs stands, and they've agreed to nothing" {
  set_time_limit(120s)
  with_server(() => {
    (party, other) = (book_party(), book_party())
    (ann, bo) = (host(party.ann, true, [1, 1, 1]), host(party.bo, true, [1, 0, 1]))

    // Neither another host's deposit nor Bo's at another event may hold Bo here.
    _ = party.deposit(party.ann, "7")
    _ = other.replace_hosts([host(party.bo, true, [1, 1, 1])])
    _ = other.deposit(party.bo, "8")

    (voided, standing, agreed) = (each(0..3), each(0..2), each(Agreed.all))
    ids = List.filled_by(voided + standing, _ => party.deposit(party.bo, "10").int_at("id"))
    for id in ids[..voided] { _ = staff().delete("{party.path}/deposits/{id}") }
    if agreed == :order { _ = party.sign(party.bo, 0, []) }
    if agreed is :extra | :voided_extra {
      cake = party.request_extra("Cake", "120")
      _ = party.bo.client.post("{cake}/decline", "")
      if agreed == :voided_extra { _ = staff().delete(cake) }
    }

    may_drop = standing == 0 and agreed == :nothing
    expect party.replace_hosts([ann]).status() == if may_drop { 204 } else { 409 }
    expect party.bo.client.get(party.path).status() == if may_drop { 404 } else { 200 }
    expect party.bo.client.get("/events").int_at("items.size") == if may_drop { 1 } else { 2 }
    expect party.replace_hosts([ann, bo]).status() == 204
    expect party.bill(party.bo).int_at("deposits.size") == standing
  })
}

test "a deposit that races with dropping its host either keeps them or is refused" {
  with_server(() => {
    party = book_party()
    dropper = each(0..2)
    statuses = tasks.map_index(2, i => if i == dropper {
      party.replace_hosts([host(party.ann, true, [1, 1, 1])]).status()
    } else {
      party.deposit(party.cy, "10").status()
    })

    outcome = (statuses[dropper], statuses[1 - dropper], party.bill(party.cy).status())
    expect outcome == (204, 400, 404) or outcome == (409, 201, 200)
  })
}

test "the database itself refuses a deposit that stands without its host, and no other" {
  with_server(() => {
    (party, other) = (book_party(), book_party())
    _ = party.deposit(party.cy, "10")
    parting: sql.Statement = each(
      "delete from host where account_id = {party.cy.id}",
      "update host set event_id = 2 where account_id = {party.cy.id}",
      "update host set account_id = {other.cy.id} where account_id = {party.cy.id}",
    )
    expect broken_rule([parting]) != ""
    expect broken_rule(["update deposit set voided_at = now()", parting]) == ""
    expect broken_rule([
      "insert into deposit (event_id, account_id, amount) values (1, {party.cy.id}, 5)",
    ]) != ""
  })
}
