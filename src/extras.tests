import keys
import tasks
import server/scenarios
import ./helpers { book_party, broken_rule, refusal, staff, test_keys, with_server }

with scenarios
with Keys, keys.KeyChecks = test_keys()

test "only an authorized host decides on an extra, and the first decision stands" {
  with_server(() => {
    (party, other) = (book_party(), book_party())
    cake = party.request_extra("Cake", "120")
    for verb in ["approve", "decline"] {
      expect refusal(staff().post("{cake}/{verb}", "")) == "403 not_authorized"
      expect refusal(party.cy.client.post("{cake}/{verb}", "")) == "403 not_authorized"
      expect other.ann.client.post("{cake}/{verb}", "").status() == 404
      expect other.ann.client.post("{other.path}/extras/1/{verb}", "").status() == 404
    }

    expect party.cy.client.get("{party.path}/extras").text_at("items.0.status") == "pending"
    expect party.bo.client.post("{cake}/approve", "").status() == 204
    expect refusal(party.ann.client.post("{cake}/decline", "")) == "409 already_decided"

    listed = party.cy.client.get("{party.path}/extras")
    expect listed.text_at("items.0.status") == "approved"
    expect listed.int_at("items.0.decided_by") == party.bo.id
  })
}

test "when one sibling approves as another declines, just one of them decides" {
  with_server(() => {
    party = book_party()
    cake = party.request_extra("Cake", "120")
    (clients, verbs) = ([party.ann.client, party.bo.client], ["approve", "decline"])
    statuses = tasks.map_index(2, i => clients[i].post("{cake}/{verbs[i]}", "").status())
    status = staff().get("{party.path}/extras").text_at("items.0.status")
    expect statuses == if status == "approved" { [204, 409] } else { [409, 204] }
  })
}

test "an extra that staff have voided can't be approved" {
  with_server(() => {
    party = book_party()
    cake = party.request_extra("Cake", "120")
    expect party.ann.client.delete(cake).status() == 403
    expect staff().delete(cake).status() == 204
    expect party.ann.client.post("{cake}/approve", "").status() == 404
    expect staff().get("{party.path}/extras").int_at("items.size") == 0
  })
}

test "the database itself refuses an approval that no authorized host gave" {
  with_server(() => {
    party = book_party()
    _ = party.request_extra("Cake", "120")
    (ann, cy) = (party.ann.id, party.cy.id)
    expect broken_rule(["update extra set status = 'approved'"]) == "a value is invalid"
    expect broken_rule([
      "update extra set status = 'approved', decided_by = {cy}, decided_at = now()",
    ]) == "extra_decided_by_authorized_host"
    expect broken_rule([
      """
        insert into extra (event_id, name, price, quantity, status, decided_by, decided_at)
        values (1, 'Band', 900, 1, 'approved', {cy}, now())
        """,
    ]) == "extra_starts_pending"

    expect broken_rule([
      "update extra set status = 'approved', decided_by = {ann}, decided_at = now()",
    ]) == ""
    expect broken_rule(["update extra set price = 121"]) == "extra_keeps_its_terms"
    expect broken_rule(["update extra set quantity = 2"]) == "extra_keeps_its_terms"
    expect broken_rule(["update extra set decided_by = {party.bo.id}"])
      == "extra_decided_by_authorized_host"
  })
}
