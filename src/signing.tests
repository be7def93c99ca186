import keys
import tasks
import server/scenarios
import ./helpers { add_person, book_for_two, book_party, refusal, staff, test_keys, with_server }

with scenarios
with Keys, keys.KeyChecks = test_keys()

test "only an authorized host signs, and only for what's on their own menu" {
  with_server(() => {
    (party, other) = (book_party(), book_party())
    lines = [(party.beef, 1)]
    expect refusal(party.sign(party.cy, 0, lines)) == "403 not_authorized"
    expect refusal(party.sign(add_person("waiter", "staff"), 0, lines)) == "403 not_authorized"
    expect party.sign(other.ann, 0, lines).status() == 404
    expect refusal(party.sign(party.ann, 0, [(other.beef, 1)])) == "400 bad_item"
    expect refusal(party.sign(party.ann, 0, [(party.beef, 1), (party.beef, 2)])) == "400 bad_item"
    expect party.sign(party.ann, 0, [(party.beef, -1)]).status() == 400
  })
}

test "an order with several faults is refused for its lines, a serving, its version, dishes, bottles" {
  with_server(() => {
    (party, other) = (book_for_two(), book_for_two())
    (ann, beef, wine) = (party.ann, party.beef, party.wine)
    _ = party.sign(ann, 0, [(beef, 30), (wine, 6)])
    served = party.serve(beef, 1)
    fewer = [(beef, 29), (wine, 5)]
    expect refusal(party.sign(ann, 0, [(beef, 29), (wine, 5), (other.beef, 1)])) == "400 bad_item"
    expect refusal(party.sign(ann, 0, fewer)) == "409 order_closed"

    expect party.void_serving(served).status() == 204
    expect refusal(party.sign(ann, 0, fewer)) == "409 stale_order"
    expect refusal(party.sign(ann, 1, fewer)) == "409 guaranteed"
    expect refusal(party.sign(ann, 1, [(beef, 30), (wine, 5)])) == "409 bottles_held"
  })
}

test "when two siblings change the order at once, one is told to look again" {
  with_server(() => {
    party = book_party()
    signers = [party.ann, party.bo]
    replies = tasks.map_index(2, i => party.sign(signers[i], 0, [(party.beef, 10 + i)]))
    winner = replies.find_where(reply => reply.status() == 201) else panic("one has to win")
    expect refusal(replies[1 - winner]) == "409 stale_order"
    expect staff().get("{party.path}/orders/latest").int_at("guests") == 10 + winner
  })
}
