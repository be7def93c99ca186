import keys
import tasks
import server/scenarios
import ./helpers { book_for_two, book_party, refusal, staff, test_keys, with_server }

with scenarios
with Keys, keys.KeyChecks = test_keys()

const soup: Str = `{"kind":"meal","name":"Soup","price":8}`

test "staff price the menu, and the hosts read it" {
  with_server(() => {
    party = book_party()
    path = "{party.path}/menu"
    expect party.cy.client.get(path).json_at("items.0")
      == `{"id":1,"kind":"meal","name":"Beef","price":60.00}`
    expect party.ann.client.post(path, soup).status() == 403
    expect staff().post(path, soup.replace("8", "-8")).status() == 400
    expect staff().post("/events/99/menu", soup).status() == 404
  })
}

test "requests that race for a menu's last place don't overfill it" {
  with_server(() => {
    path = "{book_party().path}/menu"
    for _ in 4..199 { expect staff().post(path, soup).status() == 201 }
    statuses = tasks.map_index(3, _ => staff().post(path, soup).status())
    expect statuses.sorted() == [201, 409, 409]
    expect refusal(staff().post(path, soup)) == "409 too_many"
  })
}

test "an item can be taken off the menu only if it was never ordered" {
  with_server(() => {
    (party, other) = (book_party(), book_party())
    _ = party.sign(party.ann, 0, [(party.beef, 1)])
    expect staff().delete("{party.path}/menu/{party.beef}").status() == 409
    expect staff().delete("{party.path}/menu/{other.fish}").status() == 404
    expect staff().delete("{party.path}/menu/{party.fish}").status() == 204
    expect staff().get("{party.path}/menu").int_at("items.size") == 3
  })
}

test "a line of 0 or a voided serving still keeps a dish on the menu" {
  with_server(() => {
    party = book_for_two()
    soup_id = party.add_dish("Soup", "8")
    _ = party.sign(party.ann, 0, [(party.beef, 30), (party.fish, 0)])
    expect party.void_serving(party.serve(soup_id, 1)).status() == 204
    for (id, status) in [(party.fish, 409), (soup_id, 409), (party.pasta, 204)] {
      expect staff().delete("{party.path}/menu/{id}").status() == status
    }
  })
}
