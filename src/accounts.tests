import keys
import tasks
import server/scenarios { Reply, anonymous, fill_in_path, served_routes, wait }
import ./helpers {
  Person, add_person, book_party, refusal, staff, test_keys, with_new_token, with_server,
  with_token,
}

with scenarios
with Keys, keys.KeyChecks = test_keys()

test "only staff hand out tokens, and a new token ends the last one" {
  with_server(() => {
    ann = add_person("ann")
    path = "/accounts/{ann.id}/token"
    expect anonymous().post(path, "").status() == 401
    expect ann.client.post(path, "").status() == 403
    expect ann.client.post("/accounts", `{"name":"eve","role":"staff"}`).status() == 403
    expect staff().post(path, "").status() == 201
    expect ann.client.post(path, "").status() == 401
  })
}

test "a retry with the same idempotency key makes a new token, and ends the first" {
  with_server(() => {
    id = staff().post("/accounts", `{"name":"ann","role":"customer"}`).int_at("id")
    clerk = staff().with_header("idempotency-key", "token for ann")
    replies = List.filled_by(2, _ => clerk.post("/accounts/{id}/token", ""))
    expect replies.map(reply => reply.status()) == [201, 201]
    expect replies.map(reply => with_token("ann", reply.text_at("token")).get("/events").status())
      == [401, 200]
  })
}

fn listed_ids(page: Reply) -> List<Int> {
  List.filled_by(page.int_at("items.size"), i => page.int_at("items.{i}.id"))
}

test "only staff list the accounts, oldest first, and see nothing of their tokens" {
  with_server(() => {
    (ann, wes) = (add_person("Ann"), add_person("Wes", "staff"))
    expect wes.client.get("/accounts").json_at("items")
      == [
        `[{"id":1,"name":"admin","role":"staff"},{"id":2,"name":"Ann","role":"customer"},`,
        `{"id":3,"name":"Wes","role":"staff"}]`,
      ].join("")
    expect listed_ids(wes.client.get("/accounts?role=staff")) == [1, 3]
    expect listed_ids(wes.client.get("/accounts?role=customer")) == [2]
    for role in ["cook", "Staff", "1", ""] {
      expect wes.client.get("/accounts?role={role}").status() == 400
    }

    for path in ["/accounts", "/accounts?role=cook"] {
      expect ann.client.get(path).status() == 403
      expect anonymous().get(path).status() == 401
    }
  })
}

test "the accounts of one role come in pages, and a new token doesn't move one" {
  with_server(() => {
    for role in ["staff", "customer", "staff", "customer", "staff"] { _ = add_person("pat", role) }
    _ = with_new_token("pat", 2)
    first = staff().get("/accounts?role=staff&limit=3")
    expect listed_ids(first) == [1, 2, 4]
    last = staff().get("/accounts?role=staff&limit=3&after={first.text_at("next")}")
    expect listed_ids(last) == [6] and not last.contains("next")
  })
}

// Replaces the caller's token while the request's body is on its way, and returns its status.
fn status_if_ended(caller: Person, method: Str, path: Str) -> Int {
  statuses = tasks.map_index(2, i => if i == 0 {
    caller.client.with_slow_body(1s).call(method, path, `{          }`).status()
  } else {
    wait(300ms)
    staff().post("/accounts/{caller.id}/token", "").status()
  })

  expect statuses[1] == 201
  statuses[0]
}

test "a dismissed waiter can't get a new token by a request that was already on its way" {
  with_server(() => {
    waiter = add_person("waiter", "staff")
    expect status_if_ended(waiter, "POST", "/accounts/{waiter.id}/token") == 401
  })
}

test "no route that writes accepts an ended token, including any that's added later" {
  with_server(() => {
    (party, stranger) = (book_party(), add_person("dee"))
    routes = served_routes().filter(((method, _)) => method != "GET")
    expect not routes.is_empty()
    for (method, pattern) in routes {
      path = fill_in_path(pattern, ["1"])[0]
      waiter = add_person("waiter", "staff")
      expect (method, path, status_if_ended(waiter, method, path)) == (method, path, 401)

      // A route for staff refuses a customer before it waits for the body.
      if stranger.client.call(method, path, `{}`).status() == 403 { continue }
      ann = with_new_token("ann", party.ann.id)
      expect (method, path, status_if_ended(ann, method, path)) == (method, path, 401)
    }
  })
}

test "when two waiters end each other's tokens at once, only one of them does" {
  with_server(() => {
    waiters = [add_person("wes", "staff"), add_person("zoe", "staff")]
    statuses = tasks.map_index(2, i => {
      path = "/accounts/{waiters[1 - i].id}/token"
      waiters[i].client.with_slow_body(1s).post(path, `{          }`).status()
    })

    expect statuses.sorted() == [201, 401]
  })
}

test "nobody is told that the admin's token has been replaced while it still works" {
  with_server(() => {
    waiter = add_person("waiter", "staff")
    expect refusal(waiter.client.post("/accounts/1/token", "")) == "409 admin_token"
    expect staff().get("/events").status() == 200
  })
}

test "whatever kind of account is given a new token, just one of its tokens works" {
  with_server(() => {
    waiter = add_person("waiter", "staff")
    owner = each(Person { id: 1, client: staff() }, add_person("wes", "staff"), add_person("ann"))
    reply = waiter.client.post("/accounts/{owner.id}/token", "")
    is_replaced = reply.status() == 201
    expect owner.client.get("/events").status() == if is_replaced { 401 } else { 200 }
    if is_replaced {
      expect with_token("new", reply.text_at("token")).get("/events").status() == 200
    }
  })
}
