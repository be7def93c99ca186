import keys
import tasks
import server/scenarios { anonymous, wait }
import ./helpers { add_person, staff, test_keys, with_server }

with scenarios
with Keys, keys.KeyChecks = test_keys()

test "only staff hand out tokens, and a new token ends the last one" {
  with_server(() => {
    ann = add_person("ann")
    path = "/accounts/{ann.id}/token"
    expect anonymous().post(path, "").status() == 401
    expect ann.client.post(path, "").status() == 403
    expect ann.client.post("/accounts", `{"name":"eve","role":"staff"}`).status() == 403
    expect staff().post(path, "").status() == 201
    expect ann.client.post(path, "").status() == 401
  })
}

test "a dismissed waiter can't get a new token by a request that was already on its way" {
  with_server(() => {
    waiter = add_person("waiter", "staff")
    path = "/accounts/{waiter.id}/token"
    statuses = tasks.map_index(2, i => if i == 0 {
      waiter.client.with_slow_body(1s).post(path, `{          }`).status()
    } else {
      wait(300ms)
      staff().post(path, "").status()
    })

    expect statuses == [401, 201]
  })
}
