import keys
import server/scenarios { anonymous }
import ./helpers { add_person, staff, test_keys, with_server }

with scenarios
with Keys, keys.KeyChecks = test_keys()

test "only staff hand out tokens, and a new token ends the last one" {
  with_server(() => {
    ann = add_person("ann")
    path = "/accounts/{ann.id}/token"
    expect anonymous().post(path, "").status() == 401
    expect ann.client.post(path, "").status() == 403
    expect ann.client.post("/accounts", `{"name":"eve","role":"staff"}`).status() == 403
    expect staff().post(path, "").status() == 201
    expect ann.client.post(path, "").status() == 401
  })
}
