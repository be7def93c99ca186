import keys
import server/scenarios
import server/two_worlds
import ./helpers { Party, add_person, party_at_dinner, staff, test_keys, with_server }

with scenarios
with Keys, keys.KeyChecks = test_keys()

test "no other host or family can tell that Ann has paid a deposit" {
  set_time_limit(5m)
  two_worlds.run(with_server, worlds => {
    (party, stranger) = (party_at_dinner(), add_person("dee"))
    _ = party.request_extra("Cake", "120")
    _ = party.deposit(party.bo, "20")
    _ = worlds.secretly(
      owner: party.ann.client,
      outsiders: [party.bo.client, party.cy.client, stranger.client],
      () => party.deposit(party.ann, "777.77"),
    )

    // These come afterward, so their ids and their order could give it away.
    for amount in ["30", "40"] { _ = party.deposit(party.bo, amount) }
    _ = party.deposit(party.cy, "50")
    for payer in [party.ann, party.bo, party.cy] {
      worlds.also_get(["{party.path}/bills/{payer.id}"])
    }

    // The test can't make up a valid order by itself.
    _ = party.sign(party.bo, 1, [(party.beef, 21), (party.fish, 10), (party.wine, 6)])
    _ = party.sign(party.bo, 2, [])
  })
}
