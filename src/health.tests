import keys
import server/scenarios { PeerResponse, anonymous, becomes_true, set_peer, wait }
import ./helpers { staff, test_keys, with_server }

with scenarios
with Keys, keys.KeyChecks = test_keys()

fn health() -> Int { anonymous().get("/healthz").status() }

test "the health check fails while the database is stopped, and passes once it's back" {
  with_server(() => {
    expect health() == 200
    set_peer("sql", :down)
    expect staff().get("/events").status() == 503
    expect becomes_true(15s, () => health() == 503)

    set_peer("sql", :ok)
    expect becomes_true(15s, () => health() == 200)
  })
}

test "however the database is lost, and for however long, each health check says so promptly" {
  set_time_limit(120s)
  with_server(() => {
    (fault, gap) = (each(PeerResponse.down, :stall, :drop), each(1s, 10m))
    for _outage in 0..2 {
      expect staff().get("/events").status() == 200 and health() == 200
      set_peer("sql", fault)
      for _ in 0..3 {
        wait(gap)
        asked_at = Clock.monotonic()
        expect health() == 503 and Clock.monotonic() - asked_at < 5s
      }

      set_peer("sql", :ok)
      expect becomes_true(15s, () => health() == 200)

      // Each of the server's cores reuses its last answer for 250 ms.
      wait(1s)
      for _ in 0..8 { expect health() == 200 }
    }
  })
}
