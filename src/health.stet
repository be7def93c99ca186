// The health check, which passes while the database answers.
import tasks
import server/db
import server/http
import ./access { User }

pub fn add_routes(edit router: http.Router<User>) {
  router.health("/healthz", is_database_reachable)
}

// A database that has gone silent gives no error, so this has a time limit.
fn is_database_reachable() -> Bool {
  _ = tasks.limit_waits(2s, () => db.one<Int>("select 1")) catch _ { return false }
  true
}
