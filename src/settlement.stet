// Staff settle an event once its records are complete, which makes its bills final.
import error
import server/db { Tx }
import server/http
import server/verbs { Verbs }
import ./access { Clerk, User }

pub fn add_routes(edit router: http.Router<User>) {
  router.change("POST /events/:event/settle", settle)
}

fn settle(clerk: Clerk, edit tx: Tx) {
  clerk.scope.event.check_started()

  // Nobody could decide on one afterward.
  pending = tx.one<Int>("select id from {clerk.scope.extras()} where status = 'pending' limit 1")
  if pending is some(id) {
    fail error.conflict("extra {id} is still awaiting approval", code: "extras_pending")
  }

  tx.must_change(clerk.mark_settled())
}
