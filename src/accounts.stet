// Staff add and list accounts, and hand out their tokens.
import error
import json { Json }
import server/auth
import server/db { Page, Tx }
import server/http { Created, Staff }
import server/row
import server/verbs { Verbs }
import ./access { Account, Registrar, Role, User }
import ./common { Added, Paging }
import ./units { Name }

pub fn add_routes(edit router: http.Router<User>) {
  router.change("POST /accounts", add_account)
  router.read("GET /accounts", list)

  // A token is never stored, so a retry can't be sent the same one. It gets a new one.
  router.change("POST /accounts/:id/token", replace_token, key: :ignored)
}

data NewAccount is Json { name: Name, role: Role }

fn add_account(registrar: Registrar, edit tx: Tx, new: NewAccount) -> Created<Added> {
  Created(row.required(tx.execute_one<Added>("""
    insert into {registrar.accounts()} (name, role) values ({new.name}, {new.role})
    returning *
    """)))
}

// An empty `?role=` is refused, as any other unknown role is.
data Filter { role: Role? }
Filter is http.Query { null_is_none = false }

fn list(staff: Staff<User>, filter: Filter, paging: Paging) -> Page<Account> {
  var accounts = access.all_accounts(staff)
  if filter.role is some(role) { accounts = accounts.where("role = {role}") }
  db.page<Account>(accounts, "id", paging.page())
}

// The account's last token stops working. `must_change` fails with 404 if no row matches.
fn replace_token(registrar: Registrar, edit tx: Tx, id: Int) -> http.Response {
  if id == access.admin_id {
    fail error.conflict("to replace the admin's token, change ADMIN_TOKEN", code: "admin_token")
  }

  token = auth.new_token()
  tx.must_change("update {registrar.accounts()} set token_hash = {token.hash} where id = {id}")
  http.json_with_token(201, "token", token)
}
