// The membership: who belongs, in which role, and with which token.
import error
import json { Json }
import server/auth
import server/db { Page, Tx }
import server/http { Created }
import server/owned
import server/row
import server/verbs { Verbs }
import ./access { Account, Caller, Role, Secretary, TokenHolder }
import ./names { Name }

pub fn add_routes(edit router: http.Router<access.Bearer>) {
  router.query("GET /me", show_self)
  router.query("GET /members", list_members)
  router.query("GET /members/:id", show_member)
  router.change("POST /members", add_member)
  router.change("PUT /members/:id/role", set_role)
  router.change("DELETE /members/:id", end_membership)

  // A token is never stored, so a retry can't be sent the same one. It gets a new one.
  router.change("POST /members/:id/token", issue_token, key: :ignored)
}

// A count's time can grow with the square of the membership.
const max_members = 10_000

fn show_self(caller: Caller, edit _tx: Tx) -> Account { caller.account }

fn list_members(caller: Caller, edit tx: Tx, paging: owned.Wanted<1_000>) -> Page<Account> {
  tx.page<Account>(access.accounts(caller).where("is_member"), "id", paging.page())
}

fn show_member(caller: Caller, edit tx: Tx, id: Int) -> Account {
  error.found(tx.find<Account>(access.accounts(caller), id))
}

data NewMember is Json { name: Name, role: Role = :member }

fn add_member(secretary: Secretary, edit tx: Tx, new: NewMember) -> Created<Account> {
  allowed = access.may_give(secretary, new.role)
  accounts = access.accounts(secretary.caller)
  if row.required(tx.one<Int>("select count(*) from {accounts} where is_member")) >= max_members {
    fail error.conflict("there's no room for another member", code: "too_many_members")
  }

  Created(allowed.add_member(edit tx, new.name))
}

data NewRole is Json { role: Role }

fn set_role(secretary: Secretary, edit tx: Tx, id: Int, new: NewRole) -> Account {
  access.may_give(secretary, new.role).set_role(edit tx, id)
}

fn end_membership(secretary: Secretary, edit tx: Tx, id: Int) {
  access.end_membership(secretary, edit tx, id)
}

// Gives a full token for oneself, or an invitation for someone else. A secretary could redeem a
// first invitation and take over the account, so this is logged.
fn issue_token(holder: TokenHolder, edit tx: Tx, id: Int) -> http.Response {
  allowed = access.may_issue(holder, id)
  token = auth.new_token()
  allowed.issue(edit tx, token.hash)
  tx.log_after_commit("account {allowed.issuer_id} replaced the token of account {id}")
  http.json_with_token(201, "token", token)
}
