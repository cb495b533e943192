// The kinds of caller. A handler's first parameter is one of these, and says who may use its route.
part of access

pub type Role = member | board | secretary
pub Role is Json
pub Role is Row

// `is_member` is false for the admin, who has no vote, and for those who have left.
pub data Account is Json, Row { id: Id<Accounts>, name: Text, role: Role, is_member: Bool }

// The first migration adds this account, which is a secretary.
const admin_id = 1

// Someone with a current token, which may be only an invitation. It's good for `may_issue` alone.
pub check TokenHolder { id: Int, account: Account, has_invitation: Bool }

data HolderRow is Row { account: Account, has_invitation: Bool }

pub TokenHolder is verbs.Caller<Bearer> {
  checks = ["current"]
  fn admit(take by: SignedIn<Bearer>, _given: (), edit tx: Tx) -> TokenHolder {
    claim if succeeds { result.account.is_member or result.id == admin_id }

    Bearer { id, token_hash, .. } = by.id
    holders = Accounts.rows().where("token_hash is not distinct from {token_hash}")
    HolderRow { account, has_invitation } =
      tx.find<HolderRow>(holders, id) else fail error.new(401, code: "token_ended")
    if not account.is_member and id != admin_id { fail error.new(401, code: "not_a_member") }
    TokenHolder { id, account, has_invitation }
  }
}

fn TokenHolder.as_caller(self) -> Caller {
  claim succeeds == not @has_invitation
  claim if succeeds { result.id == @id and result.account == @account }

  if @has_invitation {
    fail error.forbidden("an invitation only gets you your own token", code: "invitation_only")
  }

  Caller { id: @id, account: @account }
}

// A current member in any role, with their current full token, or the admin.
pub check Caller { pub readonly id: Int, pub readonly account: Account }

pub Caller is verbs.Caller<Bearer> {
  checks = ["current", "full_token"]
  fn admit(take by: SignedIn<Bearer>, given: (), edit tx: Tx) -> Caller {
    claim if succeeds { result.account.is_member or result.id == admin_id }
    claim if succeeds {
      any TokenHolder.admit(_, _, _) returned held { not held.has_invitation }
    }

    TokenHolder.admit(by, given, edit tx).as_caller()
  }
}

// A member of the board, or a secretary who acts for it.
pub check Board { pub readonly caller: Caller }

pub Board is verbs.Caller<Bearer> {
  checks = ["current", "full_token", "member"]
  fn admit(take by: SignedIn<Bearer>, given: (), edit tx: Tx) -> Board {
    claim if succeeds { result.caller.account.role is :board | :secretary }

    caller = Caller.admit(by, given, edit tx)
    match caller.account.role {
      :board | :secretary => Board { caller }
      :member => fail error.forbidden("only the board or a secretary may do that")
    }
  }
}

pub check Secretary { pub readonly caller: Caller }

pub Secretary is verbs.Caller<Bearer> {
  checks = ["current", "full_token", "member", "board"]
  fn admit(take by: SignedIn<Bearer>, given: (), edit tx: Tx) -> Secretary {
    claim if succeeds { result.caller.account.role == :secretary }

    caller = Caller.admit(by, given, edit tx)
    if not caller.is_secretary() { fail error.forbidden("only a secretary may do that") }
    Secretary { caller }
  }
}

pub fn Caller.is_secretary(self) -> Bool { @account.role == :secretary }
