// Adding a member, changing their role, and ending their membership.
part of access

// A role is handed out by giving it, and by inviting someone who has it.
fn must_be_theirs_to_hand_out(role: Role, caller_id: Int) {
  claim succeeds == (role != :secretary or caller_id == admin_id)

  if role == :secretary and caller_id != admin_id {
    fail error.forbidden("only the admin may make or invite a secretary")
  }
}

pub check MayGive { role: Role }

pub fn may_give(secretary: Secretary, role: Role) -> MayGive {
  claim succeeds == (role != :secretary or secretary.caller.id == admin_id)
  claim if succeeds { result.role == role }

  must_be_theirs_to_hand_out(role, secretary.caller.id)
  MayGive { role }
}

pub fn MayGive.add_member(self, edit tx: Tx, name: Str) -> Account {
  row.required(tx.execute_one<Account>("""
    insert into {Accounts.rows()} (name, role, is_member) values ({name}, {@role}, true)
    returning *
    """))
}

// The admin isn't a member, so there's always a secretary.
pub fn MayGive.set_role(self, edit tx: Tx, member_id: Int) -> Account {
  error.found(tx.execute_one<Account>("""
    update {Accounts.rows()} set role = {@role} where id = {member_id} and is_member returning *
    """))
}

// The account stays, since closed motions refer to it. Others' lists of proxies may still name it,
// and a count passes over it.
pub fn end_membership(secretary: Secretary, edit tx: Tx, member_id: Int) {
  open = all_open_motions(edit tx)
  if member_id != secretary.caller.id {
    must_not_be_recused(edit tx, secretary.caller.id, open.only(has_seat_or_recusal(member_id)))
  }

  tx.must_change("""
    update {Accounts.rows()} set is_member = false, token_hash = null, has_invitation = false
    where id = {member_id} and is_member
    """)
  remove_seats_and_recusals(edit tx, open, member_id)
}
