// Who may make or lift a recusal, and what a recused secretary may not do. stored_recusals.stet
// knows where a recusal is kept.
part of access

// A secretary may recuse anyone, and others only themselves.
pub check MayRecuse { caller_id: Int, member_id: Int }

pub fn may_recuse(caller: Caller, member_id: Int) -> MayRecuse {
  claim succeeds == (member_id == caller.id or caller.account.role == :secretary)

  if member_id != caller.id and not caller.is_secretary() {
    fail error.forbidden("only a secretary may recuse another member")
  }

  MayRecuse { caller_id: caller.id, member_id }
}

pub fn MayRecuse.recuse(self, edit tx: Tx, open: OpenMotion, reason: Str) {
  if @member_id != @caller_id { must_not_be_recused(edit tx, @caller_id, open.alone()) }
  store_recusal(edit tx, open, @member_id, reason)
}

pub check MayLift { caller_id: Int, member_id: Int }

pub fn may_lift(secretary: Secretary, member_id: Int) -> MayLift {
  claim succeeds == (member_id != secretary.caller.id)

  if member_id == secretary.caller.id { fail error.forbidden("nobody may lift their own recusal") }
  MayLift { caller_id: secretary.caller.id, member_id }
}

pub fn MayLift.lift(self, edit tx: Tx, open: OpenMotion) {
  must_not_be_recused(edit tx, @caller_id, open.alone())
  remove_recusal(edit tx, open, @member_id)
}

// Refuses a secretary who's recused from any of these motions. One who passes can't be recused from
// them until the commit. Otherwise a slow request could take effect after their recusal had been
// answered.
fn must_not_be_recused(edit tx: Tx, secretary_id: Int, affected: OpenMotions) {
  if lock_and_check_recusal(edit tx, secretary_id, affected) {
    fail error.forbidden("you're recused from a motion that this would affect", code: "recused")
  }
}
