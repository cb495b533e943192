// Recusals: who may make or lift one, and what a recused secretary may not do.
part of access

// Those who can be recused from a motion even if they aren't on its roll. The admin isn't a member.
fn secretaries() -> sql.Writable<Accounts, sql.Everyone> {
  Accounts.rows().where("role = 'secretary' and is_member")
}

// A secretary may recuse anyone, and others only themselves.
pub check MayRecuse { caller_id: Int, member_id: Int }

pub fn may_recuse(caller: Caller, member_id: Int) -> MayRecuse {
  claim succeeds == (member_id == caller.id or caller.account.role == :secretary)

  if member_id != caller.id and not caller.is_secretary() {
    fail error.forbidden("only a secretary may recuse another member")
  }

  MayRecuse { caller_id: caller.id, member_id }
}

// The first reason stands, so that a member can't reword a secretary's. A ballot is kept, though it
// no longer counts, so that a recusal made by mistake can be lifted with nothing lost.
pub fn MayRecuse.recuse(self, edit tx: Tx, open: OpenMotion, reason: Str) {
  if @member_id != @caller_id { must_not_be_recused(edit tx, @caller_id, open.alone()) }

  seated = tx.execute_one<Int>("""
    update {open.alone().seats()} set recusal = coalesce(recusal, {reason})
    where member_id = {@member_id} returning member_id
    """)
  if seated is not none { return }

  // This waits for the lock that `must_not_be_recused` takes. It has to be a write, so that a
  // request which has begun, and takes that lock later, is run again and sees the recusal.
  tx.must_change("update {secretaries()} set role = role where id = {@member_id}")
  tx.execute("""
    insert into {OffRollRecusals.rows()} (motion_id, member_id, reason)
    values ({open.motion.id}, {@member_id}, {reason}) on conflict (motion_id, member_id) do nothing
    """)
}

pub check MayLift { caller_id: Int, member_id: Int }

pub fn may_lift(secretary: Secretary, member_id: Int) -> MayLift {
  claim succeeds == (member_id != secretary.caller.id)

  if member_id == secretary.caller.id { fail error.forbidden("nobody may lift their own recusal") }
  MayLift { caller_id: secretary.caller.id, member_id }
}

// It's 404 for someone who neither has a recusal nor could be given one.
pub fn MayLift.lift(self, edit tx: Tx, open: OpenMotion) {
  must_not_be_recused(edit tx, @caller_id, open.alone())
  found = tx.execute_one<Int>("""
    update {open.alone().seats()} set recusal = null
    where member_id = {@member_id} returning member_id
    """)
    else tx.execute_one<Int>("""
      delete from {open.alone().off_roll_recusals()}
      where member_id = {@member_id} returning member_id
      """)
  if found is none { _ = error.found(tx.find<Account>(secretaries(), @member_id)) }
}

pub data Recusal is Json, Row { member_id: Int, reason: Text }

// Every member may see these, since they change where votes go.
pub fn recusals(_: Caller, motion_id: Int) -> sql.Rows<Recusal> {
  """
    select member_id, recusal as reason from {Seats.rows()}
    where motion_id = {motion_id} and recusal is not null
    union all select member_id, reason from {OffRollRecusals.rows()} where motion_id = {motion_id}
    """
}

fn OpenMotions.off_roll_recusals(self) -> sql.Writable<OffRollRecusals, sql.Everyone> {
  OffRollRecusals.rows().where("motion_id in (select motion.id from {@rows})")
}

fn motions_with(member_id: Int) -> sql.Where<Motions> {
  """
    exists (select 1 from {Seats.rows()} theirs
      where theirs.motion_id = motion.id and theirs.member_id = {member_id})
    """
}

fn changed_by_leaving(member_id: Int) -> sql.Where<Motions> {
  """
    {motions_with(member_id)} or exists (select 1 from {OffRollRecusals.rows()} theirs
      where theirs.motion_id = motion.id and theirs.member_id = {member_id})
    """
}

// Refuses a secretary who's recused from any of these motions. Their account and their
// seats stay locked until the commit. Otherwise a slow request could take effect after their
// recusal had been answered.
fn must_not_be_recused(edit tx: Tx, secretary_id: Int, affected: OpenMotions) {
  off_roll = tx.all<Bool>("""
    select exists (select 1 from {OffRollRecusals.rows()}
      where member_id = {secretary_id} and motion_id in (select motion.id from {affected.rows}))
    from {Accounts.rows()} where id = {secretary_id} for share
    """)
  on_roll = tx.all<Bool>("""
    select recusal is not null from {Seats.rows()}
    where member_id = {secretary_id} and motion_id in (select motion.id from {affected.rows}) for share
    """)
  if off_roll.has(true) or on_roll.has(true) {
    fail error.forbidden("you're recused from a motion that this would affect", code: "recused")
  }
}
