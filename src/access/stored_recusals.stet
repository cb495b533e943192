// Where a recusal is kept. For a member on the motion's roll it's the reason on their seat, which
// is where their ballot and the count read it. A secretary who joined later has no seat, and so has
// a row in off_roll_recusal. Only this file handles both kinds.
part of access

type OffRollRecusals {}
OffRollRecusals is tables.Shared { name = "off_roll_recusal" }

fn OpenMotions.off_roll_recusals(self) -> sql.Writable<OffRollRecusals, sql.Everyone> {
  OffRollRecusals.rows().where("motion_id in (select motion.id from {@rows})")
}

// Those who can be recused from a motion even if they aren't on its roll. The admin isn't a member.
fn secretaries() -> sql.Writable<Accounts, sql.Everyone> {
  Accounts.rows().where("role = 'secretary' and is_member")
}

pub data Recusal is Json, Row { member_id: Int, reason: Text }

// Every member may see these, since they change where votes go.
pub fn recusals(_: Caller, motion_id: Int) -> sql.Rows<Recusal> {
  """
    select member_id, recusal as reason from {Seats.rows()}
    where motion_id = {motion_id} and recusal is not null
    union all select member_id, reason from {OffRollRecusals.rows()} where motion_id = {motion_id}
    """
}

// The first reason stands, so that a member can't reword a secretary's. A ballot is kept, though it
// no longer counts, so that a recusal made by mistake can be lifted with nothing lost. It's 404 for
// someone who can't be recused.
fn store_recusal(edit tx: Tx, open: OpenMotion, member_id: Int, reason: Str) {
  seated = tx.execute_one<Int>("""
    update {open.alone().seats()} set recusal = coalesce(recusal, {reason})
    where member_id = {member_id} returning member_id
    """)
  if seated is not none { return }

  // This waits for the lock that `lock_and_check_recusal` takes. It has to be a write, so that a
  // request which has begun, and takes that lock later, is run again and sees the recusal.
  tx.must_change("update {secretaries()} set role = role where id = {member_id}")
  tx.execute("""
    insert into {OffRollRecusals.rows()} (motion_id, member_id, reason)
    values ({open.motion.id}, {member_id}, {reason}) on conflict (motion_id, member_id) do nothing
    """)
}

// Whether this secretary is recused from any of these motions. Their account and their seats stay
// locked until the commit, so `store_recusal` has to wait, whichever kind it stores.
fn lock_and_check_recusal(edit tx: Tx, secretary_id: Int, open: OpenMotions) -> Bool {
  is_recused_off_roll = row.required(tx.one<Bool>("""
    select exists (select 1 from {open.off_roll_recusals()} where member_id = {secretary_id})
    from {Accounts.rows()} where id = {secretary_id} for share
    """))
  is_recused_by_seat = tx.all<Bool>(
    "select recusal is not null from {open.seats()} where member_id = {secretary_id} for share"
  )
  is_recused_off_roll or is_recused_by_seat.has(true)
}

// It's 404 for someone who neither has a recusal nor could be given one.
fn remove_recusal(edit tx: Tx, open: OpenMotion, member_id: Int) {
  seated = tx.execute_one<Int>("""
    update {open.alone().seats()} set recusal = null
    where member_id = {member_id} returning member_id
    """)
  if seated is not none { return }

  removed = tx.execute_one<Int>("""
    delete from {open.alone().off_roll_recusals()} where member_id = {member_id} returning member_id
    """)
  if removed is none { _ = error.found(tx.find<Account>(secretaries(), member_id)) }
}

// The motions that `remove_seats_and_recusals` would change.
fn has_seat_or_recusal(member_id: Int) -> sql.Where<Motions> {
  """
    {has_seat(member_id)} or exists (select 1 from {OffRollRecusals.rows()} theirs
      where theirs.motion_id = motion.id and theirs.member_id = {member_id})
    """
}

fn remove_seats_and_recusals(edit tx: Tx, open: OpenMotions, member_id: Int) {
  tx.execute("delete from {open.seats()} where member_id = {member_id}")
  tx.execute("delete from {open.off_roll_recusals()} where member_id = {member_id}")
}
