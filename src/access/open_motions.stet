// Which motions are open, and when they close.
//
// An extension that was in time may still be committing just after the old deadline, and until it
// has, its motion looks closed. A change that believed this would refuse a ballot, leave a seat
// without its new proxies, or overlook a recusal. So a change can only reach open motions and their
// seats by way of `must_be_open` or `all_open_motions`, which wait for such an extension.
part of access

// ## Reading a motion

pub type Stage = open | closed | counted
pub Stage is Json
pub Stage is Row

pub data Motion is Json, Row {
  id: Id<Motions>,
  topic_id: Int,
  title: Text,
  text: Text,
  put_by: Int,
  quorum_percent: Percent,
  closes_at: Moment,
  stage: Stage,
}

// A motion is closed from its deadline, even before its row says so.
pub fn motions_as_of_now(caller: Caller) -> sql.Rows<Motion> {
  """
    select id, topic_id, title, text, put_by, quorum_percent, closes_at,
      case when stage = 'open' and closes_at <= now() then 'closed' else stage end as stage
    from {motions(caller)}
    """
}

pub fn find_motion(caller: Caller, edit tx: Tx, id: Int) -> Motion {
  error.found(tx.find<Motion>(motions_as_of_now(caller), id))
}

// ## Reaching open motions

// One motion, which this transaction has found to be open.
pub check OpenMotion { pub readonly motion: Motion }

// Some open motions, with none left out because its extension was still being committed.
check OpenMotions { rows: sql.Writable<Motions, sql.Everyone> }

// No extension could change the answer for a motion that's open, so an ordinary ballot doesn't
// wait.
pub fn must_be_open(caller: Caller, edit tx: Tx, id: Int) -> OpenMotion {
  claim if succeeds {
    result.motion.stage == :open
      and any find_motion(_, _, read_id) returned found { read_id == id and found == result.motion }
  }

  motion = find_motion(caller, edit tx, id)
  if motion.stage == :open { return OpenMotion { motion } }
  wait_for_extensions(edit tx)
  fail error.conflict("the motion has closed", code: "closed")
}

fn all_open_motions(edit tx: Tx) -> OpenMotions {
  wait_for_extensions(edit tx)
  OpenMotions { rows: Motions.rows().where(looks_open()) }
}

fn OpenMotion.alone(self) -> OpenMotions {
  OpenMotions { rows: Motions.rows().where(looks_open()).where("motion.id = {@motion.id}") }
}

fn looks_open() -> sql.Where<Motions> { "stage = 'open' and closes_at > now()" }

fn OpenMotions.only(self, condition: sql.Where<Motions>) -> OpenMotions {
  OpenMotions { rows: @rows.where(condition) }
}

fn OpenMotions.seats(self) -> sql.Writable<Seats, sql.Everyone> {
  Seats.rows().where("motion_id in (select motion.id from {@rows})")
}

// No seats but the caller's own leave this module to be written, so no route can set another
// member's ballot or proxies.
pub fn OpenMotion.own_seat(self, caller: Caller) -> sql.Writable<Seats, sql.Everyone> {
  @alone().seats().restrict_to("member_id = {caller.id}")
}

pub fn own_open_seats(caller: Caller, edit tx: Tx) -> sql.Writable<Seats, sql.Everyone> {
  all_open_motions(edit tx).seats().restrict_to("member_id = {caller.id}")
}

// ## Closing early, and extending

pub check MayMoveClosing { row: sql.Writable<Motions, sql.Everyone> }

pub fn may_move_closing(secretary: Secretary, edit tx: Tx, open: OpenMotion) -> MayMoveClosing {
  must_not_be_recused(edit tx, secretary.caller.id, open.alone())
  MayMoveClosing { row: Motions.rows().where("id = {open.motion.id}") }
}

pub fn MayMoveClosing.close_now(self, edit tx: Tx) -> Motion {
  row.required(
    tx.execute_one<Motion>("update {@row} set stage = 'closed', closes_at = now() returning *")
  )
}

// The count and the rules on seats read the deadline from the motion's row, so nothing else
// changes.
pub fn MayMoveClosing.extend(self, edit tx: Tx, closes_at: Moment) -> Motion {
  @lock_for_extension(edit tx)
  row.required(tx.execute_one<Motion>("update {@row} set closes_at = {closes_at} returning *"))
}

// ## The lock's two halves
// `for key share` conflicts with `for update`, but not with the weaker lock that a plain update
// takes. So an extension has to ask for its lock, and waiting never holds up the count.

fn MayMoveClosing.lock_for_extension(self, edit tx: Tx) {
  _ = tx.one<Int>("select id from {@row} for update")
}

// If an overdue motion is being extended, this waits for that to commit, and the database then has
// the whole change run again.
fn wait_for_extensions(edit tx: Tx) {
  _ = tx.all<Int>(
    "select id from {Motions.rows()} where stage = 'open' and closes_at <= now() for key share"
  )
}
