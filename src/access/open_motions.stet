// Which motions are open, and the changes that only an open one allows.
part of access

fn open_motions() -> sql.Writable<Motions, sql.Everyone> {
  Motions.rows().where("stage = 'open' and closes_at > now()")
}

fn open_seats() -> sql.Writable<Seats, sql.Everyone> {
  Seats.rows().where("motion_id in (select motion.id from {open_motions()})")
}

// The caller's seats on the motions that are still open. No other seats leave this module to be
// written, so no route can set another member's ballot or proxies. A recusal and leaving are the
// only changes to another member's seat.
pub fn own_open_seats(caller: Caller) -> sql.Writable<Seats, sql.Everyone> {
  open_seats().restrict_to("member_id = {caller.id}")
}

// An extension that was in time may still be committing just after the old deadline. So a change
// calls this before it takes a motion to have closed. If there is one, it waits and is run again.
// Nothing else conflicts with this lock, so it doesn't hold up the count.
pub fn wait_for_extensions(edit tx: Tx) {
  _ = tx.all<Int>(
    "select id from {Motions.rows()} where stage = 'open' and closes_at <= now() for key share"
  )
}

// The motion to close early, or to extend.
pub fn motion_for_secretary(
  secretary: Secretary,
  edit tx: Tx,
  id: Int,
) -> sql.Writable<Motions, sql.Everyone> {
  must_not_be_recused(edit tx, secretary.caller.id, one_motion(id))
  Motions.rows().where("id = {id}")
}
