// The board puts motions. Each gets a roll of those who are members at that moment.
import error
import json { Json }
import sql { Row }
import server/db { Page, Tx }
import server/http { Created }
import server/owned
import server/row
import server/verbs { Verbs }
import ./access { Board, Caller, Motion, Secretary }
import ./names { Name }
import ./tally { Percent }

pub fn add_routes(edit router: http.Router<access.Bearer>) {
  router.query("GET /motions", list_motions)
  router.query("GET /motions/:id", show_motion)
  router.change("POST /motions", put_motion)
  router.change("POST /motions/:id/close", close_early)
  router.change("POST /motions/:id/extend", extend)
}

fn list_motions(caller: Caller, edit tx: Tx, paging: owned.Wanted<100>) -> Page<Motion> {
  tx.page<Motion>(access.motions_as_of_now(caller), "id desc", paging.page())
}

pub fn show_motion(caller: Caller, edit tx: Tx, id: Int) -> Motion {
  access.find_motion(caller, edit tx, id)
}

pub fn not_on_roll() -> error.Error {
  error.forbidden("you aren't on this motion's roll", code: "not_on_roll")
}

// A time zone's offset can give this time or a later one, which RFC 3339 can't write in UTC.
const year_10000 = Moment.from_seconds(253_402_300_800)

// `called` is what the refusal calls the time that the deadline has to come `after`.
fn must_be_good_deadline(closes_at: Moment, after: Moment, called: Literal) {
  claim succeeds == (after < closes_at and closes_at < year_10000)

  if closes_at <= after or closes_at >= year_10000 {
    fail error.bad_request(
      "closes_at has to be between {called} and the year 9999",
      code: "bad_deadline",
    )
  }
}

data NewMotion is Json {
  topic_id: Int,
  title: Name,
  text: Text = "",
  quorum_percent: Percent,
  closes_at: Moment,
}

fn put_motion(board: Board, edit tx: Tx, new: NewMotion) -> Created<Motion> {
  if tx.one<Int>("select id from {access.topics(board.caller)} where id = {new.topic_id}") is none {
    fail error.bad_request("there's no such topic", code: "bad_topic")
  }

  // The database's clock judges every deadline, so that all copies of the server agree.
  now = row.required(tx.one<Moment>("select now()"))
  must_be_good_deadline(new.closes_at, after: now, called: "now")

  motion = row.required(tx.execute_one<Motion>("""
    insert into {access.motions_for_board(board)}
      (topic_id, title, text, put_by, quorum_percent, closes_at)
    values
      ({new.topic_id}, {new.title}, {new.text}, {board.caller.id}, {new.quorum_percent},
        {new.closes_at})
    returning *
    """))

  access.take_roll(board, edit tx, motion.id.value, new.topic_id)
  Created(motion)
}

fn close_early(secretary: Secretary, edit tx: Tx, id: Int) -> Motion {
  open = access.must_be_open(secretary.caller, edit tx, id)
  access.may_move_closing(secretary, edit tx, open).close_now(edit tx)
}

data NewDeadline is Json { closes_at: Moment }

fn extend(secretary: Secretary, edit tx: Tx, id: Int, new: NewDeadline) -> Motion {
  // An extension never reopens a motion, or brings its deadline forward.
  claim if succeeds {
    any access.must_be_open(_, _, read_id) returned found {
      read_id == id and found.motion.stage == :open and found.motion.closes_at < new.closes_at
    }
  }

  open = access.must_be_open(secretary.caller, edit tx, id)
  allowed = access.may_move_closing(secretary, edit tx, open)
  must_be_good_deadline(new.closes_at, after: open.motion.closes_at, called: "the present deadline")
  allowed.extend(edit tx, new.closes_at)
}
