// A member's own ballot, which they may change or withdraw until the motion closes.
import error
import json { Json }
import sql { Row }
import server/db { Tx }
import server/http
import server/verbs { Verbs }
import ./access { Caller }
import ./chains { Choice }
import ./motions

pub fn add_routes(edit router: http.Router<access.Bearer>) {
  router.query("GET /motions/:id/ballot", show_ballot)
  router.change("PUT /motions/:id/ballot", cast)
  router.change("DELETE /motions/:id/ballot", withdraw)
}

data Ballot is Json { choice: Choice }
data OwnSeat is Row { ballot: Choice?, recusal: Text? }

fn own_seat(caller: Caller, edit tx: Tx, motion_id: Int) -> OwnSeat {
  tx.one<OwnSeat>("select * from {access.own_seats(caller)} where motion_id = {motion_id}")
    else fail motions.not_on_roll()
}

fn show_ballot(caller: Caller, edit tx: Tx, id: Int) -> Ballot {
  _ = motions.show_motion(caller, edit tx, id)
  Ballot { choice: error.found(own_seat(caller, edit tx, id).ballot) }
}

fn cast(caller: Caller, edit tx: Tx, id: Int, ballot: Ballot) -> Ballot {
  set_ballot(caller, edit tx, id, ballot.choice)
  ballot
}

// The vote goes back to the member's proxies.
fn withdraw(caller: Caller, edit tx: Tx, id: Int) { set_ballot(caller, edit tx, id, none) }

fn set_ballot(caller: Caller, edit tx: Tx, motion_id: Int, choice: Choice?) {
  open = access.must_be_open(caller, edit tx, motion_id)
  seat = own_seat(caller, edit tx, motion_id)
  if seat.recusal is not none and choice is not none {
    fail error.forbidden("you're recused from this motion", code: "recused")
  }

  tx.must_change("update {open.own_seat(caller)} set ballot = {choice}")
}
