// What a secretary receives once a motion has been counted.
import error
import json { Json }
import sql { Row }
import server/db { Page, Tx }
import server/http
import server/owned
import server/row
import server/verbs { Verbs }
import ./access { Secretary }
import ./motions
import ./tally { Fate, Totals }

pub fn add_routes(edit router: http.Router<access.Bearer>) {
  router.query("GET /motions/:id/result", show_result)
  router.query("GET /motions/:id/votes", list_votes)
}

pub fn must_be_counted(secretary: Secretary, edit tx: Tx, id: Int) {
  match motions.show_motion(secretary.caller, edit tx, id).stage {
    :open => fail error.conflict("the motion is still open", code: "open")
    :closed => fail error.conflict("the motion is being counted, so ask again", code: "counting")
    :counted => {}
  }
}

fn show_result(secretary: Secretary, edit tx: Tx, id: Int) -> Totals {
  must_be_counted(secretary, edit tx, id)
  row.required(tx.one<Totals>("select * from {access.results(secretary)} where motion_id = {id}"))
}

// `cast_by` is the member whose ballot took the vote.
pub data Vote is Row { member_id: Int, fate: Fate, cast_by: Int? }
Vote is Json { writes_null = true }

fn list_votes(
  secretary: Secretary,
  edit tx: Tx,
  id: Int,
  paging: owned.Wanted<1_000>,
) -> Page<Vote> {
  must_be_counted(secretary, edit tx, id)
  tx.page<Vote>(access.votes(secretary).where("motion_id = {id}"), "member_id", paging.page())
}
