// Conflicts of interest. A recused member has no vote on the motion, and carries nobody else's.
import json { Json }
import server/db { Page, Tx }
import server/http
import server/owned
import server/verbs { Verbs }
import ./access { Caller, Recusal, Secretary }
import ./motions

pub fn add_routes(edit router: http.Router<Text>) {
  router.query("GET /motions/:id/recusals", list_recusals)
  router.change("PUT /motions/:id/recusals/:member_id", add_recusal)
  router.change("DELETE /motions/:id/recusals/:member_id", lift_recusal)
}

fn list_recusals(caller: Caller, edit tx: Tx, id: Int, paging: owned.Wanted<100>) -> Page<Recusal> {
  _ = motions.show_motion(caller, edit tx, id)
  tx.page<Recusal>(access.recusals(caller, id), "member_id", paging.page())
}

type Reason = Text where 1 <= it.char_count() <= 1_000
data NewRecusal is Json { reason: Reason }

// The first reason stands, so that a member can't reword a secretary's. A ballot is kept, though it
// no longer counts, so that a recusal made by mistake can be lifted with nothing lost.
fn add_recusal(caller: Caller, edit tx: Tx, id: Int, member_id: Int, new: NewRecusal) {
  seats = access.seats_to_recuse(caller, member_id)
  motions.must_be_open(caller, edit tx, id)
  tx.must_change(
    "update {seats} set recusal = coalesce(recusal, {new.reason}) where motion_id = {id}"
  )
}

fn lift_recusal(secretary: Secretary, edit tx: Tx, id: Int, member_id: Int) {
  seats = access.seats_to_restore(secretary, member_id)
  motions.must_be_open(secretary.caller, edit tx, id)
  tx.must_change("update {seats} set recusal = null where motion_id = {id}")
}
