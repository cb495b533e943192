// Conflicts of interest. A recused member has no vote on the motion, and carries nobody else's.
import json { Json }
import server/db { Page, Tx }
import server/http
import server/owned
import server/verbs { Verbs }
import ./access { Caller, Recusal, Secretary }
import ./motions

pub fn add_routes(edit router: http.Router<access.Bearer>) {
  router.query("GET /motions/:id/recusals", list_recusals)
  router.change("PUT /motions/:id/recusals/:member_id", add_recusal)
  router.change("DELETE /motions/:id/recusals/:member_id", lift_recusal)
}

fn list_recusals(caller: Caller, edit tx: Tx, id: Int, paging: owned.Wanted<100>) -> Page<Recusal> {
  _ = motions.show_motion(caller, edit tx, id)
  tx.page<Recusal>(access.recusals(caller, id), "member_id", paging.page())
}

type Reason = Text where 1 <= it.char_count() <= 1_000
data NewRecusal is Json { reason: Reason }

fn add_recusal(caller: Caller, edit tx: Tx, id: Int, member_id: Int, new: NewRecusal) {
  allowed = access.may_recuse(caller, member_id)
  open = access.must_be_open(caller, edit tx, id)
  allowed.recuse(edit tx, open, new.reason)
}

fn lift_recusal(secretary: Secretary, edit tx: Tx, id: Int, member_id: Int) {
  allowed = access.may_lift(secretary, member_id)
  open = access.must_be_open(secretary.caller, edit tx, id)
  allowed.lift(edit tx, open)
}
