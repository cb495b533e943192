// The membership: who belongs, in which role, and with which token.
import server/db { Tx }
import server/http
import server/verbs { Verbs }
import ./access { Account, Caller }

pub fn add_routes(edit router: http.Router<Text>) { router.query("GET /me", show_self) }

fn show_self(caller: Caller, edit _tx: Tx) -> Account { caller.account }
