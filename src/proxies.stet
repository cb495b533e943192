// The ranked proxies that each member names: for one topic, or standing for them all.
import error
import json { Json }
import sql { Row }
import server/db { Tx }
import server/http
import server/row
import server/verbs { Verbs }
import ./access { Caller, Seats }
import ./lists { Lists }
import ./topics

pub fn add_routes(edit router: http.Router<access.Bearer>) {
  router.query("GET /topics/:id/proxies", show_proxies)
  router.change("PUT /topics/:id/proxies", set_proxies)
  router.query("GET /me/proxies", show_standing)
  router.change("PUT /me/proxies", set_standing)
}

// Members' ids, with the first choice first.
type Ranking = List<Int> where it.size <= 10
data Named is Json { proxies: Ranking }

fn must_be_theirs_to_name(caller: Caller, edit tx: Tx, proxies: Ranking) {
  if not caller.account.is_member { fail error.forbidden("only a member has a vote to pass on") }

  // An id that's repeated is only found once, so this refuses that too.
  found = row.required(tx.one<Int>("""
    select count(*) from {access.accounts(caller)}
    where id = any({proxies}) and id <> {caller.id} and is_member
    """))
  if found != proxies.size {
    fail error.bad_request("each proxy has to be another member, named once", code: "bad_proxy")
  }
}

// Checks the caller's new list, and stores it in place of the rows in `stored`. So an empty one
// withdraws the list. `row_for` is given each rank, from 1, and the proxy who has it.
fn replace_list<T: sql.Named, R: Row>(
  caller: Caller,
  edit tx: Tx,
  stored: sql.Writable<T, sql.Everyone>,
  proxies: Ranking,
  row_for: fn(Int, Int) -> R,
) {
  must_be_theirs_to_name(caller, edit tx, proxies)
  tx.execute("delete from {stored}")
  _ = tx.insert_all(stored, List.filled_by(proxies.size, at => row_for(at + 1, proxies[at])))
}

// Open motions follow a change of lists, and closed ones keep those that they closed with.
fn copy_to_open_seats(
  caller: Caller,
  edit tx: Tx,
  lists: sql.Assign<Seats, sql.Everyone>,
  topic_id: Int?,
) {
  var seats = access.own_open_seats(caller, edit tx)
  if topic_id is some(id) {
    seats = seats.where(
      "motion_id in (select motion.id from {access.motions(caller)} where motion.topic_id = {id})"
    )
  }

  tx.execute("update {seats} set {lists}")
}

data ForTopic is Json { proxies: List<Int>, use_standing: Bool, in_effect: List<Int> }

fn for_topic(lists: Lists) -> ForTopic {
  ForTopic {
    proxies: lists.proxies,
    use_standing: lists.use_standing,
    in_effect: lists.in_effect(),
  }
}

fn show_proxies(caller: Caller, edit tx: Tx, id: Int) -> ForTopic {
  topics.must_exist(caller, edit tx, id)
  for_topic(access.own_lists(caller, edit tx, id))
}

// If `use_standing` is left out, it stays as it was.
data NamedForTopic { proxies: Ranking, use_standing: Bool? }
NamedForTopic is Json { null_is_none = false }

data Proxy is Row { member_id: Int, topic_id: Int, rank: Int, proxy_id: Int }

fn set_proxies(caller: Caller, edit tx: Tx, id: Int, named: NamedForTopic) -> ForTopic {
  topics.must_exist(caller, edit tx, id)
  stored = access.own_proxies(caller).where("topic_id = {id}")
  replace_list(caller, edit tx, stored, named.proxies, (rank, proxy_id) => {
    Proxy { member_id: caller.id, topic_id: id, rank, proxy_id }
  })

  match named.use_standing {
    some(true) => tx.execute("delete from {access.own_opt_outs(caller)} where topic_id = {id}")
    some(false) => tx.execute("""
      insert into {access.own_opt_outs(caller)} (member_id, topic_id) values ({caller.id}, {id})
      on conflict (topic_id, member_id) do nothing
      """)
    none => {}
  }

  latest = access.own_lists(caller, edit tx, id)
  lists: sql.Assign<Seats, sql.Everyone> =
    "proxies = {latest.proxies}::bigint[], use_standing = {latest.use_standing}"
  copy_to_open_seats(caller, edit tx, lists, topic_id: id)
  for_topic(latest)
}

fn show_standing(caller: Caller, edit tx: Tx) -> Named {
  own = access.own_standing_proxies(caller)
  Named { proxies: tx.all<Int>("select proxy_id from {own} order by rank") }
}

data StandingProxy is Row { member_id: Int, rank: Int, proxy_id: Int }

fn set_standing(caller: Caller, edit tx: Tx, named: Named) -> Named {
  stored = access.own_standing_proxies(caller)
  replace_list(caller, edit tx, stored, named.proxies, (rank, proxy_id) => {
    StandingProxy { member_id: caller.id, rank, proxy_id }
  })

  copy_to_open_seats(caller, edit tx, "standing = {named.proxies}::bigint[]", topic_id: none)
  named
}
