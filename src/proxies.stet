// The ranked proxies that each member names: for one topic, or standing for them all.
import error
import json { Json }
import sql { Row }
import server/db { Tx }
import server/http
import server/row
import server/verbs { Verbs }
import ./access { Caller }
import ./lists { Lists }
import ./topics

pub fn add_routes(edit router: http.Router<access.Bearer>) {
  router.query("GET /topics/:id/proxies", show_proxies)
  router.change("PUT /topics/:id/proxies", set_proxies)
  router.query("GET /me/proxies", show_standing)
  router.change("PUT /me/proxies", set_standing)
}

// Members' ids, with the first choice first.
type Ranking = List<Int> where it.size <= 10
data Named is Json { proxies: Ranking }

fn must_be_theirs_to_name(caller: Caller, edit tx: Tx, proxies: Ranking) {
  if not caller.account.is_member { fail error.forbidden("only a member has a vote to pass on") }

  // An id that's repeated is only found once, so this refuses that too.
  found = row.required(tx.one<Int>("""
    select count(*) from {access.accounts(caller)}
    where id = any({proxies}) and id <> {caller.id} and is_member
    """))
  if found != proxies.size {
    fail error.bad_request("each proxy has to be another member, named once", code: "bad_proxy")
  }
}

data ForTopic is Json { proxies: List<Int>, use_standing: Bool, in_effect: List<Int> }

fn for_topic(lists: Lists) -> ForTopic {
  ForTopic {
    proxies: lists.proxies,
    use_standing: lists.use_standing,
    in_effect: lists.in_effect(),
  }
}

fn show_proxies(caller: Caller, edit tx: Tx, id: Int) -> ForTopic {
  topics.must_exist(caller, edit tx, id)
  for_topic(access.own_lists(caller, edit tx, id))
}

// If `use_standing` is left out, it stays as it was.
data NamedForTopic { proxies: Ranking, use_standing: Bool? }
NamedForTopic is Json { null_is_none = false }

data Proxy is Row { member_id: Int, topic_id: Int, rank: Int, proxy_id: Int }

// Replaces the caller's whole list for the topic, so an empty one withdraws it.
fn set_proxies(caller: Caller, edit tx: Tx, id: Int, named: NamedForTopic) -> ForTopic {
  topics.must_exist(caller, edit tx, id)
  must_be_theirs_to_name(caller, edit tx, named.proxies)

  own = access.own_proxies(caller)
  tx.execute("delete from {own} where topic_id = {id}")
  _ = tx.insert_all(own, List.filled_by(named.proxies.size, at => {
    Proxy { member_id: caller.id, topic_id: id, rank: at + 1, proxy_id: named.proxies[at] }
  }))

  match named.use_standing {
    some(true) => tx.execute("delete from {access.own_opt_outs(caller)} where topic_id = {id}")
    some(false) => tx.execute("""
      insert into {access.own_opt_outs(caller)} (member_id, topic_id) values ({caller.id}, {id})
      on conflict (topic_id, member_id) do nothing
      """)
    none => {}
  }

  // Open motions follow the change, and closed ones keep the lists that they closed with.
  seats = access.own_open_seats(caller, edit tx)
  latest = access.own_lists(caller, edit tx, id)
  tx.execute("""
    update {seats}
    set proxies = {latest.proxies}::bigint[], use_standing = {latest.use_standing}
    where motion_id in (select motion.id from {access.motions(caller)} where motion.topic_id = {id})
    """)

  for_topic(latest)
}

fn show_standing(caller: Caller, edit tx: Tx) -> Named {
  own = access.own_standing_proxies(caller)
  Named { proxies: tx.all<Int>("select proxy_id from {own} order by rank") }
}

data StandingProxy is Row { member_id: Int, rank: Int, proxy_id: Int }

fn set_standing(caller: Caller, edit tx: Tx, named: Named) -> Named {
  must_be_theirs_to_name(caller, edit tx, named.proxies)

  own = access.own_standing_proxies(caller)
  tx.execute("delete from {own}")
  _ = tx.insert_all(own, List.filled_by(named.proxies.size, at => {
    StandingProxy { member_id: caller.id, rank: at + 1, proxy_id: named.proxies[at] }
  }))

  seats = access.own_open_seats(caller, edit tx)
  tx.execute("update {seats} set standing = {named.proxies}::bigint[]")
  named
}
