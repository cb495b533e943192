// Topics. The board adds them, and each motion is put under one.
import error
import json { Json }
import sql { Row }
import server/db { Page, Tx }
import server/http { Created }
import server/owned
import server/row_ids { Id }
import server/verbs { Verbs }
import ./access { Board, Caller, Topics }
import ./names { Name }

pub fn add_routes(edit router: http.Router<access.Bearer>) {
  router.query("GET /topics", list_topics)
  router.change("POST /topics", add_topic)
}

data Topic is Json, Row { id: Id<Topics>, name: Text }

fn list_topics(caller: Caller, edit tx: Tx, paging: owned.Wanted<1_000>) -> Page<Topic> {
  tx.page<Topic>(access.topics(caller), "id", paging.page())
}

pub fn must_exist(caller: Caller, edit tx: Tx, id: Int) {
  _ = error.found(tx.find<Topic>(access.topics(caller), id))
}

data NewTopic is Json { name: Name }

// The database's index says which names count as the same.
fn add_topic(board: Board, edit tx: Tx, new: NewTopic) -> Created<Topic> {
  Created(
    tx.execute_one<Topic>("""
      insert into {access.topics_for_board(board)} (name) values ({new.name})
      on conflict do nothing returning *
      """)
      else fail error.conflict("there's a topic of that name already", code: "name_taken")
  )
}
