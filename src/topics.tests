import json
import keys
import sql
import tasks
import server/scenarios { Reply, wait }
import server/test_db
import ./database
import ./main
import ./scenes { admin, enroll, is_refused, new_topic, with_server }

with scenarios
with Keys, keys.KeyChecks = scenes.test_keys()

test "the board adds topics, each with its own name" {
  with_server(() => {
    (ann, bo) = (enroll("ann"), enroll("bo", "board"))
    expect ann.client.post("/topics", `{"name":"Budget"}`).status() == 403
    expect bo.client.post("/topics", `{"name":"Budget"}`).status() == 201
    expect admin().post("/topics", `{"name":"Budget"}`).status() == 409
    expect ann.client.get("/topics").json_at("items") == `[{"id":1,"name":"Budget"}]`
  })
}

fn propose(name: Str) -> Reply {
  admin().post("/topics", json.object().put("name", name).finish())
}

test "a twin of a topic's name is taken, and a name is kept as it was sent" {
  with_server(() => {
    _ = new_topic("Budget")
    for twin in ["budget", "Budget ", "BUD GET"] {
      expect is_refused(propose(twin), 409, "name_taken")
    }

    expect propose("Budgets").status() == 201
    added = propose("By Laws")
    expect added.status() == 201 and added.text_at("name") == "By Laws"
    expect is_refused(propose("bylaws"), 409, "name_taken")
  })
}

// So few that names often match. The last four only look like others, and are distinct.
const pieces: List<Text> = ["a", "A", "z", "Z", " ", "é", "É", "\t", "\u{a0}"]
type Piece = Int where 0 <= it < 9
type Spelling = List<Piece> where 1 <= it.size <= 3
type Spellings = List<Spelling> where 8 <= it.size <= 40

fn expect_only_twins_are_refused(names: [Text]) {
  with_server(() => {
    var seen = Set<Text>()
    for name in names {
      (reply, plain) = (propose(name), name.replace(" ", "").lower_ascii())
      if seen.has(plain) {
        expect is_refused(reply, 409, "name_taken")
      } else {
        expect reply.status() == 201 and reply.text_at("name") == name
      }

      seen.add(plain)
    }
  })
}

test "a name is taken exactly if it matches an earlier one but for spaces and the case of A to Z" (
  spellings: Spellings,
) {
  expect_only_twins_are_refused(spellings.map(parts => parts.map(at => copy pieces[at]).join("")))
}

test "only twins are refused among all printable ASCII characters, and among the longest names" {
  names = List.filled_by(95, i => "{Char(u8(32 + i))}")
  longest = ["😀".repeat(200), "😀".repeat(199), " " + "😀".repeat(199)]
  expect_only_twins_are_refused(names + ["\u{212a}", "\u{130}"] + longest)
}

test "of several twins that are sent at once, exactly one is added" {
  with_server(() => {
    (twins, gap) = (["Audit", "audit", "AUDIT", " Audit"], each(0ms, 1ms, 3ms))
    replies = tasks.map_index(4, i => {
      wait(gap * i)
      propose(twins[i])
    })

    expect replies.count(reply => reply.status() == 201) == 1
    expect replies.count(reply => is_refused(reply, 409, "name_taken")) == 3
  })
}

test "twins from before the upgrade stay separate, and there can't be another" {
  old_rows: Sql = """
    insert into account (name, role, is_member) values ('ann', 'member', true), ('bo', 'member', true);
    insert into topic (name) values ('Budget'), ('budget'), ('Bud get'), ('Pay');
    insert into proxy (member_id, topic_id, rank, proxy_id) values (2, 2, 1, 3)
    """
  test_db.run(main.main, database.before_enrollment, inserts: [old_rows], () => {
    (ann, bo) = (scenes.sign_in(2, "ann"), scenes.sign_in(3, "bo"))
    expect ann.client.get("/topics").json_at("items")
      == `[{"id":1,"name":"Budget"},{"id":2,"name":"budget"},{"id":3,"name":"Bud get"},`
        + `{"id":4,"name":"Pay"}]`
    expect ann.client.get("/topics/1/proxies").json_at("proxies") == "[]"
    expect ann.client.get("/topics/2/proxies").json_at("proxies") == "[3]"
    for name in ["BUDGET", "Budget", "budget", "pay"] {
      expect is_refused(propose(name), 409, "name_taken")
    }

    for (topic, votes) in [(1, 1), (2, 2)] {
      motion = scenes.new_motion(topic)
      _ = bo.votes(motion, "yes")
      expect scenes.close(motion).int_at("yes") == votes
    }
  })
}
