// Steps for tests that run the real server beside an empty database, on a simulated network and
// clock.
import json
import keys { FakeKeys }
import sql
import tasks
import time
import server/db { Schema }
import server/scenarios { Reply, TestClient, as_user, becomes_true, wait }
import server/test_db
import ./database
import ./main

const admin_token: Str = "the admin's token for tests"

// The test database accepts any client, so its password is empty.
pub fn test_keys() -> FakeKeys {
  FakeKeys.with_keys([("DATABASE_URL", "".bytes), ("ADMIN_TOKEN", admin_token.bytes)])
}

pub fn with_server(scene: fn()) { test_db.run(main.main, database.Migrations.steps, scene) }

pub fn with_token(name: Str, token: Str) -> TestClient {
  as_user(name).with_header("authorization", "Bearer {token}")
}

pub fn admin() -> TestClient { with_token("admin", admin_token) }

pub data Person { id: Int, client: TestClient }

pub fn ask_for_token(issuer: TestClient, id: Int) -> Reply {
  issuer.post("/members/{id}/token", "")
}

// Has `issuer` ask for a member's token, and returns that member with what was issued.
pub fn issue(issuer: TestClient, id: Int, name: Str = "holder") -> Person {
  reply = ask_for_token(issuer, id)
  expect reply.status() == 201
  Person { id, client: with_token(name, reply.text_at("token")) }
}

// The member exchanges what the admin hands them for a token of their own.
pub fn sign_in(id: Int, name: Str) -> Person { issue(issue(admin(), id).client, id, name) }

// Returns the id of a member who has never had a token.
pub fn new_member(name: Str, role: Str = "member") -> Int {
  admin().post("/members", json.object().put("name", name).put("role", role).finish()).int_at("id")
}

pub fn enroll(name: Str, role: Str = "member") -> Person { sign_in(new_member(name, role), name) }

// Sam and Tess are secretaries, and Ann and Bo are members.
pub fn enroll_four() -> (Person, Person, Person, Person) {
  (enroll("sam", "secretary"), enroll("tess", "secretary"), enroll("ann"), enroll("bo"))
}

// Some refusals have no code, such as one that's only about roles.
pub fn is_refused(reply: Reply, status: Int, code: Str?) -> Bool {
  reply.status() == status and json.parse(reply.body).at("code").opt_text() == code
}

pub fn new_topic(name: Str) -> Int {
  admin().post("/topics", json.object().put("name", name).finish()).int_at("id")
}

pub fn Person.names(self, topic: Int, proxies: [Int], use_standing: Bool? = none) -> Reply {
  var body = json.object().put("proxies", proxies)
  if use_standing is some(is_on) { body = body.put("use_standing", is_on) }
  @client.put("/topics/{topic}/proxies", body.finish())
}

pub fn Person.names_standing(self, proxies: [Int]) -> Reply {
  @client.put("/me/proxies", json.object().put("proxies", proxies).finish())
}

fn motion_until(closes_at: Str, topic: Int, quorum_percent: Int) -> Text {
  json.object()
    .put("topic_id", topic)
    .put("title", "Adopt the budget")
    .put("quorum_percent", quorum_percent)
    .put("closes_at", closes_at)
    .finish()
}

pub fn motion_json(topic: Int, quorum_percent: Int = 50, open_for: Duration = 1h) -> Text {
  motion_until("{Clock.now() + open_for}", topic, quorum_percent)
}

pub fn Person.puts(self, topic: Int, closes_at: Str) -> Reply {
  @client.post("/motions", motion_until(closes_at, topic, quorum_percent: 50))
}

pub fn new_motion(topic: Int, quorum_percent: Int = 50, open_for: Duration = 1h) -> Int {
  admin().post("/motions", motion_json(topic, quorum_percent, open_for)).int_at("id")
}

// Returns Ann, Bo and Sam, who is a secretary, and an open motion on Budget that has just them.
pub fn three_on_a_roll() -> (Person, Person, Person, Int) {
  (enroll("ann"), enroll("bo"), enroll("sam", "secretary"), new_motion(new_topic("Budget")))
}

pub fn deadline_of(motion: Int) -> Moment {
  time.parse(admin().get("/motions/{motion}").text_at("closes_at")) else panic("not a time")
}

pub fn Person.votes(self, motion: Int, choice: Str) -> Reply {
  @client.put("/motions/{motion}/ballot", json.object().put("choice", choice).finish())
}

pub fn recuse(client: TestClient, motion: Int, member: Int) -> Reply {
  client.put("/motions/{motion}/recusals/{member}", `{"reason":"Works for the bidder"}`)
}

pub fn extend(client: TestClient, motion: Int, closes_at: Str) -> Reply {
  client.post("/motions/{motion}/extend", json.object().put("closes_at", closes_at).finish())
}

// All that a request can change.
pub fn stored_rows() -> List<List<Text?>> {
  test_db.rows("""
    select account::text from account union all select topic::text from topic
    union all select proxy::text from proxy union all select motion::text from motion
    union all select standing_proxy::text from standing_proxy
    union all select opt_out::text from opt_out union all select seat::text from seat
    union all select off_roll_recusal::text from off_roll_recusal order by 1
    """)
}

// Sends statements straight to the database, in one transaction, as another program might.
pub fn write(statements: [sql.Sql]) {
  with db.Pool = db.new_pool(), db.Db = test_db.of_scene() {
    db.transaction(tx => {
      for statement in statements { tx.execute(db.unchecked(statement)) }
    })
  }
}

// From now on no motion gets counted, so a test of one that's only closed doesn't race the count.
pub fn hold_back_the_count() { write(["alter table result add check (false)"]) }

// Sends statements that no route would, and says whether the rule or constraint `name` stopped
// them.
pub fn break_together(name: Str, statements: [sql.Sql]) -> Bool {
  write(statements) catch e {
    return if e.cause is :constraint(broken) { broken == name } else { "{e}".contains(name) }
  }

  false
}

pub fn breaks(name: Str, take statement: sql.Sql) -> Bool { break_together(name, [statement]) }

// Waits for a motion that has closed to be counted, and returns its result.
pub fn result_of(motion: Int) -> Reply {
  expect becomes_true(2m, () => admin().get("/motions/{motion}/result").status() == 200)
  admin().get("/motions/{motion}/result")
}

pub fn close(motion: Int) -> Reply {
  expect admin().post("/motions/{motion}/close", "").status() == 200
  result_of(motion)
}

// Starts several requests at once, `lead` before the motion closes, and returns their statuses.
// Either the admin closes it early, or its deadline does.
pub fn race_the_closing(
  motion: Int,
  is_closed_early: Bool,
  lead: Duration,
  requests: Size,
  send: concurrent fn(Int) -> Reply,
) -> List<Int> {
  if not is_closed_early { wait(deadline_of(motion) - Clock.now() - lead) }
  (statuses, _) = tasks.all(
    () => tasks.map_index(requests, i => send(i).status()),
    () => {
      wait(lead)
      if is_closed_early {
        expect admin().post("/motions/{motion}/close", "").status() == 200
      }
    },
  )

  statuses
}
