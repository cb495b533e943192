// What a request under an `Idempotency-Key` is told, when its account has used that key before.
import keys
import tasks
import server/scenarios { Reply, TestClient, served_routes, wait }
import ./scenes { Person, admin, extend, is_refused, issue, three_on_a_roll, with_server }

with scenarios
with Keys, keys.KeyChecks = scenes.test_keys()

fn Person.under(self, key: Str) -> Person {
  Person { id: @id, client: @client.with_header("idempotency-key", key) }
}

test "an invitation can't guess at a ballot or a list by its key, and the member's retries work" {
  with_server(() => {
    (ann, bo, sam, motion) = three_on_a_roll()
    expect ann.under("ballot-8").votes(motion, "no").status() == 200
    expect ann.under("2").names_standing([bo.id]).status() == 200
    invited = issue(admin(), ann.id)
    guesses = [
      invited.under("ballot-8").votes(motion, "yes"),
      invited.under("ballot-8").votes(motion, "no"),
      invited.under("ballot-8").votes(motion, "abstain"),
      invited.under("unused").votes(motion, "no"),
      invited.under("2").names_standing([bo.id]),
      invited.under("2").names_standing([sam.id]),
    ]

    for reply in guesses {
      expect is_refused(reply, 403, "invitation_only") and reply.body == guesses[0].body
    }

    again = issue(invited.client, ann.id)
    expect again.votes(motion, "abstain").status() == 200
    repeat = again.under("ballot-8").votes(motion, "no")
    expect repeat.status() == 200 and repeat.text_at("choice") == "no"
    expect again.client.get("/motions/{motion}/ballot").text_at("choice") == "abstain"
    expect is_refused(again.under("ballot-8").votes(motion, "yes"), 409, "key_reused")
  })
}

test "a token that's replaced while its guess is half sent isn't told whether it was right" {
  with_server(() => {
    (ann, _, _, motion) = three_on_a_roll()
    thief = Person { id: ann.id, client: ann.client.with_slow_body(2s) }
    (guess, _) = tasks.all(
      () => thief.under("ballot-8").votes(motion, "no"),
      () => {
        wait(200ms)
        issue(ann.client, ann.id).under("ballot-8").votes(motion, "no")
      },
    )

    expect guess.status() == 401
  })
}

test "an extension or a closing that's repeated under its key gets its first reply" {
  with_server(() => {
    (_, _, sam, motion) = three_on_a_roll()
    (february, close) = ("2099-02-01T00:00:00Z", "/motions/{motion}/close")
    extended = extend(sam.under("e").client, motion, february)
    extended_again = extend(sam.under("e").client, motion, february)
    expect extended.status() == 200 and extended_again.status() == 200
    expect extended_again.body == extended.body
    expect is_refused(extend(sam.client, motion, february), 400, "bad_deadline")

    closed = sam.under("c").client.post(close, "")
    expect closed.status() == 200 and closed.text_at("stage") == "closed"
    _ = scenes.result_of(motion)
    closed_again = sam.under("c").client.post(close, "")
    expect closed_again.status() == 200 and closed_again.body == closed.body
    expect is_refused(sam.client.post(close, ""), 409, "closed")
  })
}

// A request that Sam can make of each route that writes. Ann is member 2, and the topic and the
// motion are both 1.
const writes: List<(Text, Text, Text)> = [
  ("POST /members", "", `{"name":"cy"}`),
  ("PUT /members/:id/role", "2", `{"role":"board"}`),
  ("DELETE /members/:id", "2", "\{}"),
  ("POST /topics", "", `{"name":"Bylaws"}`),
  ("PUT /topics/:id/proxies", "1", `{"proxies":[2]}`),
  ("PUT /me/proxies", "", `{"proxies":[2]}`),
  (
    "POST /motions",
    "",
    `{"topic_id":1,"title":"Pay","quorum_percent":50,"closes_at":"2099-01-01T00:00:00Z"}`,
  ),
  ("POST /motions/:id/close", "1", "\{}"),
  ("POST /motions/:id/extend", "1", `{"closes_at":"2099-01-01T00:00:00Z"}`),
  ("PUT /motions/:id/ballot", "1", `{"choice":"no"}`),
  ("DELETE /motions/:id/ballot", "1", "\{}"),
  ("PUT /motions/:id/recusals/:member_id", "1", `{"reason":"A bidder"}`),
  ("DELETE /motions/:id/recusals/:member_id", "1", "\{}"),
]

fn send(client: TestClient, write: (Text, Text, Text), key: Str) -> Reply {
  (route, id, body) = write
  (method, pattern) = route.cut(' ')
  path = (pattern else panic("a route has a path")).replace(":id", id).replace(":member_id", "2")
  client.with_header("idempotency-key", key).call(method, path, body)
}

test "the tests of idempotency keys have every route that takes one" {
  with_server(() => {
    routes = served_routes().map(((method, pattern)) => "{method} {pattern}")
    expect routes.filter(route => not route.starts_with("GET ")).sorted()
      == (writes.map(write => copy write.0) + ["POST /members/:id/token"]).sorted()
  })
}

test "whatever a member has sent under a key, an invitation is told the same as for an unused one" {
  write = writes[each(0..writes.size)]
  with_server(() => {
    (_, _, sam, _) = three_on_a_roll()
    expect send(sam.client, write, "used").status() is 200 | 201 | 204
    invited = issue(admin(), sam.id)
    for guess in writes {
      (used, unused) = (send(invited.client, guess, "used"), send(invited.client, guess, "unused"))
      expect is_refused(used, 403, "invitation_only") and used.body == unused.body
      expect not used.contains("x-already-done") and not used.contains("x-key-conflict")
    }

    expect issue(invited.under("used").client, sam.id).client.get("/me").status() == 200
  })
}

test "a token that's replaced during its request is told the same for a used key as for an unused one" {
  (write, takes) = (writes[each(0..writes.size)], each(2s, 10s))
  with_server(() => {
    (_, _, sam, _) = three_on_a_roll()
    thief = sam.client.with_slow_body(takes)
    (used, unused, done) = tasks.all(
      () => send(thief, write, "used"),
      () => send(thief, write, "unused"),
      () => {
        wait(200ms)
        send(issue(sam.client, sam.id).client, write, "used")
      },
    )

    expect done.status() is 200 | 201 | 204
    expect used.status() == 401 and used.body == unused.body
  })
}

test "a write whose body comes slowly is done once under its key" {
  with_server(() => {
    (_, _, sam, _) = three_on_a_roll()
    slow = sam.under("k").client.with_slow_body(each(1s, 10s))
    for _ in 0..2 {
      expect slow.post("/topics", `{"name":"Bylaws"}`).int_at("id") == 2
    }

    expect slow.post("/topics", "x".repeat(70_000)).status() == 413
  })
}
