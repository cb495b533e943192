import keys
import sql
import tasks
import server/db { Schema }
import server/scenarios { anonymous, wait }
import server/test_db
import ./database
import ./main
import ./scenes { admin, close, enroll, issue, new_motion, new_topic, with_server, with_token }

with scenarios
with Keys, keys.KeyChecks = scenes.test_keys()

test "the admin is a secretary with no vote, and strangers are refused" {
  with_server(() => {
    expect admin().get("/me").body == `{"id":1,"name":"admin","role":"secretary","is_member":false}`
    expect admin().put("/members/1/role", `{"role":"member"}`).status() == 404
    expect admin().post("/members/1/token", "").status() == 404
    expect anonymous().get("/me").status() == 401
    expect with_token("eve", "a token that was never issued").get("/me").status() == 401
  })
}

test "members see each other, and only a secretary adds them or changes their roles" {
  with_server(() => {
    (ann, bo) = (enroll("ann"), enroll("bo", "board"))
    expect ann.client.get("/members").int_at("items.size") == 2
    expect ann.client.get("/members/{bo.id}").text_at("role") == "board"
    expect bo.client.post("/members", `{"name":"cy"}`).status() == 403
    expect bo.client.put("/members/{bo.id}/role", `{"role":"secretary"}`).status() == 403

    expect admin().put("/members/{bo.id}/role", `{"role":"secretary"}`).status() == 200
    expect bo.client.post("/members", `{"name":"cy"}`).status() == 201
    expect bo.client.post("/members", `{"name":""}`).status() == 400
  })
}

test "a member replaces only their own token, and that ends the last one" {
  with_server(() => {
    (ann, bo) = (enroll("ann"), enroll("bo"))
    expect ann.client.post("/members/{bo.id}/token", "").status() == 403
    since = scenarios.checkpoint()
    token = ann.client.post("/members/{ann.id}/token", "").text_at("token")
    expect since.was_logged("account 2 replaced the token of account 2")
    expect ann.client.get("/me").status() == 401
    expect with_token("ann", token).get("/me").int_at("id") == ann.id
  })
}

test "a replaced token can't finish a request that it had begun, and so take the account back" {
  with_server(() => {
    ann = enroll("ann")
    (thief, path) = (ann.client.with_slow_body(1s), "/members/{ann.id}/token")
    (taken, token) = tasks.all(
      () => thief.post(path, "\{}"),
      () => {
        wait(200ms)
        ann.client.post(path, "").text_at("token")
      },
    )

    expect taken.status() == 401
    expect with_token("ann", token).get("/me").int_at("id") == ann.id
  })
}

test "of several who replace one token at once, only one gets a new token, and it works" {
  with_server(() => {
    var ann = enroll("ann")
    if each(false, true) { ann = issue(admin(), ann.id) }  // An invitation works only once too.
    gap = each(0ms, 1ms, 3ms)
    replies = tasks.map_index(4, i => {
      wait(gap * i)
      ann.client.post("/members/{ann.id}/token", "")
    })

    expect replies.map(reply => reply.status()).sorted() == [201, 401, 401, 401]
    won = replies.first_where(reply => reply.status() == 201) else panic("one of them is 201")
    expect with_token("ann", won.text_at("token")).get("/me").int_at("id") == ann.id
  })
}

test "there's room for 10,000 members" {
  others: Sql = """
    insert into account (name, role, is_member)
    select 'other', 'member', true from generate_series(1, 9999)
    """
  test_db.run(main.main, database.Migrations.steps, inserts: [others], () => {
    expect admin().post("/members", `{"name":"ann"}`).status() == 201
    expect admin().post("/members", `{"name":"bo"}`).status() == 409
  })
}

test "someone who leaves drops off open motions' rolls, and stays on closed ones" {
  with_server(() => {
    (ann, bo, cy, budget) = (enroll("ann"), enroll("bo"), enroll("cy"), new_topic("Budget"))
    (past, current) = (new_motion(budget), new_motion(budget))
    _ = ann.names(budget, [bo.id, cy.id])
    for motion in [past, current] {
      _ = bo.votes(motion, "yes")
      _ = cy.votes(motion, "no")
    }

    _ = close(past)
    expect ann.client.delete("/members/{bo.id}").status() == 403
    expect admin().delete("/members/{bo.id}").status() == 204
    expect admin().delete("/members/{bo.id}").status() == 404
    expect admin().delete("/members/1").status() == 404
    expect bo.client.get("/me").status() == 401
    expect admin().post("/members/{bo.id}/token", "").status() == 404
    expect cy.names(budget, [bo.id]).status() == 400
    expect ann.client.get("/members").int_at("items.size") == 2

    result = close(current)
    expect result.int_at("eligible") == 2 and result.int_at("no") == 2
    expect ann.client.get("/motions/{past}/trace").int_at("cast_by") == bo.id
    expect close(new_motion(budget)).int_at("eligible") == 2
  })
}
