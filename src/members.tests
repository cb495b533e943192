import keys
import sql
import tasks
import server/db { Schema }
import server/scenarios { anonymous, kill, start, wait }
import server/test_db
import ./database
import ./main
import ./scenes {
  admin, ask_for_token, close, enroll, enroll_four, is_refused, issue, new_motion, new_topic,
  recuse, three_on_a_roll, with_server, with_token,
}

with scenarios
with Keys, keys.KeyChecks = scenes.test_keys()

test "the admin is a secretary with no vote, and strangers are refused" {
  with_server(() => {
    expect admin().get("/me").body == `{"id":1,"name":"admin","role":"secretary","is_member":false}`
    expect admin().put("/members/1/role", `{"role":"member"}`).status() == 404
    expect admin().post("/members/1/token", "").status() == 404
    expect anonymous().get("/me").status() == 401
    expect with_token("eve", "a token that was never issued").get("/me").status() == 401
  })
}

test "members see each other, and only a secretary adds them or changes their roles" {
  with_server(() => {
    (ann, bo) = (enroll("ann"), enroll("bo", "board"))
    expect ann.client.get("/members").int_at("items.size") == 2
    expect ann.client.get("/members/{bo.id}").text_at("role") == "board"
    expect bo.client.post("/members", `{"name":"cy"}`).status() == 403
    expect bo.client.put("/members/{bo.id}/role", `{"role":"secretary"}`).status() == 403

    expect admin().put("/members/{bo.id}/role", `{"role":"secretary"}`).status() == 200
    expect bo.client.post("/members", `{"name":"cy"}`).status() == 201
    expect bo.client.post("/members", `{"name":""}`).status() == 400
  })
}

test "only the admin makes a secretary, or invites one" {
  with_server(() => {
    (sam, tess, _, bo) = enroll_four()
    (new_secretary, role_of_bo) = (`{"name":"cy","role":"secretary"}`, "/members/{bo.id}/role")
    expect sam.client.post("/members", new_secretary).status() == 403
    expect sam.client.put(role_of_bo, `{"role":"secretary"}`).status() == 403
    expect sam.client.post("/members/{tess.id}/token", "").status() == 403
    expect tess.client.get("/members").int_at("items.size") == 4
    expect sam.client.put(role_of_bo, `{"role":"board"}`).status() == 200

    expect admin().post("/members", new_secretary).status() == 201
    expect admin().put(role_of_bo, `{"role":"secretary"}`).status() == 200
    expect admin().post("/members/{tess.id}/token", "").status() == 201
  })
}

test "a member replaces only their own token, and that ends the last one" {
  with_server(() => {
    (ann, bo) = (enroll("ann"), enroll("bo"))
    expect ann.client.post("/members/{bo.id}/token", "").status() == 403
    since = scenarios.checkpoint()
    token = ann.client.post("/members/{ann.id}/token", "").text_at("token")
    expect since.was_logged("account 2 replaced the token of account 2")
    expect ann.client.get("/me").status() == 401
    expect with_token("ann", token).get("/me").int_at("id") == ann.id
  })
}

test "a token that a secretary issued only gets its member their own, once" {
  with_server(() => {
    (_, tess, _, bo) = enroll_four()
    (cy, budget) = (scenes.new_member("cy"), new_topic("Budget"))
    motion = new_motion(budget)
    invited = issue(tess.client, cy)

    expect is_refused(invited.votes(motion, "yes"), 403, "invitation_only")
    expect is_refused(invited.client.get("/motions/{motion}/ballot"), 403, "invitation_only")
    expect is_refused(invited.client.get("/me"), 403, "invitation_only")
    expect is_refused(invited.names(budget, [tess.id]), 403, "invitation_only")
    expect is_refused(invited.client.post("/members/{bo.id}/token", ""), 403, "invitation_only")

    expect issue(invited.client, cy).votes(motion, "no").status() == 200
    expect invited.client.get("/motions/{motion}/ballot").status() == 401
    expect invited.client.post("/members/{cy}/token", "").status() == 401
  })
}

test "the admin's invitation ends the last one, and has none of a secretary's powers" {
  with_server(() => {
    (sam, _, _, _) = enroll_four()
    path = "/motions/{new_motion(new_topic("Budget"))}"
    (first, second) = (issue(admin(), sam.id), issue(admin(), sam.id))
    expect sam.client.get("/me").status() == 401
    expect first.client.post("/members/{sam.id}/token", "").status() == 401
    expect is_refused(second.client.post("{path}/close", ""), 403, "invitation_only")
    expect admin().get(path).text_at("stage") == "open"

    exchanged = issue(second.client, sam.id)
    expect issue(exchanged.client, sam.id).client.post("{path}/close", "").status() == 200
  })
}

test "only the admin invites a member who is enrolled" {
  with_server(() => {
    (ann, bo, sam, motion) = three_on_a_roll()
    _ = ann.votes(motion, "no")
    (ballot, before) = ("/motions/{motion}/ballot", scenes.stored_rows())
    expect is_refused(ask_for_token(sam.client, ann.id), 403, "already_enrolled")
    expect scenes.stored_rows() == before
    expect ann.client.get(ballot).text_at("choice") == "no"

    expect ask_for_token(ann.client, ann.id).status() == 201
    invited = issue(admin(), ann.id)
    expect is_refused(ask_for_token(sam.client, ann.id), 403, "already_enrolled")
    expect issue(invited.client, ann.id).client.get(ballot).text_at("choice") == "no"

    expect is_refused(ask_for_token(sam.client, enroll("tess", "secretary").id), 403, none)
    _ = recuse(admin(), motion, sam.id)
    expect is_refused(ask_for_token(sam.client, bo.id), 403, "recused")
  })
}

test "a secretary invites a newcomer as often as needed, until they're enrolled" {
  with_server(() => {
    (_, _, sam, _) = three_on_a_roll()
    cy = sam.client.post("/members", `{"name":"cy"}`).int_at("id")
    (first, second) = (issue(sam.client, cy), issue(sam.client, cy))
    expect ask_for_token(first.client, cy).status() == 401
    expect issue(second.client, cy).client.get("/me").int_at("id") == cy
    expect is_refused(ask_for_token(sam.client, cy), 403, "already_enrolled")

    kill()
    start([])
    expect is_refused(ask_for_token(sam.client, cy), 403, "already_enrolled")
  })
}

test "whoever holds a token or an invitation at the upgrade is enrolled, and it still works" {
  // Each token is its holder's name. Cy's is an invitation, and Di has never been invited.
  accounts: Sql = """
    insert into account (name, role, is_member, token_hash, has_invitation) values
      ('ann', 'member', true, sha256('ann'), false), ('sam', 'secretary', true, sha256('sam'), false),
      ('cy', 'member', true, sha256('cy'), true), ('di', 'member', true, null, false)
    """
  (ann, cy, di) = (2, 4, 5)
  before_enrollment = database.Migrations.steps[..41]
  test_db.run(main.main, before_enrollment, inserts: [accounts], () => {
    sam = with_token("sam", "sam")
    for id in [ann, cy] {
      expect is_refused(ask_for_token(sam, id), 403, "already_enrolled")
    }

    expect ask_for_token(sam, di).status() == 201
    expect with_token("ann", "ann").get("/me").int_at("id") == ann
    expect issue(with_token("cy", "cy"), cy).client.get("/me").int_at("id") == cy
  })
}

test "a token that was issued before there were invitations is still a full token" {
  // The earlier build issued this token, and saved this hash for it.
  ann = scenes.Person { id: 2, client: with_token("ann", "a3c397bab52f7f8300dfed72ae533c7c") }
  account: Sql = """
    insert into account (name, role, is_member, token_hash) values ('ann', 'member', true,
      decode('493d31121412ed4a50ea715bcf4ed0bf128ac05d3eb7527cf38347c70f1b9b6f', 'hex'))
    """
  before_invitations = database.Migrations.steps[..31]
  test_db.run(main.main, before_invitations, inserts: [account], () => {
    expect ann.votes(new_motion(new_topic("Budget")), "no").status() == 200
  })
}

test "a replaced token can't finish a request that it had begun, and so take the account back" {
  with_server(() => {
    ann = enroll("ann")
    (thief, path) = (ann.client.with_slow_body(1s), "/members/{ann.id}/token")
    (taken, token) = tasks.all(
      () => thief.post(path, "\{}"),
      () => {
        wait(200ms)
        ann.client.post(path, "").text_at("token")
      },
    )

    expect taken.status() == 401
    expect with_token("ann", token).get("/me").int_at("id") == ann.id
  })
}

test "of several who replace one token at once, only one gets a new token, and it works" {
  with_server(() => {
    var ann = enroll("ann")
    if each(false, true) { ann = issue(admin(), ann.id) }  // An invitation works only once too.
    gap = each(0ms, 1ms, 3ms)
    replies = tasks.map_index(4, i => {
      wait(gap * i)
      ann.client.post("/members/{ann.id}/token", "")
    })

    expect replies.map(reply => reply.status()).sorted() == [201, 401, 401, 401]
    won = replies.first_where(reply => reply.status() == 201) else panic("one of them is 201")
    expect with_token("ann", won.text_at("token")).get("/me").int_at("id") == ann.id
  })
}

test "there's room for 10,000 members" {
  others: Sql = """
    insert into account (name, role, is_member)
    select 'other', 'member', true from generate_series(1, 9999)
    """
  test_db.run(main.main, database.Migrations.steps, inserts: [others], () => {
    expect admin().post("/members", `{"name":"ann"}`).status() == 201
    expect admin().post("/members", `{"name":"bo"}`).status() == 409
  })
}

test "someone who leaves drops off open motions' rolls, and stays on closed ones" {
  with_server(() => {
    (ann, bo, cy, budget) = (enroll("ann"), enroll("bo"), enroll("cy"), new_topic("Budget"))
    (past, current) = (new_motion(budget), new_motion(budget))
    _ = ann.names(budget, [bo.id, cy.id])
    for motion in [past, current] {
      _ = bo.votes(motion, "yes")
      _ = cy.votes(motion, "no")
    }

    _ = close(past)
    expect ann.client.delete("/members/{bo.id}").status() == 403
    expect admin().delete("/members/{bo.id}").status() == 204
    expect admin().delete("/members/{bo.id}").status() == 404
    expect admin().delete("/members/1").status() == 404
    expect bo.client.get("/me").status() == 401
    expect admin().post("/members/{bo.id}/token", "").status() == 404
    expect cy.names(budget, [bo.id]).status() == 400
    expect ann.client.get("/members").int_at("items.size") == 2

    result = close(current)
    expect result.int_at("eligible") == 2 and result.int_at("no") == 2
    expect ann.client.get("/motions/{past}/trace").int_at("cast_by") == bo.id
    expect close(new_motion(budget)).int_at("eligible") == 2
  })
}
