import keys
import tasks
import server/scenarios { wait }
import server/test_db
import ./scenes {
  Person, admin, breaks, close, enroll, enroll_four, extend, is_refused, new_motion, new_topic,
  race_the_closing, recuse, result_of, three_on_a_roll, with_server,
}

with scenarios
with Keys, keys.KeyChecks = scenes.test_keys()

test "a member recuses only themselves, and then can't vote on that motion" {
  with_server(() => {
    (ann, bo, budget) = (enroll("ann"), enroll("bo", "board"), new_topic("Budget"))
    (motion, other) = (new_motion(budget), new_motion(budget))
    expect recuse(bo.client, motion, ann.id).status() == 403
    expect recuse(ann.client, motion, ann.id).status() == 204
    expect ann.votes(motion, "yes").status() == 403 and ann.votes(other, "yes").status() == 200

    _ = ann.client.put("/motions/{motion}/recusals/{ann.id}", `{"reason":"No real reason"}`)
    expect bo.client.get("/motions/{motion}/recusals").json_at("items")
      == `[{"member_id":2,"reason":"Works for the bidder"}]`
    expect bo.client.get("/motions/{other}/recusals").int_at("items.size") == 0
  })
}

test "only another secretary lifts a recusal, and the member's ballot is still there" {
  with_server(() => {
    (ann, bo) = (enroll("ann", "secretary"), enroll("bo"))
    motion = new_motion(new_topic("Budget"))
    _ = ann.votes(motion, "yes")
    expect recuse(admin(), motion, ann.id).status() == 204

    path = "/motions/{motion}/recusals/{ann.id}"
    expect ann.client.delete(path).status() == 403 and bo.client.delete(path).status() == 403
    expect admin().delete(path).status() == 204
    expect ann.client.get("/motions/{motion}/ballot").text_at("choice") == "yes"
    expect ann.votes(motion, "no").status() == 200
  })
}

test "a recused member can read and withdraw their ballot, and then their proxy has their vote" {
  with_server(() => {
    (ann, bo, sam, motion) = three_on_a_roll()
    ballot = "/motions/{motion}/ballot"
    _ = ann.names(1, [bo.id])
    _ = ann.votes(motion, "yes")
    _ = bo.votes(motion, "no")
    expect recuse(sam.client, motion, ann.id).status() == 204
    expect ann.client.get(ballot).text_at("choice") == "yes"
    expect is_refused(ann.votes(motion, "no"), 403, "recused")
    expect ann.client.delete(ballot).status() == 204 and ann.client.get(ballot).status() == 404

    expect sam.client.delete("/motions/{motion}/recusals/{ann.id}").status() == 204
    expect sam.client.post("/motions/{motion}/close", "").status() == 200
    expect result_of(motion).body
      == `{"eligible":3,"counted":2,"yes":0,"no":2,"abstaining":0,"unused":1,"recused":0,`
        + `"quorum_needed":2,"has_quorum":true,"direct":1,"by_topic":1,"by_standing":0}`
  })
}

test "a member who's off the roll has no recusal, and none can change after the deadline" {
  with_server(() => {
    (ann, bo) = (enroll("ann"), enroll("bo"))
    motion = new_motion(new_topic("Budget"), open_for: 10s)
    expect recuse(admin(), motion, enroll("late").id).status() == 404
    expect recuse(admin(), motion, ann.id).status() == 204

    wait(10s)
    expect recuse(admin(), motion, bo.id).status() == 409
    expect admin().delete("/motions/{motion}/recusals/{ann.id}").status() == 409
  })
}

// The ballot and the topic proxies on a member's only seat.
fn choices_of(member: Person) -> Text? {
  test_db.rows(
    "select ballot || ' ' || proxies::text from seat where member_id = {member.id}"
  )[0][0]
}

test "nothing that a secretary does to a member, or for themselves, alters the member's choices" {
  with_server(() => {
    (ann, bo, cy) = (enroll("ann", "secretary"), enroll("bo"), enroll("cy"))
    budget = new_topic("Budget")
    motion = new_motion(budget)
    _ = bo.names(budget, [cy.id, ann.id])
    _ = bo.votes(motion, "no")
    chosen = "no \{{cy.id},{ann.id}}"

    expect ann.votes(motion, "yes").status() == 200
    expect choices_of(bo) == chosen
    expect ann.client.delete("/motions/{motion}/ballot").status() == 204
    expect choices_of(bo) == chosen
    expect ann.names(budget, [bo.id]).status() == 200
    expect choices_of(bo) == chosen

    expect recuse(ann.client, motion, bo.id).status() == 204
    expect choices_of(bo) == chosen
    expect ann.client.delete("/motions/{motion}/recusals/{bo.id}").status() == 204
    expect choices_of(bo) == chosen
    expect ann.client.put("/members/{bo.id}/role", `{"role":"board"}`).status() == 200
    expect choices_of(bo) == chosen
    expect is_refused(scenes.ask_for_token(ann.client, bo.id), 403, "already_enrolled")
    expect choices_of(bo) == chosen

    expect ann.client.delete("/members/{cy.id}").status() == 204
    expect choices_of(bo) == chosen
    expect ann.client.post("/motions/{motion}/close", "").status() == 200
    expect choices_of(bo) == chosen
  })
}

test "a recused secretary can't steer the motion" {
  with_server(() => {
    (sam, tess, ann, bo) = enroll_four()
    motion = new_motion(new_topic("Pay"))
    _ = ann.votes(motion, "yes")
    _ = bo.votes(motion, "no")
    for person in [sam, tess] { _ = recuse(admin(), motion, person.id) }

    expect is_refused(recuse(sam.client, motion, bo.id), 403, "recused")
    expect is_refused(sam.client.delete("/motions/{motion}/recusals/{tess.id}"), 403, "recused")
    expect is_refused(sam.client.post("/motions/{motion}/close", ""), 403, "recused")
    expect is_refused(extend(sam.client, motion, "2099-01-01T00:00:00Z"), 403, "recused")
    for person in [bo, tess] {
      expect is_refused(sam.client.delete("/members/{person.id}"), 403, "recused")
      expect is_refused(sam.client.post("/members/{person.id}/token", ""), 403, "recused")
      expect person.client.get("/me").status() == 200
    }

    _ = close(motion)
    expect sam.client.get("/motions/{motion}/result").body
      == `{"eligible":2,"counted":2,"yes":1,"no":1,"abstaining":0,"unused":0,"recused":2,`
        + `"quorum_needed":1,"has_quorum":true,"direct":2,"by_topic":0,"by_standing":0}`
  })
}

test "a recused secretary keeps their other powers" {
  with_server(() => {
    (sam, _, _, bo) = enroll_four()
    pay = new_topic("Pay")
    (motion, other) = (new_motion(pay), new_motion(pay))
    _ = recuse(admin(), motion, sam.id)
    expect recuse(sam.client, other, bo.id).status() == 204
    expect extend(sam.client, other, "2099-01-01T00:00:00Z").status() == 200
    expect sam.client.post("/motions/{other}/close", "").status() == 200

    added = sam.client.post("/members", `{"name":"cy"}`)
    expect added.status() == 201
    expect sam.client.post("/members/{added.int_at("id")}/token", "").status() == 201
    expect sam.client.delete("/members/{added.int_at("id")}").status() == 204

    // He may still act on himself.
    renewed = scenes.issue(sam.client, sam.id).client
    expect recuse(renewed, motion, sam.id).status() == 204
    expect renewed.delete("/members/{sam.id}").status() == 204
  })
}

test "what a secretary did before their recusal stands, and lifting it ends their limits" {
  with_server(() => {
    (sam, tess, _, bo) = enroll_four()
    motion = new_motion(new_topic("Pay"))
    recusals = "/motions/{motion}/recusals"
    for person in [bo, sam] { expect recuse(sam.client, motion, person.id).status() == 204 }
    expect bo.client.get(recusals).int_at("items.size") == 2
    expect is_refused(sam.client.delete("{recusals}/{bo.id}"), 403, "recused")
    expect tess.client.delete("{recusals}/{sam.id}").status() == 204
    expect sam.client.delete("{recusals}/{bo.id}").status() == 204
  })
}

test "a recused secretary's limits end at the motion's deadline" {
  with_server(() => {
    (sam, tess, _, bo) = enroll_four()
    motion = new_motion(new_topic("Pay"), open_for: 10s)
    _ = recuse(admin(), motion, sam.id)

    wait(10s)
    expect recuse(sam.client, motion, bo.id).status() == 409
    expect sam.client.delete("/motions/{motion}/recusals/{tess.id}").status() == 409
    expect sam.client.post("/motions/{motion}/close", "").status() == 409
    expect sam.client.delete("/members/{bo.id}").status() == 204
    expect result_of(motion).body
      == `{"eligible":3,"counted":0,"yes":0,"no":0,"abstaining":0,"unused":3,"recused":1,`
        + `"quorum_needed":2,"has_quorum":false,"direct":0,"by_topic":0,"by_standing":0}`
  })
}

test "of two secretaries who recuse each other at once, only one succeeds" {
  with_server(() => {
    pay = new_topic("Pay")
    (first, sam) = (new_motion(pay), enroll("sam", "secretary"))
    (second, tess) = (new_motion(pay), enroll("tess", "secretary"))

    // Neither is on the first one's roll, and only Sam is on the second's.
    (motion, gap) = (each(first, second, new_motion(pay)), each(0ms, 1ms, 3ms))
    (of_tess, of_sam) = tasks.all(
      () => recuse(sam.client, motion, tess.id).status(),
      () => {
        wait(gap)
        recuse(tess.client, motion, sam.id).status()
      },
    )

    expect [of_tess, of_sam].sorted() == [204, 403]
    expect admin().get("/motions/{motion}/recusals").int_at("items.size") == 1
  })
}

test "a secretary who joined late is recused like any other, and no result shows it" {
  with_server(() => {
    (ann, bo, sam, motion) = three_on_a_roll()
    for person in [ann, bo] { _ = person.votes(motion, "yes") }
    (tess, recusals) = (enroll("tess", "secretary"), "/motions/{motion}/recusals")
    expect recuse(admin(), motion, tess.id).status() == 204
    expect tess.client.put("{recusals}/{tess.id}", `{"reason":"No real reason"}`).status() == 204
    listed = `[{"member_id":5,"reason":"Works for the bidder"}]`
    expect ann.client.get(recusals).json_at("items") == listed

    expect is_refused(recuse(tess.client, motion, ann.id), 403, "recused")
    expect is_refused(tess.client.delete("/members/{bo.id}"), 403, "recused")
    expect is_refused(extend(tess.client, motion, "2099-02-01T00:00:00Z"), 403, "recused")
    expect is_refused(tess.client.post("/motions/{motion}/close", ""), 403, "recused")
    expect tess.client.delete("{recusals}/{tess.id}").status() == 403
    expect is_refused(tess.votes(motion, "no"), 403, "not_on_roll")

    expect sam.client.post("/motions/{motion}/close", "").status() == 200
    expect result_of(motion).body
      == `{"eligible":3,"counted":2,"yes":2,"no":0,"abstaining":0,"unused":1,"recused":0,`
        + `"quorum_needed":2,"has_quorum":true,"direct":2,"by_topic":0,"by_standing":0}`
    expect sam.client.get("/motions/{motion}/votes").json_at("items")
      == `[{"member_id":2,"fate":"yes","cast_by":2},{"member_id":3,"fate":"yes","cast_by":3},`
        + `{"member_id":4,"fate":"unused","cast_by":null}]`
    expect ann.client.get(recusals).json_at("items") == listed
    expect is_refused(sam.client.delete("{recusals}/{tess.id}"), 409, "closed")
  })
}

test "of those who joined late only a secretary can be recused, and that outlasts a demotion" {
  with_server(() => {
    (ann, _, sam, motion) = three_on_a_roll()
    (tess, cy, path) = (enroll("tess", "secretary"), enroll("cy"), "/motions/{motion}")
    for id in [cy.id, 1] { expect recuse(sam.client, motion, id).status() == 404 }
    expect recuse(ann.client, motion, tess.id).status() == 403
    expect recuse(tess.client, motion, tess.id).status() == 204
    for role in [`{"role":"member"}`, `{"role":"secretary"}`] {
      expect admin().put("/members/{tess.id}/role", role).status() == 200
    }

    expect is_refused(tess.client.post("{path}/close", ""), 403, "recused")
    own = tess.client.post("/motions", scenes.motion_json(1)).int_at("id")
    expect tess.client.post("/motions/{own}/close", "").status() == 200

    expect sam.client.delete("{path}/recusals/{tess.id}").status() == 204
    expect ann.client.get("{path}/recusals").int_at("items.size") == 0
    expect tess.client.post("{path}/close", "").status() == 200
  })
}

test "a recusal off the roll is out of a recused secretary's reach, and can be lifted after a demotion" {
  with_server(() => {
    (ann, _, sam, motion) = three_on_a_roll()
    (tess, cy, recusals) = (enroll("tess", "secretary"), enroll("cy"), "/motions/{motion}/recusals")
    for person in [sam, tess] { expect recuse(admin(), motion, person.id).status() == 204 }
    expect is_refused(sam.client.delete("/members/{tess.id}"), 403, "recused")
    expect sam.client.delete("/members/{cy.id}").status() == 204

    expect admin().put("/members/{tess.id}/role", `{"role":"member"}`).status() == 200
    expect recuse(admin(), motion, tess.id).status() == 404
    expect ann.client.get(recusals).json_at("items")
      == `[{"member_id":4,"reason":"Works for the bidder"},`
        + `{"member_id":5,"reason":"Works for the bidder"}]`
    for status in [204, 404] {
      expect admin().delete("{recusals}/{tess.id}").status() == status
    }

    expect admin().delete("{recusals}/{ann.id}").status() == 204
  })
}

test "a recusal off the roll is listed among the others, and can't change once the motion closes" {
  with_server(() => {
    (ann, bo, sam, motion) = three_on_a_roll()
    (tess, uma) = (enroll("tess", "secretary"), enroll("uma", "secretary"))
    for person in [tess, sam, bo] { _ = recuse(admin(), motion, person.id) }
    recusals = "/motions/{motion}/recusals"
    first = ann.client.get("{recusals}?limit=2")
    expect ann.client.get("{recusals}?after={first.text_at("next")}").json_at("items")
      == `[{"member_id":5,"reason":"Works for the bidder"}]`

    scenes.hold_back_the_count()
    if each(true, false) {
      _ = admin().post("/motions/{motion}/close", "")
    } else {
      scenarios.move_clock(1h)
    }

    expect recuse(admin(), motion, uma.id).status() == 409
    expect breaks(
      "recusal_added_before_closing",
      "insert into off_roll_recusal values ({motion}, {uma.id}, 'Too late')",
    )
    expect breaks("recusal_never_changes", "update off_roll_recusal set reason = 'Another'")
    expect breaks("recusal_removed_before_closing", "delete from off_roll_recusal")

    expect tess.client.delete("/members/{bo.id}").status() == 204
    expect sam.client.delete("/members/{tess.id}").status() == 204
    expect ann.client.get(recusals).int_at("items.size") == 3
  })
}

test "a recusal off the roll that races the closing is listed exactly if it was accepted" {
  set_time_limit(5m)
  with_server(() => {
    motion = new_motion(new_topic("Pay"), open_for: 2s)
    (tess, uma) = (enroll("tess", "secretary"), enroll("uma", "secretary"))
    _ = recuse(admin(), motion, uma.id)
    (is_closed_early, lead) = (each(true, false), each(0ms, 10ms, 30ms, 60ms, 200ms))
    statuses = race_the_closing(motion, is_closed_early, lead, requests: 2, i => match i {
      0 => recuse(admin(), motion, tess.id)
      else => admin().delete("/motions/{motion}/recusals/{uma.id}")
    })

    (added, lifted) = (statuses[0], statuses[1])
    expect added is 204 | 409 and lifted is 204 | 409
    listed = admin().get("/motions/{motion}/recusals")
    expect listed.contains("\"member_id\":{tess.id}") == (added == 204)
    expect listed.contains("\"member_id\":{uma.id}") == (lifted == 409)
  })
}
