import keys
import server/scenarios { wait }
import server/test_db
import ./scenes { admin, enroll, new_motion, new_topic, recuse, with_server }

with scenarios
with Keys, keys.KeyChecks = scenes.test_keys()

test "a member recuses only themselves, and then can't vote on that motion" {
  with_server(() => {
    (ann, bo, budget) = (enroll("ann"), enroll("bo", "board"), new_topic("Budget"))
    (motion, other) = (new_motion(budget), new_motion(budget))
    expect recuse(bo.client, motion, ann.id).status() == 403
    expect recuse(ann.client, motion, ann.id).status() == 204
    expect ann.votes(motion, "yes").status() == 403 and ann.votes(other, "yes").status() == 200

    _ = ann.client.put("/motions/{motion}/recusals/{ann.id}", `{"reason":"No real reason"}`)
    expect bo.client.get("/motions/{motion}/recusals").json_at("items")
      == `[{"member_id":2,"reason":"Works for the bidder"}]`
    expect bo.client.get("/motions/{other}/recusals").int_at("items.size") == 0
  })
}

test "only another secretary lifts a recusal, and the member's ballot is still there" {
  with_server(() => {
    (ann, bo) = (enroll("ann", "secretary"), enroll("bo"))
    motion = new_motion(new_topic("Budget"))
    _ = ann.votes(motion, "yes")
    expect recuse(admin(), motion, ann.id).status() == 204

    path = "/motions/{motion}/recusals/{ann.id}"
    expect ann.client.delete(path).status() == 403 and bo.client.delete(path).status() == 403
    expect admin().delete(path).status() == 204
    expect ann.client.get("/motions/{motion}/ballot").text_at("choice") == "yes"
    expect ann.votes(motion, "no").status() == 200
  })
}

test "recusals are for those on the roll, and can't change after the deadline" {
  with_server(() => {
    (ann, bo) = (enroll("ann"), enroll("bo"))
    motion = new_motion(new_topic("Budget"), open_for: 10s)
    expect recuse(admin(), motion, enroll("late").id).status() == 404
    expect recuse(admin(), motion, ann.id).status() == 204

    wait(10s)
    expect recuse(admin(), motion, bo.id).status() == 409
    expect admin().delete("/motions/{motion}/recusals/{ann.id}").status() == 409
  })
}

test "nothing that a secretary does to a member, or for themselves, alters the member's choices" {
  with_server(() => {
    (ann, bo, cy) = (enroll("ann", "secretary"), enroll("bo"), enroll("cy"))
    budget = new_topic("Budget")
    motion = new_motion(budget)
    _ = bo.names(budget, [cy.id, ann.id])
    _ = bo.votes(motion, "no")

    for step in 0..9 {
      reply = match step {
        0 => ann.votes(motion, "yes")
        1 => ann.client.delete("/motions/{motion}/ballot")
        2 => ann.names(budget, [bo.id])
        3 => recuse(ann.client, motion, bo.id)
        4 => ann.client.delete("/motions/{motion}/recusals/{bo.id}")
        5 => ann.client.put("/members/{bo.id}/role", `{"role":"board"}`)
        6 => ann.client.post("/members/{bo.id}/token", "")
        7 => ann.client.delete("/members/{cy.id}")
        else => ann.client.post("/motions/{motion}/close", "")
      }

      expect reply.status() is 200 | 201 | 204
      seat = test_db.rows("select ballot, proxies from seat where member_id = {bo.id}")[0]
      expect seat[0] == "no" and seat[1] == "\{{cy.id},{ann.id}}"
    }
  })
}
