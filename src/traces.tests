import keys
import server/scenarios { wait }
import ./scenes { admin, close, enroll, is_refused, new_motion, new_topic, recuse, with_server }

with scenarios
with Keys, keys.KeyChecks = scenes.test_keys()

test "a trace gives the chain, and the reason for each proxy who was passed over" {
  with_server(() => {
    (ann, bo, cy, dee, eve) =
      (enroll("ann"), enroll("bo"), enroll("cy"), enroll("dee"), enroll("eve"))
    budget = new_topic("Budget")
    motion = new_motion(budget)
    late = enroll("late")
    _ = ann.names(budget, [late.id, bo.id, eve.id])
    _ = bo.names(budget, [ann.id, cy.id, dee.id, eve.id])
    _ = cy.names(budget, [eve.id])
    _ = dee.names(budget, [cy.id])
    _ = eve.names(budget, [ann.id])
    _ = eve.votes(motion, "no")
    _ = recuse(admin(), motion, cy.id)
    _ = close(motion)

    path = "/motions/{motion}/trace"
    traced = ann.client.get(path)
    expect traced.text_at("fate") == "no" and traced.int_at("cast_by") == eve.id
    expect traced.json_at("chain")
      == `[{"member_id":2,"via":null,"passed_over":[`
        + `{"member_id":7,"reason":"not_on_roll","via":"topic"}]},`
        + `{"member_id":3,"via":"topic","passed_over":[`
        + `{"member_id":2,"reason":"loops_back","via":"topic"},`
        + `{"member_id":4,"reason":"recused","via":"topic"},`
        + `{"member_id":5,"reason":"dead_end","via":"topic"}]},`
        + `{"member_id":6,"via":"topic","passed_over":[]}]`

    expect cy.client.get(path).body
      == `{"is_final":true,"fate":"recused","cast_by":null,`
        + `"chain":[{"member_id":4,"via":null,"passed_over":[]}]}`
    expect dee.client.get(path).text_at("fate") == "unused"
    expect dee.client.get(path).text_at("chain.0.passed_over.0.reason") == "recused"
    expect late.client.get(path).status() == 403
    expect admin().get("/motions/{motion}/votes/{ann.id}").body == traced.body
  })
}

test "until the count, a member sees who holds their vote, but only their own ballot" {
  with_server(() => {
    (ann, bo, budget) = (enroll("ann"), enroll("bo"), new_topic("Budget"))
    motion = new_motion(budget)
    (path, anns) = ("/motions/{motion}/trace", "/motions/{motion}/votes/{ann.id}")
    _ = ann.names(budget, [bo.id])
    _ = bo.votes(motion, "yes")
    sealed = ann.client.get(path)
    expect sealed.text_at("fate") == "sealed" and sealed.int_at("cast_by") == bo.id
    expect bo.client.get(path).text_at("fate") == "yes"
    expect admin().get(anns).status() == 409

    _ = bo.votes(motion, "no")
    expect ann.client.get(path).body == sealed.body

    _ = close(motion)
    expect ann.client.get(path).text_at("fate") == "no"
    expect bo.client.get(anns).status() == 403
  })
}

test "ballots stay sealed between the closing and the count" {
  with_server(() => {
    (ann, bo, budget) = (enroll("ann"), enroll("bo"), new_topic("Budget"))
    motion = new_motion(budget)
    _ = ann.names(budget, [bo.id])
    _ = bo.votes(motion, "yes")

    // This keeps the count from being saved.
    scenes.write(["alter table result add constraint held_up check (false)"])
    _ = admin().post("/motions/{motion}/close", "")
    wait(5s)
    expect ann.client.get("/motions/{motion}").text_at("stage") == "closed"
    expect ann.client.get("/motions/{motion}/trace").text_at("fate") == "sealed"
    for path in ["result", "votes", "votes/{bo.id}"] {
      expect is_refused(admin().get("/motions/{motion}/{path}"), 409, "counting")
    }

    scenes.write(["alter table result drop constraint held_up"])
    expect scenes.result_of(motion).int_at("yes") == 2
  })
}
