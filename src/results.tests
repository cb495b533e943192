import keys
import server/scenarios { kill, start, wait }
import ./scenes {
  admin, breaks, close, enroll, new_motion, new_topic, recuse, result_of, with_server,
}

with scenarios
with Keys, keys.KeyChecks = scenes.test_keys()

test "a secretary gets the totals, the quorum and where each vote went" {
  with_server(() => {
    (ann, bo, cy) = (enroll("ann"), enroll("bo"), enroll("cy"))
    (dee, eve, flo) = (enroll("dee"), enroll("eve"), enroll("flo"))
    budget = new_topic("Budget")
    motion = new_motion(budget, 80)
    _ = ann.names(budget, [bo.id])
    _ = bo.names(budget, [ann.id, cy.id, dee.id])
    _ = dee.names(budget, [eve.id])
    _ = flo.names(budget, [cy.id])
    _ = cy.votes(motion, "no")
    _ = dee.votes(motion, "yes")
    _ = eve.votes(motion, "abstain")
    _ = recuse(admin(), motion, cy.id)

    expect close(motion).body
      == `{"eligible":5,"counted":3,"yes":3,"no":0,"abstaining":1,`
        + `"unused":1,"recused":1,"quorum_needed":4,"has_quorum":true}`
    expect admin().get("/motions/{motion}/votes").json_at("items")
      == `[{"member_id":2,"fate":"yes","cast_by":5},{"member_id":3,"fate":"yes","cast_by":5},`
        + `{"member_id":4,"fate":"recused","cast_by":null},{"member_id":5,"fate":"yes","cast_by":5},`
        + `{"member_id":6,"fate":"abstain","cast_by":6},{"member_id":7,"fate":"unused","cast_by":null}]`
  })
}

test "there's no running tally, and the result is for secretaries alone" {
  with_server(() => {
    bo = enroll("bo", "board")
    motion = new_motion(new_topic("Budget"))
    paths = ["/motions/{motion}/result", "/motions/{motion}/votes"]
    for path in paths { expect admin().get(path).status() == 409 }
    _ = close(motion)
    for path in paths { expect bo.client.get(path).status() == 403 }
  })
}

test "a motion with nobody on its roll has no quorum" {
  with_server(() => {
    expect close(new_motion(new_topic("Budget"), 0)).json_at("has_quorum") == "false"
  })
}

test "a motion whose deadline passes while the server is off is counted as it stood" {
  with_server(() => {
    (ann, bo, budget) = (enroll("ann"), enroll("bo"), new_topic("Budget"))
    motion = new_motion(budget)
    _ = ann.votes(motion, "yes")
    kill()
    wait(2h)
    start([])
    expect bo.names(budget, [ann.id]).status() == 200
    result = result_of(motion)
    expect result.int_at("yes") == 1 and result.int_at("unused") == 1
  })
}

test "the database refuses any change to a result, and one that doesn't add up" {
  with_server(() => {
    (_, budget) = (enroll("ann"), new_topic("Budget"))
    _ = close(new_motion(budget))
    _ = new_motion(budget)
    expect breaks("result_never_changes", "update result set has_quorum = true")
    expect breaks("vote_never_changes", "update vote set fate = 'recused'")
    expect breaks("vote_is_kept", "delete from vote")
    expect breaks("adds_up", "insert into result values (2, 1, 0, 0, 0, 0, 0, 0, 1, false)")
  })
}
