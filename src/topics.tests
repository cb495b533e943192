import keys
import server/scenarios
import ./scenes { admin, enroll, is_forbidden, new_topic, with_server }

with scenarios
with Keys, keys.KeyChecks = scenes.test_keys()

test "the board adds topics, each with its own name" {
  with_server(() => {
    (ann, bo) = (enroll("ann"), enroll("bo", "board"))
    expect ann.client.post("/topics", `{"name":"Budget"}`).status() == 403
    expect bo.client.post("/topics", `{"name":"Budget"}`).status() == 201
    expect admin().post("/topics", `{"name":"Budget"}`).status() == 409
    expect ann.client.get("/topics").json_at("items") == `[{"id":1,"name":"Budget"}]`
  })
}

test "each member has their own ranking for each topic" {
  with_server(() => {
    (ann, bo, cy) = (enroll("ann"), enroll("bo"), enroll("cy"))
    (budget, licenses) = (new_topic("Budget"), new_topic("Licenses"))
    expect ann.names(budget, [bo.id]).status() == 200
    expect ann.names(budget, [cy.id, bo.id]).status() == 200
    expect ann.names(licenses, [bo.id]).status() == 200
    expect ann.names(licenses, []).status() == 200
    expect bo.names(budget, [ann.id]).status() == 200

    expect ann.client.get("/topics/{budget}/proxies").json_at("proxies") == "[{cy.id},{bo.id}]"
    expect ann.client.get("/topics/{licenses}/proxies").json_at("proxies") == "[]"
    expect cy.client.get("/topics/{budget}/proxies").json_at("proxies") == "[]"
  })
}

test "a proxy is another member, named once, and a bad list changes nothing" {
  with_server(() => {
    (ann, bo, budget) = (enroll("ann"), enroll("bo"), new_topic("Budget"))
    expect ann.names(budget, [bo.id]).status() == 200
    for bad in [ann.id, bo.id, 1, 99, -1] { expect ann.names(budget, [bo.id, bad]).status() == 400 }

    expect ann.names(99, [bo.id]).status() == 404
    expect admin().put("/topics/{budget}/proxies", `{"proxies":[]}`).status() == 403
    expect ann.client.get("/topics/{budget}/proxies").json_at("proxies") == "[{bo.id}]"
  })
}

test "a member may name ten proxies" {
  with_server(() => {
    (ann, budget) = (enroll("ann"), new_topic("Budget"))
    others = List.filled_by(11, i => enroll("other{i}").id)
    expect ann.names(budget, others).status() == 400
    expect ann.names(budget, others[..10]).status() == 200
  })
}

test "each member has one standing list, which starts empty, and is replaced or withdrawn whole" {
  with_server(() => {
    (ann, bo, cy) = (enroll("ann"), enroll("bo"), enroll("cy"))
    expect ann.client.get("/me/proxies").body == `{"proxies":[]}`
    expect ann.names_standing([bo.id]).body == `{"proxies":[3]}`
    expect bo.names_standing([ann.id]).status() == 200
    expect ann.names_standing([cy.id, bo.id]).status() == 200
    expect ann.client.get("/me/proxies").body == `{"proxies":[4,3]}`

    expect ann.names_standing([]).status() == 200
    expect ann.client.get("/me/proxies").body == `{"proxies":[]}`
    expect bo.client.get("/me/proxies").body == `{"proxies":[2]}`
  })
}

test "a standing list has the limits and refusals of a topic's, and a bad one changes nothing" {
  with_server(() => {
    (ann, di) = (enroll("ann"), enroll("di"))
    others = List.filled_by(11, i => enroll("other{i}").id)
    expect ann.names_standing(others[..10]).status() == 200
    (invited, leaver) = (scenes.issue(admin(), di.id), enroll("leaver"))
    _ = admin().delete("/members/{leaver.id}")
    before = scenes.stored_rows()

    bad_lists: List<List<Int>> = [[ann.id], [di.id, di.id], [1], [leaver.id], [di.id, 99], [-1]]
    for bad in bad_lists {
      refusal = ann.names_standing(bad)
      expect refusal.status() == 400 and refusal.text_at("code") == "bad_proxy"
    }

    expect ann.names_standing(others).status() == 400
    expect ann.client.put("/me/proxies", `{}`).status() == 400
    expect admin().put("/me/proxies", `{"proxies":[2]}`).status() == 403
    expect is_forbidden(invited.client.get("/me/proxies"), "invitation_only")
    expect is_forbidden(invited.names_standing([ann.id]), "invitation_only")
    expect scenes.stored_rows() == before
  })
}
