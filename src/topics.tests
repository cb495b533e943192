import keys
import server/scenarios
import ./scenes { admin, enroll, new_topic, with_server }

with scenarios
with Keys, keys.KeyChecks = scenes.test_keys()

test "the board adds topics, each with its own name" {
  with_server(() => {
    (ann, bo) = (enroll("ann"), enroll("bo", "board"))
    expect ann.client.post("/topics", `{"name":"Budget"}`).status() == 403
    expect bo.client.post("/topics", `{"name":"Budget"}`).status() == 201
    expect admin().post("/topics", `{"name":"Budget"}`).status() == 409
    expect ann.client.get("/topics").json_at("items") == `[{"id":1,"name":"Budget"}]`
  })
}

test "each member has their own ranking for each topic" {
  with_server(() => {
    (ann, bo, cy) = (enroll("ann"), enroll("bo"), enroll("cy"))
    (budget, licenses) = (new_topic("Budget"), new_topic("Licenses"))
    expect ann.names(budget, [bo.id]).status() == 200
    expect ann.names(budget, [cy.id, bo.id]).status() == 200
    expect ann.names(licenses, [bo.id]).status() == 200
    expect ann.names(licenses, []).status() == 200
    expect bo.names(budget, [ann.id]).status() == 200

    expect ann.client.get("/topics/{budget}/proxies").json_at("proxies") == "[{cy.id},{bo.id}]"
    expect ann.client.get("/topics/{licenses}/proxies").json_at("proxies") == "[]"
    expect cy.client.get("/topics/{budget}/proxies").json_at("proxies") == "[]"
  })
}

test "a proxy is another member, named once, and a bad list changes nothing" {
  with_server(() => {
    (ann, bo, budget) = (enroll("ann"), enroll("bo"), new_topic("Budget"))
    expect ann.names(budget, [bo.id]).status() == 200
    for bad in [ann.id, bo.id, 1, 99, -1] { expect ann.names(budget, [bo.id, bad]).status() == 400 }

    expect ann.names(99, [bo.id]).status() == 404
    expect admin().put("/topics/{budget}/proxies", `{"proxies":[]}`).status() == 403
    expect ann.client.get("/topics/{budget}/proxies").json_at("proxies") == "[{bo.id}]"
  })
}

test "a member may name ten proxies" {
  with_server(() => {
    (ann, budget) = (enroll("ann"), new_topic("Budget"))
    others = List.filled_by(11, i => enroll("other{i}").id)
    expect ann.names(budget, others).status() == 400
    expect ann.names(budget, others[..10]).status() == 200
  })
}
