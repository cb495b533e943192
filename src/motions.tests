import keys
import server/scenarios { wait }
import server/test_db
import ./scenes { admin, enroll, motion_json, new_motion, new_topic, with_server }

with scenarios
with Keys, keys.KeyChecks = scenes.test_keys()

test "the board puts a motion, and members see it open until its deadline" {
  with_server(() => {
    (ann, bo, budget) = (enroll("ann"), enroll("bo", "board"), new_topic("Budget"))
    expect ann.client.post("/motions", motion_json(budget)).status() == 403
    id = bo.client.post("/motions", motion_json(budget, open_for: 10s)).int_at("id")
    expect ann.client.get("/motions").int_at("items.0.put_by") == bo.id
    expect ann.client.get("/motions/{id}").text_at("stage") == "open"
    wait(10s)
    expect ann.client.get("/motions/{id}").text_at("stage") == "closed"
  })
}

test "a motion needs a topic, a percentage and a deadline that's still to come" {
  with_server(() => {
    budget = new_topic("Budget")
    for bad in [motion_json(99), motion_json(budget, 101), motion_json(budget, open_for: 0s)] {
      expect admin().post("/motions", bad).status() == 400
    }

    expect admin().get("/motions").int_at("items.size") == 0
  })
}

// Each seat as member:proxies.
fn roll_of(motion: Int) -> Text? {
  test_db.rows("""
    select string_agg(member_id || ':' || array_to_string(proxies, ','), ' ' order by member_id)
    from seat where motion_id = {motion}
    """)[0][0]
}

test "a roll has the members of its day, and follows their proxies for its topic until it closes" {
  with_server(() => {
    (ann, bo, cy) = (enroll("ann"), enroll("bo"), enroll("cy"))
    (budget, licenses) = (new_topic("Budget"), new_topic("Licenses"))
    _ = ann.names(budget, [cy.id, bo.id])
    _ = cy.names(licenses, [ann.id])
    motion = new_motion(budget, open_for: 10s)

    _ = enroll("dee").names(budget, [ann.id])
    _ = bo.names(budget, [ann.id])
    _ = bo.names(licenses, [cy.id])
    expect roll_of(motion) == "2:4,3 3:2 4:"

    wait(10s)
    expect ann.names(budget, []).status() == 200
    expect roll_of(motion) == "2:4,3 3:2 4:"
  })
}
