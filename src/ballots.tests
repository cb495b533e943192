import keys
import server/scenarios { wait }
import ./scenes { admin, enroll, new_motion, new_topic, with_server }

with scenarios
with Keys, keys.KeyChecks = scenes.test_keys()

test "a member casts, changes and withdraws their own ballot" {
  with_server(() => {
    (ann, bo, budget) = (enroll("ann"), enroll("bo"), new_topic("Budget"))
    (motion, other) = (new_motion(budget), new_motion(budget))
    path = "/motions/{motion}/ballot"
    expect ann.votes(motion, "yes").status() == 200 and ann.votes(motion, "no").status() == 200
    expect ann.votes(motion, "maybe").status() == 400 and ann.votes(99, "no").status() == 404
    expect ann.client.get("/motions/{other}/ballot").status() == 404
    expect bo.client.get(path).status() == 404 and bo.client.delete(path).status() == 204
    expect ann.client.get(path).text_at("choice") == "no"
    expect ann.client.delete(path).status() == 204 and ann.client.get(path).status() == 404
  })
}

test "only those on the roll vote, and only before the deadline" {
  with_server(() => {
    ann = enroll("ann")
    motion = new_motion(new_topic("Budget"), open_for: 10s)
    path = "/motions/{motion}/ballot"
    expect enroll("late").votes(motion, "yes").status() == 403
    expect admin().put(path, `{"choice":"yes"}`).status() == 403
    expect ann.votes(motion, "yes").status() == 200

    wait(10s)
    expect ann.votes(motion, "no").status() == 409 and ann.client.delete(path).status() == 409
    expect ann.client.get(path).text_at("choice") == "yes"
  })
}
