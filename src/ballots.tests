import keys
import server/scenarios { wait }
import server/two_worlds
import ./scenes { admin, close, enroll, extend, new_motion, new_topic, recuse, with_server }

with scenarios
with Keys, keys.KeyChecks = scenes.test_keys()

test "a member casts, changes and withdraws their own ballot" {
  with_server(() => {
    (ann, bo, budget) = (enroll("ann"), enroll("bo"), new_topic("Budget"))
    (motion, other) = (new_motion(budget), new_motion(budget))
    path = "/motions/{motion}/ballot"
    expect ann.votes(motion, "yes").status() == 200 and ann.votes(motion, "no").status() == 200
    expect ann.votes(motion, "maybe").status() == 400 and ann.votes(99, "no").status() == 404
    expect ann.client.get("/motions/{other}/ballot").status() == 404
    expect bo.client.get(path).status() == 404 and bo.client.delete(path).status() == 204
    expect ann.client.get(path).text_at("choice") == "no"
    expect ann.client.delete(path).status() == 204 and ann.client.get(path).status() == 404
  })
}

test "only those on the roll vote, and only before the deadline" {
  with_server(() => {
    ann = enroll("ann")
    motion = new_motion(new_topic("Budget"), open_for: 10s)
    path = "/motions/{motion}/ballot"
    expect enroll("late").votes(motion, "yes").status() == 403
    expect admin().put(path, `{"choice":"yes"}`).status() == 403
    expect ann.votes(motion, "yes").status() == 200

    wait(10s)
    expect ann.votes(motion, "no").status() == 409 and ann.client.delete(path).status() == 409
    expect ann.client.get(path).text_at("choice") == "yes"
  })
}

// This finds each route by itself, including any that's added later.
test "before the count, no reply to anyone else depends on which way a member voted" {
  set_time_limit(10m)
  (one, other) = each(("yes", "no"), ("no", "abstain"))
  two_worlds.run(
    with_server,
    worlds => {
      (ann, bo) = (enroll("ann"), enroll("bo"))
      (cy, dee, budget) = (enroll("cy", "board"), enroll("dee", "secretary"), new_topic("Budget"))
      (past, motion) = (new_motion(budget), new_motion(budget))

      // Ann's ballot takes Bo's vote, and Cy's by way of Bo. Dee casts her own.
      _ = bo.names(budget, [cy.id, ann.id])
      _ = cy.names(budget, [bo.id, dee.id])
      _ = dee.names(budget, [ann.id])
      _ = dee.votes(motion, "no")
      _ = close(past)

      _ = worlds.secretly_either(
        owner: ann.client,
        outsiders: [bo.client, cy.client, dee.client],
        () => ann.votes(motion, one),
        () => ann.votes(motion, other),
      )

      for person in [bo, cy, dee] { _ = extend(person.client, motion, "{Clock.now() + 2h}") }

      // Dee also looks while Ann's ballot is set aside, and once it has her own vote.
      _ = recuse(dee.client, motion, ann.id)
      for path in ["recusals", "trace", "votes/{ann.id}"] {
        _ = dee.client.get("/motions/{motion}/{path}")
      }

      _ = dee.client.delete("/motions/{motion}/recusals/{ann.id}")
      _ = dee.client.delete("/motions/{motion}/ballot")
      expect dee.client.get("/motions/{motion}/trace").int_at("cast_by") == ann.id
    },
    except: ["POST /motions/:id/close"],  // This leads to the count.
  )
}
