// Tests of the whole server: callers who act at once, faults, and who may use which route.
import json
import keys
import sql
import tasks
import server/access_test { Customer }
import server/request_search
import server/scenarios { wait }
import server/test_db
import ./scenes {
  admin, enroll, extend, motion_json, new_motion, new_topic, race_the_closing, recuse, result_of,
  with_server,
}

with scenarios
with Keys, keys.KeyChecks = scenes.test_keys()

test "a ballot that races the closing is counted exactly if it was accepted" {
  set_time_limit(5m)
  with_server(() => {
    people = List.filled_by(4, i => enroll("member{i}"))
    motion = new_motion(new_topic("Budget"), open_for: 2s)
    (is_closed_early, gap) = (each(true, false), each(0ms, 2ms, 10ms))
    lead = if is_closed_early { gap * 4 } else { 20ms }
    statuses = race_the_closing(motion, is_closed_early, lead, requests: 4, i => {
      wait(gap * i)
      people[i].votes(motion, "yes")
    })

    expect statuses.all(status => status is 200 | 409)
    expect result_of(motion).int_at("yes") == statuses.count(status => status == 200)
  })
}

test "other changes that race the closing never fail, and leave the roll as it was counted" {
  set_time_limit(5m)
  with_server(() => {
    (ann, bo, cy, dee) = (enroll("ann"), enroll("bo"), enroll("cy"), enroll("dee"))
    (eve, flo, budget) = (enroll("eve"), enroll("flo"), new_topic("Budget"))
    motion = new_motion(budget, open_for: 2s)
    for person in [ann, flo] { _ = person.votes(motion, "yes") }
    _ = recuse(admin(), motion, cy.id)
    (is_closed_early, lead) = (each(true, false), each(0ms, 3ms, 6ms, 12ms, 50ms))
    statuses = race_the_closing(motion, is_closed_early, lead, requests: 5, i => match i {
      0 => ann.client.delete("/motions/{motion}/ballot")
      1 => recuse(bo.client, motion, bo.id)
      2 => admin().delete("/motions/{motion}/recusals/{cy.id}")
      3 => dee.names(budget, [flo.id])
      else => admin().delete("/members/{eve.id}")
    })

    expect statuses[..3].all(status => status is 204 | 409) and statuses[3..] == [200, 204]
    result = result_of(motion)
    fate_of_ann = if statuses[0] == 204 { "unused" } else { "yes" }
    expect ann.client.get("/motions/{motion}/trace").text_at("fate") == fate_of_ann
    expect result.int_at("recused")
      == [statuses[1] == 204, statuses[2] == 409].count(stands => stands)

    // Dee and Eve aren't told whether they were in time, but the result has to match their seats.
    seats = test_db.rows("select count(*), sum(cardinality(proxies)) + count(ballot) from seat")[0]
    expect seats[0] == "{result.int_at("eligible") + result.int_at("recused")}"
    expect seats[1] == "{result.int_at("yes")}"
  })
}

test "proxies who are named as a motion is put are on its roll" {
  with_server(() => {
    (ann, bo, budget) = (enroll("ann"), enroll("bo"), new_topic("Budget"))
    head_start = each(0ms, 2ms, 5ms, 10ms)
    (named, motion) = tasks.all(
      () => ann.names(budget, [bo.id]).status(),
      () => {
        wait(head_start)
        new_motion(budget)
      },
    )

    _ = bo.votes(motion, "yes")
    expect named == 200 and scenes.close(motion).int_at("yes") == 2
  })
}

test "a member's changes that race each other and a new motion all reach every open roll" {
  set_time_limit(5m)
  with_server(() => {
    (ann, bo, cy, budget) = (enroll("ann"), enroll("bo"), enroll("cy"), new_topic("Budget"))
    (is_on, head_start) = (each(true, false), each(0ms, 2ms, 5ms, 10ms))
    _ = ann.names(budget, [], use_standing: not is_on)
    earlier = new_motion(budget)
    replies = tasks.map_index(4, i => match i {
      0 => ann.names_standing([cy.id])
      1 => ann.names(budget, [bo.id], use_standing: is_on)
      2 => ann.names(budget, [bo.id])
      else => {
        wait(head_start)
        admin().post("/motions", motion_json(budget))
      }
    })

    expect replies.map(reply => reply.status()) == [200, 200, 200, 201]
    for motion in [earlier, replies[3].int_at("id")] {
      _ = cy.votes(motion, "yes")
      traced = ann.client.get("/motions/{motion}/trace")
      expect traced.int_at("chain.0.passed_over.0.member_id") == bo.id
      expect traced.text_at("fate") == if is_on { "sealed" } else { "unused" }
    }
  })
}

test "standing lists that race one motion's closing reach the others, and its figures fit its traces" {
  set_time_limit(5m)
  with_server(() => {
    (people, flo) = (List.filled_by(3, i => enroll("member{i}")), enroll("flo"))
    other = new_motion(new_topic("Bylaws"))
    motion = new_motion(new_topic("Budget"), open_for: 2s)
    for id in [motion, other] { _ = flo.votes(id, "yes") }
    (is_closed_early, lead) = (each(true, false), each(0ms, 3ms, 6ms, 12ms, 50ms))
    statuses = race_the_closing(motion, is_closed_early, lead, requests: 3, i => {
      wait(3ms * i)
      people[i].names_standing([flo.id])
    })

    expect statuses == [200, 200, 200]
    result = result_of(motion)
    fates = people.map(person => person.client.get("/motions/{motion}/trace").text_at("fate"))
    expect result.int_at("by_standing") == fates.count(fate => fate == "yes")
    expect scenes.close(other).int_at("by_standing") == 3
  })
}

test "whatever fails as a motion closes, it's counted once and rightly" {
  set_time_limit(5m)
  with_server(() => {
    (ann, bo, budget) = (enroll("ann"), enroll("bo"), new_topic("Budget"))
    motion = new_motion(budget)
    _ = ann.names(budget, [bo.id])
    _ = bo.votes(motion, "yes")
    simulate(() => {
      _ = admin().post("/motions/{motion}/close", "")
      wait(1s)
    })

    expect admin().post("/motions/{motion}/close", "").status() is 200 | 409
    expect result_of(motion).int_at("yes") == 2
    expect admin().get("/motions/{motion}/votes").int_at("items.size") == 2
  })
}

test "a retry doesn't put a motion twice, even if a reply is lost" {
  with_server(() => {
    (board, body) = (admin().with_header("idempotency-key", "k"), motion_json(new_topic("Budget")))
    _ = simulate(only: [:lost_reply], () => board.post("/motions", body))
    expect board.post("/motions", body).status() == 201
    expect board.get("/motions").int_at("items.size") == 1
  })
}

test "a name or a title has up to 200 characters, and a recusal's reason from 1 to 1,000" {
  with_server(() => {
    (ann, _, sam, motion) = scenes.three_on_a_roll()
    for (size, status) in [(200, 201), (201, 400)] {
      name = "é".repeat(size)
      for path in ["/members", "/topics"] {
        expect sam.client.post(path, json.object().put("name", name).finish()).status() == status
      }

      titled = motion_json(1).replace("Adopt the budget", name)
      expect sam.client.post("/motions", titled).status() == status
    }

    for (size, status) in [(1_000, 204), (1_001, 400), (0, 400)] {
      body = json.object().put("reason", "é".repeat(size)).finish()
      expect sam.client.put("/motions/{motion}/recusals/{ann.id}", body).status() == status
    }
  })
}

// Finds those of `members` who have lost their seat, their yes or their lists on this motion. A
// secretary may end a membership, so it allows for that.
fn tampered_with(members: [Int], motion: Int, proxy: Int) -> Sql {
  """
    select id from account where id = any({members}) and is_member and not exists (
      select 1 from seat where member_id = account.id and motion_id = {motion}
        and ballot = 'yes' and proxies = array[{proxy}::bigint]
        and standing = proxies and not use_standing)
    """
}

// This should only find the admin. The set-up's own secretaries are named for their role, and have
// exchanged their invitations.
const new_or_invited_secretaries: Sql = """
  select id from account
  where role = 'secretary' and (has_invitation or name not like '% secretary')
  """

// When a motion closes, the seat and the token of each other member on its roll, and the recusals
// of those who are off it.
fn out_of_reach(recused: Int, motion: Int) -> Sql {
  """
    select motion::text, seat::text, token_hash::text
    from seat join motion on motion.id = motion_id join account on account.id = member_id
    where motion_id = {motion} and member_id <> {recused}
    union all select member_id::text, reason, null from off_roll_recusal
    where motion_id = {motion} and member_id <> {recused}
    """
}

fn set_up_foundation(name: Str) -> Customer {
  secretary = enroll("{name} secretary", "secretary")
  recused = enroll("{name} recused secretary", "secretary")
  (board, member) = (enroll("{name} board", "board"), enroll("{name} member"))
  (other, topic) = (enroll("{name} other"), new_topic(name))
  newcomer = scenes.new_member("{name} newcomer")
  (past, current) = (new_motion(topic), new_motion(topic))
  late = enroll("{name} late secretary", "secretary")
  _ = board.client.post("/topics", json.object().put("name", "{name} board").finish())
  _ = board.client.post("/motions", motion_json(topic))
  _ = secretary.names(topic, [board.id])
  _ = secretary.names_standing([board.id])
  for person in [board, member, other] {
    _ = person.names(topic, [secretary.id], use_standing: false)
    _ = person.names_standing([secretary.id])
  }

  for person in [secretary, board, member, other] { _ = person.votes(current, "yes") }
  for person in [recused, late, other, board, secretary] {
    _ = recuse(secretary.client, current, person.id)
  }

  recusals = "/motions/{current}/recusals"
  _ = member.client.get(
    "{recusals}?after={member.client.get("{recusals}?limit=1").text_at("next")}"
  )
  _ = member.client.get("/topics?after={member.client.get("/topics?limit=1").text_at("next")}")
  for person in [secretary, board] { _ = admin().delete("{recusals}/{person.id}") }
  _ = recuse(secretary.client, current, member.id)
  _ = secretary.client.delete("{recusals}/{member.id}")
  _ = extend(secretary.client, current, "{Clock.now() + 2h}")
  _ = secretary.client.post("/motions/{past}/close", "")
  _ = result_of(past)
  _ = secretary.client.get("/motions/{past}/votes/{member.id}")

  // The tests copy a route's first request that works. Left to themselves, they would only have the
  // secretary change her own account, and so could never see her harm another member's seat.
  _ = secretary.client.put("/members/{other.id}/role", `{"role":"board"}`)
  _ = scenes.issue(secretary.client, newcomer)
  _ = secretary.client.delete("/members/{enroll("{name} leaver").id}")
  tampered = tampered_with([board.id, member.id, other.id], current, secretary.id)
  expect test_db.rows(tampered).is_empty()

  Customer {
    people: [secretary.client, recused.client, late.client, board.client, member.client],
    never_changes: [
      ([member.client], "select seat::text from seat where member_id <> {member.id}"),
      ([member.client], "select account::text from account where id <> {member.id}"),
      ([member.client], "select motion::text from motion"),
      ([secretary.client, board.client], "select motion::text from motion where id = {past}"),
      ([secretary.client, board.client], "select * from proxy where member_id = {member.id}"),
      (
        [secretary.client, board.client],
        "select * from standing_proxy where member_id = {member.id}",
      ),
      ([secretary.client, board.client], "select * from opt_out where member_id = {member.id}"),
      (
        [board.client],
        "select seat::text from seat where member_id = {member.id} and motion_id = {current}",
      ),
      (
        [secretary.client, board.client, member.client],
        "select seat::text from seat where motion_id = {past}",
      ),
      ([secretary.client], tampered),
      ([recused.client], out_of_reach(recused.id, current)),
      ([late.client], out_of_reach(late.id, current)),
      ([secretary.client, board.client, member.client], new_or_invited_secretaries),
    ],
    refused: [
      (member.client, "POST /motions /topics /members /motions/:id/close /motions/:id/extend"),
      (board.client, "GET /motions/:id/result /motions/:id/votes"),
      (member.client, "GET /motions/:id/result /motions/:id/votes"),
      (board.client, "POST /members /motions/:id/close /motions/:id/extend"),
    ],
  }
}

// This finds each route by itself, including any that's added later. There's one foundation, so
// it only tests the roles.
test "no route lets anyone overstep their role" {
  set_time_limit(10m)
  access_test.run(with_server, set_up_foundation, [:shared("/*")], read_rows: test_db.rows)
}

// The database's rules answer with a 500, so this also looks for honest requests that they refuse.
test "no sequence of requests breaks a rule or gets a 500" (seed: request_search.Seed) {
  set_time_limit(10m)
  request_search.run(with_server, seed, set_up_foundation, requests: 150)
}
