// A secretary moves a motion's deadline.
import keys
import sql
import tasks
import server/scenarios { Reply, anonymous, kill, start, wait }
import server/test_db
import ./database
import ./main
import ./scenes {
  Person, admin, deadline_of, enroll, extend, is_refused, new_topic, recuse, result_of, stored_rows,
  with_server,
}

with scenarios
with Keys, keys.KeyChecks = scenes.test_keys()

const budget = 1
const motion = 1
const january: Str = "2099-01-01T00:00:00.000Z"
const february: Str = "2099-02-01T00:00:00.000Z"

// Returns Ann, Bo, Cy and Sam. Bo puts the motion, which closes in January 2099 by default.
fn set_up(open_for: Duration? = none) -> (Person, Person, Person, Person) {
  (ann, bo, cy, sam) =
    (enroll("ann"), enroll("bo", "board"), enroll("cy"), enroll("sam", "secretary"))
  _ = new_topic("Budget")
  closes_at = if open_for is some(span) { "{Clock.now() + span}" } else { copy january }
  expect bo.puts(budget, closes_at).int_at("id") == motion
  (ann, bo, cy, sam)
}

fn shown() -> Reply { admin().get("/motions/{motion}") }

test "a secretary or the admin moves one motion's deadline, and nothing else" {
  with_server(() => {
    (ann, bo, _, sam) = set_up()
    _ = ann.votes(motion, "yes")
    (before, other, rows) = (shown().body, bo.puts(budget, january).body, stored_rows())
    extended = extend(sam.client, motion, "2099-02-01T05:30:00+05:30")
    expect extended.status() == 200 and extended.text_at("closes_at") == february
    expect extended.body == before.replace(january, february)
    expect ann.client.get("/motions/{motion}").body == extended.body
    expect ann.client.get("/motions").json_at("items") == "[{other},{extended.body}]"

    expect extend(admin(), motion, "2099-03-01T00:00:00Z").status() == 200
    expect shown().text_at("closes_at") == "2099-03-01T00:00:00.000Z"
    expect ann.client.get("/motions/2").body == other
    expect stored_rows().size == rows.size and stored_rows().count(row => not rows.has(row)) == 1
  })
}

test "an extended motion stays open past its old deadline, and is counted at the new one" {
  with_server(() => {
    (ann, bo, cy, sam) = set_up(open_for: 3s)
    put_at = Clock.now()
    _ = ann.votes(motion, "yes")
    expect extend(sam.client, motion, "{put_at + 8s}").status() == 200

    wait(put_at + 5s - Clock.now())
    expect shown().text_at("stage") == "open"
    expect is_refused(sam.client.get("/motions/{motion}/result"), 409, "open")
    expect bo.votes(motion, "no").status() == 200

    wait(put_at + 9s - Clock.now())
    expect shown().text_at("stage") == "counted"
    expect is_refused(cy.votes(motion, "yes"), 409, "closed")
    expect result_of(motion).body
      == `{"eligible":4,"counted":2,"yes":1,"no":1,"abstaining":0,"unused":2,"recused":0,`
        + `"quorum_needed":2,"has_quorum":true,"direct":2,"by_topic":0,"by_standing":0}`
  })
}

test "an extended motion keeps its roll, follows new proxies, and can be closed early" {
  with_server(() => {
    (ann, bo, cy, sam) = set_up(open_for: 3s)
    put_at = Clock.now()
    _ = ann.names(budget, [bo.id])
    _ = bo.votes(motion, "yes")
    _ = recuse(cy.client, motion, cy.id)
    di = enroll("di")
    expect extend(sam.client, motion, "{put_at + 3s + 1h}").status() == 200

    wait(put_at + 5s - Clock.now())
    expect is_refused(di.votes(motion, "no"), 403, "not_on_roll")
    expect is_refused(cy.votes(motion, "no"), 403, "recused")
    traced = ann.client.get("/motions/{motion}/trace")
    expect traced.text_at("fate") == "sealed" and traced.int_at("cast_by") == bo.id

    _ = sam.names_standing([ann.id])
    expect sam.client.post("/motions/{motion}/close", "").is_time_near("closes_at", 0s)
    expect result_of(motion).body
      == `{"eligible":3,"counted":3,"yes":3,"no":0,"abstaining":0,"unused":0,"recused":1,`
        + `"quorum_needed":2,"has_quorum":true,"direct":1,"by_topic":1,"by_standing":1}`
  })
}

test "a new deadline has to be later than the present one, and within the year 9999" {
  with_server(() => {
    (_, _, _, sam) = set_up()
    before = stored_rows()
    for closes_at in [
      "2099-01-01T00:00:00Z", "2098-12-31T00:00:00Z", "2020-01-01T00:00:00Z",
      "9999-12-31T23:59:59-01:00", "2099-01-01T05:30:00+05:30", "2099-01-01T00:00:00.0000001Z",
    ] {
      expect is_refused(extend(sam.client, motion, closes_at), 400, "bad_deadline")
    }

    for body in [
      `{}`,
      `{"closes_at":"2099-02-01"}`,
      `{"closes_at":"2099-02-01T00:00:00Z","quorum_percent":1}`,
    ] {
      expect sam.client.post("/motions/{motion}/extend", body).status() == 400
    }

    expect stored_rows() == before
    for closes_at in ["2099-01-01T00:00:00.000001Z", "9999-12-31T23:59:59.000Z"] {
      expect extend(sam.client, motion, closes_at).text_at("closes_at") == closes_at
    }
  })
}

test "only a secretary with a full token extends a motion, and only one that exists" {
  with_server(() => {
    (ann, bo, _, sam) = set_up()
    before = shown().body
    for person in [ann, bo] {
      expect extend(person.client, motion, february).status() == 403
    }

    expect extend(anonymous(), motion, february).status() == 401
    expect extend(sam.client, 999, february).status() == 404
    invited = scenes.issue(admin(), sam.id)
    expect is_refused(extend(invited.client, motion, february), 403, "invitation_only")
    expect shown().body == before
  })
}

test "a motion that has been counted can't be extended" {
  with_server(() => {
    (_, _, _, sam) = set_up()
    expect sam.client.post("/motions/{motion}/close", "").status() == 200
    _ = result_of(motion)
    before = stored_rows()
    expect is_refused(extend(sam.client, motion, february), 409, "closed")
    expect stored_rows() == before
  })
}

test "a motion that has closed, and is still to be counted, can't be extended" {
  with_server(() => {
    (_, _, _, sam) = set_up(open_for: 1h)
    scenes.hold_back_the_count()
    if each(true, false) {
      expect sam.client.post("/motions/{motion}/close", "").status() == 200
    } else {
      scenarios.move_clock(1h)
    }

    // The second try comes once its row has been marked as closed.
    for _ in 0..2 {
      expect is_refused(extend(sam.client, motion, february), 409, "closed")
      expect shown().text_at("stage") == "closed"
      wait(1s)
    }
  })
}

test "a recused secretary's limits last until the new deadline" {
  with_server(() => {
    (ann, _, _, sam) = set_up(open_for: 3s)
    _ = recuse(sam.client, motion, sam.id)
    expect extend(admin(), motion, january).status() == 200

    wait(5s)
    expect is_refused(extend(sam.client, motion, february), 403, "recused")
    expect is_refused(sam.client.delete("/members/{ann.id}"), 403, "recused")
    expect admin().delete("/motions/{motion}/recusals/{sam.id}").status() == 204
    expect extend(sam.client, motion, february).status() == 200
  })
}

test "an extension that races the deadline either keeps the motion open or changes nothing" {
  set_time_limit(5m)
  with_server(() => {
    (ann, bo, cy, sam) = set_up(open_for: 2s)
    _ = ann.votes(motion, "yes")
    (deadline, lead) = (deadline_of(motion), each(0ms, 5ms, 10ms, 15ms, 20ms, 30ms, 100ms))
    wait(deadline - Clock.now() - lead)
    statuses = tasks.map_index(3, i => {
      if i == 0 { return extend(sam.client, motion, february).status() }
      wait(lead)
      if i == 1 { bo.votes(motion, "no").status() } else { cy.names_standing([ann.id]).status() }
    })

    wait(2s)
    is_extended = statuses[0] == 200
    expect statuses == if is_extended { [200, 200, 200] } else { [409, 409, 200] }
    if lead is 0ms { expect not is_extended }
    if lead is 100ms { expect is_extended }
    expect if is_extended {
      shown().text_at("closes_at") == february
    } else {
      deadline_of(motion) == deadline
    }

    result = if is_extended { scenes.close(motion) } else { result_of(motion) }
    expect result.int_at("counted") == if is_extended { 3 } else { 1 }
  })
}

test "of several extensions at once, the latest stands" {
  with_server(() => {
    (_, _, _, sam) = set_up()
    (months, gap) = (each([2, 3, 4, 4], [4, 3, 4, 2]), each(0ms, 1ms, 3ms))
    statuses = tasks.map_index(4, i => {
      wait(gap * i)
      client = if i % 2 == 0 { sam.client } else { admin() }
      extend(client, motion, "2099-0{months[i]}-01T00:00:00Z").status()
    })

    expect statuses.all(status => status is 200 | 400)
    expect List.filled_by(4, i => months[i] == 4 and statuses[i] == 200).count(won => won) == 1
    expect shown().text_at("closes_at") == "2099-04-01T00:00:00.000Z"
  })
}

test "an extension that races an early closing never undoes it" {
  with_server(() => {
    (_, _, _, sam) = set_up()
    (is_extension_first, gap) = (each(true, false), each(0ms, 3ms, 10ms))
    (extended, closed) = tasks.all(
      () => {
        if not is_extension_first { wait(gap) }
        extend(sam.client, motion, february)
      },
      () => {
        if is_extension_first { wait(gap) }
        admin().post("/motions/{motion}/close", "")
      },
    )

    expect extended.status() is 200 | 409 and closed.is_time_near("closes_at", 0s)
    _ = result_of(motion)
    expect shown().text_at("closes_at") == closed.text_at("closes_at")
  })
}

test "whatever fails as a motion is extended, an accepted extension outlasts the old deadline" {
  set_time_limit(5m)
  with_server(() => {
    (ann, _, _, sam) = set_up(open_for: 1h)
    deadline = deadline_of(motion)
    reply = simulate(() => extend(sam.client, motion, february))
    scenarios.move_clock(1h)
    wait(1s)
    is_extended = deadline_of(motion) != deadline
    expect is_extended or reply.end is not :status(200)
    expect ann.votes(motion, "yes").status() == if is_extended { 200 } else { 409 }
  })
}

// As the earlier build left them: the motion is open, and Ann has voted no.
const old_rows: Sql = """
  insert into account (name, role, is_member) values
    ('ann', 'member', true), ('bo', 'board', true), ('cy', 'member', true),
    ('sam', 'secretary', true);
  insert into topic (name) values ('Budget');
  insert into motion (topic_id, title, text, put_by, quorum_percent, closes_at)
  values (1, 'Adopt the budget', '', 3, 50, '2099-01-01T00:00:00Z');
  insert into seat (motion_id, member_id, proxies, ballot)
  values (1, 2, '\{}', 'no'), (1, 3, '\{}', null), (1, 4, '\{}', null), (1, 5, '\{}', null)
  """

test "a motion that was open before the upgrade can be extended, and that outlasts a restart" {
  test_db.run(main.main, database.before_extensions, inserts: [old_rows], () => {
    (ann, sam) = (scenes.sign_in(2, "ann"), scenes.sign_in(5, "sam"))
    expect extend(sam.client, motion, february).status() == 200
    kill()
    start([])
    expect shown().text_at("closes_at") == february
    expect ann.client.get("/motions/{motion}/ballot").text_at("choice") == "no"
  })
}
