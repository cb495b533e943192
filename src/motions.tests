import keys
import time
import server/scenarios { kill, start, wait }
import server/test_db
import ./scenes {
  admin, breaks, deadline_of, enroll, is_refused, motion_json, new_motion, new_topic, with_server,
}

with scenarios
with Keys, keys.KeyChecks = scenes.test_keys()

test "the board puts a motion, and members see it open until its deadline" {
  with_server(() => {
    (ann, bo, budget) = (enroll("ann"), enroll("bo", "board"), new_topic("Budget"))
    expect ann.client.post("/motions", motion_json(budget)).status() == 403
    id = bo.client.post("/motions", motion_json(budget, open_for: 10s)).int_at("id")
    expect ann.client.get("/motions").int_at("items.0.put_by") == bo.id
    expect ann.client.get("/motions/{id}").text_at("stage") == "open"

    // This keeps the count from marking its row, so the deadline alone has to close it.
    scenes.write(["alter table motion add check (stage = 'open')"])
    wait(10s)
    expect ann.client.get("/motions/{id}").text_at("stage") == "closed"
  })
}

test "a motion needs a topic, a percentage and a deadline that's still to come" {
  with_server(() => {
    budget = new_topic("Budget")
    for bad in [motion_json(99), motion_json(budget, 101), motion_json(budget, open_for: 0s)] {
      expect admin().post("/motions", bad).status() == 400
    }

    expect admin().get("/motions").int_at("items.size") == 0
  })
}

test "a bad deadline is refused in its route's own words, and only after the other checks" {
  with_server(() => {
    (_, _, sam, motion) = scenes.three_on_a_roll()
    past = "2020-01-01T00:00:00Z"
    expect is_refused(sam.puts(99, past), 400, "bad_topic")
    (put, extended) = (sam.puts(1, past), scenes.extend(sam.client, motion, past))
    for reply in [put, extended] { expect is_refused(reply, 400, "bad_deadline") }
    expect put.text_at("error") == "closes_at has to be between now and the year 9999"
    expect extended.text_at("error")
      == "closes_at has to be between the present deadline and the year 9999"

    _ = scenes.recuse(sam.client, motion, sam.id)
    expect is_refused(scenes.extend(sam.client, motion, past), 403, "recused")
    _ = scenes.close(motion)
    expect is_refused(scenes.extend(sam.client, motion, past), 409, "closed")
    expect is_refused(sam.client.delete("/motions/{motion}/recusals/{sam.id}"), 403, none)
  })
}

test "a deadline may be as late as the year 9999" {
  with_server(() => {
    _ = new_topic("Budget")
    body = `{"topic_id":1,"title":"Later","quorum_percent":50,"closes_at":"9999-12-31T23:59:59Z"}`
    expect admin().post("/motions", body).text_at("closes_at") == "9999-12-31T23:59:59.000Z"
    expect admin().post("/motions", body.replace("59Z", "59-01:00")).status() == 400
  })
}

test "a deadline may be in the last second of 9999, whether it's put or extended to" {
  with_server(() => {
    (bo, sam, budget) = (enroll("bo", "board"), enroll("sam", "secretary"), new_topic("Budget"))
    motion = new_motion(budget)
    put = bo.puts(budget, "9999-12-31T23:59:59.999Z")
    expect put.status() == 201
    expect admin().get("/motions/2").text_at("closes_at") == "9999-12-31T23:59:59.999Z"
    extended = scenes.extend(sam.client, motion, "9999-12-31T23:59:59.999999999Z")
    expect extended.status() == 200
      and extended.text_at("closes_at") == "9999-12-31T23:59:59.999999Z"

    too_late = "9999-12-31T23:59:00-00:01"
    for reply in [bo.puts(budget, too_late), scenes.extend(sam.client, 2, too_late)] {
      expect is_refused(reply, 400, "bad_deadline")
    }
  })
}

// A gap from a microsecond to about 17 minutes is some number times a power of ten.
type Digits = Int where 1 <= it <= 999
type Power = Int where 0 <= it <= 6
type HoursWest = Int where 1 <= it <= 23

test "a deadline near the year 10000 is accepted exactly if it's before that, in UTC" (
  digits: Digits,
  power: Power,
  west: HoursWest,
) {
  last_moment = time.parse("9999-12-31T23:59:59.999999Z") else panic("not a time")
  (gap, zone) = (1us * digits * Int(10).pow(power), "-{west.zero_pad(2)}:00")
  (in_time, late) = (last_moment - (gap - 1us), last_moment + gap)
  with_server(() => {
    (bo, sam, budget) = (enroll("bo", "board"), enroll("sam", "secretary"), new_topic("Budget"))
    motion = new_motion(budget)
    sent = "{late - 1h * west}".replace("Z", zone)
    for reply in [bo.puts(budget, sent), scenes.extend(sam.client, motion, sent)] {
      expect is_refused(reply, 400, "bad_deadline")
    }

    expect bo.puts(budget, "{in_time - 1h * west}".replace("Z", zone)).status() == 201
    expect scenes.extend(sam.client, motion, "{in_time}").status() == 200
    expect deadline_of(motion) == in_time and deadline_of(2) == in_time
  })
}

// Each seat as member:proxies.
fn roll_of(motion: Int) -> Text? {
  test_db.rows("""
    select string_agg(member_id || ':' || array_to_string(proxies, ','), ' ' order by member_id)
    from seat where motion_id = {motion}
    """)[0][0]
}

test "a roll has the members of its day, and follows their proxies for its topic until it closes" {
  with_server(() => {
    (ann, bo, cy) = (enroll("ann"), enroll("bo"), enroll("cy"))
    (budget, licenses) = (new_topic("Budget"), new_topic("Licenses"))
    _ = ann.names(budget, [cy.id, bo.id])
    _ = cy.names(licenses, [ann.id])
    motion = new_motion(budget, open_for: 10s)

    _ = enroll("dee").names(budget, [ann.id])
    _ = bo.names(budget, [ann.id])
    _ = bo.names(licenses, [cy.id])
    expect roll_of(motion) == "2:4,3 3:2 4:"

    wait(10s)
    expect ann.names(budget, []).status() == 200
    expect roll_of(motion) == "2:4,3 3:2 4:"
  })
}

test "only a secretary closes a motion early, and only once" {
  with_server(() => {
    bo = enroll("bo", "board")
    motion = new_motion(new_topic("Budget"))
    expect bo.client.post("/motions/{motion}/close", "").status() == 403
    expect admin().post("/motions/{motion}/close", "").text_at("stage") == "closed"
    expect admin().post("/motions/{motion}/close", "").status() == 409
    expect bo.votes(motion, "yes").status() == 409
  })
}

const terms_rule: Str = "motion_is_only_closed_or_extended"

fn expect_roll_is_frozen() {
  expect breaks(
    "seat_added_before_closing",
    "insert into seat (motion_id, member_id, proxies) values (1, 1, array[2])",
  )
  expect breaks("seat_changed_before_closing", "update seat set ballot = 'yes'")
  expect breaks("seat_changed_before_closing", "update seat set proxies = array[1]")
  expect breaks("seat_changed_before_closing", "update seat set standing = array[1]")
  expect breaks("seat_changed_before_closing", "update seat set use_standing = false")
  expect breaks("seat_changed_before_closing", "update seat set recusal = 'Too late'")
  expect breaks("seat_removed_before_closing", "delete from seat")
}

test "the database refuses any change to a closed motion or its roll" {
  with_server(() => {
    _ = enroll("ann")
    scenes.hold_back_the_count()
    _ = admin().post("/motions/{new_motion(new_topic("Budget"))}/close", "")
    expect breaks("closed_motion_is_final", "update motion set stage = 'open'")
    expect breaks(
      "closed_motion_is_final",
      "update motion set stage = 'counted', quorum_percent = 1",
    )
    expect breaks("closed_motion_is_final", "update motion set closes_at = now() + interval '1h'")
    expect_roll_is_frozen()
  })
}

test "the database freezes a roll at the deadline, before any server has marked it as closed" {
  with_server(() => {
    _ = enroll("ann")
    motion = new_motion(new_topic("Budget"), open_for: 10s)
    kill()
    scenes.write(["update seat set ballot = 'no'"])

    wait(10s)
    expect test_db.rows("select stage from motion")[0][0] == "open"
    expect_roll_is_frozen()
    expect breaks(terms_rule, "update motion set closes_at = now() + interval '1h'")
    expect breaks(terms_rule, "update motion set stage = 'closed', closes_at = now()")
    expect breaks(terms_rule, "update motion set quorum_percent = 1")

    start([])
    expect scenes.result_of(motion).int_at("no") == 1
  })
}

test "the database refuses to edit or withdraw an open motion, or to hand a seat to someone else" {
  with_server(() => {
    (budget, licenses) = (new_topic("Budget"), new_topic("Licenses"))
    empty = new_motion(budget)
    ann = enroll("ann")
    other = new_motion(budget)
    edits: List<Sql> = [
      "update motion set id = 99 where id = {empty}",
      "update motion set topic_id = {licenses}",
      "update motion set title = 'Another'",
      "update motion set text = 'Another'",
      "update motion set put_by = {ann.id}",
      "update motion set quorum_percent = 1",
      "update motion set closes_at = closes_at - interval '1s'",
      "update motion set closes_at = closes_at + interval '1s', quorum_percent = 1",
      "update motion set closes_at = closes_at + interval '1s', stage = 'closed'",
      "update motion set stage = 'closed', closes_at = now() - interval '1s'",
    ]

    for statement in edits { expect breaks(terms_rule, statement) }
    expect breaks("motion_is_kept", "delete from motion where id = {empty}")
    expect breaks("seat_changed_before_closing", "update seat set member_id = 1")
    expect breaks(
      "seat_changed_before_closing",
      "update seat set motion_id = {empty} where motion_id = {other}",
    )
  })
}

test "the database lets an open motion's deadline move later, and its roll change until then" {
  with_server(() => {
    _ = enroll("ann")
    _ = new_motion(new_topic("Budget"), open_for: 10s)
    scenes.write(["update motion set closes_at = closes_at + interval '10s'"])
    wait(10s)
    scenes.write(["update seat set ballot = 'no'"])
    wait(10s)
    expect_roll_is_frozen()
  })
}
