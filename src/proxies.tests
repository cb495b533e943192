// Topic and standing proxies, from the lists that members give to the results and the traces.
import json
import keys
import server/scenarios { Reply }
import server/test_db
import ./database
import ./main
import ./scenes {
  Person, admin, close, enroll, is_refused, new_motion, new_topic, recuse, result_of, with_server,
}

with scenarios
with Keys, keys.KeyChecks = scenes.test_keys()

// ## Naming proxies

test "each member has their own ranking for each topic" {
  with_server(() => {
    (ann, bo, cy) = (enroll("ann"), enroll("bo"), enroll("cy"))
    (topic, other_topic) = (new_topic("Budget"), new_topic("Licenses"))
    expect ann.names(topic, [bo.id]).status() == 200
    expect ann.names(topic, [cy.id, bo.id]).status() == 200
    expect ann.names(other_topic, [bo.id]).status() == 200
    expect ann.names(other_topic, []).status() == 200
    expect bo.names(topic, [ann.id]).status() == 200

    expect ann.client.get("/topics/{topic}/proxies").json_at("proxies") == "[{cy.id},{bo.id}]"
    expect ann.client.get("/topics/{other_topic}/proxies").json_at("proxies") == "[]"
    expect cy.client.get("/topics/{topic}/proxies").json_at("proxies") == "[]"
  })
}

test "a proxy is another member, named once, and a bad list changes nothing" {
  with_server(() => {
    (ann, bo, topic) = (enroll("ann"), enroll("bo"), new_topic("Budget"))
    expect ann.names(topic, [bo.id]).status() == 200
    for bad in [ann.id, bo.id, 1, 99, -1] { expect ann.names(topic, [bo.id, bad]).status() == 400 }

    expect ann.names(99, [bo.id]).status() == 404
    expect admin().put("/topics/{topic}/proxies", `{"proxies":[]}`).status() == 403
    expect ann.client.get("/topics/{topic}/proxies").json_at("proxies") == "[{bo.id}]"
  })
}

test "a member may name ten proxies" {
  with_server(() => {
    (ann, topic) = (enroll("ann"), new_topic("Budget"))
    others = List.filled_by(11, i => enroll("other{i}").id)
    expect ann.names(topic, others).status() == 400
    expect ann.names(topic, others[..10]).status() == 200
  })
}

test "each member has one standing list, which starts empty, and is replaced or withdrawn whole" {
  with_server(() => {
    (ann, bo, cy) = (enroll("ann"), enroll("bo"), enroll("cy"))
    expect ann.client.get("/me/proxies").body == `{"proxies":[]}`
    expect ann.names_standing([bo.id]).body == `{"proxies":[3]}`
    expect bo.names_standing([ann.id]).status() == 200
    expect ann.names_standing([cy.id, bo.id]).status() == 200
    expect ann.client.get("/me/proxies").body == `{"proxies":[4,3]}`

    expect ann.names_standing([]).status() == 200
    expect ann.client.get("/me/proxies").body == `{"proxies":[]}`
    expect bo.client.get("/me/proxies").body == `{"proxies":[2]}`
  })
}

test "a standing list has the limits and refusals of a topic's, and a bad one changes nothing" {
  with_server(() => {
    (ann, di) = (enroll("ann"), enroll("di"))
    others = List.filled_by(11, i => enroll("other{i}").id)
    expect ann.names_standing(others[..10]).status() == 200
    (invited, leaver) = (scenes.issue(admin(), di.id), enroll("leaver"))
    _ = admin().delete("/members/{leaver.id}")
    before = scenes.stored_rows()

    bad_lists: List<List<Int>> = [[ann.id], [di.id, di.id], [1], [leaver.id], [di.id, 99], [-1]]
    for bad in bad_lists { expect is_refused(ann.names_standing(bad), 400, "bad_proxy") }

    expect ann.names_standing(others).status() == 400
    expect ann.client.put("/me/proxies", `{}`).status() == 400
    expect admin().put("/me/proxies", `{"proxies":[2]}`).status() == 403
    expect is_refused(invited.client.get("/me/proxies"), 403, "invitation_only")
    expect is_refused(invited.names_standing([ann.id]), 403, "invitation_only")
    expect scenes.stored_rows() == before
  })
}

test "a proxy who has left stays in a topic's list, and has to be dropped when it's next sent" {
  with_server(() => {
    (ann, bo, sam, _) = scenes.three_on_a_roll()
    _ = ann.names(budget, [bo.id, sam.id])
    expect sam.client.delete("/members/{bo.id}").status() == 204
    expect ann.client.get("/members/{bo.id}").json_at("is_member") == "false"
    expect sam.client.put("/members/{bo.id}/role", `{"role":"board"}`).status() == 404

    expect is_refused(ann.names(budget, [bo.id, sam.id], use_standing: false), 400, "bad_proxy")
    expect reads(ann, budget) == `{"proxies":[3,4],"use_standing":true,"in_effect":[3,4]}`
    named = ann.names(budget, [sam.id], use_standing: false)
    expect named.status() == 200 and named.json_at("in_effect") == "[{sam.id}]"
  })
}

// ## Where the lists send a vote

const budget = 1
const bylaws = 2

// The open motions on those topics.
const on_budget = 1
const on_bylaws = 2

// Ann, Bo, Cy and Di have the ids 2 to 5, and no proxies.
fn set_up() -> (Person, Person, Person, Person) {
  people = (enroll("ann"), enroll("bo"), enroll("cy"), enroll("di"))
  for name in ["Budget", "Bylaws"] { _ = new_motion(new_topic(name)) }
  people
}

fn reads(person: Person, topic: Int) -> Text { person.client.get("/topics/{topic}/proxies").body }

const names: List<Text> = ["ann", "bo", "cy", "di"]

fn name_of(entry: json.Node) -> Text { names[entry.at("member_id").int() - 2] }

// Puts a trace in short, as in "yes: ann [bo recused topic] > cy standing". Those in brackets were
// passed over.
fn traced(person: Person, motion: Int) -> Text {
  shown = json.parse(person.client.get("/motions/{motion}/trace").body)
  var links = List<Text>()
  for link in shown.at("chain").items() {
    var words = name_of(link)
    if link.at("via").opt_text() is some(via) { words.add(" {via}") }
    for passed in link.at("passed_over").items() {
      words.add(" [{name_of(passed)} {passed.at("reason").text()} {passed.at("via").text()}]")
    }

    links.push(words)
  }

  "{shown.at("fate").text()}: {links.join(" > ")}"
}

// Puts a result in short, leaving out the figures that are 0. All four have to be eligible.
fn minutes(result: Reply) -> Text {
  expect result.int_at("eligible") == 4 and result.int_at("quorum_needed") == 2
  expect result.int_at("counted") == result.int_at("yes") + result.int_at("no")
  var words = ""
  for name in [
    "yes", "no", "abstaining", "unused", "recused", "direct", "by_topic", "by_standing",
  ] {
    if result.int_at(name) != 0 { words.add("{name} {result.int_at(name)}, ") }
  }

  words + if result.json_at("has_quorum") == "true" { "a quorum" } else { "no quorum" }
}

test "a standing list covers a topic that's added later" {
  with_server(() => {
    (ann, bo, _, _) = set_up()
    expect ann.names_standing([bo.id]).status() == 200
    on_travel = new_motion(new_topic("Travel"))
    _ = bo.votes(on_travel, "yes")
    expect minutes(close(on_travel)) == "yes 2, unused 2, direct 1, by_standing 1, a quorum"
    expect traced(ann, on_travel) == "yes: ann > bo standing"
  })
}

test "standing proxies follow the topic's, and someone in both lists is a topic proxy" {
  with_server(() => {
    (ann, bo, cy, di) = set_up()
    _ = ann.names(budget, [bo.id])
    _ = ann.names_standing([cy.id, bo.id, di.id])
    expect reads(ann, budget) == `{"proxies":[3],"use_standing":true,"in_effect":[3,4,5]}`
    expect reads(ann, bylaws) == `{"proxies":[],"use_standing":true,"in_effect":[4,3,5]}`

    _ = recuse(admin(), on_budget, cy.id)
    _ = di.votes(on_budget, "no")
    expect ann.client.get("/motions/{on_budget}/trace").int_at("cast_by") == di.id
    expect traced(ann, on_budget)
      == "sealed: ann [bo dead_end topic] [cy recused standing] > di standing"

    _ = bo.votes(on_budget, "yes")
    expect traced(ann, on_budget) == "sealed: ann > bo topic"
  })
}

test "my first proxy's standing proxies are tried before my own second proxy" {
  with_server(() => {
    (ann, bo, cy, di) = set_up()
    _ = ann.names(budget, [bo.id, di.id])
    _ = bo.names_standing([cy.id])
    _ = cy.votes(on_budget, "no")
    _ = di.votes(on_budget, "yes")
    expect minutes(close(on_budget)) == "yes 1, no 3, direct 2, by_standing 2, a quorum"
    expect traced(ann, on_budget) == "no: ann > bo topic > cy standing"
  })
}

test "a loop may run through both kinds of list" {
  with_server(() => {
    (ann, bo, cy, di) = set_up()
    _ = ann.names(budget, [bo.id])
    _ = ann.names_standing([cy.id])
    _ = bo.names_standing([ann.id, di.id])
    _ = cy.votes(on_budget, "yes")
    _ = di.votes(on_budget, "abstain")
    expect minutes(close(on_budget)) == "yes 2, abstaining 2, direct 2, by_standing 2, a quorum"
    expect traced(ann, on_budget)
      == "abstain: ann > bo topic [ann loops_back standing] > di standing"
    expect traced(bo, on_budget) == "yes: bo > ann standing [bo loops_back topic] > cy standing"
  })
}

test "a change of lists reaches the open motions, and leaves a closed one as it was" {
  with_server(() => {
    (ann, bo, cy, di) = set_up()
    _ = ann.names(budget, [bo.id])
    _ = cy.names_standing([bo.id])
    for motion in [on_budget, on_bylaws] {
      _ = bo.votes(motion, "yes")
      _ = di.votes(motion, "no")
    }

    _ = close(on_budget)
    _ = ann.names(budget, [])
    _ = ann.names_standing([bo.id])
    _ = cy.names_standing([di.id])
    expect minutes(close(on_bylaws)) == "yes 2, no 2, direct 2, by_standing 2, a quorum"
    expect minutes(result_of(on_budget))
      == "yes 3, no 1, direct 2, by_topic 1, by_standing 1, a quorum"
    expect traced(ann, on_budget) == "yes: ann > bo topic"
    expect traced(cy, on_budget) == "yes: cy > bo standing"
  })
}

test "someone who leaves stays in a standing list, and is passed over" {
  with_server(() => {
    (ann, bo, cy, _) = set_up()
    _ = ann.names_standing([bo.id, cy.id])
    _ = admin().delete("/members/{bo.id}")
    _ = cy.votes(on_budget, "yes")
    expect ann.client.get("/me/proxies").json_at("proxies") == "[{bo.id},{cy.id}]"
    expect traced(ann, on_budget) == "sealed: ann [bo not_on_roll standing] > cy standing"
  })
}

test "a standing list that's turned off for a topic takes no vote there, not even one that's carried" {
  with_server(() => {
    (ann, bo, cy, _) = set_up()
    _ = ann.names_standing([bo.id])
    _ = cy.names(budget, [ann.id])
    for motion in [on_budget, on_bylaws] { _ = bo.votes(motion, "yes") }
    turned_off = `{"proxies":[],"use_standing":false,"in_effect":[]}`
    expect ann.names(budget, [], use_standing: false).body == turned_off
    expect ann.names(budget, []).body == turned_off

    expect minutes(close(on_budget)) == "yes 1, unused 3, direct 1, no quorum"
    expect traced(ann, on_budget) == "unused: ann"
    expect minutes(close(on_bylaws)) == "yes 2, unused 2, direct 1, by_standing 1, a quorum"
  })
}

test "a standing list stays off when it's replaced, and on later motions, until it's turned on" {
  with_server(() => {
    (ann, bo, _, _) = set_up()
    for _ in 0..2 {
      expect ann.names(budget, [], use_standing: false).status() == 200
    }

    _ = ann.names_standing([bo.id])
    both = [on_budget, new_motion(budget)]
    for motion in both {
      _ = bo.votes(motion, "yes")
      expect traced(ann, motion) == "unused: ann"
    }

    expect ann.names(budget, [], use_standing: true).json_at("in_effect") == "[{bo.id}]"
    for motion in both { expect traced(ann, motion) == "sealed: ann > bo standing" }
  })
}

test "a refused request doesn't turn a standing list off" {
  with_server(() => {
    (ann, bo, cy, _) = set_up()
    _ = ann.names_standing([bo.id, cy.id])
    before = scenes.stored_rows()
    bodies = [
      `{"proxies":[],"use_standing":"no"}`,
      `{"proxies":[],"use_standing":null}`,
      `{"proxies":[2],"use_standing":false}`,
      `{"use_standing":false}`,
    ]

    for body in bodies {
      expect ann.client.put("/topics/{budget}/proxies", body).status() == 400
    }

    expect reads(ann, budget) == `{"proxies":[],"use_standing":true,"in_effect":[3,4]}`
    expect scenes.stored_rows() == before
  })
}

// As the earlier build left them: Ann has named Bo for Budget, Bo has voted yes on both motions, Cy
// has abstained on the first, and that has been counted.
const old_rows: List<Sql> = [
  """
    insert into account (name, role, is_member)
    select name, 'member', true from unnest(array['ann', 'bo', 'cy', 'di']) name;
    insert into topic (name) values ('Budget'), ('Bylaws');
    insert into proxy values (2, 1, 1, 3);
    insert into motion (topic_id, title, text, put_by, quorum_percent, closes_at)
    select id, name, '', 1, 50, now() + interval '1 day' from topic order by id;
    insert into seat (motion_id, member_id, proxies, ballot) values
      (1, 2, '\{3}', null), (1, 3, '\{}', 'yes'), (1, 4, '\{}', 'abstain'), (1, 5, '\{}', null),
      (2, 2, '\{}', null), (2, 3, '\{}', 'yes'), (2, 4, '\{}', null), (2, 5, '\{}', null)
    """,
  "update motion set stage = 'closed', closes_at = now() where id = 1",
  """
    with totals as (insert into result values (1, 4, 2, 2, 0, 1, 1, 0, 2, true)),
      votes as (insert into vote values
        (1, 2, 'yes', 3), (1, 3, 'yes', 3), (1, 4, 'abstain', 4), (1, 5, 'unused', null))
    update motion set stage = 'counted' where id = 1
    """,
]

test "a motion that was counted before there were standing lists gains their figures" {
  test_db.run(main.main, database.before_standing_lists, inserts: old_rows, () => {
    (ann, di) = (scenes.sign_in(2, "ann"), scenes.sign_in(5, "di"))
    expect di.names_standing([3]).status() == 200
    expect minutes(close(on_bylaws)) == "yes 2, unused 2, direct 1, by_standing 1, a quorum"
    expect minutes(result_of(on_budget))
      == "yes 2, abstaining 1, unused 1, direct 2, by_topic 1, a quorum"
    expect traced(ann, on_budget) == "yes: ann > bo topic"
    expect scenes.breaks("result_never_changes", "update result set has_quorum = false")
  })
}
