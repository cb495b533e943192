// Standing proxies, from the lists that members give to the results and the traces.
import json
import keys
import server/scenarios { Reply }
import ./scenes {
  Person, admin, close, enroll, new_motion, new_topic, recuse, result_of, with_server,
}

with scenarios
with Keys, keys.KeyChecks = scenes.test_keys()

const budget = 1
const bylaws = 2

// The open motions on those topics.
const on_budget = 1
const on_bylaws = 2

// Ann, Bo, Cy and Di have the ids 2 to 5, and no proxies.
fn set_up() -> (Person, Person, Person, Person) {
  people = (enroll("ann"), enroll("bo"), enroll("cy"), enroll("di"))
  for name in ["Budget", "Bylaws"] { _ = new_motion(new_topic(name)) }
  people
}

fn reads(person: Person, topic: Int) -> Text { person.client.get("/topics/{topic}/proxies").body }

const names: List<Text> = ["ann", "bo", "cy", "di"]

fn name_of(entry: json.Node) -> Text { names[entry.at("member_id").int() - 2] }

// Puts a trace in short, as in "yes: ann [bo recused] > cy". Those in brackets were passed over.
fn traced(person: Person, motion: Int) -> Text {
  shown = json.parse(person.client.get("/motions/{motion}/trace").body)
  var links = List<Text>()
  for link in shown.at("chain").items() {
    var words = name_of(link)
    for passed in link.at("passed_over").items() {
      words.add(" [{name_of(passed)} {passed.at("reason").text()}]")
    }

    links.push(words)
  }

  "{shown.at("fate").text()}: {links.join(" > ")}"
}

// Puts a result in short, leaving out the figures that are 0. All four have to be eligible.
fn minutes(result: Reply) -> Text {
  expect result.int_at("eligible") == 4 and result.int_at("quorum_needed") == 2
  expect result.int_at("counted") == result.int_at("yes") + result.int_at("no")
  var words = ""
  for name in ["yes", "no", "abstaining", "unused", "recused"] {
    if result.int_at(name) != 0 { words.add("{name} {result.int_at(name)}, ") }
  }

  words + if result.json_at("has_quorum") == "true" { "a quorum" } else { "no quorum" }
}

test "a standing list covers a topic that's added later" {
  with_server(() => {
    (ann, bo, _, _) = set_up()
    expect ann.names_standing([bo.id]).status() == 200
    on_travel = new_motion(new_topic("Travel"))
    _ = bo.votes(on_travel, "yes")
    expect minutes(close(on_travel)) == "yes 2, unused 2, a quorum"
    expect traced(ann, on_travel) == "yes: ann > bo"
  })
}

test "standing proxies follow the topic's, and someone in both lists is a topic proxy" {
  with_server(() => {
    (ann, bo, cy, di) = set_up()
    _ = ann.names(budget, [bo.id])
    _ = ann.names_standing([cy.id, bo.id, di.id])
    expect reads(ann, budget) == `{"proxies":[3],"in_effect":[3,4,5]}`
    expect reads(ann, bylaws) == `{"proxies":[],"in_effect":[4,3,5]}`

    _ = recuse(admin(), on_budget, cy.id)
    _ = di.votes(on_budget, "no")
    expect ann.client.get("/motions/{on_budget}/trace").int_at("cast_by") == di.id
    expect traced(ann, on_budget) == "sealed: ann [bo dead_end] [cy recused] > di"

    _ = bo.votes(on_budget, "yes")
    expect traced(ann, on_budget) == "sealed: ann > bo"
  })
}

test "my first proxy's standing proxies are tried before my own second proxy" {
  with_server(() => {
    (ann, bo, cy, di) = set_up()
    _ = ann.names(budget, [bo.id, di.id])
    _ = bo.names_standing([cy.id])
    _ = cy.votes(on_budget, "no")
    _ = di.votes(on_budget, "yes")
    expect minutes(close(on_budget)) == "yes 1, no 3, a quorum"
    expect traced(ann, on_budget) == "no: ann > bo > cy"
  })
}

test "a loop may run through both kinds of list" {
  with_server(() => {
    (ann, bo, cy, di) = set_up()
    _ = ann.names(budget, [bo.id])
    _ = ann.names_standing([cy.id])
    _ = bo.names_standing([ann.id, di.id])
    _ = cy.votes(on_budget, "yes")
    _ = di.votes(on_budget, "abstain")
    expect minutes(close(on_budget)) == "yes 2, abstaining 2, a quorum"
    expect traced(ann, on_budget) == "abstain: ann > bo [ann loops_back] > di"
    expect traced(bo, on_budget) == "yes: bo > ann [bo loops_back] > cy"
  })
}

test "a change of lists reaches the open motions, and leaves a closed one as it was" {
  with_server(() => {
    (ann, bo, cy, di) = set_up()
    _ = ann.names(budget, [bo.id])
    _ = cy.names_standing([bo.id])
    for motion in [on_budget, on_bylaws] {
      _ = bo.votes(motion, "yes")
      _ = di.votes(motion, "no")
    }

    _ = close(on_budget)
    _ = ann.names(budget, [])
    _ = ann.names_standing([bo.id])
    _ = cy.names_standing([di.id])
    expect minutes(close(on_bylaws)) == "yes 2, no 2, a quorum"
    expect minutes(result_of(on_budget)) == "yes 3, no 1, a quorum"
    expect traced(ann, on_budget) == "yes: ann > bo"
    expect traced(cy, on_budget) == "yes: cy > bo"
  })
}

test "someone who leaves stays in a standing list, and is passed over" {
  with_server(() => {
    (ann, bo, cy, _) = set_up()
    _ = ann.names_standing([bo.id, cy.id])
    _ = admin().delete("/members/{bo.id}")
    _ = cy.votes(on_budget, "yes")
    expect ann.client.get("/me/proxies").json_at("proxies") == "[{bo.id},{cy.id}]"
    expect traced(ann, on_budget) == "sealed: ann [bo not_on_roll] > cy"
  })
}
