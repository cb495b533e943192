import keys
import server/scenarios { kill, start, wait }
import ./scenes {
  admin, break_together, breaks, close, enroll, new_motion, new_topic, recuse, result_of,
  with_server,
}

with scenarios
with Keys, keys.KeyChecks = scenes.test_keys()

test "a secretary gets the totals, the quorum and where each vote went" {
  with_server(() => {
    (ann, bo, cy) = (enroll("ann"), enroll("bo"), enroll("cy"))
    (dee, eve, flo) = (enroll("dee"), enroll("eve"), enroll("flo"))
    budget = new_topic("Budget")
    motion = new_motion(budget, 80)
    _ = ann.names(budget, [bo.id])
    _ = bo.names(budget, [ann.id, cy.id, dee.id])
    _ = dee.names(budget, [eve.id])
    _ = flo.names(budget, [cy.id])
    _ = cy.votes(motion, "no")
    _ = dee.votes(motion, "yes")
    _ = eve.votes(motion, "abstain")
    _ = recuse(admin(), motion, cy.id)

    expect close(motion).body
      == `{"eligible":5,"counted":3,"yes":3,"no":0,"abstaining":1,`
        + `"unused":1,"recused":1,"quorum_needed":4,"has_quorum":true,`
        + `"direct":2,"by_topic":2,"by_standing":0}`
    expect admin().get("/motions/{motion}/votes").json_at("items")
      == `[{"member_id":2,"fate":"yes","cast_by":5},{"member_id":3,"fate":"yes","cast_by":5},`
        + `{"member_id":4,"fate":"recused","cast_by":null},{"member_id":5,"fate":"yes","cast_by":5},`
        + `{"member_id":6,"fate":"abstain","cast_by":6},{"member_id":7,"fate":"unused","cast_by":null}]`
  })
}

test "there's no running tally, and the result is for secretaries alone" {
  with_server(() => {
    bo = enroll("bo", "board")
    motion = new_motion(new_topic("Budget"))
    paths = ["/motions/{motion}/result", "/motions/{motion}/votes"]
    for path in paths { expect admin().get(path).status() == 409 }
    _ = close(motion)
    for path in paths { expect bo.client.get(path).status() == 403 }
  })
}

test "a motion with nobody on its roll has no quorum" {
  with_server(() => {
    expect close(new_motion(new_topic("Budget"), 0)).json_at("has_quorum") == "false"
  })
}

test "a motion whose deadline passes while the server is off is counted as it stood" {
  with_server(() => {
    (ann, bo, budget) = (enroll("ann"), enroll("bo"), new_topic("Budget"))
    motion = new_motion(budget)
    _ = ann.votes(motion, "yes")
    kill()
    wait(2h)
    start([])
    expect bo.names(budget, [ann.id]).status() == 200
    result = result_of(motion)
    expect result.int_at("yes") == 1 and result.int_at("unused") == 1
  })
}

test "the database refuses any change to a result, and one that doesn't add up" {
  with_server(() => {
    (_, budget) = (enroll("ann"), new_topic("Budget"))
    _ = close(new_motion(budget))
    _ = new_motion(budget)
    expect breaks("result_never_changes", "update result set has_quorum = true")
    expect breaks("vote_never_changes", "update vote set fate = 'recused'")
    expect breaks("vote_is_kept", "delete from vote")
    expect breaks(
      "adds_up",
      "insert into result values (2, 1, 0, 0, 0, 0, 0, 0, 1, false, 0, 0, 0)",
    )
  })
}

// A count that's written by hand. As it stands, it's the right one for `with_uncounted_motion`.
data Forged {
  totals: Sql = "4, 3, 2, 1, 0, 1, 1, 2, true",
  split: Sql = "2, 1, 0",
  ann: Sql = "'yes', 2",
  bo: Sql = "'yes', 2",
  cy: Sql = "'no', 4",
  dee: Sql = "'recused', null",
  eve: Sql = "'unused', null",
}

fn Forged.statements(self) -> List<Sql> {
  [
    "insert into result values (1, {@totals}, {@split})",
    "insert into vote values (1, 2, {@ann}), (1, 3, {@bo}), (1, 4, {@cy}), (1, 5, {@dee})",
    "insert into vote values (1, 6, {@eve})",
    "update motion set stage = 'counted'",
  ]
}

// Ann votes yes, Bo names Ann, Cy votes no, Dee votes yes and is recused, and Eve does nothing.
// Then the deadline passes while the server is off.
fn with_uncounted_motion(scene: fn()) {
  with_server(() => {
    (ann, bo, cy, dee, _) =
      (enroll("ann"), enroll("bo"), enroll("cy"), enroll("dee"), enroll("eve"))
    budget = new_topic("Budget")
    motion = new_motion(budget)
    _ = ann.votes(motion, "yes")
    _ = bo.names(budget, [ann.id])
    _ = cy.votes(motion, "no")
    _ = dee.votes(motion, "yes")
    _ = recuse(admin(), motion, dee.id)
    kill()
    wait(1h)
    scene()
  })
}

fn forgery_breaks(rule: Str, forged: Forged) -> Bool { break_together(rule, forged.statements()) }

test "the database refuses totals that aren't those of the saved votes, or a wrong quorum" {
  with_uncounted_motion(() => {
    wrong_totals: List<Sql> = [
      "4, 3, 1, 2, 0, 1, 1, 2, true",
      "4, 2, 2, 0, 1, 1, 1, 2, true",
      "3, 3, 2, 1, 0, 0, 2, 2, true",
    ]

    for totals in wrong_totals {
      expect forgery_breaks("result_totals_its_votes", Forged { totals })
    }

    expect forgery_breaks("result_totals_its_votes", Forged {
      totals: "4, 3, 2, 1, 1, 0, 1, 2, true",
      split: "2, 2, 0",
    })

    expect forgery_breaks("result_follows_its_motion", Forged {
      totals: "4, 3, 2, 1, 0, 1, 1, 3, true",
    })

    expect forgery_breaks("result_follows_its_motion", Forged {
      totals: "4, 3, 2, 1, 0, 1, 1, 2, false",
    })

    scenes.write(Forged {}.statements())
  })
}

test "the database refuses a split that doesn't add up, or that miscounts the direct votes" {
  with_uncounted_motion(() => {
    expect forgery_breaks("split_adds_up", Forged { split: "2, 1, 1" })
    expect forgery_breaks("split_adds_up", Forged { split: "2, 0, 0" })
    wrong_splits: List<Sql> = ["1, 2, 0", "3, 0, 0", "2, 2, -1", "2, -1, 2"]
    for split in wrong_splits {
      expect forgery_breaks("result_splits_its_votes", Forged { split })
    }
  })
}

test "the database refuses a count that's only partly saved" {
  with_uncounted_motion(() => {
    whole = Forged {}.statements()
    expect break_together("counted_motion_has_result", whole[3..])
    expect break_together("result_follows_its_motion", whole[..3])

    var without_eve = Forged { totals: "3, 3, 2, 1, 0, 0, 1, 2, true" }.statements()
    without_eve.remove(2)
    expect break_together("votes_agree_with_the_roll", without_eve)
  })
}

// Each of these has totals that agree with its votes.
test "the database refuses a vote that overrules a ballot or a recusal, or invents one" {
  with_uncounted_motion(() => {
    rule = "votes_agree_with_the_roll"
    expect forgery_breaks(rule, Forged { ann: "'no', 4", cy: "'yes', 2", split: "0, 3, 0" })
    expect forgery_breaks(rule, Forged { cy: "'unused', null", eve: "'no', 4", split: "1, 2, 0" })
    expect forgery_breaks(rule, Forged { dee: "'unused', null", eve: "'recused', null" })
    expect forgery_breaks(rule, Forged { bo: "'yes', 5" })
    expect forgery_breaks(rule, Forged { bo: "'yes', 4" })
    expect forgery_breaks(rule, Forged { bo: "'yes', 3", split: "3, 0, 0" })
  })
}

test "the database checks votes against the real roll, and not a temporary table of that name" {
  with_uncounted_motion(() => {
    var forged =
      Forged { ann: "'no', 2", bo: "'no', 2", totals: "4, 3, 0, 3, 0, 1, 1, 2, true" }.statements()
    forged.insert(0, """
      create temporary table seat as
      select motion_id, member_id, recusal, replace(ballot, 'yes', 'no') as ballot from seat
      """)
    expect break_together("votes_agree_with_the_roll", forged)
  })
}

test "no trace contradicts a saved vote, even one that this build would have sent elsewhere" {
  with_uncounted_motion(() => {
    scenes.write(Forged { bo: "'unused', null", eve: "'yes', 2" }.statements())
    start([])
    bo = scenes.sign_in(3, "bo").client
    expect admin().get("/motions/1/votes").text_at("items.1.fate") == "unused"
    expect admin().get("/motions/1/votes/2").text_at("fate") == "yes"
    expect admin().get("/motions/1/votes/3").status() == 500
    expect bo.get("/motions/1/trace").status() == 500
  })
}
