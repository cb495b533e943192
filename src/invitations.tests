// Who may invite whom, and what an invitation is good for. repeats.tests has what one is told under
// an `Idempotency-Key`.
import keys
import sql
import tasks
import server/scenarios { TestClient, fill_in_path, kill, served_routes, start, wait }
import server/test_db
import ./access
import ./database
import ./main
import ./scenes {
  admin, ask_for_token, enroll, enroll_four, is_refused, issue, new_member, new_motion, new_topic,
  recuse, stored_rows, three_on_a_roll, with_server, with_token,
}

with scenarios
with Keys, keys.KeyChecks = scenes.test_keys()

// ## What an invitation is good for

test "a token that a secretary issued only gets its member their own, once" {
  with_server(() => {
    (_, tess, _, bo) = enroll_four()
    (cy, budget) = (new_member("cy"), new_topic("Budget"))
    motion = new_motion(budget)
    invited = issue(tess.client, cy)

    expect is_refused(invited.votes(motion, "yes"), 403, "invitation_only")
    expect is_refused(invited.client.get("/motions/{motion}/ballot"), 403, "invitation_only")
    expect is_refused(invited.client.get("/me"), 403, "invitation_only")
    expect is_refused(invited.names(budget, [tess.id]), 403, "invitation_only")
    expect is_refused(invited.client.post("/members/{bo.id}/token", ""), 403, "invitation_only")

    expect issue(invited.client, cy).votes(motion, "no").status() == 200
    expect invited.client.get("/motions/{motion}/ballot").status() == 401
    expect invited.client.post("/members/{cy}/token", "").status() == 401
  })
}

test "the admin's invitation ends the last one, and has none of a secretary's powers" {
  with_server(() => {
    (sam, _, _, _) = enroll_four()
    path = "/motions/{new_motion(new_topic("Budget"))}"
    (first, second) = (issue(admin(), sam.id), issue(admin(), sam.id))
    expect sam.client.get("/me").status() == 401
    expect first.client.post("/members/{sam.id}/token", "").status() == 401
    expect is_refused(second.client.post("{path}/close", ""), 403, "invitation_only")
    expect admin().get(path).text_at("stage") == "open"

    exchanged = issue(second.client, sam.id)
    expect issue(exchanged.client, sam.id).client.post("{path}/close", "").status() == 200
  })
}

// This finds each route by itself, including any that's added later. The topic, the motion and the
// admin all have the id 1.
test "a token that someone else issued is refused by every route but its own exchange" {
  set_time_limit(5m)
  (role, is_from_admin) =
    each(("member", false), ("board", false), ("member", true), ("secretary", true))
  with_server(() => {
    (tess, ann) = (enroll("tess", "secretary"), new_member("ann", role))
    motion = new_motion(new_topic("Budget"))
    if is_from_admin { _ = scenes.sign_in(ann, "ann").votes(motion, "no") }
    invited = issue(if is_from_admin { admin() } else { tess.client }, ann)
    (routes, before) = (served_routes(), stored_rows())
    expect not routes.is_empty()
    for (method, pattern) in routes {
      for path in fill_in_path(pattern, ["1", "{tess.id}", "{ann}", "999"]) {
        if path == "/healthz" or "{method} {path}" == "POST /members/{ann}/token" { continue }
        expect is_refused(invited.client.call(method, path, "\{}"), 403, "invitation_only")
      }
    }

    expect stored_rows() == before
    expect issue(invited.client, ann).client.get("/me").text_at("role") == role
  })
}

// ## Who may invite whom

test "only the admin makes a secretary, or invites one" {
  with_server(() => {
    (sam, tess, _, bo) = enroll_four()
    (new_secretary, role_of_bo) = (`{"name":"cy","role":"secretary"}`, "/members/{bo.id}/role")
    expect sam.client.post("/members", new_secretary).status() == 403
    expect sam.client.put(role_of_bo, `{"role":"secretary"}`).status() == 403
    expect sam.client.post("/members/{tess.id}/token", "").status() == 403
    expect tess.client.get("/members").int_at("items.size") == 4
    expect sam.client.put(role_of_bo, `{"role":"board"}`).status() == 200

    expect admin().post("/members", new_secretary).status() == 201
    expect admin().put(role_of_bo, `{"role":"secretary"}`).status() == 200
    expect admin().post("/members/{tess.id}/token", "").status() == 201
  })
}

test "only the admin invites a member who is enrolled" {
  with_server(() => {
    (ann, bo, sam, motion) = three_on_a_roll()
    _ = ann.votes(motion, "no")
    (ballot, before) = ("/motions/{motion}/ballot", stored_rows())
    expect is_refused(ask_for_token(sam.client, ann.id), 403, "already_enrolled")
    expect stored_rows() == before
    expect ann.client.get(ballot).text_at("choice") == "no"

    expect ask_for_token(ann.client, ann.id).status() == 201
    invited = issue(admin(), ann.id)
    expect is_refused(ask_for_token(sam.client, ann.id), 403, "already_enrolled")
    expect issue(invited.client, ann.id).client.get(ballot).text_at("choice") == "no"

    expect is_refused(ask_for_token(sam.client, enroll("tess", "secretary").id), 403, none)
    _ = recuse(admin(), motion, sam.id)
    expect is_refused(ask_for_token(sam.client, bo.id), 403, "recused")
  })
}

test "a secretary invites a newcomer as often as needed, until they're enrolled" {
  with_server(() => {
    (_, _, sam, _) = three_on_a_roll()
    cy = sam.client.post("/members", `{"name":"cy"}`).int_at("id")
    (first, second) = (issue(sam.client, cy), issue(sam.client, cy))
    expect ask_for_token(first.client, cy).status() == 401
    expect issue(second.client, cy).client.get("/me").int_at("id") == cy
    expect is_refused(ask_for_token(sam.client, cy), 403, "already_enrolled")

    kill()
    start([])
    expect is_refused(ask_for_token(sam.client, cy), 403, "already_enrolled")
  })
}

// This finds each route by itself, including any that's added later. Only ending Ann's membership
// may end what she holds.
test "no route lets anyone but the admin replace what an enrolled member holds" {
  (role, is_invited_again) = (each(access.Role.all), each(false, true))
  with_server(() => {
    (ann, sender) = (enroll("ann"), enroll("sender", role.name))
    _ = new_motion(new_topic("Budget"))
    if is_invited_again { _ = issue(admin(), ann.id) }
    held: Sql = "select token_hash::text, has_invitation from account where id = {ann.id}"
    (routes, before) = (served_routes(), test_db.rows(held))
    expect not routes.is_empty()
    for (method, pattern) in routes {
      if "{method} {pattern}" == "DELETE /members/:id" { continue }
      for path in fill_in_path(pattern, ["1", "{ann.id}"]) {
        for body in ["\{}", `{"role":"board"}`, `{"reason":"A bidder"}`] {
          _ = sender.client.call(method, path, body)
          expect test_db.rows(held) == before
        }
      }
    }
  })
}

type Which = Int where 0 <= it < 2

// `renew` exchanges the member's invitation, or replaces their full token.
type Step =
  | admin_invites(Which)
  | secretary_invites(Which)
  | renew(Which)
  | set_role(Which, Role)
  | restart

type Role = member | board | secretary
type History = List<Step> where 8 <= it.size <= 24

data Member {
  id: Int,
  role: Role = :member,
  held: TestClient? = none,
  has_had_full_token: Bool = false,
}

fn Member.is_invited_by(edit self, secretary: TestClient) {
  before = stored_rows()
  reply = ask_for_token(secretary, @id)
  if @role == :secretary or @has_had_full_token {
    expect is_refused(reply, 403, if @role == :secretary { none } else { "already_enrolled" })
    expect stored_rows() == before
  } else {
    expect reply.status() == 201
    @held = with_token("holder", reply.text_at("token"))
  }
}

fn Member.renews(edit self) {
  @held = issue(@held else return, @id).client
  @has_had_full_token = true
}

test "a secretary can invite a member until they've had a full token, and never again" (
  history: History,
) {
  set_time_limit(5m)
  with_server(() => {
    sam = enroll("sam", "secretary").client
    var members = [Member { id: new_member("cy") }, Member { id: new_member("di") }]
    for step in history {
      match step {
        :admin_invites(at) => members[at].held = issue(admin(), members[at].id).client
        :secretary_invites(at) => members[at].is_invited_by(sam)
        :renew(at) => members[at].renews()
        :set_role(at, role) => {
          path = "/members/{members[at].id}/role"
          expect admin().put(path, "\{\"role\":\"{role.name}\"}").status() == 200
          members[at].role = role
        }
        :restart => {
          kill()
          start([])
        }
      }
    }

    for edit member in members {
      member.is_invited_by(sam)
      member.renews()
    }
  })
}

test "of a first exchange and a secretary's new invitation at once, just one succeeds" {
  with_server(() => {
    (sam, cy) = (enroll("sam", "secretary").client, new_member("cy"))
    invitation = issue(sam, cy).client
    (is_exchange_first, gap) = (each(true, false), each(0ms, 3ms, 10ms, 30ms, 60ms, 200ms))
    (exchanged, invited) = tasks.all(
      () => {
        if not is_exchange_first { wait(gap) }
        ask_for_token(invitation, cy)
      },
      () => {
        if is_exchange_first { wait(gap) }
        ask_for_token(sam, cy)
      },
    )

    if exchanged.status() == 201 {
      expect is_refused(invited, 403, "already_enrolled")
      expect with_token("cy", exchanged.text_at("token")).get("/me").status() == 200
    } else {
      expect exchanged.status() == 401 and invited.status() == 201
    }
  })
}

test "the database refuses to forget that someone has had a full token" {
  with_server(() => {
    (ann, cy) = (enroll("ann").id, new_member("cy"))
    _ = issue(admin(), ann)
    expect scenes.breaks("enrollment_is_final", "update account set is_enrolled = false")
    expect scenes.breaks(
      "full_token_enrolls",
      "update account set token_hash = sha256('cy') where id = {cy}",
    )
  })
}

// ## Upgrades

test "whoever holds a token or an invitation at the upgrade is enrolled, and it still works" {
  // Each token is its holder's name. Cy's is an invitation, and Di has never been invited.
  accounts: Sql = """
    insert into account (name, role, is_member, token_hash, has_invitation) values
      ('ann', 'member', true, sha256('ann'), false), ('sam', 'secretary', true, sha256('sam'), false),
      ('cy', 'member', true, sha256('cy'), true), ('di', 'member', true, null, false)
    """
  (ann, cy, di) = (2, 4, 5)
  test_db.run(main.main, database.before_enrollment, inserts: [accounts], () => {
    sam = with_token("sam", "sam")
    for id in [ann, cy] {
      expect is_refused(ask_for_token(sam, id), 403, "already_enrolled")
    }

    expect ask_for_token(sam, di).status() == 201
    expect with_token("ann", "ann").get("/me").int_at("id") == ann
    expect issue(with_token("cy", "cy"), cy).client.get("/me").int_at("id") == cy
  })
}

test "a token that was issued before there were invitations is still a full token" {
  // The earlier build issued this token, and saved this hash for it.
  ann = scenes.Person { id: 2, client: with_token("ann", "a3c397bab52f7f8300dfed72ae533c7c") }
  account: Sql = """
    insert into account (name, role, is_member, token_hash) values ('ann', 'member', true,
      decode('493d31121412ed4a50ea715bcf4ed0bf128ac05d3eb7527cf38347c70f1b9b6f', 'hex'))
    """
  test_db.run(main.main, database.before_invitations, inserts: [account], () => {
    expect ann.votes(new_motion(new_topic("Budget")), "no").status() == 200
  })
}
