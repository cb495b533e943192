// Who can get into an account, whatever has happened to it since it was added.
import keys
import tasks
import server/scenarios { TestClient, kill, start, wait }
import ./scenes {
  admin, ask_for_token, enroll, is_refused, issue, new_member, stored_rows, with_server, with_token,
}

with scenarios
with Keys, keys.KeyChecks = scenes.test_keys()

type Which = Int where 0 <= it < 2

// `renew` exchanges the member's invitation, or replaces their full token.
type Step =
  | admin_invites(Which)
  | secretary_invites(Which)
  | renew(Which)
  | set_role(Which, Role)
  | restart

type Role = member | board | secretary
type History = List<Step> where 8 <= it.size <= 24

data Member {
  id: Int,
  role: Role = :member,
  held: TestClient? = none,
  has_had_full_token: Bool = false,
}

fn Member.is_invited_by(edit self, secretary: TestClient) {
  before = stored_rows()
  reply = ask_for_token(secretary, @id)
  if @role == :secretary or @has_had_full_token {
    expect is_refused(reply, 403, if @role == :secretary { none } else { "already_enrolled" })
    expect stored_rows() == before
  } else {
    expect reply.status() == 201
    @held = with_token("holder", reply.text_at("token"))
  }
}

fn Member.renews(edit self) {
  @held = issue(@held else return, @id).client
  @has_had_full_token = true
}

test "a secretary can invite a member until they've had a full token, and never again" (
  history: History,
) {
  set_time_limit(5m)
  with_server(() => {
    sam = enroll("sam", "secretary").client
    var members = [Member { id: new_member("cy") }, Member { id: new_member("di") }]
    for step in history {
      match step {
        :admin_invites(at) => members[at].held = issue(admin(), members[at].id).client
        :secretary_invites(at) => members[at].is_invited_by(sam)
        :renew(at) => members[at].renews()
        :set_role(at, role) => {
          path = "/members/{members[at].id}/role"
          expect admin().put(path, "\{\"role\":\"{role.name}\"}").status() == 200
          members[at].role = role
        }
        :restart => {
          kill()
          start([])
        }
      }
    }

    for edit member in members {
      member.is_invited_by(sam)
      member.renews()
    }
  })
}

test "of a first exchange and a secretary's new invitation at once, just one succeeds" {
  with_server(() => {
    (sam, cy) = (enroll("sam", "secretary").client, new_member("cy"))
    invitation = issue(sam, cy).client
    (is_exchange_first, gap) = (each(true, false), each(0ms, 3ms, 10ms, 30ms, 60ms, 200ms))
    (exchanged, invited) = tasks.all(
      () => {
        if not is_exchange_first { wait(gap) }
        ask_for_token(invitation, cy)
      },
      () => {
        if is_exchange_first { wait(gap) }
        ask_for_token(sam, cy)
      },
    )

    if exchanged.status() == 201 {
      expect is_refused(invited, 403, "already_enrolled")
      expect with_token("cy", exchanged.text_at("token")).get("/me").status() == 200
    } else {
      expect exchanged.status() == 401 and invited.status() == 201
    }
  })
}

test "the database refuses to forget that someone has had a full token" {
  with_server(() => {
    (ann, cy) = (enroll("ann").id, new_member("cy"))
    _ = issue(admin(), ann)
    expect scenes.breaks("enrollment_is_final", "update account set is_enrolled = false")
    expect scenes.breaks(
      "full_token_enrolls",
      "update account set token_hash = sha256('cy') where id = {cy}",
    )
  })
}
