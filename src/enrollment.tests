// Who can get into an account, whatever has happened to it since it was added.
import keys
import server/scenarios { TestClient, kill, start }
import ./scenes {
  admin, ask_for_token, enroll, is_forbidden, issue, new_member, stored_rows, with_server,
  with_token,
}

with scenarios
with Keys, keys.KeyChecks = scenes.test_keys()

type Which = Int where 0 <= it < 2

// `renew` exchanges the member's invitation, or replaces their full token.
type Step =
  | admin_invites(Which)
  | secretary_invites(Which)
  | renew(Which)
  | set_role(Which, Role)
  | restart

type Role = member | board | secretary
type History = List<Step> where 8 <= it.size <= 24

data Member {
  id: Int,
  role: Role = :member,
  held: TestClient? = none,
  has_had_full_token: Bool = false,
}

fn Member.is_invited_by(edit self, secretary: TestClient) {
  before = stored_rows()
  reply = ask_for_token(secretary, @id)
  if @role == :secretary or @has_had_full_token {
    expect is_forbidden(reply, if @role == :secretary { "forbidden" } else { "already_enrolled" })
    expect stored_rows() == before
  } else {
    expect reply.status() == 201
    @held = with_token("holder", reply.text_at("token"))
  }
}

fn Member.renews(edit self) {
  @held = issue(@held else return, @id).client
  @has_had_full_token = true
}

test "a secretary can invite a member until they've had a full token, and never again" (
  history: History,
) {
  set_time_limit(5m)
  with_server(() => {
    sam = enroll("sam", "secretary").client
    var members = [Member { id: new_member("cy") }, Member { id: new_member("di") }]
    for step in history {
      match step {
        :admin_invites(at) => members[at].held = issue(admin(), members[at].id).client
        :secretary_invites(at) => members[at].is_invited_by(sam)
        :renew(at) => members[at].renews()
        :set_role(at, role) => {
          path = "/members/{members[at].id}/role"
          expect admin().put(path, "\{\"role\":\"{role.name}\"}").status() == 200
          members[at].role = role
        }
        :restart => {
          kill()
          start([])
        }
      }
    }

    for edit member in members {
      member.is_invited_by(sam)
      member.renews()
    }
  })
}
