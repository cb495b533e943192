import keys
import tasks
import server/scenarios { Reply, fill_in_path, served_routes, wait }
import ./scenes { Person, admin, enroll, with_server }

with scenarios
with Keys, keys.KeyChecks = scenes.test_keys()

// The ways to lose some or all of what a secretary's token allows.
type Loss = replaced_by_self | invited_by_admin | membership_ended | made_board | made_member

fn Person.suffers(self, loss: Loss) -> Reply {
  match loss {
    :replaced_by_self => @client.post("/members/{@id}/token", "")
    :invited_by_admin => admin().post("/members/{@id}/token", "")
    :membership_ended => admin().delete("/members/{@id}")
    :made_board => admin().put("/members/{@id}/role", `{"role":"board"}`)
    :made_member => admin().put("/members/{@id}/role", `{"role":"member"}`)
  }
}

// This finds each route by itself, including any that's added later. A caller is admitted before
// their inputs are read, so the status shows whether they were, though the ids and body are no use.
test "a request that's half sent when access is lost gets no further than one that's sent after" {
  set_time_limit(5m)
  loss = each(Loss.all)
  with_server(() => {
    routes = served_routes()
    expect not routes.is_empty()
    for (method, pattern) in routes {
      (ann, path) = (enroll("ann", "secretary"), copy fill_in_path(pattern, ["999"])[0])
      (half_sent, lost) = tasks.all(
        () => ann.client.with_slow_body(1s).call(method, path, "\{}"),
        () => {
          wait(200ms)
          ann.suffers(loss)
        },
      )

      expect lost.status() is 200 | 201 | 204
      expect half_sent.status() == ann.client.call(method, path, "\{}").status()
    }
  })
}

// These are the rows of README.md's table of routes. One that's for a member themselves, or a
// secretary, is tried on someone else. Any route that isn't listed is for secretaries alone.
const for_members: List<Text> = [
  "GET /healthz",
  "GET /me",
  "GET /me/proxies",
  "PUT /me/proxies",
  "GET /members",
  "GET /members/:id",
  "GET /topics",
  "GET /topics/:id/proxies",
  "PUT /topics/:id/proxies",
  "GET /motions",
  "GET /motions/:id",
  "GET /motions/:id/ballot",
  "PUT /motions/:id/ballot",
  "DELETE /motions/:id/ballot",
  "GET /motions/:id/recusals",
  "GET /motions/:id/trace",
]

const for_the_board: List<Text> = ["POST /topics", "POST /motions"]

fn may_use(role: Role, route: Str) -> Bool {
  match role {
    :member => for_members.has(route)
    :board => for_members.has(route) or for_the_board.has(route)
    :secretary => true
  }
}

test "every route is open to just the roles that README.md gives it" {
  with_server(() => {
    routes = served_routes()
    expect not routes.is_empty()
    for role in Role.all {
      ann = enroll("ann", role.name)
      for (method, pattern) in routes {
        // Recusing someone is the one right that's checked after the body has been read.
        reply = ann.client.call(method, fill_in_path(pattern, ["999"])[0], `{"reason":"A bidder"}`)
        if may_use(role, "{method} {pattern}") {
          expect reply.status() is 200 | 400 | 404
        } else {
          expect reply.status() == 403
        }
      }
    }
  })
}
