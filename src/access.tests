import keys
import tasks
import server/scenarios { Reply, fill_in_path, served_routes, wait }
import ./scenes { Person, admin, enroll, with_server }

with scenarios
with Keys, keys.KeyChecks = scenes.test_keys()

// The ways to lose some or all of what a secretary's token allows.
type Loss = replaced_by_self | replaced_by_secretary | membership_ended | made_board | made_member

fn Person.suffers(self, loss: Loss) -> Reply {
  match loss {
    :replaced_by_self => @client.post("/members/{@id}/token", "")
    :replaced_by_secretary => admin().post("/members/{@id}/token", "")
    :membership_ended => admin().delete("/members/{@id}")
    :made_board => admin().put("/members/{@id}/role", `{"role":"board"}`)
    :made_member => admin().put("/members/{@id}/role", `{"role":"member"}`)
  }
}

// This finds each route by itself, including any that's added later. A caller is admitted before
// their inputs are read, so the status shows whether they were, though the ids and body are no use.
test "a request that's half sent when access is lost gets no further than one that's sent after" {
  set_time_limit(5m)
  loss = each(Loss.all)
  with_server(() => {
    routes = served_routes()
    expect not routes.is_empty()
    for (method, pattern) in routes {
      (ann, path) = (enroll("ann", "secretary"), copy fill_in_path(pattern, ["999"])[0])
      (half_sent, lost) = tasks.all(
        () => ann.client.with_slow_body(1s).call(method, path, "\{}"),
        () => {
          wait(200ms)
          ann.suffers(loss)
        },
      )

      expect lost.status() is 200 | 201 | 204
      expect half_sent.status() == ann.client.call(method, path, "\{}").status()
    }
  })
}
