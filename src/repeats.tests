// What a request under an `Idempotency-Key` is told, when its account has used that key before.
import keys
import tasks
import server/scenarios { wait }
import ./scenes { Person, admin, is_forbidden, issue, three_on_a_roll, with_server }

with scenarios
with Keys, keys.KeyChecks = scenes.test_keys()

fn Person.under(self, key: Str) -> Person {
  Person { id: @id, client: @client.with_header("idempotency-key", key) }
}

test "an invitation can't guess at a ballot or a list by its key, and the member's retries work" {
  with_server(() => {
    (ann, bo, sam, motion) = three_on_a_roll()
    expect ann.under("ballot-8").votes(motion, "no").status() == 200
    expect ann.under("2").names_standing([bo.id]).status() == 200
    invited = issue(admin(), ann.id)
    guesses = [
      invited.under("ballot-8").votes(motion, "yes"),
      invited.under("ballot-8").votes(motion, "no"),
      invited.under("ballot-8").votes(motion, "abstain"),
      invited.under("unused").votes(motion, "no"),
      invited.under("2").names_standing([bo.id]),
      invited.under("2").names_standing([sam.id]),
    ]

    for reply in guesses {
      expect is_forbidden(reply, "invitation_only") and reply.body == guesses[0].body
    }

    again = issue(invited.client, ann.id)
    expect again.votes(motion, "abstain").status() == 200
    repeat = again.under("ballot-8").votes(motion, "no")
    expect repeat.status() == 200 and repeat.text_at("choice") == "no"
    expect again.client.get("/motions/{motion}/ballot").text_at("choice") == "abstain"
    reused = again.under("ballot-8").votes(motion, "yes")
    expect reused.status() == 409 and reused.text_at("code") == "key_reused"
  })
}

test "a token that's replaced while its guess is half sent isn't told whether it was right" {
  with_server(() => {
    (ann, _, _, motion) = three_on_a_roll()
    thief = Person { id: ann.id, client: ann.client.with_slow_body(2s) }
    (guess, _) = tasks.all(
      () => thief.under("ballot-8").votes(motion, "no"),
      () => {
        wait(200ms)
        issue(ann.client, ann.id).under("ballot-8").votes(motion, "no")
      },
    )

    expect guess.status() == 401
  })
}
