# Notes

## Open questions about the spec

- **May a recused secretary remove someone who's off the roll, but recused from the same motion?**
  Leaving ends that recusal like any other, and rule 11 says that a recused secretary never changes
  another's. So they get 403 `recused`, though they may remove anyone else who's off the roll.

## Rules that must always hold

1. Counted, abstaining and unused votes add up exactly to the eligible membership.
2. My own ballot always overrides my proxies.
3. No vote passes through a recused member, or is cast by one.
4. Nothing that's changed after a motion closes alters its result.
5. My vote only goes to proxies on my list in effect, and on to those on theirs, best rank first.
   It's unused only if no such chain reaches a ballot.
6. Nobody without my current token casts my ballot or names my proxies, and only a secretary gets the
   tally.
7. Until the count, nothing that I'm sent depends on which way another member voted.
8. A result's totals, its votes and their traces all agree, and a trace's chain and reasons are true.
9. A token that someone else issued for me never reads or changes my ballot, my proxies or anything
   else. It only gets me my own token, once. Those from before there were invitations stay full.
10. Only the admin makes a secretary, or invites one.
11. While a secretary is recused from an open motion, no request of theirs changes another member's
    seat, ballot or recusal on it, or when it closes.
12. A vote passes from a member to a standing proxy only if none of that member's topic proxies can
    take it to a ballot, and never on a topic where that member has turned the standing list off.
13. `direct`, `by_topic` and `by_standing` add up exactly to the counted and abstaining votes, and
    agree with the traces.
14. Where nobody has a standing list, every vote goes where the topic lists alone would send it.
15. Once an extension has been accepted, the old deadline never closes the motion or makes a ballot
    late.
16. An extension changes only that motion's deadline, and never brings it forward.
17. Once I've had a full token, nobody but me and the admin can issue a token or an invitation for my
    account. Whoever held a token or an invitation when this rule came in counts as having had one.
18. Nothing that an invitation is told depends on its member's ballots or proxies, or on the keys that
    they've used.
19. Every secretary but the admin can be recused from any open motion, and then has no power over it.

## Other rules

The owner has decided these:

- **Who is eligible.** Those who were members when the motion was put, less those who leave before
  it closes and those who are recused from it. So a recusal lowers the base of the quorum.
- **The list in effect** is a member's topic proxies and then, unless they've turned it off for the
  topic, the rest of their standing list. It holds for every vote that they carry, so my first
  proxy's standing proxies are tried before my own second proxy.
- **When a change applies.** A change to either list, or to `use_standing`, applies at once to the
  open motions that it bears on, and to later ones. A closed motion's traces keep their `via`.
- **Motions counted before there were standing lists** keep their figures, and show the three new
  ones too. Their proxies are all topic proxies.
- **Loops.** Each vote is followed by itself, in rank order, and never returns to someone it has
  passed. If Ann and Bo name each other first, Ann's vote goes through Bo to Bo's backup, and Bo's
  through Ann to Ann's. Ann's own backup only gets her vote if Bo has no way to a ballot.
- **The quorum.** A percentage of the eligible members, set for each motion and rounded up. Counted
  and abstaining votes make it up, whether they're direct or by proxy. A motion on which nobody votes
  never has a quorum. The service doesn't say whether a motion carried.
- **When a motion closes.** At the deadline that it was put with or last extended to, or earlier if a
  secretary closes it. Nothing reopens it.
- **Extensions.** A secretary who's recused from the motion gets 403 `recused`. Once it has closed,
  even if it hasn't been counted, an extension gets 409 `closed`.
- **A write that's still waiting for the database at the deadline is late,** though it arrived in time.
- **What an open trace shows.** Until the count, only its caster sees a ballot. Otherwise a member
  could read every ballot, by naming each colleague as proxy in turn. After the count, a member sees
  the ballot that took their vote, and secretaries see them all. Who has voted isn't secret: even
  before the count, a trace shows that of those whom it reaches, and whom they named.
- **There's no rate limit.** Each write with an `Idempotency-Key` keeps about 400 bytes for a day.
- **`GET /healthz` doesn't ask the database,** so it says `ok` while that's down.
- **Whoever has direct access to the database is trusted.**
- **Promotion to secretary doesn't end a member's token or invitation.** So the admin should invite
  whoever they promote.
- **An invitation outlasts its issuer's recusal, demotion or removal.** They can still redeem it,
  until its member does.
- **A secretary may demote or remove another.** Once demoted, the other can be invited like any
  member, so by a secretary only if they've never had a full token. A recused secretary may demote
  too, and so leave only the admin able to close the motion early.

The rest are the program's own:

- A `use_standing` of `null` gets 400, like anything else but true or false.
- Changing `use_standing` names the topic's proxies afresh, so any who have left have to be dropped.
- A proxy is another current member, named once in a list, and needn't agree to it.
- A proxy's abstention is a ballot, so no backup is tried after it.
- Someone who joins after a motion is put neither votes on it nor carries votes.
- A recused member's earlier ballot is set aside, and counts again if the recusal is lifted.
- Recusing someone again keeps the first reason.
- Off the roll, only a current secretary can be recused, even again. So once they're demoted that gets
  404, though the recusal that they have stands, and can be lifted.
- Lifting a recusal that isn't there gets 204 for anyone who could be recused, and 404 for others.
- Someone who leaves loses their token, and their place, ballot and recusal on open motions. It can't
  be undone. They stay in others' lists, where they're passed over, and can't be named again.
- A motion can't be withdrawn, or edited but for its deadline. Closing it early sets its `closes_at`
  to that moment.
- A deadline is kept to the microsecond, and anything finer is dropped.
- An extension gets 404, 409 `closed` or 403 `recused` ahead of 400 `bad_deadline`.
- A write that's being committed at the closing may be answered just after it, and counts if accepted.
- The same goes for an extension and the old deadline. While one is being committed just after that,
  a read may show the motion as `closed`, but a write waits for it.
- A request is judged by its sender's token and role as they are once all of it has arrived.
- Recusing a secretary waits for a request of theirs that it would forbid, if that has already passed
  its checks.
- A recused secretary who invites another secretary on the roll gets the code `recused`.
- Lifting one's own recusal gets 403, even on a closed motion.
- If the reply to an exchange is lost, the member needs a new invitation, from the admin.
- A member's idempotency keys carry over from one of their full tokens to the next.
- A request for a token whose `:id` isn't a number gets 404, even with an invitation.
- If a later build would send a counted vote to another caster, the saved vote stands, and its trace
  gets a 500.
- A name or a title has up to 200 characters, a recusal's reason up to 1,000, and a request's body up
  to 64 KiB.
