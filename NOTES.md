# Notes

No question about the spec is open.

## Rules that must always hold

1. Counted, abstaining and unused votes add up exactly to the eligible membership. `direct`,
   `by_topic` and `by_standing` add up exactly to the counted and abstaining votes.
2. My own ballot always overrides my proxies.
3. No vote passes through a recused member, or is cast by one.
4. Nothing that's changed after a motion closes alters its result.
5. My vote only goes to proxies on my list in effect, and on to those on theirs, best rank first.
   It passes from a member to a standing proxy only if none of their topic proxies can take it to a
   ballot, and never where they've turned that list off. It's unused only if no chain reaches a ballot.
6. Nobody without my current token casts my ballot or names my proxies, and only a secretary gets the
   tally.
7. Until the count, nothing that I'm sent depends on which way another member voted.
8. A result's figures, its votes and their traces all agree, and a trace's chain and reasons are true.
9. An invitation only gets its member their own token, once. It reads and changes nothing else, and
   nothing that it's told depends on their ballots, their proxies or the keys that they've used.
10. Only the admin makes a secretary, or invites one. Once I've had a full token, nobody but me and the
    admin can issue a token or an invitation for my account.
11. Every secretary but the admin can be recused from any open motion. While it's open, no request of
    theirs then changes another member's seat, ballot or recusal on it, or when it closes.
12. An extension changes only its own motion's deadline, and never brings that forward. Once it has
    been accepted, the old deadline never closes the motion or makes a ballot late.

## Other rules

These are the ones that neither SPEC.md nor README.md gives. The owner has decided the first group.

- **Loops.** Each vote is followed by itself, in rank order, and never returns to someone it has
  passed. If Ann and Bo name each other first, Ann's vote goes through Bo to Bo's backup, and Bo's
  through Ann to Ann's. Ann's own backup only gets her vote if Bo has no way to a ballot.
- **What a trace gives away.** Until the count, only its caster sees a ballot. Otherwise a member
  could read every ballot, by naming each colleague as proxy in turn. After the count, a member sees
  the ballot that took their vote, and secretaries see them all. Who has voted isn't secret: even
  before the count, a trace shows that of those whom it reaches, and whom they named.
- **A write with an `Idempotency-Key` keeps its reply for a day.** That's usually a few hundred bytes,
  but a long motion has kept 60 KB.
- **An invitation outlasts its issuer's recusal, demotion or removal.** They can still redeem it,
  until its member does.
- **A secretary may demote or remove another.** Once demoted, the other can be invited like any
  member, so by a secretary only if they've never had a full token. A recused secretary may demote
  too, and so leave only the admin able to close the motion early.
- **Off the roll, only a current secretary can be recused, even again.** So once they're demoted that
  gets 404, though the recusal that they have can still be lifted.

The rest are the program's own:

- A `use_standing` of `null` gets 400, like anything else but true or false.
- A proxy is another current member, named once in a list, and needn't agree to it. Changing
  `use_standing` names the topic's proxies afresh, so any who have left have to be dropped.
- A proxy's abstention is a ballot, so no backup is tried after it.
- A recused member's earlier ballot is set aside, and counts again if the recusal is lifted. They can
  still read it or withdraw it.
- Recusing someone again keeps the first reason.
- Lifting a recusal that isn't there gets 204 for anyone who could be recused, and 404 for others.
  Lifting one's own gets 403, even on a closed motion.
- Someone who leaves loses their token, and their ballot and recusal on open motions. It can't be
  undone. They can still be looked up by id, and stay in others' lists, but can't be named again.
- Closing a motion early sets its `closes_at` to that moment.
- A deadline is kept to the microsecond, and anything finer is dropped.
- An extension gets 404, 409 `closed` or 403 `recused` ahead of 400 `bad_deadline`.
- A write that's being committed at the closing may be answered just after it, and counts if accepted.
  That includes an extension: just after the old deadline a read may show the motion as `closed`, but
  a write waits for the extension.
- A request is judged by its sender's token and role as they are once all of it has arrived.
- Recusing a secretary waits for a request of theirs that it would forbid, if that has already passed
  its checks.
- A recused secretary who invites another secretary on the roll gets the code `recused`.
- If the reply to an exchange is lost, the member needs a new invitation, from the admin.
- A member's idempotency keys carry over from one of their full tokens to the next.
- A request for a token whose `:id` isn't a number gets 404, even with an invitation.
- If a later build would send a counted vote to another caster, the saved vote stands, and its trace
  gets a 500.
- A name or a title has 1 to 200 characters, a recusal's reason 1 to 1,000, and a request's body up to
  64 KiB.
