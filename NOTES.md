# Notes

## Open questions about the spec

- **Who is eligible?** Those who were members when the motion was put, less those who leave before
  it closes and those who are recused from it. So a recusal lowers the base of the quorum.
- **Which way does a vote go round a loop?** Each vote is followed by itself, in rank order, and
  never returns to someone it has passed. If Ann and Bo name each other first, Ann's vote goes
  through Bo to Bo's backup, and Bo's through Ann to Ann's. Ann's own backup only gets her vote if
  Bo has no way to a ballot.
- **What is the quorum?** A percentage of the eligible members, set for each motion and rounded up.
  Counted and abstaining votes make it up, whether they're direct or by proxy. A motion on which
  nobody votes never has a quorum. The service doesn't say whether a motion carried, since the spec
  gives no majority.
- **When does a motion close?** At the deadline that it was put with, or earlier if a secretary
  closes it. Nothing reopens it.
- **How secret is a ballot?** Until the count, only its caster sees it. Otherwise a member could
  read every ballot, by naming each colleague as proxy in turn. After the count, a member sees the
  ballot that took their vote, and secretaries see them all.

## Rules that must always hold

1. Counted, abstaining and unused votes add up exactly to the eligible membership.
2. My own ballot always overrides my proxies.
3. No vote passes through a recused member, or is cast by one.
4. Nothing that's changed after a motion closes alters its result.
5. My vote only goes to proxies whom I named, and on to those whom they named, best rank first. It's
   unused only if no such chain reaches a ballot.
6. Nobody else casts my ballot or names my proxies, and only a secretary gets the tally.
