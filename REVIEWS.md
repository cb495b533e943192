# Reviews

## 2027-01-07, at 5333ceb

I read the code, and tried the built program on Postgres 15:

- Odd text, numbers, times and pages, strangers, and repeats under an `Idempotency-Key`.
- 60 random motions against a model of my own, with both kinds of list, recusals, leavers and
  extensions, and README.md's example.
- At 10,000 members: 64 voters at once across an extension, a deadline and an early closing; putting,
  extending, closing and counting while others write, on one copy and on two; 200 traces at once; and
  a stop and a kill during three counts. A tangled roll with no ballot took 14 seconds to count.
- A ballot that stalls across an early closing, and one that stalls across the deadline.

I saw no wrong result or trace, no lost ballot and no 5xx. I didn't try an upgrade from an old build.

### Bugs

**1. An invitation can find out its member's ballot on an open motion, and their proxies.** It takes
a guess at an `Idempotency-Key` that the member used in the last day, so random keys are safe.

- Input: Ann sends `PUT /motions/8/ballot` with `{"choice": "no"}` and `Idempotency-Key: ballot-8`.
  Sam, a secretary, invites her. With that invitation, unredeemed, he sends the same request and key
  three times, with `yes`, `no` and `abstain`.
- Right answer: 403 `invitation_only` each time. README.md says so of any request but the exchange.
  By NOTES.md, an invitation never reads a ballot or proxies (rule 9), and nothing that's sent before
  the count depends on which way another member voted (rule 7).
- What it did: 403 for `yes` and `abstain`, and 409 `already_done` for `no`. `PUT /me/proxies` under
  the key `2` gave away her standing list in the same way. The invitation still worked for Ann
  afterwards. Sam could learn as much by redeeming it, but that's logged as a second replacement.

**2. A deadline in the last second of the year 9999 is refused.** This is slight.

- Input: `"closes_at": "9999-12-31T23:59:59.999Z"`, a common way to say "no deadline", in
  `POST /motions/:id/extend` or `POST /motions`.
- Right answer: 200 or 201. README.md only refuses a time that's past the year 9999.
- What it did: 400 `bad_deadline`. `9999-12-31T23:59:59Z` is accepted.

### Gaps for the owner to decide

I saw each of these. README.md or NOTES.md allows for them, but they could hurt a member.

- **A secretary can take over a ballot, and then hand over a real invitation.** Sam invited Ann,
  redeemed that, read her `no`, changed it to `yes`, and invited her again. Her exchange worked as
  usual, and her ballot stayed `yes`. "Limits that remain" says that she'd have no working token or be
  handed a full one, and neither was so. Exchanging doesn't warn her, or undo what he did.
- **A recused secretary can still vote, as someone else.** Sam invited Cy, was recused, and then
  redeemed the invitation and cast Cy's ballot on that motion. He could also demote the other
  secretary.
- **A secretary who joined after a motion was put can't be recused from it.** The admin and the
  secretary both got 404, since he has no seat. He then recused one voter, removed the other and
  closed the motion, so two `yes` ballots became none. Neither page spells this out.
- **An invitation outlasts a promotion.** Sam added and invited a member, the admin promoted them, and
  Sam redeemed the invitation for a second secretary's account.
- **A ballot that arrives in time can be late.** One that was sent a second before the deadline, and
  waited for a lock, got 409 `closed`. The service causes such waits itself: at 10,000 members, with
  others writing, putting a motion or saving a count held up their writes for as long as 0.8 s.

## 2027-01-07, at 0d5fcdc

I read the code, and tried what the review above didn't, on Postgres 15:

- Upgrades from the builds before invitations (516d3e2) and before extensions (9d241db), with two
  copies starting at once. They had open, overdue and counted motions, old tokens and used keys. I
  also ran 9d241db beside today's build, across an extension.
- A database that's down or silent across a deadline, lost replies to commits, a copy that's frozen
  during a count, and a dump and restore.
- 40 motions with one deadline at 10,000 members, while 32 callers voted, changed lists, recused,
  invited and removed members. All 10,736 ballots were counted as last accepted. Also 300 small
  motions with one deadline.
- An empty roll, a roll that's all recused, 64 callers adding members, 16 at once under one key, and
  deadlines that have a leap second or nanoseconds.

**I found no new bug.** The code hasn't changed, so the two above still stand. I didn't try a
connection pooler, another version of Postgres or a build from `stet release`.

### Gaps for the owner to decide

- **A ballot that arrives in time can be late on a small roll too, if the database is far away.** I
  had 100 members and 10 open motions, and added 5 ms to each trip to the database. Fifty members
  changed their standing lists, and just after that the other 50 voted, 2 seconds before the
  deadline. 15 of those ballots got 409 `closed`. None did with 1 ms added, or with no lists changing.
  NOTES.md allows this, but the wait can be much longer than the 0.8 s above: with a local database,
  10,000 members and over 80 open motions, one ballot took 5 seconds.
- **Putting several motions at once can fail on the largest roll.** With 10,000 members who each had
  3 topic and 3 standing proxies, I put 16 motions, 8 at a time. In each of three runs, 2 to 4 got
  503, and weren't saved. One at a time, none failed. README.md doesn't say to retry a 503.
- **`GET /healthz` says `ok` while the database is down,** and other requests get 503. So a monitor
  wouldn't notice that nobody can vote, and the deadline passes all the same.
- **A key can keep far more than the 400 bytes that NOTES.md gives,** where it says that there's no
  rate limit. A motion with 60 KB of text kept 60 KB. Only the board and secretaries can put one.
- **Topics can look alike.** `Budget`, `budget` and `Budget` with a space after it were three topics.
  A motion that's put under the wrong one goes by none of the proxies that members named for the
  right one, and it can't be edited or withdrawn.
