# Proxy Vote Chains

This is a voting service for a software foundation whose members would often rather trust a colleague
than study every motion. The board puts motions, and each member either casts a ballot or leaves their
vote to proxies whom they have ranked. A proxy who doesn't vote passes it onward to their own proxies.
The service follows each vote to a ballot, and tries backups around loops and around members who are
recused for a conflict of interest. Secretaries then get the tally and the quorum result, and each
member can trace where their own vote went.

It's an HTTP API that keeps its data in Postgres 14 or later. SPEC.md has the brief, NOTES.md has the
finer rules, and AGENTS.md is for whoever changes the code.

## Running a vote

Run these commands from the project's top folder. They build the service, and start it at
http://127.0.0.1:8080 on a development database. Whoever has `ADMIN_TOKEN` is the admin, who is a
secretary with no vote.

    stet build
    export ADMIN_TOKEN=$(openssl rand -hex 16)
    kit/bin/with-database tmp/main &
    until curl -so /dev/null 127.0.0.1:8080/healthz; do sleep 1; done

The rest of the example goes in the same shell, and its ids assume that the database is new. First the
admin adds Ann, Bo and Cy, who get the ids 2, 3 and 4. Bo is on the board. The admin invites each of
them, and each exchanges the invitation for a token of their own.

    call() { curl -s -H "Authorization: Bearer $1" -X "$2" "127.0.0.1:8080$3" ${4:+--json} ${4:+"$4"}; echo; }
    token() { call $1 POST /members/$2/token | cut -d'"' -f4; }
    call $ADMIN_TOKEN POST /members '{"name": "Ann"}'
    call $ADMIN_TOKEN POST /members '{"name": "Bo", "role": "board"}'
    call $ADMIN_TOKEN POST /members '{"name": "Cy"}'
    ann=$(token $(token $ADMIN_TOKEN 2) 2)
    bo=$(token $(token $ADMIN_TOKEN 3) 3)
    cy=$(token $(token $ADMIN_TOKEN 4) 4)

Bo adds the topic Budget, and Ann names him as her proxy for it. Cy names Ann as a standing proxy, who
covers every topic.

    call $bo POST /topics '{"name": "Budget"}'
    call $ann PUT /topics/1/proxies '{"proxies": [3]}'
    call $cy PUT /me/proxies '{"proxies": [2]}'

Bo puts a motion and votes for it. The admin closes it early, and waits for the count.

    call $bo POST /motions '{"topic_id": 1, "title": "Adopt the budget", "quorum_percent": 50, "closes_at": "2099-01-01T00:00:00Z"}'
    call $bo PUT /motions/1/ballot '{"choice": "yes"}'
    call $ADMIN_TOKEN POST /motions/1/close
    until call $ADMIN_TOKEN GET /motions/1 | grep -q counted; do sleep 1; done

Finally the admin reads the result, Cy traces her vote, and the service is stopped.

    call $ADMIN_TOKEN GET /motions/1/result
    call $cy GET /motions/1/trace
    kill $!

Bo's ballot has taken all three votes, and Cy's reached him by way of Ann:

    {"eligible":3,"counted":3,"yes":3,"no":0,"abstaining":0,"unused":0,"recused":0,"quorum_needed":2,"has_quorum":true,"direct":1,"by_topic":1,"by_standing":1}
    {"is_final":true,"fate":"yes","cast_by":3,"chain":[{"member_id":4,"via":null,"passed_over":[]},{"member_id":2,"via":"standing","passed_over":[]},{"member_id":3,"via":"topic","passed_over":[]}]}

## Routes

Every route but `GET /healthz` needs a token, which is sent as `Authorization: Bearer`. A member's
role is `member`, `board` or `secretary`, and a secretary may also do what the board does.

| Route | Who | Body, or what it gives |
|-|-|-|
| `GET /healthz` | Anyone | |
| `GET /me`, `/members`, `/members/:id` | Anyone signed in | |
| `POST /members` | Secretary | `name`, and optionally `role` |
| `PUT /members/:id/role` | Secretary | `role` |
| `POST /members/:id/token` | That member, or a secretary | A full token for oneself, or an invitation for another. It ends the member's last one |
| `DELETE /members/:id` | Secretary | Ends the membership |
| `GET /topics`, `/motions`, `/motions/:id` | Anyone signed in | |
| `POST /topics` | Board | `name` |
| `GET`, `PUT /me/proxies` | A member, for themselves | Their standing `proxies`: members' ids, best first. `[]` withdraws them |
| `GET`, `PUT /topics/:id/proxies` | A member, for themselves | The topic's `proxies`, likewise, and optionally `use_standing`. The reply has both, and `in_effect` |
| `POST /motions` | Board | `topic_id`, `title`, `quorum_percent`, `closes_at`, and optionally `text` |
| `GET`, `PUT`, `DELETE /motions/:id/ballot` | A member, for themselves | `choice`: `yes`, `no` or `abstain` |
| `GET /motions/:id/recusals` | Anyone signed in | |
| `PUT /motions/:id/recusals/:member_id` | That member, or a secretary | `reason` |
| `DELETE /motions/:id/recusals/:member_id` | Another who is a secretary | |
| `POST /motions/:id/close` | Secretary | Closes it before its deadline |
| `POST /motions/:id/extend` | Secretary | A later `closes_at`. The reply is the motion |
| `GET /motions/:id/result` | Secretary | The totals and the quorum |
| `GET /motions/:id/votes` | Secretary | Each member's vote, and whose ballot took it |
| `GET /motions/:id/votes/:member_id` | Secretary | That member's trace |
| `GET /motions/:id/trace` | A member, for themselves | Their trace |

A route that lists things replies with `items`. It takes `?limit=`, and goes on with `?after=` and the
last page's `next`. To retry a write safely, send it with an `Idempotency-Key` header.

### Tokens and invitations

A token that's issued for someone else is an invitation. It serves only for `POST /members/:id/token`
on its own member, which gives a full token and ends the invitation. Any other signed-in request with
it gets 403 `invitation_only`, whatever `Idempotency-Key` it has.

A secretary may invite a newcomer as often as needed. Once a member has had a full token, only the
admin may invite them, as when they've lost it. A secretary then gets 403 `already_enrolled`, unless
another refusal such as `recused` applies. Only the admin may give the role `secretary`, or invite
someone who has it.

### Topics and proxies

A new topic gets 409 `name_taken` if its name matches an existing one's, ignoring all spaces (U+0020)
and the case of A to Z. Names are kept as they were sent.

A member's list `in_effect` on a topic has their topic proxies and then their standing proxies.
Someone who is in both comes once, as a topic proxy. While `use_standing` is false, the list has the
topic proxies alone. That setting starts as true, and stays as it was if a request leaves it out.

The list in effect also holds for every vote that its member carries. So if Ann names Bo and then Cy,
Bo's standing proxies are tried before Cy. Any change applies at once to open motions, and never to
closed ones.

### Motions

A motion's roll has those who were members when it was put, less any who leave before it closes. Its
`stage` goes from `open` to `closed` at its deadline, or earlier if a secretary closes it. The stage
becomes `counted` after that, usually within a second. A motion can't be withdrawn or reopened.

A secretary can extend an open motion as often as needed. It then goes on as if it had been put with
the later deadline, with the same roll and ballots. A time that isn't later than the present deadline,
or is past the year 9999 in UTC, gets 400 `bad_deadline`. Once the motion has closed, whether or not
it has been counted, the reply is 409 `closed`.

### Recusals

A member who is recused from a motion has no vote on it, and carries nobody else's.

While a secretary is recused from an open motion, they get 403 `recused` if they try to close or
extend it, or to make or lift another member's recusal from it. They get the same if they try to invite
or remove another member who's on its roll, or to remove another who's recused from it. What they did
before stands, and they keep their other powers.

A secretary who joined after a motion was put can be recused from it too, and that outlasts a demotion.
It's listed with the motion's recusals, but they have no vote, so no result, vote or trace shows it.
Recusing the admin, or anyone else who's off the roll, gets 404.

### Results and traces

The result and the votes get 409 until the motion has been counted. The `eligible` members are those
on the roll who aren't recused. Each of their votes is `counted` as yes or no, or is `abstaining`, or
is `unused` because it reached no ballot. The quorum is the motion's percentage of the eligible
members, rounded up, and at least one. Counted and abstaining votes make it up, whether they're direct
or by proxy. The service doesn't say whether a motion carried.

A result also splits the counted and abstaining votes into `direct` (the member's own ballot),
`by_topic` (through topic proxies alone) and `by_standing` (with at least one step to a standing proxy).

A trace's `fate` is `yes`, `no`, `abstain`, `unused` or `recused`. It's `sealed` instead if a proxy's
ballot has the vote and the motion hasn't been counted. Each link in its `chain` lists the
better-ranked proxies who were `passed_over`, as `recused`, `not_on_roll`, `loops_back` (they're on the
chain already) or `dead_end` (every way from them stops short of a ballot, or leads back to the chain).
Links and passed-over proxies have a `via`, which is `topic` or `standing`, for the list that named
them. On the first link it's `null`.

## Running it in production

Build the service with `stet release`, and run the program in out/. It needs `DATABASE_URL` and an
`ADMIN_TOKEN` of 16 bytes or more. It also takes `HOST`, `PORT` and `HOSTS`, which lists the names that
it answers to. Any number of copies can share the database. The service has no rate limit, so one
belongs in front of it.

**To upgrade,** stop every old copy, and then start the new build, which brings the database up to
date. An old copy that kept running would ignore the rules that it doesn't know, and one from before
`already_enrolled` won't start again afterwards. If you upgrade from a build as old as that, whoever
holds a token or an invitation counts as having had a full token. What they hold still works, even for
a secretary who kept a copy, and tokens from before there were invitations are full tokens. So members
should replace theirs. Topics whose names already match stay separate, and results from before there
were standing lists gain `direct`, `by_topic` and `by_standing`, with every proxy as a topic proxy.

## Limits

### Size and load

- There may be 10,000 members, each with 10 proxies for a topic and 10 standing ones.
- A tangled roll of that size with no ballot has taken 14 seconds to count. A trace took about 0.1
  seconds, even one that passes through every member, which is 11 MB.
- A ballot counts when it's saved, and not when it's sent. Under load it can wait for seconds, so one
  that's sent just before the deadline can get 409 `closed`. The same goes for any other write.
- A request that gets 503 should be retried. That can happen when many motions are put at once on a
  large roll.
- `GET /healthz` says nothing of the database. It answers `ok` while that's down and nobody can vote,
  and deadlines pass all the same.

### Trust

- The admin is fully trusted, and so is anyone with direct access to the database. Only the service
  should hold the database's password.
- A secretary can redeem a member's first invitation themselves, and then act as that member. The
  member then has no working token, or is handed a full one. So members should always exchange what
  they're handed, and then check their ballots and proxies. One with no working token should ask the
  admin.
- The admin should invite whoever they promote to secretary. Promotion doesn't end a member's token or
  invitation, so a secretary who held one would otherwise have a second secretary's account.
- Topics can still look alike, as with `Été` and `été`, a tab or a no-break space, or letters from
  another alphabet. A motion that's put under the wrong one misses the proxies that members named for
  the right one.

## What's proved, and what's tested

A rule that's proved holds for every input, and `stet prove` checks the proofs. Other rules are checked
by the database as it runs, or are only tested, by `stet test --scripts`. In short, how a roll is
counted and traced is proved, and the way that it's stored and read is only checked or tested.

### Proved

These are proved of the count, for every roll in which nobody has two seats:

- Counted, abstaining and unused votes add up exactly to the members who aren't recused.
- The vote of a member who has a ballot, and isn't recused, counts as that ballot says.
- No vote passes through a recused member, or is cast by one.
- A vote only goes to named proxies, and stops at the first ballot. A backup gets it only if no
  better-ranked proxy can reach a ballot without looping back, and it's unused only if no chain
  reaches a ballot. Following it always ends.
- A member's proxies are their topic list and then, if it's on, the rest of their standing list. So
  with no standing list, they're just the topic list.
- A vote passes from a member to a standing proxy only if that member has the list on, and none of
  their topic proxies can reach a ballot without looping back.
- `direct`, `by_topic` and `by_standing` add up exactly to the counted and abstaining votes.
- There's a quorum exactly when the counted and abstaining votes reach the motion's percentage of
  the eligible members, and there's at least one. `quorum_needed` is the fewest that would do.
- The rows that are made for saving are that count's. There's one vote for each member on the roll,
  under their own id, and the totals are the sums of those votes.

These are proved of a trace, for the same rolls:

- Its chain is the one that the count follows, from the member to the caster. It lists exactly the
  proxies who were passed over, each with a true reason. Every `via` is true.
- After the count, its fate and its caster are those of the vote that's made for saving.
  `direct`, `by_topic` and `by_standing` are what you'd get by counting everyone's traces.
- Before the count, it's the same whichever way the other members voted. That it then shows the right
  fate is only tested.

These are proved of who may do what, given the caller's id and role:

- Only a secretary passes the check for a secretary. Only the board and secretaries pass the one for
  the board.
- Members may recuse themselves, and secretaries may recuse anyone. Only a secretary may lift a
  recusal, and never their own.
- Only the admin may give the role `secretary`. Any secretary may give the other roles.
- Members may get a token for themselves, and only a secretary with a full token may get one for
  someone else. The new token is marked as an invitation exactly when it's for someone else.
- An invitation never passes the check for a signed-in member. That it also fails the checks for the
  board and for a secretary is only tested.

It's only tested that the id and role are really those of the token's owner, that a recused secretary
is refused, and that only the admin invites a secretary or someone who has had a full token. Nothing
stops a secretary from redeeming a first invitation that they issued (see "Trust" above).

It's proved that an extension is accepted only if the motion was open when it was read, and the new
deadline is later than the one that it had. Saving the new deadline is checked by the database, and
tested.

The proofs stop at the SQL and at the server library. They show that the count asks for its own
motion's roll and percentage, and hands its rows to the database unchanged. They don't show what
a statement reads or writes, or that each step of the count gets the last one's answer. Nor do they
show that a route uses the right check, that it passes on the real caller and the motion's real stage,
or what a repeat under an `Idempotency-Key` is told. They cover the calls that return, and don't show
that every call finishes.

### Checked as it runs

The database checks these at each commit, whichever route or program inserts, updates or deletes a
row. So "changes made after closing never alter a result" is checked, and not proved. Someone who may
alter or truncate the tables can get round them. src/schema.sql lists every such rule.

- From a motion's deadline or its early closing, its roll can't change, nor can any ballot, proxy or
  recusal on it. That goes by the clock as a transaction commits, however early it began. One that
  passed the check in time may still finish until the motion is marked as closed, which happens
  before its roll is counted. The same goes for the recusal of a secretary who's off the roll.
- A motion is never deleted or reopened, and nothing but its deadline is edited. Only an early closing
  brings that forward. It only moves later while the motion is open, by the clock as that commits.
- A result is saved whole, with a vote for each seat, and neither is ever changed or deleted. Its
  totals add up and are those of its votes, and its quorum follows from the motion's percentage.
  Of `by_topic` and `by_standing`, only their sum is checked here, and that neither is negative.
- Each saved vote respects its member's recusal and own ballot, and counts as its caster's ballot
  says. The chain between them isn't checked here.
- An account that has a full token is marked as enrolled, and that mark is never taken off.
- No two topics' names differ only in spaces and the case of A to Z, but for those marked as old twins.

The server compares each trace of a counted motion with the saved vote's caster before it sends it.

### Only tested

- The right roll reaches the count, and replies show its answer rightly. Generated histories are
  compared with a plain model. They have up to three motions, any percentage, both kinds of list, and
  members who join and leave. Whole results, votes and traces are compared, both open and counted.
- A change to a list or to `use_standing` reaches every open motion that it bears on, even in a race
  with a new motion or a closing.
- An accepted ballot or recusal is never lost to a race with the closing. The tests include crashes,
  two real copies of the server, requests that stall past the deadline, and other programs that write
  or commit late.
- An extension changes only its own motion's deadline, and the old one then never closes the motion or
  makes a write late. The tests include the model's histories, crashes, two real copies of the server,
  and extensions that stall or commit slowly across the old deadline.
- Before the count, no reply depends on which way another member voted. That's proved only of a trace.
  Every route but the one that closes a motion is tried in two worlds that differ only in one ballot.
  How long a reply takes isn't compared.
- Each route is open to just the roles in the table above, and a secretary leaves other members'
  ballots and proxies alone.
- An invitation is refused by every signed-in route but its own exchange, and works only once, even in
  a race.
- An invitation, or a token that's replaced during its request, is told the same for a key that its
  member has used as for any other. Every route that takes a key is tried.
- No route lets anyone but the admin invite a member who has had a full token. The tests include
  generated histories of invitations, exchanges, roles and restarts, and a race with the first exchange.
- No route lets anyone but the admin make or invite a secretary. Nor does any let a recused secretary
  change the motion or the others on its roll, whether or not that secretary is on it. The model's
  histories have these duties tried by the admin, two secretaries, a member and whoever joined last.
  Other tests race each such request with its sender's recusal.
- No route lets a half-sent request outlast its sender's token, role or membership.
- Older builds' databases are upgraded as described above. Their tokens still work, their open motions
  can be extended, and their results keep their figures and gain the right three.
- The database's rules refuse bad writes, and accept honest requests.
