-- The tables as they are today, and every rule that's in force on them. The server never runs this
-- file: it runs the steps in database.stet, and database.tests checks that they end up here.
--
-- A "rule" is checked by a trigger as a transaction commits, and database.stet has its exact
-- condition under the same name. The server library's own tables, acted_once and st_*, are left out.

-- Account 1 is the admin. Neither they nor someone who has left is a member.
create table account (
  id bigserial primary key,
  name text not null,
  role text not null check (role in ('member', 'board', 'secretary')),
  is_member boolean not null,
  token_hash bytea unique,
  has_invitation boolean not null default false,  -- The token is only an invitation.
  is_enrolled boolean not null default false,     -- They have had a full token.
  constraint only_members_have_tokens check (is_member or token_hash is null),
  constraint full_token_enrolls check (is_enrolled or has_invitation or token_hash is null));
-- rule enrollment_is_final: An account that's enrolled stays so.

-- Topics are twins if they have the same plain name. Old twins are from before that was refused.
create function plain_name(name text) returns text language sql immutable
  return translate(name, 'ABCDEFGHIJKLMNOPQRSTUVWXYZ ', 'abcdefghijklmnopqrstuvwxyz');

create table topic (
  id bigserial primary key,
  name text not null unique,
  is_old_twin boolean not null default false);
create unique index topic_has_no_twin on topic (plain_name(name)) where not is_old_twin;

-- Each member's ranked proxies for a topic.
create table proxy (
  member_id bigint not null references account,
  topic_id bigint not null references topic,
  rank integer not null,
  proxy_id bigint not null references account,
  primary key (topic_id, member_id, rank),
  constraint named_once unique (member_id, topic_id, proxy_id),
  constraint not_own_proxy check (proxy_id <> member_id));

-- Each member's ranked proxies for every topic.
create table standing_proxy (
  member_id bigint not null references account,
  rank integer not null,
  proxy_id bigint not null references account,
  primary key (member_id, rank),
  constraint standing_named_once unique (member_id, proxy_id),
  constraint not_own_standing_proxy check (proxy_id <> member_id));

-- The topics on which a member has turned their standing list off.
create table opt_out (
  member_id bigint not null references account,
  topic_id bigint not null references topic,
  primary key (topic_id, member_id));

-- A motion is open while its stage says so and its deadline is still to come. The stage can lag
-- behind the deadline, as when no server is running.
create table motion (
  id bigserial primary key,
  topic_id bigint not null references topic,
  title text not null,
  text text not null,
  put_by bigint not null references account,
  quorum_percent integer not null check (quorum_percent between 0 and 100),
  closes_at timestamptz not null,
  stage text not null default 'open' check (stage in ('open', 'closed', 'counted')));
create index motion_to_count on motion (closes_at, id) where stage <> 'counted';
-- rule motion_is_kept: It's never deleted.
-- rule motion_is_only_closed_or_extended: Only its stage and its deadline change. While it's open,
--   an early closing may bring the deadline forward to now, and an extension may move it later.
-- rule written_before_the_old_deadline: An extension has to commit before the old deadline.
-- rule closed_motion_is_final: Once it's marked as closed, it can only be marked as counted.
-- rule counted_motion_has_result: It's only marked as counted if it has a result.

-- A motion's seats are its roll. They hold all that its count depends on, including a copy of each
-- member's lists, so that later changes elsewhere can't reach its result.
create table seat (
  motion_id bigint not null references motion,
  member_id bigint not null references account,
  proxies bigint[] not null,  -- The list for the motion's topic.
  ballot text check (ballot in ('yes', 'no', 'abstain')),
  recusal text,               -- The reason, if the member is recused.
  standing bigint[] not null default array[]::bigint[],
  use_standing boolean not null default true,
  primary key (motion_id, member_id));
-- rule seat_added_before_closing: It's only added while its motion is open.
-- rule seat_changed_before_closing: It's only changed then, and keeps its motion and its member.
-- rule seat_removed_before_closing: It's only removed then.
-- rule written_before_the_deadline: Any of those has to commit before the deadline.

-- The recusal of a secretary who has no seat on the motion. The count never reads these.
create table off_roll_recusal (
  motion_id bigint not null references motion,
  member_id bigint not null references account,
  reason text not null,
  primary key (motion_id, member_id));
-- rule recusal_added_before_closing: It's only added while its motion is open.
-- rule recusal_removed_before_closing: It's only removed then.
-- rule written_before_the_deadline: Either of those has to commit before the deadline.
-- rule recusal_never_changes: It's never edited.

-- A count saves one result, and a vote for each seat.
create table result (
  motion_id bigint primary key references motion,
  eligible integer not null,
  counted integer not null check (counted = yes + no),
  yes integer not null,
  no integer not null,
  abstaining integer not null,
  unused integer not null,
  recused integer not null,
  quorum_needed integer not null,
  has_quorum boolean not null,
  direct integer not null default 0,
  by_topic integer not null default 0,
  by_standing integer not null default 0,
  constraint adds_up check (counted + abstaining + unused = eligible),
  constraint split_adds_up check (direct + by_topic + by_standing = counted + abstaining));
-- rule result_follows_its_motion: Its motion is marked as counted, and its quorum follows from that
--   motion's percentage.
-- rule result_totals_its_votes: Its totals are those of its votes.
-- rule result_splits_its_votes: `direct` is the number of votes that their own members cast, and
--   neither `by_topic` nor `by_standing` is negative.
-- rule votes_agree_with_the_roll: It has a vote for each seat. That respects the seat's recusal and
--   its own ballot, and counts as its caster's ballot says.
-- rule result_never_changes: It's never edited.
-- rule result_is_kept: It's never deleted.

create table vote (
  motion_id bigint not null references result,
  member_id bigint not null,
  fate text not null check (fate in ('yes', 'no', 'abstain', 'unused', 'recused')),
  cast_by bigint check ((cast_by is null) = (fate in ('unused', 'recused'))),
  primary key (motion_id, member_id),
  foreign key (motion_id, member_id) references seat,
  foreign key (motion_id, cast_by) references seat);
create index vote_by_caster on vote (motion_id, cast_by);
-- rule vote_never_changes: It's never edited.
-- rule vote_is_kept: It's never deleted.
