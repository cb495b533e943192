// The steps that have made the database, in order, grouped by the feature that brought them.
// To see what's in force today, read schema.sql.
import server/db
import server/db_rules
import server/idempotency_sql
import server/jobs_sql

pub type Migrations {}

// At startup the server runs any of these that it hasn't run before. To change a table, add a step
// at the end, and bring schema.sql up to date. Never edit a step that has run.
pub Migrations is db.Schema {
  steps = voting
    + invitations
    + standing_lists
    + extensions
    + enrollment
    + off_roll_recusals
    + topic_twins
}

const voting: List<db.Step> = [
  db.app_id("82afa259107a6b85"),
  idempotency_sql.create_table,
  db.step(
    "create_account",
    """
      create table account (
        id bigserial primary key,
        name text not null,
        role text not null check (role in ('member', 'board', 'secretary')),
        is_member boolean not null,
        token_hash bytea unique,
        constraint only_members_have_tokens check (is_member or token_hash is null));
      insert into account (name, role, is_member) values ('admin', 'secretary', false)
      """,
  ),
  db.step(
    "create_topic_and_proxy",
    """
      create table topic (id bigserial primary key, name text not null unique);
      create table proxy (
        member_id bigint not null references account,
        topic_id bigint not null references topic,
        rank integer not null,
        proxy_id bigint not null references account,
        primary key (topic_id, member_id, rank),
        constraint named_once unique (member_id, topic_id, proxy_id),
        constraint not_own_proxy check (proxy_id <> member_id))
      """,
  ),

  // A motion's seats are its roll. They hold all that its count depends on, including a copy of
  // each member's proxies, so that later changes elsewhere can't reach its result.
  db.step(
    "create_motion_and_seat",
    """
      create table motion (
        id bigserial primary key,
        topic_id bigint not null references topic,
        title text not null,
        text text not null,
        put_by bigint not null references account,
        quorum_percent integer not null check (quorum_percent between 0 and 100),
        closes_at timestamptz not null,
        stage text not null default 'open' check (stage in ('open', 'closed', 'counted')));
      create index motion_to_count on motion (closes_at, id) where stage <> 'counted';
      create table seat (
        motion_id bigint not null references motion,
        member_id bigint not null references account,
        proxies bigint[] not null,
        primary key (motion_id, member_id))
      """,
  ),
  db.step(
    "add_ballot",
    "alter table seat add ballot text check (ballot in ('yes', 'no', 'abstain'))",
  ),

  // This is the reason for the recusal of a member who's on the roll. create_off_roll_recusal adds
  // the other kind.
  db.step("add_recusal", "alter table seat add recusal text"),

  // Once a motion's row says that it has closed, it can only be marked as counted.
  db_rules.on_update(
    "closed_motion_is_final",
    "motion",
    """
      old.stage = 'open'
        or (old.stage = 'closed' and new.stage = 'counted' and new.closes_at = old.closes_at
          and new.topic_id = old.topic_id and new.title = old.title and new.text = old.text
          and new.put_by = old.put_by and new.quorum_percent = old.quorum_percent)
      """,
  ),
  dropped_seat_added_while_open,
  dropped_seat_changed_while_open,
  dropped_seat_removed_while_open,
  jobs_sql.create_calls_table,

  // A count saves one result, and a vote for each seat.
  db.step(
    "create_result_and_vote",
    """
      create table result (
        motion_id bigint primary key references motion,
        eligible integer not null,
        counted integer not null check (counted = yes + no),
        yes integer not null,
        no integer not null,
        abstaining integer not null,
        unused integer not null,
        recused integer not null,
        quorum_needed integer not null,
        has_quorum boolean not null,
        constraint adds_up check (counted + abstaining + unused = eligible));
      create table vote (
        motion_id bigint not null references result,
        member_id bigint not null,
        fate text not null check (fate in ('yes', 'no', 'abstain', 'unused', 'recused')),
        cast_by bigint check ((cast_by is null) = (fate in ('unused', 'recused'))),
        primary key (motion_id, member_id),
        foreign key (motion_id, member_id) references seat,
        foreign key (motion_id, cast_by) references seat);
      create index vote_by_caster on vote (motion_id, cast_by)
      """,
  ),
  db_rules.on_update("result_never_changes", "result", "false"),
  db_rules.on_delete("result_is_kept", "result", "false"),
  db_rules.on_update("vote_never_changes", "vote", "false"),
  db_rules.on_delete("vote_is_kept", "vote", "false"),

  // A motion closes at its deadline, which can be long before its row says so, as when no server
  // is running. So these read both.
  db_rules.on_insert(
    "seat_added_before_closing",
    "seat",
    """
      exists (select 1 from motion
        where motion.id = new.motion_id and motion.stage = 'open' and motion.closes_at > now())
      """,
  ),
  db_rules.on_update(
    "seat_changed_before_closing",
    "seat",
    """
      new.motion_id = old.motion_id and new.member_id = old.member_id
        and exists (select 1 from motion
          where motion.id = old.motion_id and motion.stage = 'open' and motion.closes_at > now())
      """,
  ),
  db_rules.on_delete(
    "seat_removed_before_closing",
    "seat",
    """
      exists (select 1 from motion
        where motion.id = old.motion_id and motion.stage = 'open' and motion.closes_at > now())
      """,
  ),
  db_rules.drop("seat_added_while_open"),
  db_rules.drop("seat_changed_while_open"),
  db_rules.drop("seat_removed_while_open"),

  dropped_motion_keeps_its_terms,
  db_rules.on_delete("motion_is_kept", "motion", "false"),

  // A result is saved whole, in the transaction that marks its motion as counted. It has a vote
  // for every seat, so none can be added later, and these only have to be checked once.
  db_rules.on_update(
    "counted_motion_has_result",
    "motion",
    "new.stage <> 'counted' or exists (select 1 from result where result.motion_id = new.id)",
  ),
  db_rules.on_insert(
    "result_follows_its_motion",
    "result",
    """
      exists (select 1 from motion
        where motion.id = new.motion_id and motion.stage = 'counted'
          and new.quorum_needed = greatest((new.eligible * motion.quorum_percent + 99) / 100, 1))
        and new.has_quorum = (new.counted + new.abstaining >= new.quorum_needed)
      """,
  ),
  db_rules.on_insert(
    "result_totals_its_votes",
    "result",
    """
      (select new.yes = count(*) filter (where vote.fate = 'yes')
          and new.no = count(*) filter (where vote.fate = 'no')
          and new.abstaining = count(*) filter (where vote.fate = 'abstain')
          and new.unused = count(*) filter (where vote.fate = 'unused')
          and new.recused = count(*) filter (where vote.fate = 'recused')
        from vote where vote.motion_id = new.motion_id)
      """,
  ),

  // Each seat has a vote that respects its recusal and its own ballot, and that counts as its
  // caster's ballot says. The chain in between is left to the count's proofs. A rule from
  // db_rules would slow every write to a seat, to watch for changes that a closed roll can't
  // have.
  db.step(
    "votes_agree_with_the_roll",
    """
      create function votes_agree_with_the_roll() returns trigger language plpgsql as $$
      begin
        if (select count(*) from seat where seat.motion_id = new.motion_id) <> (
          select count(*) from vote
          where vote.motion_id = new.motion_id
            and (
              select (seat.recusal is not null) = (vote.fate = 'recused')
                and (vote.fate = 'recused' or seat.ballot is null or vote.cast_by = seat.member_id)
              from seat where seat.motion_id = new.motion_id and seat.member_id = vote.member_id)
            and (vote.cast_by is null or (
              select seat.recusal is null and seat.ballot = vote.fate
              from seat where seat.motion_id = new.motion_id and seat.member_id = vote.cast_by)))
        then
          raise check_violation using constraint = 'votes_agree_with_the_roll';
        end if;
        return null;
      end $$;
      create constraint trigger votes_agree_with_the_roll after insert on result
        deferrable initially deferred for each row execute function votes_agree_with_the_roll()
      """,
  ),

  // Otherwise a writer's temporary table could stand in for the roll.
  db.step(
    "pin_path_of_votes_agree_with_the_roll",
    """
      do $$ begin
        execute format(
          'alter function votes_agree_with_the_roll() set search_path = %I, pg_temp',
          current_schema());
      end $$
      """,
  ).ignorable(),

  // The rules on seats go by now(), which is when a transaction began. This catches one that has
  // run on past the deadline. It's reported as a conflict, so the server runs the request again,
  // and answers it as any other that comes late. Triggers fire in the order of their names, so a
  // write that breaks one of those rules is told that instead.
  db.step(
    "written_before_the_deadline",
    """
      create function written_before_the_deadline() returns trigger language plpgsql as $$
      begin
        if exists (select 1 from motion
          where motion.id = coalesce(new.motion_id, old.motion_id)
            and motion.closes_at <= clock_timestamp())
        then
          raise serialization_failure using message = 'the motion closed during this transaction';
        end if;
        return null;
      end $$;
      create constraint trigger written_before_the_deadline
        after insert or update or delete on seat deferrable initially deferred
        for each row execute function written_before_the_deadline();
      do $$ begin
        execute format(
          'alter function written_before_the_deadline() set search_path = %I, pg_temp',
          current_schema());
      end $$
      """,
  ).ignorable(),
]

const invitations: List<db.Step> = [
  // While this is set, the account's token is only an invitation. An older build would take it
  // for a full token, so it mustn't start.
  db.step(
    "add_has_invitation",
    "alter table account add has_invitation boolean not null default false",
  ).block_rollback(),
]

const standing_lists: List<db.Step> = [
  db.step(
    "create_standing_proxy",
    """
      create table standing_proxy (
        member_id bigint not null references account,
        rank integer not null,
        proxy_id bigint not null references account,
        primary key (member_id, rank),
        constraint standing_named_once unique (member_id, proxy_id),
        constraint not_own_standing_proxy check (proxy_id <> member_id))
      """,
  ),

  // A seat's `proxies` stays the copy of the topic's list. An older build would count without the
  // standing one, so it mustn't start.
  db.step(
    "add_standing_to_seat",
    "alter table seat add standing bigint[] not null default array[]::bigint[]",
  ).block_rollback(),

  // A member has a row here for each topic on which they've turned their standing list off.
  db.step(
    "create_opt_out",
    """
      create table opt_out (
        member_id bigint not null references account,
        topic_id bigint not null references topic,
        primary key (topic_id, member_id))
      """,
  ),
  db.step(
    "add_use_standing_to_seat",
    "alter table seat add use_standing boolean not null default true",
  ).block_rollback(),

  // Results from before there were standing lists get these figures from their saved votes. That
  // takes an update, which the table's rules refuse. They're off for this transaction alone, and
  // it has the table locked.
  db.step(
    "add_split_to_result",
    """
      alter table result
        add direct integer not null default 0,
        add by_topic integer not null default 0,
        add by_standing integer not null default 0;
      alter table result disable trigger user;
      update result set (direct, by_topic, by_standing) = (
        select count(*) filter (where vote.cast_by = vote.member_id),
          count(*) filter (where vote.cast_by <> vote.member_id), 0
        from vote where vote.motion_id = result.motion_id);
      alter table result enable trigger user;
      alter table result
        add constraint split_adds_up check (direct + by_topic + by_standing = counted + abstaining)
      """,
  ).block_rollback(),
  db_rules.on_insert(
    "result_splits_its_votes",
    "result",
    """
      new.by_topic >= 0 and new.by_standing >= 0 and new.direct = (
        select count(*) from vote
        where vote.motion_id = new.motion_id and vote.cast_by = vote.member_id)
      """,
  ),
]

const extensions: List<db.Step> = [
  // Only the deadline can be edited, by an early closing or an extension, and only while it's still
  // to come. Otherwise a motion could be reopened, or another quorum could alter its result.
  db_rules.on_update(
    "motion_is_only_closed_or_extended",
    "motion",
    """
      new.id = old.id and new.topic_id = old.topic_id and new.title = old.title
        and new.text = old.text and new.put_by = old.put_by
        and new.quorum_percent = old.quorum_percent
        and (new.closes_at = old.closes_at
          or (new.stage = 'closed' and new.closes_at = now() and old.closes_at > now())
          or (new.stage = 'open' and new.closes_at > old.closes_at and old.closes_at > now()))
      """,
  ),
  db_rules.drop("motion_keeps_its_terms"),

  // This does for an extension what written_before_the_deadline does for a seat. Otherwise one
  // that began in time could reopen a motion that had closed since.
  db.step(
    "written_before_the_old_deadline",
    """
      create function written_before_the_old_deadline() returns trigger language plpgsql as $$
      begin
        if old.closes_at <= clock_timestamp() then
          raise serialization_failure using message = 'the motion closed during this transaction';
        end if;
        return null;
      end $$;
      create constraint trigger written_before_the_old_deadline
        after update on motion deferrable initially deferred
        for each row when (new.closes_at > old.closes_at)
        execute function written_before_the_old_deadline();
      do $$ begin
        execute format(
          'alter function written_before_the_old_deadline() set search_path = %I, pg_temp',
          current_schema());
      end $$
      """,
  ).ignorable(),
]

const enrollment: List<db.Step> = [
  // An account is enrolled from its first full token. Nothing says whether an earlier invitation
  // replaced one, so those count too. An older build would let a secretary invite anyone, so it
  // mustn't start.
  db.step(
    "add_is_enrolled",
    """
      alter table account add is_enrolled boolean not null default false;
      update account set is_enrolled = true where token_hash is not null;
      alter table account
        add constraint full_token_enrolls check (is_enrolled or has_invitation or token_hash is null)
      """,
  ).block_rollback(),
  db_rules.on_update("enrollment_is_final", "account", "new.is_enrolled or not old.is_enrolled"),
]

const off_roll_recusals: List<db.Step> = [
  // A secretary who joined after a motion was put has no seat to hold a recusal. The count never
  // reads these. An older build would let them act on the motion, so it mustn't start.
  db.step(
    "create_off_roll_recusal",
    """
      create table off_roll_recusal (
        motion_id bigint not null references motion,
        member_id bigint not null references account,
        reason text not null,
        primary key (motion_id, member_id));
      create constraint trigger written_before_the_deadline
        after insert or delete on off_roll_recusal deferrable initially deferred
        for each row execute function written_before_the_deadline()
      """,
  ).block_rollback(),
  db_rules.on_insert(
    "recusal_added_before_closing",
    "off_roll_recusal",
    """
      exists (select 1 from motion
        where motion.id = new.motion_id and motion.stage = 'open' and motion.closes_at > now())
      """,
  ),
  db_rules.on_update("recusal_never_changes", "off_roll_recusal", "false"),
  db_rules.on_delete(
    "recusal_removed_before_closing",
    "off_roll_recusal",
    """
      exists (select 1 from motion
        where motion.id = old.motion_id and motion.stage = 'open' and motion.closes_at > now())
      """,
  ),
]

const topic_twins: List<db.Step> = [
  // Names are twins if they only differ in spaces and in the case of A to Z. lower() would fold
  // other letters too, depending on the database's locale. Where there were twins already, the
  // first stands for them all in the index.
  db.step(
    "topics_have_no_twins",
    """
      create function plain_name(name text) returns text language sql immutable
        return translate(name, 'ABCDEFGHIJKLMNOPQRSTUVWXYZ ', 'abcdefghijklmnopqrstuvwxyz');
      alter table topic add is_old_twin boolean not null default false;
      update topic set is_old_twin = true
      where id not in (select min(id) from topic group by plain_name(name));
      create unique index topic_has_no_twin on topic (plain_name(name)) where not is_old_twin
      """,
  ),
]

// ## Rules that are no longer in force
// These have run, so they keep their places in the list, where later steps drop them. Every other
// rule in this file is in force.

// These three only read the motion's stage. The rules that end in _before_closing replaced them.
const dropped_seat_added_while_open = db_rules.on_insert(
  "seat_added_while_open",
  "seat",
  "exists (select 1 from motion where motion.id = new.motion_id and motion.stage = 'open')",
)

const dropped_seat_changed_while_open = db_rules.on_update(
  "seat_changed_while_open",
  "seat",
  """
    new.motion_id = old.motion_id
      and exists (select 1 from motion where motion.id = old.motion_id and motion.stage = 'open')
    """,
)

const dropped_seat_removed_while_open = db_rules.on_delete(
  "seat_removed_while_open",
  "seat",
  "exists (select 1 from motion where motion.id = old.motion_id and motion.stage = 'open')",
)

// This allowed no extension. motion_is_only_closed_or_extended replaced it.
const dropped_motion_keeps_its_terms = db_rules.on_update(
  "motion_keeps_its_terms",
  "motion",
  """
    new.id = old.id and new.topic_id = old.topic_id and new.title = old.title
      and new.text = old.text and new.put_by = old.put_by
      and new.quorum_percent = old.quorum_percent
      and (new.closes_at = old.closes_at
        or (new.stage = 'closed' and new.closes_at = now() and old.closes_at > now()))
    """,
)
