// The tables, and which of their rows each kind of caller may read or write.
part of access

pub type Accounts {}
Accounts is tables.Shared { name = "account" }

pub Accounts is row_ids.Table {
  Key = Int
  fn column() -> row_ids.Column { Accounts.whole().ids_in("id") }
}

// No account leaves this module to be written, so a role, a token or a membership only changes by
// the statements in membership.stet and tokens.stet.
pub fn accounts(_: Caller) -> sql.Rows<Accounts> { Accounts.rows().read_only() }

pub type Topics {}
Topics is tables.Shared { name = "topic" }

pub Topics is row_ids.Table {
  Key = Int
  fn column() -> row_ids.Column { Topics.whole().ids_in("id") }
}

pub fn topics(_: Caller) -> sql.Rows<Topics> { Topics.rows().read_only() }

pub fn topics_for_board(_: Board) -> sql.Writable<Topics, sql.Everyone> { Topics.rows() }

pub type Proxies {}
Proxies is tables.Shared { name = "proxy" }

pub fn own_proxies(caller: Caller) -> sql.Writable<Proxies, sql.Everyone> {
  Proxies.rows().restrict_to("member_id = {caller.id}")
}

pub type StandingProxies {}
StandingProxies is tables.Shared { name = "standing_proxy" }

pub fn own_standing_proxies(caller: Caller) -> sql.Writable<StandingProxies, sql.Everyone> {
  StandingProxies.rows().restrict_to("member_id = {caller.id}")
}

pub type OptOuts {}
OptOuts is tables.Shared { name = "opt_out" }

pub fn own_opt_outs(caller: Caller) -> sql.Writable<OptOuts, sql.Everyone> {
  OptOuts.rows().restrict_to("member_id = {caller.id}")
}

data AccountLists is Row { id: Int, is_member: Bool, lists: Lists }

fn lists_for(topic_id: Int) -> sql.Rows<AccountLists> {
  """
    select account.id, account.is_member,
      array(
        select proxy.proxy_id from {Proxies.rows()}
        where proxy.topic_id = {topic_id} and proxy.member_id = account.id order by proxy.rank
      ) as proxies,
      array(
        select standing_proxy.proxy_id from {StandingProxies.rows()}
        where standing_proxy.member_id = account.id order by standing_proxy.rank
      ) as standing,
      not exists (
        select 1 from {OptOuts.rows()}
        where opt_out.topic_id = {topic_id} and opt_out.member_id = account.id
      ) as use_standing
    from {Accounts.rows()}
    """
}

pub fn own_lists(caller: Caller, edit tx: Tx, topic_id: Int) -> Lists {
  row.required(tx.find<AccountLists>(lists_for(topic_id), caller.id)).lists
}

pub type Motions {}
Motions is tables.Shared { name = "motion" }

pub Motions is row_ids.Table {
  Key = Int
  fn column() -> row_ids.Column { Motions.whole().ids_in("id") }
}

pub fn motions(_: Caller) -> sql.Rows<Motions> { Motions.rows().read_only() }

pub fn motions_for_board(_: Board) -> sql.Writable<Motions, sql.Everyone> { Motions.rows() }

pub type Seats {}

Seats is tables.Shared {
  name = "seat"
  fixed = ["motion_id", "member_id"]
}

pub fn own_seats(caller: Caller) -> sql.Rows<Seats> {
  Seats.rows().where("member_id = {caller.id}").read_only()
}

// The motions that have this member on their rolls.
fn has_seat(member_id: Int) -> sql.Where<Motions> {
  """
    exists (select 1 from {Seats.rows()} theirs
      where theirs.motion_id = motion.id and theirs.member_id = {member_id})
    """
}

// Gives each current member a seat on a new motion, with a copy of their lists for its topic.
pub fn take_roll(_: Board, edit tx: Tx, motion_id: Int, topic_id: Int) {
  tx.execute("""
    insert into {Seats.rows()} (motion_id, member_id, proxies, standing, use_standing)
    select {motion_id}, lists.id, lists.proxies, lists.standing, lists.use_standing
    from {lists_for(topic_id)} lists where lists.is_member
    """)
}

pub type Results {}
Results is tables.Shared { name = "result" }

pub type Votes {}
Votes is tables.Shared { name = "vote" }

pub fn results(_: Secretary) -> sql.Rows<Results> { Results.rows().read_only() }

pub fn votes(_: Secretary) -> sql.Rows<Votes> { Votes.rows().read_only() }

pub fn own_votes(caller: Caller) -> sql.Rows<Votes> {
  Votes.rows().where("member_id = {caller.id}").read_only()
}

// ## The count
// It has no caller, so package.stet says which modules may use these.

pub fn motions_for_count() -> sql.Writable<Motions, sql.Everyone> { Motions.rows() }

pub fn results_for_count() -> sql.Writable<Results, sql.Everyone> { Results.rows() }

pub fn votes_for_count() -> sql.Writable<Votes, sql.Everyone> { Votes.rows() }

// This has everyone's ballots. A trace needs them too, and shows only what its reader may know.
pub fn whole_roll(edit tx: Tx, motion_id: Int) -> List<Seat> {
  tx.all<Seat>("""
    select member_id, proxies, standing, use_standing, ballot, recusal is not null as is_recused
    from {Seats.rows()} where motion_id = {motion_id} order by member_id
    """)
}
