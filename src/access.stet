// Who is calling, and which rows they may reach. A statement can only name a table through one of
// these functions.
import error
import json { Json }
import keys
import sql { Row }
import server/auth
import server/db { Tx }
import server/http { SignedIn }
import server/row
import server/row_ids { Id }
import server/tables
import server/verbs
import ./lists { Lists }
import ./roll { Seat }

// ## Callers

pub type Role = member | board | secretary
pub Role is Json
pub Role is Row

// `is_member` is false for the admin, who has no vote, and for those who have left.
pub data Account is Json, Row { id: Id<Accounts>, name: Text, role: Role, is_member: Bool }

// The first migration adds this account, which is a secretary.
const admin_id = 1

// Whose token a request came with, and its hash. The admin's token is a setting, and has none.
pub type Bearer { id: Int, token_hash: [u8; 32]?, is_invitation: Bool }

// The server library keeps idempotency keys under this name. It tells even a caller whom `admit`
// refuses that a request was already done, so an invitation mustn't share its member's.
fn Bearer.key_owner(self) -> Text {
  if @is_invitation { "invitation {@id}" } else { "{@id}" }
}

data TokenOwner is Row { id: Int, has_invitation: Bool }

// This runs when a request's headers arrive, which can be seconds before its body does. So it gives
// no rights. `TokenHolder.admit` reads the token and the role in the request's own transaction.
pub fn sign_in(request: http.SignInRequest, admin_token: keys.Key) -> auth.SignIn<Bearer> {
  proof = auth.verify_key("ADMIN_TOKEN", request.bearer(), admin_token) catch e {
    return auth.key_unavailable(e)
  }

  if proof is not none {
    admin = Bearer { id: admin_id, token_hash: none, is_invitation: false }
    return auth.by_proof_lookup_with_id(proof, _ => :found(admin, 0), Bearer.key_owner)
  }

  auth.by_hash_with_id(request.bearer(), hash => find_bearer(request, hash), Bearer.key_owner)
}

fn find_bearer(request: http.SignInRequest, token_hash: [u8; 32]) -> auth.LookupResult<Bearer> {
  owner = Accounts.whole().find_by_token<TokenOwner>("token_hash", token_hash) else return :unknown

  // A token that's replaced before the body arrives mustn't reach its member's keys either. This
  // has the server read the body, and sign the request in again.
  if request.header("idempotency-key") is not none and request.with_body() is none { return :down }
  :found(Bearer { id: owner.id, token_hash, is_invitation: owner.has_invitation }, 0)
}

// Someone with a current token, which may be only an invitation. It's good for `may_issue` alone.
pub check TokenHolder { id: Int, account: Account, has_invitation: Bool }

data HolderRow is Row { account: Account, has_invitation: Bool }

pub TokenHolder is verbs.Caller<Bearer> {
  checks = ["current"]
  fn admit(take by: SignedIn<Bearer>, _given: (), edit tx: Tx) -> TokenHolder {
    claim if succeeds { result.account.is_member or result.id == admin_id }

    Bearer { id, token_hash, .. } = by.id
    holders = Accounts.rows().where("token_hash is not distinct from {token_hash}")
    HolderRow { account, has_invitation } =
      tx.find<HolderRow>(holders, id) else fail error.new(401, code: "token_ended")
    if not account.is_member and id != admin_id { fail error.new(401, code: "not_a_member") }
    TokenHolder { id, account, has_invitation }
  }
}

fn TokenHolder.as_caller(self) -> Caller {
  claim succeeds == not @has_invitation
  claim if succeeds { result.id == @id and result.account == @account }

  if @has_invitation {
    fail error.forbidden("an invitation only gets you your own token", code: "invitation_only")
  }

  Caller { id: @id, account: @account }
}

// A current member in any role, with their current full token, or the admin.
pub check Caller { pub readonly id: Int, pub readonly account: Account }

pub Caller is verbs.Caller<Bearer> {
  checks = ["current", "full_token"]
  fn admit(take by: SignedIn<Bearer>, given: (), edit tx: Tx) -> Caller {
    claim if succeeds { result.account.is_member or result.id == admin_id }
    claim if succeeds {
      any TokenHolder.admit(_, _, _) returned held { not held.has_invitation }
    }

    TokenHolder.admit(by, given, edit tx).as_caller()
  }
}

// A member of the board, or a secretary who acts for it.
pub check Board { pub readonly caller: Caller }

pub Board is verbs.Caller<Bearer> {
  checks = ["current", "full_token", "member"]
  fn admit(take by: SignedIn<Bearer>, given: (), edit tx: Tx) -> Board {
    claim if succeeds { result.caller.account.role is :board | :secretary }

    caller = Caller.admit(by, given, edit tx)
    match caller.account.role {
      :board | :secretary => Board { caller }
      :member => fail error.forbidden("only the board or a secretary may do that")
    }
  }
}

pub check Secretary { pub readonly caller: Caller }

pub Secretary is verbs.Caller<Bearer> {
  checks = ["current", "full_token", "member", "board"]
  fn admit(take by: SignedIn<Bearer>, given: (), edit tx: Tx) -> Secretary {
    claim if succeeds { result.caller.account.role == :secretary }

    caller = Caller.admit(by, given, edit tx)
    if not caller.is_secretary() { fail error.forbidden("only a secretary may do that") }
    Secretary { caller }
  }
}

pub fn Caller.is_secretary(self) -> Bool { @account.role == :secretary }

// ## Tables

pub type Accounts {}
Accounts is tables.Shared { name = "account" }

pub Accounts is row_ids.Table {
  Key = Int
  fn column() -> row_ids.Column { Accounts.whole().ids_in("id") }
}

// No account leaves this module to be written, so a role, a token or a membership only changes by
// the statements below.
pub fn accounts(_: Caller) -> sql.Rows<Accounts> { Accounts.rows().read_only() }

// A role is handed out by giving it, and by inviting someone who has it.
fn must_be_theirs_to_hand_out(role: Role, caller_id: Int) {
  claim succeeds == (role != :secretary or caller_id == admin_id)

  if role == :secretary and caller_id != admin_id {
    fail error.forbidden("only the admin may make or invite a secretary")
  }
}

pub check MayGive { role: Role }

pub fn may_give(secretary: Secretary, role: Role) -> MayGive {
  claim succeeds == (role != :secretary or secretary.caller.id == admin_id)
  claim if succeeds { result.role == role }

  must_be_theirs_to_hand_out(role, secretary.caller.id)
  MayGive { role }
}

pub fn MayGive.add_member(self, edit tx: Tx, name: Str) -> Account {
  row.required(tx.execute_one<Account>("""
    insert into {Accounts.rows()} (name, role, is_member) values ({name}, {@role}, true)
    returning *
    """))
}

// The admin isn't a member, so there's always a secretary.
pub fn MayGive.set_role(self, edit tx: Tx, member_id: Int) -> Account {
  error.found(tx.execute_one<Account>("""
    update {Accounts.rows()} set role = {@role} where id = {member_id} and is_member returning *
    """))
}

// The account stays, since closed motions refer to it. Others' lists of proxies may still name it,
// and a count passes over it.
pub fn end_membership(secretary: Secretary, edit tx: Tx, member_id: Int) {
  wait_for_extensions(edit tx)
  if member_id != secretary.caller.id {
    must_not_be_recused(edit tx, secretary.caller.id, changed_by_leaving(member_id))
  }

  tx.must_change("""
    update {Accounts.rows()} set is_member = false, token_hash = null, has_invitation = false
    where id = {member_id} and is_member
    """)
  tx.execute("delete from {open_seats()} where member_id = {member_id}")
  tx.execute("delete from {open_off_roll_recusals()} where member_id = {member_id}")
}

// Anyone may get a full token for themselves, and a secretary may invite another member.
pub check MayIssue { pub readonly issuer_id: Int, member_id: Int, is_invitation: Bool }

pub fn may_issue(holder: TokenHolder, member_id: Int) -> MayIssue {
  claim succeeds
    == (member_id == holder.id or (holder.account.role == :secretary and not holder.has_invitation))
  claim if succeeds {
    result.issuer_id == holder.id and result.member_id == member_id
  }

  // Nobody gets a full token for another's account.
  claim if succeeds { result.is_invitation == (member_id != holder.id) }

  is_invitation = member_id != holder.id
  if is_invitation and not holder.as_caller().is_secretary() {
    fail error.forbidden("only a secretary may replace another member's token")
  }

  MayIssue { issuer_id: holder.id, member_id, is_invitation }
}

data Invitee is Row { id: Int, role: Role, is_enrolled: Bool }

// The member's last token or invitation stops working. Whoever issues an invitation could redeem
// it, so only the admin may invite someone who has ever had a full token.
pub fn MayIssue.issue(self, edit tx: Tx, token_hash: [u8; 32]) {
  members = Accounts.rows().where("is_member")
  if @is_invitation {
    wait_for_extensions(edit tx)
    must_not_be_recused(edit tx, @issuer_id, motions_with(@member_id))
    invited = error.found(tx.find<Invitee>(members, @member_id))
    must_be_theirs_to_hand_out(invited.role, @issuer_id)
    if invited.is_enrolled and @issuer_id != admin_id {
      fail error.forbidden(
        "only the admin may invite a member who has had a token",
        code: "already_enrolled",
      )
    }
  }

  tx.must_change("""
    update {members}
    set token_hash = {token_hash}, has_invitation = {@is_invitation},
      is_enrolled = is_enrolled or not {@is_invitation}
    where id = {@member_id}
    """)
}

pub type Topics {}
Topics is tables.Shared { name = "topic" }

pub Topics is row_ids.Table {
  Key = Int
  fn column() -> row_ids.Column { Topics.whole().ids_in("id") }
}

pub fn topics(_: Caller) -> sql.Rows<Topics> { Topics.rows().read_only() }

pub fn topics_for_board(_: Board) -> sql.Writable<Topics, sql.Everyone> { Topics.rows() }

pub type Proxies {}
Proxies is tables.Shared { name = "proxy" }

pub fn own_proxies(caller: Caller) -> sql.Writable<Proxies, sql.Everyone> {
  Proxies.rows().restrict_to("member_id = {caller.id}")
}

pub type StandingProxies {}
StandingProxies is tables.Shared { name = "standing_proxy" }

pub fn own_standing_proxies(caller: Caller) -> sql.Writable<StandingProxies, sql.Everyone> {
  StandingProxies.rows().restrict_to("member_id = {caller.id}")
}

pub type OptOuts {}
OptOuts is tables.Shared { name = "opt_out" }

pub fn own_opt_outs(caller: Caller) -> sql.Writable<OptOuts, sql.Everyone> {
  OptOuts.rows().restrict_to("member_id = {caller.id}")
}

data AccountLists is Row { id: Int, is_member: Bool, lists: Lists }

fn lists_for(topic_id: Int) -> sql.Rows<AccountLists> {
  """
    select account.id, account.is_member,
      array(
        select proxy.proxy_id from {Proxies.rows()}
        where proxy.topic_id = {topic_id} and proxy.member_id = account.id order by proxy.rank
      ) as proxies,
      array(
        select standing_proxy.proxy_id from {StandingProxies.rows()}
        where standing_proxy.member_id = account.id order by standing_proxy.rank
      ) as standing,
      not exists (
        select 1 from {OptOuts.rows()}
        where opt_out.topic_id = {topic_id} and opt_out.member_id = account.id
      ) as use_standing
    from {Accounts.rows()}
    """
}

pub fn own_lists(caller: Caller, edit tx: Tx, topic_id: Int) -> Lists {
  row.required(tx.find<AccountLists>(lists_for(topic_id), caller.id)).lists
}

pub type Motions {}
Motions is tables.Shared { name = "motion" }

pub Motions is row_ids.Table {
  Key = Int
  fn column() -> row_ids.Column { Motions.whole().ids_in("id") }
}

pub fn motions(_: Caller) -> sql.Rows<Motions> { Motions.rows().read_only() }

pub fn motions_for_board(_: Board) -> sql.Writable<Motions, sql.Everyone> { Motions.rows() }

// The motion to close early, or to extend.
pub fn motion_for_secretary(
  secretary: Secretary,
  edit tx: Tx,
  id: Int,
) -> sql.Writable<Motions, sql.Everyone> {
  must_not_be_recused(edit tx, secretary.caller.id, one_motion(id))
  Motions.rows().where("id = {id}")
}

// An extension that was in time may still be committing just after the old deadline. So a change
// calls this before it takes a motion to have closed. If there is one, it waits and is run again.
// Nothing else conflicts with this lock, so it doesn't hold up the count.
pub fn wait_for_extensions(edit tx: Tx) {
  _ = tx.all<Int>(
    "select id from {Motions.rows()} where stage = 'open' and closes_at <= now() for key share"
  )
}

pub type Seats {}

Seats is tables.Shared {
  name = "seat"
  fixed = ["motion_id", "member_id"]
}

pub fn own_seats(caller: Caller) -> sql.Rows<Seats> {
  Seats.rows().where("member_id = {caller.id}").read_only()
}

// The caller's seats on the motions that are still open. No other seats leave this module to be
// written, so no route can set another member's ballot or proxies. The few changes that may be made
// to other members' seats are the statements below.
pub fn own_open_seats(caller: Caller) -> sql.Writable<Seats, sql.Everyone> {
  open_seats().restrict_to("member_id = {caller.id}")
}

// Gives each current member a seat on a new motion, with a copy of their lists for its topic.
pub fn take_roll(_: Board, edit tx: Tx, motion_id: Int, topic_id: Int) {
  tx.execute("""
    insert into {Seats.rows()} (motion_id, member_id, proxies, standing, use_standing)
    select {motion_id}, lists.id, lists.proxies, lists.standing, lists.use_standing
    from {lists_for(topic_id)} lists where lists.is_member
    """)
}

pub type OffRollRecusals {}
OffRollRecusals is tables.Shared { name = "off_roll_recusal" }

// Those who can be recused from a motion even if they aren't on its roll. The admin isn't a member.
fn secretaries() -> sql.Writable<Accounts, sql.Everyone> {
  Accounts.rows().where("role = 'secretary' and is_member")
}

// A secretary may recuse anyone, and others only themselves.
pub check MayRecuse { caller_id: Int, member_id: Int }

pub fn may_recuse(caller: Caller, member_id: Int) -> MayRecuse {
  claim succeeds == (member_id == caller.id or caller.account.role == :secretary)

  if member_id != caller.id and not caller.is_secretary() {
    fail error.forbidden("only a secretary may recuse another member")
  }

  MayRecuse { caller_id: caller.id, member_id }
}

// The first reason stands, so that a member can't reword a secretary's. A ballot is kept, though it
// no longer counts, so that a recusal made by mistake can be lifted with nothing lost.
pub fn MayRecuse.recuse(self, edit tx: Tx, motion_id: Int, reason: Str) {
  if @member_id != @caller_id {
    must_not_be_recused(edit tx, @caller_id, one_motion(motion_id))
  }

  seated = tx.execute_one<Int>("""
    update {open_seats()} set recusal = coalesce(recusal, {reason})
    where motion_id = {motion_id} and member_id = {@member_id} returning member_id
    """)
  if seated is not none { return }

  // This waits for the lock that `must_not_be_recused` takes. It has to be a write, so that a
  // request which has begun, and takes that lock later, is run again and sees the recusal.
  tx.must_change("update {secretaries()} set role = role where id = {@member_id}")
  tx.execute("""
    insert into {OffRollRecusals.rows()} (motion_id, member_id, reason)
    values ({motion_id}, {@member_id}, {reason}) on conflict (motion_id, member_id) do nothing
    """)
}

pub check MayLift { caller_id: Int, member_id: Int }

pub fn may_lift(secretary: Secretary, member_id: Int) -> MayLift {
  claim succeeds == (member_id != secretary.caller.id)

  if member_id == secretary.caller.id { fail error.forbidden("nobody may lift their own recusal") }
  MayLift { caller_id: secretary.caller.id, member_id }
}

// It's 404 for someone who neither has a recusal nor could be given one.
pub fn MayLift.lift(self, edit tx: Tx, motion_id: Int) {
  must_not_be_recused(edit tx, @caller_id, one_motion(motion_id))
  found = tx.execute_one<Int>("""
    update {open_seats()} set recusal = null
    where motion_id = {motion_id} and member_id = {@member_id} returning member_id
    """)
    else tx.execute_one<Int>("""
      delete from {open_off_roll_recusals()}
      where motion_id = {motion_id} and member_id = {@member_id} returning member_id
      """)
  if found is none { _ = error.found(tx.find<Account>(secretaries(), @member_id)) }
}

pub data Recusal is Json, Row { member_id: Int, reason: Text }

// Every member may see these, since they change where votes go.
pub fn recusals(_: Caller, motion_id: Int) -> sql.Rows<Recusal> {
  """
    select member_id, recusal as reason from {Seats.rows()}
    where motion_id = {motion_id} and recusal is not null
    union all select member_id, reason from {OffRollRecusals.rows()} where motion_id = {motion_id}
    """
}

fn open_motions() -> sql.Writable<Motions, sql.Everyone> {
  Motions.rows().where("stage = 'open' and closes_at > now()")
}

fn open_seats() -> sql.Writable<Seats, sql.Everyone> {
  Seats.rows().where("motion_id in (select motion.id from {open_motions()})")
}

fn open_off_roll_recusals() -> sql.Writable<OffRollRecusals, sql.Everyone> {
  OffRollRecusals.rows().where("motion_id in (select motion.id from {open_motions()})")
}

fn one_motion(id: Int) -> sql.Where<Motions> { "motion.id = {id}" }

fn motions_with(member_id: Int) -> sql.Where<Motions> {
  """
    exists (select 1 from {Seats.rows()} theirs
      where theirs.motion_id = motion.id and theirs.member_id = {member_id})
    """
}

fn changed_by_leaving(member_id: Int) -> sql.Where<Motions> {
  """
    {motions_with(member_id)} or exists (select 1 from {OffRollRecusals.rows()} theirs
      where theirs.motion_id = motion.id and theirs.member_id = {member_id})
    """
}

// Refuses a secretary who's recused from any of these motions that's open. Their account and their
// seats stay locked until the commit. Otherwise a slow request could take effect after their
// recusal had been answered.
fn must_not_be_recused(edit tx: Tx, secretary_id: Int, affected: sql.Where<Motions>) {
  motions = open_motions().where(affected)
  off_roll = tx.all<Bool>("""
    select exists (select 1 from {OffRollRecusals.rows()}
      where member_id = {secretary_id} and motion_id in (select motion.id from {motions}))
    from {Accounts.rows()} where id = {secretary_id} for share
    """)
  on_roll = tx.all<Bool>("""
    select recusal is not null from {Seats.rows()}
    where member_id = {secretary_id} and motion_id in (select motion.id from {motions}) for share
    """)
  if off_roll.has(true) or on_roll.has(true) {
    fail error.forbidden("you're recused from a motion that this would affect", code: "recused")
  }
}

pub type Results {}
Results is tables.Shared { name = "result" }

pub type Votes {}
Votes is tables.Shared { name = "vote" }

pub fn results(_: Secretary) -> sql.Rows<Results> { Results.rows().read_only() }

pub fn votes(_: Secretary) -> sql.Rows<Votes> { Votes.rows().read_only() }

pub fn own_votes(caller: Caller) -> sql.Rows<Votes> {
  Votes.rows().where("member_id = {caller.id}").read_only()
}

// ## The count
// It has no caller, so package.stet says which modules may use these.

pub fn motions_for_count() -> sql.Writable<Motions, sql.Everyone> { Motions.rows() }

pub fn results_for_count() -> sql.Writable<Results, sql.Everyone> { Results.rows() }

pub fn votes_for_count() -> sql.Writable<Votes, sql.Everyone> { Votes.rows() }

// This has everyone's ballots. A trace needs them too, and shows only what its reader may know.
pub fn whole_roll(edit tx: Tx, motion_id: Int) -> List<Seat> {
  tx.all<Seat>("""
    select member_id, proxies, standing, use_standing, ballot, recusal is not null as is_recused
    from {Seats.rows()} where motion_id = {motion_id} order by member_id
    """)
}
