// Compares the server with a plain model of the spec, which calls none of the server's code.
import json
import keys
import server/scenarios { move_clock }
import ./scenes { Person, admin, new_motion, new_topic, recuse, result_of, with_server }

with scenarios
with Keys, keys.KeyChecks = scenes.test_keys()

const founders = 5
const max_members = 7
const max_motions = 3

// These count round the members and the motions that there are so far.
type Who = Int where 0 <= it < max_members
type Which = Int where 0 <= it < max_motions

type Few = List<Who> where it.size <= 4
type Topic = budget | licenses
type Pick = yes | no | abstain
type Quorum = Int where 0 <= it <= 100

// How many hours a deadline is asked to move.
type Shift = Int where -1 <= it <= 2
type Role = member | board | secretary

// Sam and Tess are the first two founders, who begin as secretaries. Ann is the third, and doesn't.
// `latest` is whoever joined last.
type Sender = sam | tess | ann | latest | admin

// What a secretary does.
type Duty =
  | join(Role)
  | set_role(Who, Role)
  | issue(Who)
  | leave(Who)
  | recuse(Who, Which)
  | lift(Who, Which)
  | close(Which)
  | extend(Which, Shift)

type Action =
  | name(Who, Topic, Few)
  | name_and_switch(Who, Topic, Few, Bool)
  | name_standing(Who, Few)
  | vote(Who, Which, Pick)
  | withdraw(Who, Which)
  | by(Sender, Duty)
  | put(Topic, Quorum)
  | pass_an_hour

type Actions = List<Action> where it.size <= 32

// ## The model
// It knows members by their ids.

data Member {
  proxies: List<Int>,
  standing: List<Int>,
  use_standing: Bool,
  ballot: Pick? = none,
  is_recused: Bool = false,
}

fn Member.in_effect(self) -> List<Int> {
  var names = @proxies
  if @use_standing {
    for proxy in @standing { names.push_unique(proxy) }
  }

  names
}

fn Member.via_json(self, proxy: Int) -> Text {
  if @in_effect()[@proxies.size..].has(proxy) { `"standing"` } else { `"topic"` }
}

fn Member.lists_json(self) -> Text {
  json.object()
    .put("proxies", @proxies)
    .put("use_standing", @use_standing)
    .put("in_effect", @in_effect())
    .finish()
}

data Motion {
  id: Int,
  topic: Topic,
  quorum: Quorum,
  closes_at: Moment,
  hours_left: Int,
  roll: Map<Int, Member>,
  recused_off_roll: Set<Int> = Set(),
}

fn Motion.is_open(self) -> Bool { @hours_left > 0 }

fn Motion.member(self, id: Int) -> Member { @roll.get(id) else panic("not on the roll") }

fn Motion.recused(self) -> List<Int> {
  (@roll.keys().filter(id => @member(id).is_recused) + @recused_off_roll.keys()).sorted()
}

fn Motion.bars(self, id: Int) -> Bool { @is_open() and @recused().has(id) }

fn Motion.status_of_extension(self, secretary: Int, hours: Shift) -> Int {
  if not @is_open() { return 409 }
  if @bars(secretary) { return 403 }
  if hours > 0 { 200 } else { 400 }
}

// These two return the status that the server should answer with.
fn Motion.set_ballot(edit self, id: Int, pick: Pick?) -> Int {
  if not @is_open() { return 409 }
  edit member = @roll.get(id) else return 403
  if member.is_recused and pick is not none { return 403 }
  member.ballot = pick
  if pick is none { 204 } else { 200 }
}

fn Motion.set_recused(edit self, id: Int, is_secretary: Bool, is_recused: Bool) -> Int {
  if not @is_open() { return 409 }
  if edit @roll.get(id) is some(member) {
    member.is_recused = is_recused
  } else if is_recused {
    if not is_secretary { return 404 }
    @recused_off_roll.add(id)
  } else {
    if not is_secretary and not @recused_off_roll.has(id) { return 404 }
    @recused_off_roll.retain(other => other != id)
  }

  204
}

fn Motion.recusals_json(self) -> Text {
  listed = @recused().map(id => "\{\"member_id\":{id},\"reason\":\"Works for the bidder\"}")
  "[{listed.join(",")}]"
}

// Tries every way on from the end of `path`, in rank order, and remembers nothing between them.
fn Motion.first_chain(self, path: [Int]) -> List<Int>? {
  holder = try @roll.get(path[path.size - 1])
  if holder.is_recused { return none }
  if holder.ballot is not none { return copy path }
  for proxy in holder.in_effect() {
    if not path.has(proxy) and @first_chain(copy path + [proxy]) is some(chain) { return chain }
  }

  none
}

fn Motion.caster(self, id: Int) -> Int? { (try @first_chain([id])).last() }

fn Motion.fate(self, id: Int) -> Text {
  if @member(id).is_recused { return "recused" }
  caster = @caster(id) else return "unused"
  copy (@member(caster).ballot else panic("a chain ends at a ballot")).name
}

fn Motion.votes(self, fate: Str) -> Int { @roll.count((id, _) => @fate(id) == fate) }

// Which of the result's three figures has this member's vote.
fn Motion.figure(self, id: Int) -> Text? {
  chain = try @first_chain([id])
  if @member(id).ballot is not none { return "direct" }
  for at, proxy in chain[1..] {
    if not @member(chain[at]).proxies.has(proxy) { return "by_standing" }
  }

  "by_topic"
}

fn Motion.votes_in(self, figure: Str) -> Int { @roll.count((id, _) => @figure(id) == figure) }

fn Motion.result_json(self) -> Text {
  (yes, no, abstaining) = (@votes("yes"), @votes("no"), @votes("abstain"))
  eligible = @roll.count((_, member) => not member.is_recused)
  var needed = 1
  while needed * 100 < eligible * @quorum { needed += 1 }
  json.object()
    .put("eligible", eligible)
    .put("counted", yes + no)
    .put("yes", yes)
    .put("no", no)
    .put("abstaining", abstaining)
    .put("unused", @votes("unused"))
    .put("recused", @votes("recused"))
    .put("quorum_needed", needed)
    .put("has_quorum", yes + no + abstaining >= needed)
    .put("direct", @votes_in("direct"))
    .put("by_topic", @votes_in("by_topic"))
    .put("by_standing", @votes_in("by_standing"))
    .finish()
}

fn Motion.fate_json(self, id: Int, fate: Str) -> Text {
  cast_by = if @caster(id) is some(caster) { "{caster}" } else { "null" }
  "\"fate\":\"{fate}\",\"cast_by\":{cast_by}"
}

fn Motion.votes_json(self) -> Text {
  votes = @roll.keys().sorted().map(id => "\{\"member_id\":{id},{@fate_json(id, @fate(id))}}")
  "[{votes.join(",")}]"
}

fn Motion.reason(self, path: [Int], proxy: Int) -> Str {
  member = @roll.get(proxy) else return "not_on_roll"
  if member.is_recused { return "recused" }
  if path.has(proxy) { return "loops_back" }
  expect @first_chain(copy path + [proxy]) is none
  "dead_end"
}

fn Motion.link_json(self, chain: [Int], at: Int) -> Text {
  member = @member(chain[at])
  var passed = List<Text>()
  for proxy in member.in_effect() {
    if member.ballot is not none or member.is_recused or chain.get(at + 1) == proxy { break }
    (reason, list) = (@reason(chain[..at + 1], proxy), member.via_json(proxy))
    passed.push("\{\"member_id\":{proxy},\"reason\":\"{reason}\",\"via\":{list}}")
  }

  via = if at == 0 { "null" } else { @member(chain[at - 1]).via_json(chain[at]) }
  "\{\"member_id\":{chain[at]},\"via\":{via},\"passed_over\":[{passed.join(",")}]}"
}

// A motion that has closed is taken to have been counted.
fn Motion.trace_json(self, id: Int) -> Text {
  is_sealed = @is_open() and @caster(id) is some(caster) and caster != id
  fate = @fate_json(id, if is_sealed { "sealed" } else { @fate(id) })
  chain = @first_chain([id]) else [id]
  links = List.filled_by(chain.size, at => @link_json(chain, at))
  "\{\"is_final\":{not @is_open()},{fate},\"chain\":[{links.join(",")}]}"
}

// ## The server beside it

data World {
  topics: List<Int>,
  people: List<Person> = [],
  roles: Map<Int, Role> = Map(),
  left: Set<Int> = Set(),
  named: Map<(Int, Topic), List<Int>> = Map(),
  standing: Map<Int, List<Int>> = Map(),
  use_standing: Map<(Int, Topic), Bool> = Map(),
  motions: List<Motion> = [],
}

fn World.person(self, who: Who) -> Person { @people[who % @people.size] }

fn World.motion(self, which: Which) -> edit Motion { @motions[which % @motions.size] }

const admin_id = 1

fn World.sender(self, sender: Sender) -> Person {
  match sender {
    :admin => Person { id: admin_id, client: admin() }
    :latest => @people[@people.size - 1]
    else => @people[Int(sender)]
  }
}

// The status that refuses this sender, unless they're a secretary.
fn World.refusal(self, sender: Person) -> Int? {
  if @left.has(sender.id) { return 401 }
  if sender.id == admin_id or @roles.get(sender.id) == :secretary { none } else { 403 }
}

// The same, for giving someone this role.
fn World.refusal_of_role(self, sender: Person, role: Role) -> Int? {
  @refusal(sender) else if role == :secretary and sender.id != admin_id { 403 } else { none }
}

// Whether the sender is recused from an open motion that has this other member on its roll.
fn World.is_barred_from(self, sender: Person, id: Int) -> Bool {
  id != sender.id and @motions.any(motion => motion.bars(sender.id) and motion.roll.has(id))
}

// Leaving ends a member's recusals too, which a secretary who's recused mustn't change.
fn World.is_barred_from_removing(self, sender: Person, id: Int) -> Bool {
  @is_barred_from(sender, id)
    or (id != sender.id and @motions.any(motion => motion.bars(sender.id) and motion.bars(id)))
}

fn World.role(self, id: Int) -> Role { @roles.get(id) else panic("never joined") }

fn World.join(edit self, sender: Person, role: Role) {
  name = "member{@people.size}"
  reply =
    sender.client.post("/members", json.object().put("name", name).put("role", role.name).finish())
  expect reply.status() == (@refusal_of_role(sender, role) else 201)
  if reply.status() != 201 { return }
  @people.push(scenes.sign_in(reply.int_at("id"), name))
  @roles[reply.int_at("id")] = role
}

fn World.set_role(edit self, sender: Person, id: Int, role: Role) {
  status = @refusal_of_role(sender, role) else if @left.has(id) { 404 } else { 200 }
  body = json.object().put("role", role.name).finish()
  expect sender.client.put("/members/{id}/role", body).status() == status
  if status == 200 { @roles[id] = role }
}

// Everyone here has had a full token.
fn World.status_of_issue(self, sender: Person, id: Int) -> Int {
  if @left.has(id) { return @refusal(sender) else 404 }
  if id == sender.id or sender.id == admin_id { 201 } else { @refusal(sender) else 403 }
}

// Why a secretary may not invite this member.
fn World.code_of_issue(self, sender: Person, id: Int) -> Str? {
  if @is_barred_from(sender, id) { return "recused" }
  if @role(id) == :secretary { none } else { "already_enrolled" }
}

// A member who's invited exchanges the invitation at once.
fn World.issue(edit self, sender: Person, who: Who) {
  id = @person(who).id
  reply = sender.client.post("/members/{id}/token", "")
  expect reply.status() == @status_of_issue(sender, id)
  if reply.status() == 403 and @refusal(sender) is none {
    expect scenes.is_refused(reply, 403, @code_of_issue(sender, id))
  }

  if reply.status() != 201 { return }

  expect @person(who).client.get("/me").status() == 401
  client = scenes.with_token("account{id}", reply.text_at("token"))
  expect client.get("/me").status() == if id == sender.id { 200 } else { 403 }
  at = who % @people.size
  @people[at] = if id == sender.id { Person { id, client } } else { scenes.issue(client, id) }
}

fn World.set_ballot(edit self, who: Who, which: Which, pick: Pick?) {
  (person, has_left) = (@person(who), @left.has(@person(who).id))
  edit motion = @motion(which)
  reply = match pick {
    some(choice) => person.votes(motion.id, choice.name)
    none => person.client.delete("/motions/{motion.id}/ballot")
  }

  status = if has_left { 401 } else { motion.set_ballot(person.id, pick) }
  expect reply.status() == status
}

// Anyone may recuse themselves, and nobody may lift their own recusal.
fn World.refusal_of_recusal(self, sender: Person, id: Int, which: Which, is_recused: Bool) -> Int? {
  if id == sender.id and not @left.has(id) {
    return if is_recused { none } else { 403 }
  }

  @refusal(sender) else if @motion(which).bars(sender.id) { 403 } else { none }
}

fn World.set_recused(edit self, sender: Person, id: Int, which: Which, is_recused: Bool) {
  refusal = @refusal_of_recusal(sender, id, which, is_recused)
  is_secretary = @role(id) == :secretary and not @left.has(id)
  edit motion = @motion(which)
  reply = if is_recused {
    recuse(sender.client, motion.id, id)
  } else {
    sender.client.delete("/motions/{motion.id}/recusals/{id}")
  }

  status = refusal else motion.set_recused(id, is_secretary, is_recused)
  expect reply.status() == status
}

fn World.leave(edit self, sender: Person, id: Int) {
  status = @refusal(sender)
    else if @left.has(id) { 404 } else if @is_barred_from_removing(sender, id) { 403 } else { 204 }
  expect sender.client.delete("/members/{id}").status() == status
  if status != 204 { return }
  @left.add(id)
  for edit motion in @motions {
    if not motion.is_open() { continue }
    motion.roll.retain((member, _) => member != id)
    motion.recused_off_roll.retain(other => other != id)
  }
}

fn World.close(edit self, sender: Person, which: Which) {
  refusal = @refusal(sender)
  edit motion = @motion(which)
  status = refusal
    else if motion.bars(sender.id) { 403 } else if motion.is_open() { 200 } else { 409 }
  expect sender.client.post("/motions/{motion.id}/close", "").status() == status
  if status == 200 { motion.hours_left = 0 }
}

fn World.extend(edit self, sender: Person, which: Which, hours: Shift) {
  refusal = @refusal(sender)
  edit motion = @motion(which)
  status = refusal else motion.status_of_extension(sender.id, hours)
  closes_at = motion.closes_at + 1h * hours
  expect scenes.extend(sender.client, motion.id, "{closes_at}").status() == status
  if status != 200 { return }
  motion.closes_at = closes_at
  motion.hours_left += hours
}

// The member as they would be on a new motion's roll.
fn World.member_on(self, topic: Topic, id: Int) -> Member {
  Member {
    proxies: @named.get((id, topic)) else [],
    standing: @standing.get(id) else [],
    use_standing: @use_standing.get((id, topic)) else true,
  }
}

fn World.valid_proxies(self, person: Person, wanted: [Who]) -> List<Int> {
  var proxies = List<Int>()
  for id in wanted.map(proxy => @person(proxy).id) {
    if id != person.id and not @left.has(id) { proxies.push_unique(id) }
  }

  proxies
}

// A change applies at once, to what each topic reads and to its open motions.
fn World.apply_lists(edit self, person: Person) {
  for topic in Topic.all {
    latest = @member_on(topic, person.id)
    expect person.client.get("/topics/{@topics[Int(topic)]}/proxies").body == latest.lists_json()
    for edit motion in @motions {
      if motion.is_open()
          and motion.topic == topic
          and edit motion.roll.get(person.id) is some(member) {
        member = Member { ..latest, ballot: member.ballot, is_recused: member.is_recused }
      }
    }
  }
}

fn World.name(edit self, who: Who, topic: Topic, wanted: [Who], use_standing: Bool? = none) {
  person = @person(who)
  proxies = @valid_proxies(person, wanted)
  reply = person.names(@topics[Int(topic)], proxies, use_standing)
  expect reply.status() == if @left.has(person.id) { 401 } else { 200 }
  if reply.status() != 200 { return }
  @named[(person.id, topic)] = proxies
  if use_standing is some(is_on) { @use_standing[(person.id, topic)] = is_on }
  expect reply.body == @member_on(topic, person.id).lists_json()
  @apply_lists(person)
}

fn World.name_standing(edit self, who: Who, wanted: [Who]) {
  person = @person(who)
  proxies = @valid_proxies(person, wanted)
  status = person.names_standing(proxies).status()
  expect status == if @left.has(person.id) { 401 } else { 200 }
  if status != 200 { return }
  @standing[person.id] = proxies
  @apply_lists(person)
}

fn World.put(edit self, topic: Topic, quorum: Quorum) {
  // Each is open for longer than the last, so that one deadline can pass without the others.
  hours_left = @motions.size + 1
  id = new_motion(@topics[Int(topic)], quorum, open_for: 1h * hours_left)
  var roll = Map<Int, Member>()
  for person in @people {
    if @left.has(person.id) { continue }
    roll[person.id] = @member_on(topic, person.id)
  }

  @motions.push(Motion { id, topic, quorum, closes_at: scenes.deadline_of(id), hours_left, roll })
}

fn World.do_duty(edit self, sender: Person, duty: Duty) {
  match duty {
    :join(role) => if @people.size < max_members { @join(sender, role) }
    :set_role(who, role) => @set_role(sender, @person(who).id, role)
    :issue(who) => @issue(sender, who)
    :leave(who) => @leave(sender, @person(who).id)
    :recuse(who, which) => @set_recused(sender, @person(who).id, which, true)
    :lift(who, which) => @set_recused(sender, @person(who).id, which, false)
    :close(which) => @close(sender, which)
    :extend(which, hours) => @extend(sender, which, hours)
  }
}

// Sends the action whether or not it's allowed, and changes the model only if it should be.
fn World.act(edit self, action: Action) {
  match action {
    :name(who, topic, wanted) => @name(who, topic, wanted)
    :name_and_switch(who, topic, wanted, is_on) => @name(who, topic, wanted, is_on)
    :name_standing(who, wanted) => @name_standing(who, wanted)
    :vote(who, which, pick) => @set_ballot(who, which, pick)
    :withdraw(who, which) => @set_ballot(who, which, none)
    :by(sender, duty) => @do_duty(@sender(sender), duty)
    :put(topic, quorum) => if @motions.size < max_motions { @put(topic, quorum) }
    :pass_an_hour => {
      move_clock(1h)
      for edit motion in @motions { motion.hours_left -= 1 }
    }
  }
}

fn World.expect_what_members_see(self, motion: Motion) {
  expect admin().get("/motions/{motion.id}/recusals").json_at("items") == motion.recusals_json()
  for person in @people {
    if @left.has(person.id) { continue }
    traced = person.client.get("/motions/{motion.id}/trace")
    if motion.roll.has(person.id) {
      expect traced.body == motion.trace_json(person.id)
    } else {
      expect traced.status() == 403
    }
  }
}

fn World.expect_open_traces(self) {
  for motion in @motions {
    if not motion.is_open() { continue }
    expect scenes.deadline_of(motion.id) == motion.closes_at
    @expect_what_members_see(motion)
  }
}

fn World.expect_roles(self) {
  for person in @people {
    expect admin().get("/members/{person.id}").text_at("role") == @role(person.id).name
  }
}

fn World.expect_counted(self, motion: Motion) {
  expect result_of(motion.id).body == motion.result_json()
  expect admin().get("/motions/{motion.id}/votes").json_at("items") == motion.votes_json()
  @expect_what_members_see(motion)
  for person in @people {
    traced = admin().get("/motions/{motion.id}/votes/{person.id}")
    if motion.roll.has(person.id) {
      expect traced.body == motion.trace_json(person.id)
    } else {
      expect traced.status() == 404
    }
  }
}

// The first motion closes between `before` and `after`, unless it has already, or an extension
// carries it past that hour.
fn play(quorum: Quorum, before: [Action], is_closed_early: Bool, after: [Action]) {
  with_server(() => {
    var world = World { topics: [new_topic("Budget"), new_topic("Licenses")] }
    for who in 0..founders {
      world.act(:by(:admin, :join(if who < 2 { :secretary } else { :member })))
    }

    world.act(:put(:budget, quorum))

    // Everyone starts in one loop, with backups, so that a few actions make long chains.
    for who in 0..founders {
      world.name(who, :budget, [(who + 1) % founders, (who + 3) % founders])
    }

    for action in before { world.act(action) }
    world.expect_open_traces()
    world.act(if is_closed_early { :by(:admin, :close(0)) } else { :pass_an_hour })
    for action in after { world.act(action) }
    world.expect_open_traces()

    while world.motions.any(motion => motion.is_open()) { world.act(:pass_an_hour) }
    for motion in world.motions { world.expect_counted(motion) }
    world.expect_roles()
  })
}

test "a result is what the model gives at closing, whatever comes after" (
  quorum: Quorum,
  before: Actions,
  is_closed_early: Bool,
  after: Actions,
) {
  set_time_limit(10m)
  play(quorum, before, is_closed_early, after)
}

type Duties = List<(Sender, Duty)> where 12 <= it.size <= 32

test "whoever tries a secretary's duties gets just as far as the model lets them" (duties: Duties) {
  set_time_limit(10m)
  var actions: List<Action> = [:put(:licenses, 50), :vote(3, 0, :no), :vote(4, 1, :yes)]
  actions.push(:by(:admin, :recuse(0, 0)))  // Sam begins recused from one of the two motions.
  for (sender, duty) in duties { actions.push(:by(sender, duty)) }
  play(50, actions, is_closed_early: false, after: [])
}

// These come after the founders, and so are 5 and 6.
const late_secretaries: List<Action> = [
  :by(:admin, :join(:secretary)),
  :by(:admin, :join(:secretary)),
]

test "a secretary who joined late and was recused gets just as far as the model lets her" (
  duties: Duties,
) {
  set_time_limit(10m)
  var actions: List<Action> = [:put(:licenses, 50), :vote(3, 0, :no), :vote(4, 1, :yes)]
  actions.extend(late_secretaries)
  actions.push(:by(:admin, :recuse(6, 0)))

  // She tries each duty, whoever else does.
  for (sender, duty) in duties {
    actions.push(:by(:latest, duty))
    if sender != :latest { actions.push(:by(sender, duty)) }
  }

  play(50, actions, is_closed_early: false, after: [])
}

test "recusals of secretaries who are off the roll agree with the model, as they're demoted or leave" {
  before: List<Action> = [
    :by(:sam, :lift(5, 0)),
    :by(:sam, :recuse(5, 0)),
    :by(:latest, :recuse(6, 0)),
    :by(:tess, :recuse(0, 0)),
    :name(3, :budget, [5, 4]),
    :vote(4, 0, :yes),
    :by(:latest, :lift(5, 0)),
    :by(:latest, :leave(5)),
    :by(:sam, :leave(5)),
    :by(:sam, :set_role(5, :member)),
    :by(:latest, :issue(5)),
    :by(:tess, :recuse(5, 0)),
    :by(:tess, each(Duty.lift(5, 0), Duty.leave(5))),
    :by(:tess, :lift(5, 0)),
  ]

  after: List<Action> = [:by(:tess, :lift(6, 0)), :by(:latest, :leave(3)), :by(:sam, :leave(6))]
  play(50, late_secretaries + before, each(true, false), after)
}

// A founder's topic list, their standing list, and whether they use that.
type Wishes = List<(Few, Few, Bool)> where it.size == founders

test "any mix of topic and standing lists is counted and traced as the model says" (
  wishes: Wishes,
  voter: Who,
) {
  set_time_limit(10m)
  var actions: List<Action> = [:put(:licenses, 50), :vote(voter, 0, :yes), :vote(voter, 1, :no)]
  for who in 0..founders {
    (proxies, standing, is_on) = wishes[who]
    actions.push(:name_and_switch(who, :budget, proxies, is_on))
    actions.push(:name_standing(who, standing))
  }

  play(50, actions, is_closed_early: true, after: [])
}

// A quick run tries few generated histories, so this one has all that a trace can show.
test "three motions that overlap agree with the model, as members join and leave" {
  before: List<Action> = [
    :by(:admin, :join(:member)),
    :name(5, :budget, [3]),
    :name(0, :budget, [5, 1, 3]),
    :name(1, :budget, [2, 0, 4]),
    :name(4, :licenses, [5, 2]),
    :name_standing(0, [4, 1, 2]),
    :put(:budget, 67),
    :put(:licenses, 100),
    :name_standing(1, [3, 0]),
    :name_and_switch(0, :licenses, [], false),
    :vote(5, 0, :yes),
    :vote(5, 1, :no),
    :vote(2, 0, :no),
    :by(:admin, :recuse(2, 0)),
    :vote(3, 0, :yes),
    :vote(2, 2, :abstain),
  ]

  after: List<Action> = [
    :vote(1, 0, :no),
    :by(:admin, :lift(2, 0)),
    :name(0, :budget, [2]),
    :name_standing(5, [0, 2]),
    :name_and_switch(1, :budget, [4], false),
    :by(:admin, :leave(3)),
  ]
  play(80, before, each(true, false), after)
}

test "a motion that's extended past another's deadline agrees with the model" {
  before: List<Action> = [
    :put(:budget, 50),
    :vote(4, 0, :yes),
    :vote(4, 1, :yes),
    :by(:admin, :recuse(0, 0)),
    :by(:sam, :extend(0, 1)),
    :by(:ann, :extend(0, 1)),
    :by(:tess, :extend(0, -1)),
    :by(:tess, :extend(0, 2)),
    :by(:admin, :join(:member)),
    :pass_an_hour,
  ]

  after: List<Action> = [
    :by(:tess, :extend(1, 2)),
    :by(:admin, :extend(0, 1)),
    :pass_an_hour,
    :vote(5, 0, :no),
    :vote(2, 0, :no),
    :name(1, :budget, [2]),
    :by(:tess, :lift(0, 0)),
    :by(:sam, :leave(3)),
  ]
  play(50, before, each(true, false), after)
}
