// Compares the server with a plain model of the spec, which calls none of the server's code.
import keys
import server/scenarios { wait }
import ./scenes { Person, admin, enroll, new_motion, new_topic, recuse, result_of, with_server }

with scenarios
with Keys, keys.KeyChecks = scenes.test_keys()

type Who = Int where 0 <= it < 5
type Pick = yes | no | abstain

type Action =
  | name(Who, Who, Who, Who)
  | name_for_other_topic(Who, Who)
  | vote(Who, Pick)
  | withdraw(Who)
  | recuse(Who)
  | lift(Who)
  | leave(Who)

type Actions = List<Action> where it.size <= 16

data Member {
  proxies: List<Who> = [],
  ballot: Pick? = none,
  is_recused: Bool = false,
  has_left: Bool = false,
}

// Tries every way on from the end of `path`, in rank order, and remembers nothing between them.
fn first_chain(members: [Member], path: [Who]) -> List<Who>? {
  holder = members[path[path.size - 1]]
  if holder.has_left or holder.is_recused { return none }
  if holder.ballot is not none { return copy path }
  for proxy in holder.proxies {
    if not path.has(proxy) and first_chain(members, copy path + [proxy]) is some(chain) {
      return chain
    }
  }

  none
}

fn fate(members: [Member], who: Who) -> Text {
  if members[who].has_left { return "left" }
  if members[who].is_recused { return "recused" }
  chain = first_chain(members, [who]) else return "unused"
  copy (members[chain[chain.size - 1]].ballot else panic("a chain ends at a ballot")).name
}

data World { people: List<Person>, topic: Int, other_topic: Int, motion: Int }

// Sends the action whether or not it's allowed, and changes the model only if it should be.
fn World.act(self, edit members: List<Member>, action: Action) {
  match action {
    :name(who, first, second, third) => {
      var proxies = List<Who>()
      for proxy in [first, second, third] {
        if proxy != who and not members[proxy].has_left { proxies.push_unique(proxy) }
      }

      _ = @people[who].names(@topic, proxies.map(proxy => @people[proxy].id))
      members[who].proxies = proxies
    }
    :name_for_other_topic(who, proxy) => _ = @people[who].names(@other_topic, [@people[proxy].id])
    :vote(who, pick) => {
      _ = @people[who].votes(@motion, pick.name)
      if not members[who].is_recused { members[who].ballot = pick }
    }
    :withdraw(who) => {
      _ = @people[who].client.delete("/motions/{@motion}/ballot")
      members[who].ballot = none
    }
    :recuse(who) => {
      _ = recuse(admin(), @motion, @people[who].id)
      members[who].is_recused = true
    }
    :lift(who) => {
      _ = admin().delete("/motions/{@motion}/recusals/{@people[who].id}")
      members[who].is_recused = false
    }
    :leave(who) => {
      _ = admin().delete("/members/{@people[who].id}")
      members[who].has_left = true
    }
  }
}

fn World.expect_counted_as(self, members: [Member]) {
  result = result_of(@motion)
  fates = List.filled_by(5, who => fate(members, who))
  for name in ["yes", "no", "unused", "recused"] {
    expect result.int_at(name) == fates.count(found => found == name)
  }

  eligible = members.count(member => not member.has_left and not member.is_recused)
  taking_part = fates.count(found => found is "yes" | "no" | "abstain")
  expect result.int_at("eligible") == eligible
  expect result.int_at("abstaining") == fates.count(found => found == "abstain")
  expect result.json_at("has_quorum") == "{taking_part > 0 and taking_part * 2 >= eligible}"

  votes = admin().get("/motions/{@motion}/votes")
  var listed = 0
  for who, person in @people {
    if members[who].has_left { continue }
    chain = first_chain(members, [who])
    caster = if chain is some(found) { "{@people[found[found.size - 1]].id}" } else { "null" }
    expect votes.json_at("items.{listed}")
      == "\{\"member_id\":{person.id},\"fate\":\"{fates[who]}\",\"cast_by\":{caster}}"
    listed += 1

    traced = admin().get("/motions/{@motion}/votes/{person.id}")
    links = List.filled_by(traced.int_at("chain.size"), at => traced.int_at("chain.{at}.member_id"))
    expect traced.text_at("fate") == fates[who]
    expect links == (chain else [who]).map(link => @people[link].id)
  }

  expect votes.int_at("items.size") == listed
}

test "a result is what the model gives at closing, whatever comes after" (
  before: Actions,
  after: Actions,
  is_closed_early: Bool,
) {
  set_time_limit(5m)
  with_server(() => {
    people = List.filled_by(5, who => enroll("member{who}"))
    (topic, other_topic) = (new_topic("Budget"), new_topic("Licenses"))
    world = World { people, topic, other_topic, motion: new_motion(topic, 50, open_for: 10s) }

    // Everyone starts in one loop, with backups, so that a few actions make long chains.
    var members = List.filled(5, Member {})
    for who in 0..5 {
      world.act(edit members, :name(who, (who + 1) % 5, (who + 3) % 5, who))
    }

    for action in before { world.act(edit members, action) }

    if is_closed_early {
      expect admin().post("/motions/{world.motion}/close", "").status() == 200
    } else {
      wait(10s)
    }

    var later = copy members
    for action in after { world.act(edit later, action) }
    world.expect_counted_as(members)
  })
}
