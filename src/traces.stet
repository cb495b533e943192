// Shows the way that one member's vote went, and why each better-ranked proxy was passed over.
part traces/secrecy_proofs, traces/standing_proofs

import error
import json { Json }
import sql
import server/db { Tx }
import server/http
import server/row
import server/verbs { Verbs }
import ./access { Caller, Secretary }
import ./chains { Voter }
import ./lists { Lists, Via }
import ./motions
import ./outcomes { Sealed }
import ./results
import ./roll { Seat }
import ./tally { Destination, Fate }

pub fn add_routes(edit router: http.Router<access.Bearer>) {
  router.query("GET /motions/:id/trace", trace_own_vote)
  router.query("GET /motions/:id/votes/:member_id", trace_any_vote)
}

// Before the count, this is where the vote would go if the motion closed now.
fn trace_own_vote(caller: Caller, edit tx: Tx, id: Int) -> Trace {
  is_final = motions.show_motion(caller, edit tx, id).stage == :counted
  traced =
    trace_of(access.whole_roll(edit tx, id), caller.id, is_final) else fail motions.not_on_roll()
  if is_final {
    must_be_as_saved(edit tx, access.own_votes(caller), id, caller.id, traced)
  }

  traced
}

fn trace_any_vote(secretary: Secretary, edit tx: Tx, id: Int, member_id: Int) -> Trace {
  results.must_be_counted(secretary, edit tx, id)
  traced = error.found(trace_of(access.whole_roll(edit tx, id), member_id, is_final: true))
  must_be_as_saved(edit tx, access.votes(secretary), id, member_id, traced)
  traced
}

// The proofs only compare a trace with this build's count. If an earlier build followed chains
// another way, its result still stands, and no trace may contradict it.
fn must_be_as_saved(
  edit tx: Tx,
  votes: sql.Rows<access.Votes>,
  motion_id: Int,
  member_id: Int,
  traced: Trace,
) {
  saved = row.required(
    tx.one<results.Vote>(
      "select * from {votes} where motion_id = {motion_id} and member_id = {member_id}"
    )
  )
  if saved.cast_by != traced.cast_by {
    fail error.other("the trace of member {member_id} on motion {motion_id} isn't their saved vote")
  }
}

// A vote's fate, or `sealed` if that would give away another member's ballot before the count.
type ShownFate = yes | no | abstain | unused | recused | sealed

// A proxy who `loops_back` is on the chain already. From a `dead_end`, every way stops short of a
// ballot or leads back to the chain.
type Reason = not_on_roll | recused | loops_back | dead_end

data PassedOver { member_id: Int, reason: Reason, via: Via }

// `via` is the previous member's list that named this one, so the first link has none.
data Link { member_id: Int, via: Via?, passed_over: List<PassedOver> }
Link is Json { writes_null = true }

// `chain` begins with the vote's owner, and ends with `cast_by` if a ballot took the vote.
data Trace { is_final: Bool, fate: ShownFate, cast_by: Int?, chain: List<Link> }
Trace is Json { writes_null = true }

// Seen from the end of `path`, this is why the proxy at position `proxy` can't take a vote.
spec fn is_true_reason(voters: [Voter], path: [Size], proxy: Size, reason: Reason) -> Bool {
  is_able = proxy < voters.size and not voters[proxy].is_recused
  match reason {
    :not_on_roll => proxy >= voters.size
    :recused => proxy < voters.size and voters[proxy].is_recused
    :loops_back => is_able and path.has(proxy)
    :dead_end => is_able and not path.has(proxy) and chains.is_cut_off(voters, proxy, path)
  }
}

spec fn is_true_via(named: Lists, proxy_id: Int, via: Via) -> Bool {
  match via {
    :topic => named.proxies.has(proxy_id)
    :standing =>
      named.use_standing and named.standing.has(proxy_id) and not named.proxies.has(proxy_id)
  }
}

// `link` names the member at `path[at]` and the list that led to them. It gives a true reason and
// list for each of their proxies who ranks above the next on the path. If there's no next, and
// nothing else stops the vote, that's them all.
spec fn is_true_link(seats: [Seat], voters: [Voter], path: [Size], at: Int, link: Link) -> Bool {
  0 <= at < path.size and path[at] < seats.size and path[at] < voters.size and {
    (seat, proxies, tried) = (seats[path[at]], voters[path[at]].proxies, link.passed_over.size)
    link.member_id == seat.member_id
      and (match link.via {
        some(via) => at > 0
          and path[at - 1] < seats.size
          and is_true_via(seats[path[at - 1]].lists, link.member_id, via)
        none => at == 0
      })
      and tried <= seat.lists.in_effect().size
      and tried <= proxies.size
      and (if at + 1 < path.size {
        proxies.find(path[at + 1]) == some(tried)
      } else {
        tried
          == if seat.ballot is none and not seat.is_recused {
            seat.lists.in_effect().size
          } else {
            0
          }
      })
      and every rank, passed in link.passed_over {
        passed.member_id == seat.lists.in_effect()[rank]
          and is_true_via(seat.lists, passed.member_id, passed.via)
          and is_true_reason(voters, path[..at + 1], proxies[rank], passed.reason)
      }
  }
}

spec fn may_pass(seat: Seat, from: Link, to: Link) -> Bool {
  seat.member_id == from.member_id
    and seat.ballot is none
    and not seat.is_recused
    and seat.lists.in_effect().has(to.member_id)
}

fn trace_of(seats: [Seat], member_id: Int, is_final: Bool) -> Trace? {
  spec own = seats.find_where(seat => seat.member_id == member_id)
  claim (result is none) == (own is none)

  // Before the count, a trace's fate is no ballot but the member's own.
  claim if result is some(shown) and shown.fate is :yes | :no | :abstain {
    is_final or shown.cast_by == some(member_id)
  }

  // The chain is the one that the count follows, and its reasons are true.
  claim if result is some(shown) and own is some(owner) {
    path = chains.follow(roll.voters_of(seats), owner) else [owner]
    shown.chain.size == path.size and every at, link in shown.chain {
      is_true_link(seats, roll.voters_of(seats), path, at, link)
    }
  }

  // Nobody is told that their vote went a way that it couldn't have. The chain runs from the member
  // to the caster, and each on it but the last had no ballot, wasn't recused, and named the next.
  claim if result is some(shown) {
    shown.chain.first()?.member_id == some(member_id)
      and shown.chain.last()?.member_id == some(shown.cast_by else member_id)
  }

  claim if result is some(shown) {
    every at in 1..shown.chain.size {
      any seat in seats { may_pass(seat, shown.chain[at - 1], shown.chain[at]) }
    }
  }

  member = try seats.find_where(seat => seat.member_id == member_id)
  voters = roll.voters_of(seats)
  destination = tally.destination(voters, member)
  chain = links(seats, voters, member)

  spec followed = chains.follow(voters, member) else [member]
  prove every at in 1..chain.size { may_pass(seats[followed[at - 1]], chain[at - 1], chain[at]) }

  Trace {
    is_final,
    fate: shown_fate(destination, is_final or destination.cast_by == some(member)),
    cast_by: destination.cast_by.map(caster => seats[caster].member_id),
    chain,
  }
}

// A trace is worked out afresh, but after the count it says just what was saved for that member.
pub proof fn final_trace_is_the_saved_vote(sealed: Sealed) {
  require roll.has_one_seat_each(sealed.seats)
  claim every saved in outcomes.outcome_of(sealed).votes {
    trace_of(sealed.seats, saved.member_id, is_final: true) is some(shown)
      and shown.is_final
      and shown.cast_by == saved.cast_by
      and shows(shown.fate, saved.fate)
  }
}

spec fn shows(shown: ShownFate, fate: Fate) -> Bool {
  (shown, fate) is (:yes, :yes)
    | (:no, :no)
    | (:abstain, :abstain)
    | (:unused, :unused)
    | (:recused, :recused)
}

fn shown_fate(destination: Destination, may_see_ballot: Bool) -> ShownFate {
  if destination.cast_by is not none and not may_see_ballot { return :sealed }
  match destination.fate {
    :yes => :yes
    :no => :no
    :abstain => :abstain
    :unused => :unused
    :recused => :recused
  }
}

// Returns a link for each member whom the vote passes, or for its owner alone if it goes nowhere.
fn links(seats: [Seat], voters: [Voter], owner: Size) -> List<Link> {
  require owner < voters.size
  proved require voters == roll.voters_of(seats)

  spec path = chains.follow(voters, owner) else [owner]
  claim result.size == path.size
  claim every at, link in result { is_true_link(seats, voters, path, at, link) }

  chain = chains.follow(voters, owner) else [owner]
  var found = List<Link>(), passed = Set<Size>()
  for at, member in chain {
    invariant found.size == at
    invariant every earlier: Size { passed.has(earlier) == chain[..at].has(earlier) }

    // A proxy who outranks the next member is cut off, since `follow` only takes best steps.
    invariant every i, link in found { is_true_link(seats, voters, chain, i, link) }

    passed.add(member)
    (seat, proxies) = (seats[member], voters[member].proxies)

    // A vote that's unused never left its owner, whose proxies were all tried.
    tried = if chain.get(at + 1) is some(next) {
      proxies.find(next) else panic("a chain only goes to named proxies")
    } else if seat.ballot is none and not seat.is_recused {
      proxies.size
    } else {
      0
    }

    prove every rank in 0..tried { chains.is_cut_off(voters, proxies[rank], chain[..at + 1]) }
    prove every earlier: Size { passed.has(earlier) == chain[..at + 1].has(earlier) }
    in_effect = seat.lists.in_effect()
    passed_over = List.filled_by(tried, rank => {
      PassedOver {
        member_id: in_effect[rank],
        reason: reason_for(voters, proxies[rank], passed),
        via: seat.lists.via(in_effect[rank]),
      }
    })

    via = if at > 0 { some(seats[chain[at - 1]].lists.via(seat.member_id)) } else { none }
    latest = Link { member_id: seat.member_id, via, passed_over }
    prove is_true_link(seats, voters, chain, at, latest)
    found.push(latest)
  }

  found
}

fn reason_for(voters: [Voter], proxy: Size, passed: Set<Size>) -> Reason {
  voter = voters.get(proxy) else return :not_on_roll
  if voter.is_recused { :recused } else if passed.has(proxy) { :loops_back } else { :dead_end }
}
