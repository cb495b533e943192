// Shows the way that one member's vote went, and why each better-ranked proxy was passed over.
import error
import json { Json }
import server/db { Tx }
import server/http
import server/verbs { Verbs }
import ./access { Caller, Secretary }
import ./chains { Voter }
import ./motions
import ./results
import ./roll { Seat }
import ./tally { Destination }

pub fn add_routes(edit router: http.Router<Text>) {
  router.query("GET /motions/:id/trace", trace_own_vote)
  router.query("GET /motions/:id/votes/:member_id", trace_any_vote)
}

// Before the count, this is where the vote would go if the motion closed now.
fn trace_own_vote(caller: Caller, edit tx: Tx, id: Int) -> Trace {
  is_final = motions.show_motion(caller, edit tx, id).stage == :counted
  trace_of(access.whole_roll(edit tx, id), caller.id, is_final)
    else fail error.forbidden("you aren't on this motion's roll", code: "not_on_roll")
}

fn trace_any_vote(secretary: Secretary, edit tx: Tx, id: Int, member_id: Int) -> Trace {
  results.must_be_counted(secretary, edit tx, id)
  error.found(trace_of(access.whole_roll(edit tx, id), member_id, is_final: true))
}

// A vote's fate, or `sealed` if that would give away another member's ballot before the count.
type ShownFate = yes | no | abstain | unused | recused | sealed

// A proxy who `loops_back` is on the chain already. From a `dead_end`, every way stops short of a
// ballot or leads back to the chain.
type Reason = not_on_roll | recused | loops_back | dead_end

data PassedOver { member_id: Int, reason: Reason }
data Link { member_id: Int, passed_over: List<PassedOver> }

// `chain` begins with the vote's owner, and ends with `cast_by` if a ballot took the vote.
data Trace { is_final: Bool, fate: ShownFate, cast_by: Int?, chain: List<Link> }
Trace is Json { writes_null = true }

fn trace_of(seats: [Seat], member_id: Int, is_final: Bool) -> Trace? {
  // Before the count, a trace's fate is no ballot but the member's own.
  claim if result is some(shown) and shown.fate is :yes | :no | :abstain {
    is_final or shown.cast_by == some(member_id)
  }

  member = try seats.find_where(seat => seat.member_id == member_id)
  voters = roll.voters_of(seats)
  destination = tally.destination(voters, member)

  Trace {
    is_final,
    fate: shown_fate(destination, is_final or destination.cast_by == some(member)),
    cast_by: destination.cast_by.map(caster => seats[caster].member_id),
    chain: links(seats, voters, chains.follow(voters, member) else [member]),
  }
}

fn shown_fate(destination: Destination, may_see_ballot: Bool) -> ShownFate {
  if destination.cast_by is not none and not may_see_ballot { return :sealed }
  match destination.fate {
    :yes => :yes
    :no => :no
    :abstain => :abstain
    :unused => :unused
    :recused => :recused
  }
}

fn links(seats: [Seat], voters: [Voter], chain: [Size]) -> List<Link> {
  var found = List<Link>(), passed = Set<Size>()
  for at, member in chain {
    passed.add(member)
    (seat, proxies) = (seats[member], voters[member].proxies)

    // A vote that's unused never left its owner, whose proxies were all tried.
    tried = if chain.get(at + 1) is some(next) {
      proxies.find(next) else panic("a chain only goes to named proxies")
    } else if seat.ballot is none and not seat.is_recused {
      proxies.size
    } else {
      0
    }

    passed_over = List.filled_by(tried, rank => {
      PassedOver {
        member_id: seat.proxies[rank],
        reason: reason_for(voters, proxies[rank], passed),
      }
    })

    found.push(Link { member_id: seat.member_id, passed_over })
  }

  found
}

fn reason_for(voters: [Voter], proxy: Size, passed: Set<Size>) -> Reason {
  voter = voters.get(proxy) else return :not_on_roll
  if voter.is_recused { :recused } else if passed.has(proxy) { :loops_back } else { :dead_end }
}
