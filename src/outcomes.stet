// Turns a closed motion's roll into the rows that are saved for it.
import sql { Row }
import ./roll { Seat }
import ./tally { Fate, Percent, Totals }

// All that a motion's result depends on.
pub data Sealed { motion_id: Int, quorum: Percent, seats: List<Seat> }

pub data ResultRow is Row { motion_id: Int, totals: Totals }
pub data VoteRow is Row { motion_id: Int, member_id: Int, fate: Fate, cast_by: Int? }

// Other modules can only get one from `outcome_of`, and can't change it.
pub type Outcome { pub readonly result: ResultRow, pub readonly votes: List<VoteRow> }

// The seat has a ballot that stands, and it says `fate`.
spec fn has_voted(seat: Seat, fate: Fate) -> Bool {
  not seat.is_recused and match seat.ballot {
    some(:yes) => fate == :yes
    some(:no) => fate == :no
    some(:abstain) => fate == :abstain
    none => false
  }
}

pub fn outcome_of(sealed: Sealed) -> Outcome {
  spec members = sealed.seats
  spec rows = result.votes
  spec sums = result.result.totals
  spec voters = roll.voters_of(members)

  // The rows are the count's, for this motion, with a vote for each member in the roll's order.
  claim result.result.motion_id == sealed.motion_id
  claim sums == tally.count(voters, sealed.quorum).totals
  claim rows.size == members.size
  claim every at, vote in rows {
    vote.motion_id == sealed.motion_id
      and vote.member_id == members[at].member_id
      and vote.fate == tally.destination(voters, at).fate
      and vote.cast_by == tally.destination(voters, at).cast_by.map(by => members[by].member_id)
  }

  // The rest don't mention the count. The totals are those of the votes, and nobody is left out.
  claim sums.yes == rows.count(vote => vote.fate == :yes)
  claim sums.no == rows.count(vote => vote.fate == :no)
  claim sums.abstaining == rows.count(vote => vote.fate == :abstain)
  claim sums.unused == rows.count(vote => vote.fate == :unused)
  claim sums.recused == rows.count(vote => vote.fate == :recused)
  claim sums.eligible == members.count(seat => not seat.is_recused)
  claim sums.counted == sums.yes + sums.no
  claim sums.counted + sums.abstaining + sums.unused == sums.eligible
  claim sums.direct + sums.by_topic + sums.by_standing == sums.counted + sums.abstaining

  // Nobody is recorded as voting against their own ballot, or as voting while they're recused.
  claim every at, seat in members {
    if seat.ballot is not none and not seat.is_recused {
      rows[at].cast_by == some(seat.member_id) and has_voted(seat, rows[at].fate)
    }
  }

  claim every at, seat in members { (rows[at].fate == :recused) == seat.is_recused }

  // No vote is made up. One that takes part names a member who really voted that way.
  claim every vote in rows {
    if vote.fate is :yes | :no | :abstain {
      any seat in members {
        vote.cast_by == some(seat.member_id) and has_voted(seat, vote.fate)
      }
    } else {
      vote.cast_by is none
    }
  }

  (motion_id, seats) = (sealed.motion_id, sealed.seats)
  counted = tally.count(roll.voters_of(seats), sealed.quorum)
  votes = List.filled_by(seats.size, at => VoteRow {
    motion_id,
    member_id: seats[at].member_id,
    fate: counted.destinations[at].fate,
    cast_by: counted.destinations[at].cast_by.map(caster => seats[caster].member_id),
  })

  Outcome { result: ResultRow { motion_id, totals: counted.totals }, votes }
}
