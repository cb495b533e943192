// Counts a motion: where each vote went, the totals, and whether they make a quorum.
import json { Json }
import sql { Row }
import ./chains { Choice, Voter }

// What became of one member's vote.
pub type Fate = yes | no | abstain | unused | recused
pub Fate is Json
pub Fate is Row

pub table fate_of(choice: Choice) -> Fate {
  :yes     => :yes
  :no      => :no
  :abstain => :abstain
}

// How a vote reached the ballot that took it.
pub type Way = direct | by_topic | by_standing

fn way_of(voters: [Voter], chain: [Size]) -> Way {
  proved require every member in chain { member < voters.size }

  claim (result == :direct) == (chain.size == 1)
  claim (result == :by_standing)
    == any at in 1..chain.size { chains.is_standing_proxy(voters[chain[at - 1]], chain[at]) }

  for at in 1..chain.size {
    holder = voters[chain[at - 1]]
    if holder.proxies.last_items(holder.standing_count).has(chain[at]) { return :by_standing }
  }

  if chain.size == 1 { :direct } else { :by_topic }
}

// `cast_by` is the position of the member whose ballot took the vote.
pub data Destination { fate: Fate, cast_by: Size? = none, way: Way? = none }

pub fn destination(voters: [Voter], member: Size) -> Destination {
  require member < voters.size

  claim (result.fate == :recused) == voters[member].is_recused
  claim (result.cast_by is none) == (result.fate is :unused | :recused)
  claim (result.way is none) == (result.cast_by is none)
  claim if result.fate == :unused { chains.is_cut_off(voters, member, []) }
  claim result.cast_by == chains.follow(voters, member)?.last()
  claim if chains.follow(voters, member) is some(path) { result.way == some(way_of(voters, path)) }

  // A vote counts as its caster's ballot says, and a recused member casts nobody's.
  claim if result.cast_by is some(caster) {
    caster < voters.size
      and not voters[caster].is_recused
      and (voters[caster].ballot == some(:yes)) == (result.fate == :yes)
      and (voters[caster].ballot == some(:no)) == (result.fate == :no)
      and (voters[caster].ballot == some(:abstain)) == (result.fate == :abstain)
  }

  claim if voters[member].ballot is not none and not voters[member].is_recused {
    result.cast_by == some(member)
  }

  if voters[member].is_recused { return Destination { fate: :recused } }
  chain = chains.follow(voters, member) else return Destination { fate: :unused }
  caster = chain[chain.size - 1]
  choice = voters[caster].ballot else panic("a chain ends at a ballot")
  Destination { fate: fate_of(choice), cast_by: caster, way: way_of(voters, chain) }
}

pub type Percent = Int where 0 <= it <= 100

// The fewest votes that make a quorum. Nothing is decided by no votes at all, so it's at least one.
pub fn quorum_of(eligible: Size, percent: Percent) -> Int {
  claim result >= 1 and result * 100 >= eligible * percent
  claim result == 1 or (result - 1) * 100 < eligible * percent

  // If everyone takes part, there's a quorum.
  claim eligible == 0 or result <= eligible

  max((eligible * percent).ceil_div(100), 1)
}

// `counted` is the votes for and against. Recused members aren't among the `eligible`. The last
// three split the counted and abstaining votes.
pub data Totals is Json, Row {
  eligible: Int,
  counted: Int,
  yes: Int,
  no: Int,
  abstaining: Int,
  unused: Int,
  recused: Int,
  quorum_needed: Int,
  has_quorum: Bool,
  direct: Int,
  by_topic: Int,
  by_standing: Int,
}

// `destinations` has one for each voter, in the same order.
pub data Count { destinations: List<Destination>, totals: Totals }

pub fn count(voters: [Voter], quorum: Percent) -> Count {
  spec sums = result.totals
  claim result.destinations.size == voters.size
  claim every member in 0..voters.size {
    result.destinations[member] == destination(voters, member)
  }

  claim sums.eligible == voters.count(voter => not voter.is_recused)
  claim sums.counted + sums.abstaining + sums.unused == sums.eligible
  claim sums.eligible + sums.recused == voters.size
  claim sums.counted == sums.yes + sums.no
  claim sums.yes == result.destinations.count(vote => vote.fate == :yes)
  claim sums.no == result.destinations.count(vote => vote.fate == :no)
  claim sums.abstaining == result.destinations.count(vote => vote.fate == :abstain)
  claim sums.unused == result.destinations.count(vote => vote.fate == :unused)
  claim sums.direct == result.destinations.count(vote => vote.way == :direct)
  claim sums.by_topic == result.destinations.count(vote => vote.way == :by_topic)
  claim sums.by_standing == result.destinations.count(vote => vote.way == :by_standing)

  spec taking_part = sums.counted + sums.abstaining
  claim sums.direct + sums.by_topic + sums.by_standing == taking_part
  claim sums.has_quorum == (taking_part > 0 and taking_part * 100 >= sums.eligible * quorum)
  claim sums.has_quorum == (taking_part >= sums.quorum_needed)

  // The number that's shown as needed is the least that would have been enough.
  claim every votes: Size {
    (votes >= sums.quorum_needed) == (votes > 0 and votes * 100 >= sums.eligible * quorum)
  }

  destinations = List.filled_by(voters.size, member => destination(voters, member))
  yes = destinations.count(vote => vote.fate == :yes)
  no = destinations.count(vote => vote.fate == :no)
  abstaining = destinations.count(vote => vote.fate == :abstain)
  unused = destinations.count(vote => vote.fate == :unused)
  recused = destinations.count(vote => vote.fate == :recused)
  eligible = voters.count(voter => not voter.is_recused)
  quorum_needed = quorum_of(eligible, quorum)

  totals = Totals {
    eligible,
    counted: yes + no,
    yes,
    no,
    abstaining,
    unused,
    recused,
    quorum_needed,
    has_quorum: yes + no + abstaining >= quorum_needed,
    direct: destinations.count(vote => vote.way == :direct),
    by_topic: destinations.count(vote => vote.way == :by_topic),
    by_standing: destinations.count(vote => vote.way == :by_standing),
  }

  Count { destinations, totals }
}
