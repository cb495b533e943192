// Proves the rules for standing proxies, in terms of the lists that members gave and the traces
// that they're shown. Nothing calls this code.
part of traces

// The last member on `path` has their standing list on, and has `next` in it. None of their topic
// proxies can take the vote to a ballot.
spec fn may_fall_back(seats: [Seat], voters: [Voter], path: [Size], next: Int) -> Bool {
  path.last() is some(holder) and holder < seats.size and {
    named = seats[holder].lists
    named.use_standing and named.standing.has(next) and every at, seat in seats {
      if named.proxies.has(seat.member_id) { chains.is_cut_off(voters, at, path) }
    }
  }
}

pub proof fn topic_proxies_come_first(seats: [Seat], owner: Size) {
  require roll.has_one_seat_each(seats), owner < seats.size
  claim if chains.follow(roll.voters_of(seats), owner) is some(chain) {
    every at in 1..chain.size {
      next = seats[chain[at]].member_id
      seats[chain[at - 1]].lists.proxies.has(next)
        or may_fall_back(seats, roll.voters_of(seats), chain[..at], next)
    }
  }
}

// The figure that someone who read this trace would put its vote under.
spec fn way_shown(traced: Trace?) -> tally.Way? {
  shown = try traced
  if shown.cast_by is none { return none }
  if shown.chain.size == 1 { return :direct }
  if shown.chain.any(link => link.via == :standing) { :by_standing } else { :by_topic }
}

// `traces` has each member's, in the roll's order.
pub proof fn split_agrees_with_the_traces(sealed: Sealed, traces: [Trace?]) {
  require roll.has_one_seat_each(sealed.seats), traces.size == sealed.seats.size
  require every at, seat in sealed.seats {
    trace_of(sealed.seats, seat.member_id, is_final: true) returns _
      and traces[at] == trace_of(sealed.seats, seat.member_id, is_final: true)
  }

  spec sums = outcomes.outcome_of(sealed).result.totals
  claim sums.direct == traces.count(traced => way_shown(traced) == :direct)
  claim sums.by_topic == traces.count(traced => way_shown(traced) == :by_topic)
  claim sums.by_standing == traces.count(traced => way_shown(traced) == :by_standing)

  spec counted = tally.count(roll.voters_of(sealed.seats), sealed.quorum)
  prove every at in 0..traces.size { way_shown(traces[at]) == counted.destinations[at].way } by {
    trace_shows_its_way(sealed.seats, at)
  }
}

proof fn trace_shows_its_way(seats: [Seat], owner: Size) {
  require roll.has_one_seat_each(seats), owner < seats.size
  claim way_shown(trace_of(seats, seats[owner].member_id, is_final: true))
    == tally.destination(roll.voters_of(seats), owner).way

  voters = roll.voters_of(seats)
  if trace_of(seats, seats[owner].member_id, is_final: true) is some(shown)
      and chains.follow(voters, owner) is some(path) {
    prove shown.chain.size == path.size
    prove is_true_link(seats, voters, path, 0, shown.chain[0])
    prove every at in 1..path.size {
      (shown.chain[at].via == :standing) == chains.is_standing_proxy(voters[path[at - 1]], path[at])
    } by {
      prove is_true_link(seats, voters, path, at, shown.chain[at])
      roll.standing_proxies_come_last(seats, path[at - 1], path[at])
    }
  }
}
