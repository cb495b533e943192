// A motion's roll as it's stored, where members are known by their ids.
import sql { Row }
import ./chains { Choice, Voter }
import ./lists { Lists }

pub data Seat is Row { member_id: Int, lists: Lists, ballot: Choice?, is_recused: Bool }

// The table's primary key makes this true of every stored roll.
pub spec fn has_one_seat_each(seats: [Seat]) -> Bool {
  every i in 0..seats.size {
    every j in 0..i { seats[j].member_id != seats[i].member_id }
  }
}

// `position` is that of the member `id`'s seat, or is just past the end if they have none.
spec fn is_position_of(seats: [Seat], id: Int, position: Size) -> Bool {
  if position < seats.size {
    seats[position].member_id == id
  } else {
    position == seats.size and every seat in seats { seat.member_id != id }
  }
}

spec fn stands_for(seats: [Seat], seat: Seat, voter: Voter) -> Bool {
  voter.ballot == seat.ballot
    and voter.is_recused == seat.is_recused
    and voter.proxies.size == seat.lists.in_effect().size
    and voter.standing_count == voter.proxies.size - seat.lists.proxies.size
    and every rank, id in seat.lists.in_effect() { is_position_of(seats, id, voter.proxies[rank]) }
}

// Returns a voter for each seat, in the same order. A proxy who isn't on the roll keeps their rank.
pub fn voters_of(seats: [Seat]) -> List<Voter> {
  claim result.size == seats.size
  claim every at, seat in seats { stands_for(seats, seat, result[at]) }

  var positions = Map<Int, Size>()
  for at, seat in seats {
    invariant every id, position in positions { position < at and seats[position].member_id == id }
    invariant every done in seats[..at] { positions.has(done.member_id) }

    positions[seat.member_id] = at
  }

  seats.map(seat => {
    in_effect = seat.lists.in_effect()
    Voter {
      ballot: seat.ballot,
      is_recused: seat.is_recused,
      proxies: in_effect.map(id => positions.get(id) else seats.size),
      standing_count: in_effect.size - seat.lists.proxies.size,
    }
  })
}

// So the count, which goes by rank, and a trace, which goes by id, agree on who is a standing
// proxy.
pub proof fn standing_proxies_come_last(seats: [Seat], holder: Size, proxy: Size) {
  require holder < seats.size, proxy < seats.size
  claim if voters_of(seats)[holder].proxies.has(proxy) {
    chains.is_standing_proxy(voters_of(seats)[holder], proxy)
      == not seats[holder].lists.proxies.has(seats[proxy].member_id)
  }
}
