// Proves that a trace gives away nobody else's ballot before the count. Nothing calls this code.
part of traces

// The rolls are the same, except for which way members other than `reader` voted.
spec fn differ_in_others_choices(a: [Seat], b: [Seat], reader: Int) -> Bool {
  a.size == b.size and every i in 0..a.size {
    a[i].member_id == b[i].member_id
      and a[i].lists == b[i].lists
      and a[i].is_recused == b[i].is_recused
      and (a[i].ballot is none) == (b[i].ballot is none)
      and (a[i].member_id != reader or a[i].ballot == b[i].ballot)
  }
}

pub proof fn open_trace_hides_others_choices(a: [Seat], b: [Seat], reader: Int) {
  require roll.has_one_seat_each(a), differ_in_others_choices(a, b, reader)
  claim trace_of(a, reader, is_final: false) == trace_of(b, reader, is_final: false)

  prove a.find_where(seat => seat.member_id == reader)
    == b.find_where(seat => seat.member_id == reader)

  if a.find_where(seat => seat.member_id == reader) is some(owner) {
    (x, y) = (roll.voters_of(a), roll.voters_of(b))
    chains.choices_dont_steer(x, y, owner)
    path = chains.follow(x, owner) else [owner]
    if trace_of(a, reader, false) is some(first) and trace_of(b, reader, false) is some(second) {
      prove every at in 0..path.size { first.chain[at] == second.chain[at] } by {
        true_links_agree(a, b, x, y, reader, path, at, first.chain[at], second.chain[at])
      }

      prove first.chain == second.chain
    }
  }
}

// There's only one true link at each place on a path, whichever way the ballots go.
proof fn true_links_agree(
  a: [Seat],
  b: [Seat],
  x: [Voter],
  y: [Voter],
  reader: Int,
  path: [Size],
  at: Int,
  first: Link,
  second: Link,
) {
  require differ_in_others_choices(a, b, reader), chains.are_alike(x, y)
  require is_true_link(a, x, path, at, first), is_true_link(b, y, path, at, second)
  claim first == second
}
