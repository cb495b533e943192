test "ids become positions, in a roll of any order" {
  seats = [
    Seat {
      member_id: 70,
      lists: Lists { proxies: [99, 5], standing: [], use_standing: true },
      ballot: none,
      is_recused: false,
    },
    Seat {
      member_id: 5,
      lists: Lists { proxies: [70], standing: [], use_standing: true },
      ballot: :no,
      is_recused: true,
    },
  ]

  voters = voters_of(seats)
  expect voters[0] == Voter { proxies: [2, 1] }
  expect voters[1] == Voter { ballot: :no, is_recused: true, proxies: [0] }
}
