const yes = Voter { ballot: :yes }

fn naming(take proxies: List<Size>) -> Voter { Voter { proxies } }

fn goes(voters: [Voter], take chain: List<Size>) -> Bool { follow(voters, chain[0]) == some(chain) }

test "a member's own ballot overrides their proxies" {
  expect goes([Voter { ballot: :no, proxies: [1] }, yes], [0])
}

test "a vote is passed onward, and stops at the first ballot, even an abstention" {
  expect goes(
    [naming([1, 3]), naming([2]), Voter { ballot: :abstain, proxies: [3] }, yes],
    [0, 1, 2],
  )
}

test "a backup is tried after a dead end, a stranger and a recused member" {
  recused = Voter { ballot: :yes, is_recused: true, proxies: [3] }
  voters = [naming([1, 99, 2, 3]), Voter {}, recused, yes]
  expect goes(voters, [0, 3])
  expect follow(voters, 1) is none and follow(voters, 2) is none
}

test "two members who name each other each reach the other's backup" {
  voters = [naming([1, 2]), naming([0, 3]), yes, yes]
  expect goes(voters, [0, 1, 3]) and goes(voters, [1, 0, 2])
}

test "a loop with one way out takes everyone there, and one with none takes nobody" {
  voters = [naming([1, 3]), naming([2]), naming([0]), yes]
  expect goes(voters, [0, 3]) and goes(voters, [1, 2, 0, 3])
  expect follow([naming([0, 1]), naming([0])], 0) is none
}

test "a chain may be as long as the roll" {
  var voters = List.filled_by(9_999, i => naming([i + 1]))
  voters.push(yes)
  expect follow(voters, 0)?.size == 10_000
}
