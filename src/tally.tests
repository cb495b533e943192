test "every kind of vote is counted once" {
  voters = [
    Voter { ballot: :yes, proxies: [2] },
    Voter { proxies: [6, 0], standing_count: 1 },
    Voter { ballot: :no },
    Voter { ballot: :abstain },
    Voter { proxies: [3, 0], standing_count: 1 },
    Voter { proxies: [6] },
    Voter { ballot: :no, is_recused: true, proxies: [2] },
  ]

  counted = count(voters, 80)
  expect counted.destinations.map(vote => vote.fate.name).join(" ")
    == "yes yes no abstain abstain unused recused"
  expect counted.totals == Totals {
    eligible: 6,
    counted: 3,
    yes: 2,
    no: 1,
    abstaining: 2,
    unused: 1,
    recused: 1,
    quorum_needed: 5,
    has_quorum: true,
    direct: 3,
    by_topic: 1,
    by_standing: 1,
  }

  expect not count(voters, 84).totals.has_quorum
}

test "exactly the quorum is enough" {
  expect count([Voter { ballot: :abstain }, Voter {}], 50).totals.has_quorum
  expect not count([Voter { ballot: :abstain }, Voter {}], 51).totals.has_quorum
}

test "there's no quorum without a vote, even if nobody is eligible" {
  expect not count([], 50).totals.has_quorum
  expect not count([Voter {}], 0).totals.has_quorum
  expect not count([Voter { ballot: :yes, is_recused: true }], 100).totals.has_quorum
}

test "one step to a standing proxy, anywhere along a chain, makes a vote by_standing" {
  var voters = List.filled_by(3, i => Voter { proxies: [i + 1] })
  voters.push(Voter { ballot: :yes })
  at = each(0..3)
  voters[at].standing_count = 1
  sums = count(voters, 50).totals
  expect (sums.direct, sums.by_topic, sums.by_standing) == (1, 2 - at, at + 1)
}
