// Follows one member's vote from proxy to proxy, until it reaches a ballot.
import json { Json }
import sql { Row }

pub type Choice = yes | no | abstain
pub Choice is Json
pub Choice is Row

// One member on a motion's roll. Here a member is known by their position in the list of voters.
// `proxies` has the best rank first, and a position past the list's end is nobody. The last
// `standing_count` of them are standing proxies.
pub data Voter {
  ballot: Choice? = none,
  is_recused: Bool = false,
  proxies: List<Size> = [],
  standing_count: Size = 0,
}

pub spec fn is_standing_proxy(holder: Voter, proxy: Size) -> Bool {
  any rank in 0..holder.proxies.size {
    holder.proxies[rank] == proxy and rank >= holder.proxies.size - holder.standing_count
  }
}

// A vote may pass along these members: none is recused or comes twice, and each has cast no ballot
// and has named the next.
spec fn is_path(voters: [Voter], path: [Size]) -> Bool {
  (every member in path { member < voters.size and not voters[member].is_recused })
    and (every i in 0..path.size {
      every j in 0..i { path[j] != path[i] }
    })
    and every i in 1..path.size {
      voters[path[i - 1]].ballot is none and voters[path[i - 1]].proxies.has(path[i])
    }
}

// A chain is a path that ends at a ballot.
pub spec fn is_chain(voters: [Voter], start: Int, chain: [Size]) -> Bool {
  chain.size > 0
    and chain[0] == start
    and is_path(voters, chain)
    and voters[chain[chain.size - 1]].ballot is not none
}

// No chain leads from `start` to a ballot, unless it loops back to one of the members `passed`.
pub spec fn is_cut_off(voters: [Voter], start: Int, passed: [Size]) -> Bool {
  every chain: List<Size> {
    if is_chain(voters, start, chain) {
      any member in chain { passed.has(member) }
    }
  }
}

// The `count` best-ranked proxies of the last member on `path` are all cut off.
spec fn has_ruled_out(voters: [Voter], path: [Size], count: Int) -> Bool {
  path.size > 0
    and path[path.size - 1] < voters.size
    and 0 <= count <= voters[path[path.size - 1]].proxies.size
    and every rank in 0..count {
      is_cut_off(voters, voters[path[path.size - 1]].proxies[rank], path)
    }
}

// The last member on `path` has named `next`, and every proxy whom they rank higher is cut off.
pub spec fn is_best_step(voters: [Voter], path: [Size], next: Size) -> Bool {
  any rank: Size {
    has_ruled_out(voters, path, rank)
      and voters[path[path.size - 1]].proxies.get(rank) == some(next)
  }
}

// Returns the members whom `start`'s vote passes, from `start` to the one whose ballot takes it, or
// none if it reaches no ballot. It's a depth-first search in rank order.
pub fn follow(voters: [Voter], start: Size) -> List<Size>? {
  require start < voters.size

  claim if result is some(chain) { is_chain(voters, start, chain) }
  claim if result is none { is_cut_off(voters, start, []) }
  claim if result is none and not voters[start].is_recused {
    has_ruled_out(voters, [start], voters[start].proxies.size)
  }

  claim if result is some(chain) {
    every i in 1..chain.size { is_best_step(voters, chain[..i], chain[i]) }
  }

  // Nobody who has voted loses their vote to a proxy, and no vote touches a recused member.
  claim if voters[start].ballot is not none and not voters[start].is_recused {
    result is some(chain) and chain == [start]
  }

  claim if result is some(chain) {
    every member in chain { not voters[member].is_recused }
  }

  claim terminates

  if voters[start].is_recused { return none }

  // `ranks` has the rank of the proxy that each member on the path is trying. Someone who has been
  // backed out of stays cut off, so they're never tried again.
  var path: List<Size> = [start], ranks: List<Size> = [0]
  var is_seen = List.filled(voters.size, false)
  is_seen[start] = true

  while not path.is_empty() {
    invariant ranks.size == path.size and is_seen.size == voters.size and is_seen[start]
    invariant path.is_empty() or path[0] == start
    invariant is_path(voters, path)  // So the path is a chain as soon as it meets a ballot.
    invariant every member in path { is_seen[member] }
    invariant every member in 0..voters.size {
      if is_seen[member] { is_cut_off(voters, member, path) }
    }

    invariant every i in 0..path.size { has_ruled_out(voters, path[..i + 1], ranks[i]) }
    invariant if path.is_empty() { has_ruled_out(voters, [start], voters[start].proxies.size) }

    // The path is the best one that's left.
    invariant every i in 1..path.size { is_best_step(voters, path[..i], path[i]) }
    decreases (
      is_seen.count(seen => not seen),
      path.size,
      voters[path[path.size - 1]].proxies.size - ranks[path.size - 1],
    )

    top = path.size - 1
    holder = voters[path[top]]
    if holder.ballot is not none { return path }

    if ranks[top] == holder.proxies.size {
      proof backing_out(voters, path)
      path.truncate(top)
      ranks.truncate(top)
      continue
    }

    proxy = holder.proxies[ranks[top]]
    if proxy < voters.size and not is_seen[proxy] and not voters[proxy].is_recused {
      is_seen[proxy] = true
      path.push(proxy)
      ranks.push(0)
    } else {
      ranks[top] += 1
    }
  }

  none
}

// A chain through a member whose proxies are all cut off has to go on to someone earlier on the
// path. So whoever was cut off still is, once that member is taken off the path.
proof fn backing_out(voters: [Voter], path: [Size]) {
  require path.size > 0, path[path.size - 1] < voters.size
  require voters[path[path.size - 1]].ballot is none
  require has_ruled_out(voters, path, voters[path[path.size - 1]].proxies.size)
  claim every member: Int {
    if is_cut_off(voters, member, path) { is_cut_off(voters, member, path[..path.size - 1]) }
  }

  spec last = path[path.size - 1]
  spec earlier = path[..path.size - 1]
  prove every chain: List<Size> {
    every at in 0..chain.size {
      if is_chain(voters, chain[0], chain) and chain[at] == last {
        any member in chain { earlier.has(member) }
      }
    }
  } by {
    if is_chain(voters, chain[0], chain) and chain[at] == last {
      spec rest = chain[at + 1..]
      prove is_chain(voters, chain[at + 1], rest)
      prove is_cut_off(voters, chain[at + 1], path)
    }
  }
}

// ## A vote's way doesn't depend on which way anyone voted

// The rolls are the same, except perhaps for what their ballots say.
pub spec fn are_alike(a: [Voter], b: [Voter]) -> Bool {
  a.size == b.size and every i in 0..a.size {
    (a[i].ballot is none) == (b[i].ballot is none)
      and a[i].is_recused == b[i].is_recused
      and a[i].proxies == b[i].proxies
  }
}

pub proof fn choices_dont_steer(a: [Voter], b: [Voter], start: Size) {
  require are_alike(a, b), start < a.size
  claim follow(a, start) == follow(b, start)

  if follow(a, start) is some(p) {
    if follow(b, start) is some(q) { best_chains_agree(a, b, start, p, q, 1) }
  } else if follow(b, start) is some(q) {
    prove is_chain(a, start, q)
  }
}

spec fn is_best_chain(voters: [Voter], start: Size, chain: [Size]) -> Bool {
  is_chain(voters, start, chain)
    and every i in 1..chain.size { is_best_step(voters, chain[..i], chain[i]) }
}

// If two best chains parted, the one that went to a worse rank would have found the other's next
// member cut off. But the rest of the other chain shows that they aren't.
proof fn best_chains_agree(
  a: [Voter],
  b: [Voter],
  start: Size,
  p: List<Size>,
  q: List<Size>,
  done: Int,
) {
  require are_alike(a, b), is_best_chain(a, start, p), is_best_chain(b, start, q)
  require 1 <= done <= p.size, done <= q.size, p[..done] == q[..done]
  claim p == q
  decreases p.size - done

  if done < p.size {
    rest_isnt_cut_off(a, b, start, p, done)
    rest_isnt_cut_off(b, a, start, q, done)
    best_chains_agree(a, b, start, p, q, done + 1)
  }
}

proof fn rest_isnt_cut_off(a: [Voter], b: [Voter], start: Size, chain: List<Size>, at: Int) {
  require are_alike(a, b), is_chain(a, start, chain), 0 <= at < chain.size
  claim not is_cut_off(b, chain[at], chain[..at])

  spec rest = chain[at..]
  prove is_chain(b, chain[at], rest)
}
