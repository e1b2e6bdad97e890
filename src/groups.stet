// Finds which of some numbered nodes are connected by links.
import graph

pub data Link { a: u32, b: u32 }

// True if no link leads out of the flagged nodes.
pub spec fn is_closed(flags: [Bool], links: [Link]) -> Bool {
  every link in links {
    link.a < flags.size and link.b < flags.size and flags[link.a] == flags[link.b]
  }
}

pub spec fn includes(whole: [Bool], part: [Bool]) -> Bool {
  whole.size == part.size and every node in 0..part.size {
    if part[node] { whole[node] }
  }
}

// Nodes have the same leader exactly when a chain of links connects them.
pub type Groups { pub readonly leaders: List<u32>, pub readonly links: ProofOnly<List<Link>> }
  claim every leader in @leaders { leader < @leaders.size }
  claim every link in @links {
    link.a < @leaders.size and link.b < @leaders.size and @leaders[link.a] == @leaders[link.b]
  }
  claim every flags: [Bool] {
    if flags.size == @leaders.size and is_closed(flags, @links) {
      every node, leader in @leaders { flags.get(leader) == flags[node] }
    }
  }

pub fn Groups.new(node_count: u32, links: [Link]) -> Groups {
  require every link in links { link.a < node_count and link.b < node_count }
  claim result.leaders.size == node_count and result.links == links

  var sets = graph.UnionFind()
  for done, link in links {
    invariant every i in 0..done {
      sets.smallest_in_set(links[i].a) == sets.smallest_in_set(links[i].b)
    }

    invariant every flags: [Bool] {
      if flags.size == node_count and is_closed(flags, links) {
        every node in 0..node_count { flags[sets.smallest_in_set(node)] == flags[node] }
      }
    }

    _ = sets.union(link.a, link.b)
  }

  Groups { leaders: sets.labels(node_count).map(leader => u32(leader)), links: proof_only(links) }
}

// Flags the nodes that are connected to a seed.
pub fn Groups.reached_from(self, seeds: [Bool]) -> List<Bool> {
  require seeds.size == @leaders.size

  // No seed is lost, and no chain of links is followed only part of the way.
  claim includes(result, seeds)
  claim is_closed(result, @links)

  // Nothing else is flagged: any other answer that does those two things includes this one.
  claim every other: [Bool] {
    if includes(other, seeds) and is_closed(other, @links) { includes(other, result) }
  }

  var has_seed = List.filled(seeds.size, false)
  for node, is_seed in seeds {
    invariant every i in 0..node {
      if seeds[i] { has_seed[@leaders[i]] }
    }

    invariant every other: [Bool] {
      if includes(other, seeds) and is_closed(other, @links) { includes(other, has_seed) }
    }

    if is_seed { has_seed[@leaders[node]] = true }
  }

  @leaders.map(leader => has_seed[leader])
}

test "a seed reaches along a chain of links in both directions, and no further" {
  groups = Groups(6, [Link { a: 4, b: 2 }, Link { a: 1, b: 5 }, Link { a: 0, b: 4 }])
  expect groups.reached_from([false, false, true, false, false, false])
    == [true, false, true, false, true, false]
}
