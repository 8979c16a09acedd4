import graph
import random

fn neighbors_of(count: Size, edges: [(Int, Int)]) -> List<BitSet> {
  var neighbors = List.filled(count, BitSet.new())
  for (a, b) in edges {
    neighbors[a].add(b)
    neighbors[b].add(a)
  }

  neighbors
}

// Expects a real matching, as large as the library's, and roles that show that it's the largest.
// Returns its number of pairs.
fn checked_size(count: Size, edges: [(Int, Int)], earlier: [Size?] = []) -> Int {
  neighbors = neighbors_of(count, edges)
  Matching { mates, roles } = largest(neighbors, earlier)
  for node, mate in mates {
    if mate is some(other) { expect neighbors[node].has(other) and mates[other] == node }
  }

  matched = mates.count(mate => mate is not none)
  network = graph.Network.undirected(count, edges) else panic("the edges are in range")
  expect matched == network.maximum_matching().count(mate => mate is not none)

  for (a, b) in edges {
    expect roles[a] is :hub or roles[b] is :hub or roles[a] == roles[b]
  }

  var limit = roles.count(role => role is :hub)
  for name in 0..count { limit += roles.count(role => role == :in_group(name)) / 2 }
  expect limit == matched / 2
  limit
}

expect checked_size(0, []) == 0 and checked_size(3, []) == 0

test "a greedy pair is undone when that makes two" {
  expect checked_size(4, [(0, 1), (0, 2), (1, 3)]) == 2
}

test "a path is found that goes the long way around an odd cycle" {
  expect checked_size(8, [(0, 1), (2, 3), (4, 5), (6, 0), (1, 2), (1, 4), (3, 5), (2, 7)]) == 4
}

test "every graph of six nodes" {
  for bits in 0..1 << 15 {
    var edges = List<(Int, Int)>(), left = bits
    for a in 0..6 {
      for b in 0..a {
        if left % 2 == 1 { edges.push((a, b)) }
        left /= 2
      }
    }

    _ = checked_size(6, edges)
  }
}

// Sparse graphs have the longest paths and the most deeply nested blossoms.
test "random graphs of up to 150 nodes" (seed: u64) {
  var rng = random.new(seed)
  count = 2 + rng.below(149)
  edges = List.filled_by(rng.below(3 * count), _ => (Int(rng.below(count)), Int(rng.below(count))))
  _ = checked_size(count, edges.filter(((a, b)) => a != b))
}

test "a search may start from the matching of a graph with other edges" (seed: u64) {
  var rng = random.new(seed)
  count = 2 + rng.below(149)
  edges = List
    .filled_by(rng.below(3 * count), _ => (Int(rng.below(count)), Int(rng.below(count))))
    .filter(((a, b)) => a != b)
  earlier = largest(neighbors_of(count, edges[..edges.size * 2 / 3])).mates
  _ = checked_size(count, edges[edges.size / 3..], earlier)
}
