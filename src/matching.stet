// Finds a largest matching in a graph, by Edmonds's blossom algorithm.
//
// Pairing sorted neighbors is enough only if the band includes 1. Otherwise a part may be C1 of a
// smaller part or C2 of a larger one, the possible pairs can form odd cycles, and neither a greedy
// nor a bipartite search builds the most stages.
//
// graph.Network.maximum_matching doesn't suit: it needs a list of edges, of which a bag of close
// parts has millions, and it doesn't say why its answer is the largest.
import bitset { BitSet }

// Evidence that no matching is larger (the Tutte-Berge formula). Every edge touches a hub or stays
// inside one group. So a matching has at most one pair for each hub, and half of each group's size.
// A group is named by one of its nodes.
pub type Role = hub | in_group(Size)

// Both lists have an item for each node.
pub data Matching { mates: List<Size?>, roles: List<Role> }

// `neighbors` has a set for each node. It has to be symmetric, with no node in its own set.
// `earlier` may have the mates from a similar graph of the same nodes, which saves most of the
// work.
pub fn largest(neighbors: [BitSet], earlier: [Size?] = []) -> Matching {
  var mates = greedy_mates(neighbors, earlier), roles = List.filled(neighbors.size, Role.hub)
  var live = all_nodes(neighbors.size)
  for root in 0..neighbors.size {
    if mates[root] is not none { continue }

    var tree = Tree.new(root, live, neighbors.size)
    if tree.grow(neighbors, mates) is some(end) {
      tree.augment(end, edit mates)
    } else {
      // No later path can pass through this tree. Its inner nodes stay hubs.
      for node in tree.outer.list() { roles[node] = :in_group(tree.base_of(node)) }
      live = tree.unreached
    }
  }

  // The nodes that are left are all matched with each other.
  if live.first_from(0) is some(first) {
    for node in live.iter() { roles[node] = :in_group(first) }
  }

  Matching { mates, roles }
}

fn all_nodes(count: Size) -> BitSet { BitSet.new().complement(count) }

// Keeps the earlier pairs that are still neighbors, and pairs each other node with its first free
// neighbor. That leaves few searches to do.
fn greedy_mates(neighbors: [BitSet], earlier: [Size?]) -> List<Size?> {
  var mates = List<Size?>.filled(neighbors.size, none), free = all_nodes(neighbors.size)
  for node, mate in earlier {
    if mate is some(other) and neighbors[node].has(other) {
      mates[node] = other
      free.remove(node)
    }
  }

  for node in 0..neighbors.size {
    if not free.remove(node) { continue }
    mate = shared(neighbors[node], free).first_from(0) else continue
    free.remove(mate)
    (mates[node], mates[mate]) = (mate, node)
  }

  mates
}

fn shared(take a: BitSet, b: BitSet) -> BitSet {
  a.retain_all(b)
  a
}

// The alternating paths from one unmatched node. An outer node is an even number of steps from the
// root, and an inner one an odd number. A blossom is an odd cycle, all of whose nodes count as
// outer. Its base is the one that's nearest to the root.
type Tree {
  unreached: BitSet,
  outer: BitSet = BitSet.new(),
  unscanned: Deque<Size> = Deque(),
  parents: List<Size?>,     // The next node toward the root, by an edge that isn't matched.
  toward_base: List<Size>,  // A union-find forest, whose roots are the bases.
  blossoms: List<BitSet>,   // The nodes of each base's blossom.
}

fn Tree.new(root: Size, live: BitSet, node_count: Size) -> Tree {
  var tree = Tree {
    unreached: live,
    parents: List<Size?>.filled(node_count, none),
    toward_base: List.filled_by(node_count, node => node),
    blossoms: List.filled(node_count, BitSet.new()),
  }

  tree.add_outer(root)
  tree
}

fn Tree.add_outer(edit self, node: Size) {
  @unreached.remove(node)
  @outer.add(node)
  @blossoms[node].add(node)
  @unscanned.push_back(node)
}

// Returns another unmatched node that a path reaches, or none if there isn't one.
fn Tree.grow(edit self, neighbors: [BitSet], mates: [Size?]) -> Size? {
  while @unscanned.pop_front() is some(node) {
    for next in shared(neighbors[node], @unreached).list() {
      if not @unreached.remove(next) { continue }  // It was the mate of an earlier neighbor.
      @parents[next] = node
      @add_outer(mates[next] else return next)
    }

    var in_other_blossoms = shared(neighbors[node], @outer)
    loop {
      base = @base_of(node)
      in_other_blossoms.remove_all(@blossoms[base])
      other = in_other_blossoms.first_from(0) else break
      new_base = @common_base(node, other, mates)
      @shrink(node, other, new_base, mates)
      @shrink(other, node, new_base, mates)
    }
  }

  none
}

fn Tree.base_of(edit self, node: Size) -> Size {
  var at = node
  while @toward_base[at] != at {
    @toward_base[at] = @toward_base[@toward_base[at]]
    at = @toward_base[at]
  }

  at
}

fn Tree.parent_of(self, node: Size) -> Size {
  @parents[node] else panic("each node on a path has a parent")
}

// The first base that's on the paths to the root from both of these outer nodes.
fn Tree.common_base(edit self, a: Size, b: Size, mates: [Size?]) -> Size {
  // The two paths take turns, so that neither goes far beyond where they meet.
  var seen = BitSet.new(), path: Size? = a, other_path: Size? = b
  loop {
    if path is some(node) {
      base = @base_of(node)
      if not seen.add(base) { return base }
      path = mates[base].map(mate => @parent_of(mate))
    } else if other_path is none {
      panic("both paths end at the root")
    }

    swap(edit path, edit other_path)
  }
}

// Adds the path from `start` up to `base` to that base's blossom. The parents that it sets let a
// path go around the cycle the other way, by the edge from `start` to `across`.
fn Tree.shrink(edit self, start: Size, across: Size, base: Size, mates: [Size?]) {
  var node = start, previous = across
  while @base_of(node) != base {
    @parents[node] = previous
    mate = mates[node] else panic("only the root is unmatched")
    if not @outer.has(mate) { @add_outer(mate) }
    for member in [node, mate] {
      if @toward_base[member] != member { continue }
      @toward_base[member] = base
      absorbed = replace(edit @blossoms[member], BitSet.new())
      @blossoms[base].add_all(absorbed)
    }

    (node, previous) = (@parent_of(mate), mate)
  }
}

// Swaps the matched and unmatched edges on the path from `end` to the root, which adds one pair.
fn Tree.augment(self, end: Size, edit mates: [Size?]) {
  var next: Size? = end
  while next is some(node) {
    parent = @parent_of(node)
    next = mates[parent]
    (mates[node], mates[parent]) = (parent, node)
  }
}
