// The prefix tree as the first format of pack holds it, and the walk that shares out its crowd.
//
// Rankings are numbered in dictionary order, so those that begin alike have consecutive numbers.
// Number 0 is always the empty ranking, which has no node. A chain of masts with no fork in it is
// one node. The nodes are kept as varints, each before its children, and are walked as they are:
//
//   how many masts the node has, and then those masts
//   the crowd of all rankings that come before the node
//   twice the number of rankings below the node, plus 1 if a ranking ends at it
//   the size in bytes of the nodes below it, if there are any
//
// Crowds are running totals, so a subtree's crowd is the difference between its first node's and
// that of the node after it. That's why no person can be dropped or counted twice.
import bitset { BitSet }
import ./fallback { Fallbacks }
import ./mast { Mast }
import ./outage { Outage, Scope }
import ./share { Loads, Share, can_serve }
import ./varint { Damaged }

pub data Tree { mast_count: Mast, crowd: Size, nodes: List<u8> }

// What a node holds apart from its masts.
data Node { crowd_before: Size, ends_ranking: Bool, rankings_below: Size, bytes_below: Size }

// Where a subtree's nodes end, and how many rankings the tree has as far as there.
data End { at: Size, ranking_count: Int }

pub fn Tree.loads(self, failed: BitSet) -> Loads fails Damaged {
  claim if succeeds {
    result.total() == @crowd and result.is_sound(@mast_count, failed)
  }

  // No bytes, however damaged, can crash it.
  claim never panics

  shares = @shares(failed)
  var by_mast = List.filled(@mast_count, 0), unserved = 0
  for at, share in shares {
    invariant by_mast.sum() + unserved == shares[..at].sum(earlier => earlier.crowd)
    invariant unserved >= 0 and every load in by_mast { load >= 0 }

    if share.server is some(mast) {
      by_mast[mast - 1] += share.crowd
    } else {
      unserved += share.crowd
    }
  }

  Loads { by_mast, unserved }
}

// Gives every ranking to its first working mast. The walk only looks below a node if all its masts
// have failed, so with few failures it sees very little of the tree.
pub fn Tree.shares(self, failed: BitSet) -> List<Share> fails Damaged {
  claim if succeeds {
    result.sum(share => share.crowd) == @crowd and share.are_in_order(result)
  }

  claim if succeeds {
    every share in result { can_serve(share.server, @mast_count, failed) }
  }

  // The share that's open begins with the empty ranking.
  var shares = List<Share>(), server: Mast? = none, rankings_end = 1, crowd_shared: Size = 0
  var at: Size = 0
  while at < @nodes.size {
    invariant rankings_end <= at + 1

    node_server = @read_server(edit at, failed)
    node = @read_node(edit at, crowd_shared)
    if node_server != server {
      shares.push(Share { server, rankings_end, crowd: node.crowd_before - crowd_shared })
      (server, crowd_shared) = (node_server, node.crowd_before)
    }

    rankings_end += Int(node.ends_ranking)
    if node_server is not none {
      rankings_end += node.rankings_below
      at += node.bytes_below
    }
  }

  shares.push(Share { server, rankings_end, crowd: @crowd - crowd_shared })
  shares
}

// Checks all that any walk relies on, and returns the number of rankings. A walk with every mast
// down wouldn't do, since it never skips a subtree by its size, or takes one node's crowd from
// another's.
pub fn Tree.check(self) -> Int fails Damaged {
  // No bytes, however damaged, can crash it.
  claim never panics

  none_failed = BitSet()
  var at: Size = 0, ranking_count = 1, crowd_before: Size = 0, ends = List<End>()
  while at < @nodes.size {
    _ = @read_server(edit at, none_failed)
    node = @read_node(edit at, crowd_before)
    crowd_before = node.crowd_before
    ranking_count += Int(node.ends_ranking)
    ends.push(End { at: at + node.bytes_below, ranking_count: ranking_count + node.rankings_below })
    while ends.last() is some(end) and end.at <= at {
      if end != End { at, ranking_count } { fail Damaged {} }
      _ = ends.pop()
    }
  }

  ranking_count
}

// Files the people of each node that some outage in the scope reaches.
pub fn Tree.fallbacks(self, scope: Scope) -> Fallbacks fails Damaged {
  claim if succeeds { identical(result.scope, scope) }

  // Where subtrees don't nest or totals fall, two walks could find different loads.
  _ = @check()

  var fallbacks = Fallbacks(scope), at: Size = 0, masts = List<Mast>()
  fallbacks.add_unserved(Outage {}, @crowd_before(0))

  // Each subtree that the walk is in has its end, and the outage that leads into it.
  var path: List<(Size, Outage)> = [(@nodes.size, Outage {})]
  while path.last() is some((path_end, above)) {
    if at == path_end {
      _ = path.pop()
      continue
    }

    masts.clear()
    for _ in 0..varint.read(@nodes, edit at, 1, @mast_count) {
      masts.push(Mast(varint.read(@nodes, edit at, 1, @mast_count)))
    }

    node = @read_node(edit at, 0)
    end = at + node.bytes_below
    if fallbacks.add_masts(above, masts, @crowd_before(end) - node.crowd_before) is some(down) {
      fallbacks.add_unserved(down, @crowd_before(at) - node.crowd_before)
      path.push((end, down))
    } else {
      at = end
    }
  }

  fallbacks
}

// The crowd of all rankings before the node at `start`, or of all there are if the nodes end there.
fn Tree.crowd_before(self, start: Size) -> Size fails Damaged {
  if start == @nodes.size { return @crowd }

  var at = start
  _ = @read_server(edit at, BitSet())
  @read_node(edit at, 0).crowd_before
}

// Reads a node's masts, and returns the first that works.
fn Tree.read_server(self, edit at: Size, failed: BitSet) -> Mast? fails Damaged {
  claim if succeeds { can_serve(result, @mast_count, failed) and old at < at }

  var server: Mast? = none
  for _ in 0..varint.read(@nodes, edit at, 1, @mast_count) {
    mast = varint.read(@nodes, edit at, 1, @mast_count)
    if server is none and not failed.has(mast) { server = Mast(mast) }
  }

  server
}

// Reads the rest of a node.
fn Tree.read_node(self, edit at: Size, least_crowd: Size) -> Node fails Damaged {
  claim if succeeds { least_crowd <= result.crowd_before <= @crowd }
  claim if succeeds {
    old at < at and result.rankings_below <= result.bytes_below <= @nodes.size - at
  }

  crowd_before = varint.read(@nodes, edit at, least_crowd, @crowd)
  rankings = varint.read(@nodes, edit at, 1, @nodes.size)
  rankings_below = rankings / 2

  // A ranking takes at least a byte, so a small pack can't claim to have a huge number of them.
  bytes_below = if rankings_below == 0 {
    0
  } else {
    varint.read(@nodes, edit at, rankings_below, @nodes.size)
  }

  if bytes_below > @nodes.size - at { fail Damaged {} }
  Node { crowd_before, ends_ranking: rankings % 2 == 1, rankings_below, bytes_below }
}
