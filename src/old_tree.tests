import ./model
import ./scopes

// Number  0   1    2          3       4
// Ranking []  [1]  [1, 2, 3]  [1, 3]  [3, 2]
// Crowd   1   2    4          8       16
fn sample() -> Tree {
  nodes: List<u8> = [
    1, 1, 1, 5, 9,   // [1], with two rankings in the 9 bytes below it
    2, 2, 3, 3, 1,   // [1] and then [2, 3]
    1, 3, 7, 1,      // [1] and then [3]
    2, 3, 2, 15, 1,  // [3, 2]
  ]

  Tree { mast_count: 3, crowd: 31, nodes }
}

fn loads_without(failed: [Size]) -> Loads { sample().loads(BitSet.of(failed)) }

test "people move down their rankings as masts fail" {
  expect loads_without([]) == Loads { by_mast: [14, 0, 16], unserved: 1 }
  expect loads_without([1]) == Loads { by_mast: [0, 4, 24], unserved: 3 }
  expect loads_without([1, 2]) == Loads { by_mast: [0, 0, 28], unserved: 3 }
  expect loads_without([1, 3]) == Loads { by_mast: [0, 20, 0], unserved: 11 }
  expect loads_without([1, 2, 3]) == Loads { by_mast: [0, 0, 0], unserved: 31 }
}

test "shares say which rankings go to which mast" {
  expect sample().shares(BitSet.of([1])) == [
    Share { server: none, rankings_end: 2, crowd: 3 },
    Share { server: 2, rankings_end: 3, crowd: 4 },
    Share { server: 3, rankings_end: 5, crowd: 24 },
  ]
}

test "the walk never reads below a working mast" {
  var tree = sample()
  tree.nodes[5..14].fill(0xff)
  expect tree.loads(BitSet.of([2, 3])) == Loads { by_mast: [14, 0, 0], unserved: 17 }
  expect tree.loads(BitSet.of([1])) fails Damaged {}
}

test "an unknown mast, a crowd that's too large and a subtree that overruns are refused" {
  (at, byte) = each((1, 0), (1, 4), (2, 32), (4, 15))
  var tree = sample()
  tree.nodes[at] = u8(byte)
  expect tree.loads(BitSet()) fails Damaged {}
}

test "a check finds the wrong counts, sizes and crowds that a walk with every mast down passes" {
  (at, byte) = each((3, 3), (3, 7), (4, 5), (4, 8), (4, 14), (8, 0), (17, 6))
  var tree = sample()
  expect tree.check() == 5
  tree.nodes[at] = u8(byte)
  expect tree.loads(BitSet.of([1, 2, 3])) == loads_without([1, 2, 3])
  expect tree.check() fails Damaged {}

  scope = Scope { mast_count: 3, failed: BitSet(), safe: BitSet(), size: 1 }
  expect tree.fallbacks(scope) fails Damaged {}
}

// Writes the nodes for different rankings in dictionary order, which have `depth` masts in common.
fn nodes_for(rankings: [(List<Int>, Int)], depth: Int, crowd_before: Int) -> List<u8> {
  var nodes = List<u8>(), before = crowd_before
  for group in rankings.chunks_by(((masts, _)) => masts[depth]) {
    (first, first_crowd) = group[0]
    fork = first.common_prefix(group[group.size - 1].0).size
    ending = Int(first.size == fork)
    below = nodes_for(group[ending..], fork, before + ending * first_crowd)
    varint.put(edit nodes, fork - depth)
    for mast in first[depth..fork] { varint.put(edit nodes, mast) }
    varint.put(edit nodes, before)
    varint.put(edit nodes, 2 * (group.size - ending) + ending)
    if not below.is_empty() { varint.put(edit nodes, below.size) }
    nodes.append(below)
    before += group.sum(((_, crowd)) => crowd)
  }

  nodes
}

expect nodes_for([([1], 2), ([1, 2, 3], 4), ([1, 3], 8), ([3, 2], 16)], 0, 1) == sample().nodes

test "loads, shares and fallbacks are the model's" (seed: u64, failures: u16) {
  site = model.random_site(seed)
  failed = site.some_masts(failures)
  crowds = site.crowds_by_ranking()
  rankings = crowds.keys().sorted().map(masts => (masts, crowds[masts]))
  nodes = nodes_for(rankings[1..], 0, rankings[0].1)
  tree = Tree { mast_count: Mast(site.signals.size), crowd: crowds.values().sum(), nodes }
  expect tree.check() == rankings.size
  scopes.check_fallbacks(tree.fallbacks(scopes.random_scope(~seed, site.signals.size)), site)

  loads = tree.loads(BitSet.of(failed))
  expect [loads.unserved] + loads.by_mast == site.loads(failed.map(mast => Int(mast)))

  var servers = List<Int>()
  for found in tree.shares(BitSet.of(failed)) {
    servers.grow_to(found.rankings_end, found.server else 0)
  }

  expect servers
    == rankings.map(((masts, _)) => masts.first_where(mast => not failed.has(mast)) else 0)
}
