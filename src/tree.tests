import crc
import ./branch { Leaf, Sorted }
import ./bucket
import ./model
import ./outage { OutageSize }
import ./scopes
import ./spelled

// A tree and the bytes of its pages.
data Paged { tree: Tree, bytes: List<u8> }

// `crowds` has the crowd of each ranking, and subtrees of over `listed` rankings get a page.
fn paged(crowds: Map<List<Int>, Int>, mast_count: Mast, listed: Size) -> Paged {
  var sorted = Sorted { bytes: [], width: spelling.width_for(mast_count), leaves: [], shared: [] }
  var before = List<Int>()
  for masts in crowds.keys().sorted() {
    if masts.is_empty() { continue }
    leaf = Leaf { start: sorted.bytes.size, size: u16(masts.size), crowd: crowds[masts] }
    sorted.leaves.push(leaf)
    sorted.shared.push(u16(masts.common_prefix(before).size))
    for mast in masts {
      spelled.put_mast(edit sorted.bytes, Mast(mast), sorted.width)
    }

    before = masts
  }

  sorted.bytes.grow_by(bucket.slack, 0)
  written = branch.write(sorted, listed)
  root = Subtree {
    page: Section {
      start: written.pages.size,
      size: written.entries.size,
      checksum: crc.crc32c(0, written.entries),
    },
    start: 0,
    first: 1,
    ranking_count: sorted.leaves.size,
    crowd: sorted.leaves.sum(leaf => leaf.crowd),
  }

  tree = Tree { mast_count, uncovered: crowds.get(List<Int>()) else 0, root }
  Paged { tree, bytes: written.pages + written.entries }
}

// This ignores checksums, so that a test can give the walk any bytes.
fn Paged.read(self, section: Section, edit page: List<u8>) {
  page = copy @bytes[section.start..section.start + section.size]
}

fn Paged.loads(self, failed: [Size]) -> Loads {
  @tree.loads(BitSet.of(failed), (section, edit page) => @read(section, edit page))
}

fn Paged.shares(self, failed: [Size]) -> List<Share> {
  @tree.shares(BitSet.of(failed), (section, edit page) => @read(section, edit page))
}

fn Paged.fallbacks(self, scope: Scope) -> Fallbacks {
  @tree.fallbacks(scope, (section, edit page) => @read(section, edit page))
}

fn scope_of(size: OutageSize, safe: [Size] = []) -> Scope {
  Scope { mast_count: 3, failed: BitSet(), safe: BitSet.of(safe), size }
}

fn sample(listed: Size = 2) -> Paged {
  crowds: List<(List<Int>, Int)> = [([], 1), ([1], 2), ([1, 2, 3], 4), ([1, 3], 8), ([3, 2], 16)]
  paged(Map.of_pairs(crowds), 3, listed)
}

test "pages are written as the format says" {
  expect sample(3).bytes == [0, 1, 2, 1, 2, 2, 4, 2, 3, 2, 1, 8, 3, 0, 2, 16, 3, 2]

  below: List<u8> = [
    0, 0, 2,        // [1] itself
    0, 2, 4, 2, 3,  // [1] and then [2, 3]
    0, 1, 8, 3,     // [1] and then [3]
  ]

  link = concat([[1, 1, 14, 1, 3, 12, 0], crc.crc32c(0, below).le_bytes()])
  expect sample(2).bytes == concat([below, link, [0, 2, 16, 3, 2]])
}

test "people move down their rankings as masts fail" {
  tree = sample(each(1, 3))
  expect tree.loads([]) == Loads { by_mast: [14, 0, 16], unserved: 1 }
  expect tree.loads([1]) == Loads { by_mast: [0, 4, 24], unserved: 3 }
  expect tree.loads([1, 2]) == Loads { by_mast: [0, 0, 28], unserved: 3 }
  expect tree.loads([1, 3]) == Loads { by_mast: [0, 20, 0], unserved: 11 }
  expect tree.loads([1, 2, 3]) == Loads { by_mast: [0, 0, 0], unserved: 31 }
}

test "the walk never reads a page below a working mast" {
  var tree = sample()
  tree.bytes[..12].fill(0xff)
  expect tree.loads([2, 3]) == Loads { by_mast: [14, 0, 0], unserved: 17 }
  expect tree.loads([1]) fails Damaged {}
}

test "an unknown mast, and a total or a size that doesn't fit, are refused" {
  (at, byte) =
    each((12, 3), (14, 13), (14, 15), (15, 0), (15, 4), (16, 2), (16, 4), (17, 11), (18, 1))
  var tree = sample()
  tree.bytes[at] = u8(byte)
  expect tree.loads([]) fails Damaged {}
  expect tree.fallbacks(scope_of(1)) fails Damaged {}
}

test "whatever its bytes, a tree is refused or shares out everyone" (changes: List<(u8, u8)>) {
  var tree = sample()
  for (at, byte) in changes.first_items(2) { tree.bytes[Int(at) % tree.bytes.size] = byte % 16 }
  loads = tree.loads([1]) catch _ { return }
  expect loads.by_mast.sum() + loads.unserved == 31 and loads.by_mast[0] == 0
}

test "loads and shares are the model's" (seed: u64, failures: u16, listed: u8, is_wide: Bool) {
  site = model.random_site(seed)
  failed = site.some_masts(failures)
  crowds = site.crowds_by_ranking()
  tree = paged(crowds, if is_wide { 300 } else { Mast(site.signals.size) }, 1 + Int(listed) % 8)
  loads = tree.loads(failed)
  expect [loads.unserved] + loads.by_mast[..site.signals.size].list()
    == site.loads(failed.map(mast => Int(mast)))

  var servers = List<Int>()
  for share in tree.shares(failed) { servers.grow_to(share.rankings_end, share.server else 0) }
  expect servers
    == crowds.keys().sorted().map(masts => masts.first_where(mast => not failed.has(mast)) else 0)
}

test "a search never reads a page below a safe mast" {
  var tree = sample()
  tree.bytes[..12].fill(0xff)
  expect scopes.loads_in(tree.fallbacks(scope_of(2, safe: [1])), [2, 3]) == [17, 14, 0, 0]
  expect tree.fallbacks(scope_of(1)) fails Damaged {}
}

test "the fallbacks have the model's loads in every outage" (seed: u64, listed: u8, is_wide: Bool) {
  site = model.random_site(seed)
  crowds = site.crowds_by_ranking()
  tree = paged(crowds, if is_wide { 300 } else { Mast(site.signals.size) }, 1 + Int(listed) % 8)
  scopes.check_fallbacks(tree.fallbacks(scopes.random_scope(~seed, site.signals.size)), site)
}
