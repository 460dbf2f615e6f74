import bitset { BitSet }
import ./model { Site }
import ./section { Section }
import ./spelled
import ./tree { Subtree, Tree }

fn tally_in_parts(site: Site, part_size: Size) -> List<Tally> {
  List.filled_by(site.crowd.size.ceil_div(part_size), part => {
    spelled.tally_part(site, part * part_size, min((part + 1) * part_size, site.crowd.size))
  })
}

// Returns the map's runs, as each one's ranking number and length.
fn runs_of(merged: Merged) -> List<(Int, Int)> {
  words = merged.bands().flat_map(((_, band)) => band.load_le32s(word => Int(word)))
  words.map(word => (word >> 16, word % 65_536 + 1))
}

fn merge_in_parts(site: Site, part_size: Size) -> Merged {
  merge(tally_in_parts(site, part_size), Mast(site.signals.size))
}

fn loads_without(site: Site, part_size: Size, failed: [Size]) -> List<Int> {
  merged = merge_in_parts(site, part_size)
  pages = merged.branches.flat_map(written => written.pages)
  bytes = pages + merged.branches.flat_map(written => written.entries)
  root = Subtree {
    page: Section { start: pages.size, size: bytes.size - pages.size, checksum: 0 },
    start: 0,
    first: 1,
    ranking_count: merged.ranking_count - 1,
    crowd: merged.crowd - merged.uncovered,
  }

  tree = Tree { mast_count: Mast(site.signals.size), uncovered: merged.uncovered, root }
  loads = tree.loads(BitSet.of(failed), (section, edit page) => {
    page = copy bytes[section.start..section.start + section.size]
  })

  [loads.unserved] + loads.by_mast
}

test "a tree worked by hand" {
  // The rankings are [3, 2], [1, 3], [1], [], [1, 2, 3] and [1] again.
  signals: List<List<u16>> = [[0, 9, 9, 0, 9, 1], [1, 0, 0, 0, 8, 0], [2, 5, 0, 0, 7, 0]]
  site = Site { width: 6, height: 1, threshold: 0, crowd: [16, 8, 1, 1, 4, 1], signals }
  merged = merge_in_parts(site, 3)
  expect runs_of(merged) == [(4, 1), (3, 1), (1, 1), (0, 1), (2, 1), (1, 1)]
  expect merged.crowd == 31 and merged.uncovered == 1
  expect merged.branches.flat_map(written => written.entries) == [
    0, 1, 1, 2,      // [1]
    2, 2, 2, 3, 4,   // [1] and then [2, 3]
    2, 1, 3, 8,      // [1] and then [3]
    0, 2, 3, 2, 16,  // [3, 2]
  ]
}

test "a site with no signal has an empty tree" {
  site = Site { width: 2, height: 1, threshold: 5, crowd: [3, 4], signals: [[5, 0]] }
  expect merge_in_parts(site, 1).ranking_count == 1 and loads_without(site, 1, []) == [7, 0]
}

test "the loads are the model's" (seed: u64, part_size: u8, failures: u16) {
  site = model.random_site(seed)
  failed = site.some_masts(failures)
  expect loads_without(site, 1 + Int(part_size), failed)
    == site.loads(failed.map(mast => Int(mast)))
}

// Each of three masts is out of reach or has one of three levels, which gives every ranking.
test "every set of failures, on a site that has every ranking" {
  signals = List.filled_by(3, mast => List.filled_by(64, patch => u16((patch >> (2 * mast)) % 4)))
  crowd = List.filled_by(64, patch => u16(patch * patch + 1))
  site = Site { width: 8, height: 8, threshold: 0, crowd, signals }
  failed = site.some_masts(u16(each(0..8)))
  expect loads_without(site, 10, failed) == site.loads(failed.map(mast => Int(mast)))
}

test "identical rankings get one number, in dictionary order" (seed: u64, part_size: u8) {
  site = model.random_site(seed)
  var distinct = List.filled_by(site.crowd.size, patch => site.ranking(patch))
  distinct.push([])
  distinct.sort()
  distinct.dedup()

  merged = merge_in_parts(site, 1 + Int(part_size))
  expect merged.ranking_count == distinct.size
  expect runs_of(merged).flat_map(((number, length)) => List.filled(length, distinct[number]))
    == List.filled_by(site.crowd.size, patch => site.ranking(patch))
}

test "a run goes on across blocks" {
  signals: List<List<u16>> = [List.filled(150, 1)]
  site = Site { width: 150, height: 1, threshold: 0, crowd: List.filled(150, 65_535), signals }
  merged = merge_in_parts(site, 150)
  expect runs_of(merged) == [(1, 150)] and merged.crowd == 150 * 65_535
}
