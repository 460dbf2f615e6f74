// Writes sorted rankings as the pages that tree.stet describes.
import crc
import ./bucket
import ./pages
import ./spelling { Spelled, Width, follows, is_spelling, size_of }
import ./varint

// A subtree with more rankings than this gets its own page. Smaller pages mean more reads for a
// walk, and larger ones mean more bytes to pass over.
pub const max_listed = 128

// This is only a guess, which saves copying the pages as they grow.
const typical_entry_size = 24

// The most bytes that a leaf's three varints take.
const longest_numbers = 3 + 3 + 9

// A ranking of `size` masts, which is spelled from byte `start`.
pub data Leaf { start: Size, size: u16, crowd: Size }

// Different rankings in dictionary order. `shared` says how many masts each begins with in common
// with the one before it. Both `bytes` and `shared` may go on past the last ranking, and `bytes`
// has to, by `bucket.slack`.
pub data Sorted { bytes: List<u8>, width: Width, leaves: List<Leaf>, shared: List<u16> }

pub spec fn spelled_in(bytes: [u8], leaves: [Leaf], width: Width) -> [Spelled] {
  claim result.size == leaves.size
  claim every at, leaf in leaves {
    result[at] == Spelled {
      bytes: pages.part_of(bytes, leaf.start, size_of(leaf.size, width)),
      crowd: leaf.crowd,
    }
  }

  leaves.map(leaf => Spelled {
    bytes: pages.part_of(bytes, leaf.start, size_of(leaf.size, width)),
    crowd: leaf.crowd,
  })
}

pub spec fn Sorted.rankings(self) -> [Spelled] { spelled_in(@bytes, @leaves, @width) }

// The rankings are all different and in dictionary order, and `shared` is right.
pub spec fn are_sorted(rankings: [Spelled], shared: [u16], width: Width) -> Bool {
  rankings.size <= shared.size and every at, ranking in rankings {
    is_spelling(ranking.bytes, width)
      and follows(
        if at == 0 { [] } else { rankings[at - 1].bytes },
        ranking.bytes,
        shared[at],
        width,
      )
  }
}

// `entries` belong in the root's page, and `pages` are those that they link to.
pub data Branch {
  entries: List<u8> = [],
  pages: List<u8> = [],
  ranking_count: Size,
  crowd: Size = 0,
}

pub fn write(sorted: Sorted, listed: Size = max_listed) -> Branch {
  var branch = Branch { ranking_count: sorted.leaves.size }
  branch.pages.reserve(sorted.leaves.size * typical_entry_size)
  branch.crowd = branch.put_children(sorted, 0, sorted.leaves.size, 0, listed)
  branch
}

// Adds the entries for the leaves `start..end`, which are all below one node, `depth` masts from
// the root. Returns their crowd.
fn Branch.put_children(
  edit self,
  sorted: Sorted,
  start: Size,
  end: Size,
  depth: u16,
  listed: Size,
) -> Size {
  var crowd = 0, first = start
  while first < end {
    count = 1 + run_above(sorted.shared[first + 1..end], depth)
    crowd += if count <= listed {
      @put_leaves(sorted, first, first + count, depth)
    } else {
      @put_link(sorted, first, first + count, depth, listed)
    }

    first += count
  }

  crowd
}

simd fn Branch.put_leaves(edit self, sorted: Sorted, start: Size, end: Size, depth: u16) -> Size {
  (leaves, width) = (sorted.leaves[start..end], sorted.width)
  var room = bucket.slack
  for leaf in leaves { room += longest_numbers + Int(leaf.size - depth) * width }

  var at: Size = @entries.size, crowd = 0
  @entries.grow_by(room, 0)
  edit out = @entries[..]
  for index, leaf in leaves {
    if sorted.leaves.get(start + index + 16) is some(later) {
      sorted.bytes.prefetch(later.start + 16)
    }

    shared = max(sorted.shared[start + index], depth)
    added = Int(leaf.size - shared)
    varint.store_three(edit out, edit at, 2 * Int(shared - depth), added, leaf.crowd)
    bucket.copy_with_slack(
      sorted.bytes[leaf.start + shared * width..],
      added * width,
      edit out[at..],
    )
    at += added * width
    crowd += leaf.crowd
  }

  @entries.truncate(at)
  crowd
}

// The linked page is written at the end of `entries`, and then moved to `pages`.
fn Branch.put_link(
  edit self,
  sorted: Sorted,
  start: Size,
  end: Size,
  depth: u16,
  listed: Size,
) -> Size {
  fork = least(sorted.shared[start + 1..end])
  (page_start, pages_before) = (@entries.size, @pages.size)
  crowd = @put_children(sorted, start, end, fork, listed)
  (size, size_below) = (@entries.size - page_start, @pages.size - pages_before)
  checksum = crc.crc32c(0, @entries[page_start..])
  @pages.extend(@entries[page_start..])
  @entries.truncate(page_start)

  for number in [1, Int(fork - depth), crowd] { varint.put(edit @entries, number) }
  masts = sorted.bytes[sorted.leaves[start].start..]
  @entries.extend(masts[depth * sorted.width..fork * sorted.width])
  for number in [end - start, size, size_below] { varint.put(edit @entries, number) }
  @entries.put_le32(checksum)
  crowd
}

// Returns how many of the first numbers are above `depth`.
simd fn run_above(numbers: [u16], depth: u16) -> Size {
  for index, number in numbers {
    if number <= depth { return index }
  }

  numbers.size
}

simd fn least(numbers: [u16]) -> u16 {
  var found = u16.max_value()
  for number in numbers { found = min(found, number) }
  found
}
