// Writes sorted rankings as the pages that tree.stet describes.
import crc
import ./spelling { Width }
import ./varint

// A subtree with more rankings than this gets its own page. Smaller pages mean more reads for a
// walk, and larger ones mean more bytes to pass over.
pub const max_listed = 64

// A ranking of `size` masts, which is spelled from byte `start`.
pub data Leaf { start: Size, size: u16, crowd: Size }

// Different rankings in dictionary order. `shared` says how many masts each begins with in common
// with the one before it.
pub data Sorted { bytes: List<u8>, width: Width, leaves: List<Leaf>, shared: List<u16> }

// `entries` belong in the root's page, and `pages` are those that they link to.
pub data Branch {
  entries: List<u8> = [],
  pages: List<u8> = [],
  ranking_count: Size,
  crowd: Size = 0,
}

pub fn write(sorted: Sorted, listed: Size = max_listed) -> Branch {
  var branch = Branch { ranking_count: sorted.leaves.size }
  branch.crowd = branch.put_children(sorted, 0, sorted.leaves.size, 0, listed)
  branch
}

// Adds the entries for the leaves `start..end`, which are all below one node, `depth` masts from
// the root. Returns their crowd.
fn Branch.put_children(
  edit self,
  sorted: Sorted,
  start: Size,
  end: Size,
  depth: u16,
  listed: Size,
) -> Size {
  var crowd = 0, first = start
  while first < end {
    count = 1 + run_above(sorted.shared[first + 1..end], depth)
    crowd += if count <= listed {
      @put_leaves(sorted, first, first + count, depth)
    } else {
      @put_link(sorted, first, first + count, depth, listed)
    }

    first += count
  }

  crowd
}

fn Branch.put_leaves(edit self, sorted: Sorted, start: Size, end: Size, depth: u16) -> Size {
  var crowd = 0
  for index in start..end {
    leaf = sorted.leaves[index]
    shared = max(sorted.shared[index], depth)
    varint.put(edit @entries, 2 * Int(shared - depth))
    @put_masts(sorted, leaf, shared, leaf.size)
    varint.put(edit @entries, leaf.crowd)
    crowd += leaf.crowd
  }

  crowd
}

// The linked page is written at the end of `entries`, and then moved to `pages`.
fn Branch.put_link(
  edit self,
  sorted: Sorted,
  start: Size,
  end: Size,
  depth: u16,
  listed: Size,
) -> Size {
  fork = least(sorted.shared[start + 1..end])
  (page_start, pages_before) = (@entries.size, @pages.size)
  crowd = @put_children(sorted, start, end, fork, listed)
  (size, size_below) = (@entries.size - page_start, @pages.size - pages_before)
  checksum = crc.crc32c(0, @entries[page_start..])
  @pages.extend(@entries[page_start..])
  @entries.truncate(page_start)

  varint.put(edit @entries, 1)
  @put_masts(sorted, sorted.leaves[start], depth, fork)
  for number in [crowd, end - start, size, size_below] { varint.put(edit @entries, number) }
  @entries.put_le32(checksum)
  crowd
}

inline fn Branch.put_masts(edit self, sorted: Sorted, leaf: Leaf, from: u16, to: u16) {
  varint.put(edit @entries, to - from)
  @entries.extend(sorted.bytes[leaf.start + from * sorted.width..leaf.start + to * sorted.width])
}

// Returns how many of the first numbers are above `depth`.
simd fn run_above(numbers: [u16], depth: u16) -> Size {
  for index, number in numbers {
    if number <= depth { return index }
  }

  numbers.size
}

simd fn least(numbers: [u16]) -> u16 {
  var found = u16.max_value()
  for number in numbers { found = min(found, number) }
  found
}
