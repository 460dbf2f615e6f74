// Writes sorted rankings as the pages that tree.stet describes.
part proofs/branch

import crc
import ./bucket
import ./pages { Entry, Place }
import ./rule { Counted }
import ./spelling { Spelled, Width, follows, is_spelling, masts_in, size_of }
import ./varint { three_encoded }

// A subtree with more rankings than this gets its own page. Smaller pages mean more reads for a
// walk, and larger ones mean more bytes to pass over.
pub const max_listed = 128

// This is only a guess, which saves copying the pages as they grow.
const typical_entry_size = 24

// The most bytes that a leaf's three varints take.
const longest_numbers = 3 + 3 + 9

// A ranking of `size` masts, which is spelled from byte `start`.
pub data Leaf { start: Size, size: u16, crowd: Size }

// Different rankings in dictionary order. `shared` says how many masts each begins with in common
// with the one before it. Both `bytes` and `shared` may go on past the last ranking, and `bytes`
// has to, by `bucket.slack`.
pub data Sorted { bytes: List<u8>, width: Width, leaves: List<Leaf>, shared: List<u16> }

pub spec fn spelled_in(bytes: [u8], leaves: [Leaf], width: Width) -> [Spelled] {
  claim result.size == leaves.size
  claim every at, leaf in leaves {
    result[at] == Spelled {
      bytes: pages.part_of(bytes, leaf.start, size_of(leaf.size, width)),
      crowd: leaf.crowd,
    }
  }

  leaves.map(leaf => Spelled {
    bytes: pages.part_of(bytes, leaf.start, size_of(leaf.size, width)),
    crowd: leaf.crowd,
  })
}

pub spec fn Sorted.rankings(self) -> [Spelled] { spelled_in(@bytes, @leaves, @width) }

// The rankings are all different and in dictionary order, and `shared` is right.
pub spec fn are_sorted(rankings: [Spelled], shared: [u16], width: Width) -> Bool {
  rankings.size <= shared.size and every at, ranking in rankings {
    is_spelling(ranking.bytes, width)
      and follows(
        if at == 0 { [] } else { rankings[at - 1].bytes },
        ranking.bytes,
        shared[at],
        width,
      )
  }
}

// `entries` belong in the root's page, and `pages` are those that they link to.
pub type Branch {
  pub readonly width: Width,
  pub readonly entries: List<u8>,
  pub readonly pages: List<u8>,
  pub readonly ranking_count: Size,
  pub readonly crowd: Size,
  pub readonly nodes: ProofOnly<List<Node>>,
}
  claim are_nodes(@nodes, @width) and @entries == entries_of(@nodes) and @pages == pages_of(@nodes)
  claim @ranking_count == rankings_in(@nodes).size
    and @crowd == rule.crowd_in(rankings_in(@nodes), :whole_crowd)

type Writer {
  entries: List<u8> = [],
  pages: List<u8> = [],
  nodes: ProofOnly<List<Node>> = proof_only([]),
}

pub fn write(sorted: Sorted, listed: Size = max_listed) -> Branch {
  proved require listed >= 1, are_sorted(sorted.rankings(), sorted.shared, sorted.width)

  // The branch has just these rankings, in order and each with its crowd.
  claim rankings_in(result.nodes) == spelling.counted(sorted.rankings(), sorted.width)
  claim result.width == sorted.width

  proof sorted_has_leaves(sorted)
  ranking_count = sorted.leaves.size
  var writer = Writer {}
  writer.pages.reserve(ranking_count * typical_entry_size)
  crowd = writer.put_children(sorted, 0, ranking_count, 0, listed)

  Writer { entries, pages: written, nodes } = take writer
  Branch { width: sorted.width, entries, pages: written, ranking_count, crowd, nodes }
}

// Adds the entries for the leaves `start..end`, which are all below one node, `depth` masts from
// the root. Returns their crowd.
fn Writer.put_children(
  edit self,
  sorted: Sorted,
  start: Size,
  end: Size,
  depth: u16,
  listed: Size,
) -> Size {
  proved require sorted.has_leaves(),
    listed >= 1,
    start <= end <= min(sorted.leaves.size, sorted.shared.size)
  proved require start == end or sorted.shared[start] <= depth
  claim @has_added(old self, @nodes_after(old self), sorted.below(start, end, depth), sorted.width)
  claim result == crowd_of(sorted.below(start, end, depth))

  var crowd = 0, first = start
  while first < end {
    invariant start <= first <= end and (first == end or sorted.shared[first] <= depth)
    invariant @has_added(
      old self,
      @nodes_after(old self),
      sorted.below(start, first, depth),
      sorted.width,
    )
    invariant crowd == crowd_of(sorted.below(start, first, depth))

    spec before = self
    count = 1 + run_above(sorted.shared[first + 1..end], depth)
    crowd += if count <= listed {
      @put_leaves(sorted, first, first + count, depth)
    } else {
      @put_link(sorted, first, first + count, depth, listed)
    }

    proof nodes_join(before.nodes_after(old self), @nodes_after(before), sorted.width)
    first += count
  }

  crowd
}

simd fn Writer.put_leaves(edit self, sorted: Sorted, start: Size, end: Size, depth: u16) -> Size {
  proved require sorted.has_leaves(), start < sorted.shared.size, sorted.shared[start] <= depth
  claim @has_added(old self, @nodes_after(old self), sorted.below(start, end, depth), sorted.width)
  claim result == crowd_of(sorted.below(start, end, depth))

  (leaves, width) = (sorted.leaves[start..end], sorted.width)
  var room = bucket.slack
  for leaf in leaves { room += longest_numbers + Int(leaf.size - depth) * width }

  var at: Size = @entries.size, crowd = 0
  @entries.grow_by(room, 0)
  edit out = @entries[..]
  spec var nodes: List<Node> = []
  for index, leaf in leaves {
    invariant at <= out.size
      and out[..at] == old @entries + entries_of(nodes)
      and pages_of(nodes).is_empty()
    invariant nodes.size == index
      and are_nodes(nodes, width)
      and rankings_in(nodes) == sorted.below(start, start + index, depth)
    invariant crowd == crowd_of(rankings_in(nodes))

    if sorted.leaves.get(start + index + 16) is some(later) {
      sorted.bytes.prefetch(later.start + 16)
    }

    shared = max(sorted.shared[start + index], depth)
    added = Int(leaf.size - shared)
    spec node = sorted.node_for(start + index, depth)
    proof one_more_leaf(sorted, nodes, start + index, depth)
    varint.store_three(edit out, edit at, 2 * Int(shared - depth), added, leaf.crowd)
    prove out[..at] == old @entries + entries_of(nodes) + head_of(node)
    spec before = out[..at]
    bucket.copy_with_slack(
      sorted.bytes[leaf.start + shared * width..],
      added * width,
      edit out[at..],
    )
    at += added * width
    prove out[..at] == before + node.added
    crowd += leaf.crowd
    spec nodes = nodes + [node]
  }

  @entries.truncate(at)
  @nodes = proof_only(@nodes + nodes)
  crowd
}

// The linked page is written at the end of `entries`, and then moved to `pages`.
fn Writer.put_link(
  edit self,
  sorted: Sorted,
  start: Size,
  end: Size,
  depth: u16,
  listed: Size,
) -> Size {
  proved require sorted.has_leaves(),
    listed >= 1,
    start + 2 <= end <= min(sorted.leaves.size, sorted.shared.size)
  proved require sorted.shared[start] <= depth,
    every at in start + 1..end { sorted.shared[at] > depth }
  claim @has_added(old self, @nodes_after(old self), sorted.below(start, end, depth), sorted.width)
  claim result == crowd_of(sorted.below(start, end, depth))

  fork = least(sorted.shared[start + 1..end])
  prove depth < fork and every at in start + 1..end { sorted.shared[at] >= fork }
  prove sorted.is_leaf(start) and sorted.is_leaf(start + 1) and fork <= sorted.masts(start).size
  (page_start, pages_before) = (@entries.size, @pages.size)
  crowd = @put_children(sorted, start, end, fork, listed)
  spec (nodes_before, children) = (old @nodes, @nodes_after(old self))
  (size, size_below) = (@entries.size - page_start, @pages.size - pages_before)
  prove @entries[page_start..] == entries_of(children) and @entries[..page_start] == old @entries
  checksum = crc.crc32c(0, @entries[page_start..])
  @pages.extend(@entries[page_start..])
  @entries.truncate(page_start)

  varint.put_three(edit @entries, 1, Int(fork - depth), crowd)
  first = sorted.leaves[start].start
  masts = sorted.bytes[first + depth * sorted.width..first + fork * sorted.width]
  @entries.extend(masts)
  varint.put_three(edit @entries, end - start, size, size_below)
  spec unchecked = @entries
  @entries.put_le32(checksum)

  spec link = Node {
    masts: sorted.masts(start)[depth..fork],
    shared: 0,
    added: masts,
    rankings: sorted.below(start, end, depth),
    is_link: true,
    children,
    page: entries_of(children),
    below: pages_of(children),
    checksum: @entries[unchecked.size..],
  }

  proof {
    some_masts_of_a_leaf(sorted, start, depth, fork)
    leaves_are_behind_the_fork(sorted, start, end, depth, fork)
    crowd_behind(link.masts, rankings_in(children))
    prove children.size > 0 and children == [children[0]] + children[1..]
    prove entries_of(children) == entry_of(children[0]) + entries_of(children[1..])
    prove is_node(link, sorted.width)
    prove @entries == unchecked + link.checksum
    prove @entries == old @entries + entry_of(link)
  }

  @nodes = proof_only(nodes_before + [link])
  prove @nodes_after(old self) == [link]
  crowd
}

// Returns how many of the first numbers are above `depth`.
simd fn run_above(numbers: [u16], depth: u16) -> Size {
  claim result <= numbers.size and every at in 0..result { numbers[at] > depth }
  claim result == numbers.size or numbers[result] <= depth

  for index, number in numbers {
    if number <= depth { return index }
  }

  numbers.size
}

simd fn least(numbers: [u16]) -> u16 {
  claim (numbers.is_empty() or numbers.has(result)) and every number in numbers { result <= number }

  var found = u16.max_value()
  for number in numbers { found = min(found, number) }
  found
}
