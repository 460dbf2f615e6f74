// What the writer's bytes are, and why pages.stet reads them back as the same rankings.
part of branch

// An entry as it's written, with all that's below it. `masts` and `rankings` leave out the masts
// that lead to its page. `added` spells those of `masts` that it doesn't share.
pub spec data Node {
  masts: List<u16>,
  shared: Int,
  added: List<u8>,
  rankings: List<Counted>,
  is_link: Bool = false,
  children: List<Node> = [],
  page: List<u8> = [],
  below: List<u8> = [],
  checksum: List<u8> = [],
}

spec fn crowd_of(rankings: [Counted]) -> Int { rule.crowd_in(rankings, :whole_crowd) }

spec fn head_of(node: Node) -> [u8] {
  three_encoded(
    2 * node.shared + Int(node.is_link),
    node.masts.size - node.shared,
    crowd_of(node.rankings),
  )
}

spec fn link_of(node: Node) -> [u8] {
  if node.is_link {
    three_encoded(node.rankings.size, node.page.size, node.below.size) + node.checksum
  } else {
    []
  }
}

spec fn entry_of(node: Node) -> [u8] { head_of(node) + node.added + link_of(node) }

pub spec fn entries_of(nodes: [Node]) -> [u8] { nodes.flat_map(node => entry_of(node)) }
pub spec fn pages_of(nodes: [Node]) -> [u8] { nodes.flat_map(node => node.below + node.page) }
pub spec fn rankings_in(nodes: [Node]) -> [Counted] { nodes.flat_map(node => node.rankings) }

spec fn is_node(node: Node, width: Width) -> Bool {
  0 <= node.shared <= node.masts.size <= 65_535
    and 0 <= crowd_of(node.rankings) <= varint.largest
    and node.added.size == size_of(node.masts.size - node.shared, width)
    and masts_in(node.added, width) == node.masts[node.shared..]
    and if node.is_link {
      node.page == entries_of(node.children)
        and node.below == pages_of(node.children)
        and node.rankings == rule.behind(node.masts, rankings_in(node.children))
        and 1 <= node.page.size <= varint.largest
        and node.below.size <= varint.largest
        and node.rankings.size <= varint.largest
        and node.checksum.size == 4
        and are_listed(node.children)
        and every child in node.children { is_node(child, width) }
    } else {
      node.page.is_empty()
        and node.below.is_empty()
        and node.rankings.size == 1
        and node.rankings[0].masts == node.masts
    }
}

// Each begins with the masts that it says that it shares with the one before.
spec fn are_listed(nodes: [Node]) -> Bool {
  every at, node in nodes {
    before = if at == 0 { [] } else { nodes[at - 1].masts }
    node.shared <= min(before.size, node.masts.size)
      and every depth in 0..node.shared { before[depth] == node.masts[depth] }
  }
}

pub spec fn are_nodes(nodes: [Node], width: Width) -> Bool {
  are_listed(nodes) and every node in nodes { is_node(node, width) }
}

pub proof fn nodes_join(a: [Node], b: [Node], width: Width) {
  claim if are_nodes(a, width) and are_nodes(b, width) { are_nodes(a + b, width) }
  claim entries_of(a + b) == entries_of(a) + entries_of(b)
    and pages_of(a + b) == pages_of(a) + pages_of(b)
  claim rankings_in(a + b) == rankings_in(a) + rankings_in(b)
}

// The entry that a node is read as, if it comes after `before`.
spec fn entry_for(node: Node, before: Entry) -> Entry {
  start = before.place.page_start + before.place.page_size
  place = Place {
    start,
    page_start: start + node.below.size,
    page_size: node.page.size,
    count: node.rankings.size,
    crowd: crowd_of(node.rankings),
  }

  Entry {
    masts: node.masts,
    is_link: node.is_link,
    place,
    end: before.end + entry_of(node).size,
    count_through: before.count_through + node.rankings.size,
  }
}

proof fn entry_reads_back(page: [u8], node: Node, before: Entry, width: Width) {
  require is_node(node, width), appears_at(page, entry_of(node), before.end)
  require node.shared <= before.masts.size,
    every depth in 0..node.shared { before.masts[depth] == node.masts[depth] }
  claim pages.next_entry(page, before, width) == entry_for(node, before)

  masts_at = before.end + head_of(node).size
  prove appears_at(page, head_of(node), before.end) and appears_at(page, node.added, masts_at)
  if node.is_link {
    varint.three_read_back(
      page,
      masts_at + node.added.size,
      node.rankings.size,
      node.page.size,
      node.below.size,
    )
  }
}

proof fn crowd_behind(front: [u16], rankings: [Counted]) {
  claim crowd_of(rule.behind(front, rankings)) == crowd_of(rankings)
}

// The entries after `before` are these nodes' own, and so are all the pages that they link to.
spec fn are_read(
  file: [u8],
  page: [u8],
  before: Entry,
  nodes: [Node],
  limit: Int,
  width: Width,
) -> Bool {
  entries = pages.entries_after(page, before, width)
  entries.flat_map(entry => pages.rankings_of(file, entry, limit, width)) == rankings_in(nodes)
    and every entry in entries {
      if entry.is_link {
        0 <= entry.place.page_start < limit and pages.is_whole(file, entry.place, width)
      }
    }
}

proof fn rest_of_page_reads_back(
  file: [u8],
  page: [u8],
  before: Entry,
  nodes: [Node],
  at: Int,
  limit: Int,
  width: Width,
) {
  spec (rest, start) =
    (nodes[min(max(at, 0), nodes.size)..], before.place.page_start + before.place.page_size)

  require are_nodes(nodes, width),
    0 <= at <= nodes.size,
    at == 0 or before.masts == nodes[at - 1].masts
  require appears_at(page, entries_of(rest), before.end),
    before.end + entries_of(rest).size == page.size
  require appears_at(file, pages_of(rest), start), start + pages_of(rest).size == limit
  decreases (limit, nodes.size - at)

  claim are_read(file, page, before, rest, limit, width)

  if at < nodes.size {
    (node, later) = (nodes[at], nodes[at + 1..])
    entry = entry_for(node, before)
    prove rest == [node] + later
    prove entries_of(rest) == entry_of(node) + entries_of(later)
      and pages_of(rest) == node.below + node.page + pages_of(later)
    prove is_node(node, width) and appears_at(page, entry_of(node), before.end)
    entry_reads_back(page, node, before, width)
    prove appears_at(page, entries_of(later), entry.end)
    prove appears_at(file, pages_of(later), start + node.below.size + node.page.size)
    rest_of_page_reads_back(file, page, entry, nodes, at + 1, limit, width)
    prove pages.entries_after(page, before, width)
      == [entry] + pages.entries_after(page, entry, width)
    if node.is_link {
      prove appears_at(file, node.below, start)
        and appears_at(file, node.page, entry.place.page_start)
      prove pages.part_of(file, entry.place.page_start, entry.place.page_size) == node.page
      rest_of_page_reads_back(
        file,
        node.page,
        pages.no_entry(start),
        node.children,
        0,
        entry.place.page_start,
        width,
      )
      prove pages.rankings_at(file, entry.place, width) == rankings_in(node.children)
      crowd_behind(node.masts, rankings_in(node.children))
      prove pages.is_whole(file, entry.place, width)
    }

    prove pages.rankings_of(file, entry, limit, width) == node.rankings
  }
}

// Wherever in a file these pages and then these entries are put, they make a whole tree that has
// just the rankings that were written, in order and each with its crowd.
pub proof fn a_tree_reads_back(file: [u8], nodes: [Node], place: Place, width: Width) {
  require are_nodes(nodes, width),
    appears_at(file, pages_of(nodes) + entries_of(nodes), place.start)
  require place.page_start == place.start + pages_of(nodes).size,
    place.page_size == entries_of(nodes).size
  require place.count == rankings_in(nodes).size, place.crowd == crowd_of(rankings_in(nodes))
  claim pages.is_whole(file, place, width)
    and pages.rankings_at(file, place, width) == rankings_in(nodes)

  rest_of_page_reads_back(
    file,
    entries_of(nodes),
    pages.no_entry(place.start),
    nodes,
    0,
    place.page_start,
    width,
  )
}

spec fn Sorted.masts(self, at: Int) -> [u16] {
  opaque
  if @rankings().get(at) is some(ranking) { masts_in(ranking.bytes, @width) } else { [] }
}

// All that the writer relies on of one leaf.
spec fn Sorted.is_leaf(self, at: Int) -> Bool {
  0 <= at < min(@leaves.size, @shared.size)
    and @masts(at).size == @leaves[at].size
    and @shared[at] <= min(@masts(at - 1).size, @masts(at).size)
    and (every depth in 0..@shared[at] { @masts(at - 1)[depth] == @masts(at)[depth] })
    and @leaves[at].start + size_of(@leaves[at].size, @width) <= @bytes.size
    and @masts(at) == masts_in(
      @bytes[@leaves[at].start..@leaves[at].start + size_of(@leaves[at].size, @width)],
      @width,
    )
}

spec fn Sorted.has_leaves(self) -> Bool {
  every at in 0..@leaves.size { @is_leaf(at) }
}

proof fn sorted_has_leaves(sorted: Sorted) {
  require are_sorted(sorted.rankings(), sorted.shared, sorted.width)
  claim every at in 0..sorted.leaves.size { sorted.is_leaf(at) }
}

proof fn some_masts_of_a_leaf(sorted: Sorted, at: Int, from: Int, to: Int) {
  require sorted.is_leaf(at), 0 <= from <= to <= sorted.leaves[at].size

  spec (start, width) = (sorted.leaves[at].start, sorted.width)
  spec bytes = sorted.bytes[start + size_of(from, width)..start + size_of(to, width)]
  claim masts_in(bytes, width) == sorted.masts(at)[from..to]
}

// The leaves `start..end`, each without its first `depth` masts.
spec fn Sorted.below(self, start: Int, end: Int, depth: Int) -> [Counted] {
  claim result.size == max(end - start, 0)
  claim every at in 0..end - start { result[at] == @leaf_below(start + at, depth) }

  range_list(start, end).map(at => @leaf_below(at, depth))
}

spec fn Sorted.leaf_below(self, at: Int, depth: Int) -> Counted {
  masts = @masts(at)
  Counted { masts: masts[min(max(depth, 0), masts.size)..], crowd: @leaves.get(at)?.crowd else 0 }
}

proof fn leaves_are_behind_the_fork(sorted: Sorted, start: Int, end: Int, depth: Int, fork: Int) {
  require sorted.has_leaves(),
    0 <= start < end <= min(sorted.leaves.size, sorted.shared.size),
    0 <= depth <= fork <= sorted.masts(start).size
  require every later in start + 1..end { sorted.shared[later] >= fork }

  spec front = sorted.masts(start)[depth..fork]
  claim sorted.below(start, end, depth) == rule.behind(front, sorted.below(start, end, fork))

  prove every at in start..end {
    sorted.leaf_below(at, depth).masts == front + sorted.leaf_below(at, fork).masts
  }
}

// A writer has gained these nodes since it was `before`, and they hold these rankings.
spec fn Writer.has_added(
  self,
  before: Writer,
  nodes: [Node],
  rankings: [Counted],
  width: Width,
) -> Bool {
  @nodes == before.nodes + nodes
    and are_nodes(nodes, width)
    and rankings_in(nodes) == rankings
    and @entries == before.entries + entries_of(nodes)
    and @pages == before.pages + pages_of(nodes)
}

spec fn Writer.nodes_after(self, before: Writer) -> [Node] {
  @nodes[min(before.nodes.size, @nodes.size)..]
}

spec fn Sorted.node_for(self, at: Int, depth: Int) -> Node {
  require @is_leaf(at), 0 <= depth <= @leaves[at].size

  (leaf, shared, ranking) = (@leaves[at], max(@shared[at], depth), @leaf_below(at, depth))
  added = @bytes[leaf.start + size_of(shared, @width)..leaf.start + size_of(leaf.size, @width)]
  Node { masts: ranking.masts, shared: shared - depth, added, rankings: [ranking] }
}

proof fn one_more_leaf(sorted: Sorted, nodes: [Node], at: Int, depth: Int) {
  require sorted.is_leaf(at), 0 <= depth <= sorted.leaves[at].size, are_nodes(nodes, sorted.width)
  require if nodes.last() is some(last) {
    last.masts == sorted.leaf_below(at - 1, depth).masts
  } else {
    sorted.shared[at] <= depth
  }

  spec node = sorted.node_for(at, depth)
  claim are_nodes(nodes + [node], sorted.width)
    and crowd_of(node.rankings) == sorted.leaves[at].crowd

  some_masts_of_a_leaf(sorted, at, max(sorted.shared[at], depth), sorted.leaves[at].size)
}
