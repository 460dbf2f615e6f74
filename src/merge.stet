// Merges the tallies of a site's parts into one tree.
//
// The rankings that begin with one mast are a branch of the tree. Branches have nothing in common,
// so each is sorted and written on a core of its own.
import parallel
import ./old_tree { Node, Tree }
import ./ranking { Mast }
import ./tally { Tally }

// `numbers[p][n]` is the tree's number for what part p's tally calls n.
pub data Merged { tree: Tree, numbers: List<List<u32>> }

// One ranking of one part's tally.
data Source { part: u32, number: u32 }

// What a branch is made from: each ranking that begins with its mast, perhaps from several parts.
data Group { sources: List<Source> = [], crowd: Int = 0, crowd_before: Int = 0 }

// `numbers` has one for each of the group's sources, counted from the branch's first ranking.
data Branch { nodes: List<u8>, ranking_count: Int, numbers: List<u32> }

// A source as it's sorted. `prefix` settles most comparisons without a look at `masts`.
type Entry { prefix: u64, masts: [Mast], crowd: Int, position: Size }

pub fn merge(tallies: [Tally], mast_count: Mast) -> Merged {
  groups = group_by_first_mast(tallies, mast_count)
  branches = parallel.map(groups[1..], group => write_branch(sorted_entries(tallies, group), group))

  // An empty ranking is in no branch, and so keeps its 0.
  var numbers = tallies.map(part => List.filled(part.crowds.size, u32(0)))
  var nodes = List<u8>(), first_number = 1
  for index, branch in branches {
    for position, source in groups[index + 1].sources {
      numbers[source.part][source.number] = u32(first_number + branch.numbers[position])
    }

    nodes.extend(branch.nodes)
    first_number += branch.ranking_count
  }

  Merged { tree: Tree { mast_count, crowd: groups.sum(group => group.crowd), nodes }, numbers }
}

// Returns a group for each mast number. Group 0 has the empty rankings.
fn group_by_first_mast(tallies: [Tally], mast_count: Mast) -> List<Group> {
  var groups = List.filled(Int(mast_count) + 1, Group {})
  for part, counted in tallies {
    for number, crowd in counted.crowds {
      edit group = groups[counted.ranking(number).first() else 0]
      group.sources.push(Source { part: u32(part), number: u32(number) })
      group.crowd += crowd
    }
  }

  for mast in 1..groups.size {
    groups[mast].crowd_before = groups[mast - 1].crowd_before + groups[mast - 1].crowd
  }

  groups
}

// Returns a group's rankings in dictionary order.
fn sorted_entries(tallies: [Tally], group: Group) -> List<Entry> {
  var entries = List<Entry>()
  for position, source in group.sources {
    masts = tallies[source.part].ranking(source.number)
    crowd = tallies[source.part].crowds[source.number]
    entries.push(Entry { prefix: prefix_of(masts[1..]), masts, crowd, position })
  }

  entries.sort_with((a, b) => if a.prefix == b.prefix {
    a.masts < b.masts
  } else {
    a.prefix < b.prefix
  })

  entries
}

// Returns the first four masts as one number. No mast is 0, so a shorter ranking sorts first.
fn prefix_of(masts: [Mast]) -> u64 {
  var prefix = u64(0)
  for index, mast in masts.first_items(4) { prefix |= u64(mast) << (48 - 16 * index) }
  prefix
}

// A node whose children are being written. It ends `depth` masts from the root, and the other two
// fields are the branch's totals from before its first child was written.
data OpenNode { depth: Size, bytes_written: Size, rankings_written: Int }

// A node comes before its children but holds their size, so a branch is written back to front, and
// then turned around.
fn write_branch(entries: [Entry], group: Group) -> Branch {
  var backward = List<u8>(), numbers = List.filled(entries.size, u32(0)), rankings_written = 0
  var crowd_before = group.crowd_before + group.crowd
  var path = List<OpenNode>()
  for index, entry in reverse entries {
    crowd_before -= entry.crowd
    numbers[entry.position] = u32(rankings_written)
    shared = if index == 0 { 0 } else { shared_size(entries[index - 1].masts, entry.masts) }
    if shared == entry.masts.size { continue }  // The entry before has the same ranking.

    if depth_of(path) < entry.masts.size {
      path.push(OpenNode {
        depth: entry.masts.size,
        bytes_written: backward.size,
        rankings_written,
      })
    }

    rankings_written += 1

    // No ranking that's still to be written goes through the nodes that are deeper than `shared`.
    while depth_of(path) > shared {
      open = path.pop() else panic("a path with a depth has a node")
      if depth_of(path) < shared { path.push(OpenNode { ..open, depth: shared }) }

      ends_ranking = open.depth == entry.masts.size
      start = backward.size
      old_tree.put_node(edit backward, entry.masts[depth_of(path)..open.depth], Node {
        crowd_before,
        ends_ranking,
        rankings_below: rankings_written - open.rankings_written - Int(ends_ranking),
        bytes_below: start - open.bytes_written,
      })

      backward[start..].reverse()
    }
  }

  backward.reverse()
  for edit number in numbers { number = u32(rankings_written - 1 - number) }
  Branch { nodes: backward, ranking_count: rankings_written, numbers }
}

fn depth_of(path: [OpenNode]) -> Size { path.last()?.depth else 0 }

// Returns how many masts two rankings begin with in common.
fn shared_size(a: [Mast], b: [Mast]) -> Size {
  var size = 0
  while size < a.size and size < b.size and a[size] == b[size] { size += 1 }
  size
}
