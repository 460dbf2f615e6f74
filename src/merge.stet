// Merges the tallies of a site's parts into one tree.
//
// The rankings that begin with one mast are a branch of the tree. Branches have nothing in common,
// so each is sorted and written on a core of its own.
import parallel
import ./branch { Branch, Leaf, Sorted }
import ./ranking { Mast }
import ./run_map
import ./spelling { Width }
import ./tally { Tally }

// `numbers[p][n]` is the tree's number for what part p's tally calls n.
pub data Merged {
  branches: List<Branch>,
  ranking_count: Size,
  uncovered: Size,
  crowd: Size,
  numbers: List<List<u32>>,
}

// One ranking of one part's tally.
data Source { part: u32, number: u32 }

// What a branch is made from: each ranking that begins with its mast, perhaps from several parts.
data Group { sources: List<Source> = [], crowd: Int = 0 }

// `numbers` has one for each of the group's sources, counted from the branch's first ranking.
data Written { branch: Branch, ranking_count: Int, numbers: List<u32> }

// A source as it's sorted. `prefix` settles most comparisons without a look at `masts`.
type Entry { prefix: u64, masts: [Mast], crowd: Int, position: Size }

pub fn merge(tallies: [Tally], mast_count: Mast) -> Merged {
  groups = group_by_first_mast(tallies, mast_count)
  width = spelling.width_for(mast_count)
  written = parallel.map(groups[1..], group => write_branch(sorted_entries(tallies, group), width))

  // An empty ranking is in no branch, and so keeps its 0.
  var numbers = tallies.map(part => List.filled(part.crowds.size, u32(0)))
  var branches = List<Branch>(), ranking_count = 1
  for index, each_one in take written {
    for position, source in groups[index + 1].sources {
      numbers[source.part][source.number] = u32(ranking_count + each_one.numbers[position])
    }

    ranking_count += each_one.ranking_count
    branches.push(take each_one.branch)
  }

  crowd = groups.sum(group => group.crowd)
  Merged { branches, ranking_count, uncovered: groups[0].crowd, crowd, numbers }
}

// Returns each part's number of patches, and its band of the map.
pub fn Merged.bands(self, tallies: [Tally]) -> List<(Size, List<u8>)> {
  bits = run_map.length_bits(@ranking_count)
  parallel.filled_by(tallies.size, part => {
    var band = List<u8>(), patch_count: Size = 0
    for run in tallies[part].runs {
      run_map.put_run(edit band, @numbers[part][run.number], run.length, bits)
      patch_count += run.length
    }

    (patch_count, band)
  })
}

// Returns a group for each mast number. Group 0 has the empty rankings.
fn group_by_first_mast(tallies: [Tally], mast_count: Mast) -> List<Group> {
  var groups = List.filled(Int(mast_count) + 1, Group {})
  for part, counted in tallies {
    for number, crowd in counted.crowds {
      edit group = groups[counted.ranking(number).first() else 0]
      group.sources.push(Source { part: u32(part), number: u32(number) })
      group.crowd += crowd
    }
  }

  groups
}

// Returns a group's rankings in dictionary order.
fn sorted_entries(tallies: [Tally], group: Group) -> List<Entry> {
  var entries = List<Entry>()
  for position, source in group.sources {
    masts = tallies[source.part].ranking(source.number)
    crowd = tallies[source.part].crowds[source.number]
    entries.push(Entry { prefix: prefix_of(masts[1..]), masts, crowd, position })
  }

  entries.sort_with((a, b) => if a.prefix == b.prefix {
    a.masts < b.masts
  } else {
    a.prefix < b.prefix
  })

  entries
}

// Returns the first four masts as one number. No mast is 0, so a shorter ranking sorts first.
fn prefix_of(masts: [Mast]) -> u64 {
  var prefix = u64(0)
  for index, mast in masts.first_items(4) { prefix |= u64(mast) << (48 - 16 * index) }
  prefix
}

fn write_branch(entries: [Entry], width: Width) -> Written {
  var sorted = Sorted { bytes: [], width, leaves: [], shared: [] }
  var numbers = List.filled(entries.size, u32(0))
  for index, entry in entries {
    shared = if index == 0 { 0 } else { entry.masts.common_prefix(entries[index - 1].masts).size }
    if shared < entry.masts.size {
      sorted.leaves.push(Leaf { start: sorted.bytes.size, size: u16(entry.masts.size), crowd: 0 })
      sorted.shared.push(u16(shared))
      for mast in entry.masts { spelling.put(edit sorted.bytes, mast, width) }
    }

    numbers[entry.position] = u32(sorted.leaves.size - 1)
    sorted.leaves[sorted.leaves.size - 1].crowd += entry.crowd
  }

  Written { branch: branch.write(sorted), ranking_count: sorted.leaves.size, numbers }
}
