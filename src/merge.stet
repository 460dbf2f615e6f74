// Merges the tallies of a site's parts into one tree.
//
// The rankings that begin with one mast are a branch of the tree. Branches have nothing in common,
// so each is sorted and written on a core of its own.
import parallel
import ./branch { Branch }
import ./ranking { Mast }
import ./run_map
import ./sorting { Batch }
import ./spelling { Width }
import ./tally { Tally }

// `numbers[p][n]` is the tree's number for what part p's tally calls n.
pub data Merged {
  branches: List<Branch>,
  ranking_count: Size,
  uncovered: Size,
  crowd: Size,
  numbers: List<List<u32>>,
}

// One ranking of one part's tally.
data Source { part: u32, number: u32 }

// What a branch is made from: each ranking that begins with its mast, perhaps from several parts.
data Group { sources: List<Source> = [], crowd: Int = 0 }

// `numbers` has one for each of the group's sources, counted from the branch's first ranking.
data Written { branch: Branch, ranking_count: Int, numbers: List<u32> }

pub fn merge(tallies: [Tally], mast_count: Mast) -> Merged {
  groups = group_by_first_mast(tallies, mast_count)
  width = spelling.width_for(mast_count)
  written = parallel.map(groups[1..], group => write_branch(tallies, group, width))

  // An empty ranking is in no branch, and so keeps its 0.
  var numbers = tallies.map(part => List.filled(part.crowds.size, u32(0)))
  var branches = List<Branch>(), ranking_count = 1
  for index, each_one in take written {
    for position, source in groups[index + 1].sources {
      numbers[source.part][source.number] = u32(ranking_count + each_one.numbers[position])
    }

    ranking_count += each_one.ranking_count
    branches.push(take each_one.branch)
  }

  crowd = groups.sum(group => group.crowd)
  Merged { branches, ranking_count, uncovered: groups[0].crowd, crowd, numbers }
}

// Returns each part's number of patches, and its band of the map.
pub fn Merged.bands(self, tallies: [Tally]) -> List<(Size, List<u8>)> {
  bits = run_map.length_bits(@ranking_count)
  parallel.filled_by(tallies.size, part => {
    var band = List<u8>(), patch_count: Size = 0
    for run in tallies[part].runs {
      run_map.put_run(edit band, @numbers[part][run.number], run.length, bits)
      patch_count += run.length
    }

    (patch_count, band)
  })
}

// Returns a group for each mast number. Group 0 has the empty rankings.
fn group_by_first_mast(tallies: [Tally], mast_count: Mast) -> List<Group> {
  var groups = List.filled(Int(mast_count) + 1, Group {})
  for part, counted in tallies {
    for number, crowd in counted.crowds {
      edit group = groups[counted.ranking(number).first() else 0]
      group.sources.push(Source { part: u32(part), number: u32(number) })
      group.crowd += crowd
    }
  }

  groups
}

fn write_branch(tallies: [Tally], group: Group, width: Width) -> Written {
  var batch = Batch(width), spelled = List<u8>()
  for source in group.sources {
    spelled.clear()
    for mast in tallies[source.part].ranking(source.number) {
      spelling.put(edit spelled, mast, width)
    }

    batch.add(spelled, u32(tallies[source.part].crowds[source.number]))
  }

  (sorted, numbers) = batch.sort()
  Written { branch: branch.write(sorted), ranking_count: sorted.leaves.size, numbers }
}
