// Merges the tallies of a site's parts into one tree.
//
// The rankings that begin with one mast are a branch of the tree. Branches have nothing in common,
// so each is sorted and written on a core of its own.
import parallel
import ./branch { Branch }
import ./bucket { Bucket }
import ./ranking { Mast }
import ./run_map
import ./sorting
import ./spelling { Width }
import ./tally { Runs, Tally }

// A part's bucket holds rankings `start..end` of all those that begin with `mast`.
data Place { mast: Mast, start: Size, end: Size }

pub data Part { places: List<Place>, runs: Runs }

// The tree's numbers for the rankings in one mast's buckets, each less `first`.
pub data Numbering { first: Size, numbers: List<u32> }

pub data Merged {
  branches: List<Branch>,
  ranking_count: Size,
  uncovered: Size,
  crowd: Size,
  parts: List<Part>,
  numberings: List<Numbering>,
}

// Each part's bucket for one mast.
data Group { buckets: List<Bucket> = [], count: Size = 0, crowd: Size = 0 }

data Written { branch: Branch, ranking_count: Size, numbers: List<u32> }

pub fn merge(take tallies: List<Tally>, mast_count: Mast) -> Merged {
  var groups = List.filled(Int(mast_count) + 1, Group {}), parts = List<Part>()
  for counted in take tallies {
    var places = List<Place>()
    for found in take counted.buckets {
      edit group = groups[found.mast]
      places.push(Place { mast: found.mast, start: group.count, end: group.count + found.count })
      group.count += found.count
      group.crowd += found.crowd
      group.buckets.push(found)
    }

    parts.push(Part { places, runs: take counted.runs })
  }

  width = spelling.width_for(mast_count)
  written = parallel.map(groups[1..], group => write_branch(group.buckets, width))

  // An empty ranking is in no branch, and has the number 0.
  var numberings: List<Numbering> = [
    Numbering { first: 0, numbers: List.filled(groups[0].count, 0) },
  ]
  var branches = List<Branch>(), ranking_count = 1
  for each_one in take written {
    numberings.push(Numbering { first: ranking_count, numbers: take each_one.numbers })
    ranking_count += each_one.ranking_count
    branches.push(take each_one.branch)
  }

  crowd = groups.sum(group => group.crowd)
  Merged { branches, ranking_count, uncovered: groups[0].crowd, crowd, parts, numberings }
}

fn write_branch(buckets: [Bucket], width: Width) -> Written {
  (sorted, numbers) = sorting.sort(buckets, width)
  Written { branch: branch.write(sorted), ranking_count: sorted.leaves.size, numbers }
}

// Returns each part's number of patches, and its band of the map.
pub fn Merged.bands(self) -> List<(Size, List<u8>)> { parallel.map(@parts, part => @band(part)) }

fn Merged.band(self, part: Part) -> (Size, List<u8>) {
  var tree_numbers = List<u32>()
  for place in part.places {
    numbering = @numberings[place.mast]
    for number in numbering.numbers[place.start..place.end] {
      tree_numbers.push(u32(numbering.first + number))
    }
  }

  bits = run_map.length_bits(@ranking_count)
  var band = List<u8>(), patch_count: Size = 0
  var number = tree_numbers[part.runs.numbers[0]], length: Size = 0
  band.reserve(4 * part.runs.numbers.size)
  part.runs.each((next, next_length) => {
    if tree_numbers[next] != number {
      run_map.put_run(edit band, number, length, bits)
      (number, length) = (tree_numbers[next], 0)
    }

    length += next_length
    patch_count += next_length
  })

  run_map.put_run(edit band, number, length, bits)
  (patch_count, band)
}
