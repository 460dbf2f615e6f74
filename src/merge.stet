// Merges the tallies of a site's parts into one tree and one map, and writes them as they're made.
//
// The rankings that begin with one mast are a branch of the tree. Branches have nothing in common,
// so each is sorted and written on a core of its own. So is each part's band of the map.
import cores
import ./block
import ./branch { Branch }
import ./bucket { Bucket }
import ./pack { Builder }
import ./ranking { Mast }
import ./run_map { LengthBits }
import ./sorting { Sorter }
import ./spares { Spares }
import ./spelling { Width }
import ./tally { Runs, Tally, held_in, is_by_first_mast }

// A part's bucket holds rankings `start..end` of all those that begin with `mast`.
data Place { mast: Mast, start: Size, end: Size }

data Part { places: List<Place>, runs: Runs }

// Each part's bucket for one mast.
type Group { width: Width, buckets: List<Bucket> = [], count: Size = 0 }
  claim @count == held_in(@buckets).size
    and every full in @buckets { is_by_first_mast(full, @width) }

// The tree's numbers for the rankings in one mast's buckets, each less `first`.
data Numbering { first: Size, numbers: List<u32> }

locked port Sorters = Spares<Sorter>

type Progress { builder: Builder, numberings: List<Numbering> }

pub fn write(take tallies: List<Tally>, mast_count: Mast, take builder: Builder) -> Builder {
  width = spelling.width_for(mast_count)
  var groups = List.filled(Int(mast_count) + 1, Group { width }), parts = List<Part>()
  for counted in take tallies { parts.push(deal_out(counted, edit groups)) }

  // An empty ranking is in no branch, and has the number 0.
  groups.reverse()
  uncovered = groups.pop() else panic("there's a group for no mast")
  builder.add_uncovered(uncovered.buckets.sum(empty => empty.crowd))
  numberings: List<Numbering> = [Numbering { first: 0, numbers: List.filled(uncovered.count, 0) }]

  progress = write_branches(groups, Progress { builder, numberings })
  Progress { builder: with_tree, numberings: all } = take progress
  bits = run_map.length_bits(with_tree.ranking_count)
  cores.fold(
    parts,
    :in_order,
    with_tree.end_tree(),
    part => write_band(part, all, bits),
    (edit so_far, take band) => so_far.add_band(band.0, band.1),
  )
}

// Takes the groups from last to first, and lets go of each as soon as its branch is written.
fn write_branches(take groups: List<Group>, take progress: Progress) -> Progress {
  with Sorters = Spares<Sorter>() {
    (finished, _) = cores.fold_stream(
      groups,
      (edit left) => left.pop(),
      :in_order,
      progress,
      (take group) => write_branch(group),
      (edit so_far, take written) => {
        first = so_far.builder.ranking_count
        so_far.builder.add_branch(written.0)
        so_far.numberings.push(Numbering { first, numbers: take written.1 })
      },
    )

    finished
  }
}

// Moves each of a tally's buckets to its mast's group.
fn deal_out(take counted: Tally, edit groups: [Group]) -> Part {
  var places = List<Place>()
  width = spelling.width_for(counted.mast_count)
  (buckets, runs) = counted.into_parts()
  for found in take buckets {
    edit group = groups[found.mast]
    places.push(Place { mast: found.mast, start: group.count, end: group.count + found.count })
    group.add(found, width)
  }

  Part { places, runs }
}

fn Group.add(edit self, take full: Bucket, width: Width) {
  require width == @width
  proved require is_by_first_mast(full, width)
  claim held_in(@buckets) == held_in(old @buckets) + full.held and @width == old @width

  @count += full.count
  @buckets.push(full)
}

// Also returns each ranking's number in the branch.
fn write_branch(take group: Group) -> (Branch, List<u32>) {
  var sorter = Sorters.borrow() else Sorter(group.width)
  if sorter.sorted.width != group.width { panic("a site has one width") }

  numbers = sorter.sort(group.buckets)
  written = branch.write(sorter.sorted)
  Sorters.give_back(sorter)
  (written, numbers)
}

// Returns the part's number of patches, and its runs.
simd fn write_band(part: Part, numberings: [Numbering], bits: LengthBits) -> (Size, List<u8>) {
  var tree_numbers = List<u32>()
  tree_numbers.reserve(part.places.sum(place => place.end - place.start))
  for place in part.places {
    first = u32(numberings[place.mast].first)
    for number in numberings[place.mast].numbers[place.start..place.end] {
      tree_numbers.push(first + number)
    }
  }

  most_words = part.runs.numbers.size + ((block.lanes * part.runs.ends.size) >> bits)
  var band = List.filled(run_map.word_size * most_words, u8(0)), at: Size = 0, patch_count: Size = 0

  // The next run may have the same number, so each is held back until another begins.
  var number = tree_numbers[part.runs.numbers[0]], length: Size = 0
  part.runs.each((next, next_length) => {
    if tree_numbers[next] != number {
      run_map.store_run(edit band, edit at, number, length, bits)
      (number, length) = (tree_numbers[next], 0)
    }

    length += next_length
    patch_count += next_length
  })

  run_map.store_run(edit band, edit at, number, length, bits)
  band.truncate(at)
  (patch_count, band)
}
