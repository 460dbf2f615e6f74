// Merges the tallies of a site's parts into one tree and one map, and writes them as they're made.
//
// The rankings that begin with one mast are a branch of the tree. Branches have nothing in common,
// so each is sorted and written on a core of its own. So is each part's band of the map.
part proofs/merge

import cores
import masks
import ./block
import ./branch { Branch }
import ./bucket { Bucket }
import ./mast { Mast }
import ./pack { Builder }
import ./repeats { expanded, repeated }
import ./rule { Question }
import ./run_map { LengthBits }
import ./sorting { Sorter }
import ./spares { Spares }
import ./spelling { Spelled, Width, crowd_in }
import ./stopping { Stopped }
import ./tally { Runs, Tally, held_in, is_by_first_mast, lengths_of, run_lengths }

// A group that weighs no more than this takes a core about a tenth of a second at most.
const quick_weight = 32 << 20

// Besides its masts, each ranking has a header, a key, a leaf and a number while it's sorted. This
// is a round figure for their bytes, since a weight only decides which thread does the sorting.
const weight_per_ranking = 32

// A part's bucket holds rankings `start..end` of all those that begin with `mast`.
data Place { mast: Mast, start: Size, end: Size }

type Part { places: List<Place>, runs: Runs }
  claim @runs.numbers.size == lengths_of(@runs.ends).size

// Each part's bucket for one mast.
type Group { mast: Mast, width: Width, buckets: List<Bucket> = [], count: Size = 0 }
  claim @count == held_in(@buckets).size
    and every full in @buckets { full.mast == @mast and is_by_first_mast(full, @width) }

// The tree's numbers for the rankings in one mast's buckets, each less `first`.
data Numbering { first: Size, numbers: List<u32> }

locked port Sorters = Spares<Sorter>

type Progress { builder: Builder, numberings: List<Numbering> }

pub fn write(take tallies: List<Tally>, mast_count: Mast, take builder: Builder) -> Builder {
  // The crowd that the pack records is just the tallies' people. No proof follows the two folds, so
  // this rests on the test at the end.
  claim if succeeds { result.crowd == builder.crowd + tally.people_in(tallies) }

  whole_crowd = builder.crowd + tally.total_crowd(tallies)
  width = spelling.width_for(mast_count)
  var groups = List.filled_by(Int(mast_count) + 1, mast => Group { mast: Mast(mast), width })
  var parts = List<Part>()
  for counted in take tallies { parts.push(deal_out(counted, edit groups)) }

  // An empty ranking is in no branch, and has the number 0.
  groups.reverse()
  uncovered = groups.pop() else panic("there's a group for no mast")
  builder.add_uncovered(uncovered.buckets.sum(empty => empty.crowd))
  numberings: List<Numbering> = [Numbering { first: 0, numbers: List.filled(uncovered.count, 0) }]

  progress = write_branches(groups, Progress { builder, numberings })
  Progress { builder: with_tree, numberings: all } = take progress
  bits = run_map.length_bits(with_tree.ranking_count)
  finished = cores.fold(
    parts,
    :in_order,
    with_tree.end_tree(),
    part => write_band(part, all, bits),
    (edit so_far, take band) => so_far.add_band(band.0, band.1),
  )

  if finished.crowd != whole_crowd { panic("the tree has everybody once") }
  finished
}

// Takes the groups from last to first, and lets go of each as soon as its branch is written.
fn write_branches(take groups: List<Group>, take progress: Progress) -> Progress {
  with Sorters = Spares<Sorter>() {
    (finished, _) = cores.fold_stream(
      groups,
      (edit left) => left.pop(),
      :in_order,
      progress,
      (take group) => write_or_stop(group),
      (edit so_far, take written) => {
        first = so_far.builder.ranking_count
        so_far.builder.add_branch(written.0)
        so_far.numberings.push(Numbering { first, numbers: take written.1 })
      },
    )

    finished
  }
}

// One mast may come first everywhere, so a branch can take any time. A slow one is left to a helper
// thread, which a signal cuts short. A quick one just runs to its end, and so can use a spare
// sorter.
fn write_or_stop(group: Group) -> (Branch, List<u32>) {
  stopping.heed_signals()
  if group.weight() > quick_weight {
    frozen = cores.compute(() => {
      var fresh = Sorter(group.width)
      Frozen.of(write_branch(group, edit fresh))  // Any other result would be copied.
    })

    return (frozen else fail Stopped {}).into_owned()
  }

  var sorter = Sorters.borrow() else Sorter(group.width)
  written = write_branch(group, edit sorter)
  Sorters.give_back(sorter)
  written
}

// Moves each of a tally's buckets to its mast's group.
fn deal_out(take counted: Tally, edit groups: [Group]) -> Part {
  spec held = held_in((old counted).buckets)

  // The part can find each of its rankings again, and the groups gain just its people.
  claim result.runs == counted.runs
    and held_at(result.places, groups) == held
    and have_grown(groups, old groups)
  claim every question: Question {
    crowd_in_groups(groups, question)
      == crowd_in_groups(old groups, question)
        + crowd_in(held, spelling.width_for(counted.mast_count), question)
  }

  var places = List<Place>()
  width = spelling.width_for(counted.mast_count)
  (buckets, runs) = counted.into_parts()
  spec all = buckets
  for at, found in take buckets {
    invariant held_at(places, groups) == held_in(all[..at]) and have_grown(groups, old groups)
    invariant every place in places { is_inside(place, groups) }
    invariant every question: Question {
      crowd_in_groups(groups, question)
        == crowd_in_groups(old groups, question) + crowd_in(held_in(all[..at]), width, question)
    }

    spec (before, added) = (groups, found.held)
    prove held_in(all[..at + 1]) == held_in(all[..at]) + added
    edit group = groups[found.mast]
    place = Place { mast: found.mast, start: group.count, end: group.count + found.count }
    group.add(found, width)
    proof places_stay_right(places, groups, before)
    prove is_inside(place, groups) and held_at([place], groups) == added
    prove every question: Question {
      crowd_in_groups(groups, question)
        == crowd_in_groups(before, question) + crowd_in(added, width, question)
    }

    places.push(place)
  }

  prove all[..all.size] == all
  Part { places, runs }
}

// Roughly how many bytes it takes to sort the group, which is a guide to how long that takes.
fn Group.weight(self) -> Int {
  @buckets.sum(full => full.spelled_size + weight_per_ranking * full.count)
}

fn Group.add(edit self, take full: Bucket, width: Width) {
  require width == @width, full.mast == @mast
  proved require is_by_first_mast(full, width)
  claim held_in(@buckets) == held_in(old @buckets) + full.held and @width == old @width

  @count += full.count
  @buckets.push(full)
}

// Also returns each ranking's number in the branch.
fn write_branch(group: Group, edit sorter: Sorter) -> (Branch, List<u32>) {
  require group.mast >= 1
  spec held = held_in(group.buckets)
  spec rankings = branch.rankings_in(result.0.nodes)

  // Each ranking's number leads to its own masts, and the branch has the group's loads.
  claim result.1.size == held.size and every position, number in result.1 {
    number < rankings.size
      and rankings[number].masts == spelling.masts_in(held[position].bytes, group.width)
  }

  claim every question: Question {
    rule.crowd_in(rankings, question) == crowd_in(held, group.width, question)
  }

  if sorter.sorted.width != group.width { panic("a site has one width") }

  numbers = sorter.sort(group.buckets)
  written = branch.write(sorter.sorted)
  proof spelling.counted_has_the_same_loads(sorter.sorted.rankings(), group.width)
  (written, numbers)
}

// Returns the part's number of patches, and its runs.
simd fn write_band(part: Part, numberings: [Numbering], bits: LengthBits) -> (Size, List<u8>) {
  // Each patch has the tree's number for its ranking.
  claim run_map.numbers_in(result.1, result.1.size, bits)
    == renumbered(part.runs.patch_numbers(), tree_numbers_of(part.places, numberings))
  claim result.0 == part.runs.patch_numbers().size

  tree_numbers = tree_numbers_for(part.places, numberings)
  spec new_numbers = tree_numbers_of(part.places, numberings)
  most_words = part.runs.numbers.size + ((block.lanes * part.runs.ends.size) >> bits)
  var band = List.filled(run_map.word_size * most_words, u8(0)), at: Size = 0, patch_count: Size = 0

  // The next run may have the same number, so each is held back until another begins.
  var number = tree_numbers[part.runs.numbers[0]], length: Size = 0, run: Size = 0
  spec var lengths: List<Int> = []
  for index, block_ends in part.runs.ends {
    invariant lengths == lengths_of(part.runs.ends[..index])
      and lengths.size == run
      and run <= part.runs.numbers.size
    invariant patch_count == expanded(part.runs.numbers[..run], lengths).size

    var ends = block_ends, start = 0
    while ends != 0 {
      invariant lengths + run_lengths(ends, start) == lengths_of(part.runs.ends[..index + 1])
      invariant has_runs(
        band,
        at,
        bits,
        number,
        length,
        renumbered(expanded(part.runs.numbers[..run], lengths), new_numbers),
      )

      end = masks.first_set_bit(ends) + 1
      (next, next_length) = (tree_numbers[part.runs.numbers[run]], Size(end - start))
      proof one_more_run(part.runs.numbers, run, lengths, next_length, new_numbers)
      if next != number {
        run_map.store_run(edit band, edit at, number, length, bits)
        (number, length) = (next, 0)
      }

      length += next_length
      patch_count += next_length
      (ends, start, run) = (masks.clear_first_set_bit(ends), end, run + 1)
      spec lengths = lengths + [next_length]
    }
  }

  run_map.store_run(edit band, edit at, number, length, bits)
  spec whole = band
  band.truncate(at)
  proof run_map.earlier_runs_stay(band, whole, at, bits)
  (patch_count, band)
}

// Returns the tree's number for each of a part's rankings.
inline fn tree_numbers_for(places: [Place], numberings: [Numbering]) -> List<u32> {
  claim result.map(number => Int(number)) == tree_numbers_of(places, numberings)

  var tree_numbers = List<u32>()
  tree_numbers.reserve(places.sum(place => place.end - place.start))
  for at, place in places {
    first = u32(numberings[place.mast].first)
    for index, number in numberings[place.mast].numbers[place.start..place.end] {
      invariant tree_numbers.map(done => Int(done))
        == tree_numbers_of(places[..at], numberings) + numbers_at(place, numberings)[..index]

      tree_numbers.push(first + number)
    }
  }

  tree_numbers
}
