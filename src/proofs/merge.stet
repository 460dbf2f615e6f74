// Why a part's runs still lead to their own rankings once those are in the tree.
part of merge

// The rankings that a part's places stand for, by the numbers that its runs have.
spec fn held_at(places: [Place], groups: [Group]) -> [Spelled] {
  places.flat_map(place => {
    if is_inside(place, groups) {
      held_in(groups[place.mast].buckets)[place.start..place.end]
    } else {
      []
    }
  })
}

spec fn is_inside(place: Place, groups: [Group]) -> Bool {
  place.mast < groups.size and place.start <= place.end <= held_in(groups[place.mast].buckets).size
}

// Groups only gain rankings at their ends, so earlier places stay right.
spec fn have_grown(groups: [Group], before: [Group]) -> Bool {
  groups.size == before.size and every mast, group in groups {
    held_in(before[mast].buckets).is_prefix_of(held_in(group.buckets))
      and group.width == before[mast].width
  }
}

spec fn crowd_in_groups(groups: [Group], question: Question) -> Int {
  groups.sum(group => crowd_in(held_in(group.buckets), group.width, question))
}

proof fn places_stay_right(places: [Place], groups: [Group], before: [Group]) {
  require have_grown(groups, before), every place in places { is_inside(place, before) }
  decreases places.size
  claim held_at(places, groups) == held_at(places, before)
    and every place in places { is_inside(place, groups) }

  if places.last() is some(last) { places_stay_right(places[..places.size - 1], groups, before) }
}

spec fn numbers_at(place: Place, numberings: [Numbering]) -> [Int] {
  numbering = numberings.get(place.mast) else return []
  if not place.start <= place.end <= numbering.numbers.size { return [] }
  numbering.numbers[place.start..place.end].map(number => numbering.first + number)
}

spec fn tree_numbers_of(places: [Place], numberings: [Numbering]) -> [Int] {
  places.flat_map(place => numbers_at(place, numberings))
}

spec fn renumbered(numbers: [u16], new_numbers: [Int]) -> [Int] {
  numbers.map(number => new_numbers.get(number) else -1)
}

// The band's runs before `end`, and then the one that's held back, have these numbers.
spec fn has_runs(
  band: [u8],
  end: Int,
  bits: LengthBits,
  number: Int,
  length: Int,
  numbers: [Int],
) -> Bool {
  run_map.numbers_in(band, end, bits) + repeated(number, length) == numbers
}

proof fn one_more_run(numbers: [u16], run: Int, lengths: [Int], length: Int, new_numbers: [Int]) {
  require 0 <= run < numbers.size, numbers[run] < new_numbers.size

  spec (before, after) =
    (expanded(numbers[..run], lengths), expanded(numbers[..run + 1], lengths + [length]))
  claim after.size == before.size + max(length, 0)
  claim renumbered(after, new_numbers)
    == renumbered(before, new_numbers) + repeated(new_numbers[numbers[run]], length)
}
