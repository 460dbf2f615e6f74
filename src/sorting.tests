import random
import ./spelled

// Checks the sort against a plain one. Each ranking's crowd is its position.
fn check_sorts(rankings: [List<u16>], width: Width) {
  var inputs = List<(List<u8>, Int)>(), crowds = Map<List<u16>, Int>()
  for position, masts in rankings {
    var bytes = List<u8>()
    for mast in masts { spelled.put_mast(edit bytes, mast, width) }
    inputs.push((bytes, position))
    crowds.get_or_insert(masts, 0) += position
  }

  // The sorter has been used before, and is full of what it sorted then.
  var sorter = Sorter(width)
  _ = sorter.sort([
    spelled.bucket_of(List.filled_by(99, n => ([1, 1, 9, u8(1 + n % 7)].list(), n))),
  ])
  leaf_numbers = sorter.sort(inputs.chunks(50).map(chunk => spelled.bucket_of(chunk)))
  found = sorter.sorted
  expected = crowds.keys().sorted()
  expect found.leaves.map(leaf => List.filled_by(leaf.size, index => {
    spelling.mast_at(found.bytes, leaf.start + index * width, width)
  })) == expected

  expect found.leaves.map(leaf => Int(leaf.crowd)) == expected.map(masts => crowds[masts])
  expect leaf_numbers.map(number => expected[number]) == rankings
  expect found.shared[..expected.size] == List.filled_by(expected.size, index => {
    if index == 0 { u16(0) } else { u16(expected[index].common_prefix(expected[index - 1]).size) }
  })
}

test "a ranking comes before those that go on from it, and a high byte counts first" {
  check_sorts([], 1)
  check_sorts([[1, 2, 3], [1, 255], [1], [1, 2], [1]], 1)
  check_sorts([[1, 256], [1, 255], [1], [1, 512, 1], [1, 512], [1, 256]], 2)
}

test "the longest rankings are told apart by their last masts" {
  longest = List.filled_by(65_535, index => u16(index + 1))
  var swapped = copy longest
  swapped.swap(65_533, 65_534)
  check_sorts([swapped, longest, copy longest[..65_534], longest, swapped], 2)
}

test "rankings that are much alike sort as plain lists do" (seed: u64, is_wide: Bool) {
  var rng = random.new(seed), rankings: List<List<u16>> = [[1]]
  choices: List<u16> = if is_wide { [1, 255, 256, 257, 65_535] } else { [1, 2, 3, 128, 255] }
  growth = 1 + rng.below(40)
  for _ in 0..rng.below(300) {
    var masts = copy rankings[rng.below(rankings.size)]
    masts.truncate(1 + rng.below(2 * masts.size))
    for _ in 0..rng.below(2) * rng.below(growth) { masts.push(choices[rng.below(choices.size)]) }
    rankings.push(masts)
  }

  check_sorts(rankings, if is_wide { 2 } else { 1 })
}
