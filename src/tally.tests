import random
import ./model { Site }
import ./spelled

fn row_of(signals: List<List<u16>>, crowd: List<u16>) -> Site {
  Site { width: crowd.size, height: 1, threshold: 0, crowd, signals }
}

fn tally_of(site: Site) -> Tally { spelled.tally_part(site, 0, site.crowd.size) }

fn list_of(values: [u16]) -> List<u16> { copy values }

test "identical rankings are merged, even when they're far apart" {
  // The first and last patches are in different blocks, and the 61 before the last have no signal.
  gap = List.filled(61, u16(0))
  signals: List<List<u16>> = [list_of([9, 8, 1]) + gap + [7], list_of([2, 3, 5]) + gap + [6]]
  counted = tally_of(row_of(signals, list_of([1, 10, 100, 1000]) + gap[1..].list() + [10_000]))
  expect spelled.tally_rankings(counted, 1) == [([], 1000), ([1, 2], 10_011), ([2, 1], 100)]
  expect counted.runs == Runs { numbers: [1, 2, 0, 1], ends: [0b110 | (1 << 63), 1] }
}

test "the largest part can have the largest crowd on every patch" {
  counted = tally_of(row_of([List.filled(max_patches, 1)], List.filled(max_patches, 65_535)))
  expect spelled.tally_rankings(counted, 1) == [([1], max_patches * 65_535)]
}

// Among this many rankings, thousands share a slot.
test "rankings with the same hash are kept apart, even if every patch has its own" {
  set_time_limit(120s)
  var rng = random.new(1), counter = Counter(255), expected = List<List<Int>>()
  for start in 0..max_patches by lanes {
    var ranked = Block { sizes: [3; lanes], run_ends: u64.max_value() }
    ranked.make_room(3)
    for lane in 0..lanes {
      masts: List<Int> = [1 + rng.below(255), 1 + (start + lane) % 255, 1 + (start + lane) / 258]
      ranked.words[0][lane] = u64(masts[0] + (masts[1] << 8) + (masts[2] << 16))
      expected.push(masts)
    }

    counter.add(ranked, [1; lanes])
  }

  expect spelled.patch_rankings(counter.take_tally(), 1) == expected
}

test "a tally has each of the model's rankings, with its crowd" (seed: u64) {
  site = model.random_site(seed)
  expected_rankings = List.filled_by(site.crowd.size, patch => site.ranking(patch))
  var expected_crowds = Map<List<Int>, Int>(), crowds = Map<List<Int>, Int>()
  for patch, masts in expected_rankings {
    expected_crowds.get_or_insert(masts, 0) += site.crowd[patch]
  }

  counted = tally_of(site)
  for (masts, crowd) in spelled.tally_rankings(counted, 1) {
    crowds.get_or_insert(masts, 0) += crowd
  }

  expect crowds == expected_crowds and spelled.patch_rankings(counted, 1) == expected_rankings
}
