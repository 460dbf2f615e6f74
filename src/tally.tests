import random
import ./model

test "identical rankings are merged, even when they're far apart" {
  var counter = Counter(0)
  counter.add([[9, 8, 1, 0, 7], [2, 3, 5, 0, 6]], [1, 10, 100, 1000, 10_000])
  tally = counter.finish()
  expect tally.ranking(0) == [1, 2] and tally.ranking(1) == [2, 1] and tally.ranking(2).is_empty()
  expect tally.crowds == [10_011, 100, 1000]
  expect tally.runs.map(run => (run.number, run.length)) == [(0, 2), (1, 1), (2, 1), (0, 1)]
}

test "a run goes on across blocks and strips" {
  var counter = Counter(0)
  for _ in 0..2 {
    counter.add([List.filled(150, u16(1))], List.filled(150, u16(65_535)))
  }

  tally = counter.finish()
  expect tally.runs == [Run { number: 0, length: 300 }] and tally.crowds == [300 * 65_535]
}

test "two rankings with the same hash are kept apart" {
  var rng = random.new(1), by_hash = Map<u32, List<Mast>>()
  loop {
    masts = List.filled_by(3, _ => Mast(1 + rng.below(65_535)))
    other = copy by_hash.get_or_insert(hash_of(masts), masts)
    if other == masts { continue }

    var counter = Counter(0)
    expect [masts, other, masts, other].map(each_one => counter.number_of(each_one)) == [0, 1, 0, 1]
    return
  }
}

test "a tally has each of the model's rankings once, with its crowd" (seed: u64) {
  site = model.random_site(seed)
  expected_rankings = List.filled_by(site.crowd.size, patch => site.ranking(patch))
  var expected_crowds = Map<List<Int>, Int>()
  for patch, masts in expected_rankings {
    expected_crowds.get_or_insert(masts, 0) += site.crowd[patch]
  }

  var counter = Counter(site.threshold)
  counter.add(site.signals, site.crowd)
  tally = counter.finish()
  rankings = List.filled_by(tally.crowds.size, n => tally.ranking(n).map(mast => Int(mast)))
  expect rankings == expected_crowds.keys() and tally.crowds == expected_crowds.values()
  expect tally.runs.flat_map(run => List.filled(run.length, rankings[run.number]))
    == expected_rankings
}
