import random
import ./model
import ./spelled

// Returns each patch's ranking, and checks that the blocks follow one another.
fn rankings_of(signals: [List<Level>], threshold: Level) -> List<List<Int>> {
  var rankings = List<List<Int>>()
  spelled.each_block(signals, signals[0].size, threshold, (start, ranked) => {
    expect start == rankings.size
    rankings.append(spelled.block_rankings(ranked, spelling.width_for(Mast(signals.size))))
  })

  rankings
}

test "the strongest mast comes first, and a tie goes to the lower number" {
  expect rankings_of([[20, 30], [40, 30], [30, 30]], 10) == [[2, 3, 1], [1, 2, 3]]
}

test "a signal at the threshold isn't usable" {
  expect rankings_of([[10, 11, 9], [11, 10, 10]], 10) == [[2], [1], []]
  expect rankings_of([[65_535]], 65_535) == [[]]
}

test "a run goes on while the order holds, even though the levels change" {
  var ends = List<u64>()
  spelled.each_block([[9, 8, 7, 3], [2, 4, 6, 8]], 4, 0, (_, ranked) => ends.push(ranked.run_ends))
  expect ends == [0b1100]
}

test "the highest mast number still loses a tie" {
  var signals = List<List<Level>>.filled(max_masts, [0, 0])
  signals[0] = [5, 5]
  signals[max_masts - 1] = [5, 6]
  expect rankings_of(signals, 0) == [[1, 65_535], [65_535, 1]]
}

test "every patch has the model's ranking" (seed: u64) {
  site = model.random_site(seed)
  expected = List.filled_by(site.crowd.size, patch => site.ranking(patch))
  expect rankings_of(site.signals, site.threshold) == expected
}

test "the network sorts any number of rows" {
  var rng = random.new(1)
  for size in 0..=70 {
    var rows = List.filled(size, [unusable; lanes])
    for edit row in rows {
      for edit key in row { key = u32(rng.below(1 << 32)) }
    }

    expected = List.filled_by(lanes, lane => rows.map(row => row[lane]).sorted().reversed())
    sort_lanes(edit rows)
    expect List.filled_by(lanes, lane => rows.map(row => row[lane])) == expected
  }
}
