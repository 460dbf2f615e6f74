import random
import ./ground { Ground }
import ./share { Share }

// Each `step` rankings go to the next mast.
fn legend_of(ranking_count: Size, step: Size) -> Legend {
  shares = List.filled_by((ranking_count - 1).ceil_div(step), index => Share {
    server: u16(index + 1),
    rankings_end: min(1 + (index + 1) * step, ranking_count),
    crowd: 0,
  })

  Legend(shares, tells_masts_apart: true)
}

fn band_of(runs: [(Int, Int)], ranking_count: RankingCount) -> List<u8> {
  var band = List.filled(4 * runs.sum(((_, length)) => length), u8(0)), at: Size = 0
  for (number, length) in runs {
    store_run(edit band, edit at, u32(number), length, length_bits(ranking_count))
  }

  copy band[..at]
}

test "a run is written as the format says, and a long one takes several words" {
  expect band_of([(2, 5)], 3) == [4, 0, 2, 0]
  expect band_of([(3, 513)], 1 << 24) == [255, 3, 0, 0, 255, 3, 0, 0, 0, 3, 0, 0]
  expect band_of([(3, 2)], 1 << 32) == [3, 0, 0, 0, 3, 0, 0, 0]
}

test "runs have to cover the band exactly, with rankings that the tree has" {
  legend = legend_of(2, 1)
  expect stretches(band_of([(0, 8)], 2), 9, legend) fails Damaged {}
  expect stretches(band_of([(0, 10)], 2), 9, legend) fails Damaged {}
  expect stretches(band_of([(0, 9), (1, 1)], 2), 9, legend) fails Damaged {}
  expect stretches(band_of([(2, 9)], 2), 9, legend) fails Damaged {}
  expect stretches(band_of([(0, 9)], 2) + [0], 9, legend) fails Damaged {}
}

test "every patch gets its ranking's ground, however many rankings there are" (seed: u64) {
  var rng = random.new(seed)
  ranking_count = max((1 << rng.below(33)) - rng.below(2), 1)
  step = ranking_count.ceil_div(1 + rng.below(9))
  steadiness = 1 + rng.below(100)

  var runs = List<(Int, Int)>(), expected = List<Ground>(), number = ranking_count - 1
  for _ in 0..rng.below(200) {
    if rng.below(steadiness) == 0 { number = rng.below(ranking_count) }
    number = (number + rng.below(3) - 1).clamp(0, ranking_count - 1)
    length = 1 + rng.below(9)
    runs.push((number, length))
    expected.grow_by(
      length,
      if number == 0 { :never_covered } else { :served(u16((number - 1) / step + 1)) },
    )
  }

  found = stretches(band_of(runs, ranking_count), expected.size, legend_of(ranking_count, step))
  expect found.flat_map(stretch => List.filled(stretch.length, stretch.ground)) == expected
}
