import random
import ./model { Site }
import ./spelled

// Returns each patch's ranking, and checks that the blocks follow one another.
fn Strip.rankings(edit self, signals: [List<u8>]) -> List<List<Int>> {
  @reset(signals[0].size)
  for index, signal in signals { @add(u8(index + 1), signal) }

  var rankings = List<List<Int>>(), scratch = Scratch(), ranked = Block {}
  for index in 0..@size.ceil_div(lanes) {
    expect index * lanes == rankings.size
    @rank_block(index, edit scratch, edit ranked)
    rankings.append(spelled.block_rankings(ranked, 1))
  }

  rankings
}

fn rankings_of(signals: [List<u8>], threshold: u8) -> List<List<Int>> {
  var strip = Strip(threshold)
  strip.rankings(signals)
}

test "the strongest mast comes first, and a tie goes to the lower number" {
  expect rankings_of([[20, 30], [40, 30], [30, 30]], 10) == [[2, 3, 1], [1, 2, 3]]
}

test "a signal at the threshold isn't usable" {
  expect rankings_of([[10, 11, 9], [11, 10, 10]], 10) == [[2], [1], []]
  expect rankings_of([[255]], 255) == [[]]
}

test "a patch can use all 255 masts, even at the weakest level" {
  all = List.filled_by(max_masts, index => index + 1)
  expect rankings_of(all.map(mast => [1, u8(mast)].list()), 0) == [all, all.reversed()]
}

// A network that sorts every list of zeros and ones sorts every list.
test "the networks sort every group, and merge every two" {
  var group: Group = [[0; half]; 8]
  for first in 0..256 by half {
    for k in 0..8 {
      for lane in 0..half { group[k][lane] = u16(((first + lane) >> k) & 1) }
    }

    sort_group(edit group)
    for lane in 0..half { expect group.map(row => row[lane]).is_sorted() }
  }

  for low_zeros in 0..=8 {
    var low = copy group, high = copy group
    for k in 0..8 {
      for lane in 0..half {
        (low[k][lane], high[k][lane]) = (u16(k >= low_zeros), u16(k >= lane))
      }
    }

    merge_groups(edit low, edit high)
    for lane in 0..half {
      expect (low.list() + high.list()).map(row => row[lane]).is_sorted()
    }
  }
}

test "every patch has the model's ranking, in one strip after another" (seed: u64) {
  var rng = random.new(seed)
  (mast_count, threshold) = (1 + rng.below(40), rng.below(250))
  var strip = Strip(u8(threshold))
  for _ in 0..2 {
    size = 1 + rng.below(140)

    // Each mast reaches only some of the patches.
    signals = List.filled_by(mast_count, _ => {
      (from, to) = (rng.below(size), rng.below(2 * size))
      List.filled_by(
        size,
        patch => u8(threshold + if from <= patch <= to { rng.below(7) } else { 0 }),
      )
    })

    wide = signals.map(signal => signal.map(level => u16(level)))
    site = Site { width: size, height: 1, threshold: u16(threshold), crowd: [], signals: wide }
    expect strip.rankings(signals) == List.filled_by(size, patch => site.ranking(patch))
  }
}
