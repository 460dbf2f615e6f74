// Why the merge exchange sorts, and why sorted keys are a patch's ranking.
part of wide

spec fn column(rows: [Keys], lane: Int) -> [u32] {
  require 0 <= lane < lanes
  claim result.size == rows.size and every at in 0..rows.size { result[at] == rows[at][lane] }

  rows.map(row => row[lane])
}

// No key is less than the one `gap` places after it.
spec fn is_ordered(keys: [u32], gap: Int) -> Bool {
  gap >= 0 and every at in 0..keys.size - gap { keys[at] >= keys[at + gap] }
}

spec fn is_bit(number: Int) -> Bool { 0 < number <= 1 << 20 and number & (number - 1) == 0 }

spec fn is_on(at: Int, bit: Int, side: Int) -> Bool {
  opaque
  0 <= at <= 1 << 24 and 0 <= bit <= 1 << 24 and at & bit == side
}

// The same, but only of the places on one side of a bit.
spec fn side_is_ordered(keys: [u32], bit: Int, side: Int, gap: Int) -> Bool {
  gap >= 0 and every at in 0..keys.size - gap {
    if is_on(at, bit, side) { keys[at] >= keys[at + gap] }
  }
}

// Any two places that are `gap` apart are on different sides.
spec fn crosses(size: Int, bit: Int, side: Int, gap: Int) -> Bool {
  gap > 0 and every at in 0..size { is_on(at + gap, bit, side) != is_on(at, bit, side) }
}

// The key at `at`, once the places on one side, up to `done`, have been ordered with their
// partners.
spec fn exchanged(keys: [u32], at: Int, bit: Int, side: Int, gap: Int, done: Int) -> u32 {
  require 0 <= at < keys.size, gap > 0

  if at < done and at + gap < keys.size and is_on(at, bit, side) {
    max(keys[at], keys[at + gap])
  } else if 0 <= at - gap < done and is_on(at - gap, bit, side) {
    min(keys[at - gap], keys[at])
  } else {
    keys[at]
  }
}

spec fn is_exchanged(after: [u32], keys: [u32], bit: Int, side: Int, gap: Int, done: Int) -> Bool {
  gap > 0
    and after.size == keys.size
    and every at in 0..keys.size { after[at] == exchanged(keys, at, bit, side, gap, done) }
}

// This holds after each pass of one merge. `gap` shrinks to `bit`, and then the merge is done.
spec fn is_merging(keys: [u32], bit: Int, gap: Int) -> Bool {
  is_ordered(keys, 2 * bit)
    and side_is_ordered(keys, bit, 0, bit)
    and side_is_ordered(keys, bit, bit, gap)
}

proof fn sides_at(at: Int, bit: Int, higher: Int) {
  require 0 <= at <= 1 << 20, is_bit(bit), is_bit(higher), higher >= bit
  claim is_on(at, bit, 0) != is_on(at, bit, bit)
  claim is_on(at + bit, bit, 0) != is_on(at, bit, 0)
  claim is_on(at + bit, bit, bit) != is_on(at, bit, bit)
  claim is_on(at + 2 * bit, bit, 0) == is_on(at, bit, 0)
  claim is_on(at + 2 * bit, bit, bit) == is_on(at, bit, bit)
  claim if higher > bit { is_on(at + higher - bit, bit, bit) != is_on(at, bit, bit) }

  prove (at & bit == 0) != (at & bit == bit) by bits
}

proof fn halves(bit: Int, higher: Int) {
  require is_bit(bit), is_bit(higher), higher > bit
  claim is_bit(higher / 2) and higher / 2 >= bit and 2 * (higher / 2) == higher by bits
}

proof fn wider_gaps_are_ordered(keys: [u32], bit: Int, higher: Int) {
  require is_bit(bit), is_bit(higher), higher > bit, is_ordered(keys, 2 * bit)
  decreases higher
  claim is_ordered(keys, higher)

  if higher / 2 > bit { wider_gaps_are_ordered(keys, bit, higher / 2) }
}

proof fn first_pass(after: [u32], keys: [u32], bit: Int) {
  require keys.size <= max_masts, is_bit(bit), is_ordered(keys, 2 * bit)
  require is_exchanged(after, keys, bit, 0, bit, keys.size)
  claim is_ordered(after, 2 * bit) and side_is_ordered(after, bit, 0, bit)

  prove every at in 0..keys.size - 2 * bit { after[at] >= after[at + 2 * bit] } by {
    sides_at(at, bit, bit)
  }
}

proof fn later_pass(after: [u32], keys: [u32], bit: Int, higher: Int) {
  require keys.size <= max_masts, is_bit(bit), is_bit(higher), higher > bit
  require is_merging(keys, bit, 2 * higher - bit)
  require is_exchanged(after, keys, bit, bit, higher - bit, keys.size)
  claim is_merging(after, bit, higher - bit)

  gap = higher - bit
  wider_gaps_are_ordered(keys, bit, higher)
  prove every at in 0..keys.size - 2 * bit { after[at] >= after[at + 2 * bit] } by {
    sides_at(at, bit, higher)
    if at >= gap { sides_at(at - gap, bit, higher) }
  }

  prove every at in 0..keys.size - gap {
    if is_on(at, bit, bit) { after[at] >= after[at + gap] }
  }
}

// The lanes after a block's last patch have no signal.
spec fn lane_levels(signals: [List<Level>], start: Int, patch_count: Int, lane: Int) -> [u16] {
  levels_at(signals, if lane < patch_count { start + lane } else { -1 })
}

spec fn is_key(key: u32, levels: [u16], threshold: Level) -> Bool {
  mast = mast_of(key)
  is_usable(mast, levels, threshold) and key == key_of(mast, levels[mast - 1], threshold)
}

// Each usable mast up to `last` has its key here once, and the other keys are `unusable`.
spec fn are_keys(keys: [u32], levels: [u16], threshold: Level, last: Int) -> Bool {
  last <= levels.size <= max_masts
    and (every key in keys {
      key == unusable or (is_key(key, levels, threshold) and mast_of(key) <= last)
    })
    and (every later in 0..keys.size {
      every earlier in 0..later { keys[earlier] != keys[later] or keys[later] == unusable }
    })
    and every mast in 1..last + 1 {
      if is_usable(mast, levels, threshold) {
        keys.has(key_of(Mast(mast), levels[mast - 1], threshold))
      }
    }
}

spec fn is_descending(keys: [u32]) -> Bool {
  every later in 0..keys.size {
    every earlier in 0..later { keys[earlier] >= keys[later] }
  }
}

spec fn are_sorted_keys(keys: [u32], levels: [u16], threshold: Level) -> Bool {
  are_keys(keys, levels, threshold, levels.size) and is_descending(keys)
}

proof fn sorting_keeps_keys(sorted: [u32], keys: [u32], levels: [u16], threshold: Level) {
  require are_keys(keys, levels, threshold, levels.size)
  require is_permutation(sorted, keys), is_ordered(sorted, 1)
  claim are_sorted_keys(sorted, levels, threshold)
}

// `masts` are those of the usable keys, which all come first.
spec fn are_masts_of(masts: [u16], keys: [u32]) -> Bool {
  usable_end(keys, keys.size, masts.size)
    and every at in 0..masts.size { masts[at] == mast_of(keys[at]) }
}

// Of the first `count` keys, the usable ones are those before `end`.
spec fn usable_end(keys: [u32], count: Int, end: Int) -> Bool {
  0 <= end <= count <= keys.size and every at in 0..count { (keys[at] != unusable) == (at < end) }
}

proof fn sorted_keys_are_the_ranking(keys: [u32], masts: [u16], levels: [u16], threshold: Level) {
  require are_sorted_keys(keys, levels, threshold), are_masts_of(masts, keys)
  claim is_ranking(masts, levels, threshold)
}

spec fn can_be_spelled(keys: [u32], width: Width) -> Bool {
  is_descending(keys) and every key in keys {
    (key == unusable or mast_of(key) != 0) and (width == 2 or mast_of(key) <= 255)
  }
}

// A lane has the masts of the first `count` keys, and then zeros up to byte `end`.
spec fn is_spelled(
  words: [block.Words],
  end: Int,
  lane: Int,
  keys: [u32],
  count: Int,
  width: Width,
) -> Bool {
  count <= keys.size and every at in 0..end {
    lane_byte(words, lane, at)
      == if at < size_of(count, width) { key_byte(keys, at, width) } else { 0 }
  }
}

spec fn key_byte(keys: [u32], at: Int, width: Width) -> Int {
  if width == 1 { return mast_of(keys.get(at) else 0) }
  mast = mast_of(keys.get(at / 2) else 0)
  if at % 2 == 0 { mast / 256 } else { mast % 256 }
}

proof fn bytes_with_mast(word: u64, at: Size, mast: Mast, width: Width, other: Int) {
  require at + width <= 8, 0 <= other < 8, width == 2 or mast <= 255
  require byte_of(word, at) == 0, byte_of(word, at + width - 1) == 0
  claim byte_of(with_mast(word, at, mast, width), other)
    == if other == at + width - 1 {
      mast % 256
    } else if other == at {
      mast / 256
    } else {
      byte_of(word, other)
    } by bits
}

proof fn one_more_mast(
  words: [block.Words],
  before: [block.Words],
  end: Int,
  lane: Int,
  keys: [u32],
  depth: Int,
  width: Width,
) {
  require 0 <= lane < lanes, 0 <= depth < keys.size, can_be_spelled(keys, width)

  spec first = size_of(depth, width)

  require first + width <= end <= 8 * words.size, words.size == before.size
  require is_spelled(before, end, lane, keys, depth, width)
  require every index in 0..words.size {
    words[index][lane]
      == if index == first / 8 {
        with_mast(before[index][lane], first % 8, mast_of(keys[depth]), width)
      } else {
        before[index][lane]
      }
  }

  claim is_spelled(words, end, lane, keys, depth + 1, width)

  prove lane_byte(before, lane, first) == 0 and lane_byte(before, lane, first + width - 1) == 0
  prove every at in 0..end {
    lane_byte(words, lane, at) == if at < first + width { key_byte(keys, at, width) } else { 0 }
  } by {
    bytes_with_mast(before[first / 8][lane], first % 8, mast_of(keys[depth]), width, at % 8)
  }
}

spec fn agree(a: [u32], b: [u32], count: Int) -> Bool {
  count <= a.size and count <= b.size and every at in 0..count { mast_of(a[at]) == mast_of(b[at]) }
}

proof fn no_difference(earlier: u32, a: u32, b: u32) {
  claim (mast_of(earlier | (a ^ b)) == 0)
    == (mast_of(earlier) == 0 and mast_of(a) == mast_of(b)) by bits
}

spec fn has_keys(ranked: Block, lane: Int, keys: [u32], width: Width) -> Bool {
  0 <= lane < lanes
    and can_be_spelled(keys, width)
    and ranked.word_count == size_of(keys.size, width) / 8 + 1
    and is_spelled(ranked.words, 8 * ranked.word_count, lane, keys, keys.size, width)
    and usable_end(keys, keys.size, ranked.sizes[lane])
}

proof fn lane_is_spelled(ranked: Block, lane: Int, keys: [u32], width: Width) {
  require has_keys(ranked, lane, keys, width)
  claim ranked.is_padded(lane, width) and are_masts_of(ranked.ranking(lane, width), keys)

  prove every depth in 0..ranked.sizes[lane] {
    spelling.mast_in(ranked.spelling(lane, width), depth, width) == mast_of(keys[depth])
  }
}

proof fn lanes_agree(ranked: Block, lane: Int, a: [u32], b: [u32], width: Width) {
  require has_keys(ranked, lane, a, width), has_keys(ranked, lane + 1, b, width)
  require a.size == b.size, agree(a, b, a.size)
  claim ranked.spelling(lane, width) == ranked.spelling(lane + 1, width)

  size = min(ranked.sizes[lane], ranked.sizes[lane + 1])
  prove size == a.size or mast_of(a[size]) == mast_of(b[size])
}
