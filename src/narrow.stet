// Ranks the usable masts at each patch, where levels and mast numbers each fit in a byte.
//
// It works as ranking.stet does, but a key is half the size, and rows are sorted in registers.
import masks
import ./block { Block, PatchCount, lanes }

pub const max_masts = 255

// A block is sorted in two halves, so that a row is one vector.
const half = 32
type Keys = [u16; half]

// Eight rows make a word of each ranking.
type Group = [Keys; 8]

// The key of a mast that a patch can't use. It sorts after all the others, and its mast is 0.
const unusable: u16 = 0xff00

// Of two keys, the lesser belongs to the mast that the patch prefers. Its low byte is the mast.
inline fn key_of(mast: u8, level: u8, threshold: u8) -> u16 {
  if level > threshold { (u16(~level) << 8) | u16(mast) } else { unusable }
}

// A patch can use a mast exactly when its signal is above the threshold.
pub proof fn only_a_signal_above_the_threshold_is_usable(mast: u8, level: u8, threshold: u8) {
  claim (key_of(mast, level, threshold) < unusable) == (level > threshold) by bits
  claim u8.wrap(key_of(mast, level, threshold)) == if level > threshold { mast } else { 0 } by bits
}

// The stronger of two usable masts comes first, and in a tie, the one with the lower number.
pub proof fn keys_follow_the_rule(a: u8, a_level: u8, b: u8, b_level: u8, threshold: u8) {
  require a_level > threshold, b_level > threshold
  claim (key_of(a, a_level, threshold) < key_of(b, b_level, threshold))
    == (a_level > b_level or (a_level == b_level and a < b)) by bits
}

// Holds the levels of a strip of patches. Most masts are out of reach of most of a large site, so a
// mast only has a row for a block where some patch can use it.
//
// Row 0 is zeros, and stands for a mast that isn't there. `next_row[mast]` is the first of a mast's
// rows, and `in_reach` has a set of masts for each block.
pub type Strip {
  threshold: u8,
  size: Size = 0,
  rows: List<[u8; lanes]> = [[0; lanes]],
  row_count: Size = 1,
  next_row: [Size; 256] = [0; 256],
  in_reach: List<[u64; 4]> = [],
}

pub fn Strip.new(threshold: u8) -> Strip { Strip { threshold } }

// Begins a strip of `size` patches.
pub fn Strip.reset(edit self, size: Size) {
  (@size, @row_count) = (size, 1)
  @in_reach.clear()
  @in_reach.grow_to(size.ceil_div(lanes), [0; 4])
}

pub simd fn Strip.add(edit self, mast: u8, levels: [u8]) {
  require mast >= 1, levels.size == @size

  @next_row[mast] = @row_count
  @rows.grow_to(@row_count + @in_reach.size, [0; lanes])
  edit rows = @rows[..]
  edit in_reach = @in_reach[..]
  (word, bit, threshold) = (mast / 64, u64(1) << (mast % 64), @threshold)
  var count = @row_count
  for index in 0..levels.size / lanes {
    whole = levels[index * lanes..index * lanes + lanes]
    var row = [u8(0); lanes]
    for lane in 0..lanes { row[lane] = whole[lane] }
    if masks.bitmask_x64(lane => row[lane] > threshold) == 0 { continue }
    rows[count] = row
    in_reach[index][word] |= bit
    count += 1
  }

  // A level of 0 is never above the threshold, so it pads the last block.
  rest = levels[levels.size / lanes * lanes..]
  if rest.any(level => level > threshold) {
    rows[count] = [0; lanes]
    rows[count][..rest.size].copy_from(rest)
    in_reach[in_reach.size - 1][word] |= bit
    count += 1
  }

  @row_count = count
}

// A mast that's in reach of a block, and its row.
data Source { mast: u8, row: Size }

// Passes `visit` each block's start and rankings, in order. It can only be called once for a strip.
pub fn Strip.each_block(edit self, visit: fn(Size, Block)) {
  var ranked = Block {}, sources = [Source { mast: 0, row: 0 }; 256], groups = List<Group>()
  for index, masts in @in_reach {
    var count = 0
    for word, bits in masts {
      var left = bits
      while left != 0 {
        mast = 64 * word + masks.first_set_bit(left)
        sources[count] = Source { mast: u8(mast), row: @next_row[mast] }
        @rows.prefetch(@next_row[mast] + 2)
        @next_row[mast] += 1
        (left, count) = (masks.clear_first_set_bit(left), count + 1)
      }
    }

    // The last group always has a spare row, whose 0 ends the longest ranking.
    group_count = count / 8 + 1
    sources[count..8 * group_count].fill(Source { mast: 0, row: 0 })
    groups.grow_to(group_count, [[unusable; half]; 8])
    patch_count = min(lanes, @size - index * lanes)
    rank(@rows, sources, @threshold, edit groups[..group_count], patch_count, edit ranked)
    visit(index * lanes, ranked)
  }
}

simd fn rank(
  rows: [[u8; lanes]],
  sources: [Source],
  threshold: u8,
  edit groups: [Group],
  patch_count: PatchCount,
  edit ranked: Block,
) {
  ranked.make_room(8 * groups.size - 1)
  var longest = u16(0)
  for side in 0..2 {
    for index in 0..groups.size {
      eight = sources[8 * index..8 * index + 8]
      var carried: Group = [[unusable; half]; 8]
      for k in 0..8 {
        (mast, row) = (eight[k].mast, rows[eight[k].row][side * half..side * half + half])
        for lane in 0..half { carried[k][lane] = key_of(mast, row[lane], threshold) }
      }

      sort_group(edit carried)
      for edit earlier in groups[..index] { merge_groups(edit earlier, edit carried) }
      groups[index] = carried
    }

    var sizes = [u16(0); half]
    for index, group in groups {
      spell(group, edit ranked.words[index][side * half..side * half + half])
      for k in 0..8 {
        for lane in 0..half { sizes[lane] = sizes[lane] +% u16(group[k][lane] != unusable) }
      }
    }

    for lane in 0..half { ranked.sizes[side * half + lane] = sizes[lane] }
    for size in sizes { longest = max(longest, size) }
  }

  ranked.make_room(longest)
  var differences = u64(0)
  for words in ranked.words[..ranked.word_count] {
    differences |= masks.bitmask_x64(lane => words[lane] != words[(lane + 1) % lanes])
  }

  ranked.end_runs(differences, patch_count)
}

// The shortest sorting network for eight rows.
const sort_steps: [(Int, Int); 19] = [
  (0, 2),
  (1, 3),
  (4, 6),
  (5, 7),
  (0, 4),
  (1, 5),
  (2, 6),
  (3, 7),
  (0, 1),
  (2, 3),
  (4, 5),
  (6, 7),
  (2, 4),
  (3, 5),
  (1, 4),
  (3, 6),
  (1, 2),
  (3, 4),
  (5, 6),
]

// Batcher's odd-even merge of rows 0 to 7 with rows 8 to 15.
const merge_steps: [(Int, Int); 25] = [
  (0, 8),
  (1, 9),
  (2, 10),
  (3, 11),
  (4, 12),
  (5, 13),
  (6, 14),
  (7, 15),
  (4, 8),
  (5, 9),
  (6, 10),
  (7, 11),
  (2, 4),
  (3, 5),
  (6, 8),
  (7, 9),
  (10, 12),
  (11, 13),
  (1, 2),
  (3, 4),
  (5, 6),
  (7, 8),
  (9, 10),
  (11, 12),
  (13, 14),
]

inline fn sort_group(edit rows: Group) {
  for step in 0..19 {
    order_rows(edit rows, sort_steps[step].0, sort_steps[step].1)
  }
}

// Given two sorted groups, leaves each lane's eight least keys in `low`, and the rest in `high`.
inline fn merge_groups(edit low: Group, edit high: Group) {
  var rows = [[unusable; half]; 16]
  for k in 0..8 { (rows[k], rows[k + 8]) = (low[k], high[k]) }
  for step in 0..25 {
    order_rows(edit rows, merge_steps[step].0, merge_steps[step].1)
  }

  for k in 0..8 { (low[k], high[k]) = (rows[k], rows[k + 8]) }
}

inline fn order_rows<n>(edit rows: [Keys; n], a: Int, b: Int) {
  for lane in 0..half {
    (rows[a][lane], rows[b][lane]) =
      (min(rows[a][lane], rows[b][lane]), max(rows[a][lane], rows[b][lane]))
  }
}

// Joins each lane's eight masts into a word, by twos, then fours, and then all eight.
inline fn spell(group: Group, edit words: [u64]) {
  require words.size == half

  var twos = [[u16(0); half]; 4], fours = [[u32(0); half]; 2]
  for k in 0..4 {
    for lane in 0..half {
      twos[k][lane] = (group[2 * k][lane] & 0xff) | (group[2 * k + 1][lane] <<% 8)
    }
  }

  for k in 0..2 {
    for lane in 0..half {
      fours[k][lane] = u32(twos[2 * k][lane]) | (u32(twos[2 * k + 1][lane]) << 16)
    }
  }

  for lane in 0..half {
    words[lane] = u64(fours[0][lane]) | (u64(fours[1][lane]) << 32)
  }
}
