// Ranks the usable masts at each patch, where levels and mast numbers each fit in a byte.
//
// It works as wide.stet does, but a key is half the size, and rows are sorted in registers.
part proofs/narrow

import masks
import ./block { Block, PatchCount, byte_of, lane_byte, lanes }
import ./spelling
import ./rule { is_ranking, is_usable, levels_at }

pub const max_masts = 255

// A block is sorted in two halves, so that a row is one vector.
const half = 32
type Keys = [u16; half]

// Eight rows make a word of each ranking.
type Group = [Keys; 8]

// The key of a mast that a patch can't use. It sorts after all the others, and its mast is 0.
const unusable: u16 = 0xff00

// Of two keys, the lesser belongs to the mast that the patch prefers. Its low byte is the mast.
inline fn key_of(mast: u8, level: u8, threshold: u8) -> u16 {
  if level > threshold { (u16(~level) << 8) | u16(mast) } else { unusable }
}

// A patch can use a mast exactly when its signal is above the threshold.
pub proof fn only_a_signal_above_the_threshold_is_usable(mast: u8, level: u8, threshold: u8) {
  claim (key_of(mast, level, threshold) < unusable) == (level > threshold) by bits
  claim u8.wrap(key_of(mast, level, threshold)) == if level > threshold { mast } else { 0 } by bits
}

// The stronger of two usable masts comes first, and in a tie, the one with the lower number.
pub proof fn keys_follow_the_rule(a: u8, a_level: u8, b: u8, b_level: u8, threshold: u8) {
  require a_level > threshold, b_level > threshold
  claim (key_of(a, a_level, threshold) < key_of(b, b_level, threshold))
    == (a_level > b_level or (a_level == b_level and a < b)) by bits
}

// Holds the levels of a strip of patches. Most masts are out of reach of most of a large site, so a
// mast only has a row for a block where some patch can use it.
//
// Row 0 is zeros, and stands for a mast that isn't there. `next_row[mast]` is the first of a mast's
// rows, and `in_reach` has a set of masts for each block.
pub type Strip {
  pub readonly threshold: u8,
  pub readonly size: Size = 0,
  rows: List<[u8; lanes]> = [[0; lanes]],
  row_count: Size = 1,
  next_row: [Size; 256] = [0; 256],
  in_reach: List<[u64; 4]> = [],

  // The levels that have been added, and how many blocks of them have been ranked.
  pub readonly signals: ProofOnly<List<List<u16>>> = proof_only([]),
  pub readonly ranked_count: ProofOnly<Int> = proof_only(0),
}
  claim @row_count >= 1 and @rows.size >= 1 and @rows[0] == [0; lanes]
  claim @signals.size <= max_masts and @in_reach.size == (@size + lanes - 1) / lanes
  claim every signal in @signals { signal.size == @size }
  claim every index in 0..@in_reach.size { is_reach(@in_reach[index], @signals, index, @threshold) }
  claim @ranked_count >= 0 and every index, signal in @signals {
    has_rows(
      @rows,
      @row_count,
      @next_row[index + 1],
      signal,
      @ranked_count,
      @in_reach.size,
      @threshold,
    )
  }

pub fn Strip.new(threshold: u8) -> Strip { Strip { threshold } }

// Begins a strip of `size` patches.
pub fn Strip.reset(edit self, size: Size) {
  claim @size == size
    and @signals.is_empty()
    and @ranked_count == 0
    and @threshold == old @threshold

  (@size, @row_count) = (size, 1)
  (@signals, @ranked_count) = (proof_only([]), proof_only(0))
  @in_reach.clear()
  @in_reach.grow_to(size.ceil_div(lanes), [0; 4])
}

pub simd fn Strip.add(edit self, mast: u8, levels: [u8]) {
  require mast >= 1, levels.size == @size
  proved require mast == @signals.size + 1, @ranked_count == 0
  claim @signals == old @signals + [widened(levels)]
  claim @size == old @size and @ranked_count == 0 and @threshold == old @threshold

  @next_row[mast] = @row_count
  @rows.grow_to(@row_count + @in_reach.size, [0; lanes])
  spec grown = @rows
  @row_count = add_rows(mast, levels, @threshold, @row_count, edit @rows, edit @in_reach)
  @signals = proof_only(@signals + [widened(levels)])
}

// Adds a mast's rows from row `first`, and returns where they end.
inline fn add_rows(
  mast: u8,
  levels: [u8],
  threshold: u8,
  first: Size,
  edit rows: [[u8; lanes]],
  edit in_reach: [[u64; 4]],
) -> Size {
  spec signal = widened(levels)
  proved require in_reach.size == (levels.size + lanes - 1) / lanes,
    first + in_reach.size <= rows.size
  claim first <= result and every at in 0..first { rows[at] == (old rows)[at] }
  claim has_rows(rows, result, first, signal, 0, in_reach.size, threshold)
  claim are_marked(in_reach, old in_reach, mast, signal, in_reach.size, threshold)

  (word, bit) = (mast / 64, u64(1) << (mast % 64))
  var count = first
  for index in 0..levels.size / lanes {
    invariant count == first + reached(signal, index, threshold)
    invariant every at in 0..first { rows[at] == (old rows)[at] }
    invariant has_rows(rows, count, first, signal, 0, index, threshold)
    invariant are_marked(in_reach, old in_reach, mast, signal, index, threshold)

    whole = levels[index * lanes..index * lanes + lanes]
    var row = [u8(0); lanes]
    for lane in 0..lanes { row[lane] = whole[lane] }
    prove is_row(row, signal, index)
    if masks.bitmask_x64(lane => row[lane] > threshold) == 0 { continue }
    rows[count] = row
    in_reach[index][word] |= bit
    count += 1
  }

  // A level of 0 is never above the threshold, so it pads the last block.
  rest = levels[levels.size / lanes * lanes..]
  if rest.any(level => level > threshold) {
    rows[count] = [0; lanes]
    rows[count][..rest.size].copy_from(rest)
    in_reach[in_reach.size - 1][word] |= bit
    count += 1
  }

  count
}

// A mast that's in reach of a block, and its row.
data Source { mast: u8, row: Size }

// This is kept from one block to the next.
pub type Scratch { sources: [Source; 256], groups: List<Group> = [] }

pub fn Scratch.new() -> Scratch { Scratch { sources: [Source { mast: 0, row: 0 }; 256] } }

// Ranks one block. They have to be taken in order, and once each.
pub inline fn Strip.rank_block(edit self, index: Size, edit scratch: Scratch, edit ranked: Block) {
  proved require index == @ranked_count, index * lanes < @size

  // Each patch's ranking has just the masts that are above the threshold there, strongest first,
  // and a tie goes to the lower number.
  claim every lane in 0..ranked.patch_count {
    is_ranking(ranked.ranking(lane, 1), levels_at(@signals, index * lanes + lane), @threshold)
  }

  claim ranked.patch_count == min(lanes, @size - index * lanes) and ranked.is_sound(1)
  claim @ranked_count == index + 1 and @signals == old @signals
  claim @size == old @size and @threshold == old @threshold

  edit sources = scratch.sources
  edit groups = scratch.groups
  count = take_sources(@in_reach[index], @rows, edit @next_row, edit sources)
  @ranked_count = proof_only(index + 1)

  // The last group always has a spare row, whose 0 ends the longest ranking.
  group_count = count / 8 + 1
  spec found = sources[..count]

  sources[count..8 * group_count].fill(Source { mast: 0, row: 0 })
  groups.grow_to(group_count, [[unusable; half]; 8])
  patch_count = min(lanes, @size - index * lanes)
  prove every lane in 0..lanes {
    are_keys(
      keys_of(@rows, sources[..8 * group_count], lane, @threshold),
      levels_at(@signals, index * lanes + lane),
      @threshold,
    )
  } by {
    sources_give_keys(
      @rows,
      sources[..8 * group_count],
      found,
      @in_reach[index],
      old @next_row,
      @signals,
      index,
      lane,
      @threshold,
    )
  }

  rank(@rows, sources, @threshold, edit groups[..group_count], patch_count, edit ranked)
  prove every lane in 0..lanes {
    is_ranking(ranked.ranking(lane, 1), levels_at(@signals, index * lanes + lane), @threshold)
  } by {
    sorted_keys_are_the_ranking(
      keys_of(@rows, sources[..8 * group_count], lane, @threshold),
      ranked.ranking(lane, 1),
      levels_at(@signals, index * lanes + lane),
      @threshold,
    )
  }
}

// Lists the masts of a set in order, and moves each on to its next row. Returns how many there are.
inline fn take_sources(
  masts: [u64; 4],
  rows: [[u8; lanes]],
  edit next_row: [Size; 256],
  edit sources: [Source; 256],
) -> Size {
  proved require not has_mast(masts, 0)
  claim result <= max_masts and are_sources(sources[..result], masts, old next_row, 256)
  claim every mast in 0..256 {
    next_row[mast] == (old next_row)[mast] + Int(has_mast(masts, mast))
  }

  var count = 0
  for word, bits in masts {
    invariant 0 <= count <= max(64 * word - 1, 0)
      and are_sources(sources[..count], masts, old next_row, 64 * word)

    var left = bits
    spec var from = 64 * word
    while left != 0 {
      invariant 64 * word <= from <= 64 * word + 64
      invariant every k in 0..64 {
        has_bit(left, k) == (64 * word + k >= from and has_bit(bits, k))
      }

      invariant 0 <= count <= max(from - 1, 0)
        and are_sources(sources[..count], masts, old next_row, from)
      invariant every mast in 0..256 {
        next_row[mast] == (old next_row)[mast] + Int(mast < from and has_mast(masts, mast))
      }

      mast = 64 * word + masks.first_set_bit(left)
      sources[count] = Source { mast: u8(mast), row: next_row[mast] }
      rows.prefetch(next_row[mast] + 2)
      next_row[mast] += 1
      (left, count) = (masks.clear_first_set_bit(left), count + 1)
      spec from = mast + 1
    }
  }

  count
}

simd fn rank(
  rows: [[u8; lanes]],
  sources: [Source],
  threshold: u8,
  edit groups: [Group],
  patch_count: PatchCount,
  edit ranked: Block,
) {
  spec used = sources.first_items(8 * (old groups).size)
  proved require 1 <= groups.size <= 32, 8 * groups.size <= sources.size
  proved require every lane in 0..lanes { can_be_spelled(keys_of(rows, used, lane, threshold)) }
  claim ranked.patch_count == patch_count and ranked.is_sound(1)
  claim every lane in 0..lanes {
    are_masts_of(ranked.ranking(lane, 1), keys_of(rows, used, lane, threshold).sorted())
  }

  ranked.make_room(8 * groups.size - 1)
  var longest = u16(0)
  for side in 0..2 {
    invariant every lane in 0..side * half {
      has_keys(
        ranked.words,
        lane,
        ranked.sizes[lane],
        keys_of(rows, used, lane, threshold).sorted(),
      ) and ranked.sizes[lane] <= longest
    }

    sort_side(rows, sources, side, threshold, edit groups)

    sizes = spell_side(groups, side, edit ranked.words)
    for lane in 0..half { ranked.sizes[side * half + lane] = sizes[lane] }
    spec longest_before = longest
    for at, size in sizes {
      invariant longest_before <= longest < 8 * groups.size
        and every earlier in 0..at { sizes[earlier] <= longest }

      longest = max(longest, size)
    }
  }

  ranked.make_room(longest)
  ranked.end_runs(differences_in(ranked.words[..ranked.word_count]), patch_count)
  prove every lane in 0..lanes {
    ranked.is_padded(lane, 1)
      and are_masts_of(ranked.ranking(lane, 1), keys_of(rows, used, lane, threshold).sorted())
  } by {
    lane_is_spelled(ranked, lane, keys_of(rows, used, lane, threshold).sorted())
  }

  prove every lane in 0..patch_count - 1 {
    has_bit(ranked.run_ends, lane) or ranked.spelling(lane, 1) == ranked.spelling(lane + 1, 1)
  } by {
    if not has_bit(ranked.run_ends, lane) { lanes_agree(ranked, lane) }
  }
}

// Fills `groups` with the sorted keys of one half of a block.
inline fn sort_side(
  rows: [[u8; lanes]],
  sources: [Source],
  side: Size,
  threshold: u8,
  edit groups: [Group],
) {
  spec used = sources.first_items(8 * (old groups).size)
  proved require side < 2, 8 * groups.size <= sources.size
  claim every lane in 0..half {
    columns(groups, lane) == keys_of(rows, used, side * half + lane, threshold).sorted()
  }

  for index in 0..groups.size {
    invariant every lane in 0..half { are_in_order(groups[..index], lane) }
    invariant every lane in 0..half {
      is_permutation(
        columns(groups[..index], lane),
        keys_of(rows, used, side * half + lane, threshold)[..8 * index],
      )
    }

    eight = sources[8 * index..8 * index + 8]
    var carried: Group = [[unusable; half]; 8]
    for k in 0..8 {
      invariant every done in 0..k {
        every lane in 0..half {
          carried[done][lane]
            == keys_of(rows, used, side * half + lane, threshold)[8 * index + done]
        }
      }

      (mast, row) = (eight[k].mast, rows[eight[k].row][side * half..side * half + half])
      for lane in 0..half { carried[k][lane] = key_of(mast, row[lane], threshold) }
    }

    spec (before, loaded) = (groups[..index], carried)
    sort_group(edit carried)
    spec sorted = carried
    insert_group(edit groups[..index], edit carried)
    spec merged = groups[..index]
    groups[index] = carried
    prove groups[..index + 1] == merged + [carried]
    prove every lane in 0..half {
      is_permutation(
        columns(groups[..index + 1], lane),
        keys_of(rows, used, side * half + lane, threshold)[..8 * index + 8],
      )
    } by {
      keys = keys_of(rows, used, side * half + lane, threshold)
      prove keys[..8 * index + 8] == keys[..8 * index] + column(loaded, lane)
      prove columns(merged + [carried], lane) == columns(merged, lane) + column(carried, lane)
      prove is_permutation(
        columns(before, lane) + column(sorted, lane),
        keys[..8 * index] + column(loaded, lane),
      )
    }
  }

  prove every lane in 0..half {
    columns(groups, lane) == keys_of(rows, used, side * half + lane, threshold).sorted()
  } by {
    ordered_groups_are_sorted(groups, lane, keys_of(rows, used, side * half + lane, threshold))
  }
}

// Merges a sorted group into sorted groups, and leaves it with each lane's eight greatest keys.
inline fn insert_group(edit groups: [Group], edit carried: Group) {
  proved require every lane in 0..half { are_in_order(groups, lane) and is_in_order(carried, lane) }
  claim every lane in 0..half { are_in_order(groups + [carried], lane) }
  claim every lane in 0..half {
    is_permutation(
      columns(groups, lane) + column(carried, lane),
      columns(old groups, lane) + column(old carried, lane),
    )
  }

  for index in 0..groups.size {
    invariant every lane in 0..half {
      are_in_order(groups, lane)
        and is_in_order(carried, lane)
        and (index == 0 or groups[index - 1][7][lane] <= carried[0][lane])
    }

    spec (before, carried_before) = (groups, carried)
    merge_groups(edit groups[index], edit carried)
    prove every lane in 0..half {
      is_permutation(
        columns(groups, lane) + column(carried, lane),
        columns(before, lane) + column(carried_before, lane),
      )
    } by {
      one_group_changes(before, index, groups[index], carried, carried_before, lane)
    }
  }
}

// Spells the rankings of one half of a block, and returns their sizes.
inline fn spell_side(groups: [Group], side: Size, edit words: [block.Words]) -> [u16; half] {
  proved require side < 2, groups.size <= 32, groups.size <= words.size
  proved require every lane in 0..half {
    can_be_spelled(columns(groups, lane)) and is_ascending(columns(groups, lane))
  }

  claim every lane in 0..half {
    has_keys(words, side * half + lane, result[lane], columns(groups, lane))
  }

  claim every index in 0..words.size {
    every lane in 0..side * half { words[index][lane] == (old words)[index][lane] }
  }

  var sizes = [u16(0); half]
  for index, group in groups {
    spell(group, edit words[index][side * half..side * half + half])
    for k in 0..8 {
      invariant every lane in 0..half {
        usable_end(columns(groups, lane), 8 * index + k, sizes[lane])
      }

      prove every lane in 0..half { group[k][lane] == columns(groups, lane)[8 * index + k] }
      for lane in 0..half { sizes[lane] = sizes[lane] +% u16(group[k][lane] != unusable) }
    }
  }

  sizes
}

// Returns a bit for each lane that differs from the next.
inline fn differences_in(rows: [block.Words]) -> u64 {
  claim every lane in 0..lanes - 1 {
    has_bit(result, lane) or every words in rows { words[lane] == words[lane + 1] }
  }

  var differences = u64(0)
  for words in rows {
    differences |= masks.bitmask_x64(lane => words[lane] != words[(lane + 1) % lanes])
  }

  differences
}

// The shortest sorting network for eight rows.
const sort_steps: [(Int, Int); 19] = [
  (0, 2),
  (1, 3),
  (4, 6),
  (5, 7),
  (0, 4),
  (1, 5),
  (2, 6),
  (3, 7),
  (0, 1),
  (2, 3),
  (4, 5),
  (6, 7),
  (2, 4),
  (3, 5),
  (1, 4),
  (3, 6),
  (1, 2),
  (3, 4),
  (5, 6),
]

// Batcher's odd-even merge of rows 0 to 7 with rows 8 to 15.
const merge_steps: [(Int, Int); 25] = [
  (0, 8),
  (1, 9),
  (2, 10),
  (3, 11),
  (4, 12),
  (5, 13),
  (6, 14),
  (7, 15),
  (4, 8),
  (5, 9),
  (6, 10),
  (7, 11),
  (2, 4),
  (3, 5),
  (6, 8),
  (7, 9),
  (10, 12),
  (11, 13),
  (1, 2),
  (3, 4),
  (5, 6),
  (7, 8),
  (9, 10),
  (11, 12),
  (13, 14),
]

inline fn sort_group(edit rows: Group) {
  claim every lane in 0..half { is_in_order(rows, lane) }
  claim every lane in 0..half { is_permutation(column(rows, lane), column(old rows, lane)) }

  for step in 0..19 {
    invariant every lane in 0..half {
      column(rows, lane) == after_steps(column(old rows, lane), sort_steps, step)
    }

    order_rows(edit rows, sort_steps[step].0, sort_steps[step].1)
  }

  prove every lane in 0..half { is_in_order(rows, lane) } by {
    the_network_sorts(column(old rows, lane))
  }
}

// Given two sorted groups, leaves each lane's eight least keys in `low`, and the rest in `high`.
inline fn merge_groups(edit low: Group, edit high: Group) {
  proved require every lane in 0..half { is_in_order(low, lane) and is_in_order(high, lane) }
  claim every lane in 0..half {
    is_in_order(low, lane)
      and is_in_order(high, lane)
      and low[7][lane] <= high[0][lane]
      and low[7][lane] <= (old low)[7][lane]
      and low[0][lane] == min((old low)[0][lane], (old high)[0][lane])
  }

  claim every lane in 0..half {
    is_permutation(
      column(low, lane) + column(high, lane),
      column(old low, lane) + column(old high, lane),
    )
  }

  var rows = [[unusable; half]; 16]
  for k in 0..8 { (rows[k], rows[k + 8]) = (low[k], high[k]) }
  spec joined = rows
  prove every lane in 0..half {
    column(joined, lane) == column(low, lane) + column(high, lane)
  }

  for step in 0..25 {
    invariant every lane in 0..half {
      column(rows, lane) == after_steps(column(joined, lane), merge_steps, step)
    }

    order_rows(edit rows, merge_steps[step].0, merge_steps[step].1)
  }

  prove every lane in 0..half { is_merged(column(rows, lane), column(joined, lane)) } by {
    the_network_merges(column(joined, lane))
  }

  for k in 0..8 { (low[k], high[k]) = (rows[k], rows[k + 8]) }
  prove every lane in 0..half { column(rows, lane) == column(low, lane) + column(high, lane) }
}

inline fn order_rows<n>(edit rows: [Keys; n], a: Int, b: Int) {
  claim every lane in 0..half {
    column(rows, lane) == with_ordered(column(old rows, lane), a, b)
  }

  for lane in 0..half {
    invariant every other in 0..half {
      every at in 0..n {
        rows[at][other]
          == if other < lane {
            with_ordered(column(old rows, other), a, b)[at]
          } else {
            (old rows)[at][other]
          }
      }
    }

    (rows[a][lane], rows[b][lane]) =
      (min(rows[a][lane], rows[b][lane]), max(rows[a][lane], rows[b][lane]))
  }
}

// Joins each lane's eight masts into a word, by twos, then fours, and then all eight.
inline fn spell(group: Group, edit words: [u64]) {
  require words.size == half
  claim every lane in 0..half { is_word(words[lane], group, lane) }

  var twos = [[u16(0); half]; 4], fours = [[u32(0); half]; 2]
  for k in 0..4 { twos[k] = join_masts(group[2 * k], group[2 * k + 1]) }
  for k in 0..2 { fours[k] = join_twos(twos[2 * k], twos[2 * k + 1]) }
  for lane in 0..half {
    invariant every done in 0..lane { is_word(words[done], group, done) }

    words[lane] = u64(fours[0][lane]) | (u64(fours[1][lane]) << 32)
    prove words[lane] == joined_masts(
      group[0][lane],
      group[1][lane],
      group[2][lane],
      group[3][lane],
      group[4][lane],
      group[5][lane],
      group[6][lane],
      group[7][lane],
    )
  }
}

inline fn join_masts(first: Keys, second: Keys) -> [u16; half] {
  claim every lane in 0..half { result[lane] == (first[lane] & 0xff) | (second[lane] <<% 8) }

  var twos = [u16(0); half]
  for lane in 0..half { twos[lane] = (first[lane] & 0xff) | (second[lane] <<% 8) }
  twos
}

inline fn join_twos(first: [u16; half], second: [u16; half]) -> [u32; half] {
  claim every lane in 0..half { result[lane] == u32(first[lane]) | (u32(second[lane]) << 16) }

  var fours = [u32(0); half]
  for lane in 0..half { fours[lane] = u32(first[lane]) | (u32(second[lane]) << 16) }
  fours
}
