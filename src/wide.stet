// Ranks the usable masts at each patch, where levels and mast numbers may each take two bytes. That
// suits any site, but most can use its quicker partner, narrow.stet.
//
// Patches are ranked 64 at a time, one in each vector lane. A mast's signal and its number are
// folded into one key, so a sorting network of vector minimums and maximums puts every lane in
// order with no branch that depends on a signal.
part proofs/wide

import masks
import ./block { Block, PatchCount, byte_of, lane_byte, lanes }
import ./mast { Level, Mast, max_masts }
import ./rule { is_ranking, is_usable, levels_at }
import ./spelling { Width, size_of }

// One key for each patch of a block.
type Keys = [u32; lanes]

// The key of a mast that a patch can't use. It sorts after all the others.
const unusable: u32 = 0

// Of two keys, the greater belongs to the mast that the patch prefers.
inline fn key_of(mast: Mast, level: Level, threshold: Level) -> u32 {
  if level > threshold { (u32(level) << 16) | u32(u16(0) -% mast) } else { unusable }
}

// Returns 0 for an unusable key.
inline fn mast_of(key: u32) -> Mast { u16(0) -% u16.wrap(key) }

// A patch can use a mast exactly when its signal is above the threshold.
pub proof fn only_a_signal_above_the_threshold_is_usable(
  mast: Mast,
  level: Level,
  threshold: Level,
) {
  claim (key_of(mast, level, threshold) != unusable) == (level > threshold) by bits
  claim if level > threshold { mast_of(key_of(mast, level, threshold)) == mast } by bits
}

// The stronger of two usable masts comes first, and in a tie, the one with the lower number.
pub proof fn keys_follow_the_rule(
  a: Mast,
  a_level: Level,
  b: Mast,
  b_level: Level,
  threshold: Level,
) {
  require a >= 1, b >= 1, a_level > threshold, b_level > threshold
  claim (key_of(a, a_level, threshold) > key_of(b, b_level, threshold))
    == (a_level > b_level or (a_level == b_level and a < b)) by bits
}

// This is kept from one block to the next.
pub type Scratch { rows: List<Keys> = [] }

pub fn Scratch.new() -> Scratch { Scratch {} }

// Ranks the block of patches from `start`. `signals[0]` has mast 1's levels.
pub inline fn rank_block(
  signals: [List<Level>],
  start: Size,
  patch_count: PatchCount,
  threshold: Level,
  edit scratch: Scratch,
  edit ranked: Block,
) {
  require signals.size <= max_masts
  spec spelled_width = spelling.width_for(Mast(signals.size))

  // Each patch's ranking has just the masts that are above the threshold there, strongest first,
  // and a tie goes to the lower number.
  claim every lane in 0..patch_count {
    is_ranking(ranked.ranking(lane, spelled_width), levels_at(signals, start + lane), threshold)
  }

  claim ranked.patch_count == patch_count and ranked.is_sound(spelled_width)

  width = spelling.width_for(Mast(signals.size))
  scratch.rows.grow_to(signals.size, [unusable; lanes])
  edit rows = scratch.rows[..]
  row_count = load_keys(signals, start, patch_count, threshold, edit rows)
  spec loaded = rows[..row_count]
  sort_lanes(edit rows[..row_count])
  spec sorted = rows[..row_count]
  prove every lane in 0..lanes {
    are_sorted_keys(column(sorted, lane), lane_levels(signals, start, patch_count, lane), threshold)
  } by {
    sorting_keeps_keys(
      column(sorted, lane),
      column(loaded, lane),
      lane_levels(signals, start, patch_count, lane),
      threshold,
    )
  }

  spell(rows[..row_count], width, patch_count, edit ranked)
  prove every lane in 0..patch_count {
    is_ranking(ranked.ranking(lane, width), levels_at(signals, start + lane), threshold)
  } by {
    sorted_keys_are_the_ranking(
      column(sorted, lane),
      ranked.ranking(lane, width),
      lane_levels(signals, start, patch_count, lane),
      threshold,
    )
  }
}

// Fills a row for each mast that some patch of the block can use, and returns how many it filled.
// On a large site most masts are out of reach, and so are never sorted.
simd fn load_keys(
  signals: [List<Level>],
  start: Size,
  block_size: Size,
  threshold: Level,
  edit rows: [Keys],
) -> Size {
  proved require signals.size <= max_masts, block_size <= lanes
  claim result <= rows.size and result <= signals.size and rows.size == old rows.size
  claim every lane in 0..lanes {
    are_keys(
      column(rows[..result], lane),
      lane_levels(signals, start, block_size, lane),
      threshold,
      signals.size,
    )
  }

  var row_count = 0
  for index, signal in signals {
    invariant every lane in 0..lanes {
      are_keys(
        column(rows[..row_count], lane),
        lane_levels(signals, start, block_size, lane),
        threshold,
        index,
      )
    }

    // A level of 0 is never above the threshold, so it pads the last block.
    var levels = [Level(0); lanes]
    if block_size == lanes {
      whole = signal[start..start + lanes]
      for lane in 0..lanes { levels[lane] = whole[lane] }
    } else {
      levels[..block_size].copy_from(signal[start..start + block_size])
    }

    var strongest = Level(0)
    for level in levels { strongest = max(strongest, level) }
    prove every lane in 0..lanes { levels[lane] <= strongest }
    if strongest <= threshold { continue }

    mast = Mast(index + 1)
    spec before = rows[..row_count]
    edit row = rows[row_count]
    for lane in 0..lanes { row[lane] = key_of(mast, levels[lane], threshold) }
    prove every lane in 0..lanes {
      are_keys(
        column(rows[..row_count + 1], lane),
        lane_levels(signals, start, block_size, lane),
        threshold,
        index + 1,
      )
    } by {
      prove column(rows[..row_count + 1], lane)
        == column(before, lane) + [key_of(mast, levels[lane], threshold)]
    }

    row_count += 1
  }

  row_count
}

// Sorts each lane, greatest key first, by Batcher's merge exchange (Knuth's algorithm 5.2.2 M).
simd fn sort_lanes(edit rows: [Keys]) {
  proved require rows.size <= max_masts
  claim every lane in 0..lanes { is_permutation(column(rows, lane), column(old rows, lane)) }
  claim every lane in 0..lanes { is_ordered(column(rows, lane), 1) }

  if rows.size < 2 { return }

  top_bit = 1 << (u64(rows.size - 1).bit_width() - 1)
  prove is_bit(top_bit) and rows.size <= 2 * top_bit by bits
  var bit = top_bit
  while bit > 0 {
    invariant bit == 0 or (is_bit(bit) and bit <= top_bit)
    invariant every lane in 0..lanes { is_ordered(column(rows, lane), max(2 * bit, 1)) }

    var distance = bit, side = 0, merging = top_bit
    loop {
      invariant is_bit(merging) and bit <= merging

      invariant if side == 0 {
        distance == bit
          and merging == top_bit
          and every lane in 0..lanes { is_ordered(column(rows, lane), 2 * bit) }
      } else {
        side == bit
          and distance == 2 * merging - bit
          and is_bit(2 * merging)
          and every lane in 0..lanes { is_merging(column(rows, lane), bit, 4 * merging - bit) }
      }

      spec before = rows
      prove every at in 0..rows.size {
        is_on(at + distance, bit, side) != is_on(at, bit, side)
      } by {
        sides_at(at, bit, if side == 0 { bit } else { 2 * merging })
      }

      exchange(edit rows, bit, side, distance)
      prove every lane in 0..lanes { is_merging(column(rows, lane), bit, 2 * merging - bit) } by {
        if side == 0 {
          first_pass(column(rows, lane), column(before, lane), bit)
        } else {
          later_pass(column(rows, lane), column(before, lane), bit, 2 * merging)
        }
      }

      if merging == bit { break }
      proof halves(bit, merging)
      (distance, side, merging) = (merging - bit, bit, merging / 2)
    }

    proof if bit > 1 { halves(1, bit) }
    bit /= 2
  }
}

// Orders each row whose number has `side` at `bit` with the row that's `distance` after it.
inline fn exchange(edit rows: [Keys], bit: Int, side: Int, distance: Int) {
  proved require rows.size <= max_masts, is_bit(bit), crosses(rows.size, bit, side, distance)
  claim every lane in 0..lanes { is_permutation(column(rows, lane), column(old rows, lane)) }
  claim every lane in 0..lanes {
    is_exchanged(column(rows, lane), column(old rows, lane), bit, side, distance, rows.size)
  }

  for upper in 0..rows.size - distance {
    invariant every lane in 0..lanes {
      is_exchanged(column(rows, lane), column(old rows, lane), bit, side, distance, upper)
    }

    prove is_on(upper, bit, side) == (upper & bit == side)
    if upper & bit != side { continue }
    order_rows(edit rows, upper, upper + distance)
  }
}

inline fn order_rows(edit rows: [Keys], upper: Int, lower: Int) {
  proved require 0 <= upper < lower < rows.size
  claim every lane in 0..lanes {
    column(rows, lane)
      == column(old rows, lane)
        .with_item_at(upper, max((old rows)[upper][lane], (old rows)[lower][lane]))
        .with_item_at(lower, min((old rows)[upper][lane], (old rows)[lower][lane]))
  }

  claim every lane in 0..lanes { is_permutation(column(rows, lane), column(old rows, lane)) }

  rows.edit_two(upper, lower, (edit first, edit second) => {
    for lane in 0..lanes {
      (first[lane], second[lane]) = (max(first[lane], second[lane]), min(first[lane], second[lane]))
    }
  })
}

// Makes a block hold the masts of sorted rows.
simd fn spell(rows: [Keys], width: Width, patch_count: PatchCount, edit ranked: Block) {
  proved require rows.size <= max_masts
  proved require every lane in 0..lanes { can_be_spelled(column(rows, lane), width) }
  claim ranked.patch_count == patch_count and ranked.is_sound(width)
  claim every lane in 0..lanes {
    are_masts_of(ranked.ranking(lane, width), column(rows, lane))
  }

  ranked.make_room(rows.size * width)
  ranked.words[..ranked.word_count].fill([0; lanes])
  proof block.zero_has_no_bytes()

  var sizes = [u32(0); lanes], differences = [u32(0); lanes]
  for depth, row in rows {
    invariant every lane in 0..lanes { usable_end(column(rows, lane), depth, sizes[lane]) }
    invariant every lane in 0..lanes - 1 {
      if mast_of(differences[lane]) == 0 {
        agree(column(rows, lane), column(rows, lane + 1), depth)
      }
    }

    spec before = ranked.words
    edit words = ranked.words[depth * width / 8]
    for lane in 0..lanes {
      words[lane] = with_mast(words[lane], depth * width % 8, mast_of(row[lane]), width)
    }

    prove every lane in 0..lanes {
      is_spelled(ranked.words, 8 * ranked.word_count, lane, column(rows, lane), depth + 1, width)
    } by {
      one_more_mast(
        ranked.words,
        before,
        8 * ranked.word_count,
        lane,
        column(rows, lane),
        depth,
        width,
      )
    }

    for lane in 0..lanes { sizes[lane] = sizes[lane] +% u32(row[lane] != unusable) }
    spec earlier = differences
    for lane in 0..lanes - 1 { differences[lane] |= row[lane] ^ row[lane + 1] }
    prove every lane in 0..lanes - 1 {
      if mast_of(differences[lane]) == 0 {
        mast_of(earlier[lane]) == 0 and mast_of(row[lane]) == mast_of(row[lane + 1])
      }
    } by {
      no_difference(earlier[lane], row[lane], row[lane + 1])
    }
  }

  for lane in 0..lanes { ranked.sizes[lane] = u16(sizes[lane]) }
  ranked.end_runs(masks.bitmask_x64(lane => mast_of(differences[lane]) != 0), patch_count)
  prove every lane in 0..lanes {
    ranked.is_padded(lane, width) and are_masts_of(ranked.ranking(lane, width), column(rows, lane))
  } by {
    lane_is_spelled(ranked, lane, column(rows, lane), width)
  }

  prove every lane in 0..patch_count - 1 {
    has_bit(ranked.run_ends, lane)
      or ranked.spelling(lane, width) == ranked.spelling(lane + 1, width)
  } by {
    if not has_bit(ranked.run_ends, lane) {
      lanes_agree(ranked, lane, column(rows, lane), column(rows, lane + 1), width)
    }
  }
}

// Puts a mast in a word from byte `at`, where there were zeros.
inline fn with_mast(word: u64, at: Size, mast: Mast, width: Width) -> u64 {
  bytes = if width == 1 { u32(mast) } else { (u32(mast) >> 8) | ((u32(mast) & 0xff) << 8) }
  word | (u64(bytes) <<% (8 * at))
}
