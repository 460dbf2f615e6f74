// Ranks the usable masts at each patch of any site. Most sites can use narrow.stet instead.
//
// Patches are ranked 64 at a time, one in each vector lane. A mast's signal and its number are
// folded into one key, so a sorting network of vector minimums and maximums puts every lane in
// order with no branch that depends on a signal.
import masks
import ./block { Block, PatchCount, lanes }
import ./spelling { Width }

// Masts are numbered from 1. The limit is what fits in a key beside a level.
pub const max_masts = 65_535
pub type Mast = u16

// A signal's strength, on any scale where higher is stronger.
pub type Level = u16

// One key for each patch of a block.
type Keys = [u32; lanes]

// The key of a mast that a patch can't use. It sorts after all the others.
const unusable: u32 = 0

// Of two keys, the greater belongs to the mast that the patch prefers.
inline fn key_of(mast: Mast, level: Level, threshold: Level) -> u32 {
  if level > threshold { (u32(level) << 16) | u32(u16(0) -% mast) } else { unusable }
}

// Returns 0 for an unusable key.
inline fn mast_of(key: u32) -> Mast { u16(0) -% u16.wrap(key) }

// A patch can use a mast exactly when its signal is above the threshold.
pub proof fn only_a_signal_above_the_threshold_is_usable(
  mast: Mast,
  level: Level,
  threshold: Level,
) {
  claim (key_of(mast, level, threshold) != unusable) == (level > threshold) by bits
  claim if level > threshold { mast_of(key_of(mast, level, threshold)) == mast } by bits
}

// The stronger of two usable masts comes first, and in a tie, the one with the lower number.
pub proof fn keys_follow_the_rule(
  a: Mast,
  a_level: Level,
  b: Mast,
  b_level: Level,
  threshold: Level,
) {
  require a >= 1, b >= 1, a_level > threshold, b_level > threshold
  claim (key_of(a, a_level, threshold) > key_of(b, b_level, threshold))
    == (a_level > b_level or (a_level == b_level and a < b)) by bits
}

// Ranks a strip of `size` patches, and passes `visit` each block's start and rankings, in order.
// `signals[0]` has mast 1's levels.
pub fn each_block(signals: [List<Level>], size: Size, threshold: Level, visit: fn(Size, Block)) {
  require signals.size <= max_masts

  width = spelling.width_for(Mast(signals.size))
  var rows = List.filled(signals.size, [unusable; lanes]), ranked = Block {}
  for start in 0..size by lanes {
    patch_count = min(lanes, size - start)
    row_count = load_keys(signals, start, patch_count, threshold, edit rows)
    sort_lanes(edit rows[..row_count])
    spell(rows[..row_count], width, patch_count, edit ranked)
    visit(start, ranked)
  }
}

// Fills a row for each mast that some patch of the block can use, and returns how many it filled.
// On a large site most masts are out of reach, and so are never sorted.
simd fn load_keys(
  signals: [List<Level>],
  start: Size,
  block_size: Size,
  threshold: Level,
  edit rows: [Keys],
) -> Size {
  var row_count = 0
  for index, signal in signals {
    // A level of 0 is never above the threshold, so it pads the last block.
    var levels = [Level(0); lanes]
    if block_size == lanes {
      whole = signal[start..start + lanes]
      for lane in 0..lanes { levels[lane] = whole[lane] }
    } else {
      levels[..block_size].copy_from(signal[start..start + block_size])
    }

    var strongest = Level(0)
    for level in levels { strongest = max(strongest, level) }
    if strongest <= threshold { continue }

    mast = Mast(index + 1)
    edit row = rows[row_count]
    for lane in 0..lanes { row[lane] = key_of(mast, levels[lane], threshold) }
    row_count += 1
  }

  row_count
}

// Sorts each lane, greatest key first, by Batcher's merge exchange (Knuth's algorithm 5.2.2 M).
simd fn sort_lanes(edit rows: [Keys]) {
  if rows.size < 2 { return }

  top_bit = 1 << (u64(rows.size - 1).bit_width() - 1)
  var bit = top_bit
  while bit > 0 {
    var distance = bit, side = 0, merging = top_bit
    loop {
      for upper in 0..rows.size - distance {
        if upper & bit != side { continue }
        rows.edit_two(upper, upper + distance, (edit first, edit second) => {
          for lane in 0..lanes {
            (first[lane], second[lane]) =
              (max(first[lane], second[lane]), min(first[lane], second[lane]))
          }
        })
      }

      if merging == bit { break }
      (distance, side, merging) = (merging - bit, bit, merging / 2)
    }

    bit /= 2
  }
}

// Makes a block hold the masts of sorted rows.
simd fn spell(rows: [Keys], width: Width, patch_count: PatchCount, edit ranked: Block) {
  ranked.make_room(rows.size * width)
  ranked.words[..ranked.word_count].fill([0; lanes])

  var sizes = [u32(0); lanes], differences = [u32(0); lanes]
  for depth, row in rows {
    edit words = ranked.words[depth * width / 8]
    shift = depth * width % 8 * 8
    for lane in 0..lanes {
      mast = u32(mast_of(row[lane]))
      bytes = if width == 1 { mast } else { (mast >> 8) | ((mast & 0xff) << 8) }
      words[lane] |= u64(bytes) <<% shift
    }

    for lane in 0..lanes { sizes[lane] = sizes[lane] +% u32(row[lane] != unusable) }
    for lane in 0..lanes - 1 { differences[lane] |= row[lane] ^ row[lane + 1] }
  }

  for lane in 0..lanes { ranked.sizes[lane] = u16(sizes[lane]) }
  ranked.end_runs(masks.bitmask_x64(lane => mast_of(differences[lane]) != 0), patch_count)
}
