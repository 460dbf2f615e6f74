// The site's map, kept only as runs of ranking numbers.
//
// The map is cut into bands, so that each core can take its own. A band's runs go in reading order,
// and on from the end of one row to the next. Each is a word of 32 bits, low byte first, with a
// ranking's number at the top and one less than the run's length at the bottom.
import masks
import ./ground { Legend, Stretch }
import ./varint { Damaged }

// There's always the empty ranking, and every number has to fit in a word.
pub type RankingCount = Int where 1 <= it <= 1 << 32

// How many bits of a word are for the length. A run that's too long for them takes several words.
pub type LengthBits = Int where 0 <= it <= 16

pub const word_size = 4
const lanes = 32

pub fn length_bits(ranking_count: RankingCount) -> LengthBits {
  min(32 - u64(ranking_count - 1).bit_width(), 16)
}

// Stores a run at `at`, and moves past it.
pub inline fn store_run(
  edit band: [u8],
  edit at: Size,
  number: u32,
  length: Size,
  bits: LengthBits,
) {
  var left = length
  while left > 1 << bits {
    band.store_le32(at, (number << bits) | u32((1 << bits) - 1))
    (at, left) = (at + word_size, left - (1 << bits))
  }

  band.store_le32(at, (number << bits) | u32(left - 1))
  at += word_size
}

// Turns a band of `patch_count` patches into ground. Neighbors' rankings mostly begin alike, and so
// are in the same range of the legend. Such runs are passed over many at a time.
pub simd fn stretches(band: [u8], patch_count: Size, legend: Legend) -> List<Stretch> {
  if band.size % word_size != 0 { fail Damaged {} }

  bits = length_bits(legend.ranking_count())
  length_mask = u32((1 << bits) - 1)
  var found = List<Stretch>(), at: Size = 0, covered = 0
  while at < band.size {
    range = legend.range_of(band.load_le32(at) >> bits)
    (lowest, highest) = (u32(range.start << bits), u32((range.end << bits) - 1))
    length = pass_runs(band, edit at, lowest, highest, length_mask)
    if edit found.last() is some(last) and last.ground == range.ground {
      last.length += length
    } else {
      found.push(Stretch { ground: range.ground, length })
    }

    covered += length
  }

  if covered != patch_count { fail Damaged {} }
  found
}

// Moves past the words that are in `lowest..=highest`, and returns their runs' total length.
inline fn pass_runs(
  band: [u8],
  edit at: Size,
  lowest: u32,
  highest: u32,
  length_mask: u32,
) -> Size {
  var length = 0
  while at + lanes * word_size <= band.size {
    var words = [u32(0); lanes], extra = u32(0)
    for lane in 0..lanes { words[lane] = band.load_le32(at + lane * word_size) }
    outside = masks.bitmask_x32(lane => words[lane] -% lowest > highest -% lowest)
    count = u32(outside.trailing_zeros())
    for lane in 0..lanes {
      extra = extra +% if u32(lane) < count { words[lane] & length_mask } else { 0 }
    }

    length += Int(count) + Int(extra)
    if outside != 0 {
      at += Int(count) * word_size
      return length
    }

    at += lanes * word_size
  }

  while band.le32(at) is some(word) and lowest <= word <= highest {
    length += Int(word & length_mask) + 1
    at += word_size
  }

  length
}
