// The site's map, kept only as runs of ranking numbers.
//
// The map is cut into bands, so that each core can take its own. A band's runs go in reading order,
// and on from the end of one row to the next. Each is a word of 32 bits, low byte first, with a
// ranking's number at the top and one less than the run's length at the bottom.
part proofs/run_map

import masks
import ./ground { Ground, Legend, Stretch, patches_in }
import ./repeats { repeated, repeats_join }
import ./varint { Damaged }

// There's always the empty ranking, and every number has to fit in a word.
pub type RankingCount = Int where 1 <= it <= 1 << 32

// How many bits of a word are for the length. A run that's too long for them takes several words.
pub type LengthBits = Int where 0 <= it <= 16

pub const word_size = 4
const lanes = 32

pub fn length_bits(ranking_count: RankingCount) -> LengthBits {
  min(32 - u64(ranking_count - 1).bit_width(), 16)
}

// Each patch's ranking number, for the runs before byte `end`.
pub spec fn numbers_in(band: [u8], end: Int, bits: LengthBits) -> [Int] {
  if not word_size <= end <= band.size { return [] }

  word = band.load_le32(end - word_size)
  numbers_in(band, end - word_size, bits) + repeated(number_of(word, bits), length_of(word, bits))
}

pub spec fn number_of(word: u32, bits: LengthBits) -> Int {
  opaque
  word >> bits
}

pub spec fn length_of(word: u32, bits: LengthBits) -> Int {
  opaque

  claim 1 <= result <= 65_536

  Int(word & u32((1 << bits) - 1)) + 1
}

pub spec fn ground_of(band: [u8], legend: Legend) -> [Ground] {
  require legend.ranking_count() <= 1 << 32

  numbers_in(band, band.size, length_bits(legend.ranking_count()))
    .map(number => legend.ground_at(number))
}

// Stores a run at `at`, and moves past it.
pub inline fn store_run(
  edit band: [u8],
  edit at: Size,
  number: u32,
  length: Size,
  bits: LengthBits,
) {
  claim numbers_in(band, at, bits)
    == numbers_in(old band, old at, bits) + repeated(Int(number), length)
  claim at <= band.size

  var left = length
  while left > 1 << bits {
    store_word(edit band, edit at, number, 1 << bits, bits)
    left -= 1 << bits
  }

  store_word(edit band, edit at, number, left, bits)
}

inline fn store_word(edit band: [u8], edit at: Size, number: u32, length: Size, bits: LengthBits) {
  proved require length <= 1 << bits
  claim numbers_in(band, at, bits)
    == numbers_in(old band, old at, bits) + repeated(Int(number), length)
  claim at <= band.size

  word = (number << bits) | u32(length - 1)
  prove number_of(word, bits) == number and length_of(word, bits) == length
  band.store_le32(at, word)
  at += word_size
}

// Turns a band of `patch_count` patches into ground. Neighbors' rankings mostly begin alike, and so
// are in the same range of the legend. Such runs are passed over many at a time.
pub simd fn stretches(band: [u8], patch_count: Size, legend: Legend) -> List<Stretch> {
  // Each patch gets its ranking's ground.
  claim if succeeds {
    legend.ranking_count() <= 1 << 32 and patches_in(result) == ground_of(band, legend)
  }

  claim if succeeds { patches_in(result).size == patch_count }

  if band.size % word_size != 0 { fail Damaged {} }

  bits = length_bits(legend.ranking_count())
  var found = List<Stretch>(), at: Size = 0, covered = 0
  while at < band.size {
    invariant at % word_size == 0 and at <= band.size and covered == numbers_in(band, at, bits).size
    invariant patches_in(found)
      == numbers_in(band, at, bits).map(number => legend.ground_at(number))

    range = legend.range_of(band.load_le32(at) >> bits)
    (lowest, highest) = (u32(range.start << bits), u32((range.end << bits) - 1))
    spec (start, before) = (at, found)
    length = pass_runs(band, edit at, lowest, highest, bits)
    proof runs_have_one_ground(band, start, at, bits, legend, range)
    if edit found.last() is some(last) and last.ground == range.ground {
      last.length += length
    } else {
      found.push(Stretch { ground: range.ground, length })
    }

    prove patches_in(found) == patches_in(before) + repeated(range.ground, length) by {
      if found.size == before.size { ground.last_stretch_grows(found, before, length) }
    }

    covered += length
  }

  if covered != patch_count { fail Damaged {} }
  found
}

// Moves past the words that are in `lowest..=highest`, and returns their runs' total length.
inline fn pass_runs(
  band: [u8],
  edit at: Size,
  lowest: u32,
  highest: u32,
  bits: LengthBits,
) -> Size {
  proved require at % word_size == 0, at <= band.size, lowest <= highest
  claim are_within(band, old at, at, lowest, highest)
  claim numbers_in(band, at, bits).size == numbers_in(band, old at, bits).size + result

  length_mask = u32((1 << bits) - 1)
  var length = 0
  while at + lanes * word_size <= band.size {
    invariant are_within(band, old at, at, lowest, highest)
    invariant numbers_in(band, at, bits).size == numbers_in(band, old at, bits).size + length

    var words = [u32(0); lanes], extra = u32(0)
    for lane in 0..lanes { words[lane] = band.load_le32(at + lane * word_size) }
    outside = masks.bitmask_x32(lane => words[lane] -% lowest > highest -% lowest)
    count = u32(outside.trailing_zeros())

    for lane in 0..lanes {
      invariant extra <= 65_535 * lane
      invariant numbers_in(band, at + word_size * min(lane, count), bits).size
        == numbers_in(band, at, bits).size + min(lane, count) + extra

      prove Int(words[lane] & length_mask) + 1 == length_of(words[lane], bits)
      extra = extra +% if u32(lane) < count { words[lane] & length_mask } else { 0 }
    }

    prove every word in at / word_size..at / word_size + count {
      lowest <= band.load_le32(word_size * word) <= highest
    } by {
      prove band.load_le32(word_size * word) == words[word - at / word_size]
    }

    length += Int(count) + Int(extra)
    if outside != 0 {
      at += Int(count) * word_size
      return length
    }

    at += lanes * word_size
  }

  while band.le32(at) is some(word) and lowest <= word <= highest {
    invariant are_within(band, old at, at, lowest, highest)
    invariant numbers_in(band, at, bits).size == numbers_in(band, old at, bits).size + length

    length += Int(word & length_mask) + 1
    at += word_size
  }

  length
}
