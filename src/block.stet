// The rankings of up to 64 patches in a row, one in each vector lane.
import ./spelling { Spelled, Width, is_spelling, masts_in, size_of }

pub const lanes = 64
pub type PatchCount = Int where 1 <= it <= lanes

// Eight bytes of each patch's ranking, with the first in the lowest bits.
pub type Words = [u64; lanes]

// Rankings are spelled as spelling.stet describes. Each is padded with zeros to `word_count` words,
// and has at least a mast of them. `sizes` counts masts. `run_ends` has a bit for each patch whose
// ranking differs from the next one's, and for the last patch.
pub data Block {
  words: List<Words> = [],
  word_count: Size = 0,
  sizes: [u16; lanes] = [0; lanes],
  run_ends: u64 = 0,
  patch_count: PatchCount = lanes,
}

pub spec fn byte_of(word: u64, at: Int) -> u8 {
  opaque
  if 0 <= at < 8 { u8.wrap(word >> (8 * at)) } else { 0 }
}

// Byte `at` of one lane.
pub spec fn lane_byte(words: [Words], lane: Int, at: Int) -> u8 {
  if 0 <= lane < lanes and 0 <= at < 8 * words.size {
    byte_of(words[at / 8][lane], at % 8)
  } else {
    0
  }
}

pub spec fn lane_bytes(words: [Words], lane: Int, size: Int) -> [u8] {
  claim result.size == max(size, 0)
  claim every at in 0..size { result[at] == lane_byte(words, lane, at) }

  range_list(0, size).map(at => lane_byte(words, lane, at))
}

pub spec fn Block.spelling(self, lane: Int, width: Width) -> [u8] {
  lane_bytes(@words, lane, size_of(@sizes.get(lane) else 0, width))
}

pub spec fn Block.ranking(self, lane: Int, width: Width) -> [u16] {
  masts_in(@spelling(lane, width), width)
}

// Each patch's ranking, with the people on it.
pub spec fn Block.patches(self, crowd: [u16], width: Width) -> [Spelled] {
  claim result.size == crowd.size
  claim every lane, people in crowd {
    result[lane] == Spelled { bytes: @spelling(lane, width), crowd: people }
  }

  range_list(0, crowd.size)
    .map(lane => Spelled { bytes: @spelling(lane, width), crowd: crowd[lane] })
}

// A lane spells a ranking, and has only zeros after it.
pub spec fn Block.is_padded(self, lane: Int, width: Width) -> Bool {
  size = size_of(@sizes.get(lane) else 0, width)
  is_spelling(@spelling(lane, width), width)
    and size + width <= 8 * @word_count
    and every at in size..8 * @word_count { lane_byte(@words, lane, at) == 0 }
}

// The last patch ends a run, and no run has two different rankings.
pub spec fn Block.has_runs(self, width: Width) -> Bool {
  has_bit(@run_ends, @patch_count - 1)
    and (every lane in @patch_count..lanes { not has_bit(@run_ends, lane) })
    and every lane in 0..@patch_count - 1 {
      has_bit(@run_ends, lane) or @spelling(lane, width) == @spelling(lane + 1, width)
    }
}

pub spec fn Block.is_sound(self, width: Width) -> Bool {
  @word_count <= @words.size
    and @has_runs(width)
    and every lane in 0..lanes { @is_padded(lane, width) }
}

// Makes room for rankings of up to `size` bytes, with the mast of zeros that ends them.
pub inline fn Block.make_room(edit self, size: Size) {
  @word_count = size / 8 + 1
  if @words.size < @word_count { @words.grow_to(@word_count, [0; lanes]) }
}

// `differences` has a bit for each lane whose ranking differs from that of the next.
pub inline fn Block.end_runs(edit self, differences: u64, patch_count: PatchCount) {
  claim identical(self, Block { ..old self, run_ends: @run_ends, patch_count })
  claim every lane in 0..lanes {
    has_bit(@run_ends, lane)
      == (lane == patch_count - 1 or (lane < patch_count and has_bit(differences, lane)))
  }

  last = u64(1) << (patch_count - 1)
  @run_ends = (differences & (last - 1)) | last
  @patch_count = patch_count
}

pub proof fn zero_has_no_bytes() {
  claim every at in 0..8 { byte_of(0, at) == 0 }
}
