// The rankings of up to 64 patches in a row, one in each vector lane.

pub const lanes = 64
pub type PatchCount = Int where 1 <= it <= lanes

// Eight bytes of each patch's ranking, with the first in the lowest bits.
pub type Words = [u64; lanes]

// Rankings are spelled as spelling.stet describes. Each is padded with zeros to `word_count` words,
// and has at least a mast of them. `sizes` counts masts. `run_ends` has a bit for each patch whose
// ranking differs from the next one's, and for the last patch.
pub data Block {
  words: List<Words> = [],
  word_count: Size = 0,
  sizes: [u16; lanes] = [0; lanes],
  run_ends: u64 = 0,
  patch_count: PatchCount = lanes,
}

// Makes room for rankings of up to `size` bytes, with the mast of zeros that ends them.
pub inline fn Block.make_room(edit self, size: Size) {
  @word_count = size / 8 + 1
  if @words.size < @word_count { @words.grow_to(@word_count, [0; lanes]) }
}

// `differences` has a bit for each lane whose ranking differs from that of the next.
pub inline fn Block.end_runs(edit self, differences: u64, patch_count: PatchCount) {
  last = u64(1) << (patch_count - 1)
  @run_ends = (differences & (last - 1)) | last
  @patch_count = patch_count
}
