// Why passing over many runs at a time gives each patch its own ground.
part of run_map

// The bytes `start..end` are whole words, each in `lowest..=highest`.
spec fn are_within(band: [u8], start: Int, end: Int, lowest: Int, highest: Int) -> Bool {
  0 <= start <= end <= band.size
    and start % word_size == 0
    and end % word_size == 0
    and every word in start / word_size..end / word_size {
      lowest <= band.load_le32(word_size * word) <= highest
    }
}

proof fn runs_have_one_ground(
  band: [u8],
  start: Int,
  end: Int,
  bits: LengthBits,
  legend: Legend,
  range: ground.Range,
) {
  require range.start < range.end <= 1 << 32
  require are_within(band, start, end, range.start << bits, (range.end << bits) - 1)
  require every number in range.start..range.end { legend.ground_at(number) == range.ground }
  decreases end

  spec length = numbers_in(band, end, bits).size - numbers_in(band, start, bits).size
  claim length >= 0
  claim numbers_in(band, end, bits).map(number => legend.ground_at(number))
    == numbers_in(band, start, bits).map(number => legend.ground_at(number))
      + repeated(range.ground, length)

  if start < end {
    word = band.load_le32(end - word_size)
    runs_have_one_ground(band, start, end - word_size, bits, legend, range)
    repeats_join(range.ground, length - length_of(word, bits), length_of(word, bits))
  }
}

pub proof fn earlier_runs_stay(band: [u8], before: [u8], end: Int, bits: LengthBits) {
  require end <= band.size, end <= before.size, every at in 0..end { band[at] == before[at] }
  decreases max(end, 0)
  claim numbers_in(band, end, bits) == numbers_in(before, end, bits)

  if end >= word_size { earlier_runs_stay(band, before, end - word_size, bits) }
}
