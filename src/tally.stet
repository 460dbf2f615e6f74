// Merges the identical rankings in one part of the site, and adds up the crowd that has each.
//
// Parts are tallied on separate cores, so a ranking's number here means nothing outside its tally.
// A tally only saves work for the sort, which merges whatever is left. So it looks for a ranking in
// one place, and if it isn't there, counts it as new.
import masks
import ./block { Block, Words, lanes }
import ./bucket { Bucket, Ranking }
import ./spelling { Width }

// With no more patches than this, a ranking's number fits in 16 bits and its crowd in 32.
pub const max_patches = 1 << 16

// Each run's ranking number, in reading order, and each block's `run_ends`.
pub data Runs { numbers: List<u16> = [], ends: List<u64> = [] }

// The buckets are in order of mast, and rankings are numbered through them in turn.
pub data Tally { buckets: List<Bucket>, runs: Runs }

const slot_bits = 15

// The lists are longer than what's in them, so that a block can be added without a test for room.
// `slots` has the number of the latest ranking with each hash.
pub type Counter {
  width: Width,
  bytes: List<u8> = [],
  byte_count: Size = 0,
  rankings: List<Ranking> = [],
  ranking_count: Size = 0,
  slots: List<u16>,
  runs: Runs = Runs {},
  run_count: Size = 0,
}

pub fn Counter.new(width: Width) -> Counter {
  Counter { width, slots: List.filled(1 << slot_bits, 0) }
}

// Adds the next patches, which have `crowd` on them.
pub simd fn Counter.add(edit self, block: Block, crowd: [u16]) {
  require crowd.size == block.patch_count

  words = block.words[..block.word_count]
  @bytes.grow_to(@byte_count + 8 * words.size * lanes + bucket.slack, 0)
  @rankings.grow_to(@ranking_count + lanes, Ranking { start: 0, size: 0, crowd: 0 })
  @runs.numbers.grow_to(@run_count + lanes, 0)
  @runs.ends.push(block.run_ends)

  // Each of these cases is compiled for its own number of words.
  match words.size {
    1 => @add_runs(block, words[..1], crowd)
    2 => @add_runs(block, words[..2], crowd)
    3 => @add_runs(block, words[..3], crowd)
    4 => @add_runs(block, words[..4], crowd)
    5 => @add_runs(block, words[..5], crowd)
    else => @add_runs(block, words, crowd)
  }
}

// Whether a ranking is new is hard to predict. So each is written down as if it were, and then the
// counts move past it or they don't.
inline fn Counter.add_runs(edit self, block: Block, words: [Words], crowd: [u16]) {
  slots = slots_of(words)
  var crowd_through = [u32(0); lanes], total = u32(0)
  for lane, people in crowd {
    total += people
    crowd_through[lane] = total
  }

  edit bytes = @bytes[..]
  edit rankings = @rankings[..]
  edit latest = @slots[..1 << slot_bits]
  edit numbers = @runs.numbers[..]
  var at = @byte_count, count = @ranking_count, run = @run_count
  var ends = block.run_ends, crowd_before = u32(0)
  while ends != 0 {
    lane = masks.first_set_bit(ends)
    ends = masks.clear_first_set_bit(ends)
    rankings[count] = Ranking { start: at, size: u32(block.sizes[lane]) * u32(@width), crowd: 0 }

    // The words include the zeros that end a ranking, so a longer one can't pass for it.
    known = Size(latest[slots[lane]])
    known_start = rankings[known].start
    var difference = u64(known == count)
    for index, row in words {
      bytes.store_le64(at + 8 * index, row[lane])
      difference |= row[lane] ^ bytes.load_le64(known_start + 8 * index)
    }

    is_new = Int(difference != 0)
    number = known + is_new * (count - known)
    rankings[number].crowd += crowd_through[lane] - crowd_before
    (latest[slots[lane]], numbers[run]) = (u16(number), u16(number))
    (at, count, run) = (at + is_new * 8 * words.size, count + is_new, run + 1)
    crowd_before = crowd_through[lane]
  }

  (@byte_count, @ranking_count, @run_count) = (at, count, run)
}

// Words of zeros add nothing to a hash, so it doesn't depend on the padding.
inline fn slots_of(words: [Words]) -> [u16; lanes] {
  var hashes = [u64(0); lanes], slots = [u16(0); lanes]
  for row in reverse words {
    for lane in 0..lanes {
      mixed = hashes[lane] ^ row[lane]
      hashes[lane] = (mixed ^ (mixed >> 29)) *% 0x9e37_79b9_7f4a_7c15
    }
  }

  for lane in 0..lanes { slots[lane] = u16(hashes[lane] >> (64 - slot_bits)) }
  slots
}

pub fn Counter.finish(take self, mast_count: Size) -> Tally {
  rankings = @rankings[..@ranking_count]
  first_masts = rankings.map(ranking => spelling.mast_at(@bytes, ranking.start, @width))

  // This is a counting sort. `ends[mast]` begins as the start of that mast's rankings.
  var ends = List.filled(mast_count + 2, 0)
  for mast in first_masts { ends[Int(mast) + 1] += 1 }
  for mast in 1..ends.size { ends[mast] += ends[mast - 1] }

  var order = List.filled(rankings.size, u16(0)), new_numbers = List.filled(rankings.size, u16(0))
  for number, mast in first_masts {
    place = ends[mast]
    (order[place], new_numbers[number], ends[mast]) = (u16(number), u16(place), place + 1)
  }

  var buckets = List<Bucket>(), scratch = List<u8>(), start = 0
  for mast, end in ends[..mast_count + 1] {
    if end == start { continue }
    buckets.push(bucket.fill(u16(mast), @bytes, rankings, order[start..end], edit scratch))
    start = end
  }

  numbers = @runs.numbers[..@run_count].map(number => new_numbers[number])
  Tally { buckets, runs: Runs { numbers, ends: take @runs.ends } }
}

// Passes `visit` each run's ranking number and length. A run is cut at the end of each block.
pub inline fn Runs.each(self, visit: fn(u16, Size)) {
  var run = 0
  for block_ends in @ends {
    var ends = block_ends, start = 0
    while ends != 0 {
      end = masks.first_set_bit(ends) + 1
      visit(@numbers[run], end - start)
      (ends, start, run) = (masks.clear_first_set_bit(ends), end, run + 1)
    }
  }
}
