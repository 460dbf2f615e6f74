// Merges the identical rankings in one part of the site, and adds up the crowd that has each.
//
// Parts are tallied on separate cores, so a ranking's number here means nothing outside its tally.
// A tally only saves work for the sort, which merges whatever is left. So it looks for a ranking in
// one place, among those of earlier blocks, and if it isn't there, counts it as new.
import masks
import ./block { Block, Words, lanes }
import ./bucket { Bucket, Ranking }
import ./ranking { Mast }
import ./spelling { Width }

// With no more patches than this, a ranking's number fits in 16 bits and its crowd in 32.
pub const max_patches = 1 << 16

// Each run's ranking number, in reading order, and each block's `run_ends`.
pub data Runs { numbers: List<u16> = [], ends: List<u64> = [] }

// The buckets are in order of mast, and rankings are numbered through them in turn.
pub data Tally { buckets: List<Bucket>, runs: Runs }

const slot_bits = 15

// The lists are longer than what's in them, so that a block can be added without a test for room.
// `slots` has the number of the latest ranking with each hash.
pub type Counter {
  mast_count: Mast,
  width: Width,
  bytes: List<u8> = [],
  byte_count: Size = 0,
  rankings: List<Ranking> = [],
  ranking_count: Size = 0,
  slots: List<u16>,
  run_numbers: List<u16> = [],
  run_count: Size = 0,
  run_ends: List<u64> = [],
  scratch: List<u8> = [],
}

pub fn Counter.new(mast_count: Mast) -> Counter {
  Counter {
    mast_count,
    width: spelling.width_for(mast_count),
    slots: List.filled(1 << slot_bits, 0),
  }
}

// Adds the next patches, which have `crowd` on them.
pub simd fn Counter.add(edit self, block: Block, crowd: [u16]) {
  require crowd.size == block.patch_count

  words = block.words[..block.word_count]
  @bytes.grow_to(@byte_count + 8 * words.size * lanes + bucket.slack, 0)
  @rankings.grow_to(@ranking_count + lanes, Ranking { start: 0, size: 0, crowd: 0 })
  @run_numbers.grow_to(@run_count + lanes, 0)
  @run_ends.push(block.run_ends)

  // Each of these cases is compiled for its own number of words.
  found = match words.size {
    1 => @numbers_of(block, words[..1])
    2 => @numbers_of(block, words[..2])
    3 => @numbers_of(block, words[..3])
    4 => @numbers_of(block, words[..4])
    5 => @numbers_of(block, words[..5])
    else => @numbers_of(block, words)
  }

  @add_runs(block.run_ends, found, crowd)
}

// Whether a ranking is new is hard to predict, and looking it up misses the cache. So all of a
// block's rankings are looked up first, with no branch, and then those that are new are added.
inline fn Counter.numbers_of(edit self, block: Block, words: [Words]) -> [u16; lanes] {
  slots = slots_of(words)
  edit bytes = @bytes[..]
  edit rankings = @rankings[..]
  edit latest = @slots[..1 << slot_bits]

  var found = [u16(0); lanes], new = u64(0), left = block.run_ends
  while left != 0 {
    lane = masks.first_set_bit(left)
    left = masks.clear_first_set_bit(left)
    found[lane] = latest[slots[lane]]

    // The words include the zeros that end a ranking, so a longer one can't pass for it.
    known = bytes[rankings[found[lane]].start..][..8 * words.size]
    var difference = u64(0)
    for index, row in words { difference |= row[lane] ^ known.load_le64(8 * index) }
    new |= u64(difference != 0) << lane
  }

  var at = @byte_count, count = @ranking_count
  left = if count == 0 { block.run_ends } else { new }
  while left != 0 {
    lane = masks.first_set_bit(left)
    left = masks.clear_first_set_bit(left)
    edit added = bytes[at..at + 8 * words.size]
    for index, row in words { added.store_le64(8 * index, row[lane]) }
    rankings[count] = Ranking { start: at, size: u32(block.sizes[lane]) * u32(@width), crowd: 0 }
    (latest[slots[lane]], found[lane]) = (u16(count), u16(count))
    (at, count) = (at + 8 * words.size, count + 1)
  }

  (@byte_count, @ranking_count) = (at, count)
  found
}

// `found` has the ranking number at the end of each run.
inline fn Counter.add_runs(edit self, run_ends: u64, found: [u16; lanes], crowd: [u16]) {
  var crowd_through = [u32(0); lanes], total = u32(0)
  for lane, people in crowd {
    total += people
    crowd_through[lane] = total
  }

  edit rankings = @rankings[..]
  edit numbers = @run_numbers[@run_count..@run_count + run_ends.count_ones()]
  var left = run_ends, crowd_before = u32(0)
  for edit number in numbers {
    lane = masks.first_set_bit(left)
    left = masks.clear_first_set_bit(left)
    number = found[lane]
    rankings[number].crowd += crowd_through[lane] - crowd_before
    crowd_before = crowd_through[lane]
  }

  @run_count += run_ends.count_ones()
}

// Words of zeros add nothing to a hash, so it doesn't depend on the padding.
inline fn slots_of(words: [Words]) -> [u16; lanes] {
  var hashes = [u64(0); lanes], slots = [u16(0); lanes]
  for row in reverse words {
    for lane in 0..lanes {
      mixed = hashes[lane] ^ row[lane]
      hashes[lane] = (mixed ^ (mixed >> 29)) *% 0x9e37_79b9_7f4a_7c15
    }
  }

  for lane in 0..lanes { slots[lane] = u16(hashes[lane] >> (64 - slot_bits)) }
  slots
}

// Returns the tally of the patches that were added, and starts again with none.
pub fn Counter.take_tally(edit self) -> Tally {
  rankings = @rankings[..@ranking_count]
  var order = List.filled(rankings.size, u16(0)), new_numbers = List.filled(rankings.size, u16(0))
  var buckets = List<Bucket>(), start = 0
  for mast, end in @sort_by_first_mast(edit order, edit new_numbers) {
    if end == start { continue }
    buckets.push(bucket.fill(Mast(mast), @bytes, rankings, order[start..end], edit @scratch))
    start = end
  }

  numbers = @run_numbers[..@run_count].map(number => new_numbers[number])
  runs = Runs { numbers, ends: replace(edit @run_ends, []) }
  (@byte_count, @ranking_count, @run_count) = (0, 0, 0)
  @slots.fill(0)
  Tally { buckets, runs }
}

// This is a counting sort, which also says where each ranking went. It returns where each mast's
// rankings end in `order`.
fn Counter.sort_by_first_mast(self, edit order: [u16], edit places: [u16]) -> List<Int> {
  // Rankings with one first mast come in long streaks, and each streak is counted once.
  var streaks = List<(Mast, Int)>(), ends = List.filled(Int(@mast_count) + 2, 0), number = 0
  while number < order.size {
    (mast, start) = (@first_mast(number), number)
    while number < order.size and @first_mast(number) == mast { number += 1 }
    streaks.push((mast, number - start))
    ends[Int(mast) + 1] += number - start
  }

  for mast in 1..ends.size { ends[mast] += ends[mast - 1] }

  number = 0
  for (mast, length) in streaks {
    edit placed = order[ends[mast]..ends[mast] + length]
    for step, edit place in places[number..number + length] {
      (placed[step], place) = (u16(number + step), u16(ends[mast] + step))
    }

    (number, ends[mast]) = (number + length, ends[mast] + length)
  }

  ends
}

inline fn Counter.first_mast(self, number: Size) -> Mast {
  spelling.mast_at(@bytes, @rankings[number].start, @width)
}

// Passes `visit` each run's ranking number and length. A run is cut at the end of each block.
pub inline fn Runs.each(self, visit: fn(u16, Size)) {
  var run = 0
  for block_ends in @ends {
    var ends = block_ends, start = 0
    while ends != 0 {
      end = masks.first_set_bit(ends) + 1
      visit(@numbers[run], end - start)
      (ends, start, run) = (masks.clear_first_set_bit(ends), end, run + 1)
    }
  }
}
