// Merges the identical rankings in one part of the site, and adds up the crowd that has each.
//
// Parts are tallied on separate cores, so a ranking's number here means nothing outside its tally.
// A tally only saves work for the sort, which merges whatever is left. So it looks for a ranking in
// one place, among those of earlier blocks, and if it isn't there, counts it as new.
part proofs/tally

import masks
import ./block { Block, Words, byte_of, lane_byte, lanes }
import ./bucket { Bucket, Ranking }
import ./mast { Mast }
import ./repeats { expanded, repeated }
import ./rule { Question }
import ./spelling { Spelled, Width, crowd_in, have_same_loads, is_ended_at, is_spelling, mast_in }

// With no more patches than this, a ranking's number fits in 16 bits and its crowd in 32.
pub const max_patches = 1 << 16

// Each run's ranking number, in reading order, and each block's `run_ends`.
pub data Runs { numbers: List<u16> = [], ends: List<u64> = [] }

// The buckets are in order of mast, and rankings are numbered through them in turn.
pub type Tally {
  pub readonly mast_count: Mast,
  pub readonly buckets: List<Bucket>,
  pub readonly runs: Runs,
  pub readonly patches: ProofOnly<List<Spelled>>,
}
  claim @is_of(@patches, spelling.width_for(@mast_count))

pub spec fn Tally.people(self) -> Int { @patches.sum(patch => patch.crowd) }

pub spec fn people_in(tallies: [Tally]) -> Int { tallies.sum(counted => counted.people()) }

pub fn total_crowd(tallies: [Tally]) -> Int {
  claim result == people_in(tallies)

  var total = 0
  for counted in tallies {
    proof buckets_have_the_people(counted)
    total += counted.buckets.sum(full => full.crowd)
  }

  total
}

pub fn Tally.into_parts(take self) -> (List<Bucket>, Runs) {
  claim identical(result.0, @buckets) and result.1 == @runs

  Tally { buckets, runs, .. } = take self
  (buckets, runs)
}

// The lengths of a block's runs from lane `start`, where `ends` has the bits from there on.
pub spec fn run_lengths(ends: u64, start: Int) -> [Int] {
  decreases ends

  if ends == 0 { return [] }
  end = masks.first_set_bit(ends) + 1
  [end - start] + run_lengths(masks.clear_first_set_bit(ends), end)
}

pub spec fn lengths_of(ends: [u64]) -> [Int] {
  ends.flat_map(block_ends => run_lengths(block_ends, 0))
}

pub spec fn Runs.patch_numbers(self) -> [u16] { expanded(@numbers, lengths_of(@ends)) }

pub spec fn held_in(buckets: [Bucket]) -> [Spelled] { buckets.flat_map(full => full.held) }

// A bucket has only rankings that begin with its mast.
pub spec fn is_by_first_mast(full: Bucket, width: Width) -> Bool {
  every ranking in full.held {
    is_spelling(ranking.bytes, width) and mast_in(ranking.bytes, 0, width) == full.mast
  }
}

// Each patch has the number of its own ranking.
pub spec fn are_numbered(numbers: [u16], rankings: [Spelled], patches: [Spelled]) -> Bool {
  numbers.size == patches.size and every patch, number in numbers {
    number < rankings.size and rankings[number].bytes == patches[patch].bytes
  }
}

// Each patch has its own ranking, and whichever masts fail, the rankings have the patches' loads.
pub spec fn Tally.is_of(self, patches: [Spelled], width: Width) -> Bool {
  @runs.numbers.size == lengths_of(@runs.ends).size
    and are_numbered(@runs.patch_numbers(), held_in(@buckets), patches)
    and have_same_loads(held_in(@buckets), patches, width)
    and every full in @buckets { is_by_first_mast(full, width) }
}

const slot_bits = 15

// The rankings that have been seen. The lists are longer than what's in them, so that a block can
// be added without a test for room. `slots` has the number of the latest ranking with each hash.
type Seen {
  width: Width,
  bytes: List<u8> = [],
  byte_count: Size = 0,
  rankings: List<Ranking> = [],
  count: Size = 0,
  slots: List<u16>,
}
  claim @count <= @rankings.size and @byte_count <= @bytes.size
  claim every number in 0..@count { is_stored(@bytes, @byte_count, @rankings[number], @width) }
  claim every number in @slots { number < max(@count, 1) }

spec fn Seen.all(self) -> [Spelled] { spelled_in(@bytes, @rankings, @count) }

pub type Counter {
  pub readonly mast_count: Mast,
  seen: Seen,
  run_numbers: List<u16> = [],
  run_count: Size = 0,
  run_ends: List<u64> = [],
  scratch: List<u8> = [],

  // The patches that have been added.
  pub readonly patches: ProofOnly<List<Spelled>> = proof_only([]),
}
  claim @seen.width == spelling.width_for(@mast_count)
  claim @run_count <= @run_numbers.size and @run_count == lengths_of(@run_ends).size
  claim are_numbered(
    expanded(@run_numbers[..@run_count], lengths_of(@run_ends)),
    @seen.all(),
    @patches,
  )
  claim have_same_loads(@seen.all(), @patches, @seen.width)

pub spec fn Counter.width(self) -> Width { spelling.width_for(@mast_count) }

pub fn Counter.new(mast_count: Mast) -> Counter {
  claim result.mast_count == mast_count and result.patches.is_empty()

  seen = Seen { width: spelling.width_for(mast_count), slots: List.filled(1 << slot_bits, 0) }
  Counter { mast_count, seen }
}

pub fn Counter.is_empty(self) -> Bool {
  claim if result { @patches.is_empty() }

  @run_count == 0
}

// Adds the next patches, which have `crowd` on them.
pub simd fn Counter.add(edit self, block: Block, crowd: [u16]) {
  require crowd.size == block.patch_count
  proved require block.is_sound(@width())
  claim @patches == old @patches + block.patches(crowd, @width()) and @mast_count == old @mast_count

  words = block.words[..block.word_count]
  @seen.make_room(words.size)
  @run_numbers.grow_to(@run_count + lanes, 0)
  @run_ends.push(block.run_ends)

  // Each of these cases is compiled for its own number of words.
  found = match words.size {
    1 => @seen.numbers_of(block, words[..1])
    2 => @seen.numbers_of(block, words[..2])
    3 => @seen.numbers_of(block, words[..3])
    4 => @seen.numbers_of(block, words[..4])
    5 => @seen.numbers_of(block, words[..5])
    else => @seen.numbers_of(block, words)
  }

  proof no_crowd_is_added(@seen.all(), (old @seen).all(), @seen.width)
  end = @run_count + block.run_ends.count_ones()
  @seen.add_runs(block, found, crowd, edit @run_numbers[@run_count..end])
  spec (earlier, added) = ((old @run_numbers)[..@run_count], @run_numbers[@run_count..end])
  prove @run_numbers[..end] == earlier + added
  prove lengths_of(@run_ends) == lengths_of(old @run_ends) + run_lengths(block.run_ends, 0)
  proof repeats.expansions_join(
    earlier,
    lengths_of(old @run_ends),
    added,
    run_lengths(block.run_ends, 0),
  )
  prove are_numbered(expanded(earlier, lengths_of(old @run_ends)), @seen.all(), @patches)
  @run_count = end
  @patches = proof_only(@patches + block.patches(crowd, @seen.width))
}

inline fn Seen.make_room(edit self, word_count: Size) {
  claim @all() == (old self).all() and @width == old @width

  @bytes.grow_to(@byte_count + 8 * word_count * lanes + bucket.slack, 0)
  @rankings.grow_to(@count + lanes, Ranking { start: 0, size: 0, crowd: 0 })
}

// `found` has the number of a lane's ranking.
spec fn is_found(
  found: [u16; lanes],
  lane: Int,
  rankings: [Spelled],
  block: Block,
  width: Width,
) -> Bool {
  0 <= lane < lanes
    and found[lane] < rankings.size
    and rankings[found[lane]].bytes == block.spelling(lane, width)
}

// Whether a ranking is new is hard to predict, and looking it up misses the cache. So all of a
// block's rankings are looked up first, with no branch, and then those that are new are added.
inline fn Seen.numbers_of(edit self, block: Block, words: [Words]) -> [u16; lanes] {
  proved require block.is_sound(@width), words == block.words[..block.word_count]
  claim is_extended(@all(), (old self).all()) and @width == old @width
  claim every lane in 0..lanes {
    if has_bit(block.run_ends, lane) { is_found(result, lane, @all(), block, @width) }
  }

  slots = slots_of(words)
  var found = [u16(0); lanes]
  new = @look_up(block, words, slots, edit found)
  @add_new(block, words, slots, if @count == 0 { block.run_ends } else { new }, edit found)
  found
}

// Looks for the ranking at the end of each run, and returns a bit for each that wasn't there.
inline fn Seen.look_up(
  self,
  block: Block,
  words: [Words],
  slots: [u16; lanes],
  edit found: [u16; lanes],
) -> u64 {
  proved require block.is_sound(@width), words == block.words[..block.word_count]
  claim every lane in 0..lanes {
    if @count > 0 and has_bit(block.run_ends, lane) and not has_bit(result, lane) {
      is_found(found, lane, @all(), block, @width)
    }
  }

  (bytes, rankings, latest) = (@bytes[..], @rankings[..], @slots[..1 << slot_bits])
  var new = u64(0), left = block.run_ends
  while left != 0 {
    invariant every other in 0..lanes {
      if @count > 0
          and has_bit(block.run_ends, other)
          and not has_bit(left, other)
          and not has_bit(new, other) {
        is_found(found, other, @all(), block, @width)
      }
    }

    lane = masks.first_set_bit(left)
    left = masks.clear_first_set_bit(left)
    found[lane] = latest[slots[lane]]

    // The words include the zeros that end a ranking, so a longer one can't pass for it.
    start = rankings[found[lane]].start
    known = bytes[start..][..8 * words.size]
    var difference = u64(0)
    for index, row in words {
      invariant if difference == 0 { has_lane(known, 0, words, lane, index) }

      difference |= row[lane] ^ known.load_le64(8 * index)
      proof if difference == 0 { one_more_word(known, 0, words, lane, index) }
    }

    prove if @count > 0 and difference == 0 { is_found(found, lane, @all(), block, @width) } by {
      lane_is_ended(@bytes, start, block, lane, @width)
      prove is_stored(@bytes, @byte_count, @rankings[found[lane]], @width)
      spelling.only_one_ends_here(
        @bytes,
        @all()[found[lane]].bytes,
        block.spelling(lane, @width),
        start,
        @width,
      )
    }

    new |= u64(difference != 0) << lane
  }

  new
}

// Adds the ranking of each lane that has a bit in `new`.
inline fn Seen.add_new(
  edit self,
  block: Block,
  words: [Words],
  slots: [u16; lanes],
  new: u64,
  edit found: [u16; lanes],
) {
  proved require block.is_sound(@width), words == block.words[..block.word_count]
  claim is_extended(@all(), (old self).all()) and @width == old @width
  claim every lane in 0..lanes {
    if has_bit(new, lane) {
      is_found(found, lane, @all(), block, @width)
    } else {
      found[lane] == (old found)[lane]
    }
  }

  width = @width
  var at = @byte_count, count = @count, left = new
  edit bytes = @bytes[..]
  edit rankings = @rankings[..]
  edit latest = @slots[..1 << slot_bits]
  while left != 0 {
    invariant count <= rankings.size and at <= bytes.size and old @count <= count
    invariant every number in 0..count { is_stored(bytes, at, rankings[number], width) }
    invariant every number in latest { number < max(count, 1) }
    invariant is_extended(spelled_in(bytes, rankings, count), (old self).all())
    invariant every other in 0..lanes { has_bit(new, other) or not has_bit(left, other) }
    invariant every other in 0..lanes {
      if has_bit(new, other) and not has_bit(left, other) {
        is_found(found, other, spelled_in(bytes, rankings, count), block, width)
      } else {
        found[other] == (old found)[other]
      }
    }

    lane = masks.first_set_bit(left)
    left = masks.clear_first_set_bit(left)
    spec (bytes_before, before) = (bytes, spelled_in(bytes, rankings, count))
    store_lane(words, lane, edit bytes[at..at + 8 * words.size])
    rankings[count] = Ranking { start: at, size: u32(block.sizes[lane]) * u32(width), crowd: 0 }
    proof lane_is_ended(bytes, at, block, lane, width)
    prove rankings[count].spelled_in(bytes).bytes == block.spelling(lane, width)
    prove every number in 0..count {
      is_stored(bytes, at + 8 * words.size, rankings[number], width)
        and rankings[number].spelled_in(bytes) == before[number]
    } by {
      stays_stored(bytes, at + 8 * words.size, bytes_before, at, rankings[number], width)
    }

    prove spelled_in(bytes, rankings, count + 1)
      == before + [Spelled { bytes: block.spelling(lane, width), crowd: 0 }]
    (latest[slots[lane]], found[lane]) = (u16(count), u16(count))
    (at, count) = (at + 8 * words.size, count + 1)
  }

  proof zero_has_no_bits()
  (@byte_count, @count) = (at, count)
}

inline fn store_lane(words: [Words], lane: Size, edit out: [u8]) {
  proved require lane < lanes, out.size == 8 * words.size
  claim has_lane(out, 0, words, lane, words.size)

  for index, row in words { out.store_le64(8 * index, row[lane]) }
}

// Adds each run's crowd to its ranking's, and notes its number. `found` has the ranking number at
// the end of each run.
inline fn Seen.add_runs(
  edit self,
  block: Block,
  found: [u16; lanes],
  crowd: [u16],
  edit numbers: [u16],
) {
  spec patches = block.patches(crowd, old @width)
  proved require block.has_runs(@width),
    crowd.size == block.patch_count,
    numbers.size == block.run_ends.count_ones()
  proved require every lane in 0..lanes {
    if has_bit(block.run_ends, lane) { is_found(found, lane, @all(), block, @width) }
  }

  claim @width == old @width and @count == old @count
  claim every number in 0..@count { @all()[number].bytes == (old self).all()[number].bytes }
  claim numbers.size == run_lengths(block.run_ends, 0).size
  claim are_numbered(expanded(numbers, run_lengths(block.run_ends, 0)), @all(), patches)
  claim have_same_loads(@all(), (old self).all() + patches, @width)

  var crowd_through = [u32(0); lanes], total = u32(0)
  for lane, people in crowd {
    invariant total == patches[..lane].sum(patch => patch.crowd)
    invariant every done in 0..lane {
      crowd_through[done] == patches[..done + 1].sum(patch => patch.crowd)
    }

    total += people
    crowd_through[lane] = total
  }

  spec (bytes, count, width) = (@bytes, @count, @width)
  edit rankings = @rankings[..]
  var left = block.run_ends, crowd_before = u32(0)
  spec var from = 0, lengths: List<Int> = []
  for run in 0..numbers.size {
    invariant left.count_ones() == numbers.size - run and 0 <= from <= crowd.size
    invariant every lane in 0..lanes {
      has_bit(left, lane) == (lane >= from and has_bit(block.run_ends, lane))
    }

    invariant lengths.size == run
      and lengths + run_lengths(left, from) == run_lengths(block.run_ends, 0)
    invariant are_numbered(expanded(numbers[..run], lengths), (old self).all(), patches[..from])
    invariant crowd_before == patches[..from].sum(patch => patch.crowd)
    invariant every number, ranking in rankings {
      ranking.start == (old @rankings)[number].start
        and ranking.size == (old @rankings)[number].size
    }

    invariant every question: Question {
      crowd_in(spelled_in(bytes, rankings, count), width, question)
        == crowd_in((old self).all(), width, question) + crowd_in(patches[..from], width, question)
    }

    proof one_bit_fewer(left)
    lane = masks.first_set_bit(left)
    prove from <= lane < crowd.size and has_bit(block.run_ends, lane)
    proof run_has_one_ranking(block, width, from, lane)
    left = masks.clear_first_set_bit(left)
    number = found[lane]
    spec (before, numbers_before) = (spelled_in(bytes, rankings, count), numbers[..run])
    numbers[run] = number
    rankings[number].crowd += crowd_through[lane] - crowd_before
    prove patches[..lane + 1] == patches[..from] + patches[from..lane + 1]
    proof crowd_is_added(
      spelled_in(bytes, rankings, count),
      before,
      number,
      patches[from..lane + 1],
      width,
    )
    prove expanded(numbers[..run + 1], lengths + [lane + 1 - from])
      == expanded(numbers_before, lengths) + repeated(number, lane + 1 - from)

    crowd_before = crowd_through[lane]
    spec lengths = lengths + [lane + 1 - from]
    spec from = lane + 1
  }

  proof one_bit_fewer(left)
  prove from == crowd.size and patches[..from] == patches and numbers[..numbers.size] == numbers
}

// Words of zeros add nothing to a hash, so it doesn't depend on the padding.
inline fn slots_of(words: [Words]) -> [u16; lanes] {
  var hashes = [u64(0); lanes], slots = [u16(0); lanes]
  for row in reverse words {
    for lane in 0..lanes {
      mixed = hashes[lane] ^ row[lane]
      hashes[lane] = (mixed ^ (mixed >> 29)) *% 0x9e37_79b9_7f4a_7c15
    }
  }

  for lane in 0..lanes { slots[lane] = u16(hashes[lane] >> (64 - slot_bits)) }
  slots
}

// Returns the tally of the patches that were added, and starts again with none.
pub fn Counter.take_tally(edit self) -> Tally {
  // Each patch has its own ranking in the tally, and nobody is lost, counted twice or given another
  // patch's ranking.
  claim result.patches == old @patches
    and result.is_of(old @patches, @width())
    and result.mast_count == @mast_count
  claim @patches.is_empty() and @mast_count == old @mast_count

  spec all = @seen.all()
  var order = List.filled(@seen.count, u16(0)), new_numbers = List.filled(@seen.count, u16(0))
  ends = @seen.sort_by_first_mast(@mast_count, edit order, edit new_numbers)
  buckets = @seen.fill_buckets(order, ends, edit @scratch)
  prove every number in 0..all.size {
    new_numbers[number] < held_in(buckets).size
      and held_in(buckets)[new_numbers[number]] == all[number]
  } by {
    mast = first_masts(all, @seen.width)[number]
    counts_only_grow(first_masts(all, @seen.width), mast + 1, ends.size)
  }

  numbers = @run_numbers[..@run_count].map(number => new_numbers[number])
  proof runs_are_renumbered(@run_numbers[..@run_count], numbers, new_numbers, lengths_of(@run_ends))
  runs = Runs { numbers, ends: replace(edit @run_ends, []) }
  counted = Tally { mast_count: @mast_count, buckets, runs, patches: @patches }
  @seen.clear()
  (@run_count, @patches) = (0, proof_only([]))
  counted
}

fn Seen.clear(edit self) {
  claim @count == 0 and @width == old @width

  (@byte_count, @count) = (0, 0)
  @slots.fill(0)
}

// Makes a bucket for each first mast, from the results of `sort_by_first_mast`.
fn Seen.fill_buckets(self, order: [u16], ends: [Int], edit scratch: List<u8>) -> List<Bucket> {
  spec all = @all()
  spec firsts = first_masts(@all(), @width)
  proved require order.size == @count, every first in firsts { first < ends.size }
  proved require every mast in 0..ends.size { is_grouped(firsts, @count, order, mast, ends[mast]) }
  claim held_in(result).size == count_below(firsts, ends.size)
    and are_picked(held_in(result), all, order)
  claim have_same_loads(held_in(result), all, @width)
  claim every full in result { is_by_first_mast(full, @width) }

  var buckets = List<Bucket>(), start = 0
  prove every question: Question { crowd_below(all, all.size, 0, @width, question) == 0 } by {
    crowd_of_no_group(all, all.size, @width, question)
  }

  for mast, end in ends {
    invariant start == count_below(firsts, mast)
      and start == held_in(buckets).size
      and are_picked(held_in(buckets), all, order)
    invariant every full in buckets { is_by_first_mast(full, @width) }
    invariant every question: Question {
      crowd_in(held_in(buckets), @width, question)
        == crowd_below(all, all.size, mast, @width, question)
    }

    spec group = picked(all, numbers_with(firsts, mast, all.size))
    prove is_grouped(firsts, @count, order, mast, end)
    prove every question: Question {
      crowd_below(all, all.size, mast + 1, @width, question)
        == crowd_below(all, all.size, mast, @width, question) + crowd_in(group, @width, question)
    } by {
      crowd_of_a_group(all, all.size, mast, @width, question)
    }

    if end == start { continue }
    full = bucket.fill(Mast(mast), @bytes, @rankings[..@count], order[start..end], edit scratch)
    prove full.held == group
    prove is_by_first_mast(full, @width)
    prove held_in(buckets + [full]) == held_in(buckets) + group
    buckets.push(full)
    start = end
  }

  prove every question: Question {
    crowd_below(all, all.size, ends.size, @width, question) == crowd_in(all, @width, question)
  } by {
    crowd_of_all_groups(all, all.size, ends.size, @width, question)
  }

  buckets
}

// This is a counting sort, which also says where each ranking went. It returns where each mast's
// rankings end in `order`.
fn Seen.sort_by_first_mast(
  self,
  mast_count: Mast,
  edit order: [u16],
  edit places: [u16],
) -> List<Int> {
  spec firsts = first_masts(@all(), @width)
  proved require order.size == @count, places.size == @count
  claim are_placed(firsts, @count, order, places, result)

  // Rankings with one first mast come in long streaks, and each streak is counted once.
  var streaks = List<(Mast, Int)>(), ends = List.filled(Int(mast_count) + 2, 0), number = 0
  while number < order.size {
    invariant 0 <= number <= order.size and masts_of_streaks(streaks) == firsts[..number]
    invariant every other, count in ends { count == numbers_with(firsts, other - 1, number).size }

    (mast, start) = (@first_mast(number), number)
    while number < order.size and @first_mast(number) == mast {
      invariant start <= number <= order.size
        and every done in start..number { firsts[done] == mast }

      number += 1
    }

    streaks.push((mast, number - start))
    ends[Int(mast) + 1] += number - start
  }

  for mast in 1..ends.size {
    invariant every other, count in ends {
      count
        == if other < mast {
          count_below(firsts, other)
        } else {
          numbers_with(firsts, other - 1, firsts.size).size
        }
    }

    ends[mast] += ends[mast - 1]
  }

  number = 0
  for at, (mast, length) in streaks {
    invariant number == masts_of_streaks(streaks[..at]).size
      and are_placed(firsts, number, order, places, ends)

    prove firsts == masts_of_streaks(streaks[..at + 1]) + masts_of_streaks(streaks[at + 1..]) by {
      prove streaks == streaks[..at + 1] + streaks[at + 1..]
    }

    spec (order_before, places_before) = (order, places)
    start = ends[mast]
    place_streak(
      number,
      start,
      edit order[start..start + length],
      edit places[number..number + length],
    )
    proof streak_is_placed(
      firsts, number, mast, length, order_before, places_before, ends, order, places,
    )
    (number, ends[mast]) = (number + length, start + length)
  }

  ends
}

// Notes that the rankings from `number` are in the order from `start`.
inline fn place_streak(number: Int, start: Int, edit order: [u16], edit places: [u16]) {
  proved require order.size == places.size
  claim every step in 0..places.size {
    order[step] == number + step and places[step] == start + step
  }

  for step, edit place in places {
    (order[step], place) = (u16(number + step), u16(start + step))
  }
}

inline fn Seen.first_mast(self, number: Size) -> Mast {
  proved require number < @count
  claim result == first_masts(@all(), @width)[number]

  spelling.mast_at(@bytes, @rankings[number].start, @width)
}
