// Why a ranking is only taken for one with the same masts, and why grouping loses nobody.
part of tally

spec fn is_stored(bytes: [u8], end: Int, ranking: Ranking, width: Width) -> Bool {
  spelled = ranking.spelled_in(bytes).bytes
  ranking.start + ranking.size + width <= end <= bytes.size
    and is_spelling(spelled, width)
    and is_ended_at(bytes, spelled, ranking.start, width)
}

spec fn spelled_in(bytes: [u8], rankings: [Ranking], count: Int) -> [Spelled] {
  claim result.size == min(max(count, 0), rankings.size)
  claim every number in 0..result.size { result[number] == rankings[number].spelled_in(bytes) }

  rankings[..min(max(count, 0), rankings.size)].map(ranking => ranking.spelled_in(bytes))
}

proof fn stays_stored(
  bytes: [u8],
  end: Int,
  before: [u8],
  end_before: Int,
  ranking: Ranking,
  width: Width,
) {
  require is_stored(before, end_before, ranking, width), end_before <= end <= bytes.size
  require bytes[..end_before] == before[..end_before]
  claim is_stored(bytes, end, ranking, width)
    and ranking.spelled_in(bytes) == ranking.spelled_in(before)
}

// The first `count` words of a lane are in `bytes`, from `start`.
spec fn has_lane(bytes: [u8], start: Int, words: [Words], lane: Int, count: Int) -> Bool {
  0 <= start <= start + 8 * count <= bytes.size
    and every at in 0..8 * count { bytes[start + at] == lane_byte(words, lane, at) }
}

proof fn one_more_word(bytes: [u8], start: Int, words: [Words], lane: Int, index: Int) {
  require 0 <= lane < lanes, 0 <= index < words.size, start + 8 * index + 8 <= bytes.size
  require has_lane(bytes, start, words, lane, index),
    bytes.load_le64(start + 8 * index) == words[index][lane]
  claim has_lane(bytes, start, words, lane, index + 1)
}

proof fn lane_is_ended(bytes: [u8], start: Int, ranked: Block, lane: Int, width: Width) {
  require 0 <= lane < lanes, ranked.is_sound(width)
  require has_lane(bytes, start, ranked.words[..ranked.word_count], lane, ranked.word_count)
  claim is_ended_at(bytes, ranked.spelling(lane, width), start, width)
    and is_spelling(ranked.spelling(lane, width), width)
  claim ranked.spelling(lane, width).size + width <= 8 * ranked.word_count
}

// The ranking that a run has is that of its last patch.
proof fn run_has_one_ranking(ranked: Block, width: Width, from: Int, last: Int) {
  require ranked.has_runs(width), 0 <= from <= last < ranked.patch_count
  require every lane in from..last { not has_bit(ranked.run_ends, lane) }
  decreases last - from
  claim every lane in from..last + 1 {
    ranked.spelling(lane, width) == ranked.spelling(last, width)
  }

  if from < last { run_has_one_ranking(ranked, width, from + 1, last) }
}

proof fn one_bit_fewer(mask: u64) {
  claim (mask == 0) == (mask.count_ones() == 0) by bits
  claim if mask != 0 {
    masks.clear_first_set_bit(mask).count_ones() == mask.count_ones() - 1
  } by bits
}

proof fn crowd_is_added(
  after: [Spelled],
  before: [Spelled],
  number: Int,
  run: [Spelled],
  width: Width,
) {
  require 0 <= number < before.size, every patch in run { patch.bytes == before[number].bytes }
  require after == before.with_item_at(number, Spelled {
    bytes: before[number].bytes,
    crowd: before[number].crowd + run.sum(patch => patch.crowd),
  })

  claim every question: Question {
    crowd_in(after, width, question)
      == crowd_in(before, width, question) + crowd_in(run, width, question)
  }
}

// `after` has the same rankings as `before`, and then some that have no crowd yet.
spec fn is_extended(after: [Spelled], before: [Spelled]) -> Bool {
  before.is_prefix_of(after)
    and every number in before.size..after.size { after[number].crowd == 0 }
}

proof fn no_crowd_is_added(after: [Spelled], before: [Spelled], width: Width) {
  require is_extended(after, before)
  claim every question: Question {
    crowd_in(after, width, question) == crowd_in(before, width, question)
  }
}

spec fn first_masts(rankings: [Spelled], width: Width) -> [u16] {
  claim result.size == rankings.size
  claim every number in 0..rankings.size {
    result[number] == mast_in(rankings[number].bytes, 0, width)
  }

  rankings.map(ranking => mast_in(ranking.bytes, 0, width))
}

// The numbers below `end` of the rankings that begin with `mast`.
spec fn numbers_with(firsts: [u16], mast: Int, end: Int) -> [Int] {
  claim every number in result {
    0 <= number < min(end, firsts.size) and firsts[number] == mast
  }

  if not 0 < end <= firsts.size { return [] }
  numbers_with(firsts, mast, end - 1) + if firsts[end - 1] == mast { [end - 1] } else { [] }
}

// How many rankings begin with a mast before this one.
spec fn count_below(firsts: [u16], mast: Int) -> Int {
  claim result >= 0

  if mast <= 0 {
    0
  } else {
    count_below(firsts, mast - 1) + numbers_with(firsts, mast - 1, firsts.size).size
  }
}

proof fn counts_only_grow(firsts: [u16], low: Int, high: Int) {
  require low <= high
  decreases high - low
  claim count_below(firsts, low) <= count_below(firsts, high)

  if low < high { counts_only_grow(firsts, low, high - 1) }
}

proof fn numbers_only_grow(firsts: [u16], mast: Int, end: Int) {
  require 0 <= end <= firsts.size
  decreases firsts.size - end
  claim numbers_with(firsts, mast, end).size <= numbers_with(firsts, mast, firsts.size).size

  if end < firsts.size { numbers_only_grow(firsts, mast, end + 1) }
}

proof fn numbers_of_a_streak(firsts: [u16], mast: Int, start: Int, end: Int, other: Int) {
  require 0 <= start <= end <= firsts.size, every number in start..end { firsts[number] == mast }
  decreases end - start
  claim numbers_with(firsts, other, end)
    == numbers_with(firsts, other, start) + if other == mast { range_list(start, end) } else { [] }

  if start < end { numbers_of_a_streak(firsts, mast, start, end - 1, other) }
}

spec fn masts_of_streaks(streaks: [(Mast, Int)]) -> [u16] {
  streaks.flat_map(streak => repeated(streak.0, streak.1))
}

// The first `count` rankings of a counting sort are in their places. Each mast's end in `ends`.
spec fn are_placed(firsts: [u16], count: Int, order: [u16], places: [u16], ends: [Int]) -> Bool {
  count <= firsts.size
    and order.size == firsts.size
    and places.size == firsts.size
    and (every mast in 0..ends.size { is_grouped(firsts, count, order, mast, ends[mast]) })
    and every number in 0..count {
      firsts[number] < ends.size
        and count_below(firsts, firsts[number])
          <= places[number]
          < min(ends[firsts[number]], order.size)
        and order[places[number]] == number
    }
}

spec fn is_grouped(firsts: [u16], count: Int, order: [u16], mast: Int, end: Int) -> Bool {
  (start, numbers) = (count_below(firsts, mast), numbers_with(firsts, mast, count))
  end == start + numbers.size
    and every at in 0..numbers.size { start + at < order.size and order[start + at] == numbers[at] }
}

proof fn streak_is_placed(
  firsts: [u16],
  number: Int,
  mast: Int,
  length: Int,
  order: [u16],
  places: [u16],
  ends: [Int],
  new_order: [u16],
  new_places: [u16],
) {
  require 0 <= number <= number + length <= firsts.size, 0 <= mast < ends.size
  require every at in number..number + length { firsts[at] == mast }
  require are_placed(firsts, number, order, places, ends), 0 <= ends[mast] <= order.size - length
  require new_order.size == order.size and every at in 0..order.size {
    new_order[at]
      == if ends[mast] <= at < ends[mast] + length { number + at - ends[mast] } else { order[at] }
  }

  require new_places.size == places.size and every at in 0..places.size {
    new_places[at]
      == if number <= at < number + length { ends[mast] + at - number } else { places[at] }
  }

  spec new_ends = ends.with_item_at(mast, ends[mast] + length)
  claim are_placed(firsts, number + length, new_order, new_places, new_ends)

  numbers_of_a_streak(firsts, mast, number, number + length, mast)
  numbers_only_grow(firsts, mast, number + length)
  prove every other in 0..ends.size {
    other == mast or ends[other] <= ends[mast] or ends[mast] + length <= count_below(firsts, other)
  } by {
    if other < mast { counts_only_grow(firsts, other + 1, mast) }
  }

  prove every other in 0..ends.size {
    is_grouped(firsts, number + length, new_order, other, new_ends[other])
  } by {
    numbers_of_a_streak(firsts, mast, number, number + length, other)
  }
}

// The crowd of the rankings below `end` that begin with a mast before `mast`.
spec fn crowd_below(
  rankings: [Spelled],
  end: Int,
  mast: Int,
  width: Width,
  question: Question,
) -> Int {
  if not 0 < end <= rankings.size { return 0 }

  last = rankings[end - 1]
  crowd_below(rankings, end - 1, mast, width, question)
    + if mast_in(last.bytes, 0, width) < mast and spelling.counts(question, last.bytes, width) {
      last.crowd
    } else {
      0
    }
}

spec fn picked(rankings: [Spelled], numbers: [Int]) -> [Spelled] {
  numbers.map(number => rankings.get(number) else Spelled { bytes: [], crowd: 0 })
}

proof fn crowd_of_a_group(
  rankings: [Spelled],
  end: Int,
  mast: Int,
  width: Width,
  question: Question,
) {
  require 0 <= end <= rankings.size
  decreases end
  claim crowd_below(rankings, end, mast + 1, width, question)
    == crowd_below(rankings, end, mast, width, question) + crowd_in(
      picked(rankings, numbers_with(first_masts(rankings, width), mast, end)),
      width,
      question,
    )

  if end > 0 { crowd_of_a_group(rankings, end - 1, mast, width, question) }
}

proof fn crowd_of_no_group(rankings: [Spelled], end: Int, width: Width, question: Question) {
  decreases max(end, 0)
  claim crowd_below(rankings, end, 0, width, question) == 0

  if end > 0 { crowd_of_no_group(rankings, end - 1, width, question) }
}

proof fn crowd_of_all_groups(
  rankings: [Spelled],
  end: Int,
  mast: Int,
  width: Width,
  question: Question,
) {
  require 0 <= end <= rankings.size, every first in first_masts(rankings, width) { first < mast }
  decreases end
  claim crowd_below(rankings, end, mast, width, question)
    == crowd_in(rankings[..end], width, question)

  if end > 0 {
    crowd_of_all_groups(rankings, end - 1, mast, width, question)
  }
}

proof fn runs_are_renumbered(numbers: [u16], renumbered: [u16], places: [u16], lengths: [Int]) {
  require numbers.size == lengths.size, renumbered.size == lengths.size
  require every run, number in numbers { places.get(number) == renumbered[run] }
  decreases lengths.size
  claim expanded(renumbered, lengths).size == expanded(numbers, lengths).size
  claim every patch, number in expanded(numbers, lengths) {
    places.get(number) == expanded(renumbered, lengths)[patch]
  }

  last = lengths.size - 1
  if last >= 0 {
    runs_are_renumbered(numbers[..last], renumbered[..last], places, lengths[..last])
  }
}

// `held` has the rankings that `order` begins with.
spec fn are_picked(held: [Spelled], rankings: [Spelled], order: [u16]) -> Bool {
  held.size <= order.size
    and every at, ranking in held { order[at] < rankings.size and ranking == rankings[order[at]] }
}

proof fn whole_crowd_counts_everybody(rankings: [Spelled], width: Width) {
  claim crowd_in(rankings, width, :whole_crowd) == rankings.sum(ranking => ranking.crowd)
}

proof fn buckets_add_up(buckets: [Bucket]) {
  decreases buckets.size
  claim buckets.sum(full => full.crowd) == held_in(buckets).sum(ranking => ranking.crowd)

  if buckets.last() is some(last) { buckets_add_up(buckets[..buckets.size - 1]) }
}

proof fn buckets_have_the_people(counted: Tally) {
  claim counted.buckets.sum(full => full.crowd) == counted.people()

  width = spelling.width_for(counted.mast_count)
  whole_crowd_counts_everybody(held_in(counted.buckets), width)
  buckets_add_up(counted.buckets)
}
