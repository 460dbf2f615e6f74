// Why a strip's rows hold its levels, why the networks sort, and why sorted keys are a ranking.
part of narrow

pub spec fn widened(levels: [u8]) -> [u16] {
  claim result.size == levels.size and every at in 0..levels.size { result[at] == levels[at] }

  levels.map(level => u16(level))
}

spec fn has_mast(masts: [u64; 4], mast: Int) -> Bool {
  0 <= mast < 256 and has_bit(masts[mast / 64], mast % 64)
}

// Some patch of block `index` can use this signal.
spec fn reaches(signal: [u16], index: Int, threshold: u8) -> Bool {
  any patch in index * lanes..index * lanes + lanes { (signal.get(patch) else 0) > threshold }
}

// How many of the first `count` blocks a signal reaches.
spec fn reached(signal: [u16], count: Int, threshold: u8) -> Int {
  claim 0 <= result <= max(count, 0)

  if count <= 0 { return 0 }
  reached(signal, count - 1, threshold) + Int(reaches(signal, count - 1, threshold))
}

spec fn is_reach(masts: [u64; 4], signals: [List<u16>], index: Int, threshold: u8) -> Bool {
  every mast in 0..256 {
    has_mast(masts, mast)
      == (1 <= mast <= signals.size and reaches(signals[mast - 1], index, threshold))
  }
}

// `mast` has been added to the sets of those of the first `count` blocks that it reaches.
spec fn are_marked(
  sets: [[u64; 4]],
  before: [[u64; 4]],
  mast: Int,
  signal: [u16],
  count: Int,
  threshold: u8,
) -> Bool {
  sets.size == before.size and every index in 0..sets.size {
    every other in 0..256 {
      has_mast(sets[index], other)
        == (has_mast(before[index], other)
          or (other == mast and index < count and reaches(signal, index, threshold)))
    }
  }
}

spec fn is_row(row: [u8; lanes], signal: [u16], index: Int) -> Bool {
  every lane in 0..lanes { row[lane] == (signal.get(index * lanes + lane) else 0) }
}

// A signal's rows for the blocks `from..to` follow one another, from row `first`.
spec fn has_rows(
  rows: [[u8; lanes]],
  row_count: Int,
  first: Int,
  signal: [u16],
  from: Int,
  to: Int,
  threshold: u8,
) -> Bool {
  every index in from..to {
    row = first + reached(signal, index, threshold) - reached(signal, from, threshold)
    if reaches(signal, index, threshold) {
      0 <= row < min(row_count, rows.size) and is_row(rows[row], signal, index)
    }
  }
}

// These are a set's masts below `end`, in order, and each has its next row.
spec fn are_sources(sources: [Source], masts: [u64; 4], next_row: [Size; 256], end: Int) -> Bool {
  (every source in sources {
    source.mast < end and has_mast(masts, source.mast) and source.row == next_row[source.mast]
  })
    and (every later in 0..sources.size {
      every earlier in 0..later { sources[earlier].mast < sources[later].mast }
    })
    and every mast in 0..end {
      if has_mast(masts, mast) { sources.any(source => source.mast == mast) }
    }
}

// One lane's keys, before they're sorted.
spec fn keys_of(rows: [[u8; lanes]], sources: [Source], lane: Int, threshold: u8) -> [u16] {
  claim result.size == sources.size
  claim every at in 0..sources.size { result[at] == key_from(rows, sources[at], lane, threshold) }

  sources.map(source => key_from(rows, source, lane, threshold))
}

spec fn key_from(rows: [[u8; lanes]], source: Source, lane: Int, threshold: u8) -> u16 {
  if source.row >= rows.size or not 0 <= lane < lanes { return unusable }
  key_of(source.mast, rows[source.row][lane], threshold)
}

spec fn is_key(key: u16, levels: [u16], threshold: u8) -> Bool {
  mast = u8.wrap(key)
  is_usable(mast, levels, threshold)
    and levels[mast - 1] <= 255
    and key < unusable
    and key == key_of(mast, u8(levels[mast - 1]), threshold)
}

// Each usable mast has its key here once, and the other keys are `unusable`, as at least one is.
spec fn are_keys(keys: [u16], levels: [u16], threshold: u8) -> Bool {
  keys.has(unusable)
    and (every key in keys { key == unusable or is_key(key, levels, threshold) })
    and (every later in 0..keys.size {
      every earlier in 0..later { keys[earlier] != keys[later] or keys[later] == unusable }
    })
    and every mast in 1..levels.size + 1 {
      if is_usable(mast, levels, threshold) { keys.any(key => u8.wrap(key) == mast) }
    }
}

proof fn sources_give_keys(
  rows: [[u8; lanes]],
  sources: [Source],
  found: [Source],
  masts: [u64; 4],
  next_row: [Size; 256],
  signals: [List<u16>],
  index: Int,
  lane: Int,
  threshold: u8,
) {
  require 0 <= lane < lanes, signals.size <= max_masts, rows.size >= 1, rows[0] == [0; lanes]
  require is_reach(masts, signals, index, threshold), are_sources(found, masts, next_row, 256)
  require every source in found {
    source.row < rows.size and is_row(rows[source.row], signals[source.mast - 1], index)
  }

  require found.size < sources.size and every at, source in sources {
    source == if at < found.size { found[at] } else { Source { mast: 0, row: 0 } }
  }

  claim are_keys(
    keys_of(rows, sources, lane, threshold),
    levels_at(signals, index * lanes + lane),
    threshold,
  )

  (keys, levels) =
    (keys_of(rows, sources, lane, threshold), levels_at(signals, index * lanes + lane))
  prove every at in 0..found.size {
    if is_usable(found[at].mast, levels, threshold) {
      is_key(keys[at], levels, threshold) and u8.wrap(keys[at]) == found[at].mast
    } else {
      keys[at] == unusable
    }
  }
}

spec fn column(rows: [Keys], lane: Int) -> [u16] {
  require 0 <= lane < half
  claim result.size == rows.size and every at in 0..rows.size { result[at] == rows[at][lane] }

  rows.map(row => row[lane])
}

spec fn columns(groups: [Group], lane: Int) -> [u16] {
  require 0 <= lane < half
  claim result.size == 8 * groups.size
  claim every at in 0..8 * groups.size { result[at] == groups[at / 8][at % 8][lane] }

  range_list(0, 8 * groups.size).map(at => groups[at / 8][at % 8][lane])
}

spec fn is_in_order(group: Group, lane: Int) -> Bool {
  0 <= lane < half and every k in 1..8 { group[k - 1][lane] <= group[k][lane] }
}

spec fn are_in_order(groups: [Group], lane: Int) -> Bool {
  0 <= lane < half and every index in 0..groups.size {
    is_in_order(groups[index], lane)
      and (index == 0 or groups[index - 1][7][lane] <= groups[index][0][lane])
  }
}

spec fn is_ascending(keys: [u16]) -> Bool {
  every later in 0..keys.size {
    every earlier in 0..later { keys[earlier] <= keys[later] }
  }
}

spec fn with_ordered(keys: [u16], a: Int, b: Int) -> [u16] {
  claim result.size == keys.size and is_permutation(result, keys)

  if not (0 <= a < keys.size and 0 <= b < keys.size) { return keys }
  keys.with_item_at(a, min(keys[a], keys[b])).with_item_at(b, max(keys[a], keys[b]))
}

spec fn after_steps(keys: [u16], steps: [(Int, Int)], count: Int) -> [u16] {
  claim result.size == keys.size and is_permutation(result, keys)

  if not 0 < count <= steps.size { return keys }
  with_ordered(after_steps(keys, steps, count - 1), steps[count - 1].0, steps[count - 1].1)
}

// A network sorts any keys if it sorts zeros and ones. Here a key's bit says that it's at least
// `limit`.
spec fn are_bits(bits: u32, keys: [u16], limit: Int) -> Bool {
  keys.size <= 16
    and every at in 0..32 { has_bit(bits, at) == (at < keys.size and keys[at] >= limit) }
}

spec fn bits_of(keys: [u16], limit: Int) -> u32 {
  require keys.size <= 16
  claim are_bits(result, keys, limit)

  last = keys.last() else return 0
  bits_of(keys[..keys.size - 1], limit) | if last >= limit { u32(1) << (keys.size - 1) } else { 0 }
}

spec fn bits_ordered(bits: u32, a: Int, b: Int) -> u32 {
  if not (0 <= a < 16 and 0 <= b < 16) { return bits }
  moved = (bits >> a) & ~(bits >> b) & 1
  bits ^ (moved << a) ^ (moved << b)
}

spec fn bits_after(bits: u32, steps: [(Int, Int)], count: Int) -> u32 {
  if not 0 < count <= steps.size { return bits }
  bits_ordered(bits_after(bits, steps, count - 1), steps[count - 1].0, steps[count - 1].1)
}

proof fn bit_after_ordering(bits: u32, a: Int, b: Int, at: Int) {
  require 0 <= a < 16, 0 <= b < 16, 0 <= at < 32
  claim has_bit(bits_ordered(bits, a, b), at)
    == if at == b {
      has_bit(bits, a) or has_bit(bits, b)
    } else if at == a {
      has_bit(bits, a) and has_bit(bits, b)
    } else {
      has_bit(bits, at)
    } by bits
}

proof fn bits_follow_keys(bits: u32, keys: [u16], limit: Int, steps: [(Int, Int)], count: Int) {
  require are_bits(bits, keys, limit),
    every step in steps { 0 <= step.0 < keys.size and 0 <= step.1 < keys.size }
  decreases count
  claim are_bits(bits_after(bits, steps, count), after_steps(keys, steps, count), limit)

  if 0 < count <= steps.size {
    bits_follow_keys(bits, keys, limit, steps, count - 1)
    prove every at in 0..32 {
      has_bit(bits_after(bits, steps, count), at)
        == (at < keys.size and after_steps(keys, steps, count)[at] >= limit)
    } by {
      bit_after_ordering(
        bits_after(bits, steps, count - 1),
        steps[count - 1].0,
        steps[count - 1].1,
        at,
      )
    }
  }
}

proof fn the_network_sorts_bits(bits: u32, at: Int) {
  require 1 <= at < 8

  spec after = bits_after(bits, sort_steps, 19)
  claim has_bit(after, at) or not has_bit(after, at - 1)
}

proof fn the_network_sorts(keys: [u16]) {
  require keys.size == 8

  spec after = after_steps(keys, sort_steps, 19)
  claim every at in 1..8 { after[at - 1] <= after[at] } by {
    bits_follow_keys(bits_of(keys, after[at - 1]), keys, after[at - 1], sort_steps, 19)
    the_network_sorts_bits(bits_of(keys, after[at - 1]), at)
  }
}

spec fn is_merged(after: [u16], keys: [u16]) -> Bool {
  after.size == 16
    and keys.size == 16
    and (every at in 1..16 { after[at - 1] <= after[at] })
    and after[7] <= keys[7]
    and after[0] == min(keys[0], keys[8])
}

proof fn the_network_merges_bits(bits: u32, at: Int) {
  require 1 <= at < 16, every k in 1..16 { k == 8 or has_bit(bits, k) or not has_bit(bits, k - 1) }

  spec after = bits_after(bits, merge_steps, 25)
  claim (has_bit(after, at) or not has_bit(after, at - 1))
    and (has_bit(bits, 7) or not has_bit(after, 7))
    and has_bit(after, 0) == (has_bit(bits, 0) and has_bit(bits, 8))
}

proof fn merges_around(keys: [u16], limit: Int, at: Int) {
  require keys.size == 16, 1 <= at < 16, every k in 1..16 { k == 8 or keys[k - 1] <= keys[k] }

  spec after = after_steps(keys, merge_steps, 25)
  claim (after[at] >= limit or after[at - 1] < limit) and (keys[7] >= limit or after[7] < limit)
  claim (after[0] >= limit) == (min(keys[0], keys[8]) >= limit)

  bits_follow_keys(bits_of(keys, limit), keys, limit, merge_steps, 25)
  the_network_merges_bits(bits_of(keys, limit), at)
}

proof fn the_network_merges(keys: [u16]) {
  require keys.size == 16, every k in 1..16 { k == 8 or keys[k - 1] <= keys[k] }

  spec after = after_steps(keys, merge_steps, 25)
  claim is_merged(after, keys)

  prove every at in 1..16 { after[at - 1] <= after[at] } by {
    merges_around(keys, after[at - 1], at)
  }

  merges_around(keys, after[7], 1)
  merges_around(keys, after[0], 1)
}

proof fn one_group_changes(
  groups: [Group],
  index: Int,
  group: Group,
  carried: Group,
  carried_before: Group,
  lane: Int,
) {
  require 0 <= index < groups.size, 0 <= lane < half
  require is_permutation(
    column(group, lane) + column(carried, lane),
    column(groups[index], lane) + column(carried_before, lane),
  )
  claim is_permutation(
    columns(groups.with_item_at(index, group), lane) + column(carried, lane),
    columns(groups, lane) + column(carried_before, lane),
  )

  (front, back) = (columns(groups[..index], lane), columns(groups[index + 1..], lane))
  prove columns(groups, lane) == front + column(groups[index], lane) + back
  prove columns(groups.with_item_at(index, group), lane) == front + column(group, lane) + back
}

proof fn ordered_groups_are_sorted(groups: [Group], lane: Int, keys: [u16]) {
  require are_in_order(groups, lane), is_permutation(columns(groups, lane), keys)
  claim columns(groups, lane) == keys.sorted()

  prove every at in 1..8 * groups.size {
    columns(groups, lane)[at - 1] <= columns(groups, lane)[at]
  }
}

spec fn can_be_spelled(keys: [u16]) -> Bool {
  keys.has(unusable)
    and every key in keys { key == unusable or (key < unusable and u8.wrap(key) != 0) }
}

// Of the first `count` keys, the usable ones are those before `end`.
spec fn usable_end(keys: [u16], count: Int, end: Int) -> Bool {
  0 <= end <= count <= keys.size and every at in 0..count { (keys[at] != unusable) == (at < end) }
}

spec fn joined_masts(a: u16, b: u16, c: u16, d: u16, e: u16, f: u16, g: u16, h: u16) -> u64 {
  claim byte_of(result, 0) == u8.wrap(a) and byte_of(result, 1) == u8.wrap(b) by bits
  claim byte_of(result, 2) == u8.wrap(c) and byte_of(result, 3) == u8.wrap(d) by bits
  claim byte_of(result, 4) == u8.wrap(e) and byte_of(result, 5) == u8.wrap(f) by bits
  claim byte_of(result, 6) == u8.wrap(g) and byte_of(result, 7) == u8.wrap(h) by bits

  low = u32((a & 0xff) | (b <<% 8)) | (u32((c & 0xff) | (d <<% 8)) << 16)
  high = u32((e & 0xff) | (f <<% 8)) | (u32((g & 0xff) | (h <<% 8)) << 16)
  u64(low) | (u64(high) << 32)
}

spec fn is_word(word: u64, group: Group, lane: Int) -> Bool {
  0 <= lane < half and every k in 0..8 { byte_of(word, k) == u8.wrap(group[k][lane]) }
}

// A lane has the masts of sorted keys, of which the first `size` are usable.
spec fn has_keys(words: [block.Words], lane: Int, size: Int, keys: [u16]) -> Bool {
  can_be_spelled(keys)
    and usable_end(keys, keys.size, size)
    and size < keys.size
    and every at in 0..keys.size { lane_byte(words, lane, at) == u8.wrap(keys[at]) }
}

// `masts` are those of the usable keys, which all come first.
spec fn are_masts_of(masts: [u16], keys: [u16]) -> Bool {
  usable_end(keys, keys.size, masts.size)
    and every at in 0..masts.size { masts[at] == u8.wrap(keys[at]) }
}

proof fn lane_is_spelled(ranked: Block, lane: Int, keys: [u16]) {
  require 0 <= lane < lanes, has_keys(ranked.words, lane, ranked.sizes[lane], keys)
  require ranked.sizes[lane] < 8 * ranked.word_count <= keys.size
  claim ranked.is_padded(lane, 1) and are_masts_of(ranked.ranking(lane, 1), keys)
}

proof fn lanes_agree(ranked: Block, lane: Int) {
  require 0 <= lane < lanes - 1, ranked.is_padded(lane, 1), ranked.is_padded(lane + 1, 1)
  require ranked.word_count <= ranked.words.size
  require every words in ranked.words[..ranked.word_count] { words[lane] == words[lane + 1] }
  claim ranked.spelling(lane, 1) == ranked.spelling(lane + 1, 1)

  size = min(ranked.sizes[lane], ranked.sizes[lane + 1])
  prove spelling.mast_in(ranked.spelling(lane, 1), size, 1)
    == spelling.mast_in(ranked.spelling(lane + 1, 1), size, 1)
}

proof fn sorted_keys_are_the_ranking(keys: [u16], masts: [u16], levels: [u16], threshold: u8) {
  require are_keys(keys, levels, threshold), are_masts_of(masts, keys.sorted())
  claim is_ranking(masts, levels, threshold)

  sorted = keys.sorted()
  prove are_keys(sorted, levels, threshold) and is_ascending(sorted)
  prove every later in 0..masts.size {
    every earlier in 0..later { rule.is_preferred(masts[earlier], masts[later], levels) }
  } by {
    (a, b) = (u8.wrap(sorted[earlier]), u8.wrap(sorted[later]))
    keys_follow_the_rule(a, u8(levels[a - 1]), b, u8(levels[b - 1]), threshold)
  }
}
