// Puts a branch's rankings in dictionary order, and merges those that are identical.
//
// Rankings are sorted by a few masts at a time. Those masts and the ranking's place are folded into
// one key, so only numbers are compared. Any that tie are sorted by their next masts.
part proofs/sorting

import masks
import sorted/numbers
import ./branch { Leaf, Sorted, are_sorted, spelled_in }
import ./bucket { Bucket }
import ./pages
import ./spelling { Spelled, Width, follows, have_same_loads, is_spelling, mast_in, size_of }
import ./tally { held_in, is_by_first_mast }

// As it's sorted, a ranking's masts come after its position among all those in the buckets (4
// bytes), its crowd (4) and its number of masts (2), and end with a mast of 0.
const header_size = 10

// Its lists are kept from one sort to the next. `keys` begins with a spare, so that every key has
// one before it, and is padded so that it can be read 64 at a time.
pub type Sorter { pub readonly sorted: Sorted, keys: List<u64> = [] }

pub fn Sorter.new(width: Width) -> Sorter {
  claim result.sorted.width == width

  Sorter { sorted: Sorted { bytes: [], width, leaves: [], shared: [] } }
}

// Sorts rankings that all begin with one mast, and returns which leaf each of them became.
pub fn Sorter.sort(edit self, buckets: [Bucket]) -> List<u32> {
  proved require every full in buckets { full.mast >= 1 and full.mast == buckets[0].mast }
  proved require every full in buckets { is_by_first_mast(full, @sorted.width) }

  // Identical rankings are merged, and the rest are in dictionary order.
  claim are_sorted(@sorted.rankings(), @sorted.shared, @sorted.width)
    and @sorted.width == old @sorted.width

  // Each ranking becomes a leaf with the same masts, and nobody is lost or counted twice.
  claim result.size == held_in(buckets).size and every position, number in result {
    number < @sorted.leaves.size
      and @sorted.rankings()[number].bytes == held_in(buckets)[position].bytes
  }

  claim have_same_loads(@sorted.rankings(), held_in(buckets), @sorted.width)

  width = @sorted.width
  count = buckets.sum(each_one => each_one.count)
  size =
    buckets.sum(each_one => each_one.spelled_size) + count * (header_size + width) + bucket.slack
  padded_count = (count + 1).round_up(64)
  @sorted.bytes.grow_to(size, 0)
  @keys.grow_to(padded_count + 1, 0)
  @sorted.shared.grow_to(padded_count, 0)
  @sorted.leaves.grow_to(count, Leaf { start: 0, size: 0, crowd: 0 })

  spec held = held_in(buckets)
  prove every ranking in held {
    is_spelling(ranking.bytes, width)
      and mast_in(ranking.bytes, 0, width) == buckets[0].mast
      and buckets[0].mast >= 1
  }

  layout = key_layout(size, width)
  spell_out(buckets, width, size, edit @sorted.bytes, edit @keys[1..count + 1])
  spec (records, unsorted) = (@sorted.bytes, layout.starts_of(@keys[1..count + 1]))
  prove every position in 0..count {
    has_record(records, unsorted[position], records.size, position, held[position], width)
      and raw_mast(records, unsorted[position], 0, width) == buckets[0].mast
  } by {
    small_keys_are_starts(layout, @keys[position + 1])
  }

  sort_keys(@sorted.bytes, layout, count, edit @keys, edit @sorted.shared)
  spec starts = layout.starts_of(@keys[1..count + 1])
  proof nothing_is_lost(records, starts, unsorted, held, width)
  leaf_numbers = merge_same(edit @sorted, @keys[1..count + 1], layout)
  prove every position in 0..count {
    leaf_numbers[position] < @sorted.leaves.size
      and @sorted.rankings()[leaf_numbers[position]].bytes == held[position].bytes
  } by {
    prove starts.has(unsorted[position])
  }

  leaf_numbers
}

// Makes a leaf for each different ranking, and returns the leaf at each position.
simd fn merge_same(edit sorted: Sorted, keys: [u64], layout: KeyLayout) -> List<u32> {
  spec starts = layout.starts_of(keys)
  spec bytes = old sorted.bytes
  spec width = old sorted.width
  spec all = records_at(bytes, starts, width)
  proved require are_records(bytes, starts, width), are_in_order(all, sorted.shared, width)
  proved require every ranking in all { ranking.bytes.size > 0 }
  proved require every a in starts {
    every b in starts { a == b or position_at(bytes, a) != position_at(bytes, b) }
  }

  claim sorted.width == width and result.size == keys.size
  claim are_sorted(sorted.rankings(), sorted.shared, width)
    and have_same_loads(sorted.rankings(), all, width)
  claim every start in starts { has_leaf(result, sorted.rankings(), bytes, start, width) }

  var leaf_numbers = List.filled(keys.size, u32(0)), count = 0, crowd = 0
  (records, start_mask) = (sorted.bytes[..], layout.start_mask)
  edit leaves = sorted.leaves[..]
  edit shared = sorted.shared[..]
  for index, key in keys {
    spec made = spelled_in(bytes, leaves[..count], width)

    invariant 0 <= count <= min(index, leaves.size)
      and (count == 0) == (index == 0)
      and leaf_numbers.size == keys.size
    invariant every later in index..keys.size { shared[later] == (old sorted.shared)[later] }
    invariant count == 0 or made[count - 1] == Spelled { bytes: all[index - 1].bytes, crowd }
    invariant are_sorted(made, shared, width) and have_same_loads(made, all[..index], width)

    spec (before, numbers_before, shared_before) =
      (spelled_in(bytes, leaves[..count], width), leaf_numbers, shared)
    records.prefetch(Int((keys.get(index + 24) else 0) & start_mask) - header_size)
    start = Size(key & start_mask)
    prove start == starts[index] and is_record(bytes, start, bytes.size, width)
    header = records[start - header_size..start]
    size = header.load_le16(8)
    prove size == size_at(bytes, start)
      and header.load_le32(4) == all[index].crowd
      and header.load_le32(0) == position_at(bytes, start)
    prove all[index].bytes.size == size_of(size, width) and size > 0
    prove is_next(
      if index == 0 { [] } else { all[index - 1].bytes },
      all[index].bytes,
      shared[index],
      width,
    )
    if shared[index] < size {
      shared[count] = shared[index]
      (count, crowd) = (count + 1, 0)
    }

    crowd += header.load_le32(4)
    leaves[count - 1] = Leaf { start, size, crowd }
    leaf_numbers[header.load_le32(0)] = u32(count - 1)

    spec after = spelled_in(bytes, leaves[..count], width)
    prove after == before[..count - 1] + [Spelled { bytes: all[index].bytes, crowd }]
    prove every at in 0..before.size {
      after[at].bytes == before[at].bytes and shared[at] == shared_before[at]
    }

    proof leaf_takes_ranking(after, before, all[index], width)
    prove all[..index + 1] == all[..index] + [all[index]]
  }

  sorted.leaves.truncate(count)
  leaf_numbers
}

// Makes each key the start of a ranking's masts. The records take at most `size` bytes.
simd fn spell_out(
  buckets: [Bucket],
  width: Width,
  size: Size,
  edit records: [u8],
  edit keys: [u64],
) {
  spec held = held_in(buckets)
  proved require keys.size == held.size, every ranking in held { is_spelling(ranking.bytes, width) }
  claim every position, key in keys {
    has_record(records, key, size, position, held[position], width)
  }

  edit used = records[..size]
  var at: Size = 0, position = 0
  for number, each_one in buckets {
    invariant position == held_in(buckets[..number]).size and position <= keys.size and at <= size

    prove held == held_in(buckets[..number]) + each_one.held + held_in(buckets[number + 1..]) by {
      prove buckets == buckets[..number] + [each_one] + buckets[number + 1..]
    }

    var cursor = bucket.Cursor()
    for index in 0..each_one.count {
      invariant position == held_in(buckets[..number]).size + index and at <= size
      invariant cursor.is_after(index, each_one, used, at)
      invariant every done in 0..position {
        has_record(used, keys[done], at, done, held[done], width)
      }

      spec (before, end_before) = (used, at)
      start = at + header_size
      ranking = each_one.spell_next(edit cursor, index, edit used, start, width)
      put_header(edit used, ranking, position, width, proof_only(held[position]))
      keys[position] = u64(start)
      (at, position) = (start + ranking.size + width, position + 1)
      prove every done in 0..position - 1 {
        has_record(used, keys[done], at, done, held[done], width)
      } by {
        record_stays(used, at, before, end_before, keys[done], done, held[done], width)
      }
    }
  }

  spec spelled = used
  prove every done, key in keys { has_record(records, key, size, done, held[done], width) } by {
    record_stays(records, size, spelled, at, key, done, held[done], width)
  }
}

inline fn put_header(
  edit records: [u8],
  ranking: bucket.Ranking,
  position: Size,
  width: Width,
  spelled: ProofOnly<Spelled>,
) {
  spec start = ranking.start
  proved require is_spelling(spelled.bytes, width),
    spelling.is_ended_at(records, spelled.bytes, start, width)
  proved require ranking.size == spelled.bytes.size, ranking.crowd == spelled.crowd
  claim has_record(records, start, start + ranking.size + width, position, spelled, width)
  claim every at in 0..records.size {
    start - header_size <= at < start or records[at] == (old records)[at]
  }

  edit header = records[ranking.start - header_size..ranking.start]
  header.store_le32(0, u32(position))
  header.store_le32(4, ranking.crowd)
  header.store_le16(8, u16(ranking.size >> (width - 1)))
}

// A key has `step` bytes of masts at the top, and a ranking's start in the bits of `start_mask`.
data KeyLayout { width: Width, step: Size, start_mask: u64 }

fn key_layout(records_size: Size, width: Width) -> KeyLayout {
  claim result.is_valid() and result.width == width and records_size <= result.start_mask

  step = min(u64(records_size).leading_zeros() / 8 / width * width, 6)
  KeyLayout { width, step, start_mask: u64.max_value() >> (8 * step) }
}

// Sorts the keys, and fills in `shared` for all but the first.
//
// `ties` has a bit for each ranking that's the same as the one before it, as far as `depth` masts.
// Each round takes them all at once, so that its loops are long and have few branches.
fn sort_keys(records: [u8], layout: KeyLayout, count: Size, edit keys: [u64], edit shared: [u16]) {
  spec width = layout.width
  proved require layout.is_valid(), count < keys.size, count <= shared.size
  spec unsorted = layout.starts_of((old keys)[1..count + 1])
  proved require are_records(records, unsorted, width)
  proved require every start in unsorted {
    raw_mast(records, start, 0, width) == raw_mast(records, unsorted[0], 0, width)
      and raw_mast(records, start, 0, width) != 0
  }

  claim is_permutation(layout.starts_of(keys[1..count + 1]), unsorted)
  claim are_in_order(
    records_at(records, layout.starts_of(keys[1..count + 1]), width),
    shared,
    width,
  )

  var ties = all_tied(count), depth: Size = 1
  shared[0] = 0
  while ties.any(bits => bits != 0) {
    // Each ranking still ties with the one before it, or else their order is settled for good.
    invariant are_compared(
      records,
      layout.starts_of(keys[1..count + 1]),
      ties,
      shared,
      depth,
      width,
    )
    invariant depth >= 1
      and shared[0] == 0
      and is_permutation(layout.starts_of(keys[1..count + 1]), unsorted)

    load_next_masts(records, layout, depth, ties, edit keys[1..count + 1])
    spec (loaded, ties_before, shared_before) = (keys[1..count + 1], ties, shared)
    sort_groups(ties, edit keys[1..count + 1])
    proof sorting_keeps_comparisons(
      layout,
      records,
      keys[1..count + 1],
      loaded,
      ties,
      shared,
      depth,
    )
    proof permutation_map(keys[1..count + 1], loaded, key => layout.start_of(key))
    prove is_permutation(layout.starts_of(keys[1..count + 1]), layout.starts_of(loaded))

    settle(keys, layout, depth, edit ties, edit shared)
    proof one_more_round(
      layout, records, keys, count, depth, ties, shared, ties_before, shared_before,
    )
    depth += layout.step >> (layout.width - 1)
  }

  spec starts = layout.starts_of(keys[1..count + 1])
  prove every index in 1..count {
    is_next(
      record_at(records, starts[index - 1], width).bytes,
      record_at(records, starts[index], width).bytes,
      shared[index],
      width,
    )
  } by {
    prove not is_tied(ties, index)
    settled_is_next(records, starts[index - 1], starts[index], depth, shared[index], width)
  }
}

// Returns a bit for each ranking but the first.
inline fn all_tied(count: Size) -> List<u64> {
  claim count < 64 * result.size
  claim every index in 0..64 * result.size { is_tied(result, index) == (1 <= index < count) }

  var ties = List.filled(count / 64, u64.max_value())
  ties.push((u64(1) << (count % 64)) - 1)
  prove every lane in 0..64 {
    has_bit((u64(1) << (count % 64)) - 1, lane) == (lane < count % 64)
  } by bits

  ties[0] &= ~u64(1)
  ties
}

// Returns a bit for each ranking of one word that ties with the one after it.
inline fn ties_with_next(ties: [u64], word: Size) -> u64 {
  claim every lane in 0..64 { has_bit(result, lane) == is_tied(ties, 64 * word + lane + 1) }

  (ties[word] >> 1) | ((ties.get(word + 1) else 0) <<% 63)
}

// Bytes from past a ranking's end get into its key, but they only order identical rankings.
simd fn load_next_masts(
  records: [u8],
  layout: KeyLayout,
  depth: Size,
  ties: [u64],
  edit keys: [u64],
) {
  proved require layout.is_valid()
  claim layout.starts_of(keys) == layout.starts_of(old keys)
    and layout.are_loaded(keys, ties, records, depth)

  (from_depth, start_mask) = (records[depth * layout.width..], layout.start_mask)
  for word, bits in ties {
    var left = bits | ties_with_next(ties, word)
    while left != 0 {
      invariant every at, key in keys {
        layout.start_of(key) == layout.start_of((old keys)[at])
          and if at < 64 * word + 64
              and is_grouped(ties, at)
              and not has_bit(left, at - 64 * word) {
                layout.is_loaded(key, records, depth)
              }
      }

      index = 64 * word + masks.first_set_bit(left)
      left = masks.clear_first_set_bit(left)
      before = keys[index]
      start = before & start_mask
      keys[index] = (from_depth.load_be64(Int(start)) & ~start_mask) | start
      proof top_of_a_key(layout, before, from_depth.load_be64(Int(start)), 0)
      prove layout.start_of(before) == start
      prove every step in 0..layout.mast_count() {
        key_mast(keys[index], step, layout.width)
          == raw_mast(records, start, depth + step, layout.width)
      } by {
        top_of_a_key(layout, before, from_depth.load_be64(Int(start)), step)
        masts_of_a_word(from_depth, start, step, layout.width)
      }
    }
  }
}

simd fn sort_groups(ties: [u64], edit keys: [u64]) {
  proved require not is_tied(ties, 0)
  claim is_permutation(keys, old keys)
  claim every index, key in keys { is_from_group(key, index, old keys, ties) }
  claim every index in 1..keys.size {
    if is_tied(ties, index) { keys[index - 1] <= keys[index] }
  }

  var first: Size = 0
  for word, bits in ties {
    // A group's first and last rankings take turns in these bits.
    var left = bits ^ ties_with_next(ties, word)
    spec var from = 64 * word
    while left != 0 {
      invariant 64 * word <= from <= 64 * word + 64
        and is_sorting(keys, old keys, ties, from, first)
      invariant every lane in 0..64 {
        has_bit(left, lane)
          == (64 * word + lane >= from
            and is_tied(ties, 64 * word + lane) != is_tied(ties, 64 * word + lane + 1))
      }

      lane = masks.first_set_bit(left)
      index = 64 * word + lane
      prove from <= index and is_tied(ties, index) != is_tied(ties, index + 1)

      proof no_group_begins_or_ends(keys, old keys, ties, from, index, first)
      left = masks.clear_first_set_bit(left)
      if (bits >> lane) & 1 == 0 {
        first = index
      } else {
        spec before = keys
        sort_group(edit keys[first..index + 1])
        proof group_is_sorted(keys, before, old keys, ties, first, index)
      }

      spec from = index + 1
    }

    proof no_group_begins_or_ends(keys, old keys, ties, from, 64 * word + 64, first)
  }
}

inline fn sort_group(edit group: [u64]) {
  claim is_permutation(group, old group)
  claim every at in 1..group.size { group[at - 1] <= group[at] }

  if group.size > 4 { return numbers.sort_u64s(edit group) }

  // A smaller group is padded with the largest key. Keys are stored from the last, so that any
  // padding is overwritten.
  (third, fourth) = (min(2, group.size - 1), group.size - 1)
  c = if group.size > 2 { group[third] } else { u64.max_value() }
  d = if group.size > 3 { group[fourth] } else { u64.max_value() }
  (low, high) = (min(group[0], group[1]), max(group[0], group[1]))
  (inner_low, inner_high) = (max(low, min(c, d)), min(high, max(c, d)))
  group[fourth] = max(high, max(c, d))
  group[third] = max(inner_low, inner_high)
  group[1] = min(inner_low, inner_high)
  group[0] = min(low, min(c, d))
}

// Notes how many masts each tied ranking shares with the one before. It stays tied only if its key
// has the same masts, and it hasn't ended.
simd fn settle(keys: [u64], layout: KeyLayout, depth: Size, edit ties: [u64], edit shared: [u16]) {
  claim every index in 0..max(shared.size, 64 * ties.size) {
    layout.has_settled(keys, depth, index, ties, shared, old ties, old shared)
  }

  (start_mask, mast_bits) = (layout.start_mask, 8 * layout.width)
  low_bits = u64.max_value() / ((u64(1) << mast_bits) - 1)
  high_bits = low_bits << (mast_bits - 1)
  prove low_bits == low_bits_for(layout.width) and high_bits == high_bits_for(layout.width)

  masts_before = u16(depth)
  for word in 0..ties.size {
    invariant every index in 0..64 * word {
      layout.has_settled(keys, depth, index, ties, shared, old ties, old shared)
    }

    invariant every index in 64 * word..shared.size { shared[index] == (old shared)[index] }

    bits = ties[word]
    if bits == 0 { continue }

    // Each ranking's key is in the lane after its own, beside the key before it.
    spec (ties_before, shared_before) = (ties, shared)
    pairs = keys[64 * word..64 * word + 65]
    edit noted = shared[64 * word..64 * word + 64]
    var same_bytes = [u16(0); 64], reasons = [u64(0); 64]
    for lane in 0..64 {
      same_bytes[lane] = same_size(pairs[lane], pairs[lane + 1], start_mask)
      reasons[lane] =
        reasons_to_settle(pairs[lane], pairs[lane + 1], start_mask, low_bits, high_bits)
    }

    for lane in 0..64 {
      invariant every other in 0..64 {
        noted[other]
          == if other < lane and has_bit(bits, other) {
            layout.shared_by(pairs[other], pairs[other + 1], depth)
          } else {
            shared_before[64 * word + other]
          }
      }

      masts = masts_before.saturating_add(same_bytes[lane] >> (layout.width - 1))
      prove masts == layout.shared_by(pairs[lane], pairs[lane + 1], depth)
      noted[lane] = if (bits >> lane) & 1 == 1 { masts } else { noted[lane] }
    }

    ties[word] = bits & masks.bitmask_x64(lane => reasons[lane] == 0)
  }
}

// How many bytes of masts two keys begin with in common.
inline fn same_size(before: u64, key: u64, start_mask: u64) -> u16 {
  u16(((before ^ key) | start_mask).leading_zeros() / 8)
}

// This is 0 just if two keys have the same masts, and none of those is 0.
inline fn reasons_to_settle(
  before: u64,
  key: u64,
  start_mask: u64,
  low_bits: u64,
  high_bits: u64,
) -> u64 {
  masts = key | start_mask

  // Taking 1 from each mast only sets a high bit that was clear if some mast is 0.
  (masts ^ (before | start_mask)) | ((masts -% low_bits) & ~masts & high_bits)
}
