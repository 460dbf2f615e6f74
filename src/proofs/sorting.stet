// Why sorting by a few masts at a time puts rankings in order, and finds those that are identical.
part of sorting

spec fn header_number(records: [u8], at: Int) -> Int {
  if 0 <= at <= records.size - 4 { records.load_le32(at) } else { 0 }
}

spec fn position_at(records: [u8], start: Int) -> Int {
  header_number(records, start - header_size)
}

spec fn size_at(records: [u8], start: Int) -> Int {
  if 2 <= start <= records.size { records.load_le16(start - 2) } else { 0 }
}

spec fn record_at(records: [u8], start: Int, width: Width) -> Spelled {
  bytes = pages.part_of(records, start, size_of(size_at(records, start), width))
  Spelled { bytes, crowd: header_number(records, start - 6) }
}

// A header and a ranking are at `start`, and they end by `end`.
spec fn is_record(records: [u8], start: Int, end: Int, width: Width) -> Bool {
  bytes = record_at(records, start, width).bytes
  header_size <= start
    and start + size_of(size_at(records, start), width) + width <= end <= records.size
    and is_spelling(bytes, width)
    and spelling.is_ended_at(records, bytes, start, width)
}

spec fn has_record(
  records: [u8],
  start: Int,
  end: Int,
  position: Int,
  ranking: Spelled,
  width: Width,
) -> Bool {
  is_record(records, start, end, width)
    and position_at(records, start) == position
    and record_at(records, start, width) == ranking
}

proof fn record_stays(
  records: [u8],
  end: Int,
  before: [u8],
  end_before: Int,
  start: Int,
  position: Int,
  ranking: Spelled,
  width: Width,
) {
  require has_record(before, start, end_before, position, ranking, width),
    end_before <= end <= records.size
  require every at in 0..end_before { records[at] == before[at] }
  claim has_record(records, start, end, position, ranking, width)
}

// The mast at some depth of a ranking, or whatever the bytes there hold if that's past its end.
spec fn raw_mast(records: [u8], start: Int, depth: Int, width: Width) -> Int {
  at = start + size_of(depth, width)
  if width == 1 {
    records.get(at) else 0
  } else {
    256 * (records.get(at) else 0) + (records.get(at + 1) else 0)
  }
}

spec fn raw_masts(records: [u8], start: Int, count: Int, width: Width) -> [Int] {
  claim result.size == max(count, 0)
  claim every depth in 0..count { result[depth] == raw_mast(records, start, depth, width) }

  range_list(0, count).map(depth => raw_mast(records, start, depth, width))
}

proof fn raw_masts_of_a_record(records: [u8], start: Int, width: Width) {
  require is_record(records, start, records.size, width)

  spec (bytes, size) = (record_at(records, start, width).bytes, size_at(records, start))
  claim bytes.size == size_of(size, width) and raw_mast(records, start, size, width) == 0
  claim every depth in 0..size {
    raw_mast(records, start, depth, width) == mast_in(bytes, depth, width)
      and mast_in(bytes, depth, width) != 0
  }
}

// Two rankings begin with `shared` masts in common. Then the first is less, or both have ended.
spec fn is_settled(a: [Int], b: [Int], shared: Int) -> Bool {
  0 <= shared <= a.size
    and a.size == b.size
    and (every depth in 0..shared { a[depth] == b[depth] })
    and ((shared < a.size and a[shared] < b[shared])
      or any depth in 0..min(shared + 1, a.size) { a[depth] == 0 and b[depth] == 0 })
}

spec fn is_tie(a: [Int], b: [Int]) -> Bool {
  a == b and every mast in a { mast != 0 }
}

// A ranking is the same as the one before it, or else comes after it in dictionary order.
spec fn is_next(before: [u8], bytes: [u8], shared: Int, width: Width) -> Bool {
  if size_of(shared, width) >= bytes.size {
    before == bytes
  } else {
    follows(before, bytes, shared, width)
  }
}

proof fn settled_is_next(records: [u8], a: Int, b: Int, count: Int, shared: Int, width: Width) {
  require is_record(records, a, records.size, width), is_record(records, b, records.size, width)
  require is_settled(
    raw_masts(records, a, count, width),
    raw_masts(records, b, count, width),
    shared,
  )

  spec (first, second) = (record_at(records, a, width).bytes, record_at(records, b, width).bytes)
  claim is_next(first, second, shared, width)

  raw_masts_of_a_record(records, a, width)
  raw_masts_of_a_record(records, b, width)
  (a_size, b_size) = (size_at(records, a), size_at(records, b))
  prove every depth in 0..shared {
    raw_mast(records, a, depth, width) == raw_mast(records, b, depth, width)
  }

  prove if shared >= b_size { a_size == b_size } else { shared <= a_size }
  prove every at in 0..size_of(min(shared, b_size), width) { first[at] == second[at] }
}

spec fn KeyLayout.is_valid(self) -> Bool {
  @step <= 6 and @step % @width == 0 and @start_mask == u64.max_value() >> (8 * @step)
}

spec fn KeyLayout.mast_count(self) -> Int {
  if @width == 1 { @step } else { @step / 2 }
}

spec fn KeyLayout.start_of(self, key: u64) -> Int {
  opaque

  claim result >= 0

  key & @start_mask
}

spec fn KeyLayout.starts_of(self, keys: [u64]) -> [Int] {
  claim result.size == keys.size and every at in 0..keys.size { result[at] == @start_of(keys[at]) }

  keys.map(key => @start_of(key))
}

spec fn key_mast(key: u64, depth: Int, width: Width) -> Int {
  opaque
  if not 0 <= size_of(depth, width) <= 6 { return 0 }
  if width == 1 { (key >> (56 - 8 * depth)) & 0xff } else { (key >> (48 - 16 * depth)) & 0xffff }
}

// A key has its ranking's masts from some depth on.
spec fn KeyLayout.is_loaded(self, key: u64, records: [u8], depth: Int) -> Bool {
  every step in 0..@mast_count() {
    key_mast(key, step, @width) == raw_mast(records, @start_of(key), depth + step, @width)
  }
}

proof fn small_keys_are_starts(layout: KeyLayout, key: u64) {
  require layout.is_valid(), key <= layout.start_mask
  claim layout.start_of(key) == key
}

proof fn top_of_a_key(layout: KeyLayout, key: u64, word: u64, step: Int) {
  require layout.is_valid()

  spec loaded = (word & ~layout.start_mask) | (key & layout.start_mask)
  claim layout.start_of(loaded) == layout.start_of(key) by bits
  claim if 0 <= step < layout.mast_count() {
    key_mast(loaded, step, layout.width) == key_mast(word, step, layout.width)
  } by bits
}

proof fn masts_of_a_word(bytes: [u8], start: Int, step: Int, width: Width) {
  require 0 <= start <= bytes.size - 8, 0 <= size_of(step, width) <= 5
  claim key_mast(bytes.load_be64(start), step, width) == raw_mast(bytes, start, step, width)
}

proof fn keys_in_order(layout: KeyLayout, a: u64, b: u64, step: Int) {
  require layout.is_valid(), a <= b

  spec same = same_size(a, b, layout.start_mask) >> (layout.width - 1)
  claim same <= layout.mast_count() by bits
  claim if 0 <= step < same {
    key_mast(a, step, layout.width) == key_mast(b, step, layout.width)
  } by bits

  claim if same < layout.mast_count() {
    key_mast(a, same, layout.width) < key_mast(b, same, layout.width)
  } by bits
}

spec fn low_bits_for(width: Width) -> u64 {
  if width == 1 { 0x0101_0101_0101_0101 } else { 0x0001_0001_0001_0001 }
}

spec fn high_bits_for(width: Width) -> u64 {
  if width == 1 { 0x8080_8080_8080_8080 } else { 0x8000_8000_8000_8000 }
}

spec fn KeyLayout.stays_tied(self, a: u64, b: u64) -> Bool {
  opaque
  reasons_to_settle(a, b, @start_mask, low_bits_for(@width), high_bits_for(@width)) == 0
}

spec fn KeyLayout.shared_by(self, a: u64, b: u64, depth: Int) -> Int {
  opaque
  min(depth + (same_size(a, b, @start_mask) >> (@width - 1)), 65_535)
}

proof fn when_keys_stay_tied(layout: KeyLayout, a: u64, b: u64) {
  require layout.is_valid()
  claim layout.stays_tied(a, b)
    == (same_size(a, b, layout.start_mask) >> (layout.width - 1) == layout.mast_count()
      and every step in 0..6 {
        step >= layout.mast_count() or key_mast(b, step, layout.width) != 0
      }) by bits
}

// Two tied rankings whose keys are in order are either still tied, or else settled.
proof fn pair_is_compared(layout: KeyLayout, records: [u8], a: u64, b: u64, depth: Int) {
  spec (width, end) = (layout.width, depth + layout.mast_count())
  spec (a_start, b_start) = (layout.start_of(a), layout.start_of(b))

  require layout.is_valid(), a <= b, depth >= 0, is_record(records, b_start, records.size, width)
  require layout.is_loaded(a, records, depth), layout.is_loaded(b, records, depth)
  require is_tie(
    raw_masts(records, a_start, depth, width),
    raw_masts(records, b_start, depth, width),
  )

  spec (first, second) =
    (raw_masts(records, a_start, end, width), raw_masts(records, b_start, end, width))
  claim if layout.stays_tied(a, b) {
    is_tie(first, second)
  } else {
    is_settled(first, second, layout.shared_by(a, b, depth))
  }

  same = same_size(a, b, layout.start_mask) >> (width - 1)
  keys_in_order(layout, a, b, 0)
  when_keys_stay_tied(layout, a, b)
  prove every at in 0..depth { first[at] == second[at] and second[at] != 0 }

  prove every at in depth..end {
    first[at] == key_mast(a, at - depth, width) and second[at] == key_mast(b, at - depth, width)
  }

  prove every at in depth..depth + same { first[at] == second[at] } by {
    keys_in_order(layout, a, b, at - depth)
  }
}

spec fn is_tied(ties: [u64], index: Int) -> Bool {
  0 <= index < 64 * ties.size and has_bit(ties[index / 64], index % 64)
}

spec fn is_grouped(ties: [u64], index: Int) -> Bool {
  is_tied(ties, index) or is_tied(ties, index + 1)
}

// The first of the rankings that tie with this one.
spec fn group_of(ties: [u64], index: Int) -> Int {
  decreases max(index, 0)
  claim result <= index

  if index > 0 and is_tied(ties, index) { group_of(ties, index - 1) } else { index }
}

// A key is one that its group had before.
spec fn is_from_group(key: u64, index: Int, before: [u64], ties: [u64]) -> Bool {
  any source in 0..before.size {
    key == before[source]
      and (source == index
        or (is_grouped(ties, source) and group_of(ties, source) == group_of(ties, index)))
  }
}

// The groups before `done` are sorted, and the keys from there on haven't moved.
spec fn are_sorted_to(keys: [u64], before: [u64], ties: [u64], done: Int) -> Bool {
  keys.size == before.size
    and is_permutation(keys, before)
    and done >= 0
    and not is_tied(ties, done)
    and (every index in done..keys.size { keys[index] == before[index] })
    and every index in 0..min(done, keys.size) {
      is_from_group(keys[index], index, before, ties)
        and (index == 0 or not is_tied(ties, index) or keys[index - 1] <= keys[index])
    }
}

// The rankings before `from` have been looked at, and if that's in a group, it began at `first`.
spec fn is_sorting(keys: [u64], before: [u64], ties: [u64], from: Int, first: Int) -> Bool {
  if not is_tied(ties, from) { return are_sorted_to(keys, before, ties, from) }
  first < from
    and are_sorted_to(keys, before, ties, first)
    and every index in first + 1..from + 1 { is_tied(ties, index) }
}

proof fn no_group_begins_or_ends(
  keys: [u64],
  before: [u64],
  ties: [u64],
  from: Int,
  to: Int,
  first: Int,
) {
  require is_sorting(keys, before, ties, from, first), from <= to
  require every index in from..to { is_tied(ties, index) == is_tied(ties, index + 1) }
  decreases to - from
  claim is_sorting(keys, before, ties, to, first)

  if from < to {
    no_group_begins_or_ends(keys, before, ties, from, to - 1, first)
  }
}

proof fn one_group(ties: [u64], first: Int, last: Int) {
  require 0 <= first <= last,
    not is_tied(ties, first),
    every index in first + 1..last + 1 { is_tied(ties, index) }
  decreases last - first
  claim every index in first..last + 1 { group_of(ties, index) == first }

  if first < last { one_group(ties, first, last - 1) }
}

proof fn group_is_sorted(
  after: [u64],
  keys: [u64],
  before: [u64],
  ties: [u64],
  first: Int,
  last: Int,
) {
  require is_sorting(keys, before, ties, last, first),
    is_tied(ties, last),
    not is_tied(ties, last + 1)
  require last < keys.size, after.size == keys.size

  spec group = after[first..last + 1]

  require after == keys[..first] + group + keys[last + 1..],
    is_permutation(group, keys[first..last + 1])
  require every at in 1..group.size { group[at - 1] <= group[at] }

  claim are_sorted_to(after, before, ties, last + 1)

  one_group(ties, first, last)
  prove every index in first..last + 1 { is_from_group(after[index], index, before, ties) } by {
    if keys[first..last + 1].find(after[index]) is some(at) {
      prove before[first + at] == after[index]
        and is_grouped(ties, first + at)
        and group_of(ties, first + at) == first
    }
  }
}

// Each ranking ties with the one before for `depth` masts, or else its place is settled.
spec fn are_compared(
  records: [u8],
  starts: [Int],
  ties: [u64],
  shared: [u16],
  depth: Int,
  width: Width,
) -> Bool {
  starts.size <= shared.size
    and not is_tied(ties, 0)
    and (every index in starts.size..64 * ties.size { not is_tied(ties, index) })
    and every index in 1..starts.size {
      is_compared(
        records,
        starts[index - 1],
        starts[index],
        is_tied(ties, index),
        shared[index],
        depth,
        width,
      )
    }
}

spec fn is_compared(
  records: [u8],
  a: Int,
  b: Int,
  tied: Bool,
  shared: Int,
  depth: Int,
  width: Width,
) -> Bool {
  (first, second) = (raw_masts(records, a, depth, width), raw_masts(records, b, depth, width))
  if tied { is_tie(first, second) } else { is_settled(first, second, shared) }
}

spec fn are_records(records: [u8], starts: [Int], width: Width) -> Bool {
  every start in starts { is_record(records, start, records.size, width) }
}

proof fn group_begins_alike(
  records: [u8],
  starts: [Int],
  ties: [u64],
  shared: [u16],
  depth: Int,
  width: Width,
  index: Int,
) {
  require are_compared(records, starts, ties, shared, depth, width), 0 <= index < starts.size
  decreases index
  claim group_of(ties, index) >= 0
  claim raw_masts(records, starts[index], depth, width)
    == raw_masts(records, starts[group_of(ties, index)], depth, width)

  if index > 0 and is_tied(ties, index) {
    group_begins_alike(records, starts, ties, shared, depth, width, index - 1)
  }
}

// The keys of all that tie have their next masts.
spec fn KeyLayout.are_loaded(self, keys: [u64], ties: [u64], records: [u8], depth: Int) -> Bool {
  every index, key in keys {
    if is_grouped(ties, index) { @is_loaded(key, records, depth) }
  }
}

// Sorting the groups changes nothing that's been compared so far.
proof fn sorting_keeps_comparisons(
  layout: KeyLayout,
  records: [u8],
  keys: [u64],
  before: [u64],
  ties: [u64],
  shared: [u16],
  depth: Int,
) {
  spec (width, starts, starts_before) =
    (layout.width, layout.starts_of(keys), layout.starts_of(before))

  require are_compared(records, starts_before, ties, shared, depth, width),
    layout.are_loaded(before, ties, records, depth)
  require keys.size == before.size,
    every index, key in keys { is_from_group(key, index, before, ties) }

  claim are_compared(records, starts, ties, shared, depth, width)
    and layout.are_loaded(keys, ties, records, depth)

  prove every index in 0..keys.size {
    raw_masts(records, starts[index], depth, width)
      == raw_masts(records, starts_before[index], depth, width)
  } by {
    prove every source in 0..keys.size {
      if group_of(ties, source) == group_of(ties, index) {
        raw_masts(records, starts_before[source], depth, width)
          == raw_masts(records, starts_before[index], depth, width)
      }
    } by {
      group_begins_alike(records, starts_before, ties, shared, depth, width, index)
    }
  }
}

// What `settle` does for one ranking. `keys` begins with the spare.
spec fn KeyLayout.has_settled(
  self,
  keys: [u64],
  depth: Int,
  index: Int,
  ties: [u64],
  shared: [u16],
  ties_before: [u64],
  shared_before: [u16],
) -> Bool {
  if not is_tied(ties_before, index) {
    return not is_tied(ties, index) and shared.get(index) == shared_before.get(index)
  }

  index + 1 < keys.size
    and index < shared.size
    and is_tied(ties, index) == @stays_tied(keys[index], keys[index + 1])
    and shared[index] == @shared_by(keys[index], keys[index + 1], depth)
}

proof fn stays_settled(
  records: [u8],
  a: Int,
  b: Int,
  shared: Int,
  depth: Int,
  deeper: Int,
  width: Width,
) {
  require is_compared(records, a, b, false, shared, depth, width), depth <= deeper
  claim is_compared(records, a, b, false, shared, deeper, width)
}

proof fn one_more_round(
  layout: KeyLayout,
  records: [u8],
  keys: [u64],
  count: Int,
  depth: Int,
  ties: [u64],
  shared: [u16],
  ties_before: [u64],
  shared_before: [u16],
) {
  require layout.is_valid(),
    depth >= 0,
    0 <= count < keys.size,
    shared.size == shared_before.size,
    ties.size == ties_before.size

  spec (width, deeper, starts) =
    (layout.width, depth + layout.mast_count(), layout.starts_of(keys[1..count + 1]))

  require are_records(records, starts, width),
    are_compared(records, starts, ties_before, shared_before, depth, width)
  require layout.are_loaded(keys[1..count + 1], ties_before, records, depth)
  require every index in 1..count {
    if is_tied(ties_before, index) { keys[index] <= keys[index + 1] }
  }

  require every index in 0..max(count, 64 * ties.size) {
    layout.has_settled(keys, depth, index, ties, shared, ties_before, shared_before)
  }

  claim are_compared(records, starts, ties, shared, deeper, width)

  prove every index in 1..count {
    is_compared(
      records,
      starts[index - 1],
      starts[index],
      is_tied(ties, index),
      shared[index],
      deeper,
      width,
    )
  } by {
    if is_tied(ties_before, index) {
      pair_is_compared(layout, records, keys[index], keys[index + 1], depth)
    } else {
      stays_settled(records, starts[index - 1], starts[index], shared[index], depth, deeper, width)
    }
  }
}

spec fn records_at(records: [u8], starts: [Int], width: Width) -> [Spelled] {
  claim result.size == starts.size
    and every at in 0..starts.size { result[at] == record_at(records, starts[at], width) }

  starts.map(start => record_at(records, start, width))
}

spec fn are_in_order(rankings: [Spelled], shared: [u16], width: Width) -> Bool {
  rankings.size <= shared.size
    and (rankings.is_empty() or shared[0] == 0)
    and every index in 1..rankings.size {
      is_next(rankings[index - 1].bytes, rankings[index].bytes, shared[index], width)
    }
}

// Sorting has only reordered the records of these rankings.
proof fn nothing_is_lost(
  records: [u8],
  starts: [Int],
  unsorted: [Int],
  held: [Spelled],
  width: Width,
) {
  require is_permutation(starts, unsorted), unsorted.size == held.size
  require every position, start in unsorted {
    has_record(records, start, records.size, position, held[position], width)
  }

  claim have_same_loads(records_at(records, starts, width), held, width)
  claim every start in starts {
    position = position_at(records, start)
    0 <= position < held.size
      and unsorted[position] == start
      and record_at(records, start, width) == held[position]
  }

  prove records_at(records, unsorted, width) == held
}

// The last leaf takes in one more ranking, which either is the same or has just been given that
// leaf.
proof fn leaf_takes_ranking(after: [Spelled], before: [Spelled], next: Spelled, width: Width) {
  require after == before + [next]
    or (before.last() is some(last)
      and last.bytes == next.bytes
      and after
        == before[..before.size - 1]
          + [Spelled { bytes: next.bytes, crowd: last.crowd + next.crowd }])
  claim have_same_loads(after, before + [next], width)
}

// The leaf at a record's position has that record's masts.
spec fn has_leaf(
  leaf_numbers: [u32],
  leaves: [Spelled],
  records: [u8],
  start: Int,
  width: Width,
) -> Bool {
  leaf_numbers.get(position_at(records, start)) is some(number)
    and number < leaves.size
    and leaves[number].bytes == record_at(records, start, width).bytes
}
