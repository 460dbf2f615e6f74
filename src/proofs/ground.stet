// Why the legend's slots lead to the right range.
part of ground

spec fn are_consecutive(ranges: [Range]) -> Bool {
  ranges.size >= 1
    and (every at, range in ranges {
      range.start < range.end and range.start == if at == 0 { 0 } else { ranges[at - 1].end }
    })
    and every later in 0..ranges.size {
      every earlier in 0..later { ranges[earlier].end <= ranges[later].start }
    }
}

spec fn ground_in(ranges: [Range], number: Int) -> Ground {
  at = ranges.find_where(range => number < range.end) else return :never_covered
  ranges[at].ground
}

spec fn follow(ranges: [Range], shares: [Share], tells_masts_apart: Bool) -> Bool {
  every range in ranges {
    every number in range.start..range.end {
      range.ground == ground_for(number, share.server_at(shares, number), tells_masts_apart)
    }
  }
}

// Range `first` is the first that reaches a slot, or else the last of all.
spec fn is_first(first: Int, slot: Int, ranges: [Range], slot_bits: SlotBits) -> Bool {
  0 <= first < ranges.size
    and (first == 0 or (ranges[first - 1].end - 1) >> slot_bits < slot)
    and (first == ranges.size - 1 or (ranges[first].end - 1) >> slot_bits >= slot)
}

spec fn are_firsts(firsts: [u32], ranges: [Range], slot_bits: SlotBits) -> Bool {
  ranges.size >= 1
    and firsts.size == ((ranges[ranges.size - 1].end - 1) >> slot_bits) + 2
    and (every slot in 0..firsts.size - 1 { is_first(firsts[slot], slot, ranges, slot_bits) })
    and firsts.last() is some(last)
    and last == ranges.size - 1
}

proof fn slots_are_in_order(a: Size, b: Size, slot_bits: SlotBits) {
  claim if a <= b { a >> slot_bits <= b >> slot_bits } by bits
}

proof fn slot_has_number(firsts: [u32], ranges: [Range], slot_bits: SlotBits, number: Size) {
  require are_consecutive(ranges), are_firsts(firsts, ranges, slot_bits)
  require number < ranges[ranges.size - 1].end

  spec slot = number >> slot_bits
  claim slot + 1 < firsts.size and firsts[slot] <= firsts[slot + 1] < ranges.size
  claim ranges[firsts[slot]].start <= number < ranges[firsts[slot + 1]].end

  slots_are_in_order(number, ranges[ranges.size - 1].end - 1, slot_bits)
  (first, last) = (firsts[slot], firsts[slot + 1])
  prove is_first(first, slot, ranges, slot_bits)

  slots_are_in_order(ranges[last].end - 1, number, slot_bits)
}

pub proof fn last_stretch_grows(after: [Stretch], before: [Stretch], length: Int) {
  spec last = before.size - 1

  require last >= 0, after.size == before.size, after[..last] == before[..last], length >= 0
  require after[last].ground == before[last].ground,
    after[last].length == before[last].length + length

  claim patches_in(after) == patches_in(before) + repeated(before[last].ground, length)
}

proof fn rows_come_back(rows: [List<Ground>], width: Int) {
  require width >= 1, every row in rows { row.size == width }
  decreases rows.size
  claim rows.flat_map(row => row).size == rows.size * width
  claim rows_of(rows.flat_map(row => row), width) == rows

  if rows.last() is some(last) { rows_come_back(rows[..rows.size - 1], width) }
}

proof fn whole_rows(rows: [List<Ground>], rest: [Ground], width: Int) {
  require rest.size < width, every row in rows { row.size == width }

  spec patches = rows.flat_map(row => row) + rest
  claim if patches.size % width == 0 { rows_of(patches, width) == rows }

  rows_come_back(rows, width)
}
