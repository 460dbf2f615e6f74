// Puts a branch's rankings in dictionary order, and merges those that are identical.
//
// Rankings are sorted by a few masts at a time. Those masts and the ranking's place are folded into
// one key, so only numbers are compared. Any that tie are sorted by their next masts.
import masks
import sorted/numbers
import ./branch { Leaf, Sorted }
import ./bucket { Bucket }
import ./spelling { Width }

// As it's sorted, a ranking's masts come after its position among all those in the buckets (4
// bytes), its crowd (4) and its number of masts (2), and end with a mast of 0.
const header_size = 10

// Its lists are kept from one sort to the next. `keys` begins with a spare, so that every key has
// one before it, and is padded so that it can be read 64 at a time.
pub type Sorter { pub readonly sorted: Sorted, keys: List<u64> = [] }

pub fn Sorter.new(width: Width) -> Sorter {
  Sorter { sorted: Sorted { bytes: [], width, leaves: [], shared: [] } }
}

// Sorts rankings that all begin with one mast, and returns which leaf each of them became.
pub fn Sorter.sort(edit self, buckets: [Bucket]) -> List<u32> {
  width = @sorted.width
  count = buckets.sum(each_one => each_one.count)
  size = buckets.sum(each_one => each_one.spelled_size) + count * (header_size + width)
  padded_count = (count + 1).round_up(64)
  @sorted.bytes.grow_to(size + bucket.slack, 0)
  @keys.grow_to(padded_count + 1, 0)
  @sorted.shared.grow_to(padded_count, 0)
  @sorted.leaves.grow_to(count, Leaf { start: 0, size: 0, crowd: 0 })

  layout = key_layout(size, width)
  spell_out(buckets, width, edit @sorted.bytes, edit @keys[1..])
  sort_keys(@sorted.bytes, layout, count, edit @keys, edit @sorted.shared)
  merge_same(edit @sorted, @keys[1..count + 1], layout.start_mask)
}

// Makes a leaf for each different ranking, and returns the leaf at each position.
simd fn merge_same(edit sorted: Sorted, keys: [u64], start_mask: u64) -> List<u32> {
  var leaf_numbers = List.filled(keys.size, u32(0)), count = 0, crowd = 0
  records = sorted.bytes[..]
  edit leaves = sorted.leaves[..]
  edit shared = sorted.shared[..]
  for index, key in keys {
    records.prefetch(Int((keys.get(index + 24) else 0) & start_mask) - header_size)
    start = Size(key & start_mask)
    header = records[start - header_size..start]
    size = header.load_le16(8)
    if shared[index] < size {
      shared[count] = shared[index]
      (count, crowd) = (count + 1, 0)
    }

    crowd += header.load_le32(4)
    leaves[count - 1] = Leaf { start, size, crowd }
    leaf_numbers[header.load_le32(0)] = u32(count - 1)
  }

  sorted.leaves.truncate(count)
  leaf_numbers
}

// Makes each key the start of a ranking's masts.
simd fn spell_out(buckets: [Bucket], width: Width, edit records: [u8], edit keys: [u64]) {
  var at: Size = 0, position = 0
  for each_one in buckets {
    var cursor = bucket.Cursor()
    for index in 0..each_one.count {
      invariant cursor.is_after(index, each_one, records, at)

      start = at + header_size
      ranking = each_one.spell_next(edit cursor, index, edit records, start, width)
      edit header = records[at..start]
      header.store_le32(0, u32(position))
      header.store_le32(4, ranking.crowd)
      header.store_le16(8, u16(ranking.size >> (width - 1)))
      keys[position] = u64(start)
      (at, position) = (start + ranking.size + width, position + 1)
    }
  }
}

// A key has `step` bytes of masts at the top, and a ranking's start in the bits of `start_mask`.
data KeyLayout { width: Width, step: Size, start_mask: u64 }

fn key_layout(records_size: Size, width: Width) -> KeyLayout {
  step = min(u64(records_size).leading_zeros() / 8 / width * width, 6)
  KeyLayout { width, step, start_mask: u64.max_value() >> (8 * step) }
}

// Sorts the keys, and fills in `shared` for all but the first.
//
// `ties` has a bit for each ranking that's the same as the one before it, as far as `depth` bytes.
// Each round takes them all at once, so that its loops are long and have few branches.
fn sort_keys(records: [u8], layout: KeyLayout, count: Size, edit keys: [u64], edit shared: [u16]) {
  var ties = List.filled(count / 64, u64.max_value()), depth: Size = layout.width
  ties.push((u64(1) << (count % 64)) - 1)
  (ties[0], shared[0]) = (ties[0] & ~u64(1), 0)
  while ties.any(bits => bits != 0) {
    load_next_masts(records[depth..], layout.start_mask, ties, edit keys[1..])
    sort_groups(ties, edit keys[1..])
    settle(keys, layout, depth, edit ties, edit shared)
    depth += layout.step
  }
}

// Returns a bit for each ranking of one word that ties with the one after it.
inline fn ties_with_next(ties: [u64], word: Size) -> u64 {
  (ties[word] >> 1) | ((ties.get(word + 1) else 0) <<% 63)
}

inline fn each_bit(bits: u64, word: Size, visit: fn(Size)) {
  var left = bits
  while left != 0 {
    visit(64 * word + masks.first_set_bit(left))
    left = masks.clear_first_set_bit(left)
  }
}

// Bytes from past a ranking's end get into its key, but they only order identical rankings.
simd fn load_next_masts(from_depth: [u8], start_mask: u64, ties: [u64], edit keys: [u64]) {
  for word, bits in ties {
    each_bit(bits | ties_with_next(ties, word), word, index => {
      start = keys[index] & start_mask
      keys[index] = (from_depth.load_be64(Int(start)) & ~start_mask) | start
    })
  }
}

simd fn sort_groups(ties: [u64], edit keys: [u64]) {
  var first: Size = 0
  for word, bits in ties {
    // A group's first and last rankings take turns in these bits.
    each_bit(bits ^ ties_with_next(ties, word), word, index => {
      if (bits >> (index % 64)) & 1 == 0 {
        first = index
      } else {
        sort_group(edit keys[first..index + 1])
      }
    })
  }
}

inline fn sort_group(edit group: [u64]) {
  if group.size > 4 { return numbers.sort_u64s(edit group) }

  // A smaller group is padded with the largest key. Keys are stored from the last, so that any
  // padding is overwritten.
  (third, fourth) = (min(2, group.size - 1), group.size - 1)
  c = if group.size > 2 { group[third] } else { u64.max_value() }
  d = if group.size > 3 { group[fourth] } else { u64.max_value() }
  (low, high) = (min(group[0], group[1]), max(group[0], group[1]))
  (inner_low, inner_high) = (max(low, min(c, d)), min(high, max(c, d)))
  group[fourth] = max(high, max(c, d))
  group[third] = max(inner_low, inner_high)
  group[1] = min(inner_low, inner_high)
  group[0] = min(low, min(c, d))
}

// Notes how many masts each tied ranking shares with the one before. It stays tied only if its key
// has the same masts, and it hasn't ended.
simd fn settle(keys: [u64], layout: KeyLayout, depth: Size, edit ties: [u64], edit shared: [u16]) {
  (start_mask, mast_bits) = (layout.start_mask, 8 * layout.width)
  low_bits = u64.max_value() / ((u64(1) << mast_bits) - 1)
  high_bits = low_bits << (mast_bits - 1)
  masts_before = u16(depth / layout.width)
  for word, edit bits in ties {
    if bits == 0 { continue }

    // Each ranking's key is in the lane after its own, beside the key before it.
    pairs = keys[64 * word..64 * word + 65]
    edit noted = shared[64 * word..64 * word + 64]
    var same_bytes = [u16(0); 64], unsettled = [u64(0); 64]
    for lane in 0..64 {
      masts = pairs[lane + 1] | start_mask
      difference = masts ^ (pairs[lane] | start_mask)
      same_bytes[lane] = u16((difference | start_mask).leading_zeros() / 8)

      // Taking 1 from each mast only sets a high bit that was clear if some mast is 0.
      unsettled[lane] = difference | ((masts -% low_bits) & ~masts & high_bits)
    }

    for lane in 0..64 {
      masts = masts_before.saturating_add(same_bytes[lane] >> (layout.width - 1))
      noted[lane] = if (bits >> lane) & 1 == 1 { masts } else { noted[lane] }
    }

    bits &= masks.bitmask_x64(lane => unsettled[lane] == 0)
  }
}
