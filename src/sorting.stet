// Puts a branch's rankings in dictionary order, and merges those that are identical.
//
// Rankings are sorted by a few masts at a time. Those masts and the ranking's place are folded into
// one number, so the work is all done by a vector sort. Any that tie are sorted by their next
// masts.
import sorted/numbers
import ./branch { Leaf, Sorted }
import ./bucket { Bucket }
import ./spelling { Width }

// As it's sorted, a ranking's masts come after its position among all those in the buckets (4
// bytes), its crowd (4) and its number of masts (2), and end with a mast of 0.
const header_size = 10

// What `shared` holds for a ranking that's the same as the one before it.
const all_shared = u16.max_value()

// Also returns which leaf each of the buckets' rankings became.
pub fn sort(buckets: [Bucket], width: Width) -> (Sorted, List<u32>) {
  count = buckets.sum(each_one => each_one.count)
  size = buckets.sum(each_one => each_one.spelled_size) + count * (header_size + width)
  var records = List.filled(size + bucket.slack, u8(0)), keys = List.filled(count, u64(0))
  spell_out(buckets, width, edit records, edit keys)

  layout = key_layout(records.size, width)
  var shared = List.filled(count, u16(0))
  sort_from(records, layout, 0, edit keys, edit shared)

  var leaves = List<Leaf>(), leaf_numbers = List.filled(count, u32(0))
  leaves.reserve(count)
  for index, key in keys {
    records.prefetch(Int((keys.get(index + 16) else 0) & layout.start_mask))
    start = Size(key & layout.start_mask)
    header = records[start - header_size..start]
    leaf = Leaf { start, size: header.load_le16(8), crowd: header.load_le32(4) }
    if shared[index] < leaf.size {
      shared[leaves.size] = shared[index]
      leaves.push(leaf)
    } else {
      leaves[leaves.size - 1].crowd += leaf.crowd
    }

    leaf_numbers[header.load_le32(0)] = u32(leaves.size - 1)
  }

  shared.truncate(leaves.size)
  (Sorted { bytes: records, width, leaves, shared }, leaf_numbers)
}

// Makes each key the start of a ranking's masts.
simd fn spell_out(buckets: [Bucket], width: Width, edit records: [u8], edit keys: [u64]) {
  var at: Size = 0, position = 0
  for each_one in buckets {
    each_one.spell_out(edit records, edit at, header_size, width, (edit header, ranking) => {
      header.store_le32(0, u32(position))
      header.store_le32(4, ranking.crowd)
      header.store_le16(8, u16(ranking.size >> (width - 1)))
      keys[position] = u64(ranking.start)
      position += 1
    })
  }
}

// A key has `step` bytes of masts at the top, and a ranking's start in the bits of `start_mask`.
data KeyLayout { width: Width, step: Size, start_mask: u64 }

fn key_layout(records_size: Size, width: Width) -> KeyLayout {
  step = min(u64(records_size).leading_zeros() / 8 / width * width, 6)
  KeyLayout { width, step, start_mask: u64.max_value() >> (8 * step) }
}

// Sorts rankings whose first `depth` bytes are the same, and fills in `shared` for all but the
// first. Bytes from past a ranking's end get into its key, but they only order identical rankings.
simd fn sort_from(
  records: [u8],
  layout: KeyLayout,
  depth: Size,
  edit keys: [u64],
  edit shared: [u16],
) {
  require shared.size == keys.size

  for edit key in keys {
    start = key & layout.start_mask
    key = (records.load_be64(Int(start) + depth) & ~layout.start_mask) | start
  }

  numbers.sort_u64s(edit keys)

  var first = 0
  for index in 1..=keys.size {
    if index < keys.size {
      difference = keys[index] ^ keys[index - 1]
      if difference <= layout.start_mask { continue }
      shared[index] =
        u16(min((depth + difference.leading_zeros() / 8) >> (layout.width - 1), all_shared))
    }

    if index - first > 1 {
      size = records.load_le16(Int(keys[first] & layout.start_mask) - 2)
      if size * layout.width < depth + layout.step {
        shared[first + 1..index].fill(all_shared)
      } else {
        sort_from(
          records,
          layout,
          depth + layout.step,
          edit keys[first..index],
          edit shared[first..index],
        )
      }
    }

    first = index
  }
}
