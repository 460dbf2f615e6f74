// Puts a branch's rankings in dictionary order, and merges those that are identical.
//
// Rankings are sorted by a few masts at a time. Those masts and the ranking's place are folded into
// one number, so the work is all done by a vector sort. Any that tie are sorted by their next
// masts.
import sorted/numbers
import ./branch { Leaf, Sorted }
import ./spelling { Width }

// In `records`, a ranking's masts come after its position in the batch (4 bytes), its crowd (4) and
// its size (2), and end with a mast of 0. `keys` has the byte where each ranking's masts start.
pub type Batch { width: Width, records: List<u8> = [], keys: List<u64> = [] }

const header_size = 10

// This many bytes follow the last record, so that a load never has to stop short.
const slack = 64

// What `shared` holds for a ranking that's the same as the one before it.
const all_shared = u16.max_value()

pub fn Batch.new(width: Width) -> Batch { Batch { width } }

pub fn Batch.add(edit self, masts: [u8], crowd: u32) {
  @records.put_le32(u32(@keys.size))
  @records.put_le32(crowd)
  @records.put_le16(u16(masts.size / @width))
  @keys.push(u64(@records.size))
  @records.extend(masts)
  @records.grow_by(@width, 0)
}

// Also returns which leaf each ranking became, in the order that they were added.
pub fn Batch.sort(take self) -> (Sorted, List<u32>) {
  @records.grow_by(slack, 0)
  layout = key_layout(@records.size, @width)
  var shared = List.filled(@keys.size, u16(0))
  sort_from(@records, layout, 0, edit @keys, edit shared)

  var leaves = List<Leaf>(), leaf_numbers = List.filled(@keys.size, u32(0))
  leaves.reserve(@keys.size)
  for index, key in @keys {
    @records.prefetch(Int((@keys.get(index + 16) else 0) & layout.start_mask))
    start = Size(key & layout.start_mask)
    header = @records[start - header_size..start]
    (crowd, size) = (header.load_le32(4), header.load_le16(8))
    if shared[index] < size {
      shared[leaves.size] = shared[index]
      leaves.push(Leaf { start, size, crowd })
    } else {
      leaves[leaves.size - 1].crowd += crowd
    }

    leaf_numbers[header.load_le32(0)] = u32(leaves.size - 1)
  }

  shared.truncate(leaves.size)
  (Sorted { bytes: take @records, width: @width, leaves, shared }, leaf_numbers)
}

// A key has `step` bytes of masts at the top, and a ranking's start in the bits of `start_mask`.
data KeyLayout { width: Width, step: Size, start_mask: u64 }

fn key_layout(records_size: Size, width: Width) -> KeyLayout {
  step = min(u64(records_size).leading_zeros() / 8 / width * width, 6)
  KeyLayout { width, step, start_mask: u64.max_value() >> (8 * step) }
}

// Sorts rankings whose first `depth` bytes are the same, and fills in `shared` for all but the
// first. Bytes from past a ranking's end get into its key, but they only order identical rankings.
simd fn sort_from(
  records: [u8],
  layout: KeyLayout,
  depth: Size,
  edit keys: [u64],
  edit shared: [u16],
) {
  require shared.size == keys.size

  for edit key in keys {
    start = key & layout.start_mask
    key = (records.load_be64(Int(start) + depth) & ~layout.start_mask) | start
  }

  numbers.sort_u64s(edit keys)

  var first = 0
  for index in 1..=keys.size {
    if index < keys.size {
      difference = keys[index] ^ keys[index - 1]
      if difference <= layout.start_mask { continue }
      shared[index] =
        u16(min((depth + difference.leading_zeros() / 8) >> (layout.width - 1), all_shared))
    }

    if index - first > 1 {
      size = records.load_le16(Int(keys[first] & layout.start_mask) - 2)
      if size * layout.width < depth + layout.step {
        shared[first + 1..index].fill(all_shared)
      } else {
        sort_from(
          records,
          layout,
          depth + layout.step,
          edit keys[first..index],
          edit shared[first..index],
        )
      }
    }

    first = index
  }
}
