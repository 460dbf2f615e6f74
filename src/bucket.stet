// The rankings of one part of the site that begin with one mast, as they wait to be sorted.
//
// Buckets take most of the memory that packing uses, so a ranking is kept as a change to the one
// before it. It's three varints, which are the bytes that the two share, the bytes that follow
// those, and the crowd, and then the bytes that follow.
import masks
import ./ranking { Mast }
import ./varint

// Rankings are compared and copied this many bytes at a time, so every list of them has this many
// spare bytes at its end.
pub const slack = 64

// `mast` is 0 for the empty ranking. `spelled_size` is the size of all the rankings written out.
pub data Bucket { mast: Mast, count: Size, crowd: Size, spelled_size: Size, changes: List<u8> }

// A ranking of `size` bytes, which is spelled from byte `start`.
pub data Ranking { start: Size, size: u32, crowd: u32 }

// Three varints of 32 bits.
const longest_header = 15

// Makes a bucket of `rankings[n]` for each n in `chosen`. `scratch` is kept from call to call.
pub simd fn fill(
  mast: Mast,
  bytes: [u8],
  rankings: [Ranking],
  chosen: [u16],
  edit scratch: List<u8>,
) -> Bucket {
  var at: Size = 0, crowd = 0, spelled_size = 0, before = Ranking { start: 0, size: 0, crowd: 0 }
  scratch.grow_to(slack, 0)
  for number in chosen {
    next = rankings[number]
    room = at + longest_header + next.size + slack
    if room > scratch.size { scratch.grow_to(room + 4096, 0) }

    shared = shared_size(bytes, before, next)
    added = next.size - shared
    varint.store_three(edit scratch, edit at, shared, added, next.crowd)
    copy_with_slack(bytes[next.start + shared..], added, edit scratch[at..])
    at += added
    crowd += next.crowd
    spelled_size += next.size
    before = next
  }

  Bucket { mast, count: chosen.size, crowd, spelled_size, changes: copy scratch[..at + slack] }
}

// Writes each ranking in `out`, from `at`, with `header_size` bytes before it and `end_size` zeros
// after it. `fill_header` is given those bytes, and the ranking.
pub inline fn Bucket.spell_out(
  self,
  edit out: [u8],
  edit at: Size,
  header_size: Size,
  end_size: Size,
  fill_header: fn(edit [u8], Ranking),
) {
  // The first bytes of the latest ranking stay in a register, since it would be slow to load them
  // so soon after they were stored.
  var head = [u8(0); slack], from: Size = 0, start_before: Size = 0
  for _ in 0..@count {
    (shared, added, crowd) = varint.read_three(@changes, edit from) catch _ {
      panic("`fill` wrote them")
    }

    (start, size) = (at + header_size, shared + added)
    source = @changes[from - shared..from - shared + slack]
    (kept, filled) = (u8(min(shared, slack)), u8(min(size, slack)))
    for lane in 0..slack {
      new = if u8(lane) < filled { source[lane] } else { 0 }
      head[lane] = if u8(lane) < kept { head[lane] } else { new }
    }

    edit target = out[start..start + slack]
    for lane in 0..slack { target[lane] = head[lane] }
    if size + end_size > slack {
      out.copy_items(start_before, start, shared)
      out[start + shared..start + size].copy_from(@changes[from..from + added])
      out[start + size..start + size + end_size].fill(0)
    }

    fill_header(edit out[at..start], Ranking { start, size: u32(size), crowd: u32(crowd) })
    (from, at, start_before) = (from + added, start + size + end_size, start)
  }
}

// Copies `size` bytes, and perhaps some after them.
pub inline fn copy_with_slack(from: [u8], size: Size, edit to: [u8]) {
  if size <= 32 { to[..32].copy_from(from[..32]) } else { to[..size].copy_from(from[..size]) }
}

inline fn shared_size(bytes: [u8], a: Ranking, b: Ranking) -> Size {
  shorter = min(a.size, b.size)
  if shorter > slack {
    return bytes[a.start..a.start + a.size].common_prefix(bytes[b.start..b.start + b.size]).size
  }

  (first, second) = (bytes[a.start..a.start + slack], bytes[b.start..b.start + slack])
  min(masks.bitmask_x64(lane => first[lane] != second[lane]).trailing_zeros(), shorter)
}
