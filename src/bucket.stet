// The rankings of one part of the site that begin with one mast, as they wait to be sorted.
//
// Buckets take most of the memory that packing uses, so a ranking is kept as a change to the one
// before it. It's three varints, which are the bytes that the two share, the bytes that follow
// those, and the crowd, and then the bytes that follow.
part proofs/bucket

import masks
import ./mast { Mast }
import ./pages { part_of }
import ./spelling { Spelled, Width }
import ./varint

// Rankings are compared and copied this many bytes at a time, so every list of them has this many
// spare bytes at its end.
pub const slack = 64

// `mast` is 0 for the empty ranking. `spelled_size` is the size of all the rankings written out.
pub type Bucket {
  pub readonly mast: Mast,
  pub readonly count: Size,
  pub readonly crowd: Size,
  pub readonly spelled_size: Size,
  changes: List<u8>,
  pub readonly held: ProofOnly<List<Spelled>>,
}
  claim @count == @held.size and @crowd == @held.sum(ranking => ranking.crowd)
  claim @spelled_size == @held.sum(ranking => ranking.bytes.size)
  claim changes_for(@held).is_prefix_of(@changes)
  claim every ranking in @held {
    ranking.bytes.size < 1 << 32 and 0 <= ranking.crowd < 1 << 32
  }

// A ranking of `size` bytes, which is spelled from byte `start`.
pub data Ranking { start: Size, size: u32, crowd: u32 }

pub spec fn Ranking.spelled_in(self, bytes: [u8]) -> Spelled {
  Spelled { bytes: part_of(bytes, @start, @size), crowd: @crowd }
}

// Three varints of 32 bits.
const longest_header = 15

// Makes a bucket of `rankings[n]` for each n in `chosen`. `scratch` is kept from call to call.
pub simd fn fill(
  mast: Mast,
  bytes: [u8],
  rankings: [Ranking],
  chosen: [u16],
  edit scratch: List<u8>,
) -> Bucket {
  claim result.mast == mast and result.held.size == chosen.size
  claim every index, number in chosen { result.held[index] == rankings[number].spelled_in(bytes) }

  var at: Size = 0, crowd = 0, spelled_size = 0, before = Ranking { start: 0, size: 0, crowd: 0 }
  scratch.grow_to(slack, 0)
  spec var held: List<Spelled> = []
  for index, number in chosen {
    invariant held.size == index
      and every done in 0..index { held[done] == rankings[chosen[done]].spelled_in(bytes) }
    invariant at <= scratch.size and scratch[..at] == changes_for(held)
    invariant before.start + before.size <= bytes.size
      and before.spelled_in(bytes).bytes == bytes_before(held, index)

    next = rankings[number]
    room = at + longest_header + next.size + slack
    if room > scratch.size { scratch.grow_to(room + 4096, 0) }

    shared = shared_size(bytes, before, next)
    added = next.size - shared
    varint.store_three(edit scratch, edit at, shared, added, next.crowd)
    copy_with_slack(bytes[next.start + shared..], added, edit scratch[at..])
    at += added
    crowd += next.crowd
    spelled_size += next.size
    before = next
    spec held = held + [next.spelled_in(bytes)]
  }

  changes = copy scratch[..at + slack]
  Bucket { mast, count: chosen.size, crowd, spelled_size, changes, held: proof_only(held) }
}

// How far a bucket has been spelled out. The first bytes of the latest ranking stay in a register,
// since it would be slow to load them so soon after they were stored.
pub type Cursor { head: [u8; slack], from: Size, pub readonly latest_start: Size }

pub inline fn Cursor.new() -> Cursor { Cursor { head: [0; slack], from: 0, latest_start: 0 } }

// The first `count` rankings have been spelled out, and the last of them is in `out[..end]`.
pub spec fn Cursor.is_after(self, count: Int, full: Bucket, out: [u8], end: Int) -> Bool {
  latest = bytes_before(full.held, count)
  0 <= count <= full.held.size
    and @from == changes_for(full.held[..count]).size
    and @latest_start + latest.size <= end
    and appears_at(out, latest, @latest_start)
    and every lane in 0..min(latest.size, slack) { @head[lane] == latest[lane] }
}

// Writes the next ranking in `out`, from `start`, with a mast of 0 after it.
pub inline fn Bucket.spell_next(
  self,
  edit cursor: Cursor,
  index: Size,
  edit out: [u8],
  start: Size,
  width: Width,
) -> Ranking {
  proved require index < @count, cursor.is_after(index, self, out, start)

  // The ranking comes out as it went in, with its crowd.
  claim result.start == start
    and result.size == @held[index].bytes.size
    and result.crowd == @held[index].crowd
  claim spelling.is_ended_at(out, @held[index].bytes, start, width)
  claim out[..start] == (old out)[..start]
  claim cursor.is_after(index + 1, self, out, start + result.size) and cursor.latest_start == start

  spec (latest, next) = (bytes_before(@held, index), @held[index].bytes)
  var from = cursor.from
  proof change_reads_back(@changes, @held, index)
  (shared, added, crowd) = varint.read_three(@changes, edit from) catch _ {
    panic("`fill` wrote them")
  }

  size = shared + added
  prove size == next.size
    and shared <= latest.size
    and every at in 0..shared { next[at] == latest[at] }
  source = @changes[from - shared..from - shared + slack]
  (kept, filled) = (u8(min(shared, slack)), u8(min(size, slack)))
  for lane in 0..slack {
    new = if u8(lane) < filled { source[lane] } else { 0 }
    cursor.head[lane] = if u8(lane) < kept { cursor.head[lane] } else { new }
  }

  edit target = out[start..start + slack]
  for lane in 0..slack { target[lane] = cursor.head[lane] }
  prove every at in start..start + slack { out[at] == (next.get(at - start) else 0) }
  if size + width > slack {
    out.copy_items(cursor.latest_start, start, shared)
    out[start + shared..start + size].copy_from(@changes[from..from + added])
    out[start + size..start + size + width].fill(0)
  }

  (cursor.from, cursor.latest_start) = (from + added, start)
  Ranking { start, size: u32(size), crowd: u32(crowd) }
}

// Copies `size` bytes, and perhaps some after them.
pub inline fn copy_with_slack(from: [u8], size: Size, edit to: [u8]) {
  claim size <= from.size and size <= to.size and to[..size] == from[..size]

  if size <= 32 { to[..32].copy_from(from[..32]) } else { to[..size].copy_from(from[..size]) }
}

inline fn shared_size(bytes: [u8], a: Ranking, b: Ranking) -> Size {
  claim if a.start + a.size <= bytes.size and b.start + b.size <= bytes.size {
    result == common_size(a.spelled_in(bytes).bytes, b.spelled_in(bytes).bytes)
  }

  shorter = min(a.size, b.size)
  if shorter > slack {
    return bytes[a.start..a.start + a.size].common_prefix(bytes[b.start..b.start + b.size]).size
  }

  (first, second) = (bytes[a.start..a.start + slack], bytes[b.start..b.start + slack])
  min(masks.first_set_bit(masks.bitmask_x64(lane => first[lane] != second[lane])), shorter)
}
