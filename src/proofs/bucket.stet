// What a bucket's changes are, and why they read back.
part of bucket

spec fn common_size(a: [u8], b: [u8]) -> Int {
  opaque

  claim 0 <= result <= min(a.size, b.size) and every at in 0..result { a[at] == b[at] }
  claim result == min(a.size, b.size) or a[result] != b[result]

  for at in 0..min(a.size, b.size) {
    if a[at] != b[at] { return at }
  }

  min(a.size, b.size)
}

spec fn bytes_before(held: [Spelled], index: Int) -> [u8] {
  if 1 <= index <= held.size { held[index - 1].bytes } else { [] }
}

spec fn change(before: [u8], next: Spelled) -> [u8] {
  shared = common_size(before, next.bytes)
  varint.three_encoded(shared, next.bytes.size - shared, next.crowd) + next.bytes[shared..]
}

spec fn changes_for(held: [Spelled]) -> [u8] {
  last = held.last() else return []
  changes_for(held[..held.size - 1]) + change(bytes_before(held, held.size - 1), last)
}

proof fn changes_only_grow(held: [Spelled], count: Int) {
  require 0 <= count <= held.size
  decreases held.size
  claim changes_for(held[..count]).is_prefix_of(changes_for(held))

  if count < held.size { changes_only_grow(held[..held.size - 1], count) }
}

proof fn change_reads_back(changes: [u8], held: [Spelled], index: Int) {
  require 0 <= index < held.size, changes_for(held).is_prefix_of(changes)
  require held[index].bytes.size < 1 << 32, 0 <= held[index].crowd < 1 << 32

  spec (next, end) = (held[index], changes_for(held[..index + 1]).size)
  spec shared = common_size(bytes_before(held, index), next.bytes)
  spec added = next.bytes.size - shared
  claim varint.three_at(changes, changes_for(held[..index]).size)
    == (shared, added, next.crowd, end - added)
  claim appears_at(changes, next.bytes[shared..], end - added)

  changes_only_grow(held, index + 1)
  varint.three_read_back(changes, changes_for(held[..index]).size, shared, added, next.crowd)
}
