// The numbers that a pack is made of: unsigned LEB128, each checked against its range as it's read.
part proofs/varint

import leb128

pub const largest = 1 << 56

pub data Damaged {}

pub fn put(edit out: List<u8>, number: Size) {
  claim out == old out + encoded(number)

  leb128.put(edit out, u64(number))
}

pub fn put_three(edit out: List<u8>, a: Size, b: Size, c: Size) {
  claim out == old out + three_encoded(a, b, c)

  put(edit out, a)
  put(edit out, b)
  put(edit out, c)
}

pub spec fn number_at(bytes: [u8], at: Int) -> Int {
  opaque

  claim result >= 0

  if 0 <= at <= bytes.size { leb128.first(bytes[at..]) } else { 0 }
}

pub spec fn number_end(bytes: [u8], at: Int) -> Int {
  opaque

  claim result >= at

  if 0 <= at <= bytes.size { at + leb128.end(bytes[at..], 0) } else { at }
}

// The three numbers from `at`, and where they end.
pub spec fn three_at(bytes: [u8], at: Int) -> (Int, Int, Int, Int) {
  second = number_end(bytes, at)
  third = number_end(bytes, second)
  (
    number_at(bytes, at),
    number_at(bytes, second),
    number_at(bytes, third),
    number_end(bytes, third),
  )
}

pub spec fn encoded(number: Int) -> [u8] {
  claim result.size >= 1

  leb128.encoding(max(number, 0))
}

pub spec fn three_encoded(a: Int, b: Int, c: Int) -> [u8] { encoded(a) + encoded(b) + encoded(c) }

// Reads the number at `at`, and moves past it.
pub inline fn read(bytes: [u8], edit at: Size, low: Size, high: Size) -> Size fails Damaged {
  claim if succeeds { low <= result <= high and old at < at <= bytes.size }
  claim if succeeds {
    result == number_at(bytes, old at) and at == number_end(bytes, old at)
  }

  var end: Int = at
  number = leb128.read(bytes, edit end) else fail Damaged {}
  if number < u64(low) or number > u64(high) { fail Damaged {} }
  at = end
  Int(number)
}

// Stores three numbers at `at`, and moves past them. There has to be room for a byte more.
pub inline fn store_three(edit out: [u8], edit at: Size, a: Size, b: Size, c: Size) {
  claim old at <= at <= out.size and out[..at] == (old out)[..old at] + three_encoded(a, b, c)

  if a | b | c < 0x80 {
    out.store_le32(at, u32(a | (b << 8) | (c << 16)))
    at += 3
  } else {
    store(edit out, edit at, a)
    store(edit out, edit at, b)
    store(edit out, edit at, c)
  }
}

// Reads three numbers, and moves past them. They're usually a byte each.
pub inline fn read_three(bytes: [u8], edit at: Size) -> (Size, Size, Size) fails Damaged {
  claim if succeeds {
    three_at(bytes, old at) == (result.0, result.1, result.2, at)
  }

  claim if succeeds { old at < at <= bytes.size }

  if bytes.le32(at) is some(word) and word & 0x80_8080 == 0 {
    proof {
      one_byte(bytes, at)
      one_byte(bytes, at + 1)
      one_byte(bytes, at + 2)
    }

    at += 3
    return (u8.wrap(word), u8.wrap(word >> 8), u8.wrap(word >> 16))
  }

  a = read(bytes, edit at, 0, largest)
  b = read(bytes, edit at, 0, largest)
  (a, b, read(bytes, edit at, 0, largest))
}

inline fn store(edit out: [u8], edit at: Size, number: Size) {
  claim old at <= at <= out.size and out[..at] == (old out)[..old at] + encoded(number)

  var left = number
  while left >= 0x80 {
    prove u8.wrap(left) | 0x80 == 128 + left % 128 and left >> 7 == left / 128 by bits
    out[at] = u8.wrap(left) | 0x80
    (at, left) = (at + 1, left >> 7)
  }

  out[at] = u8(left)
  at += 1
}

test "a number is read back only if it's whole and in range" {
  var bytes = List<u8>(), at: Size = 0
  put(edit bytes, 300)
  expect read(bytes, edit at, 0, 299) fails Damaged {}
  expect read(bytes, edit at, 301, 400) fails Damaged {}
  expect read(bytes[..1], edit at, 0, 400) fails Damaged {}
  expect read(bytes, edit at, 300, 300) == 300 and at == 2
}
